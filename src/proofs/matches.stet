part of matches

// The species that fills a role.
spec fn filler(order: [RoleId], filled: [Species], role: RoleId) -> Species {
  opaque

  if order.find(role) is some(depth) and depth < filled.size { filled[depth] } else { 0 }
}

// Each role has a species of its own, with a link for each of its arrows.
spec fn is_embedding(web: Web, sketch: Sketch, order: [RoleId], filled: [Species]) -> Bool {
  filled.size == order.size
    and (every depth, role in order { filler(order, filled, role) == filled[depth] })
    and (every role in 0..order.size {
      every other in 0..order.size {
        role == other or filler(order, filled, role) != filler(order, filled, other)
      }
    })
    and every id in 0..order.size {
      every side: Side {
        every other in 0..order.size {
          if sketch.is_neighbor(id, side, other) {
            web.row(filler(order, filled, id), side).has(filler(order, filled, other))
          }
        }
      }
    }
}

pub proof fn species_differ(web: Web, steps: [Step], bound: [Species]) {
  require is_partial_match(web, steps, bound)
  claim every later in 0..bound.size {
    every earlier in 0..later { bound[earlier] != bound[later] }
  }
}

pub proof fn arrow_has_link(
  web: Web,
  steps: [Step],
  sketch: Sketch,
  order: [RoleId],
  filled: [Species],
  from: Int,
  side: Side,
  to: Int,
) {
  require web.is_mirrored(), plan.follows(steps, sketch, order), is_match(web, steps, filled)
  require 0 <= from < order.size, 0 <= to < order.size
  require sketch.is_neighbor(order[from], side, order[to])
  claim web.row(filled[from], side).has(filled[to])

  if from < to {
    prove steps[to].follows(sketch, order, to)
    prove fits(web, steps[to], filled[..to], filled[to])
  } else {
    prove steps[from].sources.has(:neighbors(to, side.opposite()))
    prove fits(web, steps[from], filled[..from], filled[from])
  }
}

proof fn match_is_embedding(
  web: Web,
  steps: [Step],
  sketch: Sketch,
  order: [RoleId],
  filled: [Species],
) {
  require web.is_mirrored(), plan.follows(steps, sketch, order), is_match(web, steps, filled)
  claim is_embedding(web, sketch, order, filled)

  species_differ(web, steps, filled)
  prove every depth, role in order { order.find(role) == depth }
  prove every depth, role in order { filler(order, filled, role) == filled[depth] }
  prove every id in 0..order.size {
    every side: Side {
      every other in 0..order.size {
        if sketch.is_neighbor(id, side, other) {
          web.row(filler(order, filled, id), side).has(filler(order, filled, other))
        }
      }
    }
  } by {
    (from, to) = (order.find(id) else 0, order.find(other) else 0)
    prove order[from] == id and order[to] == other
    arrow_has_link(web, steps, sketch, order, filled, from, side, to)
  }
}

// Some roles need as many different species.
proof fn roles_need_room(
  web: Web,
  sketch: Sketch,
  order: [RoleId],
  filled: [Species],
  roles: [RoleId],
  keys: [Species],
) {
  require is_embedding(web, sketch, order, filled), roles.all_distinct(role => role)
  require every role in roles {
    0 <= role < order.size and keys.has(filler(order, filled, role))
  }

  claim roles.size <= keys.size

  pigeonhole(roles, role => filler(order, filled, role), keys)
}

proof fn filter_keeps_distinct(roles: [RoleId], keep: fn(RoleId) -> Bool) {
  require roles.all_distinct(role => role)
  claim roles.filter(keep).all_distinct(role => role)
}

proof fn has_its_neighbors(
  web: Web,
  sketch: Sketch,
  order: [RoleId],
  filled: [Species],
  depth: Int,
  side: Side,
) {
  require sketch.is_order(order), is_embedding(web, sketch, order, filled), 0 <= depth < order.size
  claim web.row(filled[depth], side).size >= sketch.roles[order[depth]].neighbors(side).size

  roles_need_room(
    web,
    sketch,
    order,
    filled,
    sketch.roles[order[depth]].neighbors(side),
    web.row(filled[depth], side),
  )
}

proof fn is_met_twice(
  web: Web,
  sketch: Sketch,
  order: [RoleId],
  filled: [Species],
  of: Int,
  route: Route,
  depth: Int,
) {
  require sketch.is_order(order), is_embedding(web, sketch, order, filled)
  require 0 <= of < order.size, 0 <= depth < order.size
  require sketch.has_two_ways(order[of], route, order[depth])
  claim web.rows(route.second).times_met(web.row(filled[of], route.first), filled[depth]) >= 2

  (start, end, species) = (order[of], order[depth], filled[depth])
  near = sketch.roles[start].neighbors(route.first)
  between = near.filter(id => sketch.is_neighbor(id, route.second, end))
  first_row = web.row(filled[of], route.first)
  owners = first_row.filter(owner => web.rows(route.second).row(owner).has(species))
  prove every id in between {
    0 <= id < order.size and owners.has(filler(order, filled, id))
  } by {
    prove first_row.has(filler(order, filled, id))
    prove web.row(filler(order, filled, id), route.second).has(species)
  }

  roles_need_room(web, sketch, order, filled, between, owners)
}

proof fn rows_have_enough(
  web: Web,
  sketch: Sketch,
  order: [RoleId],
  filled: [Species],
  step: Step,
  depth: Int,
  first: Source,
  second: Source,
) {
  require sketch.is_order(order), is_embedding(web, sketch, order, filled), 0 <= depth < order.size
  require step.follows(sketch, order, depth), step.sources.has(first), step.sources.has(second)
  claim if first is :neighbors(of, side) and second is :neighbors(other, its_side) {
    0 <= of < depth
      and 0 <= other < depth
      and common_count(web.row(filled[of], side), web.row(filled[other], its_side))
        >= step.min_common
  }

  if first is :neighbors(of, side) and second is :neighbors(other, its_side) {
    role = sketch.roles[order[depth]]
    prove 0 <= of < depth and 0 <= other < depth
    prove role.neighbors(side.opposite()).has(order[of]) and order[..depth].has(order[of])
    prove role.neighbors(its_side.opposite()).has(order[other]) and order[..depth].has(order[other])
    (earlier, later) = (order[..depth], order[depth..])
    alike = later.filter(id => plan.shares_links(sketch, id, role, earlier))
    prove later.all_distinct(id => id)
    filter_keeps_distinct(later, id => plan.shares_links(sketch, id, role, earlier))
    (ours, theirs) = (web.row(filled[of], side), web.row(filled[other], its_side))
    common = theirs.filter(key => ours.has(key))
    prove every id in alike {
      0 <= id < order.size and common.has(filler(order, filled, id))
    } by {
      prove sketch.is_neighbor(id, side.opposite(), order[of])
        and sketch.is_neighbor(id, its_side.opposite(), order[other])
      prove sketch.is_neighbor(order[of], side, id)
        and sketch.is_neighbor(order[other], its_side, id)
      prove ours.has(filler(order, filled, id)) and theirs.has(filler(order, filled, id))
      filter_is(theirs, key => ours.has(key))
    }

    roles_need_room(web, sketch, order, filled, alike, common)
  }
}

proof fn match_passes_shortcuts(
  web: Web,
  steps: [Step],
  sketch: Sketch,
  order: [RoleId],
  filled: [Species],
  depth: Int,
) {
  require web.is_mirrored(), plan.follows(steps, sketch, order), is_match(web, steps, filled)
  require 0 <= depth < steps.size
  claim passes_shortcuts(web, steps[depth], filled[..depth], filled[depth])

  step = steps[depth]
  match_is_embedding(web, steps, sketch, order, filled)
  has_its_neighbors(web, sketch, order, filled, depth, :prey)
  has_its_neighbors(web, sketch, order, filled, depth, :predators)
  prove every source in step.sources {
    is_proposed(web, source, filled[..depth], filled[depth])
  } by {
    if source is :met_twice(of, route) {
      is_met_twice(web, sketch, order, filled, of, route, depth)
    }
  }

  prove every first in step.sources {
    every second in step.sources {
      if first is :neighbors(of, side) and second is :neighbors(other, its_side) {
        0 <= of < depth
          and 0 <= other < depth
          and common_count(web.row(filled[of], side), web.row(filled[other], its_side))
            >= step.min_common
      }
    }
  } by {
    rows_have_enough(web, sketch, order, filled, step, depth, first, second)
  }
}
