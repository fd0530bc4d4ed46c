// Why a plan's exclusions and its recheck ask for just what the crossed arrows do.
part of matches

// Each role of an order has a species of its own.
pub spec fn is_filled(sketch: Sketch, order: [RoleId], filled: [Species]) -> Bool {
  occurrences.is_shuffle(order, sketch.roles.size)
    and filled.size == order.size
    and every later in 0..filled.size {
      every earlier in 0..later { filled[earlier] != filled[later] }
    }
}

// No crossed arrow whose later role is at this depth lands on a link.
spec fn obeys_at(web: Web, sketch: Sketch, order: [RoleId], filled: [Species], depth: Int) -> Bool {
  opaque

  0 <= depth < min(order.size, filled.size) and every other in 0..depth + 1 {
    not (sketch.has_cross(order[other], order[depth]) and web.is_link(filled[other], filled[depth]))
      and not (sketch.has_cross(order[depth], order[other])
        and web.is_link(filled[depth], filled[other]))
  }
}

proof fn covered_are_obeyed(
  web: Web,
  sketch: Sketch,
  order: [RoleId],
  filled: [Species],
  excluded: [Exclusion],
  depth: Int,
) {
  require web.is_mirrored(), is_filled(sketch, order, filled), 0 <= depth < order.size
  require plan.covers(excluded, sketch, order, depth),
    is_in_none(web, excluded, filled[..depth], filled[depth])
  claim obeys_at(web, sketch, order, filled, depth)
}

proof fn obeys_at_each_depth(web: Web, sketch: Sketch, order: [RoleId], filled: [Species]) {
  require is_filled(sketch, order, filled),
    every depth in 0..order.size { obeys_at(web, sketch, order, filled, depth) }
  claim obeys(web, sketch, by_role(filled, order))

  filling = by_role(filled, order)
  prove every predator in 0..order.size {
    every prey in 0..order.size {
      not (sketch.has_cross(prey, predator) and web.is_link(filling[prey], filling[predator]))
    }
  } by {
    (from, to) = (order.find(prey) else 0, order.find(predator) else 0)
    prove obeys_at(web, sketch, order, filled, from) and obeys_at(web, sketch, order, filled, to)
  }
}

// No match gets past that can't obey. Without a recheck, it obeys just as it was found.
pub proof fn match_can_obey(
  web: Web,
  steps: [Step],
  sketch: Sketch,
  order: [RoleId],
  filled: [Species],
) {
  require web.is_mirrored(), is_filled(sketch, order, filled)
  require plan.checks_crosses(steps, sketch, order), is_match(web, steps, filled)
  claim can_obey(web, sketch, by_role(filled, order))
  claim if steps[steps.size - 1].recheck is some(recheck) {
    recheck.is_for(sketch, order)
  } else {
    obeys(web, sketch, by_role(filled, order))
  }

  last = steps.size - 1
  prove every depth, step in steps { has_absences(web, step, filled[..depth], filled[depth]) }
  prove steps[last].checks_only_crosses(sketch, order, last)
  if steps[last].recheck is some(recheck) {
    if not can_obey(web, sketch, by_role(filled, order)) {
      prove every depth in 0..order.size { obeys_at(web, sketch, order, filled, depth) } by {
        covered_are_obeyed(
          web,
          sketch,
          order,
          filled,
          recheck.earlier.get(depth) else recheck.last,
          depth,
        )
      }

      obeys_at_each_depth(web, sketch, order, filled)
      crossings.obeying_is_enough(web, sketch, by_role(filled, order))
    }
  } else {
    prove every depth in 0..order.size { obeys_at(web, sketch, order, filled, depth) } by {
      covered_are_obeyed(web, sketch, order, filled, steps[depth].excluded, depth)
    }

    obeys_at_each_depth(web, sketch, order, filled)
  }
}

// No step turns away a filling that can obey.
pub proof fn obeying_gets_past(
  web: Web,
  step: Step,
  sketch: Sketch,
  order: [RoleId],
  filled: [Species],
  depth: Int,
) {
  require web.is_mirrored(), is_filled(sketch, order, filled), 0 <= depth < order.size
  require step.checks_only_crosses(sketch, order, depth),
    can_obey(web, sketch, by_role(filled, order))
  claim has_absences(web, step, filled[..depth], filled[depth])

  occurrences.by_role_undoes_order(filled, order)
  prove every exclusion in step.excluded {
    not excluded_by(web, exclusion, filled[..depth]).has(filled[depth])
  } by {
    (from, to) = match exclusion {
      :neighbors(of, :predators) => (of, depth)
      :neighbors(of, :prey) => (depth, of)
      :cannibals => (depth, depth)
    }

    crossings.firm_is_obeyed(web, sketch, by_role(filled, order), order[from], order[to])
  }
}
