// Why the right lower bounds let each occurrence through just once. None of this is compiled.
//
// A filling has a species for each role. An occurrence is a filling together with all the others
// that the pattern's symmetries turn it into.
import ./sketch { RoleId, Sketch }
import ./web { Species }

// Taking each role to its image keeps all of the arrows and pins, and adds none.
pub spec fn is_symmetry(sketch: Sketch, images: [RoleId]) -> Bool {
  opaque

  is_shuffle(images, sketch.roles.size)
    and (every id, role in sketch.roles {
      sketch.roles[images[id]].is_cannibal == role.is_cannibal
        and sketch.roles[images[id]].pin == role.pin
    })
    and every eater in 0..images.size {
      every eaten in 0..images.size {
        sketch.roles[images[eater]].prey.has(images[eaten]) == sketch.roles[eater].prey.has(eaten)
      }
    }
}

pub spec fn is_shuffle(roles: [RoleId], count: Int) -> Bool {
  roles.size == count
    and (every role in roles { 0 <= role < count })
    and (every role in 0..count { roles.has(role) })
    and every later in 0..count {
      every earlier in 0..later { roles[earlier] != roles[later] }
    }
}

// Where a shuffle has a role.
pub spec fn place_of(roles: [RoleId], role: Int) -> Int {
  roles.find_where(other => other == role) else 0
}

// Each role takes the species that its image had.
pub spec fn rearranged(filling: [Species], images: [RoleId]) -> [Species] {
  images.map(image => filling.get(image) else 0)
}

// The filling that has these species, when the roles are taken in this order.
pub spec fn by_role(bound: [Species], order: [RoleId]) -> [Species] {
  opaque

  claim result.size == order.size

  rearranged(bound, undone(order))
}

// A symmetry takes the role at one position to a later one's, while those before it stay put.
pub spec fn exchanges(
  sketch: Sketch,
  order: [RoleId],
  images: [RoleId],
  earlier: Int,
  later: Int,
) -> Bool {
  is_symmetry(sketch, images)
    and 0 <= earlier < later < order.size
    and images.get(order[earlier]) == order[later]
    and every at in 0..earlier { images.get(order[at]) == order[at] }
}

pub spec fn can_exchange(sketch: Sketch, order: [RoleId], earlier: Int, later: Int) -> Bool {
  opaque

  any images: List<RoleId> { exchanges(sketch, order, images, earlier, later) }
}

// A position's bound is the last earlier one that it can be exchanged with.
pub spec fn is_right_bound(sketch: Sketch, order: [RoleId], position: Int, bound: Int?) -> Bool {
  (if bound is some(lower) {
    0 <= lower < position and can_exchange(sketch, order, lower, position)
  } else {
    true
  })
    and every earlier in (bound else -1) + 1..position {
      not can_exchange(sketch, order, earlier, position)
    }
}

pub spec fn are_right_bounds(sketch: Sketch, order: [RoleId], bounds: [Int?]) -> Bool {
  bounds.size == order.size
    and every position, bound in bounds { is_right_bound(sketch, order, position, bound) }
}

pub spec fn species_at(filling: [Species], order: [RoleId], position: Int) -> Species {
  filling.get(order.get(position) else 0) else 0
}

pub spec fn passes(filling: [Species], order: [RoleId], bounds: [Int?]) -> Bool {
  every position, bound in bounds {
    if bound is some(lower) {
      species_at(filling, order, lower) < species_at(filling, order, position)
    }
  }
}

// No occurrence is let through twice.
pub proof fn only_one_passes(
  sketch: Sketch,
  order: [RoleId],
  bounds: [Int?],
  filling: [Species],
  images: [RoleId],
) {
  require is_shuffle(order, sketch.roles.size), are_right_bounds(sketch, order, bounds)
  require filling.size == order.size, is_symmetry(sketch, images)
  require passes(filling, order, bounds), passes(rearranged(filling, images), order, bounds)
  claim rearranged(filling, images) == filling

  stay_put(sketch, order, bounds, filling, images, order.size)
}

// No occurrence is lost.
pub proof fn one_passes(sketch: Sketch, order: [RoleId], bounds: [Int?], filling: [Species]) {
  require is_shuffle(order, sketch.roles.size), are_right_bounds(sketch, order, bounds)
  require filling.size == order.size, filling.all_distinct(species => species)
  claim can_pass(sketch, order, bounds, filling)

  unchanged = range_list(0, order.size)
  descend(sketch, order, bounds, filling, unchanged)
}

pub spec fn can_pass(sketch: Sketch, order: [RoleId], bounds: [Int?], filling: [Species]) -> Bool {
  opaque

  any images: List<RoleId> {
    is_symmetry(sketch, images) and passes(rearranged(filling, images), order, bounds)
  }
}

// First one symmetry, and then the other.
pub spec fn joined(first: [RoleId], second: [RoleId]) -> [RoleId] {
  first.map(role => second.get(role) else 0)
}

pub spec fn undone(images: [RoleId]) -> [RoleId] {
  range_list(0, images.size).map(role => images.find(role) else 0)
}

pub proof fn joined_is_symmetry(sketch: Sketch, first: [RoleId], second: [RoleId]) {
  require is_symmetry(sketch, first), is_symmetry(sketch, second)

  spec both = joined(first, second)
  claim is_shuffle(first, sketch.roles.size) and is_shuffle(second, sketch.roles.size)
  claim is_symmetry(sketch, both)
    and every role in 0..first.size { both[role] == second[first[role]] }

  prove every role in 0..first.size { both.has(role) } by {
    prove both[first.find(second.find(role) else 0) else 0] == role
  }
}

pub proof fn undone_is_symmetry(sketch: Sketch, images: [RoleId]) {
  require is_symmetry(sketch, images)

  spec back = undone(images)
  claim is_shuffle(images, sketch.roles.size)
    and is_shuffle(back, sketch.roles.size)
    and is_symmetry(sketch, back)
  claim every role in 0..images.size { back[images[role]] == role and images[back[role]] == role }

  prove every role in 0..images.size {
    0 <= back[role] < images.size and images[back[role]] == role
  }

  prove every role in 0..images.size { back[images[role]] == role }
}

pub proof fn by_role_undoes_order(bound: [Species], order: [RoleId]) {
  require is_shuffle(order, bound.size)
  claim every at, role in order { by_role(bound, order)[role] == bound[at] }
  claim rearranged(by_role(bound, order), order) == bound
}

pub proof fn order_undoes_by_role(filling: [Species], order: [RoleId]) {
  require is_shuffle(order, filling.size)
  claim by_role(rearranged(filling, order), order) == filling
}

// The last bound is enough, because a chain of them leads down to each of the others.
proof fn exceeds_all(
  sketch: Sketch,
  order: [RoleId],
  bounds: [Int?],
  filling: [Species],
  images: [RoleId],
  earlier: Int,
  later: Int,
) {
  require is_shuffle(order, sketch.roles.size), are_right_bounds(sketch, order, bounds)
  require passes(filling, order, bounds), exchanges(sketch, order, images, earlier, later)
  decreases later
  claim species_at(filling, order, earlier) < species_at(filling, order, later)

  prove can_exchange(sketch, order, earlier, later)

  if bounds[later] is some(lower) and lower != earlier {
    prove every other: List<RoleId> {
      if exchanges(sketch, order, other, lower, later) {
        species_at(filling, order, earlier) < species_at(filling, order, lower)
      }
    } by {
      undone_is_symmetry(sketch, other)
      joined_is_symmetry(sketch, images, undone(other))
      exceeds_all(sketch, order, bounds, filling, joined(images, undone(other)), earlier, lower)
    }
  }
}

proof fn stay_put(
  sketch: Sketch,
  order: [RoleId],
  bounds: [Int?],
  filling: [Species],
  images: [RoleId],
  count: Int,
) {
  require is_shuffle(order, sketch.roles.size), are_right_bounds(sketch, order, bounds)
  require filling.size == order.size, is_symmetry(sketch, images), 0 <= count <= order.size
  require passes(filling, order, bounds), passes(rearranged(filling, images), order, bounds)
  decreases count
  claim images.size == order.size and every at in 0..count { images.get(order[at]) == order[at] }

  undone_is_symmetry(sketch, images)
  if count > 0 {
    stay_put(sketch, order, bounds, filling, images, count - 1)
    role = order[count - 1]
    if images[role] != role {
      // Its species would have to be both below its image's and above it.
      (forward, backward) =
        (order.find(images[role]) else 0, order.find(undone(images)[role]) else 0)
      prove order[forward] == images[role] and forward >= count
      prove images[order[backward]] == role and backward >= count
      exceeds_all(sketch, order, bounds, filling, images, count - 1, forward)
      exceeds_all(
        sketch,
        order,
        bounds,
        rearranged(filling, images),
        undone(images),
        count - 1,
        backward,
      )
    }
  }
}

// The first few positions' species, as the digits of one number.
spec fn as_number(filling: [Species], order: [RoleId], count: Int) -> Int {
  opaque

  claim result >= 0

  if count <= 0 {
    0
  } else {
    as_number(filling, order, count - 1) * (1 << 32) + species_at(filling, order, count - 1)
  }
}

proof fn is_smaller(low: [Species], high: [Species], order: [RoleId], position: Int, count: Int) {
  require 0 <= position, species_at(low, order, position) < species_at(high, order, position)
  require every at in 0..position { species_at(low, order, at) == species_at(high, order, at) }
  decreases count
  claim if count > position {
    as_number(low, order, count) < as_number(high, order, count)
  } else {
    as_number(low, order, count) == as_number(high, order, count)
  }

  if count > 0 { is_smaller(low, high, order, position, count - 1) }
}

// While a bound is broken, exchanging its two roles makes that number smaller.
proof fn descend(
  sketch: Sketch,
  order: [RoleId],
  bounds: [Int?],
  filling: [Species],
  images: [RoleId],
) {
  require is_shuffle(order, sketch.roles.size), are_right_bounds(sketch, order, bounds)
  require filling.size == order.size,
    filling.all_distinct(species => species),
    is_symmetry(sketch, images)

  spec now = rearranged(filling, images)

  decreases as_number(rearranged(filling, images), order, order.size)

  claim can_pass(sketch, order, bounds, filling)

  prove every position in 0..order.size {
    every other: List<RoleId> {
      if bounds[position] is some(lower)
          and exchanges(sketch, order, other, lower, position)
          and species_at(now, order, lower) >= species_at(now, order, position) {
        can_pass(sketch, order, bounds, filling)
      }
    }
  } by {
    broken = bounds[position] else 0
    joined_is_symmetry(sketch, other, images)
    next = rearranged(filling, joined(other, images))
    is_smaller(next, now, order, broken, order.size)
    descend(sketch, order, bounds, filling, joined(other, images))
  }

  prove every position in 0..order.size {
    if bounds[position] is some(lower)
        and species_at(now, order, lower) >= species_at(now, order, position) {
      can_pass(sketch, order, bounds, filling)
    }
  }
}
