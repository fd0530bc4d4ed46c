// Why the search for a symmetry misses none: whatever symmetry relates two colorings still relates
// them after each has a role singled out, and is refined.
part of symmetry

// Each role's image has the color in `to` that the role has in `from`.
spec fn relates(images: [RoleId], from: [Int], to: [Int]) -> Bool {
  images.size == from.size
    and every role, image in images { 0 <= image < to.size and to[image] == from[role] }
}

spec fn Exchange.is_met_by(self, sketch: Sketch, images: [RoleId]) -> Bool {
  exchanges(sketch, @order, images, @earlier, @later)
}

spec fn is_rising(colors: [Int]) -> Bool {
  every at in 1..colors.size { colors[at - 1] <= colors[at] }
}

spec fn inserted(colors: [Int], color: Int) -> List<Int> {
  opaque

  claim result.size == colors.size + 1 and is_permutation(result, colors + [color])
  claim result[colors.size] == max(color, colors.last() else color)
  claim if is_rising(colors) { is_rising(result) }

  last = colors.last() else return [color]
  if last <= color { colors + [color] } else { inserted(colors[..colors.size - 1], color) + [last] }
}

spec fn sorted_colors(colors: [Int]) -> List<Int> {
  opaque

  claim is_rising(result) and is_permutation(result, colors)

  last = colors.last() else return []
  inserted(sorted_colors(colors[..colors.size - 1]), last)
}

proof fn has_source(images: [RoleId], count: Int, image: Int) {
  require is_shuffle(images, count), 0 <= image < count
  claim 0 <= place_of(images, image) < count and images[place_of(images, image)] == image
}

spec fn colors_among(roles: [RoleId], colors: [Int]) -> List<Int> {
  opaque

  sorted_colors(roles.map(id => colors.get(id) else 0))
}

spec fn signature(sketch: Sketch, colors: [Int], id: Int) -> Signature {
  opaque

  role = sketch.roles.get(id) else return (0, [], [])
  (colors.get(id) else 0, colors_among(role.prey, colors), colors_among(role.predators, colors))
}

spec fn signatures_of(sketch: Sketch, colors: [Int]) -> [Signature] {
  range_list(0, sketch.roles.size).map(id => signature(sketch, colors, id))
}

spec fn rank_among(signatures: [Signature], one: Signature) -> Int {
  opaque

  claim 0 <= result <= signatures.size

  signatures.count(other => other < one)
}

spec fn after_round(sketch: Sketch, colors: [Int]) -> [Int] {
  opaque

  claim result.size == sketch.roles.size and every color in result { 0 <= color <= result.size }

  signatures = signatures_of(sketch, colors)
  signatures.map(one => rank_among(signatures, one))
}

spec fn after_rounds(sketch: Sketch, colors: [Int], rounds: Int) -> [Int] {
  opaque

  decreases rounds
  claim if rounds > 0 {
    result.size == sketch.roles.size and every color in result { 0 <= color <= result.size }
  }

  if rounds <= 0 {
    colors
  } else {
    after_rounds(sketch, after_round(sketch, colors), rounds - 1)
  }
}

spec fn after_singling_out(sketch: Sketch, colors: [Int], role: Int) -> [Int] {
  marked = if 0 <= role < colors.size {
    colors.with_item_at(role, sketch.roles.size)
  } else {
    colors
  }

  after_rounds(sketch, marked, sketch.roles.size + 1)
}

// The colors when no role is singled out.
pub spec fn own_colors(sketch: Sketch) -> [Int] {
  after_rounds(sketch, sketch.roles.map(role => first_color(role)), sketch.roles.size + 1)
}

spec fn coloring_at(sketch: Sketch, order: [RoleId], position: Int) -> [Int] {
  opaque

  decreases position
  claim result.size == sketch.roles.size and every color in result { 0 <= color <= result.size }

  if position <= 0 { return own_colors(sketch) }
  after_singling_out(
    sketch,
    coloring_at(sketch, order, position - 1),
    order.get(position - 1) else 0,
  )
}

proof fn stays_settled(sketch: Sketch, colors: [Int], rounds: Int) {
  require after_round(sketch, colors) == colors
  decreases rounds
  claim after_rounds(sketch, colors, rounds) == colors

  if rounds > 0 { stays_settled(sketch, colors, rounds - 1) }
}

pub proof fn order_is_shuffle(sketch: Sketch, order: [RoleId]) {
  claim sketch.is_order(order) == is_shuffle(order, sketch.roles.size)
}

proof fn same_roles(first: [Int], second: [Int]) {
  require first.all_distinct(it => it), second.all_distinct(it => it)
  require every role in first { second.has(role) }, every role in second { first.has(role) }
  claim is_permutation(first, second)
}

proof fn sort_alike(first: [Int], second: [Int]) {
  require is_permutation(first, second)
  claim sorted_colors(first) == sorted_colors(second)

  permutation_sorted(sorted_colors(first), sorted_colors(second), (a, b) => a < b)
}

// The images of a role's neighbors are its image's neighbors.
proof fn neighbors_map(sketch: Sketch, images: [RoleId], id: Int, side: Side) {
  require is_symmetry(sketch, images), 0 <= id < sketch.roles.size
  claim is_shuffle(images, sketch.roles.size)
  claim is_permutation(
    sketch.roles[id].neighbors(side).map(other => images.get(other) else 0),
    sketch.roles[images[id]].neighbors(side),
  )

  (ours, theirs) = (sketch.roles[id].neighbors(side), sketch.roles[images[id]].neighbors(side))
  prove every other in 0..images.size { ours.has(other) == theirs.has(images[other]) }

  mapped = ours.map(other => images.get(other) else 0)
  prove every image in theirs { mapped.has(image) } by {
    has_source(images, sketch.roles.size, image)
  }

  same_roles(mapped, theirs)
}

proof fn neighbors_are_alike(
  sketch: Sketch,
  images: [RoleId],
  from: [Int],
  to: [Int],
  id: Int,
  side: Side,
) {
  require is_symmetry(sketch, images), relates(images, from, to), 0 <= id < sketch.roles.size
  claim is_shuffle(images, sketch.roles.size)
    and colors_among(sketch.roles[id].neighbors(side), from)
      == colors_among(sketch.roles[images[id]].neighbors(side), to)

  neighbors_map(sketch, images, id, side)
  (ours, theirs) = (sketch.roles[id].neighbors(side), sketch.roles[images[id]].neighbors(side))
  mapped = ours.map(other => images.get(other) else 0)
  permutation_map(mapped, theirs, other => to.get(other) else 0)
  prove mapped.map(other => to.get(other) else 0) == ours.map(other => from.get(other) else 0)
  sort_alike(ours.map(other => from.get(other) else 0), theirs.map(other => to.get(other) else 0))
}

proof fn images_are_all(sketch: Sketch, images: [RoleId]) {
  require is_symmetry(sketch, images)
  claim is_shuffle(images, sketch.roles.size)
    and is_permutation(images, range_list(0, sketch.roles.size))

  unfold is_symmetry(sketch, images)
  all = range_list(0, images.size)
  prove every role in 0..images.size { all[role] == role and all.has(role) }
  same_roles(images, all)
}

proof fn related_are_alike(sketch: Sketch, images: [RoleId], from: [Int], to: [Int]) {
  require is_symmetry(sketch, images), relates(images, from, to), to.size == from.size
  claim sorted_colors(from) == sorted_colors(to)

  images_are_all(sketch, images)
  permutation_map(images, range_list(0, to.size), role => to.get(role) else 0)
  prove images.map(role => to.get(role) else 0) == from
  prove range_list(0, to.size).map(role => to.get(role) else 0) == to
  sort_alike(from, to)
}

proof fn ranks_ignore_order(first: [Signature], second: [Signature], one: Signature) {
  require is_permutation(first, second)
  claim rank_among(first, one) == rank_among(second, one)

  permutation_filter(first, second, other => other < one)
  permutation_size(first.filter(other => other < one), second.filter(other => other < one))
}

proof fn rank_is_place(signatures: [Signature], one: Signature, place: Int) {
  require 0 <= place <= signatures.size,
    every at, other in signatures { (other < one) == (at < place) }
  decreases signatures.size
  claim rank_among(signatures, one) == place

  if signatures.size > 0 {
    rank_is_place(signatures[..signatures.size - 1], one, min(place, signatures.size - 1))
  }
}

proof fn round_keeps_related(sketch: Sketch, images: [RoleId], from: [Int], to: [Int]) {
  require is_symmetry(sketch, images), relates(images, from, to)
  claim relates(images, after_round(sketch, from), after_round(sketch, to))

  images_are_all(sketch, images)
  prove every id in 0..images.size {
    signature(sketch, from, id) == signature(sketch, to, images[id])
  } by {
    neighbors_are_alike(sketch, images, from, to, id, :prey)
    neighbors_are_alike(sketch, images, from, to, id, :predators)
  }

  (ours, theirs) = (signatures_of(sketch, from), signatures_of(sketch, to))
  prove images.map(id => signature(sketch, to, id)) == ours
  prove is_permutation(ours, theirs)
  prove every one in ours { rank_among(ours, one) == rank_among(theirs, one) }
}

proof fn rounds_keep_related(
  sketch: Sketch,
  images: [RoleId],
  from: [Int],
  to: [Int],
  rounds: Int,
) {
  require is_symmetry(sketch, images), relates(images, from, to)
  decreases rounds
  claim relates(images, after_rounds(sketch, from, rounds), after_rounds(sketch, to, rounds))

  if rounds > 0 {
    round_keeps_related(sketch, images, from, to)
    rounds_keep_related(
      sketch,
      images,
      after_round(sketch, from),
      after_round(sketch, to),
      rounds - 1,
    )
  }
}

proof fn singling_out_keeps_related(
  sketch: Sketch,
  images: [RoleId],
  from: [Int],
  to: [Int],
  role: Int,
) {
  require is_symmetry(sketch, images), relates(images, from, to), 0 <= role < images.size
  claim relates(
    images,
    after_singling_out(sketch, from, role),
    after_singling_out(sketch, to, images[role]),
  )

  count = sketch.roles.size
  rounds_keep_related(
    sketch,
    images,
    from.with_item_at(role, count),
    to.with_item_at(images[role], count),
    count + 1,
  )
}

pub proof fn keeps_own_colors(sketch: Sketch, images: [RoleId]) {
  require is_symmetry(sketch, images)
  claim relates(images, own_colors(sketch), own_colors(sketch))

  first = sketch.roles.map(role => first_color(role))
  rounds_keep_related(sketch, images, first, first, sketch.roles.size + 1)
}

proof fn keeps_colors(sketch: Sketch, order: [RoleId], images: [RoleId], position: Int) {
  require is_symmetry(sketch, images),
    is_shuffle(order, sketch.roles.size),
    0 <= position <= order.size
  require every at in 0..position { images.get(order[at]) == order[at] }
  decreases position
  claim relates(images, coloring_at(sketch, order, position), coloring_at(sketch, order, position))

  if position == 0 {
    keeps_own_colors(sketch, images)
  } else {
    keeps_colors(sketch, order, images, position - 1)
    before = coloring_at(sketch, order, position - 1)
    singling_out_keeps_related(sketch, images, before, before, order[position - 1])
  }
}

proof fn exchange_keeps_colors(sketch: Sketch, order: [RoleId], earlier: Int, later: Int) {
  require is_shuffle(order, sketch.roles.size), 0 <= earlier < later < order.size

  spec colors = coloring_at(sketch, order, earlier)
  claim every images: List<RoleId> {
    if exchanges(sketch, order, images, earlier, later) {
      colors[order[earlier]] == colors[order[later]]
        and relates(
          images,
          coloring_at(sketch, order, earlier + 1),
          after_singling_out(sketch, colors, order[later]),
        )
    }
  } by {
    keeps_colors(sketch, order, images, earlier)
    singling_out_keeps_related(sketch, images, colors, colors, order[earlier])
  }
}

proof fn only_way(sketch: Sketch, images: [RoleId], paired: [RoleId], from: [Int], to: [Int]) {
  require is_symmetry(sketch, images), relates(images, from, to), relates(paired, from, to)
  require to.size == from.size, from.all_distinct(color => color)
  claim images == paired

  prove every role in 0..images.size { images[role] == paired[role] } by {
    has_source(images, sketch.roles.size, paired[role])
  }
}

spec fn has_same_prey(role: Role, image: Role, images: [RoleId]) -> Bool {
  image.is_cannibal == role.is_cannibal
    and image.pin == role.pin
    and image.prey.size == role.prey.size
    and every prey in role.prey {
      images.get(prey) is some(its_image) and image.prey.has(its_image)
    }
}

proof fn has_no_more_prey(sketch: Sketch, images: [RoleId], id: Int, eaten: Int) {
  require is_shuffle(images, sketch.roles.size), 0 <= id < images.size, 0 <= eaten < images.size
  require has_same_prey(sketch.roles[id], sketch.roles[images[id]], images)
  claim sketch.roles[images[id]].prey.has(images[eaten]) == sketch.roles[id].prey.has(eaten)

  ours = sketch.roles[id].prey
  pigeonhole(ours, prey => images.get(prey) else 0, sketch.roles[images[id]].prey)
}

// If each role's image has as many prey, and the images of all its own, no arrow is added.
proof fn prey_decide(sketch: Sketch, images: [RoleId]) {
  require is_shuffle(images, sketch.roles.size)
  claim is_symmetry(sketch, images)
    == every id, role in sketch.roles { has_same_prey(role, sketch.roles[images[id]], images) }

  if is_symmetry(sketch, images) {
    prove every id in 0..images.size {
      has_same_prey(sketch.roles[id], sketch.roles[images[id]], images)
    } by {
      neighbors_map(sketch, images, id, :prey)
    }
  }

  if every id, role in sketch.roles { has_same_prey(role, sketch.roles[images[id]], images) } {
    prove every eater in 0..images.size {
      every eaten in 0..images.size {
        sketch.roles[images[eater]].prey.has(images[eaten]) == sketch.roles[eater].prey.has(eaten)
      }
    } by {
      has_no_more_prey(sketch, images, eater, eaten)
    }
  }
}
