// Breaks a pattern's symmetries, so that the search meets each occurrence once.
//
// A symmetry is a way to exchange roles that keeps all of the arrows. Following Grochow and Kellis
// (2007), each role in turn must have a lower-numbered species than all the roles that it can be
// exchanged with while the earlier ones stay put. Just one way of filling an occurrence's roles
// passes those tests. The symmetries are never listed, as a star of 20 arrows has 20! of them.
//
// A symmetry has to keep the pins too. Otherwise the one way that passes might have a pinned
// species in another role, and its occurrence would be lost.
part proofs/symmetry

import ./occurrences { can_exchange, exchanges, is_right_bound, is_shuffle, is_symmetry, place_of }
import ./sketch { Role, RoleId, Sketch }
import ./web { Side }

// A number for each role. The symmetries under consideration only exchange roles of one color.
type Coloring = List<Int>

// For each position in the order, returns the earlier position whose species it has to exceed.
// If there are several, the last of them is enough, because that one has to exceed the rest.
pub fn lower_bounds(sketch: Sketch, order: [RoleId]) -> List<Int?> {
  proved require is_shuffle(order, sketch.roles.size)
  claim occurrences.are_right_bounds(sketch, order, result) and point_back(result)

  // In colorings[i], the first i roles of the order stay put.
  var colorings: List<Coloring> = [colors_of_roles(sketch)]
  var bounds = List<Int?>()
  for position, role in order {
    invariant colorings.size == position + 1
      and every at, colors in colorings { colors == coloring_at(sketch, order, at) }
    invariant bounds.size == position
      and every at, bound in bounds { is_right_bound(sketch, order, at, bound) }

    bounds.push(last_exchangeable(sketch, order, colorings, position))
    colorings.push(singled_out(sketch, colorings[position], role))
  }

  bounds
}

// Returns a color for each role, which every symmetry keeps.
pub fn colors_of_roles(sketch: Sketch) -> List<Int> {
  claim result == own_colors(sketch)

  refined(sketch, sketch.roles.map(role => first_color(role)))
}

// Tells roles apart by what they ask of their own species.
fn first_color(role: Role) -> Int {
  Int(role.is_cannibal) + if role.pin is some(species) { 2 * (Int(species) + 1) } else { 0 }
}

pub spec fn point_back(bounds: [Int?]) -> Bool {
  every position, bound in bounds {
    if bound is some(earlier) { 0 <= earlier < position }
  }
}

// The two positions in an order whose roles a symmetry is wanted for.
data Exchange { order: [RoleId], earlier: Int, later: Int }

fn last_exchangeable(sketch: Sketch, order: [RoleId], colorings: [Coloring], later: Int) -> Int? {
  proved require is_shuffle(order, sketch.roles.size)
    and 0 <= later < order.size
    and later < colorings.size
  proved require every at, colors in colorings { colors == coloring_at(sketch, order, at) }
  claim is_right_bound(sketch, order, later, result)

  role = order[later]
  for earlier in reverse 0..later {
    colors = colorings[earlier]
    proof exchange_keeps_colors(sketch, order, earlier, later)
    if colors[order[earlier]] != colors[role] { continue }
    wanted = Exchange { order, earlier, later }
    if has_symmetry(sketch, wanted, colorings[earlier + 1], singled_out(sketch, colors, role)) {
      return earlier
    }
  }

  none
}

// Looks for the wanted symmetry among those that take each role's color in `from` to a role with
// that color in `to`.
fn has_symmetry(sketch: Sketch, wanted: Exchange, from: Coloring, to: Coloring) -> Bool {
  proved require from.size == sketch.roles.size and to.size == from.size
  proved require is_shuffle(wanted.order, from.size)
    and 0 <= wanted.earlier < wanted.later < from.size
  claim if result {
    can_exchange(sketch, wanted.order, wanted.earlier, wanted.later)
  }

  claim every images: List<RoleId> {
    if wanted.is_met_by(sketch, images) and relates(images, from, to) { result }
  }

  prove every images: List<RoleId> {
    if wanted.is_met_by(sketch, images) and relates(images, from, to) {
      sorted_colors(from) == sorted_colors(to)
    }
  } by {
    related_are_alike(sketch, images, from, to)
  }

  if in_order(from) != in_order(to) { return false }

  // Pairing each color's roles in order often works, and is the only way once no color is shared.
  paired = pair_by_color(from, to)
  if is_wanted(sketch, wanted, paired) { return true }
  role = shared_color(from) else {
    prove every images: List<RoleId> {
      if wanted.is_met_by(sketch, images) and relates(images, from, to) { images == paired }
    } by {
      only_way(sketch, images, paired, from, to)
    }

    return false
  }

  narrower = singled_out(sketch, from, role)
  for image, color in to {
    invariant every images: List<RoleId> {
      if wanted.is_met_by(sketch, images) and relates(images, from, to) { images[role] >= image }
    }

    prove every images: List<RoleId> {
      if wanted.is_met_by(sketch, images) and relates(images, from, to) and images[role] == image {
        relates(images, narrower, after_singling_out(sketch, to, image))
      }
    } by {
      singling_out_keeps_related(sketch, images, from, to, role)
    }

    if color == from[role]
        and has_symmetry(sketch, wanted, narrower, singled_out(sketch, copy to, image)) {
      return true
    }
  }

  false
}

// Returns a role that has the same color as a later one.
fn shared_color(colors: Coloring) -> RoleId? {
  claim if result is some(role) {
    0 <= role < colors.size
  } else {
    colors.all_distinct(color => color)
  }

  for role, color in colors {
    if colors[role + 1..].has(color) { return role }
  }

  none
}

fn pair_by_color(from: Coloring, to: Coloring) -> List<RoleId> {
  claim relates(result, from, to)

  var images = List<RoleId>(), unpaired = to.map(color => some(color))
  for color in from {
    invariant unpaired.size == to.size
      and every image, left in unpaired { left is none or left == to[image] }

    image = unpaired.find(color) else panic("both colorings have each color as often")
    unpaired[image] = none
    images.push(image)
  }

  images
}

// The colors only guide the search. This decides whether what it found is the wanted symmetry.
fn is_wanted(sketch: Sketch, wanted: Exchange, images: [RoleId]) -> Bool {
  proved require is_shuffle(wanted.order, sketch.roles.size)
    and 0 <= wanted.earlier < wanted.later < sketch.roles.size
  claim result == wanted.is_met_by(sketch, images)

  order = wanted.order
  keeps_pins_and_plain_arrows(sketch, images)
    and images[order[wanted.earlier]] == order[wanted.later]
    and every at in 0..wanted.earlier { images[order[at]] == order[at] }
}

fn keeps_pins_and_plain_arrows(sketch: Sketch, images: [RoleId]) -> Bool {
  claim result == is_symmetry(sketch, images)

  proof order_is_shuffle(sketch, images)
  if not sketch.is_order(images) { return false }
  proof prey_decide(sketch, images)
  every id, role in sketch.roles { is_like(role, sketch.roles[images[id]], images) }
}

fn is_like(role: Role, image: Role, images: [RoleId]) -> Bool {
  claim result == has_same_prey(role, image, images)

  image.is_cannibal == role.is_cannibal
    and image.pin == role.pin
    and image.prey.size == role.prey.size
    and role.prey.all(prey => images.get(prey) is some(its_image) and image.prey.has(its_image))
}

// Gives one role a color of its own, above all the others.
fn singled_out(sketch: Sketch, take colors: Coloring, role: RoleId) -> Coloring {
  proved require colors.size == sketch.roles.size
  claim result == after_singling_out(sketch, old colors, role)

  colors[role] = colors.size
  refined(sketch, colors)
}

// Splits each color until its roles have the same colors among their prey and their predators.
// A new color is a rank, which doesn't depend on how the roles are numbered, so two colorings that
// a symmetry relates are still related afterward.
fn refined(sketch: Sketch, take colors: Coloring) -> Coloring {
  proved require colors.size == sketch.roles.size
  claim result == after_rounds(sketch, old colors, sketch.roles.size + 1)

  for round in 0..sketch.roles.size + 1 {
    ranks = ranked(sketch, colors)
    if ranks == colors {
      proof stays_settled(sketch, colors, sketch.roles.size + 1 - round)
      return colors
    }

    colors = ranks
  }

  colors
}

type Signature = (Int, List<Int>, List<Int>)

fn ranked(sketch: Sketch, colors: Coloring) -> Coloring {
  proved require colors.size == sketch.roles.size
  claim result == after_round(sketch, colors)

  signatures = List.filled_by(colors.size, id => signature_of(sketch, colors, id))
  prove signatures == signatures_of(sketch, colors)
  ranks_of(signatures)
}

fn signature_of(sketch: Sketch, colors: Coloring, id: RoleId) -> Signature {
  claim result == signature(sketch, colors, id)

  role = sketch.roles[id]
  (colors[id], colors_of(role.prey, colors), colors_of(role.predators, colors))
}

fn ranks_of(signatures: [Signature]) -> List<Int> {
  claim result.size == signatures.size
    and every id, rank in result { rank == rank_among(signatures, signatures[id]) }

  sorted = signatures.sorted()
  prove sorted.is_sorted() and is_permutation(sorted, signatures)
  prove every one in signatures { rank_among(sorted, one) == rank_among(signatures, one) } by {
    ranks_ignore_order(sorted, signatures, one)
  }

  signatures.map(one => rank_in(sorted, one))
}

fn rank_in(sorted: [Signature], one: Signature) -> Int {
  claim if sorted.is_sorted() { result == rank_among(sorted, one) }

  prove if sorted.is_sorted() {
    every at in 1..sorted.size { sorted[at - 1] < one or not (sorted[at] < one) }
  }

  prove if sorted.is_sorted() { sorted.is_partitioned(other => other < one) }
  rank = sorted.partition_point(other => other < one)
  proof if sorted.is_sorted() { rank_is_place(sorted, one, rank) }
  rank
}

fn colors_of(roles: [RoleId], colors: Coloring) -> List<Int> {
  claim result == colors_among(roles, colors)

  var found = List<Int>()
  for at, id in roles {
    invariant found == roles[..at].map(done => colors.get(done) else 0)

    found.push(colors[id])
  }

  in_order(found)
}

fn in_order(colors: [Int]) -> List<Int> {
  claim result == sorted_colors(colors)

  colors.sorted()
}
