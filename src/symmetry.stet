// Breaks a pattern's symmetries, so that the search meets each occurrence once.
//
// A symmetry is a way to exchange roles that keeps all of the arrows. Following Grochow and Kellis
// (2007), each role in turn must have a lower-numbered species than all the roles that it can be
// exchanged with while the earlier ones stay put. Just one way of filling an occurrence's roles
// passes those tests. The symmetries are never listed, as a star of 20 arrows has 20! of them.
import ./sketch { RoleId, Sketch }

// A number for each role. The symmetries under consideration only exchange roles of one color.
type Coloring = List<Int>

// For each position in the order, returns the earlier position whose species it has to exceed.
// If there are several, the last of them is enough, because that one has to exceed the rest.
pub fn lower_bounds(sketch: Sketch, order: [RoleId]) -> List<Int?> {
  claim result.size == order.size and point_back(result)

  // In colorings[i], the first i roles of the order stay put.
  var colorings: List<Coloring> = [refined(sketch, sketch.roles.map(role => Int(role.is_cannibal)))]
  var bounds = List<Int?>()
  for position, role in order {
    invariant bounds.size == position and point_back(bounds)

    bounds.push(last_exchangeable(sketch, order[..position], colorings, role))
    colorings.push(pinned(sketch, colorings[position], role))
  }

  bounds
}

pub spec fn point_back(bounds: [Int?]) -> Bool {
  every position, bound in bounds {
    if bound is some(earlier) { 0 <= earlier < position }
  }
}

fn last_exchangeable(
  sketch: Sketch,
  earlier: [RoleId],
  colorings: [Coloring],
  role: RoleId,
) -> Int? {
  claim if result is some(position) { 0 <= position < earlier.size }

  for position, other in reverse earlier {
    colors = colorings[position]
    if colors[other] != colors[role] { continue }
    if has_symmetry(sketch, colorings[position + 1], pinned(sketch, colors, role)) {
      return position
    }
  }

  none
}

// Returns whether a symmetry takes each role's color in `from` to a role with that color in `to`.
fn has_symmetry(sketch: Sketch, from: Coloring, to: Coloring) -> Bool {
  if from.sorted() != to.sorted() { return false }

  // Pairing each color's roles in order often works, and is the only way once no color is shared.
  if is_symmetry(sketch, pair_by_color(from, to)) { return true }
  role = from.find_where(color => from.count(other => other == color) > 1) else return false

  narrower = pinned(sketch, from, role)
  for image, color in to {
    if color == from[role] and has_symmetry(sketch, narrower, pinned(sketch, copy to, image)) {
      return true
    }
  }

  false
}

fn pair_by_color(from: Coloring, to: Coloring) -> List<RoleId> {
  roles = List.filled_by(from.size, role => role)
  targets = roles.sorted_by(role => to[role])
  var images = List.filled(from.size, 0)
  for at, role in roles.sorted_by(each_role => from[each_role]) { images[role] = targets[at] }
  images
}

fn is_symmetry(sketch: Sketch, images: [RoleId]) -> Bool {
  for id, role in sketch.roles {
    image = sketch.roles[images[id]]
    if image.is_cannibal != role.is_cannibal { return false }
    if not role.prey.all(prey => image.prey.has(images[prey])) { return false }
  }

  true
}

// Gives one role a color of its own, above all the others.
fn pinned(sketch: Sketch, take colors: Coloring, role: RoleId) -> Coloring {
  colors[role] = colors.size
  refined(sketch, colors)
}

// Splits each color until its roles have the same colors among their prey and their predators.
// A new color is a rank, which doesn't depend on how the roles are numbered, so two colorings that
// a symmetry relates are still related afterward.
fn refined(sketch: Sketch, take colors: Coloring) -> Coloring {
  loop {
    signatures = List.filled_by(colors.size, id => {
      role = sketch.roles[id]
      (colors[id], colors_of(role.prey, colors), colors_of(role.predators, colors))
    })

    ranked = signatures.sorted()
    ranks = signatures.map(signature => ranked.partition_point(other => other < signature))
    if ranks == colors { return colors }
    colors = ranks
  }
}

fn colors_of(roles: [RoleId], colors: Coloring) -> List<Int> {
  roles.map(id => colors[id]).sorted()
}
