// Turns a sketch and an order for its roles into the steps of a search, one for each role.
import ./sketch { Role, RoleId, Route, Sketch }
import ./symmetry
import ./web { Side }

// A step's position in its plan.
pub type Depth = Int

// A sorted list that a step's species has to be in.
pub type Source =
  | neighbors(of: Depth, side: Side)  // the prey or the predators of an earlier step's species
  | species_with(Side)
  | met_twice(of: Depth, Route)  // those that two or more routes lead to from an earlier species
  | cannibals

pub data Step {
  role: RoleId,
  // The lists that are joined. There's at least one.
  sources: List<Source>,
  // The step whose species has to have a lower number than this one's, to break a symmetry.
  above: Depth?,
  // The earlier steps whose species the sources and `above` don't already rule out.
  distinct_from: List<Depth>,
  // The fewest neighbors that the species needs on each side that has a later role.
  min_degrees: List<(Side, Int)>,
  // The fewest species that its rows need in common, as later roles may have to be in them all too.
  min_common: Int,
}

pub type Plan { pub readonly steps: List<Step> }

pub fn Plan.new(sketch: Sketch, order: [RoleId]) -> Plan {
  require order.sorted() == List.filled_by(sketch.roles.size, role => role)

  bounds = symmetry.lower_bounds(sketch, order)
  Plan { steps: List.filled_by(order.size, depth => step_at(sketch, order, bounds, depth)) }
}

// Returns the step whose candidates a count needn't bind. That's the last, unless the last two
// choose from the same species, the second above the first. Then n candidates make n(n - 1) / 2
// matches.
pub fn Plan.counted_from(self) -> Depth {
  last = @steps.size - 1
  [_, .., first, second] = @steps else return last
  is_pair = second.above == last - 1
    and second.sources == first.sources
    and second.distinct_from == first.distinct_from
  if is_pair { last - 1 } else { last }
}

// Returns the step that binds each role.
pub fn Plan.depths_of_roles(self) -> List<Depth> {
  var depths = List.filled(@steps.size, 0)
  for depth, step in @steps { depths[step.role] = depth }
  depths
}

fn step_at(sketch: Sketch, order: [RoleId], bounds: [Depth?], depth: Depth) -> Step {
  role = sketch.roles[order[depth]]
  var sources = List<Source>(), distinct_from = List<Depth>()
  for earlier, other in order[..depth] {
    if role.prey.has(other) { sources.push(:neighbors(earlier, :predators)) }
    if role.predators.has(other) { sources.push(:neighbors(earlier, :prey)) }

    // No species is its own neighbor, so two roles with an arrow between them can't share one.
    is_linked = role.prey.has(other) or role.predators.has(other)
    if not is_linked and not is_above(bounds, depth, earlier) { distinct_from.push(earlier) }
  }

  if role.is_cannibal { sources.push(:cannibals) }
  for earlier, other in reverse order[..depth] {
    if sources.is_empty() and sketch.double_route(other, order[depth]) is some(route) {
      sources.push(:met_twice(earlier, route))
    }
  }

  // Each arrow to a later role calls for the first level of a trie. But those lists are long, so if
  // there's any other source, it's quicker to look up the degree of each species that it gives.
  open_sides =
    Side.all.filter(side => role.neighbors(side).any(other => not order[..depth].has(other)))
  if sources.is_empty() { sources = open_sides.map(side => Source.species_with(side)) }
  min_degrees = open_sides.map(side => (side, role.neighbors(side).size))

  min_common =
    order[depth..].count(other => has_links_of(sketch.roles[other], role, order[..depth]))
  Step { role: order[depth], sources, above: bounds[depth], distinct_from, min_degrees, min_common }
}

// Returns whether a role has each arrow that a model has with some bound roles.
fn has_links_of(role: Role, model: Role, bound: [RoleId]) -> Bool {
  Side.all.all(side => {
    model.neighbors(side).all(other => role.neighbors(side).has(other) or not bound.has(other))
  })
}

// Returns whether a chain of lower bounds leads from one step down to another.
fn is_above(bounds: [Depth?], upper: Depth, lower: Depth) -> Bool {
  var at = upper
  while bounds[at] is some(next) {
    if next == lower { return true }
    at = next
  }

  false
}
