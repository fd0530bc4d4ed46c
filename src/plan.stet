// Turns a sketch and an order for its roles into the steps of a search, one for each role.
import ./crossings { are_firm, is_firm }
import ./exchanger { Exchanger }
import ./occurrences
import ./sketch { Role, RoleId, Route, Sketch }
import ./symmetry { point_back }
import ./web { Side, Species }

// A step's position in its plan.
pub type Depth = Int

// A sorted list that a step's species has to be in.
pub type Source =
  | neighbors(of: Depth, side: Side)  // the prey or the predators of an earlier step's species
  | species_with(Side)
  | met_twice(of: Depth, Route)  // those that two or more routes lead to from an earlier species
  | cannibals
  | pin([Species; 1])  // a list of one, so that a cursor can borrow it

// A sorted list that a step's species mustn't be in, because a link is crossed out.
pub type Exclusion = neighbors(of: Depth, side: Side) | cannibals

pub data Step {
  role: RoleId,
  // The lists that are joined. There's at least one. A pin comes first, to lead the leapfrog.
  sources: List<Source>,
  // The step whose species has to have a lower number than this one's, to break a symmetry.
  above: Depth?,
  // The earlier steps whose species the sources and `above` don't already rule out.
  distinct_from: List<Depth>,
  // The fewest neighbors that the species needs on each side that has a later role.
  min_degrees: List<(Side, Int)>,
  // The fewest species that its rows need in common, as later roles may have to be in them all too.
  min_common: Int,
  // A firm crossed arrow is checked by an exclusion. If any isn't firm, the last step checks them
  // all.
  excluded: List<Exclusion>,
  recheck: Recheck?,
}

// A check of a whole match. Most obey the crossed arrows just as they were found, which is quick to
// see from the lists that each step's species would have to avoid. The exchanger decides the rest.
pub data Recheck { earlier: List<List<Exclusion>>, last: List<Exclusion>, exchanger: Exchanger }

pub inline fn Step.checks_absences(self) -> Bool {
  not @excluded.is_empty() or @recheck is not none
}

pub fn Step.pin(self) -> Species? {
  if @sources is [:pin([species]), ..] { species } else { none }
}

pub type Plan { pub readonly steps: List<Step> }
  claim is_well_formed(@steps)

// What a search relies on, whatever the sketch was.
pub spec fn is_well_formed(steps: [Step]) -> Bool {
  steps.size > 0
    and (steps.size > 1 or (steps[0].sources.has(:cannibals) and not steps[0].checks_absences()))
    and steps[steps.size - 1].min_degrees.is_empty()
    and point_back(bounds_of(steps))
    and every depth, step in steps { step.is_well_formed(bounds_of(steps), depth) }
}

pub spec fn bounds_of(steps: [Step]) -> [Depth?] { steps.map(step => step.above) }

pub spec fn Step.is_well_formed(self, bounds: [Depth?], depth: Depth) -> Bool {
  opaque

  (every source in @sources {
    match source {
      :neighbors(of, _) | :met_twice(of, _) => 0 <= of < depth
      :species_with(_) => not @min_degrees.is_empty()
      :cannibals => true
      :pin([species]) => @pin() == species
    }
  })
    and @distinct_from.all_distinct(earlier => earlier)
    and (every earlier in @distinct_from { 0 <= earlier < depth and not @is_linked_to(earlier) })
    and every earlier in 0..depth {
      @is_linked_to(earlier) or @distinct_from.has(earlier) or leads_down(bounds, depth, earlier)
    }
}

pub spec fn Step.is_linked_to(self, earlier: Depth) -> Bool {
  @sources.has(:neighbors(earlier, :prey)) or @sources.has(:neighbors(earlier, :predators))
}

// A chain of lower bounds leads from one step down to another.
pub spec fn leads_down(bounds: [Depth?], upper: Int, lower: Int) -> Bool {
  decreases upper

  0 <= upper < bounds.size
    and bounds[upper] is some(next)
    and 0 <= next < upper
    and (next == lower or leads_down(bounds, next, lower))
}

// The steps ask for just the sketch's arrows and pins, and their shortcuts come from its later
// roles.
pub spec fn follows(steps: [Step], sketch: Sketch, order: [RoleId]) -> Bool {
  sketch.is_order(order)
    and steps.size == order.size
    and every depth, step in steps { step.follows(sketch, order, depth) }
}

pub spec fn Step.follows(self, sketch: Sketch, order: [RoleId], depth: Depth) -> Bool {
  opaque

  if not (0 <= depth < order.size and 0 <= order[depth] < sketch.roles.size) { return false }
  role = sketch.roles[order[depth]]
  @role == order[depth]
    and (every earlier in 0..depth {
      @sources.has(:neighbors(earlier, :predators)) == role.prey.has(order[earlier])
        and @sources.has(:neighbors(earlier, :prey)) == role.predators.has(order[earlier])
    })
    and @sources.has(:cannibals) == role.is_cannibal
    and @pin() == role.pin
    and (every source in @sources {
      match source {
        :neighbors(of, _) => 0 <= of < depth
        :species_with(side) => role.neighbors(side).size > 0
        :met_twice(of, route) => 0 <= of < depth and sketch.has_two_ways(order[of], route, @role)
        :cannibals => true
        :pin([species]) => role.pin == species
      }
    })
    and (every (side, fewest) in @min_degrees { fewest <= role.neighbors(side).size })
    and @min_common
      <= order[depth..].count(other => shares_links(sketch, other, role, order[..depth]))
}

// A role has each arrow that a model has with some bound roles.
pub spec fn shares_links(sketch: Sketch, id: RoleId, model: Role, bound: [RoleId]) -> Bool {
  every other in bound {
    (not model.prey.has(other) or sketch.is_neighbor(id, :prey, other))
      and (not model.predators.has(other) or sketch.is_neighbor(id, :predators, other))
  }
}

// The steps exclude only firm arrows. Either those are all of the crossed ones, or there's a
// recheck.
pub spec fn checks_crosses(steps: [Step], sketch: Sketch, order: [RoleId]) -> Bool {
  opaque

  (every depth, step in steps { step.checks_only_crosses(sketch, order, depth) })
    and ((steps.last() is some(last) and last.recheck is not none)
      or every depth, step in steps { covers(step.excluded, sketch, order, depth) })
}

pub spec fn Step.checks_only_crosses(self, sketch: Sketch, order: [RoleId], depth: Depth) -> Bool {
  opaque

  (every exclusion in @excluded { is_for_firm(exclusion, sketch, order, depth) })
    and if @recheck is some(recheck) {
      depth == order.size - 1 and recheck.is_for(sketch, order)
    } else {
      true
    }
}

pub spec fn is_for_firm(
  exclusion: Exclusion,
  sketch: Sketch,
  order: [RoleId],
  depth: Depth,
) -> Bool {
  id = order.get(depth) else return false
  match exclusion {
    :neighbors(of, :predators) => 0 <= of < depth and is_firm(sketch, order[of], id)
    :neighbors(of, :prey) => 0 <= of < depth and is_firm(sketch, id, order[of])
    :cannibals => is_firm(sketch, id, id)
  }
}

// There's an exclusion for each crossed arrow whose later role is the one at this depth.
pub spec fn covers(excluded: [Exclusion], sketch: Sketch, order: [RoleId], depth: Depth) -> Bool {
  opaque

  id = order.get(depth) else return false
  (not sketch.has_cross(id, id) or excluded.has(:cannibals)) and every earlier in 0..depth {
    (not sketch.has_cross(order[earlier], id) or excluded.has(:neighbors(earlier, :predators)))
      and (not sketch.has_cross(id, order[earlier]) or excluded.has(:neighbors(earlier, :prey)))
  }
}

pub spec fn Recheck.is_for(self, sketch: Sketch, order: [RoleId]) -> Bool {
  identical(@exchanger.sketch, sketch)
    and @exchanger.order == order
    and @earlier.size == order.size - 1
    and (every depth, excluded in @earlier { covers(excluded, sketch, order, depth) })
    and covers(@last, sketch, order, order.size - 1)
}

spec fn are_all_crossed(sketch: Sketch, prey: [List<RoleId>]) -> Bool {
  prey.size == sketch.roles.size
    and every id, role in sketch.roles { prey[id] == role.crossed_prey }
}

pub fn Plan.new(sketch: Sketch, order: [RoleId]) -> Plan {
  require sketch.is_order(order)
  claim follows(result.steps, sketch, order)
  claim checks_crosses(result.steps, sketch, order)
  claim occurrences.are_right_bounds(sketch, order, bounds_of(result.steps))

  // The symmetries' proofs have their own word for an order.
  proof symmetry.order_is_shuffle(sketch, order)
  bounds = symmetry.lower_bounds(sketch, order)
  firm_prey = crossings.firm_prey(sketch)
  steps = List.filled_by(order.size, depth => step_at(sketch, order, bounds, firm_prey, depth))

  // Each step keeps the bound that it was given.
  prove bounds_of(steps) == bounds
  Plan { steps }
}

// Returns the step whose candidates a count needn't bind. That's the last, unless the last two
// choose from the same species, the second above the first. Then n candidates make n(n - 1) / 2
// matches.
pub fn Plan.counted_from(self) -> Depth {
  claim can_count_from(@steps, result)

  last = @steps.size - 1
  [_, .., first, second] = @steps else return last
  is_pair = second.above == last - 1
    and second.sources == first.sources
    and second.distinct_from == first.distinct_from
    and first.min_degrees.is_empty()
    and not first.checks_absences()
    and not second.checks_absences()
  if is_pair { last - 1 } else { last }
}

pub spec fn can_count_from(steps: [Step], depth: Int) -> Bool {
  depth == steps.size - 1 or (depth == steps.size - 2 and ends_in_pair(steps))
}

pub spec fn ends_in_pair(steps: [Step]) -> Bool {
  steps is [_, .., first, second]
    and second.above == steps.size - 2
    and second.sources == first.sources
    and second.distinct_from == first.distinct_from
    and first.min_degrees.is_empty()
    and not first.checks_absences()
    and not second.checks_absences()
}

// Returns the step that binds each role.
pub fn Plan.depths_of_roles(self) -> List<Depth> {
  var depths = List.filled(@steps.size, 0)
  for depth, step in @steps { depths[step.role] = depth }
  depths
}

fn step_at(
  sketch: Sketch,
  order: [RoleId],
  bounds: [Depth?],
  firm_prey: [List<RoleId>],
  depth: Depth,
) -> Step {
  proved require sketch.is_order(order) and point_back(bounds) and are_firm(sketch, firm_prey)
  claim order.size > 1 or not result.checks_absences()
  claim result.checks_only_crosses(sketch, order, depth)
  claim if are_all_crossed(sketch, firm_prey) {
    covers(result.excluded, sketch, order, depth)
  } else {
    depth < order.size - 1 or result.recheck is not none
  }

  claim result.follows(sketch, order, depth) and result.is_well_formed(bounds, depth)
  claim result.above == bounds[depth]
  claim depth < order.size - 1 or result.min_degrees.is_empty()

  (role, before) = (sketch.roles[order[depth]], order[..depth])
  open_sides = Side.all.filter(side => role.neighbors(side).any(other => not before.has(other)))
  proof last_has_no_later_neighbor(sketch, order, depth)
  Step {
    role: order[depth],
    sources: sources_for(sketch, order[depth], before, open_sides),
    above: bounds[depth],
    distinct_from: possible_repeats(role, before, bounds),
    min_degrees: open_sides.map(side => (side, role.neighbors(side).size)),
    min_common: order[depth..].count(other => has_links_of(sketch.roles[other], role, before)),
    excluded: exclusions_at(sketch, firm_prey, order, depth),
    recheck: if depth == order.size - 1 { recheck_for(sketch, order, firm_prey) } else { none },
  }
}

proof fn last_has_no_later_neighbor(sketch: Sketch, order: [RoleId], depth: Depth) {
  require sketch.is_order(order), 0 <= depth < order.size
  claim if depth == order.size - 1 {
    every side: Side {
      every other in sketch.roles[order[depth]].neighbors(side) { order[..depth].has(other) }
    }
  } by {
    prove every other in 0..order.size { other == order[depth] or order[..depth].has(other) }
  }
}

// Returns the lists that a role's step joins, given the roles that come before it. Those that the
// sketch requires are enough, if there are any. The others only propose candidates, and are slower
// to read.
fn sources_for(sketch: Sketch, id: RoleId, before: [RoleId], open_sides: [Side]) -> List<Source> {
  claim has_rows_for(result, sketch.roles[id], before)

  required = required_sources(sketch.roles[id], before)
  if not required.is_empty() { return required }
  if met_twice_source(sketch, id, before) is some(source) { return [source] }

  // Each arrow to a later role calls for the first level of a trie. Those lists are long, so a step
  // with any other source looks up the degrees of the species that it gives instead.
  open_sides.map(side => Source.species_with(side))
}

// Returns a list for a role's pin, and one for each of its arrows with a bound role or itself.
fn required_sources(role: Role, before: [RoleId]) -> List<Source> {
  claim has_rows_for(result, role, before) and result.has(:cannibals) == role.is_cannibal
  claim role.pin is none or result is [:pin(_), ..]
  claim every source in result {
    match source {
      :neighbors(of, _) => 0 <= of < before.size
      :cannibals => true
      :pin([species]) => role.pin == species
      :species_with(_) | :met_twice(_, _) => false
    }
  }

  pin: List<Source> = if role.pin is some(species) { [:pin([species])] } else { [] }
  cannibals: List<Source> = if role.is_cannibal { [:cannibals] } else { [] }
  pin + row_sources(role, before) + cannibals
}

// The rows are in the order of their steps, so a search finds the oldest first and the newest last.
fn row_sources(role: Role, before: [RoleId]) -> List<Source> {
  claim has_rows_for(result, role, before)
  claim every source in result { source is :neighbors(of, _) and 0 <= of < before.size }

  var rows = List<Source>()
  for earlier, other in before {
    invariant every source in rows { source is :neighbors(of, _) and 0 <= of < earlier }

    if role.prey.has(other) { rows.push(:neighbors(earlier, :predators)) }
    if role.predators.has(other) { rows.push(:neighbors(earlier, :prey)) }
  }

  rows
}

spec fn has_rows_for(sources: [Source], role: Role, before: [RoleId]) -> Bool {
  every earlier, other in before {
    sources.has(:neighbors(earlier, :predators)) == role.prey.has(other)
      and sources.has(:neighbors(earlier, :prey)) == role.predators.has(other)
  }
}

// Returns the species that are met twice from the latest bound role with two ways to this one.
fn met_twice_source(sketch: Sketch, id: RoleId, before: [RoleId]) -> Source? {
  claim if result is some(source) {
    source is :met_twice(of, route)
      and 0 <= of < before.size
      and sketch.has_two_ways(before[of], route, id)
  }

  for earlier, other in reverse before {
    if sketch.double_route(other, id) is some(route) { return :met_twice(earlier, route) }
  }

  none
}

// Returns the earlier steps whose species a role's step might take again. No species is its own
// neighbor, or above itself, so an arrow or a chain of lower bounds rules out the others.
fn possible_repeats(role: Role, before: [RoleId], bounds: [Depth?]) -> List<Depth> {
  proved require point_back(bounds)
  claim are_repeats_for(result, role, before, bounds, before.size)

  var repeats = List<Depth>()
  for earlier, other in before {
    is_linked = role.prey.has(other) or role.predators.has(other)
    if not is_linked and not is_above(bounds, before.size, earlier) { repeats.push(earlier) }
  }

  repeats
}

spec fn are_repeats_for(
  repeats: [Depth],
  role: Role,
  before: [RoleId],
  bounds: [Depth?],
  depth: Depth,
) -> Bool {
  repeats.all_distinct(earlier => earlier)
    and (every earlier in repeats {
      0 <= earlier < before.size
        and not (role.prey.has(before[earlier]) or role.predators.has(before[earlier]))
    })
    and every earlier, other in before {
      role.prey.has(other)
        or role.predators.has(other)
        or repeats.has(earlier)
        or leads_down(bounds, depth, earlier)
    }
}

fn recheck_for(sketch: Sketch, order: [RoleId], firm_prey: [List<RoleId>]) -> Recheck? {
  proved require sketch.is_order(order) and are_firm(sketch, firm_prey)
  claim order.size > 1 or result is none
  claim if result is some(recheck) {
    recheck.is_for(sketch, order)
  } else {
    are_all_crossed(sketch, firm_prey)
  }

  crossed_prey = sketch.roles.map(role => role.crossed_prey)
  if firm_prey == crossed_prey { return none }
  Recheck {
    earlier: List.filled_by(
      order.size - 1,
      depth => exclusions_at(sketch, crossed_prey, order, depth),
    ),
    last: exclusions_at(sketch, crossed_prey, order, order.size - 1),
    exchanger: Exchanger.new(sketch, order, firm_prey),
  }
}

// Returns the exclusions for some crossed arrows, if their later role is the one at this depth.
// `checked_prey` has those arrows for each role, and they're either the firm ones or all of them.
fn exclusions_at(
  sketch: Sketch,
  checked_prey: [List<RoleId>],
  order: [RoleId],
  depth: Depth,
) -> List<Exclusion> {
  claim if are_all_crossed(sketch, checked_prey) { covers(result, sketch, order, depth) }
  claim if are_firm(sketch, checked_prey) {
    every exclusion in result { is_for_firm(exclusion, sketch, order, depth) }
  }

  id = order[depth]
  var excluded = List<Exclusion>()
  for earlier, other in order[..depth] {
    invariant if are_all_crossed(sketch, checked_prey) {
      every done in 0..earlier {
        (not sketch.has_cross(order[done], id) or excluded.has(:neighbors(done, :predators)))
          and (not sketch.has_cross(id, order[done]) or excluded.has(:neighbors(done, :prey)))
      }
    }

    if checked_prey[id].has(other) { excluded.push(:neighbors(earlier, :predators)) }
    if checked_prey[other].has(id) { excluded.push(:neighbors(earlier, :prey)) }
  }

  if checked_prey[id].has(id) { excluded.push(:cannibals) }
  excluded
}

// Returns whether a role has each arrow that a model has with some bound roles.
fn has_links_of(role: Role, model: Role, bound: [RoleId]) -> Bool {
  Side.all.all(side => {
    model.neighbors(side).all(other => role.neighbors(side).has(other) or not bound.has(other))
  })
}

// Returns whether a chain of lower bounds leads from one step down to another.
fn is_above(bounds: [Depth?], upper: Depth, lower: Depth) -> Bool {
  proved require point_back(bounds)
  claim result == leads_down(bounds, upper, lower)

  var at = upper
  while bounds[at] is some(next) {
    if next == lower { return true }
    at = next
  }

  false
}
