// What a plan's steps match, in the terms that the searches' claims use.
//
// `bound` always has the species of the first few steps.
part proofs/absences, proofs/matches, proofs/ways

import ./crossings { can_obey, obeys }
import ./leapfrog
import ./occurrences { by_role }
import ./plan { Exclusion, Recheck, Source, Step }
import ./sketch { RoleId, Route, Sketch }
import ./web { Side, Species, Web }

// A species can take the next step. This knows nothing of the plan's shortcuts.
pub spec fn fits(web: Web, step: Step, bound: [Species], species: Species) -> Bool {
  opaque

  species < web.species_count
    and not bound.has(species)
    and species >= lowest_for(step, bound)
    and every source in step.sources { has_link(web, source, bound, species) }
    and has_absences(web, step, bound, species)
}

// The links that a step needs to be absent are.
pub spec fn has_absences(web: Web, step: Step, bound: [Species], species: Species) -> Bool {
  opaque

  claim result or step.checks_absences()

  is_in_none(web, step.excluded, bound, species)
    and if step.recheck is some(recheck) {
      passes_recheck(web, recheck, bound, species)
    } else {
      true
    }
}

pub spec fn passes_recheck(web: Web, recheck: Recheck, bound: [Species], species: Species) -> Bool {
  opaque

  exchanger = recheck.exchanger
  (has_obeyed(web, recheck, bound) and is_in_none(web, recheck.last, bound, species))
    or can_obey(web, exchanger.sketch, by_role(bound + [species], exchanger.order))
}

pub fn meets_recheck(web: Web, recheck: Recheck, bound: [Species], species: Species) -> Bool {
  claim result == passes_recheck(web, recheck, bound, species)

  (obeys_so_far(web, recheck, bound) and avoids(web, recheck.last, bound, species))
    or recheck.exchanger.allows(web, bound + [species])
}

// The species before the last obey the crossed arrows among their roles.
pub spec fn has_obeyed(web: Web, recheck: Recheck, bound: [Species]) -> Bool {
  opaque

  every depth, excluded in recheck.earlier {
    depth < bound.size and is_in_none(web, excluded, bound[..depth], bound[depth])
  }
}

pub fn obeys_so_far(web: Web, recheck: Recheck, bound: [Species]) -> Bool {
  claim result == has_obeyed(web, recheck, bound)

  for depth, excluded in recheck.earlier {
    if not avoids(web, excluded, bound[..depth], bound[depth]) { return false }
  }

  true
}

// A species has no other role, but a link that's crossed out keeps it from a step.
pub spec fn is_lost(web: Web, step: Step, bound: [Species], species: Species) -> Bool {
  not bound.has(species) and not has_absences(web, step, bound, species)
}

pub inline fn meets_absences(web: Web, step: Step, bound: [Species], species: Species) -> Bool {
  claim result == has_absences(web, step, bound, species)

  if not step.checks_absences() { return true }
  if not avoids(web, step.excluded, bound, species) { return false }
  if step.recheck is some(recheck) { meets_recheck(web, recheck, bound, species) } else { true }
}

pub spec fn is_in_none(
  web: Web,
  excluded: [Exclusion],
  bound: [Species],
  species: Species,
) -> Bool {
  every exclusion in excluded { not excluded_by(web, exclusion, bound).has(species) }
}

pub fn avoids(web: Web, excluded: [Exclusion], bound: [Species], species: Species) -> Bool {
  claim result == is_in_none(web, excluded, bound, species)

  for exclusion in excluded {
    if leapfrog.has(excluded_keys(web, exclusion, bound), species) { return false }
  }

  true
}

pub spec fn excluded_by(web: Web, exclusion: Exclusion, bound: [Species]) -> [Species] {
  match exclusion {
    :neighbors(of, side) => if 0 <= of < bound.size { web.row(bound[of], side) } else { [] }
    :cannibals => web.cannibals
  }
}

pub inline fn excluded_keys(web: Web, exclusion: Exclusion, bound: [Species]) -> [Species] {
  from web
  claim result == excluded_by(web, exclusion, bound) and leapfrog.is_ascending(result)

  match exclusion {
    :neighbors(of, side) => web.neighbors_of(bound[of], side)
    :cannibals => web.cannibals
  }
}

pub spec fn lowest_for(step: Step, bound: [Species]) -> Int {
  if step.above is some(lower) and 0 <= lower < bound.size { Int(bound[lower]) + 1 } else { 0 }
}

pub spec fn has_link(web: Web, source: Source, bound: [Species], species: Species) -> Bool {
  match source {
    :neighbors(of, side) => 0 <= of < bound.size and web.row(bound[of], side).has(species)
    :cannibals => web.cannibals.has(species)
    :pin([pinned]) => species == pinned
    :species_with(_) | :met_twice(_, _) => true
  }
}

// A species is what a step asks for, as far as that doesn't depend on any other.
pub spec fn is_suitable(web: Web, step: Step, species: Species) -> Bool {
  species < web.species_count
    and (not step.sources.has(:cannibals) or web.cannibals.has(species))
    and (step.pin() is none or step.pin() == species)
}

// Returns the suitable species for a step that has a pin or needs a cannibal. For any other, they
// all are.
pub fn shortlist(web: Web, step: Step) -> [Species]? {
  claim (result is none) == (step.pin() is none and not step.sources.has(:cannibals))
  claim if result is some(keys) {
    leapfrog.is_ascending(keys)
      and every species: Species { keys.has(species) == is_suitable(web, step, species) }
  }

  needs_cannibal = step.sources.has(:cannibals)
  if step.sources is [:pin(keys), ..] {
    is_suited = if needs_cannibal {
      leapfrog.has(web.cannibals, keys[0])
    } else {
      keys[0] < web.species_count
    }

    return if is_suited { keys[..] } else { keys[..0] }
  }

  if needs_cannibal { web.cannibals[..] } else { none }
}

pub spec fn is_partial_match(web: Web, steps: [Step], bound: [Species]) -> Bool {
  opaque

  bound.size <= steps.size
    and every depth, species in bound { fits(web, steps[depth], bound[..depth], species) }
}

pub spec fn is_match(web: Web, steps: [Step], bound: [Species]) -> Bool {
  bound.size == steps.size and is_partial_match(web, steps, bound)
}

// The number of ways to take the rest of the steps.
pub spec fn ways(web: Web, steps: [Step], bound: [Species]) -> Int {
  opaque

  decreases (steps.size - bound.size, 2, 0)
  claim result >= 0

  if bound.size >= steps.size { 1 } else { ways_below(web, steps, bound, web.species_count) }
}

// Those in which the next step's species is below a limit.
pub spec fn ways_below(web: Web, steps: [Step], bound: [Species], limit: Int) -> Int {
  opaque

  decreases (steps.size - bound.size, 1, limit)
  claim result >= 0

  if limit <= 0 or bound.size >= steps.size { return 0 }
  ways_below(web, steps, bound, limit - 1) + ways_with(web, steps, bound, limit - 1)
}

// Those in which the next step has this species.
pub spec fn ways_with(web: Web, steps: [Step], bound: [Species], number: Int) -> Int {
  opaque

  decreases (steps.size - bound.size, 0, 0)
  claim result >= 0

  if not (0 <= number < web.species_count and bound.size < steps.size) { return 0 }
  species = Species(number)
  if fits(web, steps[bound.size], bound, species) { ways(web, steps, bound + [species]) } else { 0 }
}

// The number of matches that come before those that begin this way, in the order of their species.
pub spec fn rank(web: Web, steps: [Step], bound: [Species]) -> Int {
  opaque

  last = bound.last() else return 0
  rank(web, steps, bound[..bound.size - 1]) + ways_below(web, steps, bound[..bound.size - 1], last)
}

// The number of species below a limit that can take the next step.
pub spec fn fitting_below(web: Web, step: Step, bound: [Species], limit: Int) -> Int {
  opaque

  claim 0 <= result <= max(limit, 0)

  if limit <= 0 { return 0 }
  fitting_below(web, step, bound, limit - 1)
    + Int(limit <= web.species_count and fits(web, step, bound, Species(limit - 1)))
}

// Every match passes the tests by which a search passes over candidates, and any link can be
// followed back.
pub spec fn shortcuts_are_safe(web: Web, steps: [Step]) -> Bool {
  opaque

  web.is_mirrored() and every filled: List<Species> {
    if is_match(web, steps, filled) {
      every depth, step in steps { passes_shortcuts(web, step, filled[..depth], filled[depth]) }
    }
  }
}

pub spec fn passes_shortcuts(web: Web, step: Step, bound: [Species], species: Species) -> Bool {
  has_degrees(web, step, species)
    and (every source in step.sources { is_proposed(web, source, bound, species) })
    and has_enough_common(web, step, bound)
}

pub spec fn has_degrees(web: Web, step: Step, species: Species) -> Bool {
  every (side, fewest) in step.min_degrees { web.row(species, side).size >= fewest }
}

pub inline fn meets_degrees(web: Web, step: Step, species: Species) -> Bool {
  claim result == has_degrees(web, step, species)

  step.min_degrees.all(((side, fewest)) => web.rows(side).degree(species) >= fewest)
}

pub spec fn is_proposed(web: Web, source: Source, bound: [Species], species: Species) -> Bool {
  match source {
    :species_with(side) => web.row(species, side).size > 0
    :met_twice(of, route) => 0 <= of < bound.size
      and web.rows(route.second).times_met(web.row(bound[of], route.first), species) >= 2
    :neighbors(_, _) | :cannibals | :pin(_) => true
  }
}

// Any two of a step's rows have at least `min_common` species in common.
pub spec fn has_enough_common(web: Web, step: Step, bound: [Species]) -> Bool {
  opaque

  every first in step.sources {
    every second in step.sources {
      if first is :neighbors(of, side) and second is :neighbors(other, its_side) {
        0 <= of < bound.size
          and 0 <= other < bound.size
          and common_count(web.row(bound[of], side), web.row(bound[other], its_side))
            >= step.min_common
      }
    }
  }
}

pub spec fn common_count(first: [Species], second: [Species]) -> Int {
  second.count(key => first.has(key))
}

// A plan's shortcuts lose no match: neither the fewest neighbors that a species needs, nor the
// fewest that two rows need in common, nor trying only the species that are met twice.
pub proof fn shortcuts_lose_nothing(web: Web, steps: [Step], sketch: Sketch, order: [RoleId]) {
  require web.is_mirrored(), plan.follows(steps, sketch, order)
  claim shortcuts_are_safe(web, steps)

  prove every filled: List<Species> {
    every depth in 0..steps.size {
      if is_match(web, steps, filled) {
        passes_shortcuts(web, steps[depth], filled[..depth], filled[depth])
      }
    }
  } by {
    match_passes_shortcuts(web, steps, sketch, order, filled, depth)
  }
}
