// How to add up a plan's ways, for both kinds of search.
part of matches

// A search compares a species with only some of the earlier ones. The others can't be the same.
pub proof fn fits_by_parts(web: Web, steps: [Step], bound: [Species], species: Species) {
  require plan.is_well_formed(steps), bound.size < steps.size, is_partial_match(web, steps, bound)

  spec step = steps[bound.size]
  claim fits(web, step, bound, species)
    == (species < web.species_count
      and species >= lowest_for(step, bound)
      and has_absences(web, step, bound, species)
      and (every source in step.sources { has_link(web, source, bound, species) })
      and every earlier in step.distinct_from {
        0 <= earlier < bound.size and bound[earlier] != species
      })

  if species >= lowest_for(step, bound)
      and (every source in step.sources { has_link(web, source, bound, species) })
      and every earlier in step.distinct_from { bound[earlier] != species } {
    has_no_role(web, steps, bound, species)
  }
}

pub proof fn has_no_role(web: Web, steps: [Step], bound: [Species], species: Species) {
  require plan.is_well_formed(steps), bound.size < steps.size, is_partial_match(web, steps, bound)

  spec step = steps[bound.size]

  require species >= lowest_for(step, bound),
    every source in step.sources { has_link(web, source, bound, species) }
  require every earlier in step.distinct_from { bound.get(earlier) != species }

  claim not bound.has(species)

  prove every earlier in 0..bound.size { bound[earlier] != species } by {
    if not step.is_linked_to(earlier)
        and step.above is some(next)
        and next != earlier
        and not step.distinct_from.has(earlier) {
      chain_rises(web, steps, bound, next, earlier)
    }
  }
}

proof fn chain_rises(web: Web, steps: [Step], bound: [Species], upper: Int, lower: Int) {
  require is_partial_match(web, steps, bound), upper < bound.size
  require plan.leads_down(plan.bounds_of(steps), upper, lower)
  decreases upper
  claim 0 <= lower < upper and bound[lower] < bound[upper]

  if steps[upper].above is some(next) and next != lower {
    chain_rises(web, steps, bound, next, lower)
  }
}

// Species that lead nowhere can be passed over.
pub proof fn pass_over(web: Web, steps: [Step], bound: [Species], low: Int, high: Int) {
  require low <= high, every number in low..high { ways_with(web, steps, bound, number) == 0 }
  decreases high - low
  claim ways_below(web, steps, bound, high) == ways_below(web, steps, bound, low)

  if low < high { pass_over(web, steps, bound, low, high - 1) }
}

// Returns a species below the limit that leads to a match, if there is one.
spec fn useful_below(web: Web, steps: [Step], bound: [Species], limit: Int) -> Int {
  opaque

  claim if ways_below(web, steps, bound, limit) > 0 { ways_with(web, steps, bound, result) > 0 }

  if limit <= 0 or ways_with(web, steps, bound, limit - 1) > 0 {
    limit - 1
  } else {
    useful_below(web, steps, bound, limit - 1)
  }
}

// A partial match that leads anywhere is the start of a match, so each of its steps passed the
// shortcuts.
proof fn has_passed(web: Web, steps: [Step], bound: [Species], depth: Int) {
  require shortcuts_are_safe(web, steps), is_partial_match(web, steps, bound)
  require ways(web, steps, bound) > 0, 0 <= depth < bound.size
  decreases steps.size - bound.size
  claim bound.size <= steps.size
    and passes_shortcuts(web, steps[depth], bound[..depth], bound[depth])

  if bound.size < steps.size {
    number = useful_below(web, steps, bound, web.species_count)

    // That species makes a longer partial match, with the same start.
    prove ways_with(web, steps, bound, number) > 0 and 0 <= number < web.species_count
    longer = bound + [Species(number)]

    // It fits, and leads somewhere too.
    take_step(web, steps, bound, Species(number))
    has_passed(web, steps, longer, depth)

    // The step in question is in both.
    prove longer[..depth] == bound[..depth]
  }
}

pub proof fn useful_species_passes(web: Web, steps: [Step], bound: [Species], species: Species) {
  require is_partial_match(web, steps, bound), bound.size < steps.size
  claim if ways_with(web, steps, bound, species) > 0 {
    fits(web, steps[bound.size], bound, species)
      and (not shortcuts_are_safe(web, steps)
        or passes_shortcuts(web, steps[bound.size], bound, species))
  }

  if shortcuts_are_safe(web, steps) and ways_with(web, steps, bound, species) > 0 {
    has_passed(web, steps, bound + [species], bound.size)
  }
}

pub proof fn useful_start_passes(web: Web, steps: [Step], bound: [Species]) {
  require shortcuts_are_safe(web, steps),
    is_partial_match(web, steps, bound),
    bound.size < steps.size
  claim if ways(web, steps, bound) > 0 { has_enough_common(web, steps[bound.size], bound) }

  if ways(web, steps, bound) > 0 {
    number = useful_below(web, steps, bound, web.species_count)
    useful_species_passes(web, steps, bound, Species(number))
  }
}

// Returns a species that can take the next step, if the start leads to any match.
pub spec fn useful_next(web: Web, steps: [Step], bound: [Species]) -> Species {
  opaque

  claim if bound.size < steps.size and ways(web, steps, bound) > 0 {
    fits(web, steps[bound.size], bound, result)
  }

  number = useful_below(web, steps, bound, web.species_count)
  if 0 <= number < web.species_count { Species(number) } else { 0 }
}

// Each species that can take the last step makes one match.
pub proof fn last_step(web: Web, steps: [Step], bound: [Species], limit: Int) {
  require bound.size == steps.size - 1
  decreases limit
  claim ways_below(web, steps, bound, limit) == fitting_below(web, steps[bound.size], bound, limit)

  if limit > 0 { last_step(web, steps, bound, limit - 1) }
}

pub proof fn seconds_below(web: Web, steps: [Step], bound: [Species], first: Species, limit: Int) {
  require plan.is_well_formed(steps), plan.ends_in_pair(steps), bound.size == steps.size - 2
  require fits(web, steps[bound.size], bound, first)
  decreases limit
  claim ways_below(web, steps, bound + [first], limit)
    == if limit <= first + 1 {
      0
    } else {
      fitting_below(web, steps[bound.size], bound, limit)
        - fitting_below(web, steps[bound.size], bound, first + 1)
    }

  last_step(web, steps, bound + [first], limit)
  if limit > 0 { seconds_below(web, steps, bound, first, limit - 1) }
}

proof fn pairs_below(web: Web, steps: [Step], bound: [Species], limit: Int) {
  require plan.is_well_formed(steps), plan.ends_in_pair(steps), bound.size == steps.size - 2
  require 0 <= limit <= web.species_count
  decreases limit

  spec all = fitting_below(web, steps[bound.size], bound, web.species_count)
  spec passed = fitting_below(web, steps[bound.size], bound, limit)
  claim 2 * ways_below(web, steps, bound, limit) == passed * (2 * all - passed - 1)

  if limit > 0 {
    pairs_below(web, steps, bound, limit - 1)
    first = Species(limit - 1)
    if fits(web, steps[bound.size], bound, first) {
      seconds_below(web, steps, bound, first, web.species_count)
    }
  }
}

// The matches that n candidates for the counted step make: n, or n(n - 1) / 2 for a last pair.
pub spec fn ways_of(candidates: Int, is_pair: Bool) -> Int {
  opaque

  if is_pair { candidates * (candidates - 1) / 2 } else { candidates }
}

pub proof fn counted_ways(web: Web, steps: [Step], bound: [Species]) {
  require plan.is_well_formed(steps), plan.can_count_from(steps, bound.size)
  claim ways(web, steps, bound) == ways_of(
    fitting_below(web, steps[bound.size], bound, web.species_count),
    bound.size < steps.size - 1,
  )

  if bound.size < steps.size - 1 { pairs_below(web, steps, bound, web.species_count) }
}

pub proof fn take_step(web: Web, steps: [Step], bound: [Species], species: Species) {
  require is_partial_match(web, steps, bound), bound.size < steps.size
  require fits(web, steps[bound.size], bound, species)
  claim species < web.species_count and is_partial_match(web, steps, bound + [species])
  claim ways_below(web, steps, bound, species + 1)
    == ways_below(web, steps, bound, species) + ways(web, steps, bound + [species])
}

pub proof fn ways_rise(web: Web, steps: [Step], bound: [Species], low: Int, high: Int) {
  require low <= high
  decreases high - low
  claim ways_below(web, steps, bound, low) <= ways_below(web, steps, bound, high)

  if low < high { ways_rise(web, steps, bound, low, high - 1) }
}

pub proof fn first_fits(web: Web, steps: [Step], first: Species) {
  require plan.is_well_formed(steps)
  claim is_partial_match(web, steps, [])
    and is_partial_match(web, steps, [first]) == fits(web, steps[0], [], first)
  claim fits(web, steps[0], [], first)
    == (is_suitable(web, steps[0], first) and has_absences(web, steps[0], [], first))
}

pub proof fn rank_of_longer(web: Web, steps: [Step], bound: [Species], species: Species) {
  claim rank(web, steps, bound + [species])
    == rank(web, steps, bound) + ways_below(web, steps, bound, species)
  claim ways_below(web, steps, bound + [species], 0) == 0
}

pub proof fn none_fit(web: Web, step: Step, bound: [Species], low: Int, high: Int) {
  require 0 <= low <= high
  require every species: Species {
    if low <= species < high { not fits(web, step, bound, species) }
  }

  decreases high - low
  claim fitting_below(web, step, bound, high) == fitting_below(web, step, bound, low)

  if low < high { none_fit(web, step, bound, low, high - 1) }
}

// How many of some keys are below a limit and among other keys.
spec fn shared_below(keys: [Species], others: [Species], limit: Int) -> Int {
  keys.count(key => key < limit and others.has(key))
}

proof fn fitting_below_in_list(
  web: Web,
  step: Step,
  bound: [Species],
  keys: [Species],
  taken: [Species],
  limit: Int,
) {
  require keys.all_distinct(key => key),
    taken.all_distinct(key => key),
    0 <= limit <= web.species_count
  require every species: Species {
    fits(web, step, bound, species)
      == (keys.has(species) and not taken.has(species) and not is_lost(web, step, bound, species))
  }

  require every species in taken { bound.has(species) }

  decreases limit
  claim fitting_below(web, step, bound, limit)
    == shared_below(keys, keys, limit)
      - shared_below(taken, keys, limit)
      - keys.count(key => key < limit and is_lost(web, step, bound, key))

  if limit > 0 {
    fitting_below_in_list(web, step, bound, keys, taken, limit - 1)
  }
}

// A step takes all the keys of one list, apart from those that are taken or lost.
pub proof fn fitting_in_list(
  web: Web,
  step: Step,
  bound: [Species],
  keys: [Species],
  taken: [Species],
) {
  require leapfrog.is_ascending(keys),
    taken.all_distinct(key => key),
    every key in keys { key < web.species_count }
  require every species: Species {
    fits(web, step, bound, species)
      == (keys.has(species) and not taken.has(species) and not is_lost(web, step, bound, species))
  }

  require every species in taken { bound.has(species) }

  claim fitting_below(web, step, bound, web.species_count)
    == keys.size
      - taken.count(key => keys.has(key))
      - keys.count(key => is_lost(web, step, bound, key))

  fitting_below_in_list(web, step, bound, keys, taken, web.species_count)
  prove shared_below(keys, keys, web.species_count) == keys.size
}

pub proof fn no_more_ways(web: Web, steps: [Step], bound: [Species], limit: Int) {
  claim ways_below(web, steps, bound, limit) <= ways(web, steps, bound)
}

pub proof fn pair_has_enough(
  web: Web,
  step: Step,
  bound: [Species],
  first: Source,
  second: Source,
) {
  require has_enough_common(web, step, bound), step.sources.has(first), step.sources.has(second)
  claim if first is :neighbors(of, side) and second is :neighbors(other, its_side) {
    0 <= of < bound.size
      and 0 <= other < bound.size
      and common_count(web.row(bound[of], side), web.row(bound[other], its_side)) >= step.min_common
  }
}
