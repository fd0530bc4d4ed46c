part of dense

// The row has the species in `low..high` that can take the next step and have the degrees for it.
spec fn has_candidates(
  row: [Block],
  web: Web,
  steps: [Step],
  start: [Species],
  low: Int,
  high: Int,
) -> Bool {
  start.size < steps.size and row.size == width_of(web) and every species: Species {
    is_set(row, species)
      == (low <= species < high
        and fits(web, steps[start.size], start, species)
        and matches.has_degrees(web, steps[start.size], species))
  }
}

proof fn joined_fit(
  web: Web,
  steps: [Step],
  bound: [Species],
  depth: Depth,
  joined: [Block],
  row: [Block],
) {
  require plan.is_well_formed(steps), 0 <= depth < steps.size, bound.size == steps.size
  require is_partial_match(web, steps, bound[..depth]),
    is_join(joined, web, steps[depth], bound, depth)
  require row.size == joined.size,
    every species: Species {
      is_set(row, species)
        == (is_set(joined, species)
          and matches.has_absences(web, steps[depth], bound[..depth], species))
    }

  claim has_candidates(row, web, steps, bound[..depth], 0, web.species_count)

  (step, start) = (steps[depth], bound[..depth])
  prove every species: Species {
    is_set(row, species)
      == (species < web.species_count
        and fits(web, step, start, species)
        and matches.has_degrees(web, step, species))
  } by {
    matches.fits_by_parts(web, steps, start, species)
  }
}

proof fn pass_over_unset(
  web: Web,
  steps: [Step],
  start: [Species],
  row: [Block],
  low: Int,
  high: Int,
  from: Int,
  to: Int,
) {
  require shortcuts_are_safe(web, steps), is_partial_match(web, steps, start)
  require has_candidates(row, web, steps, start, low, high),
    0 <= low <= from <= to <= high <= web.species_count
  require every number in from..to { not is_set(row, number) }
  claim ways_below(web, steps, start, to) == ways_below(web, steps, start, from)

  prove every number in from..to { ways_with(web, steps, start, number) == 0 } by {
    matches.useful_species_passes(web, steps, start, Species(number))
  }

  // So none of them adds anything.
  matches.pass_over(web, steps, start, from, to)
}

// The species that two rows share are the candidates for the counted step.
proof fn counted(web: Web, steps: [Step], start: [Species], first: [Block], second: [Block]) {
  require plan.is_well_formed(steps),
    plan.can_count_from(steps, start.size),
    first.size == width_of(web)
  require every species: Species {
    (is_set(first, species) and is_set(second, species))
      == fits(web, steps[start.size], start, species)
  }

  claim ways(web, steps, start)
    == ways_of(bit_rows.common(first, second), start.size < steps.size - 1)

  common_are_fitting(web, steps[start.size], start, first, second, block_size * first.size)
  matches.counted_ways(web, steps, start)
}

proof fn common_are_fitting(
  web: Web,
  step: Step,
  start: [Species],
  first: [Block],
  second: [Block],
  limit: Int,
) {
  require every species: Species {
    (is_set(first, species) and is_set(second, species)) == fits(web, step, start, species)
  }

  require 0 <= limit <= 1 << 32
  decreases limit
  claim bit_rows.common_below(first, second, limit)
    == fitting_below(web, step, start, min(limit, web.species_count))

  if limit > 0 {
    common_are_fitting(web, step, start, first, second, limit - 1)
  }
}

spec fn asks_only_for_row(step: Step, earlier: Depth, side: Side) -> Bool {
  step.above != earlier
    and not step.checks_absences()
    and step.sources.has(:neighbors(earlier, side))
    and not step.sources.has(:neighbors(earlier, side.opposite()))
}

// What an owner's row and the fixed species make.
spec fn in_row(fixed: [Block], rows: [Block], is_pair: Bool, owner: Int) -> Int {
  ways_of(bit_rows.common(fixed, row_in(rows, owner, fixed.size)), is_pair)
}

spec fn in_rows(owners: [Block], fixed: [Block], rows: [Block], is_pair: Bool, limit: Int) -> Int {
  opaque

  if limit <= 0 { return 0 }
  in_rows(owners, fixed, rows, is_pair, limit - 1)
    + if is_set(owners, limit - 1) { in_row(fixed, rows, is_pair, limit - 1) } else { 0 }
}

proof fn in_rows_gap(
  owners: [Block],
  fixed: [Block],
  rows: [Block],
  is_pair: Bool,
  from: Int,
  to: Int,
) {
  require from <= to, every number in from..to { not is_set(owners, number) }
  decreases to - from
  claim in_rows(owners, fixed, rows, is_pair, to) == in_rows(owners, fixed, rows, is_pair, from)

  if from < to { in_rows_gap(owners, fixed, rows, is_pair, from, to - 1) }
}

// The counted step's candidates are those that the earlier steps leave, and that are in one row.
proof fn one_row_decides(
  matrix: Matrix,
  bound: [Species],
  depth: Depth,
  side: Side,
  owners: [Block],
  fixed: [Block],
  low: Int,
  high: Int,
) {
  spec web = matrix.web
  spec steps = matrix.steps

  require 0 <= depth, plan.can_count_from(steps, depth + 1), bound.size == steps.size
  require is_partial_match(web, steps, bound[..depth]),
    has_candidates(owners, web, steps, bound[..depth], low, high)
  require asks_only_for_row(steps[depth + 1], depth, side),
    is_join(fixed, web, steps[depth + 1], bound, depth)

  claim every owner: Species {
    if is_set(owners, owner) {
      ways(web, steps, bound[..depth] + [owner])
        == in_row(fixed, matrix.rows[Int(side)], depth + 2 < steps.size, owner)
    }
  } by {
    start = bound[..depth] + [owner]
    row = row_in(matrix.rows[Int(side)], owner, fixed.size)
    matches.take_step(web, steps, bound[..depth], owner)
    prove every species: Species {
      (is_set(fixed, species) and is_set(row, species))
        == fits(web, steps[depth + 1], start, species)
    } by {
      fits_by_row(web, steps, bound, depth, side, fixed, owner, species)
    }

    counted(web, steps, start, fixed, row)
  }
}

proof fn fits_by_row(
  web: Web,
  steps: [Step],
  bound: [Species],
  depth: Depth,
  side: Side,
  fixed: [Block],
  owner: Species,
  species: Species,
) {
  require plan.is_well_formed(steps),
    0 <= depth,
    plan.can_count_from(steps, depth + 1),
    bound.size == steps.size

  spec start = bound[..depth] + [owner]
  spec step = steps[depth + 1]

  require is_partial_match(web, steps, start),
    asks_only_for_row(step, depth, side),
    is_join(fixed, web, step, bound, depth)

  claim fits(web, step, start, species)
    == (is_set(fixed, species) and web.row(owner, side).has(species))

  matches.fits_by_parts(web, steps, start, species)
}

proof fn rows_add_up(
  web: Web,
  steps: [Step],
  start: [Species],
  owners: [Block],
  fixed: [Block],
  rows: [Block],
  is_pair: Bool,
  low: Int,
  high: Int,
  limit: Int,
) {
  require shortcuts_are_safe(web, steps), is_partial_match(web, steps, start)
  require has_candidates(owners, web, steps, start, low, high),
    0 <= low <= high <= web.species_count,
    0 <= limit <= 1 << 32
  require every owner: Species {
    if is_set(owners, owner) {
      ways(web, steps, start + [owner]) == in_row(fixed, rows, is_pair, owner)
    }
  }

  decreases limit
  claim in_rows(owners, fixed, rows, is_pair, limit)
    == ways_below(web, steps, start, max(low, min(limit, high)))
      - ways_below(web, steps, start, low)

  if limit > 0 {
    rows_add_up(web, steps, start, owners, fixed, rows, is_pair, low, high, limit - 1)
    owner = Species(limit - 1)
    if not is_set(owners, owner) and low <= owner < high {
      pass_over_unset(web, steps, start, owners, low, high, limit - 1, limit)
    }
  }
}

// The matches that begin with a species, and go on with one below `cut`.
spec fn begun(web: Web, steps: [Step], first: Int, cut: Int) -> Int {
  opaque

  if 0 <= first < web.species_count and steps.size > 0 and fits(web, steps[0], [], Species(first)) {
    ways_below(web, steps, [Species(first)], cut)
  } else {
    0
  }
}

proof fn first_step(web: Web, steps: [Step], first: Species, low: Int, high: Int) {
  require plan.is_well_formed(steps), steps.size >= 2, 0 <= low <= high <= web.species_count
  claim if is_eligible(web, steps[0], first) and matches.has_absences(web, steps[0], [], first) {
    is_partial_match(web, steps, [first])
      and begun(web, steps, first, low) == ways_below(web, steps, [first], low)
      and begun(web, steps, first, high) == ways_below(web, steps, [first], high)
  } else {
    not shortcuts_are_safe(web, steps)
      or (begun(web, steps, first, low) == 0 and begun(web, steps, first, high) == 0)
  }

  matches.useful_species_passes(web, steps, [], first)
  matches.ways_rise(web, steps, [first], high, web.species_count)
}

// Those whose first species is below a limit, and is `lowest` or some strides above it.
spec fn strided(web: Web, steps: [Step], lowest: Int, cut: Int, limit: Int) -> Int {
  opaque

  if limit <= 0 { return 0 }
  strided(web, steps, lowest, cut, limit - 1)
    + if (limit - 1) % stride == lowest { begun(web, steps, limit - 1, cut) } else { 0 }
}

proof fn strided_gap(web: Web, steps: [Step], lowest: Int, cut: Int, from: Int, to: Int) {
  require 0 <= from <= to,
    from >= web.species_count or every first in from..to { first % stride != lowest }
  decreases to - from
  claim strided(web, steps, lowest, cut, to) == strided(web, steps, lowest, cut, from)

  if from < to { strided_gap(web, steps, lowest, cut, from, to - 1) }
}

spec fn cut_at(web: Web, share: Int, shares: Int) -> Int {
  opaque

  if shares > 0 { web.species_count * share / shares } else { 0 }
}

spec fn in_part(web: Web, steps: [Step], lowest: Int, share: Int, shares: Int) -> Int {
  strided(web, steps, lowest, cut_at(web, share + 1, shares), web.species_count)
    - strided(web, steps, lowest, cut_at(web, share, shares), web.species_count)
}

// The same for each `lowest` below `count`, added up.
spec fn all_strided(web: Web, steps: [Step], count: Int, cut: Int, limit: Int) -> Int {
  opaque

  if count <= 0 {
    0
  } else {
    all_strided(web, steps, count - 1, cut, limit) + strided(web, steps, count - 1, cut, limit)
  }
}

proof fn one_more_first(web: Web, steps: [Step], count: Int, cut: Int, limit: Int) {
  require count >= 0, limit >= 0
  decreases count
  claim all_strided(web, steps, count, cut, limit)
    == if limit == 0 {
      0
    } else {
      all_strided(web, steps, count, cut, limit - 1)
        + if (limit - 1) % stride < count { begun(web, steps, limit - 1, cut) } else { 0 }
    }

  if count > 0 { one_more_first(web, steps, count - 1, cut, limit) }
}

proof fn strides_cover(web: Web, steps: [Step], limit: Int) {
  require steps.size >= 2, 0 <= limit <= web.species_count
  decreases limit
  claim all_strided(web, steps, stride, 0, limit) == 0
  claim all_strided(web, steps, stride, web.species_count, limit)
    == ways_below(web, steps, [], limit)

  one_more_first(web, steps, stride, 0, limit)
  if limit > 0 { strides_cover(web, steps, limit - 1) }
}

proof fn some_parts_add_up(web: Web, steps: [Step], totals: [i128], shares: Int, count: Int) {
  require 0 <= count <= totals.size
  require every number, total in totals {
    total == in_part(web, steps, number % stride, number / stride, shares)
  }

  decreases count

  spec share = count / stride
  spec lowest = count % stride
  spec all = web.species_count
  claim totals[..count].sum()
    == all_strided(web, steps, stride, cut_at(web, share, shares), all)
      - all_strided(web, steps, stride, cut_at(web, 0, shares), all)
      + all_strided(web, steps, lowest, cut_at(web, share + 1, shares), all)
      - all_strided(web, steps, lowest, cut_at(web, share, shares), all)

  if count > 0 { some_parts_add_up(web, steps, totals, shares, count - 1) }
}

// The parts cover each match once.
proof fn parts_add_up(web: Web, steps: [Step], totals: [i128], shares: Int) {
  require steps.size >= 2, shares > 0, totals.size == stride * shares
  require every number, total in totals {
    total == in_part(web, steps, number % stride, number / stride, shares)
  }

  claim totals.sum() == ways(web, steps, [])

  some_parts_add_up(web, steps, totals, shares, totals.size)
  strides_cover(web, steps, web.species_count)
}
