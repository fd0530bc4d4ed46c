// Binds a step whose only source is a row.
part of search

// Binds a step whose only source is a row. A search of a sparse web spends most of its time here,
// waiting for the rows of these species, and finding that the next step's join with them is empty.
inline fn Search.bind_from_row<E>(
  edit self,
  depth: Depth,
  of: Depth,
  side: Side,
  lowest: Species,
  visit: fn([Species]) fails E,
) {
  proved require @is_starting(depth, lowest) and @is_at(depth, @low(depth))
  proved require @steps[depth].sources == [:neighbors(of, side)]
  claim if succeeds {
    @is_ready(depth) and @keeps(old self, depth) and @is_done(depth)
  }

  spec before = self
  (web, steps) = (@web, @steps)
  keys = web.rows(side).neighbors[..]
  (start, end) = @span_of_candidates(depth, of, side, lowest)
  spec row = keys[start..end]
  spec low = @low(depth)
  spec high = @high(depth)
  [(open_side, _), ..] = steps[depth].min_degrees else {
    for at, species in keys[start..end] {
      invariant @is_ready(depth) and @keeps(before, depth) and @is_at(depth, mark(row, at, high))

      proof list_goes_on(web, steps, before.bound[..depth], row, low, high, at)
      @try_species(depth, species, visit)
    }

    return
  }

  // The next step may join a row of this step's species with one that stays the same.
  next = steps[depth + 1]
  var joined_side = open_side, longest_sieved = -1
  if next.sources is [:neighbors(owner, fixed_side), .., :neighbors(newest, its_side)]
      and newest == depth
      and owner < depth {
    fixed = web.neighbors_of(@bound[owner], fixed_side)
    if fixed.size < next.min_common {
      proof fixed_row_is_short(self, depth, its_side, low, high)
      return
    }

    if backlinks.may_be_quicker(end - start, fixed.size)
        and @bind_backlinked(depth, keys[start..end], fixed, its_side, visit) {
      return
    }

    @offer(depth + 1, owner, fixed, end - start, proof_only(depth))
    joined_side = its_side
    if @sieves[depth + 1].is_ready { longest_sieved = sieve_ratio * fixed.size }
  }

  joined = web.rows(joined_side)
  coming = prefetch.begin(edit @fetched, depth, joined, keys, start, end)
  for at in start..end {
    invariant @is_ready(depth)
      and @keeps(before, depth)
      and @is_at(depth, mark(row, at - start, high))
    invariant longest_sieved == -1 or @is_sieving_next(depth, joined_side)

    prefetch.row_ahead(joined, coming, at)
    proof list_goes_on(web, steps, before.bound[..depth], row, low, high, at - start)
    (first, last) = joined.span(keys[at])
    if last - first > longest_sieved
        or @sieves[depth + 1].count_in(joined.neighbors, first, last) >= next.min_common {
      @try_species(depth, keys[at], visit)
    } else {
      proof sieve_says_no(self, depth, joined_side, keys[at])
    }
  }
}

// Binds a step to just those of its candidates whose row on one side meets the next step's fixed
// row. Returns false and does nothing if finding those would take too long.
simd fn Search.bind_backlinked<E>(
  edit self,
  depth: Depth,
  keys: [Species],
  fixed: [Species],
  side: Side,
  visit: fn([Species]) fails E,
) -> Bool {
  proved require 1 <= depth < @steps.size and @is_ready(depth) and @is_at(depth, @low(depth))
  proved require @fixed_row(depth, side) == fixed
    and has_useful(keys, @web, @steps, @bound[..depth], @low(depth), @high(depth))
    and every species in keys { @is_linked(depth, species) }
  claim if succeeds {
    if result {
      @is_ready(depth) and @keeps(old self, depth) and @is_done(depth)
    } else {
      identical(self, old self)
    }
  }

  spec before = self
  spec start = @bound[..depth]
  spec low = @low(depth)
  spec high = @high(depth)
  found = backlinks.among(@web, keys, fixed, side.opposite(), @bound[..depth]) else return false
  proof if @is_sound() { backlinked_are_useful(self, depth, side, keys, fixed, found) }
  for at, species in found {
    invariant @is_ready(depth) and @keeps(before, depth) and @is_at(depth, mark(found, at, high))

    proof if @is_sound() { list_goes_on(@web, @steps, start, found, low, high, at) }
    @try_species(depth, species, visit)
  }

  true
}

// Returns where a row's candidates for a step start and end.
inline fn Search.span_of_candidates(
  self,
  depth: Depth,
  of: Depth,
  side: Side,
  lowest: Species,
) -> (Int, Int) {
  spec keys = @web.rows(side).neighbors
  proved require @is_starting(depth, lowest) and @steps[depth].sources == [:neighbors(of, side)]
  claim 0 <= result.0 <= result.1 <= keys.size
    and 0 <= @low(depth) <= @high(depth) <= @web.species_count
  claim has_useful(
    keys[result.0..result.1],
    @web,
    @steps,
    @bound[..depth],
    @low(depth),
    @high(depth),
  )
  claim every species in keys[result.0..result.1] { @is_linked(depth, species) }

  rows = @web.rows(side)
  (first, last) = rows.span(@bound[of])
  (from, to) = if depth == 1 { @part.share.span(last - first) } else { (0, last - first) }
  piece = rows.neighbors[first + from..first + to]
  proof step_is_well_formed(@steps, depth)
  proof piece_is_share(self, depth, @web.row(@bound[of], side), from, to)
  too_low = if lowest > 0 { leapfrog.seek(piece, lowest) } else { 0 }

  proof row_has_useful(self, depth, of, side, piece[too_low..])
  (first + from + too_low, first + to)
}
