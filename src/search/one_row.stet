// Binds a step whose only source is a row. A search of a sparse web spends most of its time here,
// waiting for the rows of these species, and finding that the next step's join with them is empty.
part of search

// How a step goes through the candidates in its row. The last three are for a next step that joins
// each candidate's row with a fixed row, which is that of a species that's already bound.
type Shortcut =
  // No later role has an arrow with this one, so there's no join to save.
  | try_each
  // Each is tried, while the coming ones' rows on this side are fetched.
  | fetch_ahead(Side)
  // The fixed row is too short for any match.
  | skip_all
  // The candidates are many, as a hub's are, and the fixed row's few links lead back to just these.
  | follow_back(List<Species>)
  // A sieve of the fixed row rules most of them out, by their rows on this side. A row that's
  // longer than `longest` is left to the leapfrog, which needn't read all of it.
  | sieve(Side, longest: Int)

inline fn Search.bind_from_row<E>(
  edit self,
  depth: Depth,
  of: Depth,
  side: Side,
  lowest: Species,
  visit: fn([Species]) fails E,
) {
  proved require @is_starting(depth, lowest) and @is_at(depth, @low(depth))
  proved require @steps[depth].sources == [:neighbors(of, side)]
  claim if succeeds {
    @is_ready(depth) and @keeps(old self, depth) and @is_done(depth)
  }

  keys = @web.rows(side).neighbors[..]
  (start, end) = @span_of_candidates(depth, of, side, lowest)
  match @choose_shortcut(depth, keys[start..end]) {
    :try_each => @bind_each(depth, keys[start..end], visit)
    :fetch_ahead(its_side) => @bind_fetching(depth, keys, start, end, its_side, visit)
    :skip_all => {}
    :follow_back(found) => @bind_each(depth, found, visit)
    :sieve(its_side, longest) => @bind_sieving(depth, keys, start, end, its_side, longest, visit)
  }
}

// Returns the first shortcut that applies. If that's the sieve, it's ready.
inline fn Search.choose_shortcut(edit self, depth: Depth, candidates: [Species]) -> Shortcut {
  proved require @is_before(depth, candidates)
  claim @is_ready(depth) and @keeps(old self, depth) and @is_before(depth, candidates)
  claim match result {
    :try_each | :fetch_ahead(_) => true
    :skip_all => @is_done(depth)
    :follow_back(found) => @is_before(depth, found)
    :sieve(side, _) => @is_sieving_next(depth, side)
  }

  (web, steps) = (@web, @steps)
  [(open_side, _), ..] = steps[depth].min_degrees else return :try_each
  next = steps[depth + 1]
  (owner, fixed_side, side) = fixed_join(next, depth) else return :fetch_ahead(open_side)
  fixed = web.neighbors_of(@bound[owner], fixed_side)
  if fixed.size < next.min_common {
    proof fixed_row_is_short(self, depth, side, @low(depth), @high(depth))
    return :skip_all
  }

  if backlinks.may_be_quicker(candidates.size, fixed.size)
      and backlinks.among(web, candidates, fixed, side.opposite(), @bound[..depth]) is some(found) {
    proof if @is_sound() {
      backlinked_are_useful(self, depth, side, candidates, fixed, found)
    }

    return :follow_back(found)
  }

  // A sieve isn't made until enough joins have come to pay for it.
  @offer(depth + 1, owner, fixed, candidates.size, proof_only(depth))
  if @sieves[depth + 1].is_ready {
    :sieve(side, sieve_ratio * fixed.size)
  } else {
    :fetch_ahead(side)
  }
}

// If the next step joins a fixed row with one of this step's species, returns the step that owns
// the fixed row, that row's side, and the other's.
inline fn fixed_join(next: Step, depth: Depth) -> (Depth, Side, Side)? {
  [:neighbors(owner, fixed_side), .., :neighbors(newest, side)] = next.sources else return none
  if owner < depth and newest == depth { (owner, fixed_side, side) } else { none }
}

inline fn Search.bind_each<E>(
  edit self,
  depth: Depth,
  keys: [Species],
  visit: fn([Species]) fails E,
) {
  proved require @is_before(depth, keys)
  claim if succeeds {
    @is_ready(depth) and @keeps(old self, depth) and @is_done(depth)
  }

  spec before = self
  for at, species in keys {
    invariant @has_reached(before, depth, keys, at)

    proof key_is_next(before, depth, keys, at)
    @try_species(depth, species, visit)
  }
}

// The candidates are keys[start..end]. The keys around them are only for prefetching.
inline fn Search.bind_fetching<E>(
  edit self,
  depth: Depth,
  keys: [Species],
  start: Int,
  end: Int,
  side: Side,
  visit: fn([Species]) fails E,
) {
  proved require 0 <= start <= end <= keys.size and @is_before(depth, keys[start..end])
  claim if succeeds {
    @is_ready(depth) and @keeps(old self, depth) and @is_done(depth)
  }

  spec before = self
  rows = @web.rows(side)
  coming = prefetch.begin(edit @fetched, depth, rows, keys, start, end)
  for at in start..end {
    invariant @has_reached(before, depth, keys[start..end], at - start)

    prefetch.row_ahead(rows, coming, at)
    proof key_is_next(before, depth, keys[start..end], at - start)
    @try_species(depth, keys[at], visit)
  }
}

// Does the same, but passes over a candidate whose row has too few keys that the sieve lets
// through.
inline fn Search.bind_sieving<E>(
  edit self,
  depth: Depth,
  keys: [Species],
  start: Int,
  end: Int,
  side: Side,
  longest: Int,
  visit: fn([Species]) fails E,
) {
  proved require 0 <= start <= end <= keys.size and @is_before(depth, keys[start..end])
  proved require @is_sieving_next(depth, side)
  claim if succeeds {
    @is_ready(depth) and @keeps(old self, depth) and @is_done(depth)
  }

  spec before = self
  (rows, next) = (@web.rows(side), @steps[depth + 1])
  coming = prefetch.begin(edit @fetched, depth, rows, keys, start, end)
  for at in start..end {
    invariant @has_reached(before, depth, keys[start..end], at - start)

    prefetch.row_ahead(rows, coming, at)
    proof key_is_next(before, depth, keys[start..end], at - start)
    (first, last) = rows.span(keys[at])
    if last - first > longest
        or @sieves[depth + 1].count_in(rows.neighbors, first, last) >= next.min_common {
      @try_species(depth, keys[at], visit)
    } else {
      proof sieve_says_no(self, depth, side, keys[at])
    }
  }
}

// Returns where a row's candidates for a step start and end.
inline fn Search.span_of_candidates(
  self,
  depth: Depth,
  of: Depth,
  side: Side,
  lowest: Species,
) -> (Int, Int) {
  spec keys = @web.rows(side).neighbors
  proved require @is_starting(depth, lowest) and @steps[depth].sources == [:neighbors(of, side)]
  claim 0 <= result.0 <= result.1 <= keys.size
    and 0 <= @low(depth) <= @high(depth) <= @web.species_count
  claim has_useful(
    keys[result.0..result.1],
    @web,
    @steps,
    @bound[..depth],
    @low(depth),
    @high(depth),
  )
  claim every species in keys[result.0..result.1] { @is_linked(depth, species) }

  rows = @web.rows(side)
  (first, last) = rows.span(@bound[of])
  (from, to) = if depth == 1 { @part.share.span(last - first) } else { (0, last - first) }
  piece = rows.neighbors[first + from..first + to]
  proof step_is_well_formed(@steps, depth)
  proof piece_is_share(self, depth, @web.row(@bound[of], side), from, to)
  too_low = if lowest > 0 { leapfrog.seek(piece, lowest) } else { 0 }

  proof row_has_useful(self, depth, of, side, piece[too_low..])
  (first + from + too_low, first + to)
}
