// Leapfrog triejoin: binds one species at a time, and backs up when a step's join runs out.
import parallel
import ./dense
import ./leapfrog { Cursor }
import ./meetings { Meetings }
import ./parts { Part, Share }
import ./plan { Depth, Plan, Source, Step }
import ./rows { Rows }
import ./sieve { Sieve }
import ./sketch { Route }
import ./web { Side, Species, Web }

// A sieve reads a whole list, and a leapfrog doesn't. So it's used only on a list that's at most
// this many times as long as the one that it was made from.
const sieve_ratio = 16

// How many candidates ahead a search fetches a row. It fetches the row's place twice as early.
const lead = 12

// How many candidates a list holds for a last pair of steps.
const most_paired = 1024

// What all the parts of a search share.
pub type Searcher {
  web: read Web,
  steps: [Step],
  // For each side, the species that have it, if a step after the first has to try them all.
  species_with: List<List<Species>>,
  pair_from: Depth?,
}

pub fn Searcher.new(web: Web, plan: Plan) -> Searcher {
  species_with = Side.all.map(side => {
    is_used = plan.steps[1..].any(step => step.sources.has(:species_with(side)))
    if is_used { web.species_with(side) } else { [] }
  })

  // The second step may be shared among parts, and a pair needs all of its candidates.
  depth = plan.counted_from()
  pair_from = if 1 < depth < plan.steps.size - 1 { some(depth) } else { none }
  Searcher { web, steps: plan.steps, species_with, pair_from }
}

pub fn Searcher.parts(self) -> List<Part> {
  most_shares = match @steps {
    [_] => 1
    // Each share of such a step has to open all of the hub's neighbors' rows.
    [_, second, ..] if second.sources is [:met_twice(_, _)] => 8
    else => parts.wanted_parts
  }

  parts.split(@web, most_shares)
}

// Calls `visit` with the species of each occurrence in a part, in the order of the plan's steps.
pub fn Searcher.each_match<E>(self, part: Part, visit: fn([Species]) fails E) {
  var search = Search.new(self, part, counted_from: none)
  search.pair_from = @pair_from
  search.bind_first(part, visit)
}

// Returns the number of occurrences, using all cores. A loose pattern can have more than 2^63.
pub fn count(web: Web, plan: Plan) -> i128 {
  if plan.steps.size == 1 { return web.cannibals.size }
  if dense.suits(web) { dense.count(web, plan) } else { count_in_lists(web, plan) }
}

fn count_in_lists(web: Web, plan: Plan) -> i128 {
  searcher = Searcher.new(web, plan)
  counted_from = plan.counted_from()

  // A step that's counted needs all of its candidates at once.
  divided = if counted_from > 1 { searcher.parts() } else { parts.split(web, most_shares: 1) }
  totals = parallel.map(divided, part => {
    var search = Search.new(searcher, part, counted_from)
    search.bind_first(part, _ => {})
    search.total
  })

  totals.sum()
}

// All that a search holds. Its size doesn't depend on what it finds.
type Search {
  web: read Web,
  steps: [Step],
  species_with: [List<Species>],
  // The piece of the second step's first source that's searched.
  share: Share,
  // For each step, a cursor for each source, and a sieve for the first if it joins rows.
  cursors: List<List<Cursor>>,
  sieves: List<Sieve>,
  meetings: List<Meetings>,
  // For each step down to the current one, its species.
  bound: List<Species>,
  // In a count, the last step or pair of steps, whose matches are added to `total` and not bound.
  counted_from: Depth?,
  total: i128 = 0,
  // In a list, the first of such a pair of steps, and their candidates.
  pair_from: Depth? = none,
  paired: List<Species> = [],
  // The second step has prefetched the rows of its source's keys up to here.
  fetched: Int = 0,
}

fn Search.new(searcher: Searcher, part: Part, counted_from: Depth?) -> Search {
  (web, steps) = (searcher.web, searcher.steps)
  Search {
    web,
    steps,
    species_with: searcher.species_with,
    share: part.share,
    cursors: steps.map(step => List<Cursor>.filled(step.sources.size, web.cannibals[..0])),
    sieves: List.filled(steps.size, Sieve.new(web.species_count)),
    meetings: steps.map(step => {
      Meetings.new(if step.sources is [:met_twice(_, _)] { web.species_count } else { 0 })
    }),
    bound: List.filled(steps.size, 0),
    counted_from,
  }
}

fn Search.bind_first<E>(edit self, part: Part, visit: fn([Species]) fails E) {
  step = @steps[0]
  if step.sources is [:cannibals] {
    cannibals = @web.cannibals[..]
    for species in cannibals[leapfrog.seek(cannibals, Species(part.first))..] {
      if species >= part.end { break }
      @try_species(0, species, visit)
    }
  } else {
    for number in part.first..part.end { @try_species(0, Species(number), visit) }
  }
}

// Goes on with a species that's in all of its step's sources, if it passes the step's other tests.
inline fn Search.try_species<E>(
  edit self,
  depth: Depth,
  species: Species,
  visit: fn([Species]) fails E,
) {
  step = @steps[depth]
  if step.distinct_from.any(earlier => @bound[earlier] == species) { return }
  if step.min_degrees.any(((side, fewest)) => @web.rows(side).degree(species) < fewest) { return }
  @bound[depth] = species
  @bind(depth + 1, visit)
}

// Finds every way to bind the steps from `depth` on.
simd fn Search.bind<E>(edit self, depth: Depth, visit: fn([Species]) fails E) {
  if depth == @steps.size { return visit(@bound) }
  step = @steps[depth]
  lowest = if step.above is some(lower) { @bound[lower] + 1 } else { 0 }
  if depth == @counted_from {
    found = i128(@count_candidates(depth, lowest))
    @total += if depth + 1 == @steps.size { found } else { (found * (found - 1)) >> 1 }
  } else if step.sources is [:met_twice(of, route)] {
    @bind_met_twice(depth, of, route, lowest, visit)
  } else if step.sources is [:neighbors(of, side)] {
    @bind_from_row(depth, of, side, lowest, visit)
  } else {
    if depth == @pair_from and @bind_pair(depth, lowest, visit) { return }
    var untried = lowest
    is_sieved = @open(depth)
    while @next_common(depth, untried, is_sieved) is some(species) {
      @try_species(depth, species, visit)
      untried = species + 1
    }
  }
}

// Binds the last two steps from one join, and not from one for each species of the first. Returns
// false and does nothing if they have too many candidates to hold, which then have so many pairs
// that it hardly matters.
simd fn Search.bind_pair<E>(
  edit self,
  depth: Depth,
  lowest: Species,
  visit: fn([Species]) fails E,
) -> Bool {
  @paired.clear()
  var untried = lowest
  is_sieved = @open(depth)
  while @next_common(depth, untried, is_sieved) is some(species) {
    if @paired.size == most_paired { return false }
    if @steps[depth].distinct_from.all(earlier => @bound[earlier] != species) {
      @paired.push(species)
    }

    untried = species + 1
  }

  for at, first in @paired {
    @bound[depth] = first
    for second in @paired[at + 1..] {
      @bound[depth + 1] = second
      visit(@bound)
    }
  }

  true
}

// Returns how many species a step could take. With one source it needn't visit them, as all of that
// list's will do, apart from those that have another role.
inline fn Search.count_candidates(edit self, depth: Depth, lowest: Species) -> Int {
  is_sieved = @open(depth)
  distinct_from = @steps[depth].distinct_from[..]
  if @cursors[depth] is [keys] {
    rest = keys[leapfrog.seek(keys, lowest)..]
    return rest.size - distinct_from.count(earlier => leapfrog.has(rest, @bound[earlier]))
  }

  var found = 0, untried = lowest
  while @next_common(depth, untried, is_sieved) is some(species) {
    found += Int(distinct_from.all(earlier => @bound[earlier] != species))
    untried = species + 1
  }

  found
}

// Puts a step's cursors at the start of the lists that the earlier steps' species choose. Returns
// whether to sieve the second list's keys by the first.
inline fn Search.open(edit self, depth: Depth) -> Bool {
  step = @steps[depth]
  for at, source in step.sources {
    @cursors[depth][at] = keys_of(@web, @species_with, source, @bound)
  }

  first = @cursors[depth][0]
  if depth == 1 {
    (start, end) = @share.span(first.size)
    @cursors[1][0] = first[start..end]
  }

  [:neighbors(of, _), :neighbors(_, _), ..] = step.sources else return false
  @sieves[depth].offer(@bound[of], first, 1)
  @sieves[depth].is_ready and @cursors[depth][1].size <= sieve_ratio * first.size
}

inline fn keys_of(
  web: Web,
  species_with: [List<Species>],
  source: Source,
  bound: [Species],
) -> Cursor {
  from web, species_with

  match source {
    :neighbors(depth, side) => web.neighbors_of(bound[depth], side)
    :species_with(side) => species_with[Int(side)]
    :cannibals => web.cannibals
    :met_twice(_, _) => panic("such a step has no other source, and isn't among the last two")
  }
}

// Returns the lowest species from `lowest` on that's in all of a step's lists.
inline fn Search.next_common(
  edit self,
  depth: Depth,
  lowest: Species,
  is_sieved: Bool,
) -> Species? {
  edit cursors = @cursors[depth][..]
  target = if is_sieved { try @sieves[depth].sift(edit cursors, lowest) } else { lowest }
  leapfrog.next_common(edit cursors, target)
}

// Binds a step whose only source is a row. A search of a sparse web spends most of its time here,
// waiting for the rows of these species, and finding that the next step's join with them is empty.
inline fn Search.bind_from_row<E>(
  edit self,
  depth: Depth,
  of: Depth,
  side: Side,
  lowest: Species,
  visit: fn([Species]) fails E,
) {
  (web, steps) = (@web, @steps)
  keys = web.rows(side).neighbors[..]
  var (start, end) = web.rows(side).starts.span(@bound[of])
  if depth == 1 {
    (from, to) = @share.span(end - start)
    (start, end) = (start + from, start + to)
  }

  if lowest > 0 { start += leapfrog.seek(keys[start..end], lowest) }
  [(open_side, _), ..] = steps[depth].min_degrees else {
    for species in keys[start..end] { @try_species(depth, species, visit) }
    return
  }

  // The next step may join a row of this step's species with one that stays the same.
  next = steps[depth + 1]
  var joined_side = open_side, longest_sieved = -1
  if next.sources is [:neighbors(owner, fixed_side), .., :neighbors(newest, its_side)]
      and newest == depth
      and owner < depth {
    fixed = web.neighbors_of(@bound[owner], fixed_side)
    if fixed.size < next.min_common { return }
    @sieves[depth + 1].offer(@bound[owner], fixed, end - start)
    joined_side = its_side
    if @sieves[depth + 1].is_ready { longest_sieved = sieve_ratio * fixed.size }
  }

  joined = web.rows(joined_side)
  coming = @start_fetching(depth, joined, keys, start, end)
  for at in start..end {
    look_ahead(joined, coming, at)
    (first, last) = joined.starts.span(keys[at])
    if last - first > longest_sieved
        or @sieves[depth + 1].count_in(joined.neighbors, first, last) >= next.min_common {
      @try_species(depth, keys[at], visit)
    }
  }
}

// Binds a step to each species that a route leads to in two or more ways.
inline fn Search.bind_met_twice<E>(
  edit self,
  depth: Depth,
  of: Depth,
  route: Route,
  lowest: Species,
  visit: fn([Species]) fails E,
) {
  web = @web
  (keys, rows) = (web.rows(route.first).neighbors[..], web.rows(route.second))
  (start, end) = web.rows(route.first).starts.span(@bound[of])
  var from = lowest, to = Species.max_value()
  if depth == 1 and @share.count > 1 {
    piece = @share.species_in(web)
    (from, to) = (max(lowest, Species(piece.0)), Species(piece.1))
  }

  coming = @start_fetching(depth, rows, keys, start, end)
  @meetings[depth].find(rows, keys[start..end], from, to, at => {
    if coming.get(start + at + 2 * lead) is some(species) { rows.starts.prefetch(species) }
    if coming.get(start + at + lead) is some(species) { rows.prefetch_row_end(species) }
  })

  joined = web.rows(route.second.opposite())
  while @meetings[depth].next_batch() {
    for species in @meetings[depth].batch.first_items(2 * lead) { joined.starts.prefetch(species) }
    for species in @meetings[depth].batch.first_items(2) { joined.prefetch_long_row(species) }
    for at in 0..@meetings[depth].batch.size {
      batch = @meetings[depth].batch[..]
      if batch.get(at + 2 * lead) is some(species) { joined.starts.prefetch(species) }
      if batch.get(at + 2) is some(species) { joined.prefetch_long_row(species) }
      @try_species(depth, @meetings[depth].batch[at], visit)
    }
  }
}

// Prefetches the rows of the first few of keys[start..end], and returns the keys to look ahead in.
// The first step takes species in order, so the second can look past its row, into the next ones.
inline fn Search.start_fetching(
  edit self,
  depth: Depth,
  rows: Rows,
  keys: [Species],
  start: Int,
  end: Int,
) -> [Species] {
  from keys

  coming = if depth == 1 { keys } else { keys[..end] }
  if depth > 1 or start - @fetched > 4 * lead {
    for species in coming[start..].first_items(2 * lead) { rows.starts.prefetch(species) }
    for species in coming[start..].first_items(lead) { rows.prefetch_row(species) }
  } else {
    for at in @fetched..start { look_ahead(rows, coming, at) }
  }

  if depth == 1 { @fetched = end }
  coming
}

inline fn look_ahead(rows: Rows, keys: [Species], at: Int) {
  if keys.get(at + 2 * lead) is some(species) { rows.starts.prefetch(species) }
  if keys.get(at + lead) is some(species) { rows.prefetch_row(species) }
}
