// Leapfrog triejoin: binds one species at a time, and backs up when a step's join runs out.
part proofs/search

import parallel
import ./backlinks
import ./dense
import ./leapfrog { Cursor, are_ascending, is_ascending, is_common }
import ./losses
import ./matches {
  fits, fitting_below, is_partial_match, lowest_for, rank, shortcuts_are_safe, ways, ways_below,
  ways_with,
}
import ./meetings { Meetings }
import ./parts { Part, Share }
import ./plan { Depth, Plan, Source, Step }
import ./prefetch
import ./sieve { Sieve }
import ./sketch { Route }
import ./web { Side, Species, Web }

// A sieve reads a whole list, and a leapfrog doesn't. So it's used only on a list that's at most
// this many times as long as each of the others in its join.
const sieve_ratio = 16

// How many candidates a list holds for a last pair of steps.
const most_paired = 1024

// What all the parts of a search share.
pub type Searcher {
  web: read Web,
  steps: [Step],
  // For each side, the species that have it, if a step after the first has to try them all.
  species_with: List<List<Species>>,
  pair_from: Depth?,
}
  claim plan.is_well_formed(@steps)
    and has_lists(@web, @steps, @species_with)
    and is_pair_at(@steps, @pair_from)

pub fn Searcher.new(web: Web, plan: Plan) -> Searcher {
  claim identical(result.web, web) and identical(result.steps, plan.steps)

  species_with = [list_for(web, plan.steps, :prey), list_for(web, plan.steps, :predators)]

  // The second step may be shared among parts, and a pair needs all of its candidates.
  depth = plan.counted_from()
  pair_from = if 1 < depth < plan.steps.size - 1 { some(depth) } else { none }
  Searcher { web, steps: plan.steps, species_with, pair_from }
}

fn list_for(web: Web, steps: [Step], side: Side) -> List<Species> {
  claim is_list_for(result, web, steps, side)

  is_used = any depth in 1..steps.size { steps[depth].sources.has(:species_with(side)) }
  if is_used { web.species_with(side) } else { [] }
}

pub fn Searcher.parts(self) -> List<Part> {
  claim parts.reach(result, @web.species_count, 0, 1)
  claim every part in result { part.is_within(@web, parts.wanted_parts) }

  most_shares = match @steps {
    [_] => 1
    // Each share of such a step has to open all of the hub's neighbors' rows.
    [_, second, ..] if second.sources is [:met_twice(_, _)] => 8
    else => parts.wanted_parts
  }

  match @steps[0].pin() {
    some(species) if species < @web.species_count => parts.around(@web, species, most_shares)
    else => parts.split(@web, most_shares)
  }
}

// Calls `visit` with the species of each occurrence in a part, in the order of the plan's steps.
// The roles are filled in a way that obeys the crossed arrows.
pub fn Searcher.each_match<E>(self, part: Part, visit: fn([Species]) fails E) {
  last = @steps[@steps.size - 1]
  _ = @search(part, counted_from: none, bound => {
    if last.recheck is some(recheck) {
      visit(recheck.exchanger.obeying(@web, bound))
    } else {
      visit(bound)
    }
  })
}

// Visits a part's matches, or if there's a step to count from, only counts them. Returns how many
// there are.
fn Searcher.search<E>(
  self,
  part: Part,
  counted_from: Depth?,
  visit: fn([Species]) fails E,
) -> i128 {
  require part.is_within(
    @web,
    if @steps.size == 1 or counted_from == 1 { 1 } else { parts.wanted_parts },
  )
  claim if succeeds and is_sound(@web, @steps, counted_from) {
    result == in_part(@web, @steps, @species_with, part)
  }

  var search = Search.new(self, part, counted_from)
  search.bind_first(visit)
  search.total
}

pub table Index | title: Str {
  lists         | "lists"
  bit_rows      | "rows of bits"
}

// Returns the index that `count` joins. A single role needs only the list of cannibals.
pub fn index_for(web: Web, plan: Plan) -> Index {
  if plan.steps.size > 1 and dense.suits(web) { :bit_rows } else { :lists }
}

// Returns the number of occurrences, using all cores. A loose pattern can have more than 2^63.
pub fn count(web: Web, plan: Plan) -> i128 {
  claim if shortcuts_are_safe(web, plan.steps) { result == ways(web, plan.steps, []) }

  // It uses the index that `explain` names, and not the other.
  claim (dense.count called) == (index_for(web, plan) is :bit_rows)
  claim if index_for(web, plan) is :bit_rows { count_in_lists never called }

  if plan.steps.size == 1 {
    cannibals = matches.shortlist(web, plan.steps[0]) else panic("a single role is a cannibal")
    proof only_cannibals(web, plan.steps, cannibals)
    return cannibals.size
  }

  match index_for(web, plan) {
    :lists => count_in_lists(web, plan)
    :bit_rows => dense.count(web, plan)
  }
}

fn count_in_lists(web: Web, plan: Plan) -> i128 {
  require plan.steps.size >= 2
  claim if shortcuts_are_safe(web, plan.steps) { result == ways(web, plan.steps, []) }

  searcher = Searcher.new(web, plan)
  counted_from = plan.counted_from()

  // A step that's counted needs all of its candidates at once.
  divided = if counted_from > 1 { searcher.parts() } else { parts.split(web, most_shares: 1) }
  totals = parallel.map(divided, part => count_part(searcher, part, counted_from))
  proof if shortcuts_are_safe(web, plan.steps) { parts_add_up(searcher, divided, totals) }
  totals.sum()
}

fn count_part(searcher: Searcher, part: Part, counted_from: Depth) -> i128 {
  claim if is_sound(searcher.web, searcher.steps, counted_from) {
    result == in_part(searcher.web, searcher.steps, searcher.species_with, part)
  }

  searcher.search(part, counted_from, _ => {})
}

// All that a search holds. Its size doesn't depend on what it finds.
type Search {
  web: read Web,
  steps: [Step],
  species_with: [List<Species>],
  part: Part,
  // For each step, a cursor for each source, and a sieve for the first if it joins rows.
  cursors: List<List<Cursor>>,
  sieves: List<Sieve>,
  meetings: List<Meetings>,
  // For each step down to the current one, its species.
  bound: List<Species>,
  // In a count, the last step or pair of steps, whose matches are added to `total` and not bound.
  counted_from: Depth?,
  // How many matches it has visited or counted.
  total: i128 = 0,
  // In a list, the first of such a pair of steps, and their candidates.
  pair_from: Depth?,
  paired: List<Species> = [],
  // The second step has prefetched the rows of its source's keys up to here.
  fetched: Int = 0,
}

fn Search.new(searcher: Searcher, part: Part, counted_from: Depth?) -> Search {
  proved require part.is_within(
    searcher.web,
    if searcher.steps.size == 1 or counted_from == 1 { 1 } else { parts.wanted_parts },
  )
  claim result.is_ready(0)
    and result.total == 0
    and result.part == part
    and result.counted_from == counted_from
  claim identical(result.web, searcher.web)
    and identical(result.steps, searcher.steps)
    and identical(result.species_with, searcher.species_with)

  (web, steps) = (searcher.web, searcher.steps)
  Search {
    web,
    steps,
    species_with: searcher.species_with,
    part,
    cursors: steps.map(step => List<Cursor>.filled(step.sources.size, web.cannibals[..0])),
    sieves: List.filled(steps.size, Sieve.new(web.species_count)),
    meetings: steps.map(step => {
      Meetings.new(if step.sources is [:met_twice(_, _)] { web.species_count } else { 0 })
    }),
    bound: List.filled(steps.size, 0),
    counted_from,
    pair_from: searcher.pair_from,
  }
}

fn Search.bind_first<E>(edit self, visit: fn([Species]) fails E) {
  proved require @is_ready(0) and @total == 0
  claim if succeeds and (old self).is_sound() {
    @total == in_part(old @web, old @steps, old @species_with, old @part)
  }

  spec before = self
  part = @part
  (web, steps) = (@web, @steps)
  if matches.shortlist(web, steps[0]) is some(shortlist) {
    firsts = leapfrog.keys_from(shortlist, Species(part.first))
    spec var from = part.first
    for at, species in firsts {
      invariant @is_ready(0)
        and @keeps(before, 0)
        and @has_begun(from)
        and part.first <= from <= part.end
      invariant every other: Species {
        if other >= from and shortlist.has(other) { firsts[at..].has(other) }
      }

      invariant every other in firsts[at..] { other >= from }

      if species >= part.end { break }
      @try_first(species, visit)
      spec from = Int(species) + 1
    }

    proof pass_over_firsts(self, from, part.end)
  } else {
    for number in part.first..part.end {
      proof matches.first_fits(@web, @steps, Species(number))
      @try_first(Species(number), visit)
    }
  }
}

inline fn Search.try_first<E>(edit self, species: Species, visit: fn([Species]) fails E) {
  proved require @is_ready(0) and @has_begun(species) and @part.first <= species < @part.end
  proved require is_linked(@web, @steps[0], [], species)
  claim if succeeds {
    @is_ready(0) and @keeps(old self, 0) and @has_begun(species + 1)
  }

  proof first_is_tried(self, species)
  proof matches.first_fits(@web, @steps, species)
  if not matches.meets_degrees(@web, @steps[0], species) { return }
  if not matches.meets_absences(@web, @steps[0], [], species) { return }
  @bound[0] = species
  @bind(1, visit)
}

// Goes on with a species that's in all of its step's sources, if it passes the step's other tests.
inline fn Search.try_species<E>(
  edit self,
  depth: Depth,
  species: Species,
  visit: fn([Species]) fails E,
) {
  proved require 1 <= depth < @steps.size and @is_inside(depth) and @is_at(depth, species)
  proved require @is_linked(depth, species)
  claim if succeeds {
    @is_inside(depth) and @keeps_iterators(old self, depth) and @is_at(depth, species + 1)
  }

  step = @steps[depth]
  proof species_is_tried(self, depth, species)
  if step.distinct_from.any(earlier => @bound[earlier] == species) { return }
  if not matches.meets_degrees(@web, step, species) { return }
  if not matches.meets_absences(@web, step, @bound[..depth], species) { return }
  spec before = self
  @bound[depth] = species
  spec middle = self
  @bind(depth + 1, visit)
  proof has_returned(before, middle, self, depth, species)
}

// Every match that's listed goes through here.
inline fn Search.report<E>(edit self, visit: fn([Species]) fails E) {
  // It's a match, and it's the next one in order, so none is left out or given twice.
  proved require matches.is_match(@web, @steps, @bound)
  proved require if @is_sound() { rank(@web, @steps, @bound) == @position() }
  claim if succeeds {
    identical(self, Search { ..old self, total: @total }) and @total == old @total + 1
  }

  visit(@bound)
  @total += 1
}

// Finds every way to bind the steps from `depth` on.
simd fn Search.bind<E>(edit self, depth: Depth, visit: fn([Species]) fails E) {
  proved require 1 <= depth and @is_ready(depth) and @is_at(depth, @low(depth))
  claim if succeeds {
    @is_ready(depth) and @keeps(old self, depth) and @is_done(depth)
  }

  if depth == @steps.size {
    prove @bound[..depth] == @bound
    return @report(visit)
  }

  step = @steps[depth]
  lowest = if step.above is some(lower) { @bound[lower] + 1 } else { 0 }
  proof step_is_well_formed(@steps, depth)
  prove lowest == @lowest(depth)
  if depth == @counted_from {
    found = i128(@count_candidates(depth, lowest))
    proof if @is_sound() { matches.counted_ways(@web, @steps, @bound[..depth]) }
    spec before = self
    @total += matches_among(found, is_pair: depth + 1 < @steps.size)
    proof only_total_changed(before, self, depth)
  } else if step.sources is [:met_twice(of, route)] {
    @bind_met_twice(depth, of, route, lowest, visit)
  } else if step.sources is [:neighbors(of, side)] {
    @bind_from_row(depth, of, side, lowest, visit)
  } else if depth != @pair_from or not @bind_pair(depth, lowest, visit) {
    @bind_from_join(depth, lowest, visit)
  }
}

inline fn matches_among(candidates: i128, is_pair: Bool) -> i128 {
  claim result == matches.ways_of(candidates, is_pair)

  if is_pair { (candidates * (candidates - 1)) >> 1 } else { candidates }
}

// Binds a step to each species that all of its lists have.
inline fn Search.bind_from_join<E>(
  edit self,
  depth: Depth,
  lowest: Species,
  visit: fn([Species]) fails E,
) {
  proved require @is_starting(depth, lowest) and @is_at(depth, @low(depth))
  claim if succeeds {
    @is_ready(depth) and @keeps(old self, depth) and @is_done(depth)
  }

  spec before = self
  spec var from = @low(depth)
  var untried = lowest
  is_sieved = @open(depth)
  proof share_is_a_range(before, depth)
  loop {
    invariant @is_ready(depth) and @keeps(before, depth) and @is_at(depth, from)
    invariant @is_joining(depth, untried, is_sieved) and @low(depth) <= from <= @high(depth)
    invariant (untried == lowest and from == @low(depth)) or (untried == from and untried > lowest)

    species = @next_common(depth, untried, is_sieved) else break
    proof pass_over_unjoined(self, depth, from, species)
    proof candidate_is_linked(self, depth, species)
    @try_species(depth, species, visit)
    untried = species + 1
    spec from = Int(untried)
  }

  proof pass_over_unjoined(self, depth, from, @high(depth))
}

// Binds the last two steps from one join, and not from one for each species of the first. Returns
// false and does nothing if they have too many candidates to hold, which then have so many pairs
// that it hardly matters.
simd fn Search.bind_pair<E>(
  edit self,
  depth: Depth,
  lowest: Species,
  visit: fn([Species]) fails E,
) -> Bool {
  proved require @is_starting(depth, lowest) and @is_at(depth, 0) and @pair_from == depth
  claim if succeeds { @is_ready(depth) and @keeps(old self, depth) }
  claim if succeeds {
    if result { @is_done(depth) } else { @is_at(depth, 0) }
  }

  if not @find_paired(depth, lowest) { return false }
  spec start = @bound[..depth]
  proof fitting_are_useful(@web, @steps, start, @paired)
  proof list_begins(@web, @steps, start, @paired, 0, @web.species_count)
  for at in 0..@paired.size {
    invariant @bound.size == @steps.size and @bound[..depth] == start
    invariant @is_at(depth, mark(@paired, at, @web.species_count))

    proof list_goes_on(@web, @steps, start, @paired, 0, @web.species_count, at)
    @bind_seconds(depth, at, visit)
  }

  true
}

// Puts a step's candidates in `paired`, or returns false if there are too many.
inline fn Search.find_paired(edit self, depth: Depth, lowest: Species) -> Bool {
  proved require @is_starting(depth, lowest) and @pair_from == depth
  claim @is_ready(depth) and @keeps(old self, depth) and @total == old @total
  claim if result {
    lists_fitting(@paired, @web, @steps[depth], @bound[..depth], @web.species_count)
  }

  @paired.clear()
  var untried = lowest
  is_sieved = @open(depth)
  proof candidates_fit(self, depth)
  loop {
    invariant @is_joining(depth, untried, is_sieved) and untried >= lowest
    invariant lists_fitting(@paired, @web, @steps[depth], @bound[..depth], untried)

    proof candidates_fit(self, depth)
    species = @next_common(depth, untried, is_sieved) else return true
    if @paired.size == most_paired { return false }
    if @is_distinct(depth, species) { @paired.push(species) }
    untried = species + 1
  }
}

// Reports each pair whose first is `paired[at]`.
inline fn Search.bind_seconds<E>(edit self, depth: Depth, at: Int, visit: fn([Species]) fails E) {
  spec start = (old @bound)[..depth]
  proved require plan.is_well_formed(@steps)
    and plan.ends_in_pair(@steps)
    and depth == @steps.size - 2
  proved require @bound.size == @steps.size
    and is_partial_match(@web, @steps, start)
    and 0 <= at < @paired.size
  proved require lists_fitting(@paired, @web, @steps[depth], start, @web.species_count)
    and @is_at(depth, @paired[at])
  claim if succeeds {
    identical(self, Search { ..old self, bound: @bound, total: @total })
  }

  claim if succeeds {
    @bound.size == @steps.size and @bound[..depth] == start and @is_at(depth, @paired[at] + 1)
  }

  spec longer = start + [@paired[at]]
  spec seconds = @paired[at + 1..]
  proof seconds_follow(@web, @steps, start, @paired, at)
  proof matches.take_step(@web, @steps, start, @paired[at])
  proof matches.rank_of_longer(@web, @steps, start, @paired[at])
  @bound[depth] = @paired[at]
  for later in at + 1..@paired.size {
    invariant @is_at(depth + 1, mark(seconds, later - at - 1, @web.species_count))

    second = @paired[later]
    proof list_goes_on(@web, @steps, longer, seconds, 0, @web.species_count, later - at - 1)
    proof matches.take_step(@web, @steps, longer, second)
    @bound[depth + 1] = second
    @report(visit)
  }
}

inline fn Search.is_distinct(self, depth: Depth, species: Species) -> Bool {
  claim result == differs(@steps[depth], @bound, species)

  @steps[depth].distinct_from.all(earlier => @bound[earlier] != species)
}

// Returns how many species a step could take. If one list has its candidates it needn't visit them,
// as all will do, apart from those that have another role or a link that's crossed out.
inline fn Search.count_candidates(edit self, depth: Depth, lowest: Species) -> Int {
  proved require @is_starting(depth, lowest) and @counted_from == depth
  claim @is_ready(depth) and @keeps(old self, depth) and @total == old @total
  claim if @is_sound() {
    result == fitting_below(@web, @steps[depth], @bound[..depth], @web.species_count)
  }

  spec start = @bound[..depth]
  is_sieved = @open(depth)
  proof if @is_sound() { candidates_fit(self, depth) }
  if @only_list(depth) is some(keys) {
    rest = leapfrog.keys_from(keys, lowest)
    proof if @is_sound() { one_list_counts(self, depth, rest) }
    free = rest.size - count_taken(rest, @steps[depth].distinct_from, @bound)
    if not @steps[depth].checks_absences() { return free }
    proof matches.species_differ(@web, @steps, start)
    return free - losses.count(@web, @steps[depth], @bound[..depth], rest)
  }

  var found = 0, untried = lowest
  proof if @is_sound() { matches.none_fit(@web, @steps[depth], start, 0, lowest) }
  loop {
    invariant @is_joining(depth, untried, is_sieved) and lowest <= untried <= @web.species_count
    invariant if @is_sound() { found == fitting_below(@web, @steps[depth], start, untried) }

    species = @next_common(depth, untried, is_sieved) else break
    proof if @is_sound() {
      matches.none_fit(@web, @steps[depth], start, untried, species)
    }

    is_fitting = @is_distinct(depth, species)
      and matches.meets_absences(@web, @steps[depth], @bound[..depth], species)
    found += Int(is_fitting)
    untried = species + 1
  }

  proof if @is_sound() {
    matches.none_fit(@web, @steps[depth], start, untried, @web.species_count)
  }

  found
}

// Returns the candidates of a step that was just opened, if it takes no join to find them.
inline fn Search.only_list(self, depth: Depth) -> [Species]? {
  proved require 1 <= depth < @steps.size and @is_ready(depth) and @is_joining(depth, 0, false)
  proved require depth > 1 or @part.share.count == 1
  claim if result is some(keys) {
    is_ascending(keys)
      and every species: Species { keys.has(species) == @is_candidate(depth, species) }
  }

  if @cursors[depth] is [keys] { return keys }
  [:neighbors(of, :predators), :neighbors(other, :prey)] = @steps[depth].sources else return none
  if of == other { @web.mutuals_of(@bound[of]) } else { none }
}

// Returns how many of some steps' species are among the keys.
inline fn count_taken(keys: [Species], depths: [Depth], bound: [Species]) -> Int {
  proved require is_ascending(keys)
  claim result == depths.count(depth => keys.has(bound.get(depth) else 0))

  var taken = 0
  for depth in depths { taken += Int(leapfrog.has(keys, bound[depth])) }
  taken
}

// Puts a step's cursors at the start of the lists that the earlier steps' species choose. Returns
// whether to sieve the second list's keys by the first.
inline fn Search.open(edit self, depth: Depth) -> Bool {
  proved require 1 <= depth < @steps.size and @is_ready(depth)
  claim @is_ready(depth) and @keeps(old self, depth) and @is_joining(depth, 0, result)
  claim @total == old @total and @paired == old @paired

  spec before = self
  step = @steps[depth]
  point_at_lists(edit @cursors[depth], @web, @species_with, step.sources, @bound)
  first = @cursors[depth][0]
  spec whole = @cursors[depth]
  if depth == 1 {
    (from, to) = @part.share.span(first.size)
    @cursors[1][0] = first[from..to]
  }

  proof lists_are_opened(before, depth, whole, @cursors[depth])
  [:neighbors(of, _), :neighbors(_, _), ..] = step.sources else return false
  @offer(depth, of, first, 1, proof_only(depth))
  second = @cursors[depth][1]
  @sieves[depth].is_ready
    and second.size <= sieve_ratio * first.size
    and @cursors[depth][2..].all(keys => second.size <= sieve_ratio * keys.size)
}

// Offers a step's sieve its first source, which is the row of an earlier step's species.
inline fn Search.offer(
  edit self,
  depth: Depth,
  of: Depth,
  row: [Species],
  joins: Int,
  known: ProofOnly<Depth>,
) {
  proved require @is_ready(known) and 0 <= of < known <= depth < @steps.size
  proved require @steps[depth].sources.first() is some(:neighbors(owner, side))
    and owner == of
    and row == @web.row(@bound[of], side)
  claim identical(self, Search { ..old self, sieves: @sieves })
    and @is_ready(known)
    and @keeps(old self, known)
  claim if @sieves[depth].is_ready {
    @sieves[depth].is_ready_for(@bound[of]) and @sieves[depth].lets_all_through(row)
  }

  @sieves[depth].offer(@bound[of], row, joins)
}

inline fn point_at_lists(
  edit cursors: [Cursor],
  web: Web,
  species_with: [List<Species>],
  sources: [Source],
  bound: [Species],
) {
  from web, species_with, sources
  proved require cursors.size == sources.size
  claim are_lists(cursors, web, species_with, sources, bound)

  for at, source in sources { cursors[at] = keys_of(web, species_with, source, bound) }
}

inline fn keys_of(
  web: Web,
  species_with: [List<Species>],
  source: Source,
  bound: [Species],
) -> Cursor {
  from web, species_with, source
  claim source is not :met_twice(_, _) and result == list_of(web, species_with, source, bound)

  match source {
    :neighbors(depth, side) => web.neighbors_of(bound[depth], side)
    :species_with(side) => species_with[Int(side)]
    :cannibals => web.cannibals
    :pin(keys) => if keys[0] < web.species_count { keys[..] } else { keys[..0] }
    :met_twice(_, _) => panic("such a step has no other source, and isn't among the last two")
  }
}

// Returns the lowest species from `lowest` on that's in all of a step's lists.
inline fn Search.next_common(
  edit self,
  depth: Depth,
  lowest: Species,
  is_sieved: Bool,
) -> Species? {
  proved require 1 <= depth < @steps.size
    and @is_ready(depth)
    and @is_joining(depth, lowest, is_sieved)
  claim identical(self, Search { ..old self, cursors: @cursors })
    and @is_ready(depth)
    and @keeps(old self, depth)
  claim if result is some(found) {
    found >= lowest and @is_candidate(depth, found) and @is_joining(depth, found, is_sieved)
  }

  claim every key: Species {
    if key >= lowest and @is_candidate(depth, key) { result is some(found) and found <= key }
  }

  @sieves[depth].next_common(edit @cursors[depth], lowest, is_sieved)
}

// Binds a step whose only source is a row. A search of a sparse web spends most of its time here,
// waiting for the rows of these species, and finding that the next step's join with them is empty.
inline fn Search.bind_from_row<E>(
  edit self,
  depth: Depth,
  of: Depth,
  side: Side,
  lowest: Species,
  visit: fn([Species]) fails E,
) {
  proved require @is_starting(depth, lowest) and @is_at(depth, @low(depth))
  proved require @steps[depth].sources == [:neighbors(of, side)]
  claim if succeeds {
    @is_ready(depth) and @keeps(old self, depth) and @is_done(depth)
  }

  spec before = self
  (web, steps) = (@web, @steps)
  keys = web.rows(side).neighbors[..]
  (start, end) = @span_of_candidates(depth, of, side, lowest)
  spec row = keys[start..end]
  spec low = @low(depth)
  spec high = @high(depth)
  [(open_side, _), ..] = steps[depth].min_degrees else {
    for at, species in keys[start..end] {
      invariant @is_ready(depth) and @keeps(before, depth) and @is_at(depth, mark(row, at, high))

      proof list_goes_on(web, steps, before.bound[..depth], row, low, high, at)
      @try_species(depth, species, visit)
    }

    return
  }

  // The next step may join a row of this step's species with one that stays the same.
  next = steps[depth + 1]
  var joined_side = open_side, longest_sieved = -1
  if next.sources is [:neighbors(owner, fixed_side), .., :neighbors(newest, its_side)]
      and newest == depth
      and owner < depth {
    fixed = web.neighbors_of(@bound[owner], fixed_side)
    if fixed.size < next.min_common {
      proof fixed_row_is_short(self, depth, its_side, low, high)
      return
    }

    if backlinks.may_be_quicker(end - start, fixed.size)
        and @bind_backlinked(depth, keys[start..end], fixed, its_side, visit) {
      return
    }

    @offer(depth + 1, owner, fixed, end - start, proof_only(depth))
    joined_side = its_side
    if @sieves[depth + 1].is_ready { longest_sieved = sieve_ratio * fixed.size }
  }

  joined = web.rows(joined_side)
  coming = prefetch.begin(edit @fetched, depth, joined, keys, start, end)
  for at in start..end {
    invariant @is_ready(depth)
      and @keeps(before, depth)
      and @is_at(depth, mark(row, at - start, high))
    invariant longest_sieved == -1 or @is_sieving_next(depth, joined_side)

    prefetch.row_ahead(joined, coming, at)
    proof list_goes_on(web, steps, before.bound[..depth], row, low, high, at - start)
    (first, last) = joined.span(keys[at])
    if last - first > longest_sieved
        or @sieves[depth + 1].count_in(joined.neighbors, first, last) >= next.min_common {
      @try_species(depth, keys[at], visit)
    } else {
      proof sieve_says_no(self, depth, joined_side, keys[at])
    }
  }
}

// Binds a step to just those of its candidates whose row on one side meets the next step's fixed
// row. Returns false and does nothing if finding those would take too long.
simd fn Search.bind_backlinked<E>(
  edit self,
  depth: Depth,
  keys: [Species],
  fixed: [Species],
  side: Side,
  visit: fn([Species]) fails E,
) -> Bool {
  proved require 1 <= depth < @steps.size and @is_ready(depth) and @is_at(depth, @low(depth))
  proved require @fixed_row(depth, side) == fixed
    and has_useful(keys, @web, @steps, @bound[..depth], @low(depth), @high(depth))
    and every species in keys { @is_linked(depth, species) }
  claim if succeeds {
    if result {
      @is_ready(depth) and @keeps(old self, depth) and @is_done(depth)
    } else {
      identical(self, old self)
    }
  }

  spec before = self
  spec start = @bound[..depth]
  spec low = @low(depth)
  spec high = @high(depth)
  found = backlinks.among(@web, keys, fixed, side.opposite(), @bound[..depth]) else return false
  proof if @is_sound() { backlinked_are_useful(self, depth, side, keys, fixed, found) }
  for at, species in found {
    invariant @is_ready(depth) and @keeps(before, depth) and @is_at(depth, mark(found, at, high))

    proof if @is_sound() { list_goes_on(@web, @steps, start, found, low, high, at) }
    @try_species(depth, species, visit)
  }

  true
}

// Returns where a row's candidates for a step start and end.
inline fn Search.span_of_candidates(
  self,
  depth: Depth,
  of: Depth,
  side: Side,
  lowest: Species,
) -> (Int, Int) {
  spec keys = @web.rows(side).neighbors
  proved require @is_starting(depth, lowest) and @steps[depth].sources == [:neighbors(of, side)]
  claim 0 <= result.0 <= result.1 <= keys.size
    and 0 <= @low(depth) <= @high(depth) <= @web.species_count
  claim has_useful(
    keys[result.0..result.1],
    @web,
    @steps,
    @bound[..depth],
    @low(depth),
    @high(depth),
  )
  claim every species in keys[result.0..result.1] { @is_linked(depth, species) }

  rows = @web.rows(side)
  (first, last) = rows.span(@bound[of])
  (from, to) = if depth == 1 { @part.share.span(last - first) } else { (0, last - first) }
  piece = rows.neighbors[first + from..first + to]
  proof step_is_well_formed(@steps, depth)
  proof piece_is_share(self, depth, @web.row(@bound[of], side), from, to)
  too_low = if lowest > 0 { leapfrog.seek(piece, lowest) } else { 0 }

  proof row_has_useful(self, depth, of, side, piece[too_low..])
  (first + from + too_low, first + to)
}

// Binds a step to each species that a route leads to in two or more ways.
inline fn Search.bind_met_twice<E>(
  edit self,
  depth: Depth,
  of: Depth,
  route: Route,
  lowest: Species,
  visit: fn([Species]) fails E,
) {
  proved require @is_starting(depth, lowest) and @is_at(depth, @low(depth))
  proved require @steps[depth].sources == [:met_twice(of, route)]
  claim if succeeds {
    @is_ready(depth) and @keeps(old self, depth) and @is_done(depth)
  }

  spec before = self
  spec var reached = @low(depth)
  @find_met_twice(depth, of, route, lowest)
  joined = @web.rows(route.second.opposite())
  loop {
    invariant @is_inside(depth) and @keeps(before, depth) and @is_at(depth, reached)

    if not @next_batch(depth, proof_only(reached)) { break }
    prefetch.begin_long_rows(joined, @meetings[depth].batch)
    spec given = @meetings[depth]
    for at in 0..@meetings[depth].batch.size {
      invariant @is_inside(depth) and @keeps(before, depth) and @is_at(depth, reached)
      invariant identical(@meetings[depth], given) and @has_met(depth, given.batch[at..], reached)

      batch = @meetings[depth].batch[..]
      prefetch.long_row_ahead(joined, batch, at)
      met = batch[at]
      proof meets_next(self, depth, given.batch[at..], reached)
      @try_species(depth, met, visit)
      spec reached = Int(met) + 1
    }
  }
}

inline fn Search.find_met_twice(edit self, depth: Depth, of: Depth, route: Route, lowest: Species) {
  proved require @is_starting(depth, lowest) and @steps[depth].sources == [:met_twice(of, route)]
  claim @is_inside(depth) and @keeps(old self, depth) and @total == old @total
  claim @meetings[depth].is_giving() and @has_met(depth, [], @low(depth))

  web = @web
  (keys, rows) = (web.rows(route.first).neighbors[..], web.rows(route.second))
  (start, end) = web.rows(route.first).span(@bound[of])
  var from = lowest, to = Species.max_value()
  if depth == 1 and @part.share.count > 1 {
    piece = @part.share.species_in(web)
    (from, to) = (max(lowest, Species(piece.0)), Species(piece.1))
  }

  prove from == max(lowest, @low(depth))
    and min(to, web.species_count) == @high(depth) >= @low(depth) >= 0
  coming = prefetch.begin(edit @fetched, depth, rows, keys, start, end)
  @meetings[depth].find(rows, keys[start..end], from, to, at => {
    prefetch.row_end_ahead(rows, coming, start + at)
  })

  proof step_is_well_formed(@steps, depth)
  proof found_all_useful(self, depth, of, route)
}

// Once there's no batch left, the step is done.
inline fn Search.next_batch(edit self, depth: Depth, reached: ProofOnly<Int>) -> Bool {
  proved require 1 <= depth < @steps.size and @is_inside(depth) and @is_at(depth, reached)
  proved require @meetings[depth].is_giving() and @has_met(depth, [], reached)
  claim @is_inside(depth) and @keeps(old self, depth) and @is_at(depth, reached)
  claim if result {
    @meetings[depth].is_giving() and @has_met(depth, @meetings[depth].batch, reached)
  }

  claim if not result { @is_ready(depth) and @is_done(depth) }

  @meetings[depth].next_batch()
}
