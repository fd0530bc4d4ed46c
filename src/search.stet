// Leapfrog triejoin: binds one species at a time, and backs up when a step's join runs out.
//
// `Search.bind` chooses how to take each step, and each way has a file in search/.
part search/counting, search/joining, search/met_twice, search/one_row, search/pairs, proofs/search

import parallel
import ./backlinks
import ./dense
import ./leapfrog { Cursor, are_ascending, is_ascending, is_common }
import ./losses
import ./matches {
  fits, fitting_below, is_partial_match, lowest_for, rank, shortcuts_are_safe, ways, ways_below,
  ways_with,
}
import ./meetings { Meetings }
import ./parts { Part, Share }
import ./plan { Depth, Plan, Source, Step }
import ./prefetch
import ./sieve { Sieve }
import ./sketch { Route }
import ./web { Side, Species, Web }

// What all the parts of a search share.
pub type Searcher {
  web: read Web,
  steps: [Step],
  // For each side, the species that have it, if a step after the first has to try them all.
  species_with: List<List<Species>>,
  pair_from: Depth?,
}
  claim plan.is_well_formed(@steps)
    and has_lists(@web, @steps, @species_with)
    and is_pair_at(@steps, @pair_from)

pub fn Searcher.new(web: Web, plan: Plan) -> Searcher {
  claim identical(result.web, web) and identical(result.steps, plan.steps)

  species_with = [list_for(web, plan.steps, :prey), list_for(web, plan.steps, :predators)]

  // The second step may be shared among parts, and a pair needs all of its candidates.
  depth = plan.counted_from()
  pair_from = if 1 < depth < plan.steps.size - 1 { some(depth) } else { none }
  Searcher { web, steps: plan.steps, species_with, pair_from }
}

fn list_for(web: Web, steps: [Step], side: Side) -> List<Species> {
  claim is_list_for(result, web, steps, side)

  is_used = any depth in 1..steps.size { steps[depth].sources.has(:species_with(side)) }
  if is_used { web.species_with(side) } else { [] }
}

pub fn Searcher.parts(self) -> List<Part> {
  claim parts.reach(result, @web.species_count, 0, 1)
  claim every part in result { part.is_within(@web, parts.wanted_parts) }

  most_shares = match @steps {
    [_] => 1
    // Each share of such a step has to open all of the hub's neighbors' rows.
    [_, second, ..] if second.sources is [:met_twice(_, _)] => 8
    else => parts.wanted_parts
  }

  match @steps[0].pin() {
    some(species) if species < @web.species_count => parts.around(@web, species, most_shares)
    else => parts.split(@web, most_shares)
  }
}

// Calls `visit` with the species of each occurrence in a part, in the order of the plan's steps.
// The roles are filled in a way that obeys the crossed arrows.
pub fn Searcher.each_match<E>(self, part: Part, visit: fn([Species]) fails E) {
  last = @steps[@steps.size - 1]
  _ = @search(part, counted_from: none, bound => {
    if last.recheck is some(recheck) {
      visit(recheck.exchanger.obeying(@web, bound))
    } else {
      visit(bound)
    }
  })
}

// Visits a part's matches, or if there's a step to count from, only counts them. Returns how many
// there are.
fn Searcher.search<E>(
  self,
  part: Part,
  counted_from: Depth?,
  visit: fn([Species]) fails E,
) -> i128 {
  require part.is_within(
    @web,
    if @steps.size == 1 or counted_from == 1 { 1 } else { parts.wanted_parts },
  )
  claim if succeeds and is_sound(@web, @steps, counted_from) {
    result == in_part(@web, @steps, @species_with, part)
  }

  var search = Search.new(self, part, counted_from)
  search.bind_first(visit)
  search.total
}

pub table Index | title: Str {
  lists         | "lists"
  bit_rows      | "rows of bits"
}

// Returns the index that `count` joins. A single role needs only the list of cannibals.
pub fn index_for(web: Web, plan: Plan) -> Index {
  if plan.steps.size > 1 and dense.suits(web) { :bit_rows } else { :lists }
}

// Returns the number of occurrences, using all cores. A loose pattern can have more than 2^63.
pub fn count(web: Web, plan: Plan) -> i128 {
  claim if shortcuts_are_safe(web, plan.steps) { result == ways(web, plan.steps, []) }

  // It uses the index that `explain` names, and not the other.
  claim (dense.count called) == (index_for(web, plan) is :bit_rows)
  claim if index_for(web, plan) is :bit_rows { count_in_lists never called }

  if plan.steps.size == 1 {
    cannibals = matches.shortlist(web, plan.steps[0]) else panic("a single role is a cannibal")
    proof only_cannibals(web, plan.steps, cannibals)
    return cannibals.size
  }

  match index_for(web, plan) {
    :lists => count_in_lists(web, plan)
    :bit_rows => dense.count(web, plan)
  }
}

fn count_in_lists(web: Web, plan: Plan) -> i128 {
  require plan.steps.size >= 2
  claim if shortcuts_are_safe(web, plan.steps) { result == ways(web, plan.steps, []) }

  searcher = Searcher.new(web, plan)
  counted_from = plan.counted_from()

  // A step that's counted needs all of its candidates at once.
  divided = if counted_from > 1 { searcher.parts() } else { parts.split(web, most_shares: 1) }
  totals = parallel.map(divided, part => count_part(searcher, part, counted_from))
  proof if shortcuts_are_safe(web, plan.steps) { parts_add_up(searcher, divided, totals) }
  totals.sum()
}

fn count_part(searcher: Searcher, part: Part, counted_from: Depth) -> i128 {
  claim if is_sound(searcher.web, searcher.steps, counted_from) {
    result == in_part(searcher.web, searcher.steps, searcher.species_with, part)
  }

  searcher.search(part, counted_from, _ => {})
}

// All that a search holds. Its size doesn't depend on what it finds.
type Search {
  web: read Web,
  steps: [Step],
  species_with: [List<Species>],
  part: Part,
  // For each step, a cursor for each source, and a sieve for the first if it joins rows.
  cursors: List<List<Cursor>>,
  sieves: List<Sieve>,
  meetings: List<Meetings>,
  // For each step down to the current one, its species.
  bound: List<Species>,
  // In a count, the last step or pair of steps, whose matches are added to `total` and not bound.
  counted_from: Depth?,
  // How many matches it has visited or counted.
  total: i128 = 0,
  // In a list, the first of such a pair of steps, and their candidates.
  pair_from: Depth?,
  paired: List<Species> = [],
  // The second step has prefetched the rows of its source's keys up to here.
  fetched: Int = 0,
}

fn Search.new(searcher: Searcher, part: Part, counted_from: Depth?) -> Search {
  proved require part.is_within(
    searcher.web,
    if searcher.steps.size == 1 or counted_from == 1 { 1 } else { parts.wanted_parts },
  )
  claim result.is_ready(0)
    and result.total == 0
    and result.part == part
    and result.counted_from == counted_from
  claim identical(result.web, searcher.web)
    and identical(result.steps, searcher.steps)
    and identical(result.species_with, searcher.species_with)

  (web, steps) = (searcher.web, searcher.steps)
  Search {
    web,
    steps,
    species_with: searcher.species_with,
    part,
    cursors: steps.map(step => List<Cursor>.filled(step.sources.size, web.cannibals[..0])),
    sieves: List.filled(steps.size, Sieve.new(web.species_count)),
    meetings: steps.map(step => {
      Meetings.new(if step.sources is [:met_twice(_, _)] { web.species_count } else { 0 })
    }),
    bound: List.filled(steps.size, 0),
    counted_from,
    pair_from: searcher.pair_from,
  }
}

fn Search.bind_first<E>(edit self, visit: fn([Species]) fails E) {
  proved require @is_ready(0) and @total == 0
  claim if succeeds and (old self).is_sound() {
    @total == in_part(old @web, old @steps, old @species_with, old @part)
  }

  spec before = self
  part = @part
  (web, steps) = (@web, @steps)
  if matches.shortlist(web, steps[0]) is some(shortlist) {
    firsts = leapfrog.keys_from(shortlist, Species(part.first))
    spec var from = part.first
    for at, species in firsts {
      invariant @is_ready(0)
        and @keeps(before, 0)
        and @has_begun(from)
        and part.first <= from <= part.end
      invariant every other: Species {
        if other >= from and shortlist.has(other) { firsts[at..].has(other) }
      }

      invariant every other in firsts[at..] { other >= from }

      if species >= part.end { break }
      @try_first(species, visit)
      spec from = Int(species) + 1
    }

    proof pass_over_firsts(self, from, part.end)
  } else {
    for number in part.first..part.end {
      proof matches.first_fits(@web, @steps, Species(number))
      @try_first(Species(number), visit)
    }
  }
}

inline fn Search.try_first<E>(edit self, species: Species, visit: fn([Species]) fails E) {
  proved require @is_ready(0) and @has_begun(species) and @part.first <= species < @part.end
  proved require is_linked(@web, @steps[0], [], species)
  claim if succeeds {
    @is_ready(0) and @keeps(old self, 0) and @has_begun(species + 1)
  }

  proof first_is_tried(self, species)
  proof matches.first_fits(@web, @steps, species)
  if not matches.meets_degrees(@web, @steps[0], species) { return }
  if not matches.meets_absences(@web, @steps[0], [], species) { return }
  @bound[0] = species
  @bind(1, visit)
}

// Goes on with a species that's in all of its step's sources, if it passes the step's other tests.
inline fn Search.try_species<E>(
  edit self,
  depth: Depth,
  species: Species,
  visit: fn([Species]) fails E,
) {
  proved require 1 <= depth < @steps.size and @is_inside(depth) and @is_at(depth, species)
  proved require @is_linked(depth, species)
  claim if succeeds {
    @is_inside(depth) and @keeps_iterators(old self, depth) and @is_at(depth, species + 1)
  }

  step = @steps[depth]
  proof species_is_tried(self, depth, species)
  if step.distinct_from.any(earlier => @bound[earlier] == species) { return }
  if not matches.meets_degrees(@web, step, species) { return }
  if not matches.meets_absences(@web, step, @bound[..depth], species) { return }
  spec before = self
  @bound[depth] = species
  spec middle = self
  @bind(depth + 1, visit)
  proof has_returned(before, middle, self, depth, species)
}

// Every match that's listed goes through here.
inline fn Search.report<E>(edit self, visit: fn([Species]) fails E) {
  // It's a match, and it's the next one in order, so none is left out or given twice.
  proved require matches.is_match(@web, @steps, @bound)
  proved require if @is_sound() { rank(@web, @steps, @bound) == @position() }
  claim if succeeds {
    identical(self, Search { ..old self, total: @total }) and @total == old @total + 1
  }

  visit(@bound)
  @total += 1
}

// Finds every way to bind the steps from `depth` on.
simd fn Search.bind<E>(edit self, depth: Depth, visit: fn([Species]) fails E) {
  proved require 1 <= depth and @is_ready(depth) and @is_at(depth, @low(depth))
  claim if succeeds {
    @is_ready(depth) and @keeps(old self, depth) and @is_done(depth)
  }

  if depth == @steps.size {
    prove @bound[..depth] == @bound
    return @report(visit)
  }

  step = @steps[depth]
  lowest = if step.above is some(lower) { @bound[lower] + 1 } else { 0 }
  proof step_is_well_formed(@steps, depth)
  prove lowest == @lowest(depth)
  if depth == @counted_from {
    found = i128(@count_candidates(depth, lowest))
    proof if @is_sound() { matches.counted_ways(@web, @steps, @bound[..depth]) }
    spec before = self
    @total += matches_among(found, is_pair: depth + 1 < @steps.size)
    proof only_total_changed(before, self, depth)
  } else if step.sources is [:met_twice(of, route)] {
    @bind_met_twice(depth, of, route, lowest, visit)
  } else if step.sources is [:neighbors(of, side)] {
    @bind_from_row(depth, of, side, lowest, visit)
  } else if depth != @pair_from or not @bind_pair(depth, lowest, visit) {
    @bind_from_join(depth, lowest, visit)
  }
}

inline fn Search.is_distinct(self, depth: Depth, species: Species) -> Bool {
  claim result == differs(@steps[depth], @bound, species)

  @steps[depth].distinct_from.all(earlier => @bound[earlier] != species)
}
