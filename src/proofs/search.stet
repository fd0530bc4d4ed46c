// What a search in lists keeps true as it goes.
//
// Its position is the number of matches that come before where it is. Each function moves that on
// by just the matches that it was asked for, and a species that's passed over has none.
part of search

spec fn is_list_for(list: [Species], web: Web, steps: [Step], side: Side) -> Bool {
  if any depth in 1..steps.size { steps[depth].sources.has(:species_with(side)) } {
    is_ascending(list)
      and every species: Species { list.has(species) == (web.row(species, side).size > 0) }
  } else {
    true
  }
}

spec fn has_lists(web: Web, steps: [Step], lists: [List<Species>]) -> Bool {
  opaque

  lists.size == 2 and every side: Side { is_list_for(lists[Int(side)], web, steps, side) }
}

spec fn is_pair_at(steps: [Step], pair_from: Depth?) -> Bool {
  if pair_from is some(depth) {
    depth > 1 and depth == steps.size - 2 and plan.ends_in_pair(steps)
  } else {
    true
  }
}

spec fn is_sound(web: Web, steps: [Step], counted_from: Depth?) -> Bool {
  opaque

  shortcuts_are_safe(web, steps)
    and if counted_from is some(depth) { plan.can_count_from(steps, depth) } else { true }
}

spec fn list_of(web: Web, lists: [List<Species>], source: Source, bound: [Species]) -> [Species] {
  match source {
    :neighbors(of, side) => if 0 <= of < bound.size { web.row(bound[of], side) } else { [] }
    :species_with(side) => if lists.size > Int(side) { lists[Int(side)] } else { [] }
    :cannibals => web.cannibals
    :pin([species]) => if species < web.species_count { [species] } else { [] }
    :met_twice(_, _) => []
  }
}

spec fn are_lists(
  cursors: [Cursor],
  web: Web,
  lists: [List<Species>],
  sources: [Source],
  bound: [Species],
) -> Bool {
  cursors.size == sources.size and every at, source in sources {
    source is not :met_twice(_, _) and cursors[at] == list_of(web, lists, source, bound)
  }
}

spec fn mark(keys: [Species], at: Int, end: Int) -> Int {
  if 0 <= at < keys.size { Int(keys[at]) } else { end }
}

// The species at which a share of the second step begins.
spec fn cut(
  web: Web,
  steps: [Step],
  lists: [List<Species>],
  bound: [Species],
  number: Int,
  count: Int,
) -> Int {
  opaque

  if number <= 0 { return 0 }
  if number >= count or steps.size < 2 or steps[1].sources.is_empty() { return web.species_count }
  if steps[1].sources[0] is :met_twice(_, _) { return parts.edge(web, number, count) }
  keys = list_of(web, lists, steps[1].sources[0], bound)
  mark(keys, keys.size * number / count, web.species_count)
}

// The number of matches before a share of a first species.
spec fn rank_at(
  web: Web,
  steps: [Step],
  lists: [List<Species>],
  first: Int,
  number: Int,
  count: Int,
) -> Int {
  opaque

  if number >= count { return ways_below(web, steps, [], first + 1) }
  ways_below(web, steps, [], first)
    + if 0 <= first < web.species_count
        and steps.size > 0
        and fits(web, steps[0], [], Species(first)) {
          ways_below(
            web,
            steps,
            [Species(first)],
            cut(web, steps, lists, [Species(first)], number, count),
          )
        } else {
          0
        }
}

spec fn start_of(web: Web, steps: [Step], lists: [List<Species>], part: Part) -> Int {
  rank_at(web, steps, lists, part.first, part.share.number, part.share.count)
}

spec fn end_of(web: Web, steps: [Step], lists: [List<Species>], part: Part) -> Int {
  rank_at(web, steps, lists, part.end - 1, part.share.number + 1, part.share.count)
}

spec fn in_part(web: Web, steps: [Step], lists: [List<Species>], part: Part) -> Int {
  end_of(web, steps, lists, part) - start_of(web, steps, lists, part)
}

spec fn Search.is_sound(self) -> Bool { is_sound(@web, @steps, @counted_from) }

spec fn Search.position(self) -> Int { start_of(@web, @steps, @species_with, @part) + @total }

// The species of the steps before one.
spec fn Search.start(self, depth: Depth) -> [Species] { @bound[..depth.clamp(0, @bound.size)] }

// A step tries the species in `low..high`.
spec fn Search.low(self, depth: Depth) -> Int {
  if depth == 1 {
    cut(@web, @steps, @species_with, @start(1), @part.share.number, @part.share.count)
  } else {
    0
  }
}

spec fn Search.high(self, depth: Depth) -> Int {
  if depth == 1 {
    cut(@web, @steps, @species_with, @start(1), @part.share.number + 1, @part.share.count)
  } else {
    @web.species_count
  }
}

spec fn Search.lowest(self, depth: Depth) -> Int {
  if 0 <= depth < @steps.size { lowest_for(@steps[depth], @start(depth)) } else { 0 }
}

// It has been through the matches in which a step's species is below a limit.
spec fn Search.is_at(self, depth: Depth, limit: Int) -> Bool {
  not @is_sound()
    or @position()
      == rank(@web, @steps, @start(depth)) + ways_below(@web, @steps, @start(depth), limit)
}

spec fn Search.is_done(self, depth: Depth) -> Bool {
  if depth < @steps.size { return @is_at(depth, @high(depth)) }
  not @is_sound() or @position() == rank(@web, @steps, @start(depth)) + 1
}

// It has been through the part's first species below this one.
spec fn Search.has_begun(self, first: Int) -> Bool {
  not @is_sound()
    or @position()
      == if first == @part.end {
        end_of(@web, @steps, @species_with, @part)
      } else {
        rank_at(@web, @steps, @species_with, first, @part.share.number, @part.share.count)
      }
}

spec fn is_set_up(
  web: Web,
  steps: [Step],
  lists: [List<Species>],
  part: Part,
  counted_from: Depth?,
  pair_from: Depth?,
) -> Bool {
  plan.is_well_formed(steps)
    and has_lists(web, steps, lists)
    and is_pair_at(steps, pair_from)
    and part.is_within(
      web,
      if steps.size == 1 or counted_from == 1 { 1 } else { parts.wanted_parts },
    )
}

// A sieve that's ready lets all of its step's first source through.
spec fn lets_first_source_through(sieve: Sieve, web: Web, step: Step) -> Bool {
  if sieve.is_ready
      and sieve.owner is some(owner)
      and step.sources.first() is some(:neighbors(_, side)) {
    sieve.lets_all_through(web.row(owner, side))
  } else {
    true
  }
}

// The steps before `depth` are bound, and those after it have nothing left over from earlier.
spec fn Search.is_inside(self, depth: Depth) -> Bool {
  is_set_up(@web, @steps, @species_with, @part, @counted_from, @pair_from)
    and 0 <= depth <= @steps.size
    and @bound.size == @steps.size
    and @cursors.size == @steps.size
    and @sieves.size == @steps.size
    and @meetings.size == @steps.size
    and is_partial_match(@web, @steps, @start(depth))
    and (every at, step in @steps {
      @cursors[at].size == step.sources.size and lets_first_source_through(@sieves[at], @web, step)
    })
    and every at in depth + 1..@steps.size { @meetings[at].is_idle() }
}

spec fn Search.is_ready(self, depth: Depth) -> Bool {
  @is_inside(depth) and (depth == @steps.size or @meetings[depth].is_idle())
}

spec fn Search.is_starting(self, depth: Depth, lowest: Species) -> Bool {
  1 <= depth < @steps.size and @is_ready(depth) and lowest == @lowest(depth)
}

// It still has the earlier steps' species and iterators, and the sieves that it made of their rows.
spec fn Search.keeps(self, before: Search, depth: Depth) -> Bool {
  identical(@web, before.web)
    and identical(@steps, before.steps)
    and identical(@species_with, before.species_with)
    and @part == before.part
    and @counted_from == before.counted_from
    and @pair_from == before.pair_from
    and @start(depth) == before.start(depth)
    and (every at in 0..depth { @keeps_step(before, at) })
    and every at, step in @steps {
      if step.sources.first() is some(:neighbors(of, _))
          and 0 <= of < min(depth, before.bound.size)
          and before.sieves.get(at) is some(sieve)
          and sieve.is_ready_for(before.bound[of]) {
        identical(@sieves.get(at), before.sieves.get(at))
      }
    }
}

spec fn Search.keeps_step(self, before: Search, at: Depth) -> Bool {
  identical(@cursors.get(at), before.cursors.get(at))
    and identical(@sieves.get(at), before.sieves.get(at))
    and identical(@meetings.get(at), before.meetings.get(at))
}

spec fn Search.keeps_iterators(self, before: Search, depth: Depth) -> Bool {
  @keeps(before, depth) and @keeps_step(before, depth)
}

spec fn differs(step: Step, bound: [Species], species: Species) -> Bool {
  every earlier in step.distinct_from { 0 <= earlier < bound.size and bound[earlier] != species }
}

// A species has all the links that a step asks for, and is above its bound.
spec fn is_linked(web: Web, step: Step, start: [Species], species: Species) -> Bool {
  opaque

  lowest_for(step, start) <= species < web.species_count
    and every source in step.sources { matches.has_link(web, source, start, species) }
}

spec fn Search.is_linked(self, depth: Depth, species: Species) -> Bool {
  0 <= depth < @steps.size and is_linked(@web, @steps[depth], @start(depth), species)
}

spec fn in_lists(
  web: Web,
  lists: [List<Species>],
  step: Step,
  start: [Species],
  species: Species,
) -> Bool {
  opaque

  every source in step.sources { list_of(web, lists, source, start).has(species) }
}

// A species is in all of a step's lists, and in the search's share.
spec fn Search.is_candidate(self, depth: Depth, species: Species) -> Bool {
  0 <= depth < @steps.size
    and @low(depth) <= species < @high(depth)
    and in_lists(@web, @species_with, @steps[depth], @start(depth), species)
}

// From a species on, a step's cursors have just its candidates in common.
spec fn Search.is_joining(self, depth: Depth, from: Int, is_sieved: Bool) -> Bool {
  0 <= depth < min(@steps.size, min(@cursors.size, @sieves.size))
    and are_ascending(@cursors[depth])
    and has_only_lists(@steps[depth])
    and (every species: Species {
      if species >= from {
        is_common(@cursors[depth], species) == @is_candidate(depth, species)
      }
    })
    and every species: Species {
      if is_sieved and @is_candidate(depth, species) { @sieves[depth].lets_through(species) }
    }
}

spec fn has_only_lists(step: Step) -> Bool {
  opaque

  step.sources.size > 0 and every source in step.sources { source is not :met_twice(_, _) }
}

proof fn step_is_well_formed(steps: [Step], depth: Depth) {
  require plan.is_well_formed(steps), 0 <= depth < steps.size

  spec step = steps[depth]
  claim if step.above is some(lower) { 0 <= lower < depth }
  claim every source in step.sources {
    if source is :neighbors(of, _) | :met_twice(of, _) { 0 <= of < depth }
  }

  claim every earlier in step.distinct_from { 0 <= earlier < depth }
}

proof fn only_cannibals(web: Web, steps: [Step], keys: [Species]) {
  require plan.is_well_formed(steps), steps.size == 1, is_ascending(keys)
  require every species: Species {
    keys.has(species) == matches.is_suitable(web, steps[0], species)
  }

  claim ways(web, steps, []) == keys.size

  matches.fitting_in_list(web, steps[0], [], keys, [])
  matches.last_step(web, steps, [], web.species_count)
}

proof fn first_share(web: Web, steps: [Step], lists: [List<Species>], first: Int, count: Int) {
  require count > 0
  claim rank_at(web, steps, lists, first, 0, count) == ways_below(web, steps, [], first)
}

proof fn some_parts_add_up(searcher: Searcher, divided: [Part], totals: [i128], count: Int) {
  spec web = searcher.web
  spec steps = searcher.steps
  spec lists = searcher.species_with

  require 1 <= count <= divided.size,
    totals.size == divided.size,
    parts.reach(divided, web.species_count, 0, 1)
  require every at, part in divided {
    part.is_within(web, parts.wanted_parts) and totals[at] == in_part(web, steps, lists, part)
  }

  decreases count

  claim totals[..count].sum() == end_of(web, steps, lists, divided[count - 1])

  part = divided[count - 1]
  first_share(web, steps, lists, part.first, part.share.count)
  if count > 1 { some_parts_add_up(searcher, divided, totals, count - 1) }
}

// The parts cover each match once.
proof fn parts_add_up(searcher: Searcher, divided: [Part], totals: [i128]) {
  spec web = searcher.web
  spec steps = searcher.steps

  require totals.size == divided.size, parts.reach(divided, web.species_count, 0, 1)
  require every at, part in divided {
    part.is_within(web, parts.wanted_parts)
      and totals[at] == in_part(web, steps, searcher.species_with, part)
  }

  claim totals.sum() == ways(web, steps, [])

  if divided.size > 0 { some_parts_add_up(searcher, divided, totals, divided.size) }
}

proof fn pass_over_firsts(search: Search, from: Int, to: Int) {
  spec web = search.web
  spec steps = search.steps

  require search.is_ready(0),
    search.has_begun(from),
    search.part.first <= from <= to <= search.part.end
  require every species: Species {
    if from <= species < to { not matches.is_suitable(web, steps[0], species) }
  }

  decreases to - from

  claim search.has_begun(to)

  if from < to { pass_over_firsts(search, from + 1, to) }
}

// Where a search is before and after a first species.
proof fn first_is_tried(search: Search, first: Species) {
  spec web = search.web
  spec steps = search.steps
  spec lists = search.species_with
  spec share = search.part.share
  spec after = rank_at(web, steps, lists, first, share.number + 1, share.count)

  require search.is_ready(0), search.has_begun(first), search.part.first <= first < search.part.end

  claim first + 1 == search.part.end
    or after == rank_at(web, steps, lists, first + 1, share.number, share.count)
  claim if search.is_sound()
      and not (fits(web, steps[0], [], first) and matches.has_degrees(web, steps[0], first)) {
    search.position() == after
  }

  claim if search.is_sound() and fits(web, steps[0], [], first) {
    search.position()
        == rank(web, steps, [first]) + ways_below(
          web,
          steps,
          [first],
          cut(web, steps, lists, [first], share.number, share.count),
        )
      and after
        == rank(web, steps, [first])
          + if steps.size == 1 {
            1
          } else {
            ways_below(
              web,
              steps,
              [first],
              cut(web, steps, lists, [first], share.number + 1, share.count),
            )
          }
  }

  matches.useful_species_passes(web, steps, [], first)
  matches.no_more_ways(
    web,
    steps,
    [first],
    cut(web, steps, lists, [first], share.number, share.count),
  )
}

proof fn species_is_tried(search: Search, depth: Depth, species: Species) {
  spec web = search.web
  spec steps = search.steps
  spec start = search.start(depth)

  require 1 <= depth < steps.size, search.is_inside(depth), search.is_linked(depth, species)

  claim fits(web, steps[depth], start, species)
    == (differs(steps[depth], search.bound, species)
      and matches.has_absences(web, steps[depth], start, species))
  claim every earlier in steps[depth].distinct_from { 0 <= earlier < depth }
  claim if search.is_sound()
      and not (fits(web, steps[depth], start, species)
        and matches.has_degrees(web, steps[depth], species)) {
    ways_below(web, steps, start, species + 1) == ways_below(web, steps, start, species)
  }

  matches.fits_by_parts(web, steps, start, species)
  matches.useful_species_passes(web, steps, start, species)
}

proof fn has_returned(
  before: Search,
  middle: Search,
  after: Search,
  depth: Depth,
  species: Species,
) {
  require before.is_inside(depth), depth < before.steps.size
  require fits(before.web, before.steps[depth], before.start(depth), species)
  require identical(middle, Search { ..before, bound: middle.bound }),
    middle.bound == before.bound.with_item_at(depth, species)
  require after.is_ready(depth + 1), after.keeps(middle, depth + 1), after.is_done(depth + 1)
  claim after.is_inside(depth) and after.keeps_iterators(before, depth)
  claim if depth > 0 { after.is_at(depth, species + 1) }

  prove after.start(depth + 1) == before.start(depth) + [species]
  prove after.start(depth) == after.start(depth + 1)[..depth] == before.start(depth)
}

proof fn only_total_changed(before: Search, after: Search, depth: Depth) {
  require before.is_ready(depth),
    identical(after, Search { ..before, bound: after.bound, total: after.total })
  require after.bound.size == before.bound.size, after.start(depth) == before.start(depth)
  claim after.is_ready(depth) and after.keeps(before, depth)
}

// Every list that a step joins is in order, and has only the web's species.
proof fn list_is_ascending(search: Search, depth: Depth, source: Source) {
  spec list = list_of(search.web, search.species_with, source, search.start(depth))

  require 1 <= depth < search.steps.size,
    search.is_inside(depth),
    search.steps[depth].sources.has(source)

  claim is_ascending(list) and every key in list { key < search.web.species_count }
  claim if source is :species_with(side) {
    every species: Species {
      list.has(species) == (search.web.row(species, side).size > 0)
    }
  }
}

spec fn Search.first_list(self, depth: Depth) -> [Species] {
  if 0 <= depth < @steps.size and @steps[depth].sources.first() is some(source) {
    list_of(@web, @species_with, source, @start(depth))
  } else {
    []
  }
}

// A share of a step's first list has that list's species in `low..high`.
proof fn piece_is_share(search: Search, depth: Depth, keys: [Species], from: Int, to: Int) {
  spec share = search.part.share

  require 1 <= depth < search.steps.size,
    search.is_inside(depth),
    has_only_lists(search.steps[depth])
  require keys == search.first_list(depth)
  require if depth == 1 {
    from == keys.size * share.number / share.count
      and to == keys.size * (share.number + 1) / share.count
  } else {
    from == 0 and to == keys.size
  }

  claim 0 <= from <= to <= keys.size and is_ascending(keys[from..to])
  claim 0 <= search.low(depth) <= search.high(depth) <= search.web.species_count
  claim every species: Species {
    keys[from..to].has(species)
      == (keys.has(species) and search.low(depth) <= species < search.high(depth))
  }

  list_is_ascending(search, depth, search.steps[depth].sources[0])
  if depth == 1 {
    prove search.high(1) == mark(keys, to, search.web.species_count)
  }
}

proof fn share_is_a_range(search: Search, depth: Depth) {
  require 1 <= depth < search.steps.size,
    search.is_inside(depth),
    has_only_lists(search.steps[depth])

  claim 0 <= search.low(depth) <= search.high(depth) <= search.web.species_count
}

proof fn lists_are_opened(search: Search, depth: Depth, whole: [Cursor], cursors: [Cursor]) {
  spec step = search.steps[depth]
  spec share = search.part.share

  require 1 <= depth < search.steps.size,
    search.is_inside(depth),
    whole.size > 0,
    cursors.size == whole.size
  require are_lists(whole, search.web, search.species_with, step.sources, search.bound)

  spec from = if depth == 1 { whole[0].size * share.number / share.count } else { 0 }
  spec to = if depth == 1 {
    whole[0].size * (share.number + 1) / share.count
  } else {
    whole[0].size
  }

  require 0 <= from <= to <= whole[0].size,
    cursors[0] == whole[0][from..to],
    every at in 1..whole.size { cursors[at] == whole[at] }

  claim are_ascending(cursors) and has_only_lists(step)
  claim every species: Species {
    is_common(cursors, species) == search.is_candidate(depth, species)
  }

  claim every species: Species {
    if search.is_candidate(depth, species) { whole[0].has(species) }
  }

  step_is_well_formed(search.steps, depth)

  piece_is_share(search, depth, whole[0], from, to)
}

proof fn candidate_is_linked(search: Search, depth: Depth, species: Species) {
  spec step = search.steps[depth]

  require 1 <= depth < search.steps.size, search.is_inside(depth), has_only_lists(step)
  require search.is_candidate(depth, species), species >= search.lowest(depth)

  claim search.is_linked(depth, species)
}

proof fn useful_is_in_lists(search: Search, depth: Depth, species: Species) {
  spec step = search.steps[depth]
  spec start = search.start(depth)

  require 1 <= depth < search.steps.size,
    search.is_inside(depth),
    has_only_lists(step),
    search.is_sound()
  require ways_with(search.web, search.steps, start, species) > 0

  claim species >= search.lowest(depth)
    and in_lists(search.web, search.species_with, step, start, species)

  matches.useful_species_passes(search.web, search.steps, start, species)
}

proof fn pass_over_unjoined(search: Search, depth: Depth, from: Int, to: Int) {
  require 1 <= depth < search.steps.size,
    search.is_inside(depth),
    has_only_lists(search.steps[depth])
  require search.is_at(depth, from), search.low(depth) <= from <= to <= search.high(depth)
  require every species: Species {
    if from <= species < to and species >= search.lowest(depth) {
      not search.is_candidate(depth, species)
    }
  }

  claim search.is_at(depth, to)

  if search.is_sound() {
    prove every number in from..to {
      ways_with(search.web, search.steps, search.start(depth), number) == 0
    } by {
      useful_is_in_lists(search, depth, Species(number))
    }
  }
}

// Among the last two steps, a join's species fit unless they have another role or a link that's
// crossed out.
proof fn candidates_fit(search: Search, depth: Depth) {
  spec web = search.web
  spec step = search.steps[depth]
  spec start = search.start(depth)

  require 1 <= depth < search.steps.size, search.is_inside(depth), has_only_lists(step)
  require plan.can_count_from(search.steps, depth), depth > 1 or search.part.share.count == 1

  claim search.low(depth) == 0
    and search.high(depth) == web.species_count
    and search.lowest(depth) <= web.species_count
  claim every species: Species {
    fits(web, step, start, species)
      == (search.is_candidate(depth, species)
        and species >= search.lowest(depth)
        and differs(step, search.bound, species)
        and matches.has_absences(web, step, start, species))
  } by {
    matches.fits_by_parts(web, search.steps, start, species)
  }
}

// The step that's counted has just been opened.
spec fn Search.is_counting(self, depth: Depth, is_sieved: Bool) -> Bool {
  1 <= depth < @steps.size
    and @counted_from == depth
    and @is_ready(depth)
    and @is_joining(depth, 0, is_sieved)
}

spec fn Search.lists_candidates(self, depth: Depth, keys: [Species]) -> Bool {
  is_ascending(keys)
    and every species: Species { keys.has(species) == @is_candidate(depth, species) }
}

spec fn Search.is_count_of(self, depth: Depth, count: Int) -> Bool {
  0 <= depth < @steps.size
    and if @is_sound() {
      count == fitting_below(@web, @steps[depth], @start(depth), @web.species_count)
    }
}

proof fn one_list_counts(search: Search, depth: Depth, keys: [Species]) {
  spec step = search.steps[depth]
  spec start = search.start(depth)
  spec bound = search.bound

  require 1 <= depth < search.steps.size,
    search.is_inside(depth),
    has_only_lists(step),
    is_ascending(keys)
  require plan.can_count_from(search.steps, depth), depth > 1 or search.part.share.count == 1
  require every species: Species {
    keys.has(species) == (search.is_candidate(depth, species) and species >= search.lowest(depth))
  }

  claim fitting_below(search.web, step, start, search.web.species_count)
    == keys.size
      - step.distinct_from.count(earlier => keys.has(bound.get(earlier) else 0))
      - keys.count(key => matches.is_lost(search.web, step, start, key))

  candidates_fit(search, depth)

  taken = step.distinct_from.map(earlier => bound.get(earlier) else 0)
  prove every species in keys {
    if differs(step, bound, species) { not start.has(species) }
  } by {
    matches.has_no_role(search.web, search.steps, start, species)
  }

  matches.fitting_in_list(search.web, step, start, keys, taken)
}

// The keys are in order and in `low..high`, and no other species there leads to a match.
spec fn has_useful(
  keys: [Species],
  web: Web,
  steps: [Step],
  start: [Species],
  low: Int,
  high: Int,
) -> Bool {
  opaque

  is_ascending(keys)
    and 0 <= low <= high <= web.species_count
    and (every key in keys { low <= key < high })
    and every number in low..high {
      keys.has(Species(number)) or ways_with(web, steps, start, number) == 0
    }
}

proof fn list_begins(
  web: Web,
  steps: [Step],
  start: [Species],
  keys: [Species],
  low: Int,
  high: Int,
) {
  require has_useful(keys, web, steps, start, low, high)
  claim ways_below(web, steps, start, mark(keys, 0, high)) == ways_below(web, steps, start, low)
}

proof fn list_goes_on(
  web: Web,
  steps: [Step],
  start: [Species],
  keys: [Species],
  low: Int,
  high: Int,
  at: Int,
) {
  require has_useful(keys, web, steps, start, low, high), 0 <= at < keys.size
  claim ways_below(web, steps, start, mark(keys, at + 1, high))
    == ways_below(web, steps, start, keys[at] + 1)
}

spec fn lists_fitting(keys: [Species], web: Web, step: Step, start: [Species], limit: Int) -> Bool {
  is_ascending(keys) and every species: Species {
    keys.has(species) == (species < limit and fits(web, step, start, species))
  }
}

proof fn fitting_are_useful(web: Web, steps: [Step], start: [Species], keys: [Species]) {
  require start.size < steps.size,
    lists_fitting(keys, web, steps[start.size], start, web.species_count)
  claim has_useful(keys, web, steps, start, 0, web.species_count)
}

proof fn seconds_follow(web: Web, steps: [Step], start: [Species], paired: [Species], at: Int) {
  require plan.is_well_formed(steps),
    plan.ends_in_pair(steps),
    start.size == steps.size - 2,
    0 <= at < paired.size
  require lists_fitting(paired, web, steps[start.size], start, web.species_count)
  claim fits(web, steps[start.size], start, paired[at])
  claim every key in paired[at + 1..] {
    fits(web, steps[start.size + 1], start + [paired[at]], key)
  }

  claim has_useful(paired[at + 1..], web, steps, start + [paired[at]], 0, web.species_count)
}

proof fn row_has_useful(search: Search, depth: Depth, of: Depth, side: Side, keys: [Species]) {
  spec web = search.web
  spec step = search.steps[depth]
  spec start = search.start(depth)

  require 1 <= depth < search.steps.size,
    search.is_inside(depth),
    step.sources == [:neighbors(of, side)],
    0 <= of < depth
  require is_ascending(keys), 0 <= search.low(depth) <= search.high(depth) <= web.species_count
  require every species: Species {
    keys.has(species)
      == (web.row(start[of], side).has(species)
        and search.low(depth) <= species < search.high(depth)
        and species >= search.lowest(depth))
  }

  claim has_useful(keys, web, search.steps, start, search.low(depth), search.high(depth))
  claim every species in keys { search.is_linked(depth, species) }
}

// A step has yet to try any species, and needs to try just these.
spec fn Search.is_before(self, depth: Depth, keys: [Species]) -> Bool {
  1 <= depth < @steps.size
    and @is_ready(depth)
    and @is_at(depth, @low(depth))
    and 0 <= @low(depth) <= @high(depth) <= @web.species_count
    and is_ascending(keys)
    and (every species in keys { @is_linked(depth, species) })
    and if @is_sound() {
      has_useful(keys, @web, @steps, @start(depth), @low(depth), @high(depth))
    }
}

// It has been through the keys before one.
spec fn Search.has_reached(self, before: Search, depth: Depth, keys: [Species], at: Int) -> Bool {
  @is_ready(depth) and @keeps(before, depth) and @is_at(depth, mark(keys, at, before.high(depth)))
}

proof fn key_is_next(search: Search, depth: Depth, keys: [Species], at: Int) {
  spec (web, steps, start) = (search.web, search.steps, search.start(depth))

  require search.is_before(depth, keys), 0 <= at < keys.size

  claim if search.is_sound() {
    ways_below(web, steps, start, mark(keys, at + 1, search.high(depth)))
      == ways_below(web, steps, start, keys[at] + 1)
  }

  if search.is_sound() {
    list_goes_on(web, steps, start, keys, search.low(depth), search.high(depth), at)
  }
}

// The next step joins a row that's already known with one of this step's species.
spec fn Search.fixed_row(self, depth: Depth, side: Side) -> [Species]? {
  if 0 <= depth < @steps.size - 1
      and @steps[depth + 1].sources
        is [:neighbors(owner, fixed_side), .., :neighbors(newest, its_side)]
      and newest == depth
      and its_side == side
      and 0 <= owner < min(depth, @bound.size) {
    @web.row(@bound[owner], fixed_side)
  } else {
    none
  }
}

spec fn Search.is_sieving_next(self, depth: Depth, side: Side) -> Bool {
  @fixed_row(depth, side) is not none
    and @steps[depth + 1].sources[0] is :neighbors(owner, _)
    and @sieves.get(depth + 1) is some(sieve)
    and sieve.is_ready_for(@bound[owner])
}

proof fn useful_has_common(search: Search, depth: Depth, side: Side, species: Species) {
  spec web = search.web
  spec steps = search.steps
  spec start = search.start(depth)

  require 1 <= depth < steps.size, search.is_inside(depth), search.is_sound()

  claim if search.fixed_row(depth, side) is some(fixed)
      and ways_with(web, steps, start, species) > 0 {
    matches.common_count(fixed, web.row(species, side)) >= steps[depth + 1].min_common
      and fixed.size >= steps[depth + 1].min_common
  }

  if search.fixed_row(depth, side) is some(fixed) and ways_with(web, steps, start, species) > 0 {
    (longer, sources) = (start + [species], steps[depth + 1].sources)
    matches.useful_start_passes(web, steps, longer)
    matches.pair_has_enough(web, steps[depth + 1], longer, sources[0], sources[0])
  }
}

// A species that leads to a match has a link back from the next step's, which is in the fixed row.
proof fn useful_is_backlinked(search: Search, depth: Depth, side: Side, species: Species) {
  spec web = search.web
  spec steps = search.steps
  spec start = search.start(depth)

  require 1 <= depth < steps.size, search.is_inside(depth), search.is_sound()

  claim if search.fixed_row(depth, side) is some(fixed)
      and ways_with(web, steps, start, species) > 0 {
    backlinks.leads_to(web, fixed, side.opposite(), start, species)
  }

  if search.fixed_row(depth, side) is some(fixed) and ways_with(web, steps, start, species) > 0 {
    (longer, sources) = (start + [species], steps[depth + 1].sources)
    next = matches.useful_next(web, steps, longer)
    prove matches.has_link(web, sources[0], longer, next)
    prove matches.has_link(web, sources[sources.size - 1], longer, next)

    // So `next` is in the fixed row and in this species', and that link is in its own row too.
    prove web.is_mirrored()
    prove web.row(next, side.opposite()).has(species)
  }
}

proof fn backlinked_are_useful(
  search: Search,
  depth: Depth,
  side: Side,
  keys: [Species],
  fixed: [Species],
  found: [Species],
) {
  spec web = search.web
  spec start = search.start(depth)
  spec low = search.low(depth)
  spec high = search.high(depth)

  require 1 <= depth < search.steps.size, search.is_inside(depth), search.is_sound()
  require search.fixed_row(depth, side) == fixed,
    has_useful(keys, web, search.steps, start, low, high)
  require is_ascending(found),
    every key: Species {
      found.has(key)
        == (keys.has(key) and backlinks.leads_to(web, fixed, side.opposite(), start, key))
    }

  claim has_useful(found, web, search.steps, start, low, high)

  prove every number in low..high {
    found.has(Species(number)) or ways_with(web, search.steps, start, number) == 0
  } by {
    useful_is_backlinked(search, depth, side, Species(number))
  }
}

proof fn fixed_row_is_short(search: Search, depth: Depth, side: Side, low: Int, high: Int) {
  require 1 <= depth < search.steps.size,
    search.is_inside(depth),
    search.is_at(depth, low),
    0 <= low <= high <= search.web.species_count
  require search.fixed_row(depth, side) is some(fixed)
    and fixed.size < search.steps[depth + 1].min_common
  claim search.is_at(depth, high)

  if search.is_sound() {
    prove every number in low..high {
      ways_with(search.web, search.steps, search.start(depth), number) == 0
    } by {
      useful_has_common(search, depth, side, Species(number))
    }
  }
}

proof fn sieve_says_no(search: Search, depth: Depth, side: Side, species: Species) {
  require 1 <= depth < search.steps.size - 1,
    search.is_inside(depth),
    search.is_at(depth, species),
    search.is_sieving_next(depth, side)

  spec sieve = search.sieves[depth + 1]

  require search.web.row(species, side).count(key => sieve.lets_through(key))
    < search.steps[depth + 1].min_common

  claim search.is_at(depth, species + 1)

  if search.is_sound() and search.fixed_row(depth, side) is some(fixed) {
    useful_has_common(search, depth, side, species)
  }
}

// From a species on, those that lead to a match are in the batch or have yet to be put in one.
spec fn has_met(
  meetings: Meetings,
  batch: [Species],
  web: Web,
  steps: [Step],
  start: [Species],
  from: Int,
  high: Int,
) -> Bool {
  start.size < steps.size
    and 0 <= from <= high <= web.species_count
    and is_ascending(batch)
    and (every key: Species {
      if batch.has(key) or meetings.has_found(key) {
        from <= key < high and is_linked(web, steps[start.size], start, key)
      }
    })
    and (every key: Species {
      if meetings.has_found(key) {
        every given in batch { given < key }
      }
    })
    and every number in from..high {
      batch.has(Species(number))
        or meetings.has_found(Species(number))
        or not shortcuts_are_safe(web, steps)
        or ways_with(web, steps, start, number) == 0
    }
}

spec fn Search.has_met(self, depth: Depth, batch: [Species], from: Int) -> Bool {
  0 <= depth < @meetings.size
    and has_met(@meetings[depth], batch, @web, @steps, @start(depth), from, @high(depth))
}

proof fn found_all_useful(search: Search, depth: Depth, of: Depth, route: Route) {
  spec web = search.web
  spec step = search.steps[depth]
  spec start = search.start(depth)
  spec low = search.low(depth)
  spec high = search.high(depth)

  require 1 <= depth < search.steps.size,
    search.is_inside(depth),
    step.sources == [:met_twice(of, route)]
  require 0 <= of < depth, 0 <= low <= high <= web.species_count
  require every key: Species {
    if search.meetings[depth].has_found(key) { max(search.lowest(depth), low) <= key < high }
  }

  require every key: Species {
    if max(search.lowest(depth), low) <= key < high
        and web.rows(route.second).times_met(web.row(start[of], route.first), key) >= 2 {
      search.meetings[depth].has_found(key)
    }
  }

  claim search.has_met(depth, [], low)

  prove every number in low..high {
    search.meetings[depth].has_found(Species(number))
      or not shortcuts_are_safe(web, search.steps)
      or ways_with(web, search.steps, start, number) == 0
  } by {
    matches.useful_species_passes(web, search.steps, start, Species(number))
  }
}

proof fn meets_next(search: Search, depth: Depth, batch: [Species], from: Int) {
  require 1 <= depth < search.steps.size, search.is_inside(depth), search.is_at(depth, from)
  require batch.size > 0, search.has_met(depth, batch, from)
  claim search.is_at(depth, batch[0])
    and search.is_linked(depth, batch[0])
    and search.has_met(depth, batch[1..], batch[0] + 1)

  if search.is_sound() {
    matches.pass_over(search.web, search.steps, search.start(depth), from, batch[0])
  }
}
