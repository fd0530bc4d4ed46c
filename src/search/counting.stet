// Counts the candidates of the last step, or of a last pair, without binding them.
part of search

inline fn matches_among(candidates: i128, is_pair: Bool) -> i128 {
  claim result == matches.ways_of(candidates, is_pair)

  if is_pair { (candidates * (candidates - 1)) >> 1 } else { candidates }
}

// Returns how many species a step could take.
inline fn Search.count_candidates(edit self, depth: Depth, lowest: Species) -> Int {
  proved require @is_starting(depth, lowest) and @counted_from == depth
  claim @is_ready(depth) and @keeps(old self, depth) and @total == old @total
  claim @is_count_of(depth, result)

  is_sieved = @open(depth)
  if (@only_list(depth) else @mutual_partners(depth)) is some(keys) {
    @count_in_list(depth, lowest, keys)
  } else {
    @count_in_join(depth, lowest, is_sieved)
  }
}

// Returns the candidates of a step that was just opened, if it has just one list.
inline fn Search.only_list(self, depth: Depth) -> [Species]? {
  proved require @is_counting(depth, false)
  claim if result is some(keys) { @lists_candidates(depth, keys) }

  if @cursors[depth] is [keys] { keys } else { none }
}

// Returns a step's candidates if it joins just a junction's two rows, as the web has done that.
inline fn Search.mutual_partners(self, depth: Depth) -> [Species]? {
  proved require @is_counting(depth, false)
  claim if result is some(keys) { @lists_candidates(depth, keys) }

  [:neighbors(of, :predators), :neighbors(other, :prey)] = @steps[depth].sources else return none
  if of == other { @web.mutuals_of(@bound[of]) } else { none }
}

// It needn't visit a list's candidates. All will do, apart from those that have another role or a
// link that's crossed out.
inline fn Search.count_in_list(self, depth: Depth, lowest: Species, keys: [Species]) -> Int {
  proved require @is_counting(depth, false) and @is_starting(depth, lowest)
  proved require @lists_candidates(depth, keys)
  claim @is_count_of(depth, result)

  step = @steps[depth]
  rest = leapfrog.keys_from(keys, lowest)
  proof if @is_sound() { one_list_counts(self, depth, rest) }
  free = rest.size - count_taken(rest, step.distinct_from, @bound)
  if not step.checks_absences() { return free }
  proof matches.species_differ(@web, @steps, @bound[..depth])
  free - losses.count(@web, step, @bound[..depth], rest)
}

inline fn Search.count_in_join(edit self, depth: Depth, lowest: Species, is_sieved: Bool) -> Int {
  proved require @is_counting(depth, is_sieved) and @is_starting(depth, lowest)
  claim @is_ready(depth) and @keeps(old self, depth) and @total == old @total
  claim @is_count_of(depth, result)

  spec start = @bound[..depth]
  proof if @is_sound() { candidates_fit(self, depth) }
  var found = 0, untried = lowest
  loop {
    invariant @is_joining(depth, untried, is_sieved) and lowest <= untried <= @web.species_count
    invariant if @is_sound() { found == fitting_below(@web, @steps[depth], start, untried) }

    species = @next_common(depth, untried, is_sieved) else break
    proof if @is_sound() {
      matches.none_fit(@web, @steps[depth], start, untried, species)
    }

    is_fitting = @is_distinct(depth, species)
      and matches.meets_absences(@web, @steps[depth], @bound[..depth], species)
    found += Int(is_fitting)
    untried = species + 1
  }

  proof if @is_sound() {
    matches.none_fit(@web, @steps[depth], start, untried, @web.species_count)
  }

  found
}

// Returns how many of some steps' species are among the keys.
inline fn count_taken(keys: [Species], depths: [Depth], bound: [Species]) -> Int {
  proved require is_ascending(keys)
  claim result == depths.count(depth => keys.has(bound.get(depth) else 0))

  var taken = 0
  for depth in depths { taken += Int(leapfrog.has(keys, bound[depth])) }
  taken
}
