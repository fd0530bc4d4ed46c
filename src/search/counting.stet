// Counts the candidates of the last step, or of a last pair, without binding them.
part of search

inline fn matches_among(candidates: i128, is_pair: Bool) -> i128 {
  claim result == matches.ways_of(candidates, is_pair)

  if is_pair { (candidates * (candidates - 1)) >> 1 } else { candidates }
}

// Returns how many species a step could take. If one list has its candidates it needn't visit them,
// as all will do, apart from those that have another role or a link that's crossed out.
inline fn Search.count_candidates(edit self, depth: Depth, lowest: Species) -> Int {
  proved require @is_starting(depth, lowest) and @counted_from == depth
  claim @is_ready(depth) and @keeps(old self, depth) and @total == old @total
  claim if @is_sound() {
    result == fitting_below(@web, @steps[depth], @bound[..depth], @web.species_count)
  }

  spec start = @bound[..depth]
  is_sieved = @open(depth)
  proof if @is_sound() { candidates_fit(self, depth) }
  if @only_list(depth) is some(keys) {
    rest = leapfrog.keys_from(keys, lowest)
    proof if @is_sound() { one_list_counts(self, depth, rest) }
    free = rest.size - count_taken(rest, @steps[depth].distinct_from, @bound)
    if not @steps[depth].checks_absences() { return free }
    proof matches.species_differ(@web, @steps, start)
    return free - losses.count(@web, @steps[depth], @bound[..depth], rest)
  }

  var found = 0, untried = lowest
  proof if @is_sound() { matches.none_fit(@web, @steps[depth], start, 0, lowest) }
  loop {
    invariant @is_joining(depth, untried, is_sieved) and lowest <= untried <= @web.species_count
    invariant if @is_sound() { found == fitting_below(@web, @steps[depth], start, untried) }

    species = @next_common(depth, untried, is_sieved) else break
    proof if @is_sound() {
      matches.none_fit(@web, @steps[depth], start, untried, species)
    }

    is_fitting = @is_distinct(depth, species)
      and matches.meets_absences(@web, @steps[depth], @bound[..depth], species)
    found += Int(is_fitting)
    untried = species + 1
  }

  proof if @is_sound() {
    matches.none_fit(@web, @steps[depth], start, untried, @web.species_count)
  }

  found
}

// Returns the candidates of a step that was just opened, if it takes no join to find them.
inline fn Search.only_list(self, depth: Depth) -> [Species]? {
  proved require 1 <= depth < @steps.size and @is_ready(depth) and @is_joining(depth, 0, false)
  proved require depth > 1 or @part.share.count == 1
  claim if result is some(keys) {
    is_ascending(keys)
      and every species: Species { keys.has(species) == @is_candidate(depth, species) }
  }

  if @cursors[depth] is [keys] { return keys }
  [:neighbors(of, :predators), :neighbors(other, :prey)] = @steps[depth].sources else return none
  if of == other { @web.mutuals_of(@bound[of]) } else { none }
}

// Returns how many of some steps' species are among the keys.
inline fn count_taken(keys: [Species], depths: [Depth], bound: [Species]) -> Int {
  proved require is_ascending(keys)
  claim result == depths.count(depth => keys.has(bound.get(depth) else 0))

  var taken = 0
  for depth in depths { taken += Int(leapfrog.has(keys, bound[depth])) }
  taken
}
