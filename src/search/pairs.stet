// Lists the matches of a last pair of steps, which choose from the same species.
part of search

// How many candidates a list holds for a last pair of steps.
const most_paired = 1024

// Binds the last two steps from one join, and not from one for each species of the first. Returns
// false and does nothing if they have too many candidates to hold, which then have so many pairs
// that it hardly matters.
simd fn Search.bind_pair<E>(
  edit self,
  depth: Depth,
  lowest: Species,
  visit: fn([Species]) fails E,
) -> Bool {
  proved require @is_starting(depth, lowest) and @is_at(depth, 0) and @pair_from == depth
  claim if succeeds { @is_ready(depth) and @keeps(old self, depth) }
  claim if succeeds {
    if result { @is_done(depth) } else { @is_at(depth, 0) }
  }

  if not @find_paired(depth, lowest) { return false }
  spec start = @bound[..depth]
  proof fitting_are_useful(@web, @steps, start, @paired)
  proof list_begins(@web, @steps, start, @paired, 0, @web.species_count)
  for at in 0..@paired.size {
    invariant @bound.size == @steps.size and @bound[..depth] == start
    invariant @is_at(depth, mark(@paired, at, @web.species_count))

    proof list_goes_on(@web, @steps, start, @paired, 0, @web.species_count, at)
    @bind_seconds(depth, at, visit)
  }

  true
}

// Puts a step's candidates in `paired`, or returns false if there are too many.
inline fn Search.find_paired(edit self, depth: Depth, lowest: Species) -> Bool {
  proved require @is_starting(depth, lowest) and @pair_from == depth
  claim @is_ready(depth) and @keeps(old self, depth) and @total == old @total
  claim if result {
    lists_fitting(@paired, @web, @steps[depth], @bound[..depth], @web.species_count)
  }

  @paired.clear()
  var untried = lowest
  is_sieved = @open(depth)
  proof candidates_fit(self, depth)
  loop {
    invariant @is_joining(depth, untried, is_sieved) and untried >= lowest
    invariant lists_fitting(@paired, @web, @steps[depth], @bound[..depth], untried)

    proof candidates_fit(self, depth)
    species = @next_common(depth, untried, is_sieved) else return true
    if @paired.size == most_paired { return false }
    if @is_distinct(depth, species) { @paired.push(species) }
    untried = species + 1
  }
}

// Reports each pair whose first is `paired[at]`.
inline fn Search.bind_seconds<E>(edit self, depth: Depth, at: Int, visit: fn([Species]) fails E) {
  spec start = (old @bound)[..depth]
  proved require plan.is_well_formed(@steps)
    and plan.ends_in_pair(@steps)
    and depth == @steps.size - 2
  proved require @bound.size == @steps.size
    and is_partial_match(@web, @steps, start)
    and 0 <= at < @paired.size
  proved require lists_fitting(@paired, @web, @steps[depth], start, @web.species_count)
    and @is_at(depth, @paired[at])
  claim if succeeds {
    identical(self, Search { ..old self, bound: @bound, total: @total })
  }

  claim if succeeds {
    @bound.size == @steps.size and @bound[..depth] == start and @is_at(depth, @paired[at] + 1)
  }

  spec longer = start + [@paired[at]]
  spec seconds = @paired[at + 1..]
  proof seconds_follow(@web, @steps, start, @paired, at)
  proof matches.take_step(@web, @steps, start, @paired[at])
  proof matches.rank_of_longer(@web, @steps, start, @paired[at])
  @bound[depth] = @paired[at]
  for later in at + 1..@paired.size {
    invariant @is_at(depth + 1, mark(seconds, later - at - 1, @web.species_count))

    second = @paired[later]
    proof list_goes_on(@web, @steps, longer, seconds, 0, @web.species_count, later - at - 1)
    proof matches.take_step(@web, @steps, longer, second)
    @bound[depth + 1] = second
    @report(visit)
  }
}
