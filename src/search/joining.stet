// Joins a step's lists by leapfrog, with a cursor in each.
part of search

// A sieve reads a whole list, and a leapfrog doesn't. So it's used only on a list that's at most
// this many times as long as each of the others in its join.
const sieve_ratio = 16

// Binds a step to each species that all of its lists have.
inline fn Search.bind_from_join<E>(
  edit self,
  depth: Depth,
  lowest: Species,
  visit: fn([Species]) fails E,
) {
  proved require @is_starting(depth, lowest) and @is_at(depth, @low(depth))
  claim if succeeds {
    @is_ready(depth) and @keeps(old self, depth) and @is_done(depth)
  }

  spec before = self
  spec var from = @low(depth)
  var untried = lowest
  is_sieved = @open(depth)
  proof share_is_a_range(before, depth)
  loop {
    invariant @is_ready(depth) and @keeps(before, depth) and @is_at(depth, from)
    invariant @is_joining(depth, untried, is_sieved) and @low(depth) <= from <= @high(depth)
    invariant (untried == lowest and from == @low(depth)) or (untried == from and untried > lowest)

    species = @next_common(depth, untried, is_sieved) else break
    proof pass_over_unjoined(self, depth, from, species)
    proof candidate_is_linked(self, depth, species)
    @try_species(depth, species, visit)
    untried = species + 1
    spec from = Int(untried)
  }

  proof pass_over_unjoined(self, depth, from, @high(depth))
}

// Puts a step's cursors at the start of the lists that the earlier steps' species choose. Returns
// whether to sieve the second list's keys by the first.
inline fn Search.open(edit self, depth: Depth) -> Bool {
  proved require 1 <= depth < @steps.size and @is_ready(depth)
  claim @is_ready(depth) and @keeps(old self, depth) and @is_joining(depth, 0, result)
  claim @total == old @total and @paired == old @paired

  spec before = self
  step = @steps[depth]
  point_at_lists(edit @cursors[depth], @web, @species_with, step.sources, @bound)
  first = @cursors[depth][0]
  spec whole = @cursors[depth]
  if depth == 1 {
    (from, to) = @part.share.span(first.size)
    @cursors[1][0] = first[from..to]
  }

  proof lists_are_opened(before, depth, whole, @cursors[depth])
  [:neighbors(of, _), :neighbors(_, _), ..] = step.sources else return false
  @offer(depth, of, first, 1, proof_only(depth))
  second = @cursors[depth][1]
  @sieves[depth].is_ready
    and second.size <= sieve_ratio * first.size
    and @cursors[depth][2..].all(keys => second.size <= sieve_ratio * keys.size)
}

// Offers a step's sieve its first source, which is the row of an earlier step's species.
inline fn Search.offer(
  edit self,
  depth: Depth,
  of: Depth,
  row: [Species],
  joins: Int,
  known: ProofOnly<Depth>,
) {
  proved require @is_ready(known) and 0 <= of < known <= depth < @steps.size
  proved require @steps[depth].sources.first() is some(:neighbors(owner, side))
    and owner == of
    and row == @web.row(@bound[of], side)
  claim identical(self, Search { ..old self, sieves: @sieves })
    and @is_ready(known)
    and @keeps(old self, known)
  claim if @sieves[depth].is_ready {
    @sieves[depth].is_ready_for(@bound[of]) and @sieves[depth].lets_all_through(row)
  }

  @sieves[depth].offer(@bound[of], row, joins)
}

inline fn point_at_lists(
  edit cursors: [Cursor],
  web: Web,
  species_with: [List<Species>],
  sources: [Source],
  bound: [Species],
) {
  from web, species_with, sources
  proved require cursors.size == sources.size
  claim are_lists(cursors, web, species_with, sources, bound)

  for at, source in sources { cursors[at] = keys_of(web, species_with, source, bound) }
}

inline fn keys_of(
  web: Web,
  species_with: [List<Species>],
  source: Source,
  bound: [Species],
) -> Cursor {
  from web, species_with, source
  claim source is not :met_twice(_, _) and result == list_of(web, species_with, source, bound)

  match source {
    :neighbors(depth, side) => web.neighbors_of(bound[depth], side)
    :species_with(side) => species_with[Int(side)]
    :cannibals => web.cannibals
    :pin(keys) => if keys[0] < web.species_count { keys[..] } else { keys[..0] }
    :met_twice(_, _) => panic("such a step has no other source, and isn't among the last two")
  }
}

// Returns the lowest species from `lowest` on that's in all of a step's lists.
inline fn Search.next_common(
  edit self,
  depth: Depth,
  lowest: Species,
  is_sieved: Bool,
) -> Species? {
  proved require 1 <= depth < @steps.size
    and @is_ready(depth)
    and @is_joining(depth, lowest, is_sieved)
  claim identical(self, Search { ..old self, cursors: @cursors })
    and @is_ready(depth)
    and @keeps(old self, depth)
  claim if result is some(found) {
    found >= lowest and @is_candidate(depth, found) and @is_joining(depth, found, is_sieved)
  }

  claim every key: Species {
    if key >= lowest and @is_candidate(depth, key) { result is some(found) and found <= key }
  }

  @sieves[depth].next_common(edit @cursors[depth], lowest, is_sieved)
}
