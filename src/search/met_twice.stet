// Binds the far end of a loop, such as a diamond's, before its go-betweens.
part of search

// Binds a step to each species that a route leads to in two or more ways.
inline fn Search.bind_met_twice<E>(
  edit self,
  depth: Depth,
  of: Depth,
  route: Route,
  lowest: Species,
  visit: fn([Species]) fails E,
) {
  proved require @is_starting(depth, lowest) and @is_at(depth, @low(depth))
  proved require @steps[depth].sources == [:met_twice(of, route)]
  claim if succeeds {
    @is_ready(depth) and @keeps(old self, depth) and @is_done(depth)
  }

  spec before = self
  spec var reached = @low(depth)
  @find_met_twice(depth, of, route, lowest)
  joined = @web.rows(route.second.opposite())
  loop {
    invariant @is_inside(depth) and @keeps(before, depth) and @is_at(depth, reached)

    if not @next_batch(depth, proof_only(reached)) { break }
    prefetch.begin_long_rows(joined, @meetings[depth].batch)
    spec given = @meetings[depth]
    for at in 0..@meetings[depth].batch.size {
      invariant @is_inside(depth) and @keeps(before, depth) and @is_at(depth, reached)
      invariant identical(@meetings[depth], given) and @has_met(depth, given.batch[at..], reached)

      batch = @meetings[depth].batch[..]
      prefetch.long_row_ahead(joined, batch, at)
      met = batch[at]
      proof meets_next(self, depth, given.batch[at..], reached)
      @try_species(depth, met, visit)
      spec reached = Int(met) + 1
    }
  }
}

inline fn Search.find_met_twice(edit self, depth: Depth, of: Depth, route: Route, lowest: Species) {
  proved require @is_starting(depth, lowest) and @steps[depth].sources == [:met_twice(of, route)]
  claim @is_inside(depth) and @keeps(old self, depth) and @total == old @total
  claim @meetings[depth].is_giving() and @has_met(depth, [], @low(depth))

  web = @web
  (keys, rows) = (web.rows(route.first).neighbors[..], web.rows(route.second))
  (start, end) = web.rows(route.first).span(@bound[of])
  var from = lowest, to = Species.max_value()
  if depth == 1 and @part.share.count > 1 {
    piece = @part.share.species_in(web)
    (from, to) = (max(lowest, Species(piece.0)), Species(piece.1))
  }

  prove from == max(lowest, @low(depth))
    and min(to, web.species_count) == @high(depth) >= @low(depth) >= 0
  coming = prefetch.begin(edit @fetched, depth, rows, keys, start, end)
  @meetings[depth].find(rows, keys[start..end], from, to, at => {
    prefetch.row_end_ahead(rows, coming, start + at)
  })

  proof step_is_well_formed(@steps, depth)
  proof found_all_useful(self, depth, of, route)
}

// Once there's no batch left, the step is done.
inline fn Search.next_batch(edit self, depth: Depth, reached: ProofOnly<Int>) -> Bool {
  proved require 1 <= depth < @steps.size and @is_inside(depth) and @is_at(depth, reached)
  proved require @meetings[depth].is_giving() and @has_met(depth, [], reached)
  claim @is_inside(depth) and @keeps(old self, depth) and @is_at(depth, reached)
  claim if result {
    @meetings[depth].is_giving() and @has_met(depth, @meetings[depth].batch, reached)
  }

  claim if not result { @is_ready(depth) and @is_done(depth) }

  @meetings[depth].next_batch()
}
