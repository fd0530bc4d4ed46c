// Leapfrog triejoin: binds one species at a time, and backs up when a step's join runs out.
import parallel
import ./leapfrog { Cursor }
import ./plan { Depth, Plan, Source, Step }
import ./web { Side, Species, Web }

// A count is split into many more parts than there are threads, since their times vary widely.
const wanted_parts = 4096

// One of `count` equal pieces of a list.
data Share { number: Int = 0, count: Int = 1 }

// The matches whose first species is in `firsts`, and whose second is in a share of its step's
// first source. Only a hub is shared, as it may have most of the work by itself.
data Part { firsts: Cursor, share: Share = Share {} }

// All that a search holds. Its size depends only on the plan.
type Search {
  web: read Web,
  steps: [Step],
  // For each step, a cursor for each source.
  cursors: List<List<Cursor>>,
  // For each step, the lowest species that it has yet to try.
  untried: List<Species>,
  // For each step down to the current one, its species.
  bound: List<Species>,
  // The piece of the second step's first source that's searched.
  share: Share = Share {},
}

// Calls `visit` with each occurrence's species, in the order of the sketch's roles.
pub fn each_match<E>(web: Web, plan: Plan, visit: fn([Species]) fails E) {
  var search = Search.new(web, plan), by_role = List.filled(plan.steps.size, Species(0))
  var depth = 0
  while search.next_binding(edit depth, plan.steps.size - 1) {
    for at, step in plan.steps { by_role[step.role] = search.bound[at] }
    visit(by_role)
  }
}

// Returns the number of occurrences, using all cores. A loose pattern can have more than 2^63.
pub fn count(web: Web, plan: Plan) -> i128 {
  var whole = Search.new(web, plan)
  if plan.steps.size == 1 { return whole.count_last_step() }
  parallel.map(split(web, whole.cursors[0][0]), part => count_part(web, plan, part)).sum()
}

// Divides the first step's candidates into parts that have about as many links each.
fn split(web: Web, candidates: Cursor) -> List<Part> {
  from candidates

  links_per_part = max((2 * web.link_count()).ceil_div(wanted_parts), 1)
  var parts = List<Part>(), start = 0, links = 0
  for at, species in candidates {
    degree = Side.all.sum(side => web.neighbors_of(species, side).size)
    links += degree
    if degree > links_per_part {
      parts.push(Part { firsts: candidates[start..at] })
      shares = degree.ceil_div(links_per_part)
      for number in 0..shares {
        parts.push(Part { firsts: candidates[at..at + 1], share: Share { number, count: shares } })
      }
    } else if links >= links_per_part {
      parts.push(Part { firsts: candidates[start..at + 1] })
    } else {
      continue
    }

    start = at + 1
    links = 0
  }

  parts.push(Part { firsts: candidates[start..] })
  parts
}

fn Share.piece_of(self, keys: Cursor) -> Cursor {
  from keys

  keys[keys.size * @number / @count..keys.size * (@number + 1) / @count]
}

fn count_part(web: Web, plan: Plan, part: Part) -> i128 {
  var search = Search.new(web, plan)
  search.cursors[0][0] = part.firsts
  search.share = part.share

  last = plan.steps.size - 1
  var total: i128 = 0, depth = 0
  while search.next_binding(edit depth, last - 1) {
    search.open(last)
    total += search.count_last_step()
  }

  total
}

// Returns how many species the last step could take. With one source it needn't visit them, as all
// of that list's will do, apart from those that have another role.
inline fn Search.count_last_step(edit self) -> Int {
  last = @steps.size - 1
  if @cursors[last] is [keys] {
    rest = keys[leapfrog.seek(keys, @untried[last])..]
    return rest.size
      - @steps[last].distinct_from.count(earlier => leapfrog.has(rest, @bound[earlier]))
  }

  var found = 0
  while @advance(last) { found += 1 }
  found
}

fn Search.new(web: Web, plan: Plan) -> Search {
  var search = Search {
    web,
    steps: plan.steps,
    cursors: plan.steps.map(step => List<Cursor>.filled(step.sources.size, web.cannibals[..0])),
    untried: List.filled(plan.steps.size, 0),
    bound: List.filled(plan.steps.size, 0),
  }

  search.open(0)
  search
}

// Goes on from `depth` to the next way of binding every step down to `last`, and returns false if
// there is none.
inline fn Search.next_binding(edit self, edit depth: Depth, last: Depth) -> Bool {
  loop {
    if @advance(depth) {
      @look_ahead(depth)
      if depth == last { return true }

      depth += 1
      @open(depth)
    } else {
      if depth == 0 { return false }
      depth -= 1
    }
  }
}

// A search mostly waits for memory, so this fetches the rows of the species that a step may take
// next.
inline fn Search.look_ahead(self, depth: Depth) {
  coming = @cursors[depth][0]
  if coming.get(2) is some(species) { @web.prefetch_neighbors(species) }
  if coming.get(4) is some(species) { @web.prefetch_bounds(species) }
}

// Puts a step's cursors at the start of the lists that the earlier steps' species choose.
inline fn Search.open(edit self, depth: Depth) {
  step = @steps[depth]
  for at, source in step.sources { @cursors[depth][at] = keys_of(@web, source, @bound) }
  if depth == 1 and @share.count > 1 { @cursors[1][0] = @share.piece_of(@cursors[1][0]) }
  if not step.min_degrees.is_empty() {
    for species in @cursors[depth][0].first_items(4) { @web.prefetch_bounds(species) }
  }

  @untried[depth] = if step.above is some(lower) { @bound[lower] + 1 } else { 0 }
}

inline fn keys_of(web: Web, source: Source, bound: [Species]) -> Cursor {
  from web

  match source {
    :neighbors(depth, side) => web.neighbors_of(bound[depth], side)
    :species_with(side) => web.species_with(side)
    :cannibals => web.cannibals
  }
}

// Binds a step to its next species, and returns false if there is none.
inline fn Search.advance(edit self, depth: Depth) -> Bool {
  while leapfrog.next_common(edit @cursors[depth], @untried[depth]) is some(species) {
    @untried[depth] = species + 1
    if @admits(@steps[depth], species) {
      @bound[depth] = species
      return true
    }
  }

  false
}

inline fn Search.admits(self, step: Step, species: Species) -> Bool {
  step.distinct_from.all(earlier => @bound[earlier] != species)
    and step.min_degrees.all(((side, fewest)) => @web.neighbors_of(species, side).size >= fewest)
}
