// Counts in a dense web, where a row is quicker to join as a bit for each species than as a list.
//
// It follows the same plan as search.stet, and binds one species at a time. A step's iterators
// leapfrog here too, but they seek and agree a block of species at a time.
part proofs/dense

import parallel
import ./bit_rows { Block, Counts, Members, block_size, count_common, is_set, no_species }
import ./matches {
  fits, fitting_below, is_partial_match, shortcuts_are_safe, ways, ways_below, ways_of, ways_with,
}
import ./parts { Share }
import ./plan { Depth, Plan, Source, Step }
import ./web { Side, Species, Web }

// The second step is divided into shares whose rows take about this much of a core's cache.
const blocks_per_share = 8192

// If the first step is pinned, only the shares can keep the threads busy.
const shares_after_pin = 64

// Hubs tend to be named early, so a part takes first species from all over, this far apart.
const stride = 128

// Returns whether enough of the possible links are there. At one in 128, the rows of bits take
// about four times the memory of the lists. At about one in 80, they become quicker in a large web.
pub fn suits(web: Web) -> Bool {
  fewest_each = if web.species_count <= 2000 {
    web.species_count / 128
  } else {
    web.species_count / 80
  }

  web.link_count() > 0 and fewest_each <= web.link_count() / web.species_count
}

// Returns how many blocks a row has.
pub fn width_of(web: Web) -> Size { web.species_count.ceil_div(block_size) }

type Matrix {
  web: read Web,
  steps: [Step],
  width: Size,
  // For each side, each species' row.
  rows: List<List<Block>>,
  // For each step, the species that pass the tests that don't depend on other steps.
  eligible: List<List<Block>>,
  cannibals: List<Block>,
}
  claim has_just(@cannibals, @web.cannibals)
  claim plan.is_well_formed(@steps) and @width == width_of(@web)
  claim @rows.size == 2 and every side: Side { has_rows(@rows[Int(side)], @web, side) }
  claim @eligible.size == @steps.size
    and every depth, row in @eligible { has_eligible(row, @web, @steps[depth]) }

// Each species' row of bits has just the species in its list.
spec fn has_rows(rows: [Block], web: Web, side: Side) -> Bool {
  opaque

  every species in 0..web.species_count {
    has_just(row_in(rows, species, width_of(web)), web.row(species, side))
  }
}

spec fn row_in(rows: [Block], species: Int, width: Int) -> [Block] {
  opaque

  start = species * width
  if 0 <= start <= start + width <= rows.size { rows[start..start + width] } else { [] }
}

spec fn has_just(row: [Block], keys: [Species]) -> Bool {
  opaque

  every species: Species { is_set(row, species) == keys.has(species) }
}

spec fn has_eligible(row: [Block], web: Web, step: Step) -> Bool {
  row.size == width_of(web)
    and every species: Species { is_set(row, species) == is_eligible(web, step, species) }
}

spec fn is_eligible(web: Web, step: Step, species: Species) -> Bool {
  matches.is_suitable(web, step, species) and matches.has_degrees(web, step, species)
}

fn Matrix.new(web: Web, plan: Plan) -> Matrix {
  claim identical(result.web, web) and identical(result.steps, plan.steps)

  var cannibals = List.filled(width_of(web), no_species)
  bit_rows.set_to(edit cannibals, web.cannibals)
  Matrix {
    web,
    steps: plan.steps,
    width: width_of(web),
    rows: [rows_for(web, :prey), rows_for(web, :predators)],
    eligible: plan.steps.map(step => eligible_for(web, step)),
    cannibals,
  }
}

fn rows_for(web: Web, side: Side) -> List<Block> {
  claim has_rows(result, web, side)

  width = width_of(web)
  var rows = List.filled(width * web.species_count, no_species)
  rows.parallel_chunks(width, (start, edit row) => {
    invariant every species in 0..start / width {
      has_just(rows[species * width..species * width + width], web.row(species, side))
    }

    bit_rows.set_to(edit row, web.neighbors_of(Species(start / width), side))
  })

  rows
}

fn eligible_for(web: Web, step: Step) -> List<Block> {
  claim has_eligible(result, web, step)

  everyone = List.filled_by(web.species_count, number => Species(number))
  candidates = matches.shortlist(web, step) else everyone[..]

  var row = List.filled(width_of(web), no_species)
  bit_rows.set_to(edit row, candidates.filter(species => matches.meets_degrees(web, step, species)))
  row
}

inline fn Matrix.row(self, species: Species, side: Side) -> [Block] {
  proved require species < @web.species_count
  claim has_just(result, @web.row(species, side))

  @rows[Int(side)].chunk(species, @width)
}

// Returns the number of occurrences of a pattern of two or more roles, using all cores.
pub fn count(web: Web, plan: Plan) -> i128 {
  require plan.steps.size >= 2, web.species_count > 0
  claim if shortcuts_are_safe(web, plan.steps) { result == ways(web, plan.steps, []) }

  matrix = Matrix.new(web, plan)
  counted_from = plan.counted_from()
  fewest_shares = if plan.steps[0].pin() is none { 2 } else { shares_after_pin }
  shares = if counted_from > 1 {
    max(matrix.rows[0].size / blocks_per_share, fewest_shares)
  } else {
    1
  }

  totals = parallel.filled_by(stride * shares, number => {
    count_part(matrix, counted_from, number % stride, Share {
      number: number / stride,
      count: shares,
    })
  })

  proof if shortcuts_are_safe(web, plan.steps) { parts_add_up(web, plan.steps, totals, shares) }
  totals.sum()
}

// Counts the matches whose first species is `lowest` or some strides above it, and whose second is
// in a share of the species.
fn count_part(matrix: Matrix, counted_from: Depth, lowest: Size, share: Share) -> i128 {
  require lowest < stride,
    0 <= share.number < share.count,
    counted_from > 1 or (counted_from == 1 and share.count == 1)
  require counted_from == matrix.steps.size - 1 or counted_from == matrix.steps.size - 2
  spec web = matrix.web
  spec steps = matrix.steps
  claim if shortcuts_are_safe(web, steps) and plan.can_count_from(steps, counted_from) {
    result == in_part(web, steps, lowest, share.number, share.count)
  }

  (species_count, width) = (matrix.web.species_count, matrix.width)
  seconds = share.span(species_count)
  var search = Search { matrix, counted_from, seconds, bound: List.filled(matrix.steps.size, 0) }
  var cursors = List.filled(matrix.steps.size * width, no_species), total: i128 = 0
  var first = lowest
  while first < species_count {
    invariant first >= 0 and first % stride == lowest
    invariant identical(search, Search { matrix, counted_from, seconds, bound: search.bound })
      and search.bound.size == steps.size
    invariant if search.is_sound() {
      total
        == strided(web, steps, lowest, seconds.1, first)
          - strided(web, steps, lowest, seconds.0, first)
    }

    proof first_step(web, steps, Species(first), seconds.0, seconds.1)
    if bit_rows.has(matrix.eligible[0], Species(first))
        and matches.meets_absences(matrix.web, matrix.steps[0], [], Species(first)) {
      search.bound[0] = Species(first)
      total += search.count_from(1, edit cursors[..width], edit cursors[width..])
    }

    proof strided_gap(web, steps, lowest, seconds.0, first + 1, first + stride)
    proof strided_gap(web, steps, lowest, seconds.1, first + 1, first + stride)
    first += stride
  }

  proof strided_gap(web, steps, lowest, seconds.0, species_count, first)
  proof strided_gap(web, steps, lowest, seconds.1, species_count, first)
  total
}

type Search {
  matrix: read Matrix,
  counted_from: Depth,
  // The range of species that the second step tries.
  seconds: (Int, Int),
  bound: List<Species>,
}

spec fn Search.is_sound(self) -> Bool {
  shortcuts_are_safe(@matrix.web, @matrix.steps)
    and plan.can_count_from(@matrix.steps, @counted_from)
}

// Returns the number of ways to bind the steps from `depth` on. It's lent a row for this step, and
// one for each of the later ones.
simd fn Search.count_from(
  edit self,
  depth: Depth,
  edit common: [Block],
  edit later: [Block],
) -> i128 {
  spec web = old @matrix.web
  spec steps = old @matrix.steps
  spec start = (old @bound)[..depth]
  spec low = if depth == 1 { old @seconds.0 } else { 0 }
  spec high = if depth == 1 { old @seconds.1 } else { web.species_count }
  proved require @bound.size == steps.size and 1 <= depth <= @counted_from < steps.size
  proved require common.size == @matrix.width and is_partial_match(web, steps, start)
  proved require 0 <= @seconds.0 <= @seconds.1 <= web.species_count
  proved require @counted_from > 1 or @seconds == (0, web.species_count)
  claim identical(self, Search { ..old self, bound: @bound })
    and @bound.size == steps.size
    and @bound[..depth] == start
  claim if @is_sound() {
    result == ways_below(web, steps, start, high) - ways_below(web, steps, start, low)
  }

  matrix = @matrix
  width = matrix.width
  @join(depth, depth, edit common)
  spec joined = common
  @cross_out(depth, edit common)
  proof joined_fit(web, steps, @bound, depth, joined, common)
  if depth == @counted_from {
    found = count_common(common, common)
    proof if @is_sound() { counted(web, steps, start, common, common) }
    return if depth + 1 == matrix.steps.size { i128(found) } else { i128(pairs_among(found)) }
  }

  if depth == 1 { bit_rows.keep_range(edit common, @seconds.0, @seconds.1) }

  if depth + 1 == @counted_from and @side_of_only_row(depth + 1, depth) is some(side) {
    edit fixed = later[..width]
    @join(depth + 1, depth, edit fixed)
    proof if @is_sound() {
      one_row_decides(matrix, @bound, depth, side, common, fixed, low, high)
    }

    rows = matrix.rows[Int(side)][..]
    is_pair = depth + 2 < matrix.steps.size
    proof if @is_sound() {
      rows_add_up(
        web,
        steps,
        start,
        common,
        fixed,
        rows,
        is_pair,
        low,
        high,
        block_size * common.size,
      )
    }

    return if is_pair {
      count_pairs(common, fixed, rows)
    } else {
      count_singles(common, fixed, rows)
    }
  }

  spec before = self
  var total: i128 = 0, members = Members.of(common)
  loop {
    invariant identical(self, Search { ..before, bound: @bound })
      and @bound.size == steps.size
      and @bound[..depth] == start
    invariant if @is_sound() {
      total
        == ways_below(web, steps, start, max(members.from, low))
          - ways_below(web, steps, start, low)
    }

    spec from = max(members.from, low)
    species = members.next() else {
      proof if @is_sound() {
        pass_over_unset(web, steps, start, common, low, high, from, high)
      }

      return total
    }

    proof if @is_sound() {
      pass_over_unset(web, steps, start, common, low, high, from, species)
    }

    proof matches.take_step(web, steps, start, species)
    @bound[depth] = species
    total += @count_from(depth + 1, edit later[..width], edit later[width..])
  }
}

// Returns how many of the `fixed` species are in each owner's row, added up.
inline fn count_singles(owners: [Block], fixed: [Block], rows: [Block]) -> i128 {
  proved require owners.size == fixed.size <= 1 << 23 and not is_set(owners, Species.max_value())
  claim result == in_rows(owners, fixed, rows, false, block_size * owners.size)

  var counts: Counts = no_species, members = Members.of(owners)
  loop {
    invariant bit_rows.total_of(counts) == in_rows(owners, fixed, rows, false, members.from)
    invariant bit_rows.total_of(counts) <= members.from << 32
      and members.from <= Species.max_value()

    spec from: Int = members.from
    owner = members.next() else return bit_rows.sum_of(counts)

    proof in_rows_gap(owners, fixed, rows, false, from, owner)
    row = rows.chunk(owner, fixed.size)
    prove row == row_in(rows, owner, fixed.size)
    bit_rows.add_common(edit counts, fixed, row)
  }
}

// Returns how many pairs of the `fixed` species are in each owner's row, added up.
inline fn count_pairs(owners: [Block], fixed: [Block], rows: [Block]) -> i128 {
  proved require fixed.size <= 1 << 23
  claim result == in_rows(owners, fixed, rows, true, block_size * owners.size)

  var total: i128 = 0, members = Members.of(owners)
  loop {
    invariant identical(members.row, owners)
      and total == in_rows(owners, fixed, rows, true, members.from)

    spec from: Int = members.from
    owner = members.next() else return total

    proof in_rows_gap(owners, fixed, rows, true, from, owner)
    row = rows.chunk(owner, fixed.size)
    prove row == row_in(rows, owner, fixed.size)
    total += pairs_among(count_common(fixed, row))
  }
}

inline fn pairs_among(count: u32) -> u64 {
  claim result == ways_of(count, is_pair: true)

  (u64(count) * count - count) / 2
}

// Returns a side if all that a step asks about an earlier one is to be in its row on that side.
inline fn Search.side_of_only_row(self, depth: Depth, earlier: Depth) -> Side? {
  claim if result is some(side) { asks_only_for_row(@matrix.steps[depth], earlier, side) }

  step = @matrix.steps[depth]
  (is_prey, is_predator) = (
    step.sources.has(:neighbors(earlier, :prey)),
    step.sources.has(:neighbors(earlier, :predators)),
  )
  if step.above == earlier or is_prey == is_predator or step.checks_absences() { return none }
  if is_prey { :prey } else { :predators }
}

// Sets `common` to the species that a step could take, going by the steps before `known`.
inline fn Search.join(self, depth: Depth, known: Depth, edit common: [Block]) {
  spec web = @matrix.web
  spec step = @matrix.steps[depth]
  proved require 0 <= known <= depth < @matrix.steps.size and @bound.size == @matrix.steps.size
  proved require common.size == @matrix.width
    and is_partial_match(web, @matrix.steps, @bound[..known])
  claim is_join(common, web, step, @bound, known)

  this = @matrix.steps[depth]

  // The first row leads the leapfrog, so the eligible species, which are many, come last.
  var rows = List<[Block]>()
  for at, source in this.sources {
    invariant every species: Species {
      bit_rows.is_in_all(rows, species)
        == in_known_rows(web, step.sources[..at], @bound, known, species)
    }

    if source is :neighbors(of, side) and of < known { rows.push(@matrix.row(@bound[of], side)) }
  }

  rows.push(@matrix.eligible[depth])
  bit_rows.set_to_common(edit common, rows)

  spec linked = common
  for at, earlier in this.distinct_from {
    invariant every species: Species {
      is_set(common, species)
        == (is_set(linked, species) and every other in step.distinct_from[..at] {
          0 <= other < @bound.size and @bound[other] != species
        })
    }

    bit_rows.remove(edit common, @bound[earlier])
  }

  if this.above is some(lower) {
    bit_rows.keep_range(edit common, Int(@bound[lower]) + 1, block_size * common.size)
  }
}

// Takes the species that have a link that's crossed out from a step's join.
inline fn Search.cross_out(self, depth: Depth, edit common: [Block]) {
  spec web = @matrix.web
  spec start = @bound[..depth]
  proved require 0 <= depth < @matrix.steps.size and @bound.size == @matrix.steps.size
  proved require is_partial_match(web, @matrix.steps, start)
  claim every species: Species {
    is_set(common, species)
      == (is_set(old common, species)
        and matches.has_absences(web, @matrix.steps[depth], start, species))
  }

  step = @matrix.steps[depth]
  spec joined = common
  for at, exclusion in step.excluded {
    invariant every species: Species {
      is_set(common, species)
        == (is_set(joined, species)
          and matches.is_in_none(web, step.excluded[..at], start, species))
    }

    row = match exclusion {
      :neighbors(of, side) => @matrix.row(@bound[..depth][of], side)
      :cannibals => @matrix.cannibals[..]
    }

    bit_rows.remove_all(edit common, row)
  }

  recheck = step.recheck else return
  candidates = copy common[..]
  var members = Members.of(candidates)
  while members.next() is some(species) {
    invariant every other: Species {
      is_set(common, other)
        == (is_set(candidates, other)
          and (other >= members.from or matches.passes_recheck(web, recheck, start, other)))
    }

    if not matches.meets_recheck(@matrix.web, recheck, @bound[..depth], species) {
      bit_rows.remove(edit common, species)
    }
  }
}

// A join has the species that are in all of its step's rows.
spec fn is_join(row: [Block], web: Web, step: Step, bound: [Species], known: Depth) -> Bool {
  row.size == width_of(web) and every species: Species {
    is_set(row, species)
      == (is_eligible(web, step, species)
        and in_known_rows(web, step.sources, bound, known, species)
        and (every other in step.distinct_from {
          0 <= other < bound.size and bound[other] != species
        })
        and species >= matches.lowest_for(step, bound))
  }
}

spec fn in_known_rows(
  web: Web,
  sources: [Source],
  bound: [Species],
  known: Depth,
  species: Species,
) -> Bool {
  every source in sources {
    if source is :neighbors(of, _) and of < known { matches.has_link(web, source, bound, species) }
  }
}
