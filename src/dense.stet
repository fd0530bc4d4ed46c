// Counts in a dense web, where a row is quicker to join as a bit for each species than as a list.
//
// It follows the same plan as search.stet, and binds one species at a time. But a seek in such a
// row takes no search, so a step's iterators move together, a block of species at a time, and agree
// where all of them have a bit.
import masks
import parallel
import ./parts { Share }
import ./plan { Depth, Plan, Step }
import ./web { Side, Species, Web }

const lanes = 8

// A bit for each of 512 species.
type Block = [u64; lanes]

const no_species: Block = [0; lanes]

// The second step is divided into shares whose rows take about this much of a core's cache.
const blocks_per_share = 8192

// Returns whether at least one in 128 of the possible links is there. The rows of bits then take
// at most about four times the memory of the lists.
pub fn suits(web: Web) -> Bool {
  web.link_count() > 0 and web.species_count / 128 <= web.link_count() / web.species_count
}

// Returns how many blocks a row has.
pub fn width_of(web: Web) -> Size { web.species_count.ceil_div(64 * lanes) }

type Matrix {
  width: Size,
  // For each side, each species' row.
  rows: List<List<Block>>,
  // For each step, the species that pass the tests that don't depend on other steps.
  eligible: List<List<Block>>,
}

fn Matrix.new(web: Web, plan: Plan) -> Matrix {
  width = width_of(web)
  Matrix {
    width,
    rows: Side.all.map(side => {
      var rows = List.filled(width * web.species_count, no_species)
      rows.parallel_chunks(width, (start, edit row) => {
        for species in web.neighbors_of(Species(start / width), side) { add(edit row, species) }
      })

      rows
    }),
    eligible: plan.steps.map(step => eligible_for(web, step)),
  }
}

fn eligible_for(web: Web, step: Step) -> List<Block> {
  var row = List.filled(width_of(web), no_species)
  everyone = List.filled_by(web.species_count, number => Species(number))
  for species in if step.sources.has(:cannibals) { web.cannibals[..] } else { everyone[..] } {
    if step.min_degrees.all(((side, fewest)) => web.rows(side).degree(species) >= fewest) {
      add(edit row, species)
    }
  }

  row
}

inline fn Matrix.row(self, species: Species, side: Side) -> [Block] {
  @rows[Int(side)].chunk(species, @width)
}

// Returns the number of occurrences of a pattern of two or more roles, using all cores.
pub fn count(web: Web, plan: Plan) -> i128 {
  require plan.steps.size >= 2, web.species_count > 0

  matrix = Matrix.new(web, plan)
  counted_from = plan.counted_from()
  shares = if counted_from > 1 { max(matrix.rows[0].size / blocks_per_share, 2) } else { 1 }

  // Hubs tend to be named early, so a part takes first species from all over.
  stride = min(web.species_count, 128)
  totals = parallel.filled_by(stride * shares, number => {
    var search = Search {
      matrix,
      steps: plan.steps,
      counted_from,
      seconds: Share { number: number / stride, count: shares }.span(web.species_count),
      bound: List.filled(plan.steps.size, 0),
    }

    var cursors = List.filled(plan.steps.size * matrix.width, no_species), total: i128 = 0
    for first in number % stride..web.species_count by stride {
      if not has(matrix.eligible[0], Species(first)) { continue }
      search.bound[0] = Species(first)
      total += search.count_from(1, edit cursors)
    }

    total
  })

  totals.sum()
}

type Search {
  matrix: read Matrix,
  steps: [Step],
  counted_from: Depth,
  // The range of species that the second step tries.
  seconds: (Int, Int),
  bound: List<Species>,
}

// Returns the number of ways to bind the steps from `depth` on. `cursors` has a row for each.
simd fn Search.count_from(edit self, depth: Depth, edit cursors: [Block]) -> i128 {
  matrix = @matrix
  cursors.edit_split(matrix.width, (edit common, edit later) => {
    @join(depth, depth, edit common)
    if depth == @counted_from {
      found = count_common(common, common)
      return if depth + 1 == @steps.size { i128(found) } else { i128(pairs_among(found)) }
    }

    if depth == 1 { keep_range(edit common, @seconds.0, @seconds.1) }

    var total: i128 = 0
    if depth + 1 == @counted_from and @only_tie(depth + 1, depth) is some(side) {
      edit fixed = later[..matrix.width]
      @join(depth + 1, depth, edit fixed)
      rows = matrix.rows[Int(side)][..]
      total = if depth + 2 == @steps.size {
        count_singles(common, fixed, rows)
      } else {
        count_pairs(common, fixed, rows)
      }
    } else {
      each_species(common, species => {
        @bound[depth] = species
        total += @count_from(depth + 1, edit later)
      })
    }

    total
  })
}

// Returns how many of the `fixed` species are in each owner's row, added up.
inline fn count_singles(owners: [Block], fixed: [Block], rows: [Block]) -> i128 {
  var counts = no_species
  each_species(owners, owner => add_common(edit counts, fixed, rows.chunk(owner, fixed.size)))
  sum_of(counts)
}

// Returns how many pairs of the `fixed` species are in each owner's row, added up.
inline fn count_pairs(owners: [Block], fixed: [Block], rows: [Block]) -> i128 {
  var total: i128 = 0
  each_species(owners, owner => {
    total += pairs_among(count_common(fixed, rows.chunk(owner, fixed.size)))
  })

  total
}

inline fn pairs_among(count: u32) -> u64 { (u64(count) * count - count) / 2 }

// Returns a side if all that a step asks about an earlier one is to be in its row on that side.
inline fn Search.only_tie(self, depth: Depth, earlier: Depth) -> Side? {
  step = @steps[depth]
  (is_prey, is_predator) = (
    step.sources.has(:neighbors(earlier, :prey)),
    step.sources.has(:neighbors(earlier, :predators)),
  )
  if step.above == earlier or is_prey == is_predator { return none }
  if is_prey { :prey } else { :predators }
}

// Sets `common` to the species that a step could take, going by the steps before `known`.
inline fn Search.join(self, depth: Depth, known: Depth, edit common: [Block]) {
  step = @steps[depth]
  for at, block in @matrix.eligible[depth] { common[at] = block }
  for source in step.sources {
    if source is :neighbors(of, side) and of < known {
      for at, block in @matrix.row(@bound[of], side) {
        for lane in 0..lanes { common[at][lane] &= block[lane] }
      }
    }
  }

  for earlier in step.distinct_from { remove(edit common, @bound[earlier]) }
  if step.above is some(lower) { remove_below(edit common, Int(@bound[lower]) + 1) }
}

inline fn count_common(first: [Block], second: [Block]) -> u32 {
  var counts = no_species
  add_common(edit counts, first, second)
  u32(sum_of(counts))
}

// Adds to each lane's count. Neither they nor their sum can wrap, as they count at most one bit for
// each pair of species.
inline fn add_common(edit counts: Block, first: [Block], second: [Block]) {
  require first.size == second.size

  for at in 0..first.size {
    (ours, theirs) = (first[at], second[at])
    for lane in 0..lanes {
      counts[lane] = counts[lane] +% u64((ours[lane] & theirs[lane]).count_ones())
    }
  }
}

inline fn sum_of(counts: Block) -> u64 {
  var total: u64 = 0
  for lane in 0..lanes { total = total +% counts[lane] }
  total
}

inline fn each_species(row: [Block], visit: fn(Species)) {
  for at, block in row {
    var occupied: u32 = 0
    for lane in 0..lanes { occupied |= u32(block[lane] != 0) << lane }
    while occupied != 0 {
      lane = occupied.trailing_zeros()
      occupied &= occupied - 1
      var word = block[lane]
      while word != 0 {
        visit(Species(64 * (lanes * at + lane) + masks.first_set_bit(word)))
        word = masks.clear_first_set_bit(word)
      }
    }
  }
}

inline fn word_at(row: [Block], number: Size) -> edit u64 { row[number / lanes][number % lanes] }

inline fn bit_of(species: Species) -> u64 { u64(1) << (species % 64) }

inline fn has(row: [Block], species: Species) -> Bool {
  word_at(row, species / 64) & bit_of(species) != 0
}

inline fn add(edit row: [Block], species: Species) {
  word_at(edit row, species / 64) |= bit_of(species)
}

inline fn remove(edit row: [Block], species: Species) {
  word_at(edit row, species / 64) &= ~bit_of(species)
}

inline fn remove_below(edit row: [Block], lowest: Size) {
  keep_range(edit row, lowest, 64 * lanes * row.size)
}

inline fn keep_range(edit row: [Block], first: Size, end: Size) {
  for at in 0..row.size {
    for lane in 0..lanes {
      start = 64 * (lanes * at + lane)
      row[at][lane] &= bits_from(first - start) & ~bits_from(end - start)
    }
  }
}

inline fn bits_from(lowest: Int) -> u64 {
  if lowest >= 64 { 0 } else { u64.max_value() <<% max(lowest, 0) }
}
