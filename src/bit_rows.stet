// Sets of species with a bit for each, which are the rows of a dense web, and the leapfrog that
// joins them. Its keys are the numbers of the blocks in which a row has any species.
import masks
import ./web { Species }

const lanes = 8

// A bit for each of 512 species.
pub type Block = [u64; lanes]

pub const block_size = 64 * lanes

pub const no_species: Block = [0; lanes]

// A count for each lane. They're added up just once, at the end.
pub type Counts = [u64; lanes]

pub spec fn is_set(row: [Block], species: Int) -> Bool {
  opaque

  0 <= species < block_size * row.size
    and has_bit(row[species / block_size][species / 64 % lanes], species % 64)
}

pub spec fn is_in_all(rows: [[Block]], species: Int) -> Bool {
  every row in rows { is_set(row, species) }
}

// The number of species below a limit that are in both rows.
pub spec fn common_below(first: [Block], second: [Block], limit: Int) -> Int {
  opaque

  claim 0 <= result <= max(limit, 0)

  if limit <= 0 { return 0 }
  common_below(first, second, limit - 1)
    + Int(is_set(first, limit - 1) and is_set(second, limit - 1))
}

pub spec fn common(first: [Block], second: [Block]) -> Int {
  common_below(first, second, block_size * first.size)
}

pub spec fn total_of(counts: Counts) -> Int {
  Int(counts[0]) + counts[1] + counts[2] + counts[3] + counts[4] + counts[5] + counts[6] + counts[7]
}

inline fn word_at(row: [Block], number: Size) -> edit u64 { row[number / lanes][number % lanes] }

inline fn bit_of(species: Species) -> u64 {
  claim every bit in 0..64 { has_bit(result, bit) == (bit == species % 64) }

  u64(1) << (species % 64)
}

pub inline fn has(row: [Block], species: Species) -> Bool {
  claim result == is_set(row, species)

  word_at(row, species / 64) & bit_of(species) != 0
}

inline fn add(edit row: [Block], species: Species) {
  claim every other: Int {
    is_set(row, other) == (is_set(old row, other) or other == species)
  }

  word_at(edit row, species / 64) |= bit_of(species)
}

pub inline fn set_to(edit row: [Block], keys: [Species]) {
  claim every species: Species { is_set(row, species) == keys.has(species) }

  row.fill(no_species)
  for key in keys { add(edit row, key) }
}

pub inline fn remove(edit row: [Block], species: Species) {
  claim every other: Int {
    is_set(row, other) == (is_set(old row, other) and other != species)
  }

  word_at(edit row, species / 64) &= ~bit_of(species)
}

pub inline fn remove_all(edit row: [Block], others: [Block]) {
  require row.size == others.size
  claim every species: Int {
    is_set(row, species) == (is_set(old row, species) and not is_set(others, species))
  }

  for at in 0..row.size { row[at] = without(row[at], others[at]) }
}

inline fn without(block: Block, others: Block) -> Block {
  claim every lane in 0..lanes {
    every bit in 0..64 {
      has_bit(result[lane], bit) == (has_bit(block[lane], bit) and not has_bit(others[lane], bit))
    }
  }

  var left = block
  for lane in 0..lanes { left[lane] &= ~others[lane] }
  left
}

spec fn is_occupied(row: [Block], at: Int) -> Bool {
  0 <= at < row.size and any lane in 0..lanes { row[at][lane] != 0 }
}

// Each row has some species in this block.
spec fn agree_at(rows: [[Block]], at: Int) -> Bool {
  every row in rows { is_occupied(row, at) }
}

// Returns the first block from `target` on in which a row has any species.
inline fn seek(row: [Block], target: Size) -> Size? {
  claim if result is some(found) { found >= target and is_occupied(row, found) }
  claim every at in target..(result else row.size) { not is_occupied(row, at) }

  for at in target..row.size {
    if occupied_lanes(row[at]) != 0 { return at }
  }

  none
}

// Seeks the rows past one another until they agree, and returns the first block from `lowest` on in
// which each has some species. Returns none once any of them runs out.
inline fn next_common(rows: [[Block]], lowest: Size) -> Size? {
  claim if result is some(found) { found >= lowest and agree_at(rows, found) }
  claim every at: Int {
    if at >= lowest and agree_at(rows, at) { result is some(found) and found <= at }
  }

  var target = lowest
  loop {
    // Each block that has been leaped over is missing from some row.
    invariant target >= lowest and every at in lowest..target { not agree_at(rows, at) }

    proposed = try seek(rows[0], target)
    target = proposed
    for row in rows[1..] { target = try seek(row, target) }
    if target == proposed { return target }
  }
}

// Returns the species of one block that are in all of the rows. Every join goes through here.
inline fn common_block(rows: [[Block]], at: Size) -> Block {
  // A join has to leap over each block that any of its rows lacks.
  proved require agree_at(rows, at)
  claim every lane in 0..lanes {
    every bit in 0..64 {
      has_bit(result[lane], bit) == every row in rows { has_bit(row[at][lane], bit) }
    }
  }

  var shared: Block = [u64.max_value(); lanes]
  for row in rows {
    block = row[at]
    for lane in 0..lanes { shared[lane] &= block[lane] }
  }

  shared
}

// Sets `joined` to the species that are in all of the rows.
pub inline fn set_to_common(edit joined: [Block], rows: [[Block]]) {
  require rows.size > 0
  claim every species: Int { is_set(joined, species) == is_in_all(rows, species) }

  proof common_species_agree(rows)
  joined.fill(no_species)
  var lowest: Size = 0
  while next_common(rows, lowest) is some(at) {
    invariant every species: Int {
      is_set(joined, species) == (species < block_size * lowest and is_in_all(rows, species))
    }

    joined[at] = common_block(rows, at)
    lowest = at + 1
  }
}

pub inline fn keep_range(edit row: [Block], first: Size, end: Size) {
  claim every species: Int {
    is_set(row, species) == (is_set(old row, species) and first <= species < end)
  }

  spec before = row
  for at in 0..row.size {
    invariant every number in 0..row.size {
      every lane in 0..lanes {
        row[number][lane]
          == if number < at {
            within(before[number][lane], 64 * (lanes * number + lane), first, end)
          } else {
            before[number][lane]
          }
      }
    }

    for lane in 0..lanes {
      row[at][lane] = within(row[at][lane], 64 * (lanes * at + lane), first, end)
    }
  }
}

// Keeps the species in `first..end` of a word that begins with species `start`.
inline fn within(word: u64, start: Int, first: Size, end: Size) -> u64 {
  claim every bit in 0..64 {
    has_bit(result, bit) == (has_bit(word, bit) and first <= start + bit < end)
  }

  word & bits_from(first - start) & ~bits_from(end - start)
}

inline fn bits_from(lowest: Int) -> u64 {
  claim every bit in 0..64 { has_bit(result, bit) == (bit >= lowest) }

  if lowest >= 64 { 0 } else { u64.max_value() <<% max(lowest, 0) }
}

pub inline fn count_common(first: [Block], second: [Block]) -> u32 {
  proved require first.size <= 1 << 23
  claim result == common(first, second)

  var counts: Counts = [0; lanes]
  add_common(edit counts, first, second)
  u32(sum_of(counts))
}

// Adds to each lane's count.
pub inline fn add_common(edit counts: Counts, first: [Block], second: [Block]) {
  require first.size == second.size
  proved require total_of(counts) + block_size * first.size <= u64.max_value()
  claim total_of(counts) == total_of(old counts) + common(first, second)

  spec before = total_of(counts)
  rows = [first, second]
  var lowest: Size = 0
  loop {
    invariant lowest <= first.size
      and total_of(counts) == before + common_below(first, second, block_size * lowest)

    at = next_common(rows, lowest) else break
    proof leap_loses_none(first, second, block_size * lowest, block_size * at)
    shared = common_block(rows, at)
    for lane in 0..lanes {
      invariant total_of(counts)
        == before + common_below(first, second, block_size * at + 64 * lane)

      proof word_counts(first, second, at, lane, 64)
      prove shared[lane] == first[at][lane] & second[at][lane]
      counts[lane] = counts[lane] +% u64(shared[lane].count_ones())
    }

    lowest = at + 1
  }

  proof leap_loses_none(first, second, block_size * lowest, block_size * first.size)
}

pub inline fn sum_of(counts: Counts) -> u64 {
  proved require total_of(counts) <= u64.max_value()
  claim result == total_of(counts)

  var total: u64 = 0
  for lane in 0..lanes { total = total +% counts[lane] }
  total
}

proof fn common_species_agree(rows: [[Block]]) {
  claim every species: Int {
    if is_in_all(rows, species) { agree_at(rows, species / block_size) }
  }
}

proof fn leap_loses_none(first: [Block], second: [Block], from: Int, to: Int) {
  require from <= to,
    every species in from..to { not agree_at([first, second], species / block_size) }
  decreases to - from
  claim common_below(first, second, to) == common_below(first, second, from)

  if from < to { leap_loses_none(first, second, from, to - 1) }
}

proof fn word_counts(first: [Block], second: [Block], at: Int, lane: Int, bits: Int) {
  require 0 <= at < first.size, first.size == second.size, 0 <= lane < lanes, 0 <= bits <= 64
  decreases bits
  claim common_below(first, second, block_size * at + 64 * lane + bits)
    == common_below(first, second, block_size * at + 64 * lane)
      + ones_below(first[at][lane] & second[at][lane], bits)
  claim bits < 64
    or ones_below(first[at][lane] & second[at][lane], bits)
      == (first[at][lane] & second[at][lane]).count_ones()

  if bits > 0 {
    word_counts(first, second, at, lane, bits - 1)
    one_more_bit(first[at][lane] & second[at][lane], bits - 1)
    species = block_size * at + 64 * lane + bits - 1
    prove is_set(first, species) == has_bit(first[at][lane], bits - 1)
    prove is_set(second, species) == has_bit(second[at][lane], bits - 1)
  }
}

spec fn ones_below(word: u64, bits: Int) -> Int {
  if bits <= 0 {
    0
  } else if bits >= 64 {
    word.count_ones()
  } else {
    (word & ((u64(1) <<% bits) -% 1)).count_ones()
  }
}

proof fn one_more_bit(word: u64, bit: Int) {
  require 0 <= bit < 64
  claim ones_below(word, bit + 1) == ones_below(word, bit) + Int(has_bit(word, bit))
}

// Goes through a row's species in ascending order.
pub type Members {
  pub readonly row: [Block],
  // It has opened this many blocks, and `occupied` has the last one's lanes that it has yet to
  // read.
  opened: Size = 0,
  occupied: u64 = 0,
  // What's left of the lane that it's in, and the species that begins that lane.
  word: u64 = 0,
  start: Species = 0,
  // It has given just the species below this.
  pub readonly from: ProofOnly<Int> = proof_only(0),
}
  claim is_reading(@row, @opened, @occupied, @word, @start, @from)

spec fn is_reading(
  row: [Block],
  opened: Int,
  occupied: u64,
  word: u64,
  start: Int,
  from: Int,
) -> Bool {
  block_start = block_size * (opened - 1)
  0 <= opened <= row.size
    and 0 <= from <= block_size * opened
    and start % 64 == 0
    and (opened > 0 or occupied == 0)
    and (every lane in 0..64 {
      if has_bit(occupied, lane) {
        lane < lanes
          and from <= block_start + 64 * lane
          and (word == 0 or start < block_start + 64 * lane)
      }
    })
    and (every bit in 0..64 {
      if has_bit(word, bit) {
        is_set(row, start + bit) and from <= start + bit < block_size * opened
      }
    })
    and every species in from..block_size * opened {
      if is_set(row, species) {
        (species >= block_start and has_bit(occupied, species / 64 % lanes))
          or (start <= species < start + 64 and has_bit(word, species % 64))
      }
    }
}

pub inline fn Members.of(row: [Block]) -> Members {
  claim result.row == row and result.from == 0

  Members { row }
}

pub inline fn Members.next(edit self) -> Species? {
  claim identical(@row, old @row)
  claim if result is some(species) {
    is_set(@row, species) and species >= old @from and @from == species + 1
  }

  claim every other: Int {
    if other >= old @from and is_set(@row, other) { result is some(species) and species <= other }
  }

  while @word == 0 {
    invariant is_reading(@row, @opened, @occupied, @word, @start, @from)

    while @occupied == 0 {
      if @opened == @row.size { return none }
      @occupied = occupied_lanes(@row[@opened])
      @opened += 1
    }

    lane = masks.first_set_bit(@occupied)
    @occupied = masks.clear_first_set_bit(@occupied)
    @word = @row[@opened - 1][lane]
    @start = Species(block_size * (@opened - 1) + 64 * lane)
  }

  species = @start +% u32(masks.first_set_bit(@word))
  @word = masks.clear_first_set_bit(@word)
  @from = proof_only(Int(species) + 1)
  species
}

inline fn occupied_lanes(block: Block) -> u64 {
  claim every lane in 0..64 { has_bit(result, lane) == (lane < lanes and block[lane] != 0) }

  var occupied: u32 = 0
  for lane in 0..lanes { occupied |= u32(block[lane] != 0) << lane }
  occupied
}
