// Finds the species that are in at least two of some rows, such as the predators that share two
// prey with a given one. Nearly every species that's two links from another is reached in only one
// way, and a search that tried those too would spend its time on empty joins.
//
// It holds two bits for each species and a batch of them, however many it finds. It only proposes
// candidates, and the later steps' leapfrogs find what they have in common.
part proofs/meetings

import masks
import sorted/numbers
import ./leapfrog { is_ascending }
import ./rows { Rows }
import ./web { Species }

pub const batch_size = 1024

const block = 16

// A row with more keys than this is worth looking up without marking it.
const long_row = 2 * block

// A seek takes about as long as looking up so many keys.
const keys_per_seek = 128

pub type Meetings {
  // A bit for each species that has been met, and one for each that has been met again.
  once: List<u32>,
  twice: List<u32>,
  // The keys that are waiting to be marked, or whose marks are waiting to be erased.
  keys: List<Species>,
  // While few have been met twice they're all here, and otherwise `twice` is read in order.
  pub readonly batch: List<Species> = [],
  unread_word: Int = 0,
  progress: Progress = :finished,
}
  claim @once.size <= 1 << 27 and @twice.size <= 1 << 27

type Progress = few | many | finished

// It has found this species, and has yet to put it in a batch.
pub spec fn Meetings.has_found(self, key: Species) -> Bool { is_marked(@twice, key) }

// It has no marks left from an earlier call.
pub spec fn Meetings.is_idle(self) -> Bool {
  opaque

  is_blank(@once) and is_blank(@twice)
}

pub spec fn Meetings.is_giving(self) -> Bool {
  opaque

  is_blank(@once) and match @progress {
    :few => lists_marks(@batch, @twice)
    :many => 0 <= @unread_word <= @twice.size and every at in 0..@unread_word { @twice[at] == 0 }
    :finished => is_blank(@twice)
  }
}

pub fn Meetings.new(species_count: Size) -> Meetings {
  require species_count <= Species.max_value()
  claim result.is_idle()

  words = species_count.ceil_div(32)
  Meetings {
    once: List.filled(words, 0),
    twice: List.filled(words, 0),
    // If there are too many keys to keep, it's as quick to erase every word.
    keys: List.filled(words / 8 + 4 * block, 0),
  }
}

// Looks for the species in `lowest..end` that are in the rows of at least two owners. Read all of
// its batches before the next call. It calls `before_row` with each owner's position.
pub inline fn Meetings.find(
  edit self,
  rows: Rows,
  owners: [Species],
  lowest: Species,
  end: Species,
  before_row: fn(Int),
) {
  proved require @is_idle() and rows.species_count() <= Species.max_value()
  claim @is_giving()
  claim every key: Species {
    if @has_found(key) { lowest <= key < min(end, rows.species_count()) }
  }

  claim every key: Species {
    if lowest <= key < end and rows.times_met(owners, key) >= 2 { @has_found(key) }
  }

  @batch.clear()
  (@progress, @unread_word) = (:few, 0)
  neighbors = rows.neighbors[..]
  spec limit = min(end, rows.species_count())
  var waiting = 0, has_all_keys = true, longest = (0, 0)
  for at, owner in owners {
    invariant every key: Species {
      if lowest <= key < end {
        @times(key, waiting) + Int(neighbors[longest.0..longest.1].has(key))
          >= min(rows.times_met(owners[..at], key), 2)
      }
    }

    before_row(at)
    var (first, last) = span_below(rows, owner, end)

    // The longest row often has most of the keys. It's left for last, and then needs no marks.
    if last - first > max(longest.1 - longest.0, long_row) {
      (first, last) = replace(edit longest, (first, last))
    }

    @gather(neighbors, first, last, lowest, edit waiting, edit has_all_keys, proof_only(limit))
  }

  @finish(neighbors[longest.0..longest.1], lowest, waiting, has_all_keys, proof_only(limit))
}

// Returns where the keys of an owner's row that are below `end` start and end.
inline fn span_below(rows: Rows, owner: Species, end: Species) -> (Int, Int) {
  proved require rows.species_count() <= Species.max_value()
  claim is_piece(rows.neighbors, result.0, result.1, min(end, rows.species_count()))
  claim every key: Species {
    rows.neighbors[result.0..result.1].has(key) == (key < end and rows.row(owner).has(key))
  }

  (first, last) = rows.span(owner)
  if end == Species.max_value() { return (first, last) }
  size = leapfrog.seek(rows.neighbors[first..last], end)
  (first, first + size)
}

// Adds the keys of neighbors[first..last] from `lowest` on to those that are waiting, and marks
// those whenever there's no more room.
inline fn Meetings.gather(
  edit self,
  neighbors: [Species],
  first: Int,
  last: Int,
  lowest: Species,
  edit waiting: Int,
  edit has_all_keys: Bool,
  limit: ProofOnly<Int>,
) {
  proved require @is_gathering(waiting, has_all_keys, lowest, limit)
    and is_piece(neighbors, first, last, limit)
  claim @is_gathering(waiting, has_all_keys, lowest, limit)
  claim every key: Species {
    if key >= lowest {
      @times(key, waiting)
        >= min((old self).times(key, old waiting) + Int(neighbors[first..last].has(key)), 2)
    }
  }

  // The wanted keys are at the row's end, so this copies blocks from there until one falls short.
  spec before = self
  spec waited = waiting
  var left = last
  loop {
    invariant @is_gathering(waiting, has_all_keys, lowest, limit) and first <= left <= last
    invariant every key: Species {
      @times(key, waiting)
        >= min(before.times(key, waited) + Int(neighbors[left..last].has(key)), 2)
    }

    if waiting + block > @keys.size {
      @mark(waiting)
      (waiting, has_all_keys) = (0, false)
    }

    spec middle = self
    taken = copy_last_keys(neighbors, first, left, lowest, edit @keys[waiting..waiting + block])
    proof more_are_waiting(middle, self, waiting, taken, neighbors[left - taken..left])
    waiting += taken
    left -= taken
    if taken < block { break }
  }
}

// Marks the keys that are still waiting, meets those of the longest row, and erases the first
// marks.
inline fn Meetings.finish(
  edit self,
  longest: [Species],
  lowest: Species,
  waiting: Int,
  has_all_keys: Bool,
  limit: ProofOnly<Int>,
) {
  proved require @is_gathering(waiting, has_all_keys, lowest, limit) and is_ascending(longest)
  claim @is_giving()
  claim every key: Species {
    if @has_found(key) { lowest <= key < limit }
  }

  claim every key: Species {
    if (old self).times(key, waiting) + Int(longest.has(key)) >= 2 { @has_found(key) }
  }

  @mark(waiting)
  spec marked = self
  if has_all_keys and longest.size > keys_per_seek * waiting {
    for at in 0..waiting {
      invariant every key: Species {
        @has_found(key) == (marked.has_found(key) or (longest.has(key) and @keys[..at].has(key)))
      }

      if leapfrog.has(longest, @keys[at]) { @meet_again(@keys[at]) }
    }
  } else {
    @look_up(longest, lowest)
  }

  if has_all_keys { erase(edit @once, @keys[..waiting]) } else { @once.fill(0) }
}

// Erases the words that some keys are in.
inline fn erase(edit words: [u32], keys: [Species]) {
  proved require every key: Species {
    if is_marked(words, key) { keys.has(key) }
  }

  proved require words.size <= 1 << 27
  claim is_blank(words)

  spec before = words
  for at, key in keys {
    invariant every number, word in words {
      word == 0 or (word == before[number] and every done in keys[..at] { done >> 5 != number })
    }

    words[key >> 5] = 0
  }

  prove every number in 0..words.size { words[number] == 0 }
}

// Copies up to a block of the last keys of neighbors[first..last] that are at least `lowest`, and
// returns how many. It may fill the rest of the block with anything.
inline fn copy_last_keys(
  neighbors: [Species],
  first: Size,
  last: Size,
  lowest: Species,
  edit to: [Species],
) -> Int {
  require to.size == block
  proved require first <= last <= neighbors.size and is_ascending(neighbors[first..last])
  claim 0 <= result <= min(block, last - first)
  claim every key: Species {
    to[..result].has(key) == neighbors[last - result..last].has(key)
  }

  claim every key in neighbors[last - result..last] { key >= lowest }
  claim result == block or every key in neighbors[first..last - result] { key < lowest }

  if last < block {
    keys = neighbors[first..last]
    wanted = keys[leapfrog.seek(keys, lowest)..]
    to[..wanted.size].copy_from(wanted)
    return wanted.size
  }

  window = neighbors[last - block..last]
  var backward = [Species(0); block]
  for lane in 0..block { backward[lane] = window[block - 1 - lane] }
  for lane in 0..block { to[lane] = backward[lane] }
  too_low = masks.bitmask_x16(lane => backward[lane] < lowest)
  taken = min(too_low.trailing_zeros(), last - first)
  prove every lane in 0..block { to[lane] == neighbors[last - 1 - lane] }

  prove taken == block or taken == last - first or neighbors[last - 1 - taken] < lowest

  taken
}

inline fn bit_of(key: Species) -> u32 { u32(1) << (key & 31) }

// Marks a key, and returns whether it had a mark already.
inline fn put_mark(edit words: [u32], key: Species) -> Bool {
  claim result == is_marked(old words, key)
  claim every other: Species {
    is_marked(words, other) == (other == key or is_marked(old words, other))
  }

  word = words[key >> 5]
  words[key >> 5] = word | bit_of(key)
  word & bit_of(key) != 0
}

inline fn Meetings.mark(edit self, count: Int) {
  proved require @is_collecting() and 0 <= count <= @keys.size
  claim @is_collecting() and @keys == old @keys
  claim every key: Species { @times(key, 0) == min((old self).times(key, count), 2) }
  claim every key: Species {
    is_marked(@once, key) == (is_marked(old @once, key) or @keys[..count].has(key))
  }

  claim every key: Species {
    if @has_found(key) { (old self).has_found(key) or @keys[..count].has(key) }
  }

  for at in 0..count {
    next = @keys[at]
    if put_mark(edit @once, next) { @meet_again(next) }
  }
}

// Meets a row's keys from `lowest` on, without marking them. No lower key has a mark.
inline fn Meetings.look_up(edit self, row: [Species], lowest: Species) {
  proved require @is_collecting() and is_ascending(row)
  proved require every key: Species {
    if is_marked(@once, key) { key >= lowest }
  }

  claim @is_collecting() and @once == old @once and @keys == old @keys
  claim every key: Species {
    @has_found(key) == ((old self).has_found(key) or (row.has(key) and is_marked(@once, key)))
  }

  var end = row.size
  while end > 0 and row[end - 1] >= lowest {
    // The row is longer than a block, so its first block can overlap the second.
    start = max(end - block, 0)
    @meet_marked(row[start..start + block])

    end = start
  }
}

inline fn Meetings.meet_marked(edit self, window: [Species]) {
  require window.size == block
  proved require @is_collecting()
  claim @is_collecting() and @once == old @once and @keys == old @keys
  claim every key: Species {
    @has_found(key) == ((old self).has_found(key) or (window.has(key) and is_marked(@once, key)))
  }

  spec before = self
  spec var from = 0
  var met = u64(marked_in(@once, window))
  while met != 0 {
    invariant @is_collecting()
      and @once == before.once
      and @keys == before.keys
      and 0 <= from <= block
    invariant every lane in 0..64 {
      has_bit(met, lane) == (from <= lane < block and is_marked(@once, window[lane]))
    }

    invariant every key: Species {
      @has_found(key)
        == (before.has_found(key) or (window[..from].has(key) and is_marked(@once, key)))
    }

    first = masks.first_set_bit(met)
    @meet_again(window[first])
    met = masks.clear_first_set_bit(met)
    spec from = first + 1
  }
}

// Returns a bit for each key that's marked.
inline fn marked_in(words: [u32], keys: [Species]) -> u16 {
  require keys.size == block
  claim every lane in 0..64 {
    has_bit(result, lane) == (lane < block and is_marked(words, keys[lane]))
  }

  var found = [u32(0); block]
  for lane in 0..block {
    invariant every done in 0..lane {
      keys[done] >> 5 < words.size and found[done] == words[keys[done] >> 5]
    }

    found[lane] = words[keys[lane] >> 5]
  }

  masks.bitmask_x16(lane => (found[lane] >> (keys[lane] & 31)) & 1 == 1)
}

inline fn Meetings.meet_again(edit self, key: Species) {
  proved require @is_collecting()
  claim @is_collecting() and @once == old @once and @keys == old @keys
  claim every other: Species {
    @has_found(other) == (other == key or (old self).has_found(other))
  }

  if put_mark(edit @twice, key) { return }
  if @batch.size < batch_size { @batch.push(key) } else { @progress = :many }
}

// Puts the next of the species that were found in `batch`, in ascending order, or returns false.
pub inline fn Meetings.next_batch(edit self) -> Bool {
  proved require @is_giving()
  claim if result { @is_giving() and is_ascending(@batch) } else { @is_idle() }
  claim every key: Species {
    (old self).has_found(key) == (@has_found(key) or (result and @batch.has(key)))
  }

  claim every key: Species {
    if @has_found(key) {
      result and every given in @batch { given < key }
    }
  }

  match @progress {
    :finished => return false
    :few => {
      @progress = :finished
      sort(edit @batch)
      erase(edit @twice, @batch)
    }
    :many => {
      @batch.clear()
      spec before = @twice
      while @unread_word < @twice.size and @batch.size + 32 <= batch_size {
        push_marks(
          edit @batch,
          replace(edit @twice[@unread_word], 0),
          @unread_word,
          proof_only(before),
        )
        @unread_word += 1
      }
    }
  }

  not @batch.is_empty()
}

inline fn sort(edit keys: [Species]) {
  proved require keys.all_distinct(key => key)
  claim is_ascending(keys) and every key: Species { keys.has(key) == (old keys).has(key) }

  if keys.size > 1 { numbers.sort_u32s(edit keys) }
}

// Adds the species that are marked in one of some words.
inline fn push_marks(
  edit batch: List<Species>,
  word: u32,
  number: Int,
  words: ProofOnly<List<u32>>,
) {
  proved require 0 <= number < words.size
    and word == words[number]
    and lists_marks_below(batch, words, 32 * number)
  claim lists_marks_below(batch, words, 32 * number + 32)

  spec var from = 0
  var left = u64(word)
  while left != 0 {
    invariant 0 <= from <= 32 and lists_marks_below(batch, words, 32 * number + from)
    invariant every bit in 0..64 {
      has_bit(left, bit) == (from <= bit < 32 and has_bit32(word, bit))
    }

    first = masks.first_set_bit(left)
    batch.push(Species(32 * number + first))
    left = masks.clear_first_set_bit(left)
    spec from = first + 1
  }
}
