// Finds the species that are in at least two of some rows, such as the predators that share two
// prey with a given one. Nearly every species that's two links from another is reached in only one
// way, and a search that tried those too would spend its time on empty joins.
//
// It holds two bits for each species and a batch of them, however many it finds. It only proposes
// candidates, and the later steps' leapfrogs find what they have in common.
import masks
import sorted/numbers
import ./leapfrog
import ./rows { Rows }
import ./web { Species }

pub const batch_size = 1024

const block = 16

// A row with more keys than this is worth looking up without marking it.
const long_row = 2 * block

// A seek takes about as long as looking up so many keys.
const keys_per_seek = 128

pub type Meetings {
  // A bit for each species that has been met, and one for each that has been met again.
  once: List<u32>,
  twice: List<u32>,
  // The keys that are waiting to be marked, or whose marks are waiting to be erased.
  keys: List<Species>,
  // While few have been met twice they're all here, and otherwise `twice` is read in order.
  pub readonly batch: List<Species> = [],
  unread_word: Int = 0,
  progress: Progress = :finished,
}

type Progress = few | many | finished

pub fn Meetings.new(species_count: Size) -> Meetings {
  words = species_count.ceil_div(32)
  Meetings {
    once: List.filled(words, 0),
    twice: List.filled(words, 0),
    // If there are too many keys to keep, it's as quick to erase every word.
    keys: List.filled(words / 8 + 4 * block, 0),
  }
}

// Looks for the species in `lowest..end` that are in the rows of at least two owners. Read all of
// its batches before the next call. It calls `before_row` with each owner's position.
pub inline fn Meetings.find(
  edit self,
  rows: Rows,
  owners: [Species],
  lowest: Species,
  end: Species,
  before_row: fn(Int),
) {
  @batch.clear()
  (@progress, @unread_word) = (:few, 0)
  neighbors = rows.neighbors[..]
  var waiting = 0, has_all_keys = true, longest = (0, 0)
  for at, owner in owners {
    before_row(at)
    var (first, last) = rows.starts.span(owner)
    if end < Species.max_value() { last = first + leapfrog.seek(neighbors[first..last], end) }

    // One hub often has most of the keys. It's left for last, and then needs no marks of its own.
    if last - first > max(longest.1 - longest.0, long_row) {
      (first, last) = replace(edit longest, (first, last))
    }

    // The wanted keys are at the row's end, so this copies blocks from there until one falls short.
    loop {
      if waiting + block > @keys.size {
        @mark(waiting)
        (waiting, has_all_keys) = (0, false)
      }

      taken = copy_last_keys(neighbors, first, last, lowest, edit @keys[waiting..waiting + block])
      waiting += taken
      last -= taken
      if taken < block { break }
    }
  }

  @mark(waiting)
  hub = neighbors[longest.0..longest.1]
  if has_all_keys and hub.size > keys_per_seek * waiting {
    for at in 0..waiting {
      if leapfrog.has(hub, @keys[at]) { @meet_again(@keys[at]) }
    }
  } else {
    @look_up(hub, lowest)
  }

  edit once = @once[..]
  if has_all_keys {
    for key in @keys[..waiting] { once[key >> 5] = 0 }
  } else {
    once.fill(0)
  }
}

// Copies up to a block of the last keys of neighbors[first..last] that are at least `lowest`, and
// returns how many. It may fill the rest of the block with anything.
inline fn copy_last_keys(
  neighbors: [Species],
  first: Size,
  last: Size,
  lowest: Species,
  edit to: [Species],
) -> Int {
  require to.size == block

  if last < block {
    keys = neighbors[first..last]
    wanted = keys[leapfrog.seek(keys, lowest)..]
    to[..wanted.size].copy_from(wanted)
    return wanted.size
  }

  window = neighbors[last - block..last]
  var backward = [Species(0); block]
  for lane in 0..block { backward[lane] = window[block - 1 - lane] }
  for lane in 0..block { to[lane] = backward[lane] }
  too_low = masks.bitmask_x16(lane => backward[lane] < lowest)
  min(too_low.trailing_zeros(), last - first)
}

inline fn bit_of(key: Species) -> u32 { u32(1) << (key & 31) }

inline fn Meetings.mark(edit self, count: Int) {
  for at in 0..count {
    key = @keys[at]
    word = @once[key >> 5]
    @once[key >> 5] = word | bit_of(key)
    if word & bit_of(key) != 0 { @meet_again(key) }
  }
}

// Meets a row's keys from `lowest` on, without marking them. No lower key has a mark.
inline fn Meetings.look_up(edit self, row: [Species], lowest: Species) {
  var end = row.size
  while end > 0 and row[end - 1] >= lowest {
    // The row is longer than a block, so its first block can overlap the second.
    start = max(end - block, 0)
    window = row[start..start + block]
    var met = marked_in(@once, window)
    while met != 0 {
      @meet_again(window[met.trailing_zeros()])
      met &= met - 1
    }

    end = start
  }
}

// Returns a bit for each key that's marked.
inline fn marked_in(words: [u32], keys: [Species]) -> u16 {
  require keys.size == block

  var found = [u32(0); block]
  for lane in 0..block { found[lane] = words[keys[lane] >> 5] }
  masks.bitmask_x16(lane => (found[lane] >> (keys[lane] & 31)) & 1 == 1)
}

inline fn Meetings.meet_again(edit self, key: Species) {
  if @twice[key >> 5] & bit_of(key) != 0 { return }
  @twice[key >> 5] |= bit_of(key)
  if @batch.size < batch_size { @batch.push(key) } else { @progress = :many }
}

// Puts the next of the species that were found in `batch`, in ascending order, or returns false.
pub inline fn Meetings.next_batch(edit self) -> Bool {
  match @progress {
    :finished => return false
    :few => {
      @progress = :finished
      if @batch.size > 1 { numbers.sort_u32s(edit @batch) }
      for key in @batch { @twice[key >> 5] = 0 }
    }
    :many => {
      @batch.clear()
      while @unread_word < @twice.size and @batch.size + 32 <= batch_size {
        var word = replace(edit @twice[@unread_word], 0)
        while word != 0 {
          @batch.push(Species(32 * @unread_word + word.trailing_zeros()))
          word &= word - 1
        }

        @unread_word += 1
      }
    }
  }

  not @batch.is_empty()
}
