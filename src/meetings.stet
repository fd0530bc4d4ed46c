// Finds the species that are in at least two of some rows, such as the predators that share two
// prey with a given one. Nearly every species that's two links from another is reached in only one
// way, and a search that tried those too would spend its time on empty joins.
//
// It holds two bits for each species and a batch of them, however many it finds. It only proposes
// candidates, and the later steps' leapfrogs find what they have in common.
import masks
import sorted/numbers
import ./leapfrog
import ./rows { Rows }
import ./web { Species }

pub const batch_size = 1024

const block = 16

pub type Meetings {
  // A bit for each species that has been met, and one for each that has been met again.
  once: List<u64>,
  twice: List<u64>,
  // The keys that are waiting to be marked, or whose marks are waiting to be erased.
  keys: List<Species>,
  // While few have been met twice they're all here, and otherwise `twice` is read in order.
  pub readonly batch: List<Species> = [],
  unread_word: Int = 0,
  progress: Progress = :finished,
}

type Progress = few | many | finished

pub fn Meetings.new(species_count: Size) -> Meetings {
  words = species_count.ceil_div(64)
  Meetings {
    once: List.filled(words, 0),
    twice: List.filled(words, 0),
    // If there are too many keys to keep, it's as quick to erase every word.
    keys: List.filled(if words == 0 { 0 } else { words / 2 + 4 * block }, 0),
  }
}

// Looks for the species in `lowest..end` that are in the rows of at least two owners. Read all of
// its batches before the next call. It calls `before_row` with each owner's position.
pub inline fn Meetings.find(
  edit self,
  rows: Rows,
  owners: [Species],
  lowest: Species,
  end: Species,
  before_row: fn(Int),
) {
  @batch.clear()
  (@progress, @unread_word) = (:few, 0)
  neighbors = rows.neighbors[..]
  var waiting = 0, has_all_keys = true
  for at, owner in owners {
    before_row(at)
    var (first, last) = rows.starts.span(owner)
    if end < Species.max_value() { last = first + leapfrog.seek(neighbors[first..last], end) }

    // The wanted keys are at the row's end, so this copies blocks from there until one falls short.
    loop {
      if waiting + block > @keys.size {
        @mark(waiting)
        (waiting, has_all_keys) = (0, false)
      }

      taken = copy_last_keys(neighbors, first, last, lowest, edit @keys[waiting..waiting + block])
      waiting += taken
      last -= taken
      if taken < block { break }
    }
  }

  @mark(waiting)
  edit once = @once[..]
  if has_all_keys {
    for key in @keys[..waiting] { once[key >> 6] = 0 }
  } else {
    once.fill(0)
  }
}

// Copies up to a block of the last keys of neighbors[first..last] that are at least `lowest`, and
// returns how many. It may fill the rest of the block with anything.
inline fn copy_last_keys(
  neighbors: [Species],
  first: Size,
  last: Size,
  lowest: Species,
  edit to: [Species],
) -> Int {
  require to.size == block

  if last < block or last + block > neighbors.size {
    keys = neighbors[first..last].last_items(block)
    wanted = keys[leapfrog.seek(keys, lowest)..]
    to[..wanted.size].copy_from(wanted)
    return wanted.size
  }

  window = neighbors[last - block..last]
  too_low = masks.bitmask_x16(lane => window[lane] < lowest)
  taken = min(too_low.leading_zeros(), last - first)
  from = neighbors[last - taken..last - taken + block]
  for lane in 0..block { to[lane] = from[lane] }
  taken
}

inline fn Meetings.mark(edit self, count: Int) {
  edit once = @once[..]
  for key in @keys[..count] {
    bit = u64(1) << (key & 63)
    word = once[key >> 6]
    once[key >> 6] = word | bit
    if word & bit != 0 and @twice[key >> 6] & bit == 0 {
      @twice[key >> 6] |= bit
      if @batch.size < batch_size { @batch.push(key) } else { @progress = :many }
    }
  }
}

// Puts the next of the species that were found in `batch`, in ascending order, or returns false.
pub inline fn Meetings.next_batch(edit self) -> Bool {
  match @progress {
    :finished => return false
    :few => {
      @progress = :finished
      if @batch.size > 1 { numbers.sort_u32s(edit @batch) }
      for key in @batch { @twice[key >> 6] = 0 }
    }
    :many => {
      @batch.clear()
      while @unread_word < @twice.size and @batch.size + 64 <= batch_size {
        var word = replace(edit @twice[@unread_word], 0)
        while word != 0 {
          @batch.push(Species(64 * @unread_word + masks.first_set_bit(word)))
          word = masks.clear_first_set_bit(word)
        }

        @unread_word += 1
      }
    }
  }

  not @batch.is_empty()
}
