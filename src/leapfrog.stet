// The leapfrog join, which finds the keys that several sorted lists have in common.
import ./web { Species }

// An iterator over one level of a trie. It borrows the keys that it hasn't yet passed.
pub type Cursor = [Species]

// Returns the position of the first key that's at least `target`, or the size if there is none.
//
// It gallops, so the time depends on how far it goes and not on how many keys there are. That's
// what makes it cheap to join a short list with a hub's long one.
pub inline fn seek(keys: [Species], target: Species) -> Int {
  var low = 0, stride = 1
  while stride <= keys.size - low and keys[low + stride - 1] < target {
    low += stride
    stride *= 2
  }

  var high = min(low + stride - 1, keys.size)
  while low < high {
    middle = low + (high - low) / 2
    if keys[middle] < target { low = middle + 1 } else { high = middle }
  }

  low
}

pub inline fn has(keys: [Species], key: Species) -> Bool { keys.get(seek(keys, key)) == key }

// Seeks the cursors past one another until they agree, and returns the lowest key that they all
// have and that's at least `lowest`. Returns none once any of them runs out.
pub inline fn next_common(edit cursors: [Cursor], lowest: Species) -> Species? {
  require cursors.size > 0

  var target = lowest, agreeing = 0, turn = 0
  while agreeing < cursors.size {
    keys = cursors[turn]
    rest = keys[seek(keys, target)..]
    cursors[turn] = rest
    key = try rest.first()
    agreeing = if key == target { agreeing + 1 } else { 1 }
    target = key
    turn = if turn + 1 == cursors.size { 0 } else { turn + 1 }
  }

  target
}
