// The leapfrog join, which finds the keys that several sorted lists have in common.
import ./web { Species }

// An iterator over one level of a trie. It borrows the keys that it hasn't yet passed.
pub type Cursor = [Species]

// Returns the position of the first key that's at least `target`, or the size if there is none.
//
// It gallops, so the time depends on how far it goes and not on how many keys there are. That's
// what makes it cheap to join a short list with a hub's long one.
pub inline fn seek(keys: [Species], target: Species) -> Int {
  proved require is_ascending(keys)
  claim 0 <= result <= keys.size
  claim every at in 0..keys.size { (keys[at] < target) == (at < result) }

  if keys.is_empty() or keys[0] >= target { return 0 }
  var low = 0, stride = 16
  while stride < keys.size - low and keys[low + stride] < target {
    // It only gallops to a key that's still too low.
    invariant 0 <= low < keys.size and stride >= 1 and keys[low] < target

    low += stride
    stride *= 8
  }

  // The answer is after `low`, by at most `span`. Which half it's in can't be predicted, so that
  // takes no branch.
  var span = min(stride, keys.size - low)
  while span > 1 {
    invariant low + span == keys.size or keys[low + span] >= target

    half = span / 2
    low = if keys[low + half] < target { low + half } else { low }
    span -= half
  }

  low + 1
}

// Returns the keys from `lowest` on.
pub inline fn keys_from(keys: [Species], lowest: Species) -> [Species] {
  proved require is_ascending(keys)
  claim is_ascending(result)
  claim every key: Species { result.has(key) == (key >= lowest and keys.has(key)) }

  keys[seek(keys, lowest)..]
}

pub inline fn has(keys: [Species], key: Species) -> Bool {
  proved require is_ascending(keys)
  claim result == keys.has(key)

  keys.get(seek(keys, key)) == key
}

// Seeks the cursors past one another until they agree, and returns the lowest key that they all
// have and that's at least `lowest`. Returns none once any of them runs out.
pub inline fn next_common(edit cursors: [Cursor], lowest: Species) -> Species? {
  require cursors.size > 0
  proved require are_ascending(cursors)

  // It invents no key, and passes over none that the cursors have in common.
  claim if result is some(found) { found >= lowest and is_common(old cursors, found) }
  claim every key: Species {
    if key >= lowest and is_common(old cursors, key) { result is some(found) and found <= key }
  }

  // The cursors are left ready for the next call, with all of the keys from that one on.
  claim if result is some(found) { keep_keys(old cursors, cursors, found) }

  spec before = cursors
  var target = lowest, agreeing = 0, turn = 0
  while agreeing < cursors.size {
    invariant target >= lowest and keep_keys(before, cursors, target)
    invariant every key: Species {
      if lowest <= key < target { not is_common(before, key) }
    }

    // The cursors that agree are those just before `turn`, going round.
    invariant every at in 0..cursors.size {
      if turn - agreeing <= at < turn or at >= turn - agreeing + cursors.size {
        cursors[at].has(target)
      }
    }

    keys = cursors[turn]
    rest = keys[seek(keys, target)..]
    cursors[turn] = rest
    key = try rest.first()
    agreeing = if key == target { agreeing + 1 } else { 1 }
    target = key
    turn = if turn + 1 == cursors.size { 0 } else { turn + 1 }
  }

  target
}

// Returns the keys that are in both lists.
pub fn common_keys(first: [Species], second: [Species]) -> List<Species> {
  proved require is_ascending(first) and is_ascending(second)
  claim is_ascending(result)
  claim every key: Species { result.has(key) == (first.has(key) and second.has(key)) }

  var cursors: [Cursor; 2] = [first, second]
  var found = List<Species>(), untried: Species = 0
  while next_common(edit cursors, untried) is some(next) {
    invariant every key: Species {
      found.has(key) == (key < untried and first.has(key) and second.has(key))
    }

    invariant every key: Species {
      if key >= untried {
        is_common(cursors, key) == (first.has(key) and second.has(key))
      }
    }

    found.push(next)
    untried = next + 1
  }

  found
}

pub spec fn is_ascending(keys: [Species]) -> Bool {
  every later in 0..keys.size {
    every earlier in 0..later { keys[earlier] < keys[later] }
  }
}

pub spec fn are_ascending(cursors: [Cursor]) -> Bool {
  every at in 0..cursors.size { is_ascending(cursors[at]) }
}

pub spec fn is_common(cursors: [Cursor], key: Species) -> Bool {
  every at in 0..cursors.size { cursors[at].has(key) }
}

// Each cursor is still in order, and has just the keys that it had from `lowest` on.
spec fn keep_keys(before: [Cursor], after: [Cursor], lowest: Species) -> Bool {
  after.size == before.size and are_ascending(after) and every at in 0..after.size {
    every key: Species {
      if key >= lowest { after[at].has(key) == before[at].has(key) }
    }
  }
}
