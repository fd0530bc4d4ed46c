part of meetings

spec fn is_marked(words: [u32], key: Species) -> Bool {
  opaque

  key >> 5 < words.size and has_bit32(words[key >> 5], key & 31)
}

spec fn is_blank(words: [u32]) -> Bool {
  every word in words { word == 0 }
}

spec fn lists_marks(batch: [Species], words: [u32]) -> Bool {
  batch.all_distinct(key => key) and every key: Species { batch.has(key) == is_marked(words, key) }
}

spec fn lists_marks_below(batch: [Species], words: [u32], limit: Int) -> Bool {
  is_ascending(batch)
    and every key: Species { batch.has(key) == (key < limit and is_marked(words, key)) }
}

spec fn is_piece(neighbors: [Species], first: Int, last: Int, limit: Int) -> Bool {
  0 <= first <= last <= neighbors.size
    and is_ascending(neighbors[first..last])
    and every key in neighbors[first..last] { key < limit }
}

spec fn Meetings.is_collecting(self) -> Bool {
  @unread_word == 0 and (@progress is :many or (@progress is :few and lists_marks(@batch, @twice)))
}

// How often a key has been met, as far as its marks and the waiting keys tell.
spec fn Meetings.times(self, key: Species, waiting: Int) -> Int {
  marks = if is_marked(@twice, key) { 2 } else { Int(is_marked(@once, key)) }
  marks + if 0 < waiting <= @keys.size { @keys[..waiting].count_of(key) } else { 0 }
}

// All that it has met is in `lowest..limit`.
spec fn Meetings.is_gathering(
  self,
  waiting: Int,
  has_all_keys: Bool,
  lowest: Species,
  limit: Int,
) -> Bool {
  @is_collecting()
    and 0 <= waiting <= @keys.size
    and (every key in @keys[..waiting] { lowest <= key < limit })
    and every key: Species {
      if is_marked(@once, key) or is_marked(@twice, key) {
        not has_all_keys and lowest <= key < limit
      }
    }
}

proof fn more_are_waiting(
  before: Meetings,
  after: Meetings,
  waiting: Int,
  taken: Int,
  added: [Species],
) {
  require before.once == after.once,
    before.twice == after.twice,
    before.keys.size == after.keys.size
  require 0 <= waiting,
    0 <= taken,
    waiting + taken <= after.keys.size,
    after.keys[..waiting] == before.keys[..waiting]
  require every key: Species {
    after.keys[waiting..waiting + taken].has(key) == added.has(key)
  }

  claim every key in after.keys[..waiting + taken] {
    before.keys[..waiting].has(key) or added.has(key)
  }

  claim every key: Species {
    after.times(key, waiting + taken) >= before.times(key, waiting) + Int(added.has(key))
  } by {
    count_of_concat(after.keys[..waiting], after.keys[waiting..waiting + taken], key)
  }
}
