// A set of small numbers that can say at once how many of its members are below one.

// `counts` has the number of members before each word.
pub type RankedSet { words: List<u64>, counts: List<Int>, pub readonly count: Int }

// `members` calls its argument with each member, in any order. They're all below `limit`.
pub inline fn RankedSet.new(limit: Size, members: fn(fn(u32))) -> RankedSet {
  var words = List.filled(limit.ceil_div(64), u64(0)), count = 0
  members(member => { words[member / 64] |= u64(1) << (member % 64) })
  counts = words.map(word => replace(edit count, count + word.count_ones()))
  RankedSet { words, counts, count }
}

pub inline fn RankedSet.has(self, number: Size) -> Bool {
  (@words[number / 64] >> (number % 64)) & 1 == 1
}

pub inline fn RankedSet.count_below(self, number: Size) -> Int {
  @counts[number / 64] + (@words[number / 64] & ((u64(1) << (number % 64)) - 1)).count_ones()
}
