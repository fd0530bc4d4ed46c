// A rising list of positions, in four bytes each however large they get.

// `low` has the low 32 bits of each position. `carries` has an index for each time that they
// wrapped around, so it's empty unless a position is over four billion.
pub type Offsets { low: List<u32>, carries: List<Int> }

// Returns the list that has just 0.
pub fn Offsets.new() -> Offsets { Offsets { low: [0], carries: [] } }

// Takes the low 32 bits of positions that start at 0, end at `last`, and rise by less than 2^32.
pub fn Offsets.of_low_bits(take low: List<u32>, last: Int) -> Offsets {
  var carries = List<Int>()
  if last > u32.max_value() {
    for index in 1..low.size {
      if low[index] < low[index - 1] { carries.push(index) }
    }
  }

  Offsets { low, carries }
}

pub inline fn Offsets.count(self) -> Int { @low.size }

pub spec fn Offsets.position(self, index: Int) -> Int {
  opaque

  if not (0 <= index < @low.size) { return 0 }
  (@carries.partition_point(carry => carry <= index) << 32) + @low[index]
}

pub inline fn Offsets.push(edit self, position: Int) {
  while @carries.size < position >> 32 { @carries.push(@low.size) }
  @low.push(u32.wrap(position))
}

// Adds the positions after another list's first, each moved up by `shift`.
pub fn Offsets.append(edit self, more: Offsets, shift: Size) {
  if shift + more.at(more.count() - 1) > u32.max_value() {
    for index in 1..more.count() { @push(shift + more.at(index)) }
    return
  }

  (first, low_shift) = (@low.size, u32(shift))
  @low.extend(more.low[1..])
  for edit position in @low[first..] { position += low_shift }
}

pub inline fn Offsets.at(self, index: Int) -> Int {
  claim 0 <= index < @count() and result == @position(index)

  if @carries.is_empty() { Int(@low[index]) } else { @wide_at(index) }
}

// Returns the positions at `index` and after it.
pub inline fn Offsets.span(self, index: Int) -> (Int, Int) {
  claim 0 <= index < @count() - 1 and result == (@position(index), @position(index + 1))

  if @carries.is_empty() { return (Int(@low[index]), Int(@low[index + 1])) }
  (@wide_at(index), @wide_at(index + 1))
}

pub inline fn Offsets.prefetch(self, index: Int) { @low.prefetch(index) }

fn Offsets.wide_at(self, index: Int) -> Int {
  (@carries.partition_point(carry => carry <= index) << 32) + @low[index]
}
