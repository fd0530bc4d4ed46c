fn running_totals(steps: [Int]) -> List<Int> {
  List.filled_by(steps.size + 1, count => steps[..count].sum())
}

fn expect_positions(offsets: Offsets, positions: [Int]) {
  expect List.filled_by(offsets.count(), index => offsets.at(index)) == positions
  for index in 0..positions.size - 1 {
    expect offsets.span(index) == (positions[index], positions[index + 1])
  }
}

test "pushed positions come back, however far apart they are" (steps: List<(u32, u8)>) {
  positions = running_totals(steps.map(((size, times)) => Int(size) * (times % 4)))
  var offsets = Offsets.new()
  for position in positions[1..] { offsets.push(position) }
  expect_positions(offsets, positions)
}

test "positions come back from their low bits" (steps: List<u32>) {
  positions = running_totals(steps.map(step => Int(step)) + each([], [0xffff_ffff, 1, 0, 5]))
  low = positions.map(position => u32.wrap(position))
  expect_positions(Offsets.of_low_bits(low, positions[positions.size - 1]), positions)
}

test "two lists are joined" (steps: List<u32>, cut: u8) {
  shift = each(0, 16)
  positions = running_totals(steps.map(step => Int(step) >> shift))
  middle = Int(cut) % positions.size
  var front = Offsets.new(), back = Offsets.new()
  for position in positions[1..middle + 1] { front.push(position) }
  for position in positions[middle + 1..] { back.push(position - positions[middle]) }
  front.append(back, positions[middle])
  expect_positions(front, positions)
}
