test "it agrees with the built-in Set" (members: List<u8>) {
  model = Set.of(members).keys()
  set = RankedSet.new(256, add => for member in members { add(member) })
  expect set.count == model.size
  for number in 0..256 {
    expect set.has(number) == model.has(u8(number))
    expect set.count_below(number) == model.count(member => member < number)
  }
}
