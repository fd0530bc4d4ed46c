test "it agrees with the built-in sort, which is stable too" (items: List<u64>) {
  var sorted = List.filled(items.size, u64(0))
  ends = sort_into(edit sorted, 5, at => items[at], item => item % 5, item => item / 2)
  expect sorted == items.sorted_by(item => item % 5).map(item => item / 2)
  expect ends == List.filled_by(5, key => items.count(item => item % 5 <= key))
}
