test "it numbers names as the built-in Map does" (batches: List<List<u8>>) {
  var table = NameTable.new(), model = Map<Text, Int>(), batch = NameList.new()
  for numbers in batches {
    texts = numbers.map(number => "{number}")
    batch.clear()
    for text in texts { batch.push(text) }
    expect table.number_all(batch).map(species => Int(species))
      == texts.map(text => model.get_or_insert(text, model.size))
  }

  expect table.names.count() == model.size
  for text, number in model { expect table.names.name(number) == text.bytes }
}

test "two names with the same hash stay apart, even past the last slot" {
  var table = NameTable.new()
  for name in ["a", "b", "c", "d", "e"] { _ = table.number(name, xxh.xxh64(name)) }
  expect ["x", "y", "x", "y"].map(name => table.number(name, u64.max_value())) == [5, 6, 5, 6]
}
