type Key = u32 where it < 12

fn ascending(keys: [Key]) -> List<Species> { Set.of(keys).keys().map(key => Species(key)).sorted() }

test "seek finds every place in lists of every length up to 70" {
  for size in 0..=70 {
    keys = List.filled_by(size, at => Species(2 * at + 1))
    for target in 0..=2 * size + 2 {
      expect seek(keys, Species(target)) == keys.count(key => key < target)
    }
  }
}

test "leapfrogging visits just the common keys, in order" (
  first: List<Key>,
  others: List<List<Key>>,
  start: Key,
) {
  lists = [ascending(first)] + others.first_items(3).map(keys => ascending(keys))
  var cursors = List<Cursor>()
  for keys in lists { cursors.push(keys) }

  var found = List<Species>(), lowest = Species(start)
  while next_common(edit cursors, lowest) is some(key) {
    found.push(key)
    lowest = key + 1
  }

  expect found == lists[0].filter(key => key >= start and lists.all(keys => keys.has(key)))
}
