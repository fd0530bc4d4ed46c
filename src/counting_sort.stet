// A stable counting sort, which is every pass of building the index.

const block = 4

// Writes a value for each of `sorted.size` items, in the order of their keys, and returns where
// each key's values end.
pub inline fn sort_into<T: Plain>(
  edit sorted: [T],
  key_count: Size,
  item_at: fn(Int) -> u64,
  key_of: fn(u64) -> u64,
  value_of: fn(u64) -> T,
) -> List<Int> {
  var places = List.filled(key_count, 0), total = 0
  for at in 0..sorted.size { places[key_of(item_at(at))] += 1 }
  for edit place in places { total += replace(edit place, total) }

  // It takes half the time to find and prefetch a few places, and only then write to them.
  whole = sorted.size - sorted.size % block
  for first in 0..whole by block {
    var items = [u64(0); block], targets = [0; block]
    for lane in 0..block {
      items[lane] = item_at(first + lane)
      targets[lane] = next_place(edit places[key_of(items[lane])])
      sorted.prefetch(targets[lane])
    }

    for lane in 0..block { sorted[targets[lane]] = value_of(items[lane]) }
  }

  for at in whole..sorted.size {
    item = item_at(at)
    sorted[next_place(edit places[key_of(item)])] = value_of(item)
  }

  places
}

inline fn next_place(edit place: Int) -> Int { replace(edit place, place + 1) }
