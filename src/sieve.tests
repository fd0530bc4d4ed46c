test "a sieve lets all of its row through, whatever rows it had before" (rows: List<List<u32>>) {
  long = List.filled_by(500, at => Species(4001 * at))
  var sieve = Sieve.new(each(1, 100, 1_000_000))
  for owner, row in rows + [long] + rows {
    sieve.offer(Species(owner), row, row.size)
    expect sieve.is_ready and row.all(key => sieve.may_have(key))
  }
}

test "it forgets the rows before, also when its stamps start over" {
  var sieve = Sieve.new(1000)
  for owner in 0..600 {
    sieve.offer(Species(owner), [Species(owner)], 1)
    expect List.filled_by(600, key => key).filter(key => sieve.may_have(Species(key))) == [owner]
  }
}

test "a long row waits for enough joins" {
  var sieve = Sieve.new(1000)
  sieve.offer(1, [5], 1)
  row = List.filled_by(3 * keys_per_join, key => Species(key))
  for joins in 1..=4 {
    sieve.offer(2, row, 1)
    expect sieve.is_ready == (joins >= 3)
  }
}

test "it counts and finds the same keys in blocks as one at a time" {
  var sieve = Sieve.new(100)
  sieve.offer(0, [0, 1, 7, 8, 15, 16, 17, 29, 66], 1)
  keys = List.filled_by(70, key => Species(key))
  for end in 0..=keys.size {
    for start in 0..=end {
      expect sieve.count_in(keys, start, end) == keys[start..end].count(key => sieve.may_have(key))
      rest = keys[start..end]
      expect sieve.find_in(rest) == (rest.find_where(key => sieve.may_have(key)) else rest.size)
    }
  }
}
