const width = 8

// One of three species in each block, so rows often share a block but no species in it.
type Spot = Int where 0 <= it < 3 * width

fn species_at(spot: Spot) -> Species {
  Species(spot / 3 * block_size + [0, 64, block_size - 1][spot % 3])
}

fn row_of(spots: [Spot]) -> List<Block> {
  var row = List.filled(width, no_species)
  set_to(edit row, spots.map(spot => species_at(spot)))
  row
}

test "rows leap past one another to a block that all of them have" {
  (first, second, third) = (row_of([0, 6, 12, 18]), row_of([3, 9, 12, 19]), row_of([0, 15, 20, 21]))
  rows = [first[..], second[..], third[..]]
  expect next_common(rows[..2], 0) == 4
  expect next_common(rows, each(0..=6)) == 6
  expect next_common(rows, each(7, width)) is none
}

test "a join has just the species that are in all of its rows" (
  first: List<Spot>,
  others: List<List<Spot>>,
) {
  lists = [first] + others.first_items(3)
  filled = lists.map(spots => row_of(spots))
  var rows = List<[Block]>()
  for row in filled { rows.push(row) }

  // What an earlier join left mustn't stay in the blocks that are leaped over.
  var joined = List<Block>.filled(width, [u64.max_value(); lanes])
  set_to_common(edit joined, rows)
  expect joined == row_of(first.filter(spot => lists.all(spots => spots.has(spot))))
  for at, spots in lists {
    expect count_common(rows[0], rows[at]) == Set.of(first).count(spot => spots.has(spot))
  }
}
