import random

// The plain way: sort all of the pairs, and drop the repeats and those of a species with itself.
fn plain_pairs(pairs: [(Species, Species)]) -> List<(Species, Species)> {
  Set.of(pairs).keys().filter(((row, neighbor)) => row != neighbor).sorted()
}

fn Rows.pairs(self) -> List<(Species, Species)> {
  var pairs = List<(Species, Species)>()
  for number in 0..@starts.count() - 1 {
    for neighbor in @of(Species(number)) { pairs.push((Species(number), neighbor)) }
  }

  pairs
}

test "the rows are the sorted pairs, though the web grew between batches" (seed: u16, size: u8) {
  species_count = each(1, 2, 64, 65, 255, 256, 257, 1000, 2049, 5000, 33_000)
  var rng = random.new(seed), pairs = List<(Species, Species)>(), batches = List<Batch>()
  for known in [1, species_count.ceil_div(9), species_count.ceil_div(2), species_count] {
    some_species = List.filled_by(12, _ => Species(rng.below(known))) + [Species(known - 1)]
    more = List.filled_by(size, _ => (some_species[rng.below(13)], some_species[rng.below(13)]))
    batches.push(Batch.pack(known, more.size, at => entry_of(more[at].0, more[at].1)))
    pairs.append(more)
  }

  made = directions_of(species_count, batches)
  expect made.forward.starts.count() == species_count + 1
  expect made.forward.pairs() == plain_pairs(pairs)
  expect made.backward.pairs() == plain_pairs(pairs.map(((row, neighbor)) => (neighbor, row)))
  expect made.self_linked
    == Set.of(pairs.filter(pair => pair.0 == pair.1).map(pair => pair.0)).keys().sorted()
}

test "entries are unpacked and sorted at every width, up to the most species" (seed: u16) {
  species_count = min(1 << each(9..=32), 0xffff_ffff)
  layout = Layout.of(species_count)
  last = (species_count - 1) >> layout.row_bits
  first_row = last << layout.row_bits
  var rng = random.new(seed)
  entries = List.filled_by(20, _ => {
    entry_of(Species(rng.below(species_count - first_row)), Species(rng.below(species_count)))
  })

  packed = Batch.pack(species_count, 20, at => entries[at] + entry_of(Species(first_row), 0))
  var unpacked = List.filled(packed.count_in(layout, last), Entry(0))
  batch.unpack([packed], layout, last, edit unpacked)
  expect unpacked == entries
  expect radix_sorted(unpacked, layout) == entries.sorted()
}

// Each species has a row, and the empty ones start where the next does.
fn is_sound(rows: [List<Species>]) -> Bool {
  var starts = Offsets.new()
  for count in 1..=rows.size { starts.push(rows[..count].sum(row => row.size)) }
  are_sound_rows(starts, rows.flat_map(row => row), 0, rows.size)
}

test is_sound {
  []                          => true
  [[], [0, 2, 3], [], [0, 1]] => true
  [[], [0, 3, 2], [], [0, 1]] => false
  [[], [0, 2, 2], [], [0, 1]] => false
  [[], [0, 1, 3], [], [0, 1]] => false
  [[], [0, 2, 4], [], [0, 1]] => false
  [[], [0, 2, 3], [], [0, 3]] => false
}
