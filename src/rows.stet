// One direction of a web's index: for each species, its neighbors in ascending order, once each.
import parallel
import ./batch { Batch, Bits, Entry, Layout, entry_of, neighbor_of, row_of }
import ./counting_sort
import ./leapfrog { is_ascending }
import ./offsets { Offsets }
import ./web { Species }

// A radix sort's counts for a digit of this size stay in the fastest cache.
const widest_digit = 12

const rows_per_check = 512
const short_row = 32

// The row of species s is neighbors[starts.at(s)..starts.at(s + 1)].
pub type Rows { pub readonly starts: Offsets, pub readonly neighbors: List<Species> }
  claim every species in 0..@starts.count() - 1 { is_sound_row(@starts, @neighbors, species) }

// A species' row is in ascending order, and has only other species of the same web.
spec fn is_sound_row(starts: Offsets, neighbors: [Species], species: Int) -> Bool {
  opaque

  (start, end) = (starts.position(species), starts.position(species + 1))
  0 <= start <= end <= neighbors.size
    and is_ascending(neighbors[start..end])
    and every key in neighbors[start..end] { key != species and key < starts.count() - 1 }
}

// The sorts that make the rows aren't proved, and a leapfrog would miss matches in a row that's out
// of order. So every row is checked before a search can see it.
fn Rows.checked(take starts: Offsets, take neighbors: List<Species>) -> Rows {
  count = starts.count() - 1
  verdicts = parallel.filled_by(count.ceil_div(rows_per_check), number => {
    first = number * rows_per_check
    are_sound_rows(starts, neighbors, first, min(first + rows_per_check, count))
  })

  if verdicts.has(false) { panic("the web's index is out of order") }
  prove every species in 0..count { is_sound_row(starts, neighbors, species) } by {
    prove verdicts[species / rows_per_check]
  }

  Rows { starts, neighbors }
}

// Most rows have a few keys, and a loop for each would mostly wait on mispredicted branches. So
// this notes which row each key is in, and then tests all of them in one loop.
simd fn are_sound_rows(starts: Offsets, neighbors: [Species], first: Size, end: Size) -> Bool {
  require first <= end < starts.count(), end - first <= rows_per_check
  claim if result {
    every species in first..end { is_sound_row(starts, neighbors, species) }
  }

  base = starts.at(first)
  keys = neighbors[base..starts.at(end)]
  var rows = List.filled(keys.size + short_row, u16(0))
  for row in 0..end - first {
    invariant every done in first..first + row {
      base <= starts.position(done) <= starts.position(done + 1) <= starts.position(first + row)
    }

    invariant every done in first..first + row {
      every at in starts.position(done) - base..starts.position(done + 1) - base {
        at < rows.size and rows[at] == done - first
      }
    }

    // The next rows write over what a short one has too many.
    (start, stop) = starts.span(first + row)
    if start > stop { return false }
    rows[start - base..start - base + short_row].fill(u16(row))
    if stop - start > short_row { rows[start - base..stop - base].fill(u16(row)) }
  }

  is_sound = are_sound_keys(keys, rows[..keys.size], Species(first), Species(starts.count() - 1))
  prove if is_sound {
    every species in first..end { is_sound_row(starts, neighbors, species) }
  } by {
    prove every species in first..end { is_sound_row(starts, neighbors, species) } by {
      spec (start, stop) = (starts.position(species), starts.position(species + 1))

      prove every at in start + 1..stop { neighbors[at - 1] < neighbors[at] }
    }
  }

  is_sound
}

// The key at each position is in the row of species `first + rows[at]`.
inline fn are_sound_keys(keys: [Species], rows: [u16], first: Species, limit: Species) -> Bool {
  require rows.size == keys.size
  claim if result {
    every at, key in keys { key < limit and key != first + rows[at] }
  }

  claim if result {
    every at in 1..keys.size { rows[at - 1] != rows[at] or keys[at - 1] < keys[at] }
  }

  var is_sound = true
  for at, key in keys { is_sound &= (key < limit) & (key != first +% u32(rows[at])) }
  for at in 1..keys.size {
    is_sound &= (rows[at - 1] != rows[at]) | (keys[at - 1] < keys[at])
  }

  is_sound
}

pub spec fn Rows.species_count(self) -> Int { @starts.count() - 1 }

// A species' neighbors, for claims. A number that isn't a species has none.
pub spec fn Rows.row(self, species: Int) -> [Species] {
  opaque

  claim is_ascending(result)
  claim every key in result { key != species and key < @species_count() }

  if not (0 <= species < @species_count()) { return [] }
  prove is_sound_row(@starts, @neighbors, species)
  @neighbors[@starts.position(species)..@starts.position(species + 1)]
}

// The number of owners whose rows have a key.
pub spec fn Rows.times_met(self, owners: [Species], key: Species) -> Int {
  owners.count(owner => @row(owner).has(key))
}

// Returns where a species' row starts and ends among the neighbors.
pub inline fn Rows.span(self, species: Species) -> (Int, Int) {
  claim species < @species_count() and 0 <= result.0 <= result.1 <= @neighbors.size
  claim @neighbors[result.0..result.1] == @row(species)

  @starts.span(species)
}

pub inline fn Rows.of(self, species: Species) -> [Species] {
  claim result == @row(species)

  (start, end) = @span(species)
  @neighbors[start..end]
}

pub inline fn Rows.degree(self, species: Species) -> Int {
  claim result == @row(species).size

  (start, end) = @span(species)
  end - start
}

// Starts fetching the first keys of a species' row. Prefetch its place in `starts` first.
pub inline fn Rows.prefetch_row(self, species: Species) {
  start = @starts.at(species)
  @neighbors.prefetch(start)
  @neighbors.prefetch(start + 7)
}

// Starts fetching up to 16 cache lines of a species' row.
pub inline fn Rows.prefetch_long_row(self, species: Species) {
  (start, end) = @starts.span(species)
  for at in start..min(end + 15, start + 256) by 16 { @neighbors.prefetch(at) }
}

// Starts fetching the last keys of a species' row.
pub inline fn Rows.prefetch_row_end(self, species: Species) {
  (start, end) = @starts.span(species)
  @neighbors.prefetch(end - 1)
  @neighbors.prefetch(end - 16)
  @neighbors.prefetch(max(end - 32, start))
}

// Both directions of a web's index. A link from a species to itself is in neither one's rows.
pub data Directions { forward: Rows, backward: Rows, self_linked: List<Species> }

// The entries may come in any order, and one that's repeated counts once.
pub fn directions_of(species_count: Size, take batches: List<Batch>) -> Directions {
  layout = Layout.of(species_count)
  bounds = bucket_bounds(batches, species_count)
  var neighbors = List.filled(bounds[bounds.size - 1], Species(0))
  var buckets = parallel.map_parts(edit neighbors, bounds, (number, edit room) => {
    sort_bucket(batches, species_count, number, edit room)
  })

  batches = []
  kept = close_gaps(edit neighbors, bounds, buckets.map(bucket => bucket.kept))
  forward = Rows.checked(joined(buckets.map(bucket => bucket.ends[..]), kept), neighbors)
  self_linked = buckets.flat_map(bucket => bucket.self_linked)
  for bucket in take buckets { batches.push(take bucket.reversed) }

  // Those are in the order of their new neighbors already, and have no repeats.
  back_bounds = bucket_bounds(batches, species_count)
  var back = List.filled(forward.neighbors.size, Species(0))
  ends = parallel.map_parts(edit back, back_bounds, (number, edit room) => {
    var entries = List.filled(room.size, Entry(0))
    batch.unpack(batches, layout, number, edit entries)
    row_count = rows_in(species_count, number)
    counting_sort
      .sort_into(edit room, row_count, at => entries[at], entry => entry >> 32, neighbor_of)
      .map(end => u32.wrap(end))
  })

  batches = []
  backward = Rows.checked(joined(ends.map(list => list[..]), back_bounds), back)
  Directions { forward, backward, self_linked }
}

// Returns where each bucket's entries would start if they were all in one list, and then its size.
fn bucket_bounds(batches: [Batch], species_count: Size) -> List<Int> {
  layout = Layout.of(species_count)
  var bounds = List.filled(species_count.ceil_div(1 << layout.row_bits) + 1, 0)
  for batch in batches {
    for bucket in 0..bounds.size - 1 { bounds[bucket + 1] += batch.count_in(layout, bucket) }
  }

  for bucket in 1..bounds.size { bounds[bucket] += bounds[bucket - 1] }
  bounds
}

fn rows_in(species_count: Size, bucket: Int) -> Int {
  row_bits = Layout.of(species_count).row_bits
  min(1 << row_bits, species_count - (bucket << row_bits))
}

// `ends` has the low bits of where each row ends among the bucket's `kept` neighbors, and
// `reversed` has the same links for the other direction.
data SortedBucket { kept: Int, ends: List<u32>, self_linked: List<Species>, reversed: Batch }

// Writes a bucket's rows at the start of `room`, which has space for all of its entries.
fn sort_bucket(
  batches: [Batch],
  species_count: Size,
  bucket: Int,
  edit room: [Species],
) -> SortedBucket {
  layout = Layout.of(species_count)
  var entries = List.filled(room.size, Entry(0))
  batch.unpack(batches, layout, bucket, edit entries)
  entries = radix_sorted(entries, layout)

  first_row = Species(bucket << layout.row_bits)
  var ends = List.filled(rows_in(species_count, bucket), 0)
  var self_linked = List<Species>(), kept = 0, previous = Entry.max_value()
  for at in 0..entries.size {
    entry = entries[at]
    if entry == replace(edit previous, entry) { continue }
    (species, neighbor) = (first_row + row_of(entry), neighbor_of(entry))
    if species == neighbor {
      self_linked.push(species)
      continue
    }

    room[kept] = neighbor
    entries[kept] = entry_of(neighbor, species)
    kept += 1
    ends[row_of(entry)] = kept
  }

  // A row with no neighbors ends where the one before it does.
  var reached = 0
  low_ends = ends.map(end => {
    reached = max(reached, end)
    u32.wrap(reached)
  })

  reversed = Batch.pack_near(species_count, first_row, layout.row_bits, kept, at => entries[at])
  SortedBucket { kept, ends: low_ends, self_linked, reversed }
}

fn radix_sorted(take entries: List<Entry>, layout: Layout) -> List<Entry> {
  if entries.size < 2 { return entries }
  var spare = List.filled(entries.size, Entry(0))
  for (lowest, bits) in [(0, layout.species_bits), (32, layout.row_bits)] {
    passes = bits.ceil_div(widest_digit)
    for pass in 0..passes {
      width = bits.ceil_div(passes)
      sort_by_digit(entries, edit spare, lowest + pass * width, width)
      swap(edit entries, edit spare)
    }
  }

  entries
}

type Shift = Int where 0 <= it < 64

fn sort_by_digit(entries: [Entry], edit sorted: [Entry], shift: Shift, width: Bits) {
  require entries.size == sorted.size

  mask = (u64(1) << width) - 1
  _ = counting_sort.sort_into(
    edit sorted,
    1 << width,
    at => entries[at],
    entry => (entry >> shift) & mask,
    it => it,
  )
}

// Moves each bucket's neighbors down over the room that repeats left, and returns the new bounds.
fn close_gaps(edit neighbors: List<Species>, bounds: [Int], counts: [Int]) -> List<Int> {
  var closed: List<Int> = [0]
  for bucket, count in counts {
    if closed[bucket] < bounds[bucket] {
      neighbors.copy_items(bounds[bucket], closed[bucket], count)
    }

    closed.push(closed[bucket] + count)
  }

  neighbors.truncate(closed[counts.size])
  closed
}

// Makes one list from the ends of each bucket's rows, given where each bucket starts.
fn joined(ends: [[u32]], bounds: [Int]) -> Offsets {
  var low = List.filled(ends.sum(list => list.size) + 1, u32(0))
  if ends.first() is some(first) {
    low[1..].parallel_chunks(first.size, (start, edit chunk) => {
      bucket = start / first.size
      base = u32.wrap(bounds[bucket])
      for row, end in ends[bucket] { chunk[row] = base +% end }
    })
  }

  Offsets.of_low_bits(low, bounds[ends.size])
}
