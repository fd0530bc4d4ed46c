// One direction of a web's index: for each species, its neighbors in ascending order, once each.
import parallel
import ./batch { Batch, Bits, Entry, Layout, entry_of, neighbor_of, row_of }
import ./counting_sort
import ./offsets { Offsets }
import ./web { Species }

// A radix sort's counts for a digit of this size stay in the fastest cache.
const widest_digit = 12

// The row of species s is neighbors[starts.at(s)..starts.at(s + 1)].
pub type Rows { pub readonly starts: Offsets, pub readonly neighbors: List<Species> }

pub inline fn Rows.of(self, species: Species) -> [Species] {
  (start, end) = @starts.span(species)
  @neighbors[start..end]
}

pub inline fn Rows.degree(self, species: Species) -> Int {
  (start, end) = @starts.span(species)
  end - start
}

// Starts fetching the first keys of a species' row. Prefetch its place in `starts` first.
pub inline fn Rows.prefetch_row(self, species: Species) {
  start = @starts.at(species)
  @neighbors.prefetch(start)
  @neighbors.prefetch(start + 7)
}

// Starts fetching up to 16 cache lines of a species' row.
pub inline fn Rows.prefetch_long_row(self, species: Species) {
  (start, end) = @starts.span(species)
  for at in start..min(end + 15, start + 256) by 16 { @neighbors.prefetch(at) }
}

// Starts fetching the last keys of a species' row.
pub inline fn Rows.prefetch_row_end(self, species: Species) {
  (start, end) = @starts.span(species)
  @neighbors.prefetch(end - 1)
  @neighbors.prefetch(end - 16)
  @neighbors.prefetch(max(end - 32, start))
}

// A link from a species to itself is in neither direction's rows.
pub data Index { forward: Rows, backward: Rows, self_linked: List<Species> }

// The entries may come in any order, and one that's repeated counts once.
pub fn index(species_count: Size, take batches: List<Batch>) -> Index {
  layout = Layout.of(species_count)
  bounds = bucket_bounds(batches, species_count)
  var neighbors = List.filled(bounds[bounds.size - 1], Species(0))
  var buckets = parallel.map_parts(edit neighbors, bounds, (number, edit room) => {
    sort_bucket(batches, species_count, number, edit room)
  })

  batches = []
  kept = close_gaps(edit neighbors, bounds, buckets.map(bucket => bucket.kept))
  forward = Rows { starts: joined(buckets.map(bucket => bucket.ends[..]), kept), neighbors }
  self_linked = buckets.flat_map(bucket => bucket.self_linked)
  for bucket in take buckets { batches.push(take bucket.reversed) }

  // Those are in the order of their new neighbors already, and have no repeats.
  back_bounds = bucket_bounds(batches, species_count)
  var back = List.filled(forward.neighbors.size, Species(0))
  ends = parallel.map_parts(edit back, back_bounds, (number, edit room) => {
    var entries = List.filled(room.size, Entry(0))
    batch.unpack(batches, layout, number, edit entries)
    row_count = rows_in(species_count, number)
    counting_sort
      .sort_into(edit room, row_count, at => entries[at], entry => entry >> 32, neighbor_of)
      .map(end => u32.wrap(end))
  })

  batches = []
  backward = Rows { starts: joined(ends.map(list => list[..]), back_bounds), neighbors: back }
  Index { forward, backward, self_linked }
}

// Returns where each bucket's entries would start if they were all in one list, and then its size.
fn bucket_bounds(batches: [Batch], species_count: Size) -> List<Int> {
  layout = Layout.of(species_count)
  var bounds = List.filled(species_count.ceil_div(1 << layout.row_bits) + 1, 0)
  for batch in batches {
    for bucket in 0..bounds.size - 1 { bounds[bucket + 1] += batch.count_in(layout, bucket) }
  }

  for bucket in 1..bounds.size { bounds[bucket] += bounds[bucket - 1] }
  bounds
}

fn rows_in(species_count: Size, bucket: Int) -> Int {
  row_bits = Layout.of(species_count).row_bits
  min(1 << row_bits, species_count - (bucket << row_bits))
}

// `ends` has the low bits of where each row ends among the bucket's `kept` neighbors, and
// `reversed` has the same links for the other direction.
data SortedBucket { kept: Int, ends: List<u32>, self_linked: List<Species>, reversed: Batch }

// Writes a bucket's rows at the start of `room`, which has space for all of its entries.
fn sort_bucket(
  batches: [Batch],
  species_count: Size,
  bucket: Int,
  edit room: [Species],
) -> SortedBucket {
  layout = Layout.of(species_count)
  var entries = List.filled(room.size, Entry(0))
  batch.unpack(batches, layout, bucket, edit entries)
  entries = radix_sorted(entries, layout)

  first_row = Species(bucket << layout.row_bits)
  var ends = List.filled(rows_in(species_count, bucket), 0)
  var self_linked = List<Species>(), kept = 0, previous = Entry.max_value()
  for at in 0..entries.size {
    entry = entries[at]
    if entry == replace(edit previous, entry) { continue }
    (species, neighbor) = (first_row + row_of(entry), neighbor_of(entry))
    if species == neighbor {
      self_linked.push(species)
      continue
    }

    room[kept] = neighbor
    entries[kept] = entry_of(neighbor, species)
    kept += 1
    ends[row_of(entry)] = kept
  }

  // A row with no neighbors ends where the one before it does.
  var reached = 0
  low_ends = ends.map(end => {
    reached = max(reached, end)
    u32.wrap(reached)
  })

  reversed = Batch.pack_near(species_count, first_row, layout.row_bits, kept, at => entries[at])
  SortedBucket { kept, ends: low_ends, self_linked, reversed }
}

fn radix_sorted(take entries: List<Entry>, layout: Layout) -> List<Entry> {
  if entries.size < 2 { return entries }
  var spare = List.filled(entries.size, Entry(0))
  for (lowest, bits) in [(0, layout.species_bits), (32, layout.row_bits)] {
    passes = bits.ceil_div(widest_digit)
    for pass in 0..passes {
      width = bits.ceil_div(passes)
      sort_by_digit(entries, edit spare, lowest + pass * width, width)
      swap(edit entries, edit spare)
    }
  }

  entries
}

type Shift = Int where 0 <= it < 64

fn sort_by_digit(entries: [Entry], edit sorted: [Entry], shift: Shift, width: Bits) {
  require entries.size == sorted.size

  mask = (u64(1) << width) - 1
  _ = counting_sort.sort_into(
    edit sorted,
    1 << width,
    at => entries[at],
    entry => (entry >> shift) & mask,
    it => it,
  )
}

// Moves each bucket's neighbors down over the room that repeats left, and returns the new bounds.
fn close_gaps(edit neighbors: List<Species>, bounds: [Int], counts: [Int]) -> List<Int> {
  var closed: List<Int> = [0]
  for bucket, count in counts {
    if closed[bucket] < bounds[bucket] {
      neighbors.copy_items(bounds[bucket], closed[bucket], count)
    }

    closed.push(closed[bucket] + count)
  }

  neighbors.truncate(closed[counts.size])
  closed
}

// Makes one list from the ends of each bucket's rows, given where each bucket starts.
fn joined(ends: [[u32]], bounds: [Int]) -> Offsets {
  var low = List.filled(ends.sum(list => list.size) + 1, u32(0))
  if ends.first() is some(first) {
    low[1..].parallel_chunks(first.size, (start, edit chunk) => {
      bucket = start / first.size
      base = u32.wrap(bounds[bucket])
      for row, end in ends[bucket] { chunk[row] = base +% end }
    })
  }

  Offsets.of_low_bits(low, bounds[ends.size])
}
