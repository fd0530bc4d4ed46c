// Links on their way into the index: packed tightly, and sorted into up to 256 buckets by their
// row, so that each bucket's rows can later be built by one thread, in its own cache.
import ./counting_sort
import ./web { Species }

const bucket_bits = 8

// A small web has fewer buckets, since each costs some time for every batch.
const fewest_row_bits = 6

// One end of a link, as the row's species in the high half and its neighbor in the low half.
pub type Entry = u64

pub inline fn entry_of(row: Species, neighbor: Species) -> Entry { (u64(row) << 32) | neighbor }

pub inline fn row_of(entry: Entry) -> Species { u32(entry >> 32) }

pub inline fn neighbor_of(entry: Entry) -> Species { u32.wrap(entry) }

pub type Bits = Int where 0 <= it <= 32

// How a web of some size is divided. A bucket has 2^row_bits rows.
pub data Layout { species_bits: Bits, row_bits: Bits }

pub fn Layout.of(species_count: Size) -> Layout {
  species_bits = u32(max(species_count - 1, 0)).bit_width()
  Layout { species_bits, row_bits: max(species_bits - bucket_bits, fewest_row_bits) }
}

// A batch has the layout of the species that were known when it was packed. So its buckets may be
// narrower than those of the finished web, and then several of them make up one of those.
//
// An entry is stored without its bucket's number, and with its neighbor counted from the batch's
// first. For a million species that leaves 3 or 4 bytes.
pub type Batch { format: Format, starts: List<Int>, bytes: List<u8> }

data Format { row_bits: Bits, first_neighbor: Species, neighbor_bits: Bits }

fn Format.entry_bytes(self) -> Int { (@row_bits + @neighbor_bits).ceil_div(8) }

// Packs `count` entries, of species below `species_count`. Each bucket keeps them in order.
pub inline fn Batch.pack(species_count: Size, count: Size, entry_at: fn(Int) -> Entry) -> Batch {
  Batch.pack_near(species_count, 0, Layout.of(species_count).species_bits, count, entry_at)
}

// Packs entries whose neighbors are among the 2^neighbor_bits species from `first_neighbor` on.
pub inline fn Batch.pack_near(
  species_count: Size,
  first_neighbor: Species,
  neighbor_bits: Bits,
  count: Size,
  entry_at: fn(Int) -> Entry,
) -> Batch {
  format = Format { row_bits: Layout.of(species_count).row_bits, first_neighbor, neighbor_bits }
  shift = 32 + min(format.row_bits, 31)
  var sorted = List.filled(count, Entry(0))
  buckets = species_count.ceil_div(1 << format.row_bits)
  ends = counting_sort.sort_into(edit sorted, buckets, entry_at, entry => entry >> shift, it => it)
  Batch { format, starts: [0] + ends, bytes: narrowed(sorted, format) }
}

fn narrowed(entries: [Entry], format: Format) -> List<u8> {
  width = format.entry_bytes()
  row_mask = (u64(1) << format.row_bits) - 1

  // Each entry is written and read as 8 bytes, so the last needs room to spare.
  var bytes = List.filled(entries.size * width + 8, u8(0)), at = 0
  for entry in entries {
    neighbor = neighbor_of(entry) - format.first_neighbor
    bytes.store_le64(at, (((entry >> 32) & row_mask) <<% format.neighbor_bits) | neighbor)
    at += width
  }

  bytes
}

// Returns how many entries are in one of the finished web's buckets.
pub fn Batch.count_in(self, whole: Layout, bucket: Int) -> Int {
  (first, end) = @own_buckets(whole, bucket)
  @starts[end] - @starts[first]
}

// Fills `entries` with those that the batches have in a bucket, in order. Their rows are counted
// from the bucket's first.
pub fn unpack(batches: [Batch], whole: Layout, bucket: Int, edit entries: [Entry]) {
  var filled = 0
  for number, batch in batches {
    if batches.get(number + 8) is some(later) { later.prefetch_start(whole, bucket) }
    if batches.get(number + 4) is some(later) { later.prefetch_entries(whole, bucket) }

    (first, end) = batch.own_buckets(whole, bucket)
    for own in first..end {
      count = batch.starts[own + 1] - batch.starts[own]
      first_row = u64(own - first) << batch.format.row_bits
      batch.widen(batch.starts[own], first_row, edit entries[filled..filled + count])
      filled += count
    }
  }
}

inline fn Batch.widen(self, start: Int, first_row: u64, edit entries: [Entry]) {
  width = @format.entry_bytes()
  Format { row_bits, first_neighbor, neighbor_bits } = @format
  (neighbor_mask, row_mask) = ((u64(1) << neighbor_bits) - 1, (u64(1) << row_bits) - 1)
  bytes = @bytes[..]
  var at = start * width
  for edit entry in entries {
    packed = bytes.load_le64(at)
    row = first_row | ((packed >> neighbor_bits) & row_mask)
    entry = (row <<% 32) | ((packed & neighbor_mask) + first_neighbor)
    at += width
  }
}

inline fn Batch.own_buckets(self, whole: Layout, bucket: Int) -> (Int, Int) {
  finer = whole.row_bits - @format.row_bits
  (min(bucket << finer, @starts.size - 1), min((bucket + 1) << finer, @starts.size - 1))
}

inline fn Batch.prefetch_start(self, whole: Layout, bucket: Int) {
  @starts.prefetch(@own_buckets(whole, bucket).0)
}

inline fn Batch.prefetch_entries(self, whole: Layout, bucket: Int) {
  (first, end) = @own_buckets(whole, bucket)
  width = @format.entry_bytes()
  start = @starts[first] * width
  for at in start..min(@starts[end] * width + 63, start + 512) by 64 { @bytes.prefetch(at) }
}
