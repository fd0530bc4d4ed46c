// Gives each species' name a number. A name isn't empty, and has no control character.
//
// With a million names, loading a web is mostly waiting for memory. So a lookup reads one cache
// line for a short name and one or two more for a long one, and names are looked up in groups,
// which ask for all of their memory before they need any.
import masks
import parallel
import ./offsets { Offsets }
import ./web { Species }

// It follows each name in a NameList, so that a name can be checked without looking up its size.
const terminator: u8 = '\t'

// Names that are stored end to end.
pub type NameList { bytes: List<u8>, starts: Offsets }

pub fn NameList.new() -> NameList { NameList { bytes: [], starts: Offsets.new() } }

pub inline fn NameList.count(self) -> Int { @starts.count() - 1 }

pub inline fn NameList.name(self, number: Int) -> [u8] {
  (start, end) = @starts.span(number)
  @bytes[start..end - 1]
}

pub inline fn NameList.push(edit self, name: [u8]) {
  @bytes.extend(name)
  @bytes.push(terminator)
  @starts.push(@bytes.size)
}

// Returns the species' names in lines of so many columns, with tabs between those.
pub fn NameList.table_of(self, species: [Species], columns: Int) -> List<u8> {
  var size = 0
  for at, number in species {
    if species.get(at + 16) is some(later) { @starts.prefetch(later) }
    (start, end) = @starts.span(number)
    size += end - start
  }

  // A name is copied as 32 bytes if it fits, so the last needs room to spare.
  var lines = List.filled(size + 32, u8(0)), filled = 0, column = 0
  for at, number in species {
    if species.get(at + 16) is some(later) {
      @bytes.prefetch(@starts.at(later))
      @bytes.prefetch(@starts.at(later) + 31)
    }

    (start, end) = @starts.span(number)
    if end - start <= 32 and start + 32 <= @bytes.size {
      lines[filled..filled + 32].copy_from(@bytes[start..start + 32])
    } else {
      lines[filled..filled + end - start].copy_from(@bytes[start..end])
    }

    filled += end - start
    column = if column + 1 == columns { 0 } else { column + 1 }
    lines[filled - 1] = if column == 0 { '\n' } else { '\t' }
  }

  lines.truncate(size)
  lines
}

// A name of up to 8 bytes is its own key, if that leaves the top bit clear. Any other's key has
// that bit, and a hash in the rest of its high half. In the table, its low half then has the low
// bits of the name's place in the NameList.
pub type Key = u64

const hashed: Key = 1 << 63
const high_half: Key = 0xffff_ffff_0000_0000

inline fn is_hashed(key: Key) -> Bool { key >= hashed }

// The bits of a key in the table that depend only on its name.
inline fn name_bits(key: Key) -> u64 {
  if is_hashed(key) { high_half } else { u64.max_value() }
}

// A name in a text.
pub data Mention { key: Key, start: Int, end: Int }

pub inline fn Mention.of(text: [u8], start: Int, end: Int) -> Mention {
  Mention { key: key_of(text, start, end), start, end }
}

inline fn key_of(text: [u8], start: Int, end: Int) -> Key {
  size = end - start
  if size > 8 { return hashed_key(text[start..end]) }
  word = if start + 8 <= text.size {
    text.load_le64(start)
  } else {
    text[start..].load_le64_padded()
  }

  key = word & (u64.max_value() >> (64 - 8 * size))
  if is_hashed(key) { (mixed(key, 0) | hashed) & high_half } else { key }
}

// Its last four reads overlap as need be, so that a name of up to 32 bytes takes no branch.
inline fn hashed_key(name: [u8]) -> Key {
  require name.size > 8

  var hash = u64(name.size), at = 0
  while name.size - at > 32 {
    hash = mixed(name.load_le64(at) ^ hash, name.load_le64(at + 8))
    at += 16
  }

  last = name.size - 8
  front = mixed(name.load_le64(at) ^ hash, name.load_le64(min(at + 8, last)))
  back = mixed(name.load_le64(min(at + 16, last)) ^ front, name.load_le64(last))
  (back | hashed) & high_half
}

inline fn mixed(a: u64, b: u64) -> u64 {
  (x, y) = (a ^ 0x9e37_79b9_7f4a_7c15, b ^ 0xd1b5_4a32_d192_ed03)
  (x *% y) ^ x.mul_high(y)
}

// No species gets this number, which also lets the search count one past the last.
const nobody: Species = 0xffff_ffff

pub type TooManySpecies {}

const slots = 5

// One cache line. Its first `count` slots are in use, and the other keys are 0, which no name has.
data Bucket { keys: [Key; slots], species: [Species; slots], count: u32 }

const empty_bucket = Bucket { keys: [0; slots], species: [0; slots], count: 0 }

// Returns a bit for each slot that may have the name with this key.
inline fn Bucket.matches(self, key: Key) -> u32 {
  mask = name_bits(key)
  var found: u32 = 0
  for slot in 0..slots { found |= u32(@keys[slot] & mask == key) << slot }
  found
}

// A name is in the first bucket that had room, from its home on. Some bucket always has room.
pub type NameTable { pub readonly names: NameList, buckets: List<Bucket> }

pub fn NameTable.new() -> NameTable { NameTable { names: NameList.new(), buckets: [empty_bucket] } }

pub fn NameTable.into_names(take self) -> NameList { take @names }

// Homes keep their order as the table grows.
inline fn home_of(key: Key, bucket_count: Size) -> Int {
  Int(mixed(key, 0).mul_high(u64(bucket_count)))
}

pub inline fn NameTable.prefetch(self, key: Key) { @buckets.prefetch(home_of(key, @buckets.size)) }

// The mentions in some text whose names weren't in the table, in order.
pub type Strangers { names: NameList, keys: List<Key>, places: List<Int> }

pub fn Strangers.new() -> Strangers { Strangers { names: NameList.new(), keys: [], places: [] } }

pub fn Strangers.count(self) -> Int { @keys.size }

// How many mentions to pass to `look_up`, so that their lines fit in the cache together.
pub const group_size = 256

// Adds the number of each mention to `numbers`. A name that has none yet is added to `strangers`,
// and `enroll` fills in its place. Prefetch each key first.
pub simd fn NameTable.look_up(
  self,
  text: [u8],
  mentions: [Mention],
  edit numbers: List<Species>,
  edit strangers: Strangers,
) {
  require mentions.size <= group_size

  first_place = numbers.size
  numbers.grow_by(mentions.size, nobody)
  edit found = numbers[first_place..]

  // Most names are in the first slot of their home that has their key.
  var starts = [u32(0); group_size], all_keys: Key = 0
  (buckets, stored) = (@buckets[..], @names.bytes[..])
  for at, mention in mentions {
    home = home_of(mention.key, buckets.size)
    bucket = buckets[home]
    matches = bucket.matches(mention.key)
    slot = min(matches.trailing_zeros(), slots - 1)
    found[at] = bucket.species[slot] | if matches == 0 { nobody } else { 0 }
    all_keys |= mention.key
    if is_hashed(mention.key) {
      starts[at] = u32.wrap(bucket.keys[slot])
      stored.prefetch(starts[at])
      stored.prefetch(starts[at] + 31)
    }
  }

  if is_hashed(all_keys) {
    are_starts_whole = stored.size <= u32.max_value()
    for at, mention in mentions {
      if is_hashed(mention.key)
          and not (are_starts_whole and is_stored_at(stored, starts[at], text, mention)) {
        found[at] = nobody
      }
    }
  }

  var doubtful = [u8(0); group_size], doubts = 0
  for at, species in found {
    doubtful[doubts] = u8(at)
    doubts += Int(species == nobody)
  }

  for at in doubtful[..doubts] {
    buckets.prefetch(home_of(mentions[at].key, buckets.size) + 1)
  }

  for at in doubtful[..doubts] {
    mention = mentions[at]
    name = text[mention.start..mention.end]
    found[at] = @probe(mention.key, name).0
    if found[at] == nobody {
      strangers.names.push(name)
      strangers.keys.push(mention.key)
      strangers.places.push(first_place + at)
    }
  }
}

// Returns whether the stored name that begins at `start` is the one that's mentioned.
inline fn is_stored_at(stored: [u8], start: Size, text: [u8], mention: Mention) -> Bool {
  size = mention.end - mention.start
  if size < 32 and start + 32 <= stored.size and mention.start + 32 <= text.size {
    (ours, theirs) = (stored[start..start + 32], text[mention.start..mention.start + 32])
    differences = masks.bitmask_x32(at => ours[at] != theirs[at])
    return (differences.trailing_zeros() >= size) & (ours[size] == terminator)
  }

  stored.get(start + size) == terminator
    and stored[start..start + size] == text[mention.start..mention.end]
}

// Returns the name's number, or `nobody`, and the bucket where the search ended.
inline fn NameTable.probe(self, key: Key, name: [u8]) -> (Species, Int) {
  var at = home_of(key, @buckets.size)
  loop {
    bucket = @buckets[at]
    var matches = bucket.matches(key)
    while matches != 0 {
      species = bucket.species[matches.trailing_zeros()]
      if not is_hashed(key) or @names.name(species) == name { return (species, at) }
      matches &= matches - 1
    }

    if bucket.count < slots { return (nobody, at) }
    at = if at + 1 == @buckets.size { 0 } else { at + 1 }
  }
}

// Fills in the strangers' places in `numbers`. A name that's still new gets the next number.
pub fn NameTable.enroll(edit self, strangers: Strangers, edit numbers: [Species]) {
  @reserve(strangers.count())
  for key in strangers.keys.first_items(16) { @prefetch(key) }
  for at, key in strangers.keys {
    if strangers.keys.get(at + 16) is some(later) { @prefetch(later) }
    name = strangers.names.name(at)
    var (species, bucket) = @probe(key, name)
    if species == nobody {
      species = Species(@names.count())
      if species == nobody { fail TooManySpecies {} }
      start = u64(u32.wrap(@names.bytes.size))
      @buckets[bucket].add(key | (start & ~name_bits(key)), species)
      @names.push(name)
    }

    numbers[strangers.places[at]] = species
  }
}

inline fn Bucket.add(edit self, key: Key, species: Species) {
  @keys[@count] = key
  @species[@count] = species
  @count += 1
}

// Keeps the table under 70% full, and leaves it 45% full when it has to grow.
fn NameTable.reserve(edit self, more: Int) {
  needed = @names.count() + more
  if 100 * needed < 70 * slots * @buckets.size { return }
  @buckets = spread_out(@buckets, (100 * needed).ceil_div(45 * slots))
}

// Copies the names to a larger table. Each thread fills a stretch of it from one of the old.
fn spread_out(old_buckets: [Bucket], bucket_count: Size) -> List<Bucket> {
  var buckets = List.filled(bucket_count, empty_bucket)
  bounds = List.filled_by(bucket_count.ceil_div(4096) + 1, at => min(4096 * at, bucket_count))
  spilled = parallel.map_parts(edit buckets, bounds, (number, edit stretch) => {
    fill_stretch(old_buckets, bucket_count, bounds[number], edit stretch)
  })

  for (key, species) in spilled.flatten() {
    var at = home_of(key & name_bits(key), bucket_count)
    while buckets[at].count == slots { at = (at + 1) % bucket_count }
    buckets[at].add(key, species)
  }

  buckets
}

// Adds the names whose new homes are in the stretch, and returns those that ran off its end.
fn fill_stretch(
  old_buckets: [Bucket],
  bucket_count: Size,
  first: Int,
  edit stretch: [Bucket],
) -> List<(Key, Species)> {
  old_home = Int(i128(first) * old_buckets.size / bucket_count)
  last_old_home = Int(i128(first + stretch.size) * old_buckets.size / bucket_count)
  var spilled = List<(Key, Species)>()
  for from in old_home..old_home + old_buckets.size {
    bucket = old_buckets[if from < old_buckets.size { from } else { from - old_buckets.size }]
    for slot in 0..bucket.count {
      key = bucket.keys[slot]
      var at = home_of(key & name_bits(key), bucket_count) - first
      if at < 0 or at >= stretch.size { continue }
      while at < stretch.size and stretch[at].count == slots { at += 1 }
      if at < stretch.size {
        stretch[at].add(key, bucket.species[slot])
      } else {
        spilled.push((key, bucket.species[slot]))
      }
    }

    if from >= last_old_home and bucket.count < slots { break }
  }

  spilled
}
