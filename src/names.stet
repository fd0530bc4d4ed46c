// Gives each species' name a number. A name isn't empty, and has no control character.
//
// With a million names, loading a web is mostly waiting for memory. So a lookup reads one cache
// line for a short name and one or two more for a long one, and names are looked up in groups,
// which ask for all of their memory before they need any.
import masks
import parallel
import ./offsets { Offsets }
import ./ranked_set { RankedSet }
import ./web { Species }

// It follows each name in a NameList, so that a name can be checked without looking up its size.
const terminator: u8 = '\t'

// Names that are stored end to end.
pub type NameList { bytes: List<u8>, starts: Offsets }

pub fn NameList.new() -> NameList { NameList { bytes: [], starts: Offsets.new() } }

pub inline fn NameList.count(self) -> Int { @starts.count() - 1 }

pub inline fn NameList.name(self, number: Int) -> [u8] {
  (start, end) = @starts.span(number)
  @bytes[start..end - 1]
}

// It reads every name in turn, which takes a small part of the time that loading them did.
pub fn NameList.find(self, name: [u8]) -> Species? {
  for number in 0..@count() {
    if @name(number) == name { return Species(number) }
  }

  none
}

pub inline fn NameList.push(edit self, name: [u8]) {
  @bytes.extend(name)
  @bytes.push(terminator)
  @starts.push(@bytes.size)
}

fn NameList.append(edit self, more: NameList) {
  start = @bytes.size
  @bytes.extend(more.bytes)
  @starts.append(more.starts, start)
}

// Returns the species' names in lines of so many columns, with tabs between those. Returns none if
// there are several lines, and they'd take more than `most_bytes`.
pub fn NameList.table_of(self, species: [Species], columns: Int, most_bytes: Int) -> List<u8>? {
  claim if result is some(table) { table.size <= most_bytes or species.size <= columns }
  claim if species.size <= columns { result is not none }

  var size = 0
  for at, number in species {
    if species.get(at + 16) is some(later) { @starts.prefetch(later) }
    (start, end) = @starts.span(number)
    size += end - start
  }

  if size > most_bytes and species.size > columns { return none }

  // A name is copied as 32 bytes if it fits, so the last needs room to spare.
  var lines = List.filled(size + 32, u8(0)), filled = 0, column = 0
  for at, number in species {
    if species.get(at + 16) is some(later) {
      @bytes.prefetch(@starts.at(later))
      @bytes.prefetch(@starts.at(later) + 31)
    }

    (start, end) = @starts.span(number)
    if end - start <= 32 and start + 32 <= @bytes.size {
      lines[filled..filled + 32].copy_from(@bytes[start..start + 32])
    } else {
      lines[filled..filled + end - start].copy_from(@bytes[start..end])
    }

    filled += end - start
    column = if column + 1 == columns { 0 } else { column + 1 }
    lines[filled - 1] = if column == 0 { '\n' } else { '\t' }
  }

  lines.truncate(size)
  lines
}

// A name of up to 8 bytes is its own key, if that leaves the top bit clear. Any other's key has
// that bit, and a hash in the rest of its high half. In the table, its low half then has the low
// bits of the name's place in the NameList.
pub type Key = u64

const hashed: Key = 1 << 63
const high_half: Key = 0xffff_ffff_0000_0000

inline fn is_hashed(key: Key) -> Bool { key >= hashed }

// The bits of a key in the table that depend only on its name.
inline fn name_bits(key: Key) -> u64 {
  if is_hashed(key) { high_half } else { u64.max_value() }
}

inline fn key_of(text: [u8], start: Int, end: Int) -> Key {
  size = end - start
  if size > 8 { return hashed_key(text[start..end]) }
  word = if start + 8 <= text.size {
    text.load_le64(start)
  } else {
    text[start..].load_le64_padded()
  }

  key = word & (u64.max_value() >> (64 - 8 * size))
  if is_hashed(key) { (mixed(key, 0) | hashed) & high_half } else { key }
}

// Its last four reads overlap as need be, so that a name of up to 32 bytes takes no branch.
inline fn hashed_key(name: [u8]) -> Key {
  require name.size > 8

  var hash = u64(name.size), at = 0
  while name.size - at > 32 {
    hash = mixed(name.load_le64(at) ^ hash, name.load_le64(at + 8))
    at += 16
  }

  last = name.size - 8
  front = mixed(name.load_le64(at) ^ hash, name.load_le64(min(at + 8, last)))
  back = mixed(name.load_le64(min(at + 16, last)) ^ front, name.load_le64(last))
  (back | hashed) & high_half
}

inline fn mixed(a: u64, b: u64) -> u64 {
  (x, y) = (a ^ 0x9e37_79b9_7f4a_7c15, b ^ 0xd1b5_4a32_d192_ed03)
  (x *% y) ^ x.mul_high(y)
}

// No species gets this number, which also lets the search count one past the last.
const nobody: Species = 0xffff_ffff

pub type TooManySpecies {}

const slots = 5

// One cache line. Its first `count` slots are in use, and the other keys are 0, which no name has.
data Bucket { keys: [Key; slots], species: [Species; slots], count: u32 }

const empty_bucket = Bucket { keys: [0; slots], species: [0; slots], count: 0 }

// Returns a bit for each slot that may have the name with this key.
inline fn Bucket.matches(self, key: Key) -> u32 { @matches_in(key, name_bits(key)) }

// The first four slots are compared as one vector.
inline fn Bucket.matches_in(self, key: Key, mask: u64) -> u32 {
  var found: u32 = 0
  for slot in 0..4 { found |= u32(@keys[slot] & mask == key) << slot }
  found | (u32(@keys[4] & mask == key) << 4)
}

// Returns the first of the matches, or if there is none, any slot.
inline fn first_slot(matches: u32) -> Int { (matches | (1 << (slots - 1))).trailing_zeros() }

inline fn Bucket.species_in(self, matches: u32) -> Species {
  @species[first_slot(matches)] | if matches == 0 { nobody } else { 0 }
}

// The table is in shards of one size, so that threads can add names to it together.
const shards = 16

// A name is in the first bucket that had room, from its home on, going round its shard. Some bucket
// in each shard always has room.
pub type NameTable { pub readonly names: NameList, buckets: List<Bucket>, shard_counts: List<Int> }

pub fn NameTable.new() -> NameTable {
  NameTable {
    names: NameList.new(),
    buckets: List.filled(shards, empty_bucket),
    shard_counts: List.filled(shards, 0),
  }
}

pub fn NameTable.into_names(take self) -> NameList { take @names }

// The high bits of this choose a name's shard, and then its home, in a table of any size.
inline fn hash_of(key: Key) -> u64 { mixed(key, 0) }

inline fn scaled(hash: u64, count: Size) -> Int { Int(hash.mul_high(u64(count))) }

inline fn within_shard(hash: u64) -> u64 { hash *% shards }

// A name in a text, and its home in the table.
pub data Mention { key: Key = 0, start: Size = 0, end: Size = 0, home: Size = 0 }

// Returns a mention of text[start..end], and starts fetching its home.
pub inline fn NameTable.mention(self, text: [u8], start: Size, end: Size) -> Mention {
  key = key_of(text, start, end)
  home = scaled(hash_of(key), @buckets.size)
  @buckets.prefetch(home)
  Mention { key, start, end, home }
}

// The mentions in some text whose names weren't in the table. `names` has each one's, in order.
pub type Strangers { names: NameList, by_shard: List<List<Stranger>> }

// `number` is its position among the text's strangers, and `place` among all of its mentions.
data Stranger { key: Key, number: u32, place: u32 }

pub fn Strangers.new() -> Strangers {
  Strangers { names: NameList.new(), by_shard: List.filled(shards, List<Stranger>()) }
}

pub fn Strangers.count(self) -> Int { @names.count() }

// How many mentions to pass to `look_up`, so that their lines fit in the cache together.
pub const group_size = 256

// Adds the number of each mention to `numbers`. A name that has none yet is added to `strangers`,
// and its place is left for `Enrollment.fill_in`.
pub simd fn NameTable.look_up(
  self,
  text: [u8],
  mentions: [Mention],
  edit numbers: List<Species>,
  edit strangers: Strangers,
) {
  require mentions.size <= group_size

  // Most names are in the first slot of their home that has their key.
  (buckets, stored) = (@buckets[..], @names.bytes[..])
  var found = [Species(0); group_size], starts = [u32(0); group_size], has_hashed = false
  for at, mention in mentions {
    bucket = buckets[mention.home]
    if is_hashed(mention.key) {
      matches = bucket.matches_in(mention.key, high_half)
      found[at] = bucket.species_in(matches)
      start = u32.wrap(bucket.keys[first_slot(matches)])
      stored.prefetch(start)
      stored.prefetch(Int(start) + 31)
      (starts[at], has_hashed) = (start, true)
    } else {
      found[at] = bucket.species_in(bucket.matches_in(mention.key, u64.max_value()))
    }
  }

  if has_hashed {
    are_starts_whole = stored.size <= u32.max_value()
    for at, mention in mentions {
      if not is_hashed(mention.key) { continue }
      is_right = are_starts_whole and is_stored_at(stored, starts[at], text, mention)
      found[at] |= if is_right { 0 } else { nobody }
    }
  }

  var doubtful = [u8(0); group_size], doubts = 0
  for first in 0..group_size by 64 {
    var unknown = masks.bitmask_x64(lane => found[first + lane] == nobody)
    while unknown != 0 {
      at = first + masks.first_set_bit(unknown)
      unknown = masks.clear_first_set_bit(unknown)
      home = mentions[at].home
      buckets.prefetch(home + Int(buckets[home].count == slots))
      doubtful[doubts] = u8(at)
      doubts += 1
    }
  }

  for at in doubtful[..doubts] {
    mention = mentions[at]
    found[at] = @probe(text, mention)
    if found[at] == nobody {
      (number, place) = (u32(strangers.names.count()), u32(numbers.size + at))
      shard = scaled(hash_of(mention.key), shards)
      strangers.by_shard[shard].push(Stranger { key: mention.key, number, place })
      strangers.names.push(text[mention.start..mention.end])
    }
  }

  numbers.extend(found[..mentions.size])
}

// Returns whether the stored name that begins at `start` is the one that's mentioned.
inline fn is_stored_at(stored: [u8], start: Size, text: [u8], mention: Mention) -> Bool {
  size = mention.end - mention.start
  if size < 32 and start + 32 <= stored.size and mention.start + 32 <= text.size {
    (ours, theirs) = (stored[start..start + 32], text[mention.start..mention.start + 32])
    differences = masks.bitmask_x32(at => ours[at] != theirs[at])
    return (differences.trailing_zeros() >= size) & (ours[size] == terminator)
  }

  stored.get(start + size) == terminator
    and stored[start..start + size] == text[mention.start..mention.end]
}

// Returns the name's number, or `nobody`.
inline fn NameTable.probe(self, text: [u8], mention: Mention) -> Species {
  (key, hash, stored) = (mention.key, hash_of(mention.key), @names.bytes[..])
  shard = @buckets.chunk(scaled(hash, shards), @buckets.size / shards)
  var at = scaled(within_shard(hash), shard.size)
  loop {
    bucket = shard[at]
    var matches = bucket.matches(key)
    while matches != 0 {
      slot = matches.trailing_zeros()
      species = bucket.species[slot]
      if not is_hashed(key) { return species }
      start = if stored.size <= u32.max_value() {
        Int(u32.wrap(bucket.keys[slot]))
      } else {
        @names.starts.at(species)
      }

      if is_stored_at(stored, start, text, mention) { return species }
      matches &= matches - 1
    }

    if bucket.count < slots { return nobody }
    at = if at + 1 == shard.size { 0 } else { at + 1 }
  }
}

// The numbers that some texts' strangers got. Here a stranger is known by its position among those
// of all the texts, and a newcomer is one that's the first with its name.
pub type Enrollment {
  // The position of each text's first stranger.
  text_starts: List<Int>,
  shards: List<ShardNews>,
  newcomers: RankedSet,
  first_number: Int,
}

// `firsts` has the newcomer for each of the shard's strangers in each text.
data ShardNews { firsts: List<List<u32>>, newcomers: List<Newcomer> }

data Newcomer { key: Key, position: u32, text: u32 }

// Gives the next numbers to the names of the strangers in some texts, in the order of their first
// mention. They have to be from lookups in the table as it is now.
pub fn NameTable.enroll(edit self, texts: [Strangers]) -> Enrollment {
  var text_starts: List<Int> = [0]
  for at, text in texts { text_starts.push(text_starts[at] + text.names.count()) }
  news = parallel.filled_by(shards, shard => find_newcomers(texts, text_starts, shard))
  newcomers = RankedSet.new(text_starts[texts.size], add => {
    for shard in news {
      for newcomer in shard.newcomers { add(newcomer.position) }
    }
  })

  first_number = @names.count()
  if first_number + newcomers.count > nobody { fail TooManySpecies {} }
  enrollment = Enrollment { text_starts, shards: news, newcomers, first_number }
  for more in parallel.filled_by(texts.size, at => enrollment.new_names(at, texts[at])) {
    @names.append(more)
  }

  for shard, added in enrollment.shards { @shard_counts[shard] += added.newcomers.size }
  @reserve(@shard_counts.max() else 0, newcomers.count.ceil_div(shards))
  (names, shard_size) = (@names, @buckets.size / shards)
  @buckets.parallel_chunks(shard_size, (start, edit shard) => {
    added = enrollment.shards[start / shard_size].newcomers[..]
    for at, newcomer in added {
      if added.get(at + 16) is some(later) { shard.prefetch(home_in(shard, later.key)) }
      species = enrollment.number_of(newcomer.position)
      place = if is_hashed(newcomer.key) { u32.wrap(names.starts.at(species)) } else { 0 }
      insert(edit shard, newcomer.key | place, species)
    }
  })

  enrollment
}

fn find_newcomers(texts: [Strangers], text_starts: [Int], shard: Int) -> ShardNews {
  count = texts.sum(text => text.by_shard[shard].size)
  var newcomers = List<Newcomer>(), firsts = List<List<u32>>()
  newcomers.reserve(count)

  // A small table with linear probing. A cell has a newcomer's index plus 1, or 0.
  var cells = List.filled(4 * count + 1, u32(0))
  for text, strangers in texts {
    firsts.push(strangers.by_shard[shard].map(stranger => {
      var at = scaled(within_shard(hash_of(stranger.key)), cells.size)
      while cells[at] != 0 {
        known = newcomers[cells[at] - 1]
        if known.key == stranger.key
            and (not is_hashed(known.key)
              or texts[known.text].names.name(known.position - text_starts[known.text])
                == strangers.names.name(stranger.number)) {
          return known.position
        }

        at = if at + 1 == cells.size { 0 } else { at + 1 }
      }

      position = u32(text_starts[text] + stranger.number)
      newcomers.push(Newcomer { key: stranger.key, position, text: u32(text) })
      cells[at] = u32(newcomers.size)
      position
    }))
  }

  ShardNews { firsts, newcomers }
}

inline fn Enrollment.number_of(self, newcomer: u32) -> Species {
  Species(@first_number + @newcomers.count_below(newcomer))
}

fn Enrollment.new_names(self, text: Int, strangers: Strangers) -> NameList {
  var names = NameList.new()
  names.bytes.reserve(strangers.names.bytes.size)
  for number in 0..strangers.names.count() {
    if @newcomers.has(@text_starts[text] + number) { names.push(strangers.names.name(number)) }
  }

  names
}

// Fills in the places that `look_up` left for one of the texts.
pub fn Enrollment.fill_in(self, text: Int, strangers: Strangers, edit numbers: [Species]) {
  for shard, news in @shards {
    for at, stranger in strangers.by_shard[shard] {
      numbers[stranger.place] = @number_of(news.firsts[text][at])
    }
  }
}

inline fn home_in(shard: [Bucket], stored_key: Key) -> Int {
  scaled(within_shard(hash_of(stored_key & name_bits(stored_key))), shard.size)
}

inline fn insert(edit shard: [Bucket], stored_key: Key, species: Species) {
  var at = home_in(shard, stored_key)
  while shard[at].count == slots {
    at = if at + 1 == shard.size { 0 } else { at + 1 }
  }

  edit bucket = shard[at]
  slot = bucket.count
  (bucket.keys[slot], bucket.species[slot], bucket.count) = (stored_key, species, slot + 1)
}

// Keeps every shard under 70% full. A table that has to grow gets room for twelve more enrollments
// like the latest, so it grows quickly at first, and by little once few names are new.
fn NameTable.reserve(edit self, fullest: Int, latest: Int) {
  old_size = @buckets.size / shards
  if 100 * fullest < 70 * slots * old_size { return }
  expected = fullest + (12 * latest).clamp(fullest / 4, 2 * fullest)
  size = 100 * expected / (70 * slots) + 1
  old_buckets = replace(edit @buckets, List.filled(size * shards, empty_bucket))
  @buckets.parallel_chunks(size, (start, edit shard) => {
    // Reading a new page before writing it would make the system map it twice.
    shard.fill(empty_bucket)
    for bucket in old_buckets.chunk(start / size, old_size) {
      for slot in 0..bucket.count { insert(edit shard, bucket.keys[slot], bucket.species[slot]) }
    }
  })
}
