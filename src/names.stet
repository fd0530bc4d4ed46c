// Gives each species' name a number.
//
// With a million names, loading a web is mostly waiting for memory, as each lookup in a hash table
// misses the cache three times over. So this table looks up a batch of names together, and asks for
// all of their memory before it needs any.
import xxh
import ./web { Species }

// Names that are stored end to end. Name n is bytes[bounds[n]..bounds[n + 1]].
pub type NameList { bytes: List<u8>, bounds: List<Int> }

pub fn NameList.new() -> NameList { NameList { bytes: [], bounds: [0] } }

pub fn NameList.count(self) -> Int { @bounds.size - 1 }

pub inline fn NameList.name(self, number: Int) -> [u8] {
  @bytes[@bounds[number]..@bounds[number + 1]]
}

pub fn NameList.push(edit self, name: [u8]) {
  @bytes.extend(name)
  @bounds.push(@bytes.size)
}

pub fn NameList.clear(edit self) {
  @bytes.clear()
  @bounds.truncate(1)
}

// No species gets this number, which also lets the search count one past the last.
const nobody: Species = 0xffff_ffff

pub type TooManySpecies {}

// The tag is the high half of a name's hash, and the low bits choose the slot.
data Slot { tag: u32, species: Species }

const empty_slot = Slot { tag: 0, species: nobody }

// It uses linear probing. The number of slots is a power of two, and at least half are empty.
pub type NameTable { pub readonly names: NameList, slots: List<Slot> }

pub fn NameTable.new() -> NameTable {
  NameTable { names: NameList.new(), slots: [empty_slot, empty_slot] }
}

// Returns the number of each name in the batch. One that's new gets the next number.
pub fn NameTable.number_all(edit self, batch: NameList) -> List<Species> {
  hashes = List.filled_by(batch.count(), at => xxh.xxh64(batch.name(at)))
  @prefetch(hashes)
  List.filled_by(hashes.size, at => @number(batch.name(at), hashes[at]))
}

// Each pass reads what the one before it fetched.
fn NameTable.prefetch(self, hashes: [u64]) {
  for hash in hashes { @slots.prefetch(@home(hash)) }
  likely = hashes.map(hash => @slots[@probe(hash, _ => true)].species)
  for species in likely { @names.bounds.prefetch(species) }
  for species in likely {
    if species != nobody { @names.bytes.prefetch(@names.bounds[species]) }
  }
}

fn NameTable.number(edit self, name: [u8], hash: u64) -> Species {
  at = @probe(hash, species => @names.name(species) == name)
  if @slots[at].species != nobody { return @slots[at].species }

  species = Species(@names.count())
  if species == nobody { fail TooManySpecies {} }
  @names.push(name)
  @slots[at] = Slot { tag: tag_of(hash), species }
  if 2 * @names.count() > @slots.size { @grow() }
  species
}

// Returns the first slot for this hash that's empty, or else has its tag and passes the test.
inline fn NameTable.probe(self, hash: u64, is_wanted: fn(Species) -> Bool) -> Int {
  var at = @home(hash)
  loop {
    slot = @slots[at]
    if slot.species == nobody or (slot.tag == tag_of(hash) and is_wanted(slot.species)) {
      return at
    }

    at = (at + 1) & (@slots.size - 1)
  }
}

fn NameTable.grow(edit self) {
  @slots = List.filled(2 * @slots.size, empty_slot)
  for number in 0..@names.count() {
    hash = xxh.xxh64(@names.name(number))
    at = @probe(hash, _ => false)
    @slots[at] = Slot { tag: tag_of(hash), species: Species(number) }
  }
}

inline fn NameTable.home(self, hash: u64) -> Int { Int(hash & u64(@slots.size - 1)) }

inline fn tag_of(hash: u64) -> u32 { u32(hash >> 32) }
