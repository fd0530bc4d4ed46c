// A small table that says at a glance that most species aren't in one row of the web.
//
// In a sparse web nearly every join is empty, and one of its lists is the same for many joins in a
// row. A sieve of that list lets the search pass over keys that it can't have. It never decides
// that a key is there, which is left to the leapfrog.
import ./web { Species }

// Species share a cell if their low bits are the same. A short row uses few cells, which stay in
// the fastest cache, and a long row more of them, so that it doesn't let everything through.
const fewest_cells = 1 << 13
const most_cells = 1 << 18
const cells_per_key = 128

// Marking so many keys costs about what a join saves.
const keys_per_join = 32

// A cell is marked if it has the current stamp, so a new row needn't erase the last one's marks.
pub type Sieve {
  species_count: Size,
  cells: List<u8> = [0],
  mask: u32 = 0,
  stamp: u8 = 0,
  // No cell beyond this has been marked since the stamps started over.
  widest_mask: u32 = 0,
  // Whose row was last offered, and how many joins with it there have been.
  owner: Species? = none,
  joins: Int = 0,
  pub readonly is_ready: Bool = false,
}

pub fn Sieve.new(species_count: Size) -> Sieve { Sieve { species_count } }

// Says that `joins` more joins with the owner's row are coming. The sieve becomes ready for that
// row once they're worth the marking, so a hub that's only met in passing costs nothing.
pub inline fn Sieve.offer(edit self, owner: Species, row: [Species], joins: Int) {
  if @owner != owner { (@owner, @joins, @is_ready) = (owner, 0, false) }
  if @is_ready { return }
  @joins += joins
  if @joins < row.size / keys_per_join { return }

  wanted = min(max(cells_per_key * row.size, fewest_cells), min(@species_count, most_cells))
  mask = u32((1 << u32(max(wanted - 1, 0)).bit_width()) - 1)
  if @stamp == 255 or mask > @widest_mask { @make_room(mask) }
  stamp = @stamp + 1
  edit cells = @cells[..Int(mask) + 1]
  for key in row { cells[key & mask] = stamp }
  (@mask, @stamp, @is_ready) = (mask, stamp, true)
}

fn Sieve.make_room(edit self, mask: u32) {
  if @stamp == 255 {
    @cells[..Int(@widest_mask) + 1].fill(0)
    @stamp = 0
  }

  @cells.grow_to(Int(mask) + 1, 0)
  @widest_mask = mask
}

// Returns true for each key of the row that it's ready for, and for few others.
pub inline fn Sieve.may_have(self, key: Species) -> Bool { @cells[key & @mask] == @stamp }

// Returns a bit for each of n keys that it may have.
inline fn Sieve.passes<n>(self, keys: [Species]) -> u32 {
  require keys.size == n

  (mask, stamp) = (@mask, @stamp)
  cells = @cells[..Int(mask) + 1]
  var passed: u32 = 0
  for lane in 0..n { passed |= u32(cells[keys[lane] & mask] == stamp) << lane }
  passed
}

// Returns how many of keys[start..end] it may have. It reads whole blocks, since most rows fit in
// one, and then no branch depends on their sizes.
pub inline fn Sieve.count_in(self, keys: [Species], start: Size, end: Size) -> Int {
  if end + 8 > keys.size { return keys[start..end].count(key => @may_have(key)) }
  var found = 0, at = start
  while end - at > 8 {
    found += @passes<8>(keys[at..at + 8]).count_ones()
    at += 8
  }

  found + (@passes<8>(keys[at..at + 8]) & ((1 << (end - at)) - 1)).count_ones()
}

// Returns the position of the first key that it may have, or the size if there is none.
pub inline fn Sieve.find_in(self, keys: [Species]) -> Int {
  var at = 0
  while at + 16 <= keys.size {
    passed = @passes<16>(keys[at..at + 16])
    if passed != 0 { return at + passed.trailing_zeros() }
    at += 16
  }

  while at < keys.size and not @may_have(keys[at]) { at += 1 }
  at
}
