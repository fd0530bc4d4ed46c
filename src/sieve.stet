// A table of fixed size that says at a glance that most species aren't in one row of the web.
//
// In a sparse web nearly every join is empty, and one of its lists is the same for many joins in a
// row. A sieve of that list lets the search pass over keys that it can't have. It never decides
// that a key is there, which is left to the leapfrog.
import ./web { Species }

// It fits in the fastest cache. Species whose numbers differ by a multiple of this share a cell.
const most_cells = 1 << 15

// Marking so many keys costs about what a join saves.
const keys_per_join = 32

const block = 8

// A cell is marked if it has the current stamp, so a new row needn't erase the last one's marks.
pub type Sieve {
  cells: List<u8>,
  stamp: u8 = 0,
  // Whose row was last offered, and how many joins with it there have been.
  owner: Species? = none,
  joins: Int = 0,
  pub readonly is_ready: Bool = false,
} where cells.size > 0

pub fn Sieve.new(species_count: Size) -> Sieve {
  Sieve { cells: List.filled(min(1 << u64(species_count).bit_width(), most_cells), 0) }
}

// Says that `joins` more joins with the owner's row are coming. The sieve becomes ready for that
// row once they're worth the marking, so a hub that's only met in passing costs nothing.
pub inline fn Sieve.offer(edit self, owner: Species, row: [Species], joins: Int) {
  if @owner != owner { (@owner, @joins, @is_ready) = (owner, 0, false) }
  if @is_ready { return }
  @joins += joins
  if @joins < row.size / keys_per_join { return }

  if @stamp == 255 {
    @cells.fill(0)
    @stamp = 0
  }

  @stamp += 1
  stamp = @stamp
  edit cells = @cells[..]
  for key in row { cells[Int(key) & (cells.size - 1)] = stamp }
  @is_ready = true
}

// Returns true for each key of the row that it's ready for, and for few others.
pub inline fn Sieve.may_have(self, key: Species) -> Bool {
  @cells[Int(key) & (@cells.size - 1)] == @stamp
}

// Returns how many of keys[start..end] it may have. It reads whole blocks, since most rows fit in
// one, and then no branch depends on their sizes.
pub inline fn Sieve.count_in(self, keys: [Species], start: Size, end: Size) -> Int {
  if end + block > keys.size { return keys[start..end].count(key => @may_have(key)) }
  var found = 0, at = start
  loop {
    window = keys[at..at + block]
    var passed: u32 = 0
    for lane in 0..block { passed |= u32(@may_have(window[lane])) << lane }
    if end - at <= block {
      return found + (passed & ((1 << (end - at)) - 1)).count_ones()
    }

    found += passed.count_ones()
    at += block
  }
}
