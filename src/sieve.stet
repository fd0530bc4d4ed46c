// A small table that says at a glance that most species aren't in one row of the web.
//
// In a sparse web nearly every join is empty, and one of its lists is the same for many joins in a
// row. A sieve of that list lets the search pass over keys that it can't have. It never decides
// that a key is there, which is left to the leapfrog.
import ./leapfrog { Cursor, are_ascending, is_common }
import ./web { Species }

// Species share a cell if their low bits are the same. A short row uses few cells, which stay in
// the fastest cache, and a long row more of them, so that it doesn't let everything through.
const fewest_cells = 1 << 13
const most_cells = 1 << 18
const cells_per_key = 128

// Marking so many keys costs about what a join saves.
const keys_per_join = 32

// A cell is marked if it has the current stamp, so a new row needn't erase the last one's marks.
pub type Sieve {
  species_count: Size,
  cells: List<u8> = [0],
  mask: u32 = 0,
  stamp: u8 = 0,
  // No cell beyond this has been marked since the stamps started over.
  widest_mask: u32 = 0,
  // Whose row was last offered, and how many joins with it there have been.
  pub readonly owner: Species? = none,
  joins: Int = 0,
  pub readonly is_ready: Bool = false,
}

pub fn Sieve.new(species_count: Size) -> Sieve {
  claim not result.is_ready

  Sieve { species_count }
}

pub spec fn Sieve.is_ready_for(self, owner: Species) -> Bool { @is_ready and @owner == owner }

pub spec fn Sieve.lets_through(self, key: Species) -> Bool {
  key & @mask < @cells.size and @cells[key & @mask] == @stamp
}

pub spec fn Sieve.lets_all_through(self, row: [Species]) -> Bool {
  opaque

  every key in row { @lets_through(key) }
}

// Says that `joins` more joins with the owner's row are coming. The sieve becomes ready for that
// row once they're worth the marking, so a hub that's only met in passing costs nothing.
pub inline fn Sieve.offer(edit self, owner: Species, row: [Species], joins: Int) {
  claim @owner == owner
  claim if (old self).is_ready_for(owner) {
    identical(self, old self)
  } else {
    not @is_ready or @lets_all_through(row)
  }

  if @owner != owner { (@owner, @joins, @is_ready) = (owner, 0, false) }
  if @is_ready { return }
  @joins += joins
  if @joins < row.size / keys_per_join { return }

  wanted = min(max(cells_per_key * row.size, fewest_cells), min(@species_count, most_cells))
  mask = u32((1 << u32(max(wanted - 1, 0)).bit_width()) - 1)
  if @stamp == 255 or mask > @widest_mask { @make_room(mask) }
  stamp = @stamp + 1
  edit cells = @cells[..Int(mask) + 1]
  for key in row { cells[key & mask] = stamp }
  (@mask, @stamp, @is_ready) = (mask, stamp, true)
}

fn Sieve.make_room(edit self, mask: u32) {
  if @stamp == 255 {
    @cells[..Int(@widest_mask) + 1].fill(0)
    @stamp = 0
  }

  @cells.grow_to(Int(mask) + 1, 0)
  @widest_mask = mask
}

// Returns true for each key of the row that it's ready for, and for few others.
pub inline fn Sieve.may_have(self, key: Species) -> Bool {
  claim result == @lets_through(key)

  @cells[key & @mask] == @stamp
}

// Returns a bit for each of n keys that it may have.
inline fn Sieve.passes<n>(self, keys: [Species]) -> u32 {
  require keys.size == n
  claim every lane in 0..32 {
    has_bit32(result, lane) == (lane < n and @lets_through(keys[lane]))
  }

  (mask, stamp) = (@mask, @stamp)
  cells = @cells[..Int(mask) + 1]
  var passed: u32 = 0
  for lane in 0..n { passed |= u32(cells[keys[lane] & mask] == stamp) << lane }
  passed
}

// Returns how many of keys[start..end] it may have. It reads whole blocks, since most rows fit in
// one, and then no branch depends on their sizes.
pub inline fn Sieve.count_in(self, keys: [Species], start: Size, end: Size) -> Int {
  proved require start <= end <= keys.size
  claim result == keys[start..end].count(key => @lets_through(key))

  if end + 8 > keys.size { return keys[start..end].count(key => @may_have(key)) }
  var found = 0, at = start
  while end - at > 8 {
    invariant start <= at <= end and found == keys[start..at].count(key => @lets_through(key))

    found += @count_among(keys[at..at + 8], 8)
    at += 8
  }

  found + @count_among(keys[at..at + 8], end - at)
}

// Returns how many of a block's first keys it may have.
inline fn Sieve.count_among(self, block: [Species], wanted: Int) -> Int {
  require block.size == 8, 0 <= wanted <= 8
  claim result == block[..wanted].count(key => @lets_through(key))

  passed = @passes<8>(block)
  proof bits_count_keys(self, block, passed, wanted)
  (passed & ((1 << wanted) - 1)).count_ones()
}

proof fn bits_count_keys(sieve: Sieve, block: [Species], passed: u32, wanted: Int) {
  require block.size == 8, 0 <= wanted <= 8
  require every lane in 0..8 { has_bit32(passed, lane) == sieve.lets_through(block[lane]) }
  decreases wanted
  claim (passed & u32((1 << wanted) - 1)).count_ones()
    == block[..wanted].count(key => sieve.lets_through(key))

  if wanted > 0 {
    bits_count_keys(sieve, block, passed, wanted - 1)
    prove (passed & u32((1 << wanted) - 1)).count_ones()
      == (passed & u32((1 << (wanted - 1)) - 1)).count_ones() + Int(has_bit32(passed, wanted - 1))
  }
}

// Returns the position of the first key that it may have, or the size if there is none.
pub inline fn Sieve.find_in(self, keys: [Species]) -> Int {
  claim 0 <= result <= keys.size and every at in 0..result { not @lets_through(keys[at]) }

  var at = 0
  while at + 16 <= keys.size {
    passed = @passes<16>(keys[at..at + 16])
    if passed != 0 { return at + passed.trailing_zeros() }
    at += 16
  }

  while at < keys.size and not @may_have(keys[at]) { at += 1 }
  at
}

// Does as `leapfrog.next_common`, but first passes over keys by way of the sieve, if it's sieved.
pub inline fn Sieve.next_common(
  self,
  edit cursors: [Cursor],
  lowest: Species,
  is_sieved: Bool,
) -> Species? {
  proved require are_ascending(cursors)
  proved require every key: Species {
    if is_sieved and key >= lowest and is_common(cursors, key) { @lets_through(key) }
  }

  claim every key: Species {
    if key >= lowest and is_common(old cursors, key) { result is some(found) and found <= key }
  }

  claim if result is some(found) {
    found >= lowest and is_common(old cursors, found) and keep_common(old cursors, cursors, found)
  }

  target = if is_sieved { try @sift(edit cursors, lowest) } else { lowest }
  leapfrog.next_common(edit cursors, target)
}

// Has the first two cursors leapfrog by themselves until they agree, the second by way of the
// sieve. Returns the key that they agree on, and passes over none that all of the cursors have.
inline fn Sieve.sift(self, edit cursors: [Cursor], lowest: Species) -> Species? {
  proved require are_ascending(cursors)
  proved require every key: Species {
    if key >= lowest and is_common(cursors, key) { @lets_through(key) }
  }

  claim every key: Species {
    if key >= lowest and is_common(old cursors, key) { result is some(found) and found <= key }
  }

  claim if result is some(found) { found >= lowest and keep_common(old cursors, cursors, found) }

  spec before = cursors
  var target = lowest
  loop {
    invariant target >= lowest and keep_common(before, cursors, target)
    invariant every key: Species {
      if lowest <= key < target { not is_common(before, key) }
    }

    keys = leapfrog.keys_from(cursors[1], target)
    cursors[1] = keys[@find_in(keys)..]

    key = try cursors[1].first()
    cursors[0] = leapfrog.keys_from(cursors[0], key)

    target = try cursors[0].first()
    if target == key { return target }
  }
}

// The cursors are still in order, and have the same keys in common from `lowest` on.
pub spec fn keep_common(before: [Cursor], after: [Cursor], lowest: Species) -> Bool {
  after.size == before.size and are_ascending(after) and every key: Species {
    if key >= lowest { is_common(after, key) == is_common(before, key) }
  }
}
