// What the tests of several modules share.
import unicode
import ./batch { Batch, entry_of }
import ./generate
import ./web { Link, Species, Web }

// Returns every list of `length` different numbers below `count`.
pub fn arrangements(count: Int, length: Int) -> List<List<Int>> {
  if length == 0 { return [[]] }
  var all = List<List<Int>>()
  for start in arrangements(count, length - 1) {
    for last in 0..count {
      if not start.has(last) { all.push(start + [last]) }
    }
  }

  all
}

// Returns the arrows among `count` nodes that the bits choose, with those from a node to itself.
pub fn arrows_of_bits(count: Int, bits: u64) -> List<(Int, Int)> {
  List
    .filled_by(count * count, bit => (bit / count, bit % count))
    .filter(((from, to)) => (bits >> (from * count + to)) & 1 == 1)
}

// Each node points to the next `reach` of them, round a ring.
pub fn ring(size: Int, reach: Int = 1) -> List<(Int, Int)> {
  List.filled_by(size * reach, at => (at / reach, (at / reach + 1 + at % reach) % size))
}

// The center points to each of some leaves, which are numbered from `first` on, `gap` apart.
pub fn star(leaves: Int, center: Int = 0, first: Int = 1, gap: Int = 1) -> List<(Int, Int)> {
  List.filled_by(leaves, leaf => (center, first + gap * leaf))
}

// Turns each arrow round, so that a star's center eats its leaves.
pub fn flipped(arrows: [(Int, Int)]) -> List<(Int, Int)> { arrows.map(((from, to)) => (to, from)) }

// Has hubs, and rows of many sizes. A dense one has mutual predation and cannibals too. The
// species' numbers are `gap` apart.
pub fn generated_links(
  species_count: Int,
  link_count: Int,
  seed: Int = 1,
  gap: Int = 1,
) -> List<(Int, Int)> {
  generate.links(species_count, link_count, seed)
    .map(link => (gap * Int(link.prey), gap * Int(link.predator)))
}

pub fn generated_web(species_count: Int, link_count: Int, seed: Int = 1, gap: Int = 1) -> Web {
  web_of(gap * species_count, generated_links(species_count, link_count, seed, gap))
}

// Writes the arrows as a sketch, in which node 0 is the role r0.
pub fn drawing(arrows: [(Int, Int)], symbol: Str = "->") -> Text {
  arrows.map(((from, to)) => "r{from} {symbol} r{to}").join(", ")
}

pub fn web_of_links(species_count: Size, links: [Link]) -> Web {
  Web.of_batches(species_count, links.chunks(1000).map(chunk => {
    Batch.pack(species_count, chunk.size, at => entry_of(chunk[at].prey, chunk[at].predator))
  }))
}

pub fn web_of(species_count: Int, links: [(Int, Int)]) -> Web {
  web_of_links(species_count, links.map(((from, to)) => Link {
    prey: Species(from),
    predator: Species(to),
  }))
}

// Each way to end a line that Unicode knows of (UAX 14's mandatory breaks).
pub const line_endings: List<Text> = [
  "\n",
  "\r\n",
  "\r",
  "\u{b}",
  "\u{c}",
  "\u{85}",
  "\u{2028}",
  "\u{2029}",
]

// Returns each character that has one of Unicode's properties.
pub fn characters_with(property: Str) -> List<Char> {
  ranges = unicode.property_ranges(property) else panic("Unicode has that property")
  var found = List<Char>()
  for range in ranges.chunks(2) {
    for code in range[0]..=range[1] {
      found.push(Char.of(u32(code)) else panic("no surrogate has that property"))
    }
  }

  found
}
