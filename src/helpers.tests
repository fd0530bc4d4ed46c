// What the tests of several modules share.
import ./batch { Batch, entry_of }
import ./web { Link, Species, Web }

// Returns every list of `length` different numbers below `count`.
pub fn arrangements(count: Int, length: Int) -> List<List<Int>> {
  if length == 0 { return [[]] }
  var all = List<List<Int>>()
  for start in arrangements(count, length - 1) {
    for last in 0..count {
      if not start.has(last) { all.push(start + [last]) }
    }
  }

  all
}

// Returns the arrows among `count` nodes that the bits choose, with those from a node to itself.
pub fn arrows_of_bits(count: Int, bits: u64) -> List<(Int, Int)> {
  List
    .filled_by(count * count, bit => (bit / count, bit % count))
    .filter(((from, to)) => (bits >> (from * count + to)) & 1 == 1)
}

// Writes the arrows as a sketch, in which node 0 is the role r0.
pub fn drawing(arrows: [(Int, Int)], symbol: Str = "->") -> Text {
  arrows.map(((from, to)) => "r{from} {symbol} r{to}").join(", ")
}

pub fn web_of_links(species_count: Size, links: [Link]) -> Web {
  Web.of_batches(species_count, links.chunks(1000).map(chunk => {
    Batch.pack(species_count, chunk.size, at => entry_of(chunk[at].prey, chunk[at].predator))
  }))
}

pub fn web_of(species_count: Int, links: [(Int, Int)]) -> Web {
  web_of_links(species_count, links.map(((from, to)) => Link {
    prey: Species(from),
    predator: Species(to),
  }))
}

// Each way to end a line that Unicode knows of (UAX 14's mandatory breaks).
pub const line_endings: List<Text> = [
  "\n",
  "\r\n",
  "\r",
  "\u{b}",
  "\u{c}",
  "\u{85}",
  "\u{2028}",
  "\u{2029}",
]
