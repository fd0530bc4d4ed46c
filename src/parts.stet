// Divides a search among threads.
import ./web { Side, Species, Web }

// There are many more parts than threads, since their times vary widely.
pub const wanted_parts = 1024

// One of `count` equal pieces of a list.
pub data Share { number: Int = 0, count: Int = 1 }

// Returns where its piece of `size` things starts and ends.
pub inline fn Share.span(self, size: Int) -> (Int, Int) {
  if @count == 1 { (0, size) } else { (size * @number / @count, size * (@number + 1) / @count) }
}

// The matches whose first species is in `first..end`, and whose second is in a share of its step's
// first source. Only a hub is shared, as it may have most of the work by itself.
pub data Part { first: Int, end: Int, share: Share = Share {} }

// Returns parts that have about as many links each, in the order of their matches.
pub fn split(web: Web, may_share: Bool) -> List<Part> {
  links_per_part = max((2 * web.link_count()).ceil_div(wanted_parts), 16)
  var parts = List<Part>(), first = 0
  while first < web.species_count {
    end = end_of_part(web, first, links_per_part)
    links = links_before(web, end) - links_before(web, first)
    shares = if may_share { max(links.ceil_div(links_per_part), 1) } else { 1 }
    for number in 0..shares {
      parts.push(Part { first, end, share: Share { number, count: shares } })
    }

    first = end
  }

  parts
}

// A part has one species, or else as many as fit.
fn end_of_part(web: Web, first: Int, links: Int) -> Int {
  limit = links_before(web, first) + links
  var low = first + 1, high = web.species_count
  while low < high {
    middle = (low + high + 1) / 2
    if links_before(web, middle) <= limit { low = middle } else { high = middle - 1 }
  }

  low
}

fn links_before(web: Web, species: Int) -> Int {
  Side.all.sum(side => web.rows(side).starts.at(species))
}
