// Divides a search among threads.
import ./web { Side, Species, Web }

// There are many more parts than threads, since their times vary widely.
pub const wanted_parts = 1024

// One of `count` equal pieces of a list.
pub data Share { number: Int = 0, count: Int = 1 }

// Returns where its piece of `size` things starts and ends.
pub inline fn Share.span(self, size: Int) -> (Int, Int) {
  if @count == 1 { (0, size) } else { (size * @number / @count, size * (@number + 1) / @count) }
}

// Returns a range of species with its share of the web's links. Each one that has a link is in one.
pub fn Share.species_in(self, web: Web) -> (Int, Int) {
  (low, high) = @span(2 * web.link_count())
  (last_within(web, 0, low), last_within(web, 0, high))
}

// The matches whose first species is in `first..end`, and whose second is in a share of its step's
// first source. Only a hub is shared, as it may have most of the work by itself.
pub data Part { first: Int, end: Int, share: Share = Share {} }

// Returns parts that have about as many links each, in the order of their matches.
pub fn split(web: Web, most_shares: Int) -> List<Part> {
  links_per_part = max((2 * web.link_count()).ceil_div(wanted_parts), 16)
  var parts = List<Part>(), first = 0
  while first < web.species_count {
    // A part has one species, or else as many as fit.
    end = last_within(web, first + 1, links_before(web, first) + links_per_part)
    links = links_before(web, end) - links_before(web, first)
    shares = links.ceil_div(links_per_part).clamp(1, most_shares)
    for number in 0..shares {
      parts.push(Part { first, end, share: Share { number, count: shares } })
    }

    first = end
  }

  parts
}

// Returns the last species from `first` on with at most `limit` links before it, or else `first`.
// That may be one past the web's last.
fn last_within(web: Web, first: Int, limit: Int) -> Int {
  var low = first, high = web.species_count
  while low < high {
    middle = (low + high + 1) / 2
    if links_before(web, middle) <= limit { low = middle } else { high = middle - 1 }
  }

  low
}

fn links_before(web: Web, species: Int) -> Int {
  Side.all.sum(side => web.rows(side).starts.at(species))
}
