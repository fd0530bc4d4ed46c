// Divides a search among threads.
import ./web { Species, Web }

// There are many more parts than threads, since their times vary widely.
pub const wanted_parts = 1024

// One of `count` equal pieces of a list.
pub data Share { number: Int = 0, count: Int = 1 }

// Returns where its piece of `size` things starts and ends.
pub inline fn Share.span(self, size: Int) -> (Int, Int) {
  claim if 0 <= @number < @count {
    result.0 == size * @number / @count and result.1 == size * (@number + 1) / @count
  }

  if @count == 1 { (0, size) } else { (size * @number / @count, size * (@number + 1) / @count) }
}

// Returns a range of species with its share of the web's links.
pub fn Share.species_in(self, web: Web) -> (Int, Int) {
  require 0 <= @number < @count
  claim result.0 == edge(web, @number, @count) and result.1 == edge(web, @number + 1, @count)
  claim 0 <= result.0 <= result.1 <= web.species_count

  (low, high) = @span(2 * web.link_count())
  proof search_rises(web, 0, web.species_count, low, high)
  (
    if @number == 0 { 0 } else { last_within(web, 0, low) },
    if @number + 1 == @count { web.species_count } else { last_within(web, 0, high) },
  )
}

// Where one share's species end and the next one's begin.
pub spec fn edge(web: Web, number: Int, count: Int) -> Int {
  opaque

  if number <= 0 { return 0 }
  if number >= count { return web.species_count }
  searched(web, 0, web.species_count, 2 * web.link_count() * number / count)
}

// The matches whose first species is in `first..end`, and whose second is in a share of its step's
// first source. Only a hub or a pin is shared, as it may have most of the work by itself.
pub data Part { first: Int, end: Int, share: Share = Share {} }

pub fn Part.is_within(self, web: Web, most_shares: Int) -> Bool {
  0 <= @first < @end <= web.species_count
    and 0 <= @share.number < @share.count <= most_shares
    and (@share.count == 1 or @end - 1 == @first)
}

// Each part begins where the one before it stops, and the last stops at this share of a species.
pub spec fn reach(parts: [Part], species: Int, number: Int, count: Int) -> Bool {
  (every at, part in parts {
    is_next(parts[..at].last(), part.first, part.share.number, part.share.count)
  }) and is_next(parts.last(), species, number, count)
}

pub spec fn is_next(before: Part?, species: Int, number: Int, count: Int) -> Bool {
  part = before else return species == 0 and number == 0
  if part.share.number + 1 == part.share.count { return species == part.end and number == 0 }
  species == part.first and number == part.share.number + 1 and count == part.share.count
}

// Returns parts that have about as many links each, in the order of their matches.
pub fn split(web: Web, most_shares: Int) -> List<Part> {
  require most_shares >= 1
  claim reach(result, web.species_count, 0, 1)
    and every part in result { part.is_within(web, most_shares) }

  links_per_part = max((2 * web.link_count()).ceil_div(wanted_parts), 16)
  var parts = List<Part>(), first = 0
  while first < web.species_count {
    // A part has one species, or else as many as fit.
    end = last_within(web, first + 1, links_before(web, first) + links_per_part)
    links = links_before(web, end) - links_before(web, first)
    shares = links.ceil_div(links_per_part).clamp(1, most_shares)
    for number in 0..shares {
      invariant if number < shares {
        reach(parts, first, number, shares)
      } else {
        reach(parts, end, 0, 1)
      }

      invariant every part in parts { part.is_within(web, most_shares) }

      parts.push(Part { first, end, share: Share { number, count: shares } })
    }

    first = end
  }

  parts
}

// Returns parts for a search that has just one first species, so that its shares have all the work.
pub fn around(web: Web, first: Species, shares: Int) -> List<Part> {
  require first < web.species_count, shares >= 1
  claim reach(result, web.species_count, 0, 1)
    and every part in result { part.is_within(web, shares) }

  end = Int(first) + 1
  var parts = List<Part>()
  if first > 0 { parts.push(Part { first: 0, end: first }) }
  for number in 0..shares {
    invariant if number < shares {
      reach(parts, first, number, shares)
    } else {
      reach(parts, end, 0, 1)
    }

    parts.push(Part { first, end, share: Share { number, count: shares } })
  }

  if end < web.species_count { parts.push(Part { first: end, end: web.species_count }) }
  parts
}

// Returns the last species from `first` on with at most `limit` links before it, or else `first`.
// That may be one past the web's last.
fn last_within(web: Web, first: Int, limit: Int) -> Int {
  claim result == searched(web, first, web.species_count, limit)

  var low = first, high = web.species_count
  while low < high {
    middle = low + (high - low + 1) / 2
    if links_before(web, middle) <= limit { low = middle } else { high = middle - 1 }
  }

  low
}

fn links_before(web: Web, species: Int) -> Int {
  claim result == position_of(web, species)

  web.rows(:prey).starts.at(species) + web.rows(:predators).starts.at(species)
}

spec fn position_of(web: Web, species: Int) -> Int {
  web.rows(:prey).starts.position(species) + web.rows(:predators).starts.position(species)
}

// Where that search ends. A poor answer would only make the parts uneven.
spec fn searched(web: Web, low: Int, high: Int, limit: Int) -> Int {
  decreases high - low
  claim result == low or (low < result <= high and position_of(web, result) <= limit)

  if low >= high { return low }
  middle = low + (high - low + 1) / 2
  if position_of(web, middle) <= limit {
    searched(web, middle, high, limit)
  } else {
    searched(web, low, middle - 1, limit)
  }
}

proof fn search_rises(web: Web, low: Int, high: Int, limit: Int, higher_limit: Int) {
  require limit <= higher_limit
  decreases high - low
  claim searched(web, low, high, limit) <= searched(web, low, high, higher_limit)

  if low < high {
    middle = low + (high - low + 1) / 2
    search_rises(web, middle, high, limit, higher_limit)
    search_rises(web, low, middle - 1, limit, higher_limit)
  }
}
