// Narrows a hub's row to the species that can go on to the next step, without reading the row.
//
// The next step's species has to be in a short row too. So it's one of a few, and their links lead
// back to all the species that are worth trying. Like a sieve, this only proposes candidates.
import ./leapfrog { is_ascending }
import ./web { Side, Species, Web }

// Following a link back takes about as long as sieving the rows of this many candidates. It also
// keeps the answer to two bits for each of them.
const keys_per_link = 16

// A shorter row is read too quickly for it to pay to look.
const fewest_keys = 256

// Returns the keys that are on one side of any unbound species among `ahead`, or none if it would
// be as quick to try them all.
pub fn among(
  web: Web,
  keys: [Species],
  ahead: [Species],
  side: Side,
  bound: [Species],
) -> List<Species>? {
  proved require is_ascending(keys)
  claim if result is some(found) {
    is_ascending(found) and every key: Species {
      found.has(key) == (keys.has(key) and leads_to(web, ahead, side, bound, key))
    }
  }

  // The hub itself is often ahead, but it can't fill a second role.
  var links_left = keys.size / keys_per_link - ahead.size
  for species in ahead {
    if not bound.has(species) { links_left -= web.rows(side).degree(species) }
    if links_left < 0 { return none }
  }

  var found = List<Species>()
  for at, species in ahead {
    invariant every key: Species {
      found.has(key) == (keys.has(key) and leads_to(web, ahead[..at], side, bound, key))
    }

    if not bound.has(species) {
      found.append(leapfrog.common_keys(web.neighbors_of(species, side), keys))
    }
  }

  found.sort()
  found.dedup()
  found
}

pub inline fn may_be_quicker(key_count: Int, ahead_count: Int) -> Bool {
  key_count >= fewest_keys and key_count > keys_per_link * ahead_count
}

pub spec fn leads_to(
  web: Web,
  ahead: [Species],
  side: Side,
  bound: [Species],
  key: Species,
) -> Bool {
  any species in ahead { not bound.has(species) and web.row(species, side).has(key) }
}
