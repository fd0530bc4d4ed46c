// A food web, with its links sorted in both directions.
//
// Each direction is a trie of two levels: the species that have any neighbor on that side, and
// below each of them, those neighbors. Every level is in ascending order, without repeats.
//
// A hub is any species with very many neighbors. A junction is one with so many on both sides that
// its prey times its predators outnumber the web's links. The web also lists each junction's mutual
// partners, which both eat it and are eaten by it. A search may need those once for each of its
// neighbors, and joining its two rows that often would take longer than reading the whole web.
import ./batch { Batch }
import ./leapfrog { is_ascending }
import ./rows { Rows }

// Species are numbered from 0.
pub type Species = u32

pub data Link { prey: Species, predator: Species }

// The two kinds of neighbor that a species has.
pub type Side = prey | predators

pub fn Side.opposite(self) -> Side {
  match self {
    :prey => :predators
    :predators => :prey
  }
}

// A link from a species to itself is kept only in `cannibals`, so no species is its own neighbor.
pub type Web {
  pub readonly species_count: Size,
  pub readonly cannibals: List<Species>,
  prey: Rows,
  predators: Rows,
  // For each junction, the species that are in both of its rows.
  mutuals: Map<Species, List<Species>>,
}
  claim @species_count <= Species.max_value()
  claim @prey.species_count() == @species_count and @predators.species_count() == @species_count
  claim is_ascending(@cannibals) and every species in @cannibals { species < @species_count }
  claim every junction, keys in @mutuals { are_mutual(keys, @prey, @predators, junction) }

spec fn are_mutual(keys: [Species], prey: Rows, predators: Rows, species: Species) -> Bool {
  opaque

  is_ascending(keys) and every key: Species {
    keys.has(key) == (prey.row(species).has(key) and predators.row(species).has(key))
  }
}

// In each batch, an entry's row is the prey, and its neighbor the predator. The links may come in
// any order, and one that's repeated counts once.
pub fn Web.of_batches(species_count: Size, take batches: List<Batch>) -> Web {
  require species_count <= Species.max_value()

  rows.Directions { forward, backward, self_linked } = rows.directions_of(species_count, batches)
  is_sound = [forward.starts.count(), backward.starts.count()] == [species_count + 1; 2]
    and (every at in 1..self_linked.size { self_linked[at - 1] < self_linked[at] })
    and self_linked.all(species => species < species_count)
  if not is_sound { panic("the web's index is out of order") }
  mutuals = mutuals_of_junctions(backward, forward)
  Web { species_count, cannibals: self_linked, prey: backward, predators: forward, mutuals }
}

// Junctions are looked for in groups of this many species, most of which have too few links for
// one.
const group_size = 64

// Returns whether the species in `first..end` would be a junction if they were one species.
inline fn amount_to_junction(prey: Rows, predators: Rows, first: Int, end: Int) -> Bool {
  prey_count = prey.starts.at(end) - prey.starts.at(first)
  predator_count = predators.starts.at(end) - predators.starts.at(first)
  i128(prey_count) * predator_count > prey.neighbors.size
}

fn mutuals_of_junctions(prey: Rows, predators: Rows) -> Map<Species, List<Species>> {
  claim every junction, keys in result { are_mutual(keys, prey, predators, junction) }

  species_count = prey.starts.count() - 1
  var mutuals = Map<Species, List<Species>>()
  for first in 0..species_count by group_size {
    end = min(first + group_size, species_count)
    if not amount_to_junction(prey, predators, first, end) { continue }
    for number in first..end {
      if not amount_to_junction(prey, predators, number, number + 1) { continue }
      junction = Species(number)
      mutuals[junction] = leapfrog.common_keys(prey.of(junction), predators.of(junction))
    }
  }

  mutuals
}

// Returns a junction's mutual partners, or none if the species is no junction.
pub fn Web.mutuals_of(self, species: Species) -> [Species]? {
  claim if result is some(keys) {
    is_ascending(keys) and every key: Species {
      keys.has(key) == (@row(species, :prey).has(key) and @row(species, :predators).has(key))
    }
  }

  if not amount_to_junction(@prey, @predators, species, Int(species) + 1) { return none }
  keys = try @mutuals.get(species)
  keys[..]
}

// Returns the number of links between two different species.
pub fn Web.link_count(self) -> Int { @prey.neighbors.size }

// Returns the first level of a trie: the species that have a neighbor on this side.
pub fn Web.species_with(self, side: Side) -> List<Species> {
  claim is_ascending(result)
  claim every species: Species { result.has(species) == (@row(species, side).size > 0) }

  var found = List<Species>()
  for number in 0..@species_count {
    invariant is_ascending(found) and every species in found { species < number }

    if @rows(side).degree(Species(number)) > 0 { found.push(Species(number)) }
  }

  found
}

pub inline fn Web.rows(self, side: Side) -> read Rows {
  match side {
    :prey => @prey
    :predators => @predators
  }
}

pub spec fn Web.row(self, species: Int, side: Side) -> [Species] { @rows(side).row(species) }

pub spec fn Web.is_link(self, prey: Species, predator: Species) -> Bool {
  if prey == predator { @cannibals.has(prey) } else { @row(predator, :prey).has(prey) }
}

pub fn Web.has_link(self, prey: Species, predator: Species) -> Bool {
  claim result == @is_link(prey, predator)

  leapfrog.has(if prey == predator { @cannibals[..] } else { @neighbors_of(predator, :prey) }, prey)
}

// Each link is in both directions' rows. The loader is only tested to see to that.
pub spec fn Web.is_mirrored(self) -> Bool {
  opaque

  every species: Species {
    every side: Side {
      every other in @row(species, side) { @row(other, side.opposite()).has(species) }
    }
  }
}

// Returns the second level of a trie: the prey or the predators of one species.
pub inline fn Web.neighbors_of(self, species: Species, side: Side) -> [Species] {
  @rows(side).of(species)
}
