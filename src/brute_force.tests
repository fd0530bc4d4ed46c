// The spec's rules, in the slowest and plainest way. It calls none of the program's code.
import ./helpers { arrangements }

pub type Arrows = List<(Int, Int)>

// Tries every way to give the roles different species, and returns each set of the web's links that
// the pattern's arrows land on, once. The roles are the numbers that the pattern mentions.
pub fn occurrences(species_count: Int, links: [(Int, Int)], pattern: [(Int, Int)]) -> List<Arrows> {
  roles = Set.of(pattern.flat_map(((from, to)) => [from, to])).keys()
  var found = Set<Arrows>()
  for species in arrangements(species_count, roles.size) {
    filling = Map.of_pairs(List.filled_by(roles.size, at => (roles[at], species[at])))
    used = pattern.map(((from, to)) => (filling[from], filling[to]))
    if used.all(link => links.has(link)) { found.add(Set.of(used).keys().sorted()) }
  }

  found.keys().sorted()
}
