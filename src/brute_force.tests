// The spec's rules, in the slowest and plainest way. It calls none of the program's code.
import ./helpers { arrangements }

pub type Arrows = List<(Int, Int)>

// Tries every way to give the roles different species, and returns each set of the web's links that
// the pattern's arrows land on while no crossed arrow lands on any, once. The roles are the numbers
// that the pattern mentions. A pin is a role, and the species that it has to have.
pub fn occurrences(
  species_count: Int,
  links: [(Int, Int)],
  pattern: [(Int, Int)],
  crossed: [(Int, Int)],
  pins: [(Int, Int)] = [],
) -> List<Arrows> {
  roles = roles_of(pattern)
  var found = Set<Arrows>()
  for species in arrangements(species_count, roles.size) {
    filling = Map.of_pairs(List.filled_by(roles.size, at => (roles[at], species[at])))
    if pins.any(((role, pinned)) => filling[role] != pinned) { continue }
    if crossed.any(((from, to)) => links.has((filling[from], filling[to]))) { continue }
    used = pattern.map(((from, to)) => (filling[from], filling[to]))
    if used.all(link => links.has(link)) { found.add(Set.of(used).keys().sorted()) }
  }

  found.keys().sorted()
}

// Returns the arrows that `--induced` crosses out.
pub fn undrawn(pattern: [(Int, Int)]) -> Arrows {
  roles = roles_of(pattern)
  pairs = roles.flat_map(from => roles.map(to => (from, to)))
  pairs.filter(((from, to)) => from != to and not pattern.has((from, to)))
}

pub fn roles_of(pattern: [(Int, Int)]) -> List<Int> {
  Set.of(pattern.flat_map(((from, to)) => [from, to])).keys()
}
