// A food web, with its links sorted in both directions.
//
// Each direction is a trie of two levels: the species that have any neighbor on that side, and
// below each of them, those neighbors. Every level is a slice in ascending order, without repeats.
import parallel

// Species are numbered from 0.
pub type Species = u32

pub data Link { prey: Species, predator: Species }

// The two kinds of neighbor that a species has.
pub type Side = prey | predators

// A link from a species to itself is kept only in `cannibals`, so no species is its own neighbor.
pub type Web {
  pub readonly species_count: Size,
  pub readonly cannibals: List<Species>,
  // Row r is neighbors[bounds[r]..bounds[r + 1]]. A species' two rows are adjacent, so that they
  // tend to share cache lines.
  bounds: List<Int>,
  neighbors: List<Species>,
  with_prey: List<Species>,
  with_predators: List<Species>,
}

// The links may come in any order, and one that's repeated counts once.
pub fn Web.new(species_count: Size, links: [Link]) -> Web {
  var (bounds, neighbors) = group_by_row(2 * species_count, links)
  parallel.parts(edit neighbors, bounds, (_, edit row) => row.sort())
  drop_repeats(edit bounds, edit neighbors)

  var cannibals = links.filter(link => link.prey == link.predator).map(link => link.prey)
  cannibals.sort()
  cannibals.dedup()

  with_prey = species_with_rows(bounds, :prey)
  with_predators = species_with_rows(bounds, :predators)
  Web { species_count, cannibals, bounds, neighbors, with_prey, with_predators }
}

// Returns the number of links between two different species.
pub fn Web.link_count(self) -> Int { @neighbors.size / 2 }

// Returns the first level of a trie: the species that have a neighbor on this side.
pub fn Web.species_with(self, side: Side) -> [Species] {
  match side {
    :prey => @with_prey
    :predators => @with_predators
  }
}

// Returns the second level of a trie: the prey or the predators of one species.
pub inline fn Web.neighbors_of(self, species: Species, side: Side) -> [Species] {
  row = row_of(species, side)
  @neighbors[@bounds[row]..@bounds[row + 1]]
}

// Starts fetching the places of a species' rows.
pub inline fn Web.prefetch_bounds(self, species: Species) {
  @bounds.prefetch(row_of(species, :prey))
}

// Starts fetching a species' neighbors, from the middle of its two rows. Fetch their places first.
pub inline fn Web.prefetch_neighbors(self, species: Species) {
  @neighbors.prefetch(@bounds[row_of(species, :predators)])
}

inline fn row_of(species: Species, side: Side) -> Int { 2 * Int(species) + Int(side) }

// A counting sort, which puts each link in one row of each of its species.
fn group_by_row(row_count: Int, links: [Link]) -> (List<Int>, List<Species>) {
  var bounds = List.filled(row_count + 1, 0)
  each_entry(links, (row, _) => { bounds[row] += 1 })
  for row in 0..row_count { bounds[row + 1] += bounds[row] }

  // Each bound is now the end of its row. Filling the row backward leaves it at the start.
  var neighbors = List.filled(bounds[row_count], Species(0))
  each_entry(links, (row, neighbor) => {
    bounds[row] -= 1
    neighbors[bounds[row]] = neighbor
  })

  (bounds, neighbors)
}

inline fn each_entry(links: [Link], visit: fn(Int, Species)) {
  for link in links {
    if link.prey == link.predator { continue }
    visit(row_of(link.predator, :prey), link.prey)
    visit(row_of(link.prey, :predators), link.predator)
  }
}

// Removes the repeats from each sorted row, and closes the gaps.
fn drop_repeats(edit bounds: [Int], edit neighbors: List<Species>) {
  var kept = 0, start = 0
  for row in 0..bounds.size - 1 {
    end = bounds[row + 1]
    for at in start..end {
      if at > start and neighbors[at] == neighbors[kept - 1] { continue }
      neighbors[kept] = neighbors[at]
      kept += 1
    }

    bounds[row + 1] = kept
    start = end
  }

  neighbors.truncate(kept)
}

fn species_with_rows(bounds: [Int], side: Side) -> List<Species> {
  var found = List<Species>()
  for number in 0..bounds.size / 2 {
    row = row_of(Species(number), side)
    if bounds[row] < bounds[row + 1] { found.push(Species(number)) }
  }

  found
}
