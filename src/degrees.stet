// Tallies species by their degrees, and counts the ways to fill a role from such a tally.
import parallel
import ./parts { Share }
import ./sketch { Role }
import ./web { Side, Species, Web }

// How many prey and predators a species has.
pub data Degrees { prey: Int, predators: Int, is_cannibal: Bool = false }

// The least that a species has to have, to fill a role.
pub data Needs { prey: Int, predators: Int, has_to_be_cannibal: Bool }

// How many of a species' links on each side are chosen for a role's arrows.
pub data Chosen { prey: Int, predators: Int }

// How many species have each combination of degrees.
pub type Tally = Map<Degrees, Int>

pub fn Needs.of(role: Role) -> Needs {
  Needs {
    prey: role.prey.size,
    predators: role.predators.size,
    has_to_be_cannibal: role.is_cannibal,
  }
}

pub fn Degrees.meets(self, needs: Needs) -> Bool {
  @prey >= needs.prey
    and @predators >= needs.predators
    and (@is_cannibal or not needs.has_to_be_cannibal)
}

pub fn Chosen.on(self, side: Side) -> Int {
  match side {
    :prey => @prey
    :predators => @predators
  }
}

pub fn Chosen.with_one_more(self, side: Side) -> Chosen {
  Chosen { prey: @prey + Int(side == :prey), predators: @predators + Int(side == :predators) }
}

// Most species have fewer prey and predators than this, and are counted without a Map.
const few = 64

pub fn tally_of_web(web: Web) -> Tally {
  part_count = min(web.species_count.ceil_div(10_000), 16)
  var tally = Tally()
  for counts in parallel.filled_by(part_count, number => {
    (first, end) = Share { number, count: part_count }.span(web.species_count)
    tally_of_range(web, first, end)
  }) {
    for degrees, count in counts { tally.get_or_insert(degrees, 0) += count }
  }

  for species in web.cannibals {
    degrees = degrees_of(web, species)
    tally[degrees] -= 1
    tally.increment(Degrees { ..degrees, is_cannibal: true })
  }

  tally.retain((_, count) => count > 0)
  tally
}

pub fn tally_of(web: Web, some_species: [Species]) -> Tally {
  var tally = Tally()
  for species in some_species {
    is_cannibal = web.has_link(species, species)
    tally.increment(Degrees { ..degrees_of(web, species), is_cannibal })
  }

  tally
}

// Takes no species for a cannibal.
fn tally_of_range(web: Web, first: Int, end: Int) -> Tally {
  var tally = Tally(), common = List.filled(few * few, u32(0))
  for number in first..end {
    degrees = degrees_of(web, Species(number))
    if max(degrees.prey, degrees.predators) < few {
      common[degrees.prey * few + degrees.predators] += 1
    } else {
      tally.increment(degrees)
    }
  }

  for cell, count in common {
    if count > 0 {
      tally[Degrees { prey: cell / few, predators: cell % few }] = count
    }
  }

  tally
}

inline fn degrees_of(web: Web, species: Species) -> Degrees {
  Degrees { prey: web.rows(:prey).degree(species), predators: web.rows(:predators).degree(species) }
}

// The planner subtracts these logarithms from one another, so no way at all has to count as this.
const fewest_ways = 0.5

// Returns the logarithm of the number of ways to choose a species that meets some needs, and then
// some of its links in order. On the `settled` side, the first of those links is already known.
pub fn log_ways(tally: Tally, needs: Needs, chosen: Chosen, settled: Side? = none) -> F64 {
  (known_prey, known_predators) = (Int(settled == :prey), Int(settled == :predators))

  // Logarithms are slow, so only a term that's too large for a plain sum is added as one.
  var plain_total = 0.0, log_total: F64? = none
  for degrees, species_count in tally {
    if not degrees.meets(needs) { continue }
    ways = F64(species_count) * choices(degrees.prey, known_prey, chosen.prey)
      * choices(degrees.predators, known_predators, chosen.predators)
    if ways < 1e290 {
      plain_total += ways
      continue
    }

    log_term = F64(species_count).ln()
      + log_choices(degrees.prey, known_prey, chosen.prey)
      + log_choices(degrees.predators, known_predators, chosen.predators)
    log_total = if log_total is some(so_far) { log_add(so_far, log_term) } else { log_term }
  }

  log_plain = max(plain_total, fewest_ways).ln()
  if log_total is some(large) { log_add(large, log_plain) } else { log_plain }
}

// Returns the number of ways to choose `chosen` of `count` things in order, if the first few
// choices are known.
fn choices(count: Int, known: Int, chosen: Int) -> F64 {
  var product = 1.0
  for taken in known..chosen { product *= F64(count - taken) }
  product
}

fn log_choices(count: Int, known: Int, chosen: Int) -> F64 {
  var total = 0.0
  for taken in known..chosen { total += F64(count - taken).ln() }
  total
}

// Returns the logarithm of a sum, given those of its two terms.
pub fn log_add(a: F64, b: F64) -> F64 { max(a, b) + (1.0 + (-(a - b).abs()).exp()).ln() }
