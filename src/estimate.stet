// Estimates how many partial matches a search will meet, from the degrees of the web's species.
//
// The model is a web whose links are shuffled while each species keeps its degrees. There, the
// expected number of matches is a product: for each role, the number of ways to choose a species
// and some of its links for the role's arrows, and for each arrow, the chance that its two chosen
// ends meet, which is one over the number of links. So hubs get their due weight, which an average
// degree would hide. Real webs have more triangles than shuffled ones, so tight patterns are
// underestimated. A pinned role has just its own species to choose from, and a role that's linked
// to a pinned hub has just that hub's neighbors.
//
// Every amount is a natural logarithm, since a loose pattern's can be too large for a float.
import parallel
import ./dense
import ./parts { Share }
import ./sketch { Role, RoleId, Sketch }
import ./web { Side, Species, Web }

// Opening a list tends to miss the cache, so it costs about as much as this many seeks.
const seeks_per_open = 8.0

// Keys that are read in a row, to sieve or mark them, take much less time than seeks.
const sieved_per_seek = 4.0

// The model could link a species with this many neighbors to another hub hundreds of times over.
const hub_degree = 1000

// A pinned hub, and the side of a role that it's on.
data Tie { hub: Species, side: Side }

// The degrees of a species, or the least that a role needs.
data Degrees { prey: Int, predators: Int, is_cannibal: Bool = false }

pub type Estimator {
  web: read Web,
  sketch: read Sketch,
  has_pin: Bool,
  log_links: F64,
  // In a dense web, a join takes the same time whatever its rows have.
  log_dense_join: F64?,
  // How many species have each combination of degrees.
  census: Map<Degrees, Int>,
  // The same for the species that have a tie, without its link.
  tied: Map<Tie, Map<Degrees, Int>> = Map(),
  // The answers of `log_ways`, by what the role needs, its pin, its tie, and how many prey and
  // predators are chosen.
  known_ways: Map<(Degrees, Species?, Tie?, Int, Int), F64> = Map(),
}

// What binding one more role does, for each partial match that the search has before it.
pub data Growth { log_matches: F64, log_seeks: F64 }

pub fn Estimator.new(web: Web, sketch: Sketch) -> Estimator {
  Estimator {
    web,
    sketch,
    has_pin: sketch.roles.any(role => role.pin is not none),
    log_links: F64(max(web.link_count(), 1)).ln(),
    log_dense_join: if dense.suits(web) { F64(dense.width_of(web) + 1).ln() } else { none },
    census: census_of(web),
  }
}

// Most species have fewer prey and predators than this, and are counted without a Map.
const few = 64

fn census_of(web: Web) -> Map<Degrees, Int> {
  part_count = min(web.species_count.ceil_div(10_000), 16)
  var census = Map<Degrees, Int>()
  for counts in parallel.filled_by(part_count, number => {
    (first, end) = Share { number, count: part_count }.span(web.species_count)
    count_degrees(web, first, end)
  }) {
    for degrees, count in counts { census.get_or_insert(degrees, 0) += count }
  }

  for species in web.cannibals {
    degrees = degrees_of(web, species)
    census[degrees] -= 1
    census.increment(Degrees { ..degrees, is_cannibal: true })
  }

  census.retain((_, count) => count > 0)
  census
}

fn census_of_one(web: Web, species: Species) -> Map<Degrees, Int> {
  Map.of_pairs([(full_degrees_of(web, species), 1)])
}

fn census_of_tied(web: Web, tie: Tie) -> Map<Degrees, Int> {
  var census = Map<Degrees, Int>()
  for species in tie.row(web) {
    census.increment(full_degrees_of(web, species).without(tie.side))
  }

  census
}

fn Tie.row(self, web: Web) -> [Species] {
  from web

  web.neighbors_of(@hub, @side.opposite())
}

fn full_degrees_of(web: Web, species: Species) -> Degrees {
  Degrees { ..degrees_of(web, species), is_cannibal: web.has_link(species, species) }
}

fn count_degrees(web: Web, first: Int, end: Int) -> Map<Degrees, Int> {
  var counts = Map<Degrees, Int>(), common = List.filled(few * few, u32(0))
  for number in first..end {
    degrees = degrees_of(web, Species(number))
    if max(degrees.prey, degrees.predators) < few {
      common[degrees.prey * few + degrees.predators] += 1
    } else {
      counts.increment(degrees)
    }
  }

  for cell, count in common {
    if count > 0 {
      counts[Degrees { prey: cell / few, predators: cell % few }] = count
    }
  }

  counts
}

inline fn degrees_of(web: Web, species: Species) -> Degrees {
  Degrees { prey: web.rows(:prey).degree(species), predators: web.rows(:predators).degree(species) }
}

// Estimates the step that binds a role, once those that are marked in `is_bound` have been bound.
// `newest` is the last of those.
pub fn Estimator.growth(edit self, is_bound: [Bool], id: RoleId, newest: RoleId? = none) -> Growth {
  role = @sketch.roles[id]

  // The expected length of each list that the step joins.
  var log_lengths = List<F64>(), log_sieved = F64.infinity()
  for side in Side.all {
    for other in role.neighbors(side) {
      if not is_bound[other] { continue }
      log_length = @log_length(is_bound, other, side.opposite())
      log_lengths.push(log_length)
      if other == newest { log_sieved = log_length }
    }
  }

  (prey, predators) = bound_neighbors(role, is_bound)
  log_ways = @log_ways(role, prey, predators)
  lists = F64(log_lengths.size)

  // A join seeks about as often as its shortest list has keys, and further in a longer list. Or it
  // sieves the newest role's row. A count doesn't visit a last step's only list.
  shortest = log_lengths.min_by(it => it) else log_ways
  visits = if log_lengths.size >= 2 {
    longest = log_lengths.max_by(it => it) else shortest
    min(shortest.exp() * (1.0 + longest - shortest), log_sieved.exp() / sieved_per_seek)
  } else if lists == 1.0 and not role.is_cannibal and is_bound.count(it => not it) == 1 {
    0.0
  } else {
    shortest.exp()
  }

  // Between hubs, the model can give a join more species than its shortest list has. A pin's
  // neighbors would then seem cheaper to bind before all those matches than to count after them.
  log_shuffled = log_ways + log_lengths.sum() - lists * @log_links
  Growth {
    log_matches: if @has_pin { min(log_shuffled, shortest) } else { log_shuffled },
    log_seeks: @log_dense_join else (max(lists, 1.0) * (seeks_per_open + visits)).ln(),
  }
}

// Estimates three steps: one that binds a role to the species that are met twice from a bound role,
// and one for each of two go-betweens.
pub fn Estimator.loop_growth(
  edit self,
  is_bound: [Bool],
  from: RoleId,
  id: RoleId,
  first: RoleId,
  second: RoleId,
) -> Growth {
  // The first step reads the whole route, whichever other roles the go-betweens are linked to.
  var on_route = copy is_bound
  for side in Side.all {
    for other in @sketch.roles[first].neighbors(side) + @sketch.roles[second].neighbors(side) {
      if other != from { on_route[other] = false }
    }
  }

  log_rows = @log_matches_of(on_route, [first])
  log_keys = @log_matches_of(on_route, [first, id])
  log_loops = @log_matches_of(on_route, [first, id, second])
  log_matches = @log_matches_of(is_bound, [first, id, second])
  log_everyone = @log_matches_of(is_bound, [id])
  if @log_dense_join is some(log_join) {
    return Growth { log_matches, log_seeks: log_everyone + log_join }
  }

  log_candidates = min(min(log_keys, log_loops) - F64(2).ln(), log_everyone)

  var with_both = copy is_bound
  with_both[id] = true
  log_finding = log_add(log_rows + seeks_per_open.ln(), log_keys - sieved_per_seek.ln())
  log_joining = log_candidates + @growth(with_both, first).log_seeks
  Growth { log_matches, log_seeks: log_add(log_finding, log_joining) }
}

// Returns how many times as many partial matches there are once some more roles have been bound.
pub fn Estimator.log_matches_of(edit self, is_bound: [Bool], more: [RoleId]) -> F64 {
  var bound = copy is_bound, total = 0.0
  for id in more {
    total += @growth(bound, id).log_matches
    bound[id] = true
  }

  total
}

// Returns the expected number of neighbors that a bound role's species has left on one side.
fn Estimator.log_length(edit self, is_bound: [Bool], id: RoleId, side: Side) -> F64 {
  role = @sketch.roles[id]
  (prey, predators) = bound_neighbors(role, is_bound)
  with_one_more = @log_ways(role, prey + Int(side == :prey), predators + Int(side == :predators))
  with_one_more - @log_ways(role, prey, predators)
}

fn bound_neighbors(role: Role, is_bound: [Bool]) -> (Int, Int) {
  (role.prey.count(other => is_bound[other]), role.predators.count(other => is_bound[other]))
}

// Returns whether any species has the degrees for a role, and is a cannibal or not as it has to be.
pub fn Estimator.can_fill(self, id: RoleId) -> Bool {
  role = @sketch.roles[id]
  census = if role.pin is some(species) { census_of_one(@web, species) } else { @census }
  census.any((degrees, _) => {
    degrees.meets(needs_of(role)) and not (degrees.is_cannibal and role.crossed_prey.has(id))
  })
}

fn needs_of(role: Role) -> Degrees {
  Degrees { prey: role.prey.size, predators: role.predators.size, is_cannibal: role.is_cannibal }
}

// Returns the number of ways to choose a species that could fill the role, and then so many of its
// prey and predators in order. None at all is taken as a half, to keep the logarithms finite.
fn Estimator.log_ways(edit self, role: Role, prey: Int, predators: Int) -> F64 {
  needed = needs_of(role)
  tie = @tie_of(role, prey, predators)
  key = (needed, role.pin, tie, prey, predators)
  if @known_ways.get(key) is some(known) { return known }

  answer = match (role.pin, tie) {
    (some(species), _) => log_ways_among(census_of_one(@web, species), needed, prey, predators)
    (none, some(known)) => @log_tied_ways(known, needed, Degrees { prey, predators })
    (none, none) => log_ways_among(@census, needed, prey, predators)
  }

  @known_ways[key] = answer
  answer
}

// Returns the pinned hub with the shortest row that one of a role's chosen links could be with.
fn Estimator.tie_of(self, role: Role, prey: Int, predators: Int) -> Tie? {
  var ties = List<Tie>()
  for (side, chosen) in [(Side.prey, prey), (Side.predators, predators)] {
    for other in role.neighbors(side) {
      if chosen > 0 and @sketch.roles[other].pin is some(hub) { ties.push(Tie { hub, side }) }
    }
  }

  ties.retain(tie => tie.row(@web).size >= hub_degree)
  ties.min_by(tie => tie.row(@web).size)
}

// Takes the hub's links for a sample of the web's, so the chance that one is the hub's cancels out.
fn Estimator.log_tied_ways(edit self, tie: Tie, needed: Degrees, chosen: Degrees) -> F64 {
  if not @tied.has(tie) { @tied[tie] = census_of_tied(@web, tie) }
  Degrees { prey, predators, .. } = chosen.without(tie.side)
  log_ways_among(@tied[tie], needed.without(tie.side), prey, predators)
    + @log_links
    - F64(tie.row(@web).size).ln()
}

fn log_ways_among(census: Map<Degrees, Int>, needed: Degrees, prey: Int, predators: Int) -> F64 {
  // Logarithms are slow, so only a term that's too large for a plain sum is added as one.
  var plain_total = 0.0, log_total: F64? = none
  for degrees, species_count in census {
    if not degrees.meets(needed) { continue }
    ways = F64(species_count) * choices(degrees.prey, prey) * choices(degrees.predators, predators)
    if ways < 1e290 {
      plain_total += ways
      continue
    }

    log_term = F64(species_count).ln()
      + log_choices(degrees.prey, prey)
      + log_choices(degrees.predators, predators)
    log_total = if log_total is some(so_far) { log_add(so_far, log_term) } else { log_term }
  }

  log_plain = max(plain_total, 0.5).ln()
  if log_total is some(large) { log_add(large, log_plain) } else { log_plain }
}

fn Degrees.without(self, side: Side) -> Degrees {
  match side {
    :prey => Degrees { ..self, prey: @prey - 1 }
    :predators => Degrees { ..self, predators: @predators - 1 }
  }
}

fn Degrees.meets(self, needed: Degrees) -> Bool {
  @prey >= needed.prey
    and @predators >= needed.predators
    and (@is_cannibal or not needed.is_cannibal)
}

// Returns the number of ways to choose `chosen` of `count` things in order.
fn choices(count: Int, chosen: Int) -> F64 {
  var product = 1.0
  for taken in 0..chosen { product *= F64(count - taken) }
  product
}

fn log_choices(count: Int, chosen: Int) -> F64 {
  var total = 0.0
  for taken in 0..chosen { total += F64(count - taken).ln() }
  total
}

// Returns the logarithm of a sum, given those of its two terms.
pub fn log_add(a: F64, b: F64) -> F64 { max(a, b) + (1.0 + (-(a - b).abs()).exp()).ln() }
