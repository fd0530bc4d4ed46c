// Estimates how many partial matches a search will meet, from the degrees of the web's species.
//
// The model is a web whose links are shuffled while each species keeps its degrees. There, the
// expected number of matches is a product: for each role, the number of ways to choose a species
// and some of its links for the role's arrows, and for each arrow, the chance that its two chosen
// ends meet, which is one over the number of links. So hubs get their due weight, which an average
// degree would hide. Real webs have more triangles than shuffled ones, so tight patterns are
// underestimated. A pinned role has just its own species to choose from, and a role that's linked
// to a pin with a long row has just that row's.
//
// Every amount is a natural logarithm, since a loose pattern's can be too large for a float.
import ./degrees { Chosen, Needs, Tally, log_add }
import ./dense
import ./sketch { Role, RoleId, Sketch }
import ./web { Side, Species, Web }

// Opening a list tends to miss the cache, so it costs about as much as this many seeks.
const seeks_per_open = 8.0

// Keys that are read in a row, to sieve or mark them, take much less time than seeks.
const sieved_per_seek = 4.0

// The model could link a species with this many neighbors to a hub hundreds of times over. So a
// pinned species' row is tallied by itself if it's this long.
const shortest_tallied_row = 1000

// The neighbors of a pinned species, which have it on this side.
data PinnedRow { pin: Species, side: Side }

// The species that the model lets a role choose from.
type Pool = everyone | only(Species) | row(PinnedRow)

// All that the number of ways to fill a role depends on.
data Choice { pool: Pool, needs: Needs, chosen: Chosen }

pub type Estimator {
  web: read Web,
  sketch: read Sketch,
  has_pin: Bool,
  log_links: F64,
  // In a dense web, a join takes the same time whatever its rows have.
  log_dense_join: F64?,
  web_tally: Tally,
  // These two are filled in as they're needed.
  row_tallies: Map<PinnedRow, Tally> = Map(),
  known_ways: Map<Choice, F64> = Map(),
}

// What binding one more role does, for each partial match that the search has before it.
pub data Growth { log_matches: F64, log_seeks: F64 }

pub fn Estimator.new(web: Web, sketch: Sketch) -> Estimator {
  Estimator {
    web,
    sketch,
    has_pin: sketch.roles.any(role => role.pin is not none),
    log_links: F64(max(web.link_count(), 1)).ln(),
    log_dense_join: if dense.suits(web) { F64(dense.width_of(web) + 1).ln() } else { none },
    web_tally: degrees.tally_of_web(web),
  }
}

// Estimates the step that binds a role, once those that are marked in `is_bound` have been bound.
// `newest` is the last of those.
pub fn Estimator.growth(edit self, is_bound: [Bool], id: RoleId, newest: RoleId? = none) -> Growth {
  role = @sketch.roles[id]
  join = @join_for(is_bound, role, newest)
  Growth {
    log_matches: @log_matches_in(join),
    log_seeks: @log_dense_join else join.log_seeks(is_only_counted(join, role, is_bound)),
  }
}

// What a step is expected to join.
data Join {
  // The length of each row, and of the newest role's if that's one of them.
  log_lengths: List<F64>,
  log_newest_length: F64?,
  // The ways to choose the step's species, and one of its links for each row.
  log_ways: F64,
}

fn Estimator.join_for(edit self, is_bound: [Bool], role: Role, newest: RoleId?) -> Join {
  var log_lengths = List<F64>(), log_newest_length: F64? = none
  for side in Side.all {
    for other in role.neighbors(side) {
      if not is_bound[other] { continue }
      log_length = @log_length(is_bound, other, side.opposite())
      log_lengths.push(log_length)
      if other == newest { log_newest_length = log_length }
    }
  }

  Join { log_lengths, log_newest_length, log_ways: @log_ways(role, links_to_bound(role, is_bound)) }
}

// With no row to join, a step reads the list of all the species that could fill its role.
fn Join.log_shortest(self) -> F64 { @log_lengths.min_by(it => it) else @log_ways }

fn Estimator.log_matches_in(self, join: Join) -> F64 {
  log_shuffled = join.log_ways + join.log_lengths.sum() - F64(join.log_lengths.size) * @log_links

  // Between hubs, the model can give a join more species than its shortest list has. A pin's
  // neighbors would then seem cheaper to bind before all those matches than to count after them.
  if @has_pin { min(log_shuffled, join.log_shortest()) } else { log_shuffled }
}

// A count doesn't visit a last step's only list.
fn is_only_counted(join: Join, role: Role, is_bound: [Bool]) -> Bool {
  join.log_lengths.size == 1 and not role.is_cannibal and is_bound.count(it => not it) == 1
}

fn Join.log_seeks(self, is_only_counted: Bool) -> F64 {
  seeks_per_list = seeks_per_open + if is_only_counted { 0.0 } else { @seeks_to_visit() }
  (F64(max(@log_lengths.size, 1)) * seeks_per_list).ln()
}

// A leapfrog seeks about as often as its shortest list has keys, and further in a longer list. It
// may be quicker to sieve the newest role's row.
fn Join.seeks_to_visit(self) -> F64 {
  shortest = @log_shortest()
  if @log_lengths.size < 2 { return shortest.exp() }
  longest = @log_lengths.max_by(it => it) else shortest
  by_leapfrog = shortest.exp() * (1.0 + longest - shortest)
  newest = @log_newest_length else return by_leapfrog
  min(by_leapfrog, newest.exp() / sieved_per_seek)
}

// Estimates three steps: one that binds a role to the species that are met twice from a bound role,
// and one for each of two go-betweens.
pub fn Estimator.loop_growth(
  edit self,
  is_bound: [Bool],
  from: RoleId,
  id: RoleId,
  first: RoleId,
  second: RoleId,
) -> Growth {
  // The first step reads the whole route, whichever other roles the go-betweens are linked to.
  var on_route = copy is_bound
  for side in Side.all {
    for other in @sketch.roles[first].neighbors(side) + @sketch.roles[second].neighbors(side) {
      if other != from { on_route[other] = false }
    }
  }

  log_rows = @log_matches_of(on_route, [first])
  log_keys = @log_matches_of(on_route, [first, id])
  log_loops = @log_matches_of(on_route, [first, id, second])
  log_matches = @log_matches_of(is_bound, [first, id, second])
  log_everyone = @log_matches_of(is_bound, [id])
  if @log_dense_join is some(log_join) {
    return Growth { log_matches, log_seeks: log_everyone + log_join }
  }

  log_candidates = min(min(log_keys, log_loops) - F64(2).ln(), log_everyone)

  var with_both = copy is_bound
  with_both[id] = true
  log_finding = log_add(log_rows + seeks_per_open.ln(), log_keys - sieved_per_seek.ln())
  log_joining = log_candidates + @growth(with_both, first).log_seeks
  Growth { log_matches, log_seeks: log_add(log_finding, log_joining) }
}

// Returns how many times as many partial matches there are once some more roles have been bound.
pub fn Estimator.log_matches_of(edit self, is_bound: [Bool], more: [RoleId]) -> F64 {
  var bound = copy is_bound, total = 0.0
  for id in more {
    total += @growth(bound, id).log_matches
    bound[id] = true
  }

  total
}

// Returns the expected number of neighbors that a bound role's species has left on one side.
fn Estimator.log_length(edit self, is_bound: [Bool], id: RoleId, side: Side) -> F64 {
  role = @sketch.roles[id]
  chosen = links_to_bound(role, is_bound)
  @log_ways(role, chosen.with_one_more(side)) - @log_ways(role, chosen)
}

fn links_to_bound(role: Role, is_bound: [Bool]) -> Chosen {
  Chosen {
    prey: role.prey.count(other => is_bound[other]),
    predators: role.predators.count(other => is_bound[other]),
  }
}

// Returns whether any species has the degrees for a role, and is a cannibal or not as it has to be.
pub fn Estimator.can_fill(self, id: RoleId) -> Bool {
  role = @sketch.roles[id]
  tally = if role.pin is some(species) { degrees.tally_of(@web, [species]) } else { @web_tally }
  tally.any((has, _) => {
    has.meets(Needs.of(role)) and not (has.is_cannibal and role.crossed_prey.has(id))
  })
}

// Returns the number of ways to choose a species that could fill the role, and some of its links.
fn Estimator.log_ways(edit self, role: Role, chosen: Chosen) -> F64 {
  choice = Choice { pool: @pool_for(role, chosen), needs: Needs.of(role), chosen }
  if @known_ways.get(choice) is some(known) { return known }

  answer = match choice.pool {
    :everyone => degrees.log_ways(@web_tally, choice.needs, chosen)
    :only(species) => degrees.log_ways(degrees.tally_of(@web, [species]), choice.needs, chosen)
    :row(row) => @log_ways_in_row(row, choice.needs, chosen)
  }

  @known_ways[choice] = answer
  answer
}

// Of the long pinned rows that one of a role's chosen links could be in, it takes the shortest.
fn Estimator.pool_for(self, role: Role, chosen: Chosen) -> Pool {
  if role.pin is some(species) { return :only(species) }
  var rows = List<PinnedRow>()
  for side in Side.all {
    if chosen.on(side) == 0 { continue }
    for other in role.neighbors(side) {
      if @sketch.roles[other].pin is some(pin) { rows.push(PinnedRow { pin, side }) }
    }
  }

  rows.retain(row => row.species(@web).size >= shortest_tallied_row)
  shortest = rows.min_by(row => row.species(@web).size) else return :everyone
  :row(shortest)
}

// Takes the row's links for a sample of the web's, so the chance that one is the pin's cancels out.
fn Estimator.log_ways_in_row(edit self, row: PinnedRow, needs: Needs, chosen: Chosen) -> F64 {
  members = row.species(@web)
  if not @row_tallies.has(row) { @row_tallies[row] = degrees.tally_of(@web, members) }
  degrees.log_ways(@row_tallies[row], needs, chosen, settled: row.side)
    + @log_links
    - F64(members.size).ln()
}

fn PinnedRow.species(self, web: Web) -> [Species] {
  from web

  web.neighbors_of(@pin, @side.opposite())
}
