import random
import ./brute_force { Arrows }
import ./helpers {
  arrangements, arrows_of_bits, drawing, flipped, generated_links, generated_web, ring, star,
  web_of,
}
import ./plain_search
import ./planner
import ./sketch { Sketch }

// Calls `visit` with each occurrence's species, in the order of the sketch's roles.
fn each_match<E>(web: Web, plan: Plan, visit: fn([Species]) fails E) {
  searcher = Searcher.new(web, plan)
  for part in searcher.parts() {
    searcher.each_match(part, bound => visit(plan.depths_of_roles().map(depth => bound[depth])))
  }
}

// Returns each occurrence's species, in the order of the plan's steps.
fn matches_in_order(web: Web, plan: Plan) -> List<List<Species>> {
  var found = List<List<Species>>()
  each_match(web, plan, species => found.push(plan.steps.map(step => species[step.role])))
  found
}

fn has_link(web: Web, prey: Species, predator: Species) -> Bool {
  web.neighbors_of(prey, :predators).has(predator) or (prey == predator and web.cannibals.has(prey))
}

// Returns the links that a sketch's plain arrows land on.
fn links_of(sketch: Sketch, species: [Species]) -> Arrows {
  var used = Arrows()
  for id, role in sketch.roles {
    for prey in role.prey { used.push((Int(species[prey]), Int(species[id]))) }
    if role.is_cannibal { used.push((Int(species[id]), Int(species[id]))) }
  }

  used.sorted()
}

// Returns the links that each listed match uses, with a match that's listed twice there twice.
fn listed(web: Web, sketch: Sketch, plan: Plan) -> List<Arrows> {
  var found = List<Arrows>()
  each_match(web, plan, species => {
    expect Set.of(species).size == species.size
    for id, role in sketch.roles {
      if role.pin is some(pinned) { expect species[id] == pinned }
      for prey in role.crossed_prey { expect not has_link(web, species[prey], species[id]) }
    }

    found.push(links_of(sketch, species))
  })

  found.sorted()
}

// Counts in both kinds of row, whichever suits the web.
fn expect_counts(web: Web, plan: Plan, expected: Int) {
  expect count(web, plan) == expected
  if plan.steps.size == 1 { return }
  expect count_in_lists(web, plan) == expected
  if web.species_count > 0 { expect dense.count(web, plan) == expected }
}

// --- Small webs, against brute force ---

fn expect_brute_force_in_every_order(
  species_count: Int,
  links: [(Int, Int)],
  pattern: [(Int, Int)],
  crossed: Arrows = [],
  is_induced: Bool = false,
  pins: [(Int, Int)] = [],
) {
  web = web_of(species_count, links)
  var drawn = Sketch.parse("{drawing(pattern)}, {drawing(crossed, "-/>")}")
  for (role, species) in pins {
    id = drawn.roles.find_where(it => it.name == "r{role}") else panic("the pattern has the role")
    drawn = drawn.with_pin(id, Species(species))
  }

  sketch = if is_induced { drawn.induced() } else { drawn }
  absent = if is_induced { crossed + brute_force.undrawn(pattern) } else { crossed }
  expected = brute_force.occurrences(species_count, links, pattern, absent, pins)
  for order in arrangements(sketch.roles.size, sketch.roles.size) {
    plan = Plan.new(sketch, order)
    expect listed(web, sketch, plan) == expected
    expect_counts(web, plan, expected.size)
  }
}

const symmetric_patterns: List<Arrows> = [
  [(0, 2), (0, 3), (1, 2), (1, 3)],
  [(0, 1), (0, 2), (1, 3), (2, 3)],
  [(0, 1), (2, 3)],
  [(0, 1), (1, 2), (2, 3), (3, 4), (4, 0)],
  [(0, 1), (0, 2), (0, 3), (0, 4)],
  [(0, 1), (1, 2), (0, 2), (0, 3), (3, 4), (0, 4)],
  [(0, 1), (1, 0), (2, 3), (3, 2), (4, 4)],
]

// Each possible link is there with the given chance.
fn random_links(species_count: Int, chance: F64, seed: Int) -> Arrows {
  var rng = random.new(seed)
  arrows_of_bits(species_count, u64.max_value()).filter(_ => rng.chance(chance))
}

// Returns links among 7 species, which are random apart from one induced copy of a pattern.
fn links_around(pattern: [(Int, Int)], seed: Int) -> Arrows {
  absent = brute_force.undrawn(pattern)
  random_links(7, 0.4, seed).filter(link => not absent.has(link)) + pattern
}

// Returns a few random links among 7 species, and many to and from species 3.
fn links_with_junction(seed: Int) -> Arrows {
  at_junction = random_links(7, 0.8, seed).filter(((from, to)) => from == 3 or to == 3)
  random_links(7, 0.15, seed + 1) + at_junction
}

// Returns up to `most` arrows among a pattern's roles that it doesn't draw.
fn random_crossed(pattern: [(Int, Int)], most: Int, seed: Int) -> Arrows {
  loops = brute_force.roles_of(pattern).map(role => (role, role))
  var free = brute_force.undrawn(pattern) + loops.filter(arrow => not pattern.has(arrow))
  var rng = random.new(seed)
  rng.shuffle(edit free)
  free.first_items(most)
}

// Pins some of a pattern's roles, each to any species, so two may have the same one.
fn random_pins(pattern: [(Int, Int)], most: Int, species_count: Int, seed: Int) -> Arrows {
  var rng = random.new(seed), roles = brute_force.roles_of(pattern)
  rng.shuffle(edit roles)
  roles.first_items(most).map(role => (role, rng.below(species_count)))
}

test "every pattern of up to 3 roles agrees with brute force, in every order" {
  for bits in 1..512 {
    expect_brute_force_in_every_order(6, random_links(6, 0.7, bits), arrows_of_bits(3, u64(bits)))
  }
}

type Node = Int where 0 <= it < 4
type Tenths = Int where 0 <= it <= 10

test "patterns of up to 4 roles agree with brute force, in every order" (
  first: (Node, Node),
  more: List<(Node, Node)>,
  density: Tenths,
  seed: u16,
) {
  pattern = ([first] + more.first_items(7)).map(((from, to)) => (Int(from), Int(to)))
  expect_brute_force_in_every_order(6, random_links(6, F64(density) / 10.0, seed), pattern)
}

test "symmetric patterns of 4 and 5 roles agree with brute force, in every order" {
  at = each(0..symmetric_patterns.size)
  expect_brute_force_in_every_order(7, random_links(7, 0.5, at), symmetric_patterns[at])
}

test "a web with fewer species than roles has no match" {
  species_count = each(0, 1, 2)
  expect_brute_force_in_every_order(species_count, random_links(species_count, 1.0, 0), [
    (0, 1),
    (1, 2),
  ])
}

test "every induced pattern of up to 3 roles agrees with brute force, in every order" {
  for bits in 1..512 {
    pattern = arrows_of_bits(3, u64(bits))
    expect_brute_force_in_every_order(7, links_around(pattern, bits), pattern, is_induced: true)
  }
}

test "induced patterns of 4 and 5 roles agree with brute force, in every order" {
  pattern = symmetric_patterns[each(0..symmetric_patterns.size)]
  expect_brute_force_in_every_order(7, links_around(pattern, each(1, 2)), pattern, is_induced: true)
}

test "every pattern of up to 3 roles agrees with brute force when some links are crossed out" {
  most = each(1, 2, 3)
  for bits in 1..512 {
    pattern = arrows_of_bits(3, u64(bits))
    crossed = random_crossed(pattern, most, bits)
    expect_brute_force_in_every_order(6, random_links(6, 0.6, bits), pattern, crossed)
  }
}

test "symmetric patterns agree with brute force when some links are crossed out" {
  (at, most) = (each(0..symmetric_patterns.size), each(1, 2, 4, 7))
  (pattern, seed) = (symmetric_patterns[at], 8 * at + most)
  crossed = random_crossed(pattern, most, seed)
  expect_brute_force_in_every_order(
    7,
    links_around(pattern, seed),
    pattern,
    crossed,
    is_induced: most == 7,
  )
}

test "every pattern of 3 roles agrees with brute force around a junction" {
  (most_crossed, is_induced) = each((0, false), (2, false), (0, true))
  for bits in 1..512 {
    pattern = arrows_of_bits(3, u64(bits))
    crossed = random_crossed(pattern, most_crossed, bits)
    expect_brute_force_in_every_order(7, links_with_junction(bits), pattern, crossed, is_induced)
  }
}

test "every pattern of up to 3 roles agrees with brute force when some roles are pinned" {
  set_time_limit(120s)
  (most_pins, most_crossed) = each((1, 0), (1, 1), (2, 0), (2, 1), (3, 0))
  for bits in 1..512 {
    pattern = arrows_of_bits(3, u64(bits))
    expect_brute_force_in_every_order(
      5,
      random_links(5, 0.75, bits),
      pattern,
      random_crossed(pattern, most_crossed, bits),
      pins: random_pins(pattern, most_pins, 5, bits),
    )
  }
}

test "symmetric patterns agree with brute force when roles that could be exchanged are pinned" {
  (at, most_pins) = (each(0..symmetric_patterns.size), each(1, 2))
  (most_crossed, is_induced) = each((0, false), (2, false), (1, true))
  (pattern, seed) = (symmetric_patterns[at], 8 * at + 3 * most_pins + most_crossed)

  // The web has a copy of the pattern in which each role has the species with its own number.
  pins = random_pins(pattern, most_pins, 7, seed).map(((role, _)) => (role, role))
  crossed = random_crossed(pattern, most_crossed, seed)
  links = if is_induced {
    links_around(pattern, seed)
  } else {
    random_links(7, 0.6, seed) + pattern
  }

  expect_brute_force_in_every_order(7, links, pattern, crossed, is_induced, pins)
}

test "a pin that's beyond the web's species has no match" {
  pattern = each([(0, 0)][..], [(0, 1)][..], [(0, 1), (1, 2)][..])
  expect_brute_force_in_every_order(3, random_links(3, 1.0, 0), pattern, pins: [(0, each(3, 600))])
}

// --- Larger webs, against the plain search ---

const larger_patterns: List<Text> = [
  "a -> b -> c, a -> c",
  "a -> b -> c -> a",
  "a -> b -> d, a -> c -> d",
  "x <- a -> y, x <- b -> y",
  "a -> b -> c -> d, a -> c, a -> d, b -> d",
  "a -> b -> c -> d, a -> d",
  "a -> b -> d, a -> c -> d, a -> d",
  "a <-> b -> c, a -> c",
  "a -> b -> c -> c, a -> c",
]

test "on larger webs, it lists just what the plain search does, in the same order" (
  seed: u16,
  order_number: u8,
) {
  (species_count, link_count) = each((200, 500), (20, 150))
  web = generated_web(species_count, link_count, seed)
  for text in larger_patterns {
    sketch = Sketch.parse(text)
    orders = arrangements(sketch.roles.size, sketch.roles.size)
    order = orders[Int(order_number) % orders.size]
    plan = Plan.new(sketch, order)

    found = matches_in_order(web, plan)
    expect found == plain_search.matches(web, sketch, order)
    expect_counts(web, plan, found.size)
  }
}

test "on larger webs, the induced matches are the plain search's that have no further link" {
  // The last web's species are spread over three blocks.
  (species_count, link_count, gap) = each((200, 900, 1), (20, 150, 1), (20, 150, 60))
  web = generated_web(species_count, link_count, gap: gap)
  for at, text in larger_patterns + ["a -> b -> c", "a <- b -> c"] {
    sketch = Sketch.parse(text)
    orders = arrangements(sketch.roles.size, sketch.roles.size)
    for order in [planner.best_order(web, sketch), orders[5 * at % orders.size]] {
      expected = plain_search.matches(web, sketch, order).filter(bound => {
        bound.sum(prey => bound.count(other => other != prey and has_link(web, prey, other)))
          == sketch.roles.sum(role => role.prey.size)
      })

      plan = Plan.new(sketch.induced(), order)
      expect matches_in_order(web, plan) == expected
      expect_counts(web, plan, expected.size)
    }
  }
}

test "on larger webs, a pin keeps the occurrences that have a way to put its species in its role" {
  // The second web's species are spread over three blocks.
  (species_count, link_count, gap) = each((200, 900, 1), (20, 150, 60))
  web = generated_web(species_count, link_count, gap: gap)
  for at, text in larger_patterns {
    sketch = Sketch.parse(text)
    orders = arrangements(sketch.roles.size, sketch.roles.size)
    all = plain_search.matches(web, sketch, orders[0])
    for id in 0..sketch.roles.size {
      pinned = all.get(all.size / 2).map(filling => filling[id]) else 0
      var expected = Set<Arrows>()
      for filling in all.filter(it => it.has(pinned)) {
        used = links_of(sketch, filling)
        ways = orders.map(order => order.map(role => filling[role]))
        if ways.any(way => way[id] == pinned and links_of(sketch, way) == used) {
          expected.add(used)
        }
      }

      plan = Plan.new(sketch.with_pin(id, pinned), orders[(5 * at + 7 * id) % orders.size])
      expect listed(web, sketch.with_pin(id, pinned), plan) == expected.keys().sorted()
      expect_counts(web, plan, expected.size)
    }
  }
}

test "competitors count unless each eats the other, also around hubs and over several blocks" {
  web = generated_web(40, 700, gap: 30)
  for order in arrangements(3, 3) {
    all = count(web, Plan.new(Sketch.parse("a <- food -> b"), order))
    mutual = count(web, Plan.new(Sketch.parse("a <- food -> b <-> a"), order))
    expect mutual > 0
    expect_counts(web, Plan.new(Sketch.parse("a <- food -> b </- a"), order), Int(all - mutual))
  }
}

// --- Shortcuts and their limits ---

test "around a hub, a loop of four is listed just as by the plain search" {
  // Each species is eaten by the next and by the hub, and two in three eat the hub.
  (size, hub) = (420, each(0, 210, 419))
  links = ring(size)
    + flipped(star(size, center: hub, first: 0))
    + star(size, center: hub, first: 0).filter(((_, eater)) => eater % 3 != 0)
  web = web_of(size, links)
  sketch = Sketch.parse(each("a -> b -> c -> d -> a", "a -> b -> c -> d, a -> d"))
  for order in [[0, 1, 2, 3], [0, 3, 1, 2], [2, 1, 3, 0], [1, 0, 3, 2]] {
    plan = Plan.new(sketch, order)
    found = matches_in_order(web, plan)
    expect found.size > 0 and found == plain_search.matches(web, sketch, order)
    expect_counts(web, plan, found.size)
  }
}

test "species that share a cell of a sieve aren't taken for each other" {
  far = 1 << 15
  web = web_of(2 * far, [(0, 1), (0, 2), (1, 2 + far), (0, 3), (1, 3), (1 + far, 2)])
  for order in arrangements(3, 3) {
    expect count(web, Plan.new(Sketch.parse("a -> b -> c, a -> c"), order)) == 1
  }
}

test "a pair of roles with too many candidates to hold is still listed in full" {
  set_time_limit(120s)
  size = most_paired + 1
  web = web_of(size + 2, star(size, first: 2) + star(size, center: 1, first: 2))
  searcher = Searcher.new(web, Plan.new(Sketch.parse("a -> x <- b, a -> y <- b"), [0, 2, 1, 3]))
  var found = 0
  searcher.each_match(Part { first: 0, end: size + 2 }, _ => { found += 1 })
  expect found == size * (size - 1) / 2
}

// --- Rows of bits ---

test "rows of several blocks count the same as lists, in the planner's order" {
  // The links are among a few species, on both sides of where blocks and words end.
  species_count = each(512, 513, 1100)
  spots = [0, 1, 63, 64, 65, 255, 256, 257, 510, 511, 512, 513, 549, 550, 1024, 1099].filter(
    spot => spot < species_count
  )
  links = generated_links(spots.size, 5 * spots.size)
  web = web_of(species_count, links.map(((from, to)) => (spots[from], spots[to])))
  for text in larger_patterns {
    sketch = Sketch.parse(text)
    order = planner.best_order(web, sketch)
    expect_counts(web, Plan.new(sketch, order), plain_search.matches(web, sketch, order).size)
  }
}

test "rows with empty blocks between their species count the same as lists" (seed: u16) {
  // Each of five blocks has a few species with links.
  web = web_of(2500, generated_links(15, 60, seed, gap: 170))
  sketch = Sketch.parse(larger_patterns[Int(seed) % larger_patterns.size])
  order = planner.best_order(web, sketch)
  expect_counts(web, Plan.new(sketch, order), plain_search.matches(web, sketch, order).size)
}

// --- Dividing and stopping the work ---

test "a count that's split among threads misses no species and repeats none" {
  // Each species is eaten by the next two, round a ring, so each is at the bottom of one triangle.
  size = 8 * parts.wanted_parts + 1
  web = web_of(size, ring(size, 2))
  for order in arrangements(3, 3) {
    expect count(web, Plan.new(Sketch.parse("a -> b -> c, a -> c"), order)) == size
  }
}

test "a hub is shared among threads, between the parts that have small species" {
  // Each species is eaten by the next and by the hub, which is in the middle of the numbers.
  size = 12 * parts.wanted_parts
  hub = size / 2
  others = List.filled_by(size + 1, species => species).filter(species => species != hub)
  links =
    List.filled_by(size - 1, at => (others[at], others[at + 1])) + others.map(prey => (prey, hub))
  web = web_of(size + 1, links)
  expect parts.split(web, parts.wanted_parts)
      .count(part => (part.first, part.end) == (hub, hub + 1))
    > 100

  for order in arrangements(3, 3) {
    expect count(web, Plan.new(Sketch.parse("a -> b -> c, a -> c"), order)) == size - 1
  }

  expect count(web, Plan.new(Sketch.parse("a -> b <- c"), [1, 0, 2])) == size * (size - 1) / 2
}

test "a hub's loops are shared among threads, and none is lost or repeated" {
  // The hub has 60 grazers, and each three in a row have a hunter.
  links = star(60) + List.filled_by(174, at => (1 + at / 3 + at % 3, 61 + at / 3))
  web = web_of(119, links)
  sketch = Sketch.parse("a -> b -> d, a -> c -> d")
  plan = Plan.new(sketch, [0, 2, 1, 3])
  expect Searcher.new(web, plan).parts()[0].share.count > 1
  expect_counts(web, plan, 58 * 3)
  expect Set.of(listed(web, sketch, plan)).size == 58 * 3
}

test "a pinned first species is shared among threads, however few links it has" {
  web = web_of(5000, ring(5000, 3))
  sketch = Sketch.parse("a -> b -> c").with_pin(0, each(0, 2500, 4999))
  searcher = Searcher.new(web, Plan.new(sketch, [0, 1, 2]))
  counts = searcher.parts().map(part => count_part(searcher, part, 2))
  expect counts.filter(count => count > 0) == [3, 3, 3]
}

type Enough {}

test "the search stops when its visitor fails" {
  var visits = 0
  plan = Plan.new(Sketch.parse("a -> b"), [0, 1])
  expect each_match(web_of(5, random_links(5, 1.0, 0)), plan, _ => {
    visits += 1
    if visits == 3 { fail Enough {} }
  }) fails Enough {}

  expect visits == 3
}
