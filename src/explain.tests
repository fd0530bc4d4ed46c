import ./helpers { arrangements, arrows_of_bits, drawing, ring, web_of }
import ./sketch { RoleId }
import ./web { Species }

test "each step says what it joins, what it rules out and what it expects to find" {
  web = web_of(5, [(0, 1), (0, 2), (0, 3), (0, 4), (4, 4)])
  sketch = Sketch.parse("a <- grass -> b, grass -> c -> c")
  expect describe(web, sketch, Plan.new(sketch, [1, 0, 2, 3])) == """
    species: 5
    links: 5
    cannibals: 1
    order: grass,a,b,c
    count joins: rows of bits

    1. grass is among the species with predators
       has at least 3 predators
       estimated partial matches: 1

    2. a is among the predators of grass
       estimated partial matches: 4

    3. b is among the predators of grass
       is first named later in the web than a, to break a symmetry
       estimated partial matches: 6

    4. c is among the predators of grass and the cannibals
       is not a or b
       estimated matches: 3

    """
}

test "an absent link is checked at the step that binds the later of its roles" {
  sketch = Sketch.parse("a -> b -> c").induced()
  text = describe(web_of(3, [(0, 1), (1, 2)]), sketch, Plan.new(sketch, [1, 0, 2]))
  expect text.lines()[6..].filter(line => not line.contains("estimated")).join("\n") == """
    1. b is among the species with prey and the species with predators
       has at least 1 prey
       has at least 1 predator

    2. a is among the prey of b
       doesn't eat b

    3. c is among the predators of b
       is not a
       isn't eaten by b
       doesn't eat a
       isn't eaten by a
    """
}

test "a crossed arrow that an exchange of roles would move is checked on the whole match" {
  sketch = Sketch.parse("a <- food -> b, a -/> b, food -/> food")
  text = describe(web_of(3, [(0, 1), (0, 2)]), sketch, Plan.new(sketch, [1, 0, 2]))
  [_, first, _, last] = text.split_text("\n\n").list() else panic("there are three steps")
  expect first.contains("\n   is no cannibal\n")
  expect last.contains("obeys a -/> b, as it is or with its roles exchanged\n")
}

test "the far end of a loop is among the species that are met twice" {
  web = web_of(5, [(0, 1), (0, 2), (1, 3), (2, 3), (2, 4)])
  sketch = Sketch.parse("a -> b -> d, a -> c -> d")
  expect describe(web, sketch, Plan.new(sketch, [0, 2, 1, 3]))
    .contains("2. d is among the predators of two or more predators of a\n")
}

test "the index depends on how dense the web is, and on whether there are two roles to join" {
  (species_count, link_count, text, index) = each(
    (256, 512, "a -> b", "rows of bits"),
    (256, 511, "a -> b", "lists"),
    (256, 512, "a -> a", "lists"),
    (0, 0, "a -> b", "lists"),
  )

  links = ring(species_count, 2)[..link_count]
  sketch = Sketch.parse(text)
  plan = Plan.new(sketch, List.filled_by(sketch.roles.size, id => id))
  expect describe(web_of(species_count, links), sketch, plan).lines()[4] == "count joins: {index}"
}

test "a web of more than 2,000 species has to be denser to be counted in bits" {
  (species_count, links_each, index) = each(
    (2000, 14, "lists"),
    (2000, 15, "rows of bits"),
    (2001, 24, "lists"),
    (2001, 25, "rows of bits"),
  )

  web = web_of(species_count, ring(species_count, links_each))
  sketch = Sketch.parse("a -> b")
  expect describe(web, sketch, Plan.new(sketch, [0, 1])).lines()[4] == "count joins: {index}"
}

// Goes by the links alone, and by nothing that depends on another role's species.
fn could_fill(links: [(Int, Int)], species: Int, sketch: Sketch, id: RoleId) -> Bool {
  role = sketch.roles[id]
  is_cannibal = links.has((species, species))
  (role.pin is none or role.pin == Species(species))
    and links.count(((from, to)) => from != species and to == species) >= role.prey.size
    and links.count(((from, to)) => from == species and to != species) >= role.predators.size
    and if is_cannibal { not role.crossed_prey.has(id) } else { not role.is_cannibal }
}

type Node = Int where 0 <= it < 3

test "from a role that no species can fill, every estimate is 0, and otherwise the first isn't" (
  first: (Node, Node),
  more: List<(Node, Node)>,
  link_bits: u16,
  pin: u8,
) {
  pattern = ([first] + more.first_items(3)).map(((from, to)) => (Int(from), Int(to)))
  has_cross = each(false, true) and not pattern.has((pattern[0].0, pattern[0].0))
  crossed = if has_cross { "r{first.0} -/> r{first.0}" } else { "" }
  var sketch = Sketch.parse("{drawing(pattern)}, {crossed}")
  (species_count, is_pinned) = each((0, false), (2, false), (4, false), (4, true))
  if is_pinned {
    sketch = sketch.with_pin(Int(pin) / 4 % sketch.roles.size, pin % 4)
  }

  links = arrows_of_bits(species_count, link_bits)
  var names = NameList.new()
  for species in 0..species_count { names.push("s{species}") }
  for order in arrangements(sketch.roles.size, sketch.roles.size) {
    text = describe(web_of(species_count, links), sketch, Plan.new(sketch, order), names)
    estimates = text.lines().filter(line => line.contains("estimated"))
    var is_possible = true
    for depth, id in order {
      is_possible = is_possible
        and any one in 0..species_count { could_fill(links, one, sketch, id) }
      if depth == 0 or not is_possible { expect estimates[depth].ends_with(": 0") != is_possible }
    }
  }
}

expect amount_text(F64(1234567).ln()) == "1,234,567"
expect amount_text(-3.0) == "0"
expect amount_text(1000.0) == "10^434"
