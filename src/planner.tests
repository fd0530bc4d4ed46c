import ./helpers { drawing, flipped, generated_links, generated_web, ring, star, web_of }
import ./plan { Plan }
import ./web { Species }

fn order_for(web: Web, text: Str, pins: [(RoleId, Int)] = []) -> Text {
  var sketch = Sketch.parse(text)
  for (id, species) in pins { sketch = sketch.with_pin(id, Species(species)) }
  best_order(web, sketch).map(role => sketch.roles[role].name).join("")
}

// --- Any order ---

type Node = Int where 0 <= it < 7

test "an order has each role once" (
  first: (Node, Node),
  more: List<(Node, Node)>,
  links: List<(Node, Node)>,
  pins: [Node?; 7],
) {
  var sketch = Sketch.parse(drawing(([first] + more).map(((from, to)) => (Int(from), Int(to)))))
  if each(false, true) {
    for id, pin in pins[..sketch.roles.size] {
      if pin is some(species) { sketch = sketch.with_pin(id, Species(species)) }
    }
  }

  web = web_of(7, links.map(((from, to)) => (Int(from), Int(to))))
  expect best_order(web, sketch).sorted() == List.filled_by(sketch.roles.size, role => role)
}

test "a sketch with too many sets of roles to keep is still planned" {
  order = best_order(web_of(71, star(70)), Sketch.parse(drawing(star(70))))
  expect order.sorted() == List.filled_by(71, role => role)
}

// --- Orders with no pin ---

test "it starts from a rare role" {
  expect order_for(web_of(500, ring(500) + [(7, 7)]), "a -> b -> c -> c") == "cba"
}

test "the same sketch gets another order when the hubs are on the other side" {
  // Each of 4 plants has 50 grazers of its own, and each of those has a second food.
  links =
    List.filled_by(200, at => (at % 4, 4 + at)) + List.filled_by(200, at => (204 + at / 2, 4 + at))
  bifan = "a -> x, a -> y, b -> x, b -> y"

  // Pairs of a hub's neighbors are many, so one of the two roles that they'd fill has to come last.
  expect order_for(web_of(304, links), bifan).last_bytes(1) is "x" | "y"
  expect order_for(web_of(304, flipped(links)), bifan).last_bytes(1) is "a" | "b"
}

test "it binds both ends of a diamond first, in a sparse web and a dense one" {
  (species_count, link_count) = each((2000, 10_000), (100, 3000))
  web = generated_web(species_count, link_count)
  expect order_for(web, "a -> b -> d, a -> c -> d") is "adbc" | "dabc"
}

test "around hubs, a pattern of triangles never gets an order that pairs a hub's neighbors" {
  size = 2000
  others = ring(size).map(((from, to)) => (2 + from, 2 + to))
  hubs = star(size, first: 2) + flipped(star(size, center: each(0, 1), first: 2))
  web = web_of(size + 2, others + hubs)

  // Two triangles that share a side, or four roles that are all linked, with arrows in any
  // direction.
  sides = [(0, 1), (0, 2), (1, 2), (0, 3), (1, 3), (2, 3)]
  side_count = each(5, 6)
  for flips in 0..1 << side_count {
    sketch = Sketch.parse(drawing(List.filled_by(side_count, at => {
      if (flips >> at) & 1 == 1 { (sides[at].1, sides[at].0) } else { sides[at] }
    })))

    // A later step with just one row would try all of it, for each key of an earlier step's row.
    steps = Plan.new(sketch, best_order(web, sketch)).steps
    for step in steps[2..] { expect step.sources is not [:neighbors(_, _)] }
  }
}

test "two roles with the same arrows come last, where their pairs needn't be tried" {
  // Each of 2,000 grazers eats one plant, and one hunter eats them all, and the plant too.
  links = star(2000, first: 2) + flipped(star(2000, center: 1, first: 2))
  expect order_for(web_of(2002, links + [(0, 1)]), "a -> b -> d, a -> c -> d, a -> d") is "adbc"
    | "dabc"
}

// --- Orders with pins ---

test "it starts from the pinned roles, and goes on from their rows" {
  web = web_of(500, ring(500, 2))
  chain = "a -> b -> c -> d -> e"
  expect order_for(web, chain, [(0, 7)]) == "abcde"
  expect order_for(web, chain, [(4, 7)]) == "edcba"
  expect order_for(web, chain, [(2, 7)]).first_bytes(2) is "cb" | "cd"
  expect order_for(web, chain, [(4, 12), (0, 7)]).first_bytes(3) is "aeb" | "aed"
  expect order_for(web, "a -> b", [(0, 7), (1, 8)]) == "ab"
}

test "after a pinned hub, it goes on from a rare role" {
  web = web_of(2001, ring(2000, 3) + star(2000, center: 2000, first: 0) + [(7, 7)])
  expect order_for(web, "a -> b -> c -> d -> d", [(0, 2000)]) == "adcb"
  expect order_for(web, "a -> b -> c -> d -> e <-> f", [(0, 2000)]).first_bytes(3) is "aef" | "afe"
}

test "between two hubs, it doesn't follow a pin with a role that any species could fill" {
  // The estimates give the plant thousands of links to the hunter, and so far too many triangles.
  hubs = star(1000, center: 2000, first: 0, gap: 2) + flipped(star(1000, center: 2001, gap: 2))
  order = order_for(web_of(2002, ring(2000, 3) + hubs), "a -> b -> c, a -> c, b -> d", [(0, 2000)])
  expect order.first_bytes(2) is "ab" | "ac"
}

const tight_patterns: List<Text> = [
  "a -> b -> c, a -> c",
  "a -> b -> c -> a",
  "a -> b -> c -> d -> a",
  "a -> b -> d, a -> c -> d",
  "a -> c <- b, a -> d <- b",
]

test "a pinned hub's loose neighbor comes after a tight pattern, which it would multiply" {
  // A plant and a hunter have thousands of neighbors each, and none in common.
  (size, gap) = (12_000, each(2, 8))
  (plant, hunter) = (size, size + 1)
  links = generated_links(size, 2 * size)
    + star(size / gap, center: plant, first: 0, gap: gap)
    + flipped(star(size / 2, center: hunter, gap: 2))
  web = web_of(size + 2, links)
  for pattern in tight_patterns {
    // The pinned role is one of the pattern's, or else in a piece of its own.
    for pinned in Sketch.parse(pattern).roles.map(role => role.name) + ["p"] {
      for (arrow, hub) in [("->", plant), ("<-", hunter)] {
        text = "{pinned} {arrow} z, {pattern}"
        estimator = Estimator.new(web, Sketch.parse(text).with_pin(0, Species(hub)))
        if estimator.can_fill(0) { expect order_for(web, text, [(0, hub)]).ends_with("z") }
      }
    }
  }
}

test "a piece with no pin may come before the neighbors of a pin" {
  web = web_of(2001, ring(2000, 3) + star(2000, center: 2000, first: 0))
  expect order_for(web, "a -> b, c -> d -> e -> c", [(0, 2000)]).ends_with("b")
  expect order_for(web, "a -> b, c -> d -> e -> c, f <-> g", [(0, 2000)]).ends_with("b")
}
