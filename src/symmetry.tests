import ./helpers { arrangements, arrows_of_bits, drawing, star }

fn bounds_as_drawn(text: Str) -> List<Int?> {
  sketch = Sketch.parse(text)
  lower_bounds(sketch, List.filled_by(sketch.roles.size, role => role))
}

expect bounds_as_drawn("a -> b -> c, a -> c") == [none, none, none]
expect bounds_as_drawn("a -> b -> c -> a") == [none, 0, 0]
expect bounds_as_drawn("a -> b, a -> c, a -> d") == [none, none, 1, 2]
expect bounds_as_drawn("a -> b, a -> c, c -> c") == [none, none, none]
expect bounds_as_drawn("a -> b, c -> d") == [none, none, 0, none]

test "roles that only look alike aren't exchanged" {
  // Every role has one prey and one predator, but a ring of 6 isn't two rings of 3.
  expect bounds_as_drawn("a -> b -> c -> a, d -> e -> f -> g -> h -> i -> d, j -> k -> l -> j")
    == [none, 0, 0, none, 3, 3, 3, 3, 3, 0, 9, 9]
}

test "a pinned role isn't exchanged, but the others still are" {
  star = Sketch.parse("a -> b, a -> c, a -> d")
  expect lower_bounds(star.with_pin(2, 0), [0, 1, 2, 3]) == [none, none, none, 1]
  expect lower_bounds(star.with_pin(0, 0), [0, 1, 2, 3]) == [none, none, 1, 2]
  expect lower_bounds(star.with_pin(1, 4).with_pin(3, 5), [0, 1, 2, 3]) == [none, none, none, none]

  // A ring can't turn once any of its roles is held.
  ring = Sketch.parse("a -> b -> c -> a")
  expect lower_bounds(ring.with_pin(each(0..3), 7), [0, 1, 2]) == [none, none, none]
}

test "a star with 40! symmetries is quick" {
  bounds = bounds_as_drawn(drawing(star(40)))
  expect bounds == List.filled_by(41, at => if at < 2 { none } else { some(at - 1) })
}

// Fills the roles in every way from as many species, and groups the ways by the links they use.
fn expect_one_way_for_each_occurrence(sketch: Sketch, order: [RoleId]) {
  bounds = lower_bounds(sketch, order)
  var passed = Map<List<(Int, Int)>, Int>()
  for species in arrangements(order.size, order.size) {
    var links = List<(Int, Int)>(), passes = true
    for id, role in sketch.roles {
      for prey in role.prey { links.push((species[prey], species[id])) }
      if role.is_cannibal { links.push((species[id], species[id])) }
    }

    for position, bound in bounds {
      if bound is some(earlier) and species[order[position]] < species[order[earlier]] {
        passes = false
      }
    }

    passed.get_or_insert(links.sorted(), 0) += Int(passes)
  }

  expect passed.all((_, ways) => ways == 1)
}

test "one way passes, for every pattern of up to 3 roles, in every order" {
  for bits in 1..512 {
    sketch = Sketch.parse(drawing(arrows_of_bits(3, u64(bits))))
    for order in arrangements(sketch.roles.size, sketch.roles.size) {
      expect_one_way_for_each_occurrence(sketch, order)
    }
  }
}

type Node = Int where 0 <= it < 5

// Random patterns are seldom symmetric, so each arrow is repeated under a shuffle of the roles.
test "one way passes, for symmetric patterns of up to 5 roles" (
  first: (Node, Node),
  more: List<(Node, Node)>,
  shuffle_number: u8,
  order_number: u8,
) {
  shuffle = arrangements(5, 5)[Int(shuffle_number) % 120]
  var arrows = List<(Int, Int)>()
  for seed in [first] + more.first_items(2) {
    var arrow: (Int, Int) = (seed.0, seed.1)
    while not arrows.has(arrow) {
      arrows.push(arrow)
      arrow = (shuffle[arrow.0], shuffle[arrow.1])
    }
  }

  sketch = Sketch.parse(drawing(arrows))
  orders = arrangements(sketch.roles.size, sketch.roles.size)
  expect_one_way_for_each_occurrence(sketch, orders[Int(order_number) % orders.size])
}
