import ./helpers { drawing, flipped, generated_web, star, web_of }

// Species 0 has four predators, and species 1 has two.
const links: List<(Int, Int)> = [(0, 1), (0, 2), (0, 3), (0, 4), (1, 2), (1, 5), (5, 5)]

fn estimated_matches(text: Str, order: [RoleId], first_pin: Species? = none) -> Text {
  var sketch = Sketch.parse(text)
  if first_pin is some(species) { sketch = sketch.with_pin(0, species) }
  web = web_of(6, links)
  var estimator = Estimator.new(web, sketch), is_bound = List.filled(sketch.roles.size, false)
  var log_matches = 0.0
  for role in order {
    log_matches += estimator.growth(is_bound, role).log_matches
    is_bound[role] = true
  }

  log_matches.exp().to_fixed(3)
}

test "the estimate is exact where the degrees decide the answer" {
  expect estimated_matches("a -> b", [0]) == "2.000"
  expect estimated_matches("a -> b", [0, 1]) == "6.000"
  expect estimated_matches("a -> b, a -> c", [0, 1, 2]) == "14.000"  // 4 * 3 + 2 * 1
  expect estimated_matches("a -> b, a -> c", [2, 1, 0]) == "14.000"
  expect estimated_matches("a -> b -> c", [1, 0, 2]) == "2.000"
  expect estimated_matches("a -> b -> b", [0, 1]) == "1.000"
}

test "a pinned role has its own species' degrees" {
  expect estimated_matches("a -> b", [0], first_pin: 0) == "1.000"
  expect estimated_matches("a -> b", [0, 1], first_pin: 0) == "4.000"
  expect estimated_matches("a -> b", [1, 0], first_pin: 1) == "2.000"
  expect estimated_matches("a -> b, a -> c", [0, 1, 2], first_pin: 0) == "12.000"
  expect estimated_matches("a -> a <- b", [0, 1], first_pin: 5) == "1.000"
}

test "a pinned hub's neighbors have their own degrees, and not another hub's" {
  // Species 0 has 1,000 predators, and half of those have one more prey. Species 1 eats 3,000
  // others.
  web = web_of(
    5002,
    star(1000, first: 2)
      + List.filled_by(500, at => (1002 + at, 2 + at))
      + flipped(star(3000, center: 1, first: 2002)),
  )
  sketch = Sketch.parse("a -> b <- c").with_pin(0, 0)
  var estimator = Estimator.new(web, sketch)
  for bound in [[0, 1][..], [0, 1, 2][..]] {
    expect estimator.log_matches_of([false; 3], bound).exp().to_fixed(3) == "500.000"
  }
}

test "a loop is no quicker to find because a go-between is linked to another bound role" {
  web = generated_web(2000, 10_000)
  sketch = Sketch.parse("a -> b -> d, a -> c -> d, e -> {each("b", "c")}")
  var estimator = Estimator.new(web, sketch)
  alone = estimator.loop_growth([true, false, false, false, false], 0, 2, 1, 3)
  linked = estimator.loop_growth([true, false, false, false, true], 0, 2, 1, 3)
  expect linked.log_seeks >= alone.log_seeks and linked.log_matches < alone.log_matches
}

test "an amount that's too large for a float is still estimated" {
  sketch = Sketch.parse(drawing(star(200)))
  var estimator = Estimator.new(web_of(201, star(200)), sketch)

  // ln(200!)
  expect estimator.log_ways(sketch.roles[0], Chosen { prey: 0, predators: 200 }).to_fixed(3)
    == "863.232"
}
