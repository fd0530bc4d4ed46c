import ./helpers { drawing, star, web_of }

fn exchanger_for(text: Str) -> Exchanger { exchanger_of(Sketch.parse(text)) }

fn exchanger_of(sketch: Sketch) -> Exchanger {
  Exchanger.new(sketch, List.filled_by(sketch.roles.size, id => id), crossings.firm_prey(sketch))
}

fn first_species(count: Int) -> List<Species> { List.filled_by(count, number => Species(number)) }

test "one crossed arrow in a star with 30! symmetries is quick" {
  exchanger = exchanger_for("{drawing(star(30))}, r29 -/> r30")
  all = List.filled_by(31 * 31, at => (at / 31, at % 31))
  expect not exchanger.allows(web_of(31, all), first_species(31))

  web = web_of(31, all.filter(link => link != (17, 4)))
  expect exchanger.obeying(web, first_species(31))[29..] == [17, 4]
}

test "the 12! orders of twins that all have crossed arrows aren't tried" {
  // No other leaf may eat r1, and each is eaten by the next, round a ring.
  crossed = star(12, center: 1, first: 2)
  exchanger = exchanger_for("{drawing(star(13))}, {drawing(crossed, "-/>")}")
  links = star(13) + List.filled_by(12, at => (at + 1, at + 2))
  expect not exchanger.allows(web_of(14, links + [(13, 1)]), first_species(14))
  expect exchanger.obeying(web_of(14, links), first_species(14))[1] == 13
}

test "roles that only look alike aren't exchanged" {
  // A ring of 3 and a ring of 6, in which only the first has cannibals.
  rings = [(0, 1), (1, 2), (2, 0), (3, 4), (4, 5), (5, 6), (6, 7), (7, 8), (8, 3)]
  web = web_of(9, rings[..] + [(0, 0), (1, 1), (2, 2)])
  expect not exchanger_for("{drawing(rings)}, r0 -/> r0").allows(web, first_species(9))
  expect exchanger_for("{drawing(rings)}, r3 -/> r3").allows(web, first_species(9))
}

test "a pinned role keeps its species while the others are exchanged" {
  // r2 and r3 would be twins, and r1 has to be a leaf that no other eats.
  sketch = Sketch.parse("{drawing(star(3))}, r1 -/> r2, r1 -/> r3")
  web = web_of(4, star(3) + [(1, 2), (2, 1)])
  expect exchanger_of(sketch.with_pin(2, 2)).obeying(web, first_species(4)) == [0, 3, 2, 1]
  expect not exchanger_of(sketch.with_pin(3, 3)).allows(web, first_species(4))
}
