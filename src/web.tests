import ./helpers { web_of_links }

// With so few species, generated links are often repeated, mutual or cannibal.
type Few = u32 where it < 6

test "both directions hold just the given links, in order and once each" (pairs: List<(Few, Few)>) {
  web = web_of_links(6, pairs.map(((prey, predator)) => Link { prey, predator }))
  everyone = List.filled_by(6, number => Species(number))
  var link_count = 0
  for species in everyone {
    prey = everyone.filter(other => other != species and pairs.has((other, species)))
    predators = everyone.filter(other => other != species and pairs.has((species, other)))
    expect web.neighbors_of(species, :prey) == prey
    expect web.neighbors_of(species, :predators) == predators
    link_count += prey.size
  }

  expect web.link_count() == link_count
  expect web.cannibals == everyone.filter(species => pairs.has((species, species)))
  for side in Side.all {
    expect web.species_with(side)
      == everyone.filter(species => not web.neighbors_of(species, side).is_empty())
  }
}

test "a web may be empty" {
  web = web_of_links(0, [])
  expect web.link_count() == 0 and web.species_with(:prey).is_empty()
}
