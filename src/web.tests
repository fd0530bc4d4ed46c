import ./generate
import ./helpers { web_of, web_of_links }

// With so few species, generated links are often repeated, mutual or cannibal.
type Few = u32 where it < 6

test "both directions hold just the given links, in order and once each" (pairs: List<(Few, Few)>) {
  web = web_of_links(6, pairs.map(((prey, predator)) => Link { prey, predator }))
  everyone = List.filled_by(6, number => Species(number))
  var link_count = 0
  for species in everyone {
    prey = everyone.filter(other => other != species and pairs.has((other, species)))
    predators = everyone.filter(other => other != species and pairs.has((species, other)))
    expect web.neighbors_of(species, :prey) == prey
    expect web.neighbors_of(species, :predators) == predators
    link_count += prey.size
  }

  expect web.link_count() == link_count
  expect web.cannibals == everyone.filter(species => pairs.has((species, species)))
  for side in Side.all {
    expect web.species_with(side)
      == everyone.filter(species => not web.neighbors_of(species, side).is_empty())
  }
}

test "a junction's mutual partners are kept, and no other species' are" {
  pairs = [(0, 1), (0, 2), (0, 3), (2, 0), (3, 0), (4, 0), (0, 0), (1, 2), (2, 1)]
  web = web_of(5, pairs)
  expect web.mutuals_of(0) is some(keys) and keys == [2, 3]
  for species in 1..5 { expect web.mutuals_of(Species(species)) is none }
}

test "a web may be empty" {
  web = web_of_links(0, [])
  expect web.link_count() == 0 and web.species_with(:prey).is_empty()
}

// The proof of a count takes this for granted.
test "each link of a web with hubs is in both directions' rows, and no other is" (seed: u16) {
  (species_count, link_count) = each((100, 3000), (20_000, 4000))
  links = generate.links(species_count, link_count, seed)
  web = web_of_links(species_count, links + links[..500])
  expected = Set.of(links.filter(link => link.prey != link.predator))
  for side in Side.all {
    var found = List<Link>()
    for number in 0..species_count {
      species = Species(number)
      for other in web.neighbors_of(species, side) {
        found.push(match side {
          :prey => Link { prey: other, predator: species }
          :predators => Link { prey: species, predator: other }
        })
      }
    }

    expect found.size == expected.size and Set.of(found) == expected
  }
}
