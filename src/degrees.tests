import ./helpers { generated_web, web_of }

expect log_add(F64(2).ln(), F64(3).ln()).exp().to_fixed(6) == "5.000000"
expect log_add(5000.0, 1.0) == 5000.0

test "a web's tally is what counting one species at a time gives" {
  (species_count, link_count) = each((0, 0), (100, 5000), (25_000, 30_000))
  web = if species_count == 0 { web_of(0, []) } else { generated_web(species_count, link_count) }
  var expected = Tally()
  for number in 0..species_count {
    species = Species(number)
    expected.increment(Degrees {
      prey: web.neighbors_of(species, :prey).size,
      predators: web.neighbors_of(species, :predators).size,
      is_cannibal: web.cannibals.has(species),
    })
  }

  expect tally_of_web(web) == expected
}
