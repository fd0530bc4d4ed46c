import ./helpers { flipped, star, web_of }

// Species 0 eats the next 199. Species 200 eats 7 and 3, and 201 eats 7, 150 and 200.
fn sample() -> Web {
  others = [(7, 200), (3, 200), (7, 201), (150, 201), (200, 201)]
  web_of(202, flipped(star(199)) + others)
}

test "it finds the keys that the species ahead have links with, in order and once each" {
  web = sample()
  expect among(web, web.neighbors_of(0, :prey), [200, 201], :prey, []) == [3, 7, 150]
  expect among(web, web.neighbors_of(0, :prey), [200, 201], :prey, [201]) == [3, 7]
}

test "it gives up if a hub is ahead, unless that already has a role" {
  web = sample()
  expect among(web, web.neighbors_of(0, :prey), [0, 200], :prey, []) is none
  expect among(web, web.neighbors_of(0, :prey), [0, 200], :prey, [0]) == [3, 7]
}
