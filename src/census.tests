import ./helpers { arrangements, arrows_of_bits, web_of }

// Three species are connected if at least two of their pairs have a link.
fn connected_triples(species_count: Int, links: [(Int, Int)]) -> Int {
  arrangements(species_count, 3).count(three => {
    pairs = [(three[0], three[1]), (three[0], three[2]), (three[1], three[2])]
    three.is_sorted() and pairs.count(((a, b)) => links.has((a, b)) or links.has((b, a))) >= 2
  })
}

test "any three connected species are in just one of the counts" {
  for bits in 0..512 {
    links = arrows_of_bits(3, u64(bits))
    expect counts(web_of(3, links)).sum() == connected_triples(3, links)
  }
}

test "the counts add up to a web's connected triples" (bits: u64) {
  links = arrows_of_bits(8, bits)
  expect counts(web_of(8, links)).sum() == connected_triples(8, links)
}
