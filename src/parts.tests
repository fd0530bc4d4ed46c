import ./helpers { web_of }

type Node = Int where 0 <= it < 30

test "the parts have each species in order, and the shares each one that has a link" (
  links: List<(Node, Node)>,
) {
  web = web_of(30, links.map(((from, to)) => (Int(from), Int(to))))
  everyone = List.filled_by(30, species => species)
  expect split(web, most_shares: 1).flat_map(part => copy everyone[part.first..part.end])
    == everyone

  count = each(1, 2, 7, 100)
  spans = List.filled_by(count, number => Share { number, count }.species_in(web))
  for species in everyone {
    if links_before(web, species + 1) > links_before(web, species) {
      expect spans.count(((first, end)) => first <= species < end) == 1
    }
  }
}
