import random
import ./helpers { web_of }

test "it finds just the species that two rows have, in order, call after call" (seed: u16) {
  // The last has more than a batch of them.
  (species_count, row_size) = each((5, 3), (3000, 3), (300, 40), (3000, 1500))
  var rng = random.new(seed)
  long_row_links = List.filled_by(each(0, 2 * species_count), _ => (2, rng.below(species_count)))
  links = List.filled_by(5 * row_size, at => (at % 5, rng.below(species_count))) + long_row_links
  web = web_of(species_count, links)
  var meetings = Meetings.new(species_count)
  for round in 0..4 {
    owners = List.filled_by(5, owner => Species(owner)).filter(_ => rng.chance(0.8))
    lowest = Species(if round == 0 { 0 } else { rng.below(species_count) })
    end = if round < 2 { Species.max_value() } else { Species(rng.below(species_count)) }

    var times = Map<Species, Int>()
    for owner in owners {
      for key in web.neighbors_of(owner, :predators) { times.increment(key) }
    }

    var found = List<Species>()
    meetings.find(web.rows(:predators), owners, lowest, end, _ => {})
    while meetings.next_batch() { found.extend(meetings.batch) }
    expect found == times.keys().filter(key => times[key] >= 2 and lowest <= key < end).sorted()
  }
}
