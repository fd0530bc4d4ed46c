// Makes up a food web that has the features that matter to a search.
//
// Species are numbered by body size, and most eat smaller ones. A few small species are eaten by
// very many, and a few large ones eat very many, so there are hubs on both sides. Omnivores close
// triangles, and rare links that ignore size give cycles, mutual predation and cannibals.
import random
import ./web { Link, Species }

const omnivory_chance = 0.2
const any_link_chance = 0.02

pub type SpeciesCount = Int where 1 <= it <= 0xffff_ffff, "has to be from 1 to 4294967295"

// Returns whether so many species can have so many different links.
pub fn is_possible(species_count: SpeciesCount, link_count: Size) -> Bool {
  link_count.ceil_div(species_count) <= species_count
}

// Returns exactly `link_count` different links. The same arguments give the same links.
pub fn links(species_count: SpeciesCount, link_count: Size, seed: Int) -> List<Link> {
  require is_possible(species_count, link_count)

  var rng = random.new(seed), made = List<Link>(), seen = Set<Link>()
  var latest_prey = Map<Species, Species>()
  while made.size < link_count {
    var link = if rng.chance(any_link_chance) {
      any_link(edit rng, species_count)
    } else if rng.chance(omnivory_chance)
        and omnivore_link(edit rng, made, latest_prey) is some(shortcut) {
      shortcut
    } else {
      link_by_size(edit rng, species_count)
    }

    // In a dense web the likely links run out, so a second try may take any of them.
    while seen.has(link) { link = any_link(edit rng, species_count) }
    seen.add(link)
    made.push(link)
    latest_prey[link.predator] = link.prey
  }

  made
}

fn any_link(edit rng: random.Rng, species_count: SpeciesCount) -> Link {
  Link { prey: Species(rng.below(species_count)), predator: Species(rng.below(species_count)) }
}

// Has some predator eat its prey's prey.
fn omnivore_link(edit rng: random.Rng, made: [Link], latest_prey: Map<Species, Species>) -> Link? {
  upper = try rng.choice(made)
  Link { prey: try latest_prey.get(upper.prey), predator: upper.predator }
}

fn link_by_size(edit rng: random.Rng, species_count: SpeciesCount) -> Link {
  predator = species_count - 1 - mostly_low(edit rng, species_count)
  Link { prey: Species(mostly_low(edit rng, predator)), predator: Species(predator) }
}

// Returns a number below `limit`, or 0 if that's 0. The chance of n falls off as 1 / sqrt(n).
fn mostly_low(edit rng: random.Rng, limit: Int) -> Int {
  fraction = rng.next()
  Int(fraction.mul_high(fraction).mul_high(u64(limit)))
}
