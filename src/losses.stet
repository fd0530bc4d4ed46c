// Counts the candidates that a last step loses to its absent links, without visiting the others. A
// hub has far too many pairs of neighbors to visit, and few of them are linked.
import ./leapfrog { Cursor, is_ascending }
import ./matches { is_lost }
import ./plan { Exclusion, Step }
import ./web { Species, Web }

pub fn count(web: Web, step: Step, bound: [Species], keys: [Species]) -> Int {
  proved require is_ascending(keys)
  claim result == keys.count(key => is_lost(web, step, bound, key))

  suspects =
    suspect_lists(web, step, bound) else return keys.count(key => loses(web, step, bound, key))
  var lost = 0
  for at, exclusion in suspects {
    var cursors: [Cursor; 2] = [matches.excluded_keys(web, exclusion, bound), keys]
    var untried: Species = 0
    while leapfrog.next_common(edit cursors, untried) is some(species) {
      // A species that's in several of the lists is counted at the first.
      is_new = matches.avoids(web, suspects[..at], bound, species)
      lost += Int(is_new and loses(web, step, bound, species))
      untried = species + 1
    }
  }

  lost
}

// Returns some lists that have every species that's lost, or none if any species may be.
fn suspect_lists(web: Web, step: Step, bound: [Species]) -> List<Exclusion>? {
  recheck = step.recheck else return step.excluded
  if matches.obeys_so_far(web, recheck, bound) { step.excluded + recheck.last } else { none }
}

fn loses(web: Web, step: Step, bound: [Species], species: Species) -> Bool {
  claim result == is_lost(web, step, bound, species)

  not bound.has(species) and not matches.meets_absences(web, step, bound, species)
}
