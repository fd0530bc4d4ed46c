// Counts the candidates that a last step loses to its absent links, without visiting the others. A
// hub has far too many pairs of neighbors to visit, and few of them are linked.
import ./leapfrog { Cursor, is_ascending }
import ./matches { is_in_none, is_lost }
import ./plan { Exclusion, Step }
import ./web { Species, Web }

pub fn count(web: Web, step: Step, bound: [Species], keys: [Species]) -> Int {
  proved require is_ascending(keys) and is_end_of_row(keys, web, step, bound)
  proved require bound.all_distinct(species => species)
  claim result == keys.count(key => is_lost(web, step, bound, key))

  var suspects =
    suspect_lists(web, step, bound) else return keys.count(key => loses(web, step, bound, key))
  var lost = 0, done = 0

  // A link that has to be one-way loses a junction's mutual partners, which are too many to visit.
  if step.sources is [:neighbors(of, side)]
      and step.excluded.has(:neighbors(of, side.opposite()))
      and web.mutuals_of(bound[of]) is some(mutuals)
      and keys.first() is some(lowest) {
    way_back = Exclusion.neighbors(of, side.opposite())
    suspects = [way_back] + suspects.filter(it => it != way_back)
    shared = leapfrog.keys_from(mutuals, lowest)
    (lost, done) = (count_unbound(shared, bound), 1)
    proof first_list_loses(web, step, bound, keys, suspects[..1], shared)
  }

  for at in done..suspects.size {
    invariant lost == lost_in(web, step, bound, keys, suspects[..at])

    lost += count_in_last(web, step, bound, keys, suspects[..at + 1])
  }

  lost
}

fn count_unbound(keys: [Species], bound: [Species]) -> Int {
  proved require is_ascending(keys) and bound.all_distinct(species => species)
  claim result == keys.count(key => not bound.has(key))

  proof overlap_is_mutual(keys, bound)
  keys.size - bound.count(species => leapfrog.has(keys, species))
}

// Returns how many lost keys are in the last of some lists, and in none of the others.
fn count_in_last(
  web: Web,
  step: Step,
  bound: [Species],
  keys: [Species],
  lists: [Exclusion],
) -> Int {
  proved require is_ascending(keys) and lists.size > 0
  claim result
    == lost_in(web, step, bound, keys, lists)
      - lost_in(web, step, bound, keys, lists[..lists.size - 1])

  others = lists[..lists.size - 1]
  last = matches.excluded_keys(web, lists[lists.size - 1], bound)
  spec wanted = keys.filter(
    key => is_lost_in(web, step, bound, lists, key)
      and not is_lost_in(web, step, bound, others, key)
  )
  prove is_ascending(wanted)
  prove every key: Species {
    wanted.has(key)
      == (last.has(key)
        and keys.has(key)
        and is_in_none(web, others, bound, key)
        and is_lost(web, step, bound, key))
  }

  var cursors: [Cursor; 2] = [last, keys]
  var lost = 0, untried: Species = 0
  loop {
    invariant leapfrog.are_ascending(cursors) and lost == count_below(wanted, untried)
    invariant every key: Species {
      if key >= untried {
        leapfrog.is_common(cursors, key) == (last.has(key) and keys.has(key))
      }
    }

    species = leapfrog.next_common(edit cursors, untried) else break
    proof one_more_key(wanted, untried, species)
    lost += Int(matches.avoids(web, others, bound, species) and loses(web, step, bound, species))
    untried = species + 1
  }

  prove lost == wanted.size
  proof counts_differ(
    keys,
    key => is_lost_in(web, step, bound, lists, key),
    key => is_lost_in(web, step, bound, others, key),
  )
  lost
}

// Returns some lists that have every species that's lost, or none if any species may be.
fn suspect_lists(web: Web, step: Step, bound: [Species]) -> List<Exclusion>? {
  claim if result is some(lists) {
    every key: Species {
      not (is_lost(web, step, bound, key) and is_in_none(web, lists, bound, key))
    }
  }

  recheck = step.recheck else return step.excluded
  if matches.obeys_so_far(web, recheck, bound) { step.excluded + recheck.last } else { none }
}

fn loses(web: Web, step: Step, bound: [Species], species: Species) -> Bool {
  claim result == is_lost(web, step, bound, species)

  not bound.has(species) and not matches.meets_absences(web, step, bound, species)
}

// If a step has just one row, the keys are all of that from some species on.
pub spec fn is_end_of_row(keys: [Species], web: Web, step: Step, bound: [Species]) -> Bool {
  if step.sources is [:neighbors(of, side)] and keys.first() is some(lowest) {
    0 <= of < bound.size and every key: Species {
      keys.has(key) == (key >= lowest and web.row(bound[of], side).has(key))
    }
  } else {
    true
  }
}

spec fn is_lost_in(
  web: Web,
  step: Step,
  bound: [Species],
  lists: [Exclusion],
  key: Species,
) -> Bool {
  is_lost(web, step, bound, key) and not is_in_none(web, lists, bound, key)
}

// How many of the keys are lost, and are in any of some lists.
spec fn lost_in(
  web: Web,
  step: Step,
  bound: [Species],
  keys: [Species],
  lists: [Exclusion],
) -> Int {
  keys.count(key => is_lost_in(web, step, bound, lists, key))
}

spec fn count_below(keys: [Species], limit: Int) -> Int { keys.count(key => key < limit) }

proof fn one_more_key(keys: [Species], from: Int, next: Species) {
  require is_ascending(keys), from <= next, every key in keys { key < from or key >= next }
  claim count_below(keys, next + 1) == count_below(keys, from) + Int(keys.has(next))

  if keys.size > 0 { one_more_key(keys[..keys.size - 1], from, next) }
}

proof fn counts_differ(keys: [Species], wide: fn(Species) -> Bool, narrow: fn(Species) -> Bool) {
  require every key in keys { wide(key) or not narrow(key) }
  claim keys.count(key => wide(key) and not narrow(key)) == keys.count(wide) - keys.count(narrow)
}

// Each key that's in an excluded list is lost, unless it has another role.
proof fn first_list_loses(
  web: Web,
  step: Step,
  bound: [Species],
  keys: [Species],
  lists: [Exclusion],
  shared: [Species],
) {
  require is_ascending(keys), is_ascending(shared), lists.size == 1, step.excluded.has(lists[0])
  require every key: Species {
    shared.has(key) == (keys.has(key) and matches.excluded_by(web, lists[0], bound).has(key))
  }

  claim lost_in(web, step, bound, keys, lists) == shared.count(key => not bound.has(key))

  lost = keys.filter(key => is_lost_in(web, step, bound, lists, key))
  unbound = shared.filter(key => not bound.has(key))
  prove every key: Species { lost.has(key) == unbound.has(key) }
  overlap_is_mutual(lost, unbound)
}

proof fn overlap_is_mutual(first: [Species], second: [Species]) {
  require first.all_distinct(key => key), second.all_distinct(key => key)
  claim first.count(key => second.has(key)) == second.count(key => first.has(key))

  ours = first.filter(key => second.has(key))
  theirs = second.filter(key => first.has(key))
  pigeonhole(ours, key => key, theirs)
  pigeonhole(theirs, key => key, ours)
}
