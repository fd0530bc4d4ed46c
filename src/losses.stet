// Counts the candidates that a last step loses to its absent links, without visiting the others. A
// hub has far too many pairs of neighbors to visit, and few of them are linked.
import ./leapfrog { Cursor, is_ascending }
import ./matches { is_in_none, is_lost }
import ./plan { Exclusion, Step }
import ./web { Species, Web }

pub fn count(web: Web, step: Step, bound: [Species], keys: [Species]) -> Int {
  proved require is_ascending(keys) and is_end_of_row(keys, web, step, bound)
  proved require bound.all_distinct(species => species)
  claim result == keys.count(key => is_lost(web, step, bound, key))

  suspects =
    suspect_lists(web, step, bound) else return keys.count(key => loses(web, step, bound, key))
  (way_back, partners) = lost_partners(web, step, bound, keys)
    else return count_in_lists(web, step, bound, keys, suspects, counted: [])

  // The partners are too many to visit, so they're counted all at once.
  proof listed_keys_are_lost(web, step, bound, keys, partners)
  others = suspects.filter(it => it != way_back)
  count_unbound(partners, bound) + count_in_lists(web, step, bound, keys, others, counted: partners)
}

// A step that asks for a one-way link with a junction loses that junction's mutual partners.
// Returns the exclusion that they break, and those of them that are among the keys.
inline fn lost_partners(
  web: Web,
  step: Step,
  bound: [Species],
  keys: [Species],
) -> (Exclusion, [Species])? {
  from web
  proved require is_ascending(keys) and is_end_of_row(keys, web, step, bound)
  claim if result is some((way_back, partners)) {
    step.excluded.has(way_back) and is_ascending(partners) and every key: Species {
      partners.has(key) == (keys.has(key) and matches.excluded_by(web, way_back, bound).has(key))
    }
  }

  [:neighbors(of, side)] = step.sources else return none
  way_back = Exclusion.neighbors(of, side.opposite())
  if not step.excluded.has(way_back) { return none }
  (way_back, leapfrog.keys_from(try web.mutuals_of(bound[of]), try keys.first()))
}

fn count_unbound(keys: [Species], bound: [Species]) -> Int {
  proved require is_ascending(keys) and bound.all_distinct(species => species)
  claim result == keys.count(key => not bound.has(key))

  proof overlap_is_mutual(keys, bound)
  keys.size - bound.count(species => leapfrog.has(keys, species))
}

// Returns how many lost keys are in any of some lists, apart from those that have been counted.
inline fn count_in_lists(
  web: Web,
  step: Step,
  bound: [Species],
  keys: [Species],
  lists: [Exclusion],
  counted: [Species],
) -> Int {
  proved require is_ascending(keys) and is_ascending(counted)
  claim result == lost_in(web, step, bound, keys, lists, counted)

  var lost = 0
  for at in 0..lists.size {
    // A key that's in several lists is counted at the first of them.
    invariant lost == lost_in(web, step, bound, keys, lists[..at], counted)

    lost += count_in_last(web, step, bound, keys, lists[..at + 1], counted)
  }

  lost
}

// Returns how many of those are in the last of the lists, and in none of the others.
fn count_in_last(
  web: Web,
  step: Step,
  bound: [Species],
  keys: [Species],
  lists: [Exclusion],
  counted: [Species],
) -> Int {
  proved require is_ascending(keys) and is_ascending(counted) and lists.size > 0
  claim result
    == lost_in(web, step, bound, keys, lists, counted)
      - lost_in(web, step, bound, keys, lists[..lists.size - 1], counted)

  others = lists[..lists.size - 1]
  last = matches.excluded_keys(web, lists[lists.size - 1], bound)
  spec wanted = keys.filter(
    key => is_lost_in(web, step, bound, lists, counted, key)
      and not is_lost_in(web, step, bound, others, counted, key)
  )
  prove is_ascending(wanted)
  prove every key: Species {
    wanted.has(key)
      == (last.has(key)
        and keys.has(key)
        and not counted.has(key)
        and is_in_none(web, others, bound, key)
        and is_lost(web, step, bound, key))
  }

  var cursors: [Cursor; 2] = [last, keys]
  var lost = 0, untried: Species = 0
  loop {
    invariant leapfrog.are_ascending(cursors) and lost == count_below(wanted, untried)
    invariant every key: Species {
      if key >= untried {
        leapfrog.is_common(cursors, key) == (last.has(key) and keys.has(key))
      }
    }

    species = leapfrog.next_common(edit cursors, untried) else break
    proof one_more_key(wanted, untried, species)
    is_new = not leapfrog.has(counted, species) and matches.avoids(web, others, bound, species)
    lost += Int(is_new and loses(web, step, bound, species))
    untried = species + 1
  }

  prove lost == wanted.size
  proof counts_differ(
    keys,
    key => is_lost_in(web, step, bound, lists, counted, key),
    key => is_lost_in(web, step, bound, others, counted, key),
  )
  lost
}

// Returns some lists that have every species that's lost, or none if any species may be.
fn suspect_lists(web: Web, step: Step, bound: [Species]) -> List<Exclusion>? {
  claim if result is some(lists) {
    every key: Species {
      not (is_lost(web, step, bound, key) and is_in_none(web, lists, bound, key))
    }
  }

  recheck = step.recheck else return step.excluded
  if matches.obeys_so_far(web, recheck, bound) { step.excluded + recheck.last } else { none }
}

fn loses(web: Web, step: Step, bound: [Species], species: Species) -> Bool {
  claim result == is_lost(web, step, bound, species)

  not bound.has(species) and not matches.meets_absences(web, step, bound, species)
}

// If a step has just one row, the keys are all of that from some species on.
pub spec fn is_end_of_row(keys: [Species], web: Web, step: Step, bound: [Species]) -> Bool {
  if step.sources is [:neighbors(of, side)] and keys.first() is some(lowest) {
    0 <= of < bound.size and every key: Species {
      keys.has(key) == (key >= lowest and web.row(bound[of], side).has(key))
    }
  } else {
    true
  }
}

spec fn is_lost_in(
  web: Web,
  step: Step,
  bound: [Species],
  lists: [Exclusion],
  counted: [Species],
  key: Species,
) -> Bool {
  is_lost(web, step, bound, key) and not is_in_none(web, lists, bound, key) and not counted.has(key)
}

// How many of the keys are lost, are in any of some lists, and haven't been counted.
spec fn lost_in(
  web: Web,
  step: Step,
  bound: [Species],
  keys: [Species],
  lists: [Exclusion],
  counted: [Species],
) -> Int {
  keys.count(key => is_lost_in(web, step, bound, lists, counted, key))
}

spec fn count_below(keys: [Species], limit: Int) -> Int { keys.count(key => key < limit) }

proof fn one_more_key(keys: [Species], from: Int, next: Species) {
  require is_ascending(keys), from <= next, every key in keys { key < from or key >= next }
  claim count_below(keys, next + 1) == count_below(keys, from) + Int(keys.has(next))

  if keys.size > 0 { one_more_key(keys[..keys.size - 1], from, next) }
}

proof fn counts_differ(keys: [Species], wide: fn(Species) -> Bool, narrow: fn(Species) -> Bool) {
  require every key in keys { wide(key) or not narrow(key) }
  claim keys.count(key => wide(key) and not narrow(key)) == keys.count(wide) - keys.count(narrow)
}

// Keys that break an exclusion are lost, unless they have another role.
proof fn listed_keys_are_lost(
  web: Web,
  step: Step,
  bound: [Species],
  keys: [Species],
  listed: [Species],
) {
  require is_ascending(keys), is_ascending(listed)
  require every key in listed {
    keys.has(key) and not is_in_none(web, step.excluded, bound, key)
  }

  claim keys.count(key => is_lost(web, step, bound, key))
    == listed.count(key => not bound.has(key))
      + keys.count(key => is_lost(web, step, bound, key) and not listed.has(key))

  lost = keys.filter(key => is_lost(web, step, bound, key) and listed.has(key))
  unbound = listed.filter(key => not bound.has(key))
  prove every key: Species { lost.has(key) == unbound.has(key) }
  overlap_is_mutual(lost, unbound)
  count_splits(keys, key => is_lost(web, step, bound, key), listed)
}

proof fn count_splits(keys: [Species], is_wanted: fn(Species) -> Bool, listed: [Species]) {
  claim keys.count(is_wanted)
    == keys.count(key => is_wanted(key) and listed.has(key))
      + keys.count(key => is_wanted(key) and not listed.has(key))
}

proof fn overlap_is_mutual(first: [Species], second: [Species]) {
  require first.all_distinct(key => key), second.all_distinct(key => key)
  claim first.count(key => second.has(key)) == second.count(key => first.has(key))

  ours = first.filter(key => second.has(key))
  theirs = second.filter(key => first.has(key))
  pigeonhole(ours, key => key, theirs)
  pigeonhole(theirs, key => key, ours)
}
