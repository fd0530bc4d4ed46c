// What a count has to be, said without a plan or a search. None of this is compiled. The claims to
// read are `count_is_right`, `each_occurrence_is_one_answer`, `listed_match_obeys`,
// `listed_match_has_pins`, `crossing_out_only_takes_away` and `pinning_only_takes_away`.
part proofs/pins

import ./crossings { can_obey, is_obeying_form, obeys }
import ./matches { fits, is_partial_match, ways, ways_below, ways_with }
import ./occurrences { are_right_bounds, by_role, is_symmetry, passes, place_of, rearranged }
import ./plan { Depth, Plan, Step }
import ./search
import ./sketch { RoleId, Sketch }
import ./symmetry
import ./web { Species, Web }

// The roles are filled in `order`, and `bounds` says which earlier species each has to be above.
pub data Question { web: Web, sketch: Sketch, order: List<RoleId>, bounds: List<Depth?> }

// No species fills two roles, each arrow lands on a link, each pinned role has its species, the
// bounds that break symmetries hold, and some way to fill the roles with those links and those pins
// obeys the crossed arrows.
pub spec fn Question.is_answered_by(self, filled: [Species]) -> Bool {
  opaque

  @sketch.is_order(@order)
    and filled.size == @order.size
    and can_obey(@web, @sketch, by_role(filled, @order))
    and (every at, species in filled {
      species < @web.species_count and not filled[..at].has(species)
    })
    and (every at, role in @order {
      if @sketch.roles[role].is_cannibal { @web.cannibals.has(filled[at]) }
    })
    and (every at, role in @order {
      if @sketch.roles[role].pin is some(pinned) { filled[at] == pinned }
    })
    and (every eater, role in @order {
      every eaten, other in @order {
        if @sketch.roles[role].prey.has(other) { @web.row(filled[eater], :prey).has(filled[eaten]) }
      }
    })
    and every at in 0..filled.size {
      if @bounds.get(at) is some(some(lower)) and 0 <= lower < at { filled[lower] < filled[at] }
    }
}

// Tries every combination of species for the roles after `start`, and counts the answers.
pub spec fn Question.count(self, start: [Species]) -> Int {
  opaque

  decreases (@order.size - start.size, 1, 0)

  if start.size >= @order.size { return Int(@is_answered_by(start)) }
  @count_below(start, @web.species_count)
}

spec fn Question.count_below(self, start: [Species], limit: Int) -> Int {
  opaque

  decreases (@order.size - start.size, 0, limit)

  if not (0 < limit <= @web.species_count and start.size < @order.size) { return 0 }
  @count_below(start, limit - 1) + @count(start + [Species(limit - 1)])
}

// The count is the one that trying every combination gives, in lists or in bits, for any order.
// - That the web's two directions have the same links is only tested.
pub proof fn count_is_right(web: Web, sketch: Sketch, order: List<RoleId>) {
  require web.is_mirrored(), sketch.is_order(order)
  claim if Plan.new(sketch, order) returns made and search.count(web, made) returns total {
    are_right_bounds(sketch, order, plan.bounds_of(made.steps))
      and total == Question { web, sketch, order, bounds: plan.bounds_of(made.steps) }.count([])
  }

  if Plan.new(sketch, order) returns made {
    matches.shortcuts_lose_nothing(web, made.steps, sketch, order)
    ways_are_answers(
      Question { web, sketch, order, bounds: plan.bounds_of(made.steps) },
      made.steps,
      [],
    )
  }
}

// A species for each role, whatever the order: no species fills two, each pinned role has its own,
// and each arrow lands on a link.
pub spec fn is_in_web(web: Web, sketch: Sketch, filling: [Species]) -> Bool {
  opaque

  filling.size == sketch.roles.size
    and filling.all_distinct(species => species)
    and every id, role in sketch.roles {
      filling[id] < web.species_count
        and (not role.is_cannibal or web.cannibals.has(filling[id]))
        and (role.pin is none or role.pin == filling[id])
        and every prey in role.prey { web.row(filling[id], :prey).has(filling.get(prey) else 0) }
    }
}

pub spec fn Question.accepts(self, filling: [Species]) -> Bool {
  filling.size == @order.size and @is_answered_by(rearranged(filling, @order))
}

// Each occurrence is one answer. Of the fillings that the symmetries turn into one another, one is
// accepted and no other, if any of them obeys the crossed arrows. Nothing else is accepted.
pub proof fn each_occurrence_is_one_answer(question: Question, filling: [Species]) {
  spec sketch = question.sketch

  require sketch.is_order(question.order), are_right_bounds(sketch, question.order, question.bounds)

  claim if question.accepts(filling) {
    is_in_web(question.web, sketch, filling) and can_obey(question.web, sketch, filling)
  }

  claim if is_in_web(question.web, sketch, filling) and obeys(question.web, sketch, filling) {
    any images: List<RoleId> {
      is_symmetry(sketch, images) and question.accepts(rearranged(filling, images))
    }
  }

  claim every images: List<RoleId> {
    if is_symmetry(sketch, images)
        and question.accepts(filling)
        and question.accepts(rearranged(filling, images)) {
      rearranged(filling, images) == filling
    }
  } by {
    accepts_what_passes(question, rearranged(filling, images))
    occurrences.only_one_passes(sketch, question.order, question.bounds, filling, images)
  }

  if is_in_web(question.web, sketch, filling) and obeys(question.web, sketch, filling) {
    occurrences.one_passes(sketch, question.order, question.bounds, filling)
    prove every images: List<RoleId> {
      if is_symmetry(sketch, images)
          and passes(rearranged(filling, images), question.order, question.bounds) {
        question.accepts(rearranged(filling, images))
      }
    } by {
      stays_in_web(question.web, sketch, filling, images)
      can_go_back(question.web, sketch, filling, images)
    }
  }
}

// What `Searcher.each_match` makes of a match is the same occurrence, with no link that's crossed
// out.
pub proof fn listed_match_obeys(
  web: Web,
  sketch: Sketch,
  order: List<RoleId>,
  found: List<Species>,
) {
  require web.is_mirrored(), sketch.is_order(order)
  claim if Plan.new(sketch, order) returns made and matches.is_match(web, made.steps, found) {
    if made.steps[made.steps.size - 1].recheck is some(recheck) {
      if recheck.exchanger.obeying(web, found) returns shown {
        is_obeying_form(web, sketch, by_role(found, order), by_role(shown, order))
      }
    } else {
      obeys(web, sketch, by_role(found, order))
    }
  }

  if Plan.new(sketch, order) returns made and matches.is_match(web, made.steps, found) {
    matches.match_can_obey(web, made.steps, sketch, order, found)
  }
}

// What `Searcher.each_match` makes of a match has each pinned species in its role.
pub proof fn listed_match_has_pins(
  web: Web,
  sketch: Sketch,
  order: List<RoleId>,
  found: List<Species>,
) {
  require web.is_mirrored(), sketch.is_order(order)
  claim if Plan.new(sketch, order) returns made and matches.is_match(web, made.steps, found) {
    if made.steps[made.steps.size - 1].recheck is some(recheck) {
      if recheck.exchanger.obeying(web, found) returns shown {
        sketch.has_pins_in(by_role(shown, order))
      }
    } else {
      sketch.has_pins_in(by_role(found, order))
    }
  }

  if Plan.new(sketch, order) returns made and matches.is_match(web, made.steps, found) {
    question = Question { web, sketch, order, bounds: plan.bounds_of(made.steps) }
    match_is_answer(question, made.steps, found)
    symmetry.order_is_shuffle(sketch, order)
    occurrences.by_role_undoes_order(found, order)
    accepts_what_passes(question, by_role(found, order))
    matches.match_can_obey(web, made.steps, sketch, order, found)
    if made.steps[made.steps.size - 1].recheck is some(recheck)
        and recheck.exchanger.obeying(web, found) returns shown {
      form_keeps_pins(web, sketch, by_role(found, order), by_role(shown, order))
    }
  }
}

// More pins keep just the occurrences that have a way to obey them, each once, whatever the two
// orders are. An occurrence is meant as it was before, though fewer roles can now be exchanged.
pub proof fn pinning_only_takes_away(before: Question, after: Question, filling: [Species]) {
  spec web = before.web

  require after.pins_more(before)

  // Each answer has the pins, and was an occurrence before.
  claim if after.accepts(filling) {
    after.sketch.has_pins_in(filling) and before.has_occurrence(filling)
  } by {
    was_an_occurrence(before, after, filling)
  }

  // No two answers were the same occurrence.
  claim every images: List<RoleId> {
    if is_symmetry(before.sketch, images)
        and after.accepts(filling)
        and after.accepts(rearranged(filling, images)) {
      rearranged(filling, images) == filling
    }
  } by {
    accepts_what_passes(after, rearranged(filling, images))
    symmetries_keep_pins(web, before.sketch, after.sketch, filling, images)
    each_occurrence_is_one_answer(after, filling)
  }

  // None is lost, if one way to fill its roles obeys both the crossed arrows and the pins.
  claim if is_in_web(web, before.sketch, filling)
      and obeys(web, before.sketch, filling)
      and after.sketch.has_pins_in(filling) {
    any images: List<RoleId> {
      is_symmetry(before.sketch, images) and after.accepts(rearranged(filling, images))
    }
  } by {
    each_occurrence_is_one_answer(after, filling)
  }
}

pub spec fn Question.pins_more(self, other: Question) -> Bool {
  identical(@web, other.web)
    and @sketch.pins_more(other.sketch)
    and @sketch.is_order(@order)
    and other.sketch.is_order(other.order)
    and are_right_bounds(@sketch, @order, @bounds)
    and are_right_bounds(other.sketch, other.order, other.bounds)
}

// It accepts some way to fill the roles with the same links.
pub spec fn Question.has_occurrence(self, filling: [Species]) -> Bool {
  opaque

  any images: List<RoleId> {
    is_symmetry(@sketch, images) and @accepts(rearranged(filling, images))
  }
}

// Crossing out more links, as `--induced` does, makes no new answer, and so never raises the count.
pub proof fn crossing_out_only_takes_away(before: Question, after: Question) {
  require after.narrows(before)
  claim every filled: List<Species> {
    if after.is_answered_by(filled) { before.is_answered_by(filled) }
  } by {
    was_an_answer(before, after, filled)
  }

  claim after.count([]) <= before.count([])

  count_falls(before, after, [])
}

pub spec fn Question.narrows(self, other: Question) -> Bool {
  identical(@web, other.web)
    and @order == other.order
    and @sketch.crosses_out_more(other.sketch)
    and are_right_bounds(@sketch, @order, @bounds)
    and are_right_bounds(other.sketch, @order, other.bounds)
}

proof fn same_exchanges(before: Sketch, after: Sketch, order: [RoleId], earlier: Int, later: Int) {
  require after.crosses_out_more(before)
  claim occurrences.can_exchange(before, order, earlier, later)
    == occurrences.can_exchange(after, order, earlier, later)
}

proof fn could_obey(web: Web, before: Sketch, after: Sketch, filling: [Species]) {
  require after.crosses_out_more(before), can_obey(web, after, filling)
  claim can_obey(web, before, filling)
}

proof fn was_an_answer(before: Question, after: Question, filled: [Species]) {
  require after.narrows(before), after.is_answered_by(filled)
  claim before.is_answered_by(filled)

  prove every at, bound in before.bounds { after.bounds[at] == bound } by {
    same_exchanges(before.sketch, after.sketch, after.order, after.bounds[at] else 0, at)
  }

  // Crossed arrows don't change the symmetries, so the same filling stands for each occurrence.
  prove before.bounds == after.bounds

  could_obey(after.web, before.sketch, after.sketch, by_role(filled, after.order))
}

proof fn count_falls(before: Question, after: Question, start: [Species]) {
  require after.narrows(before)
  decreases (after.order.size - start.size, 1, 0)
  claim after.count(start) <= before.count(start)

  if start.size < after.order.size {
    count_below_falls(before, after, start, after.web.species_count)
  } else if after.is_answered_by(start) {
    was_an_answer(before, after, start)
  }
}

proof fn count_below_falls(before: Question, after: Question, start: [Species], limit: Int) {
  require after.narrows(before),
    start.size < after.order.size,
    0 <= limit <= after.web.species_count
  decreases (after.order.size - start.size, 0, limit)
  claim after.count_below(start, limit) <= before.count_below(start, limit)

  if limit > 0 {
    count_below_falls(before, after, start, limit - 1)
    count_falls(before, after, start + [Species(limit - 1)])
  }
}

proof fn can_go_back(web: Web, sketch: Sketch, filling: [Species], images: [RoleId]) {
  require obeys(web, sketch, filling), is_symmetry(sketch, images)
  claim can_obey(web, sketch, rearranged(filling, images))

  occurrences.undone_is_symmetry(sketch, images)
}

proof fn stays_in_web(web: Web, sketch: Sketch, filling: [Species], images: [RoleId]) {
  require is_in_web(web, sketch, filling), is_symmetry(sketch, images)
  claim is_in_web(web, sketch, rearranged(filling, images))
}

proof fn accepts_what_passes(question: Question, filling: [Species]) {
  spec sketch = question.sketch
  spec order = question.order

  require sketch.is_order(order), are_right_bounds(sketch, order, question.bounds)

  claim question.accepts(filling)
    == (is_in_web(question.web, sketch, filling)
      and can_obey(question.web, sketch, filling)
      and passes(filling, order, question.bounds))

  symmetry.order_is_shuffle(sketch, order)
  filled = rearranged(filling, order)
  unfold question.is_answered_by(filled)
  unfold is_in_web(question.web, sketch, filling)
  if filling.size == order.size {
    occurrences.order_undoes_by_role(filling, order)
    prove every at, role in order {
      filled[at] == filling[role] and filled[at] == occurrences.species_at(filling, order, at)
    }

    if question.accepts(filling) {
      prove every id in 0..order.size {
        0 <= place_of(order, id) < order.size and order[place_of(order, id)] == id
      } by {
        prove order.has(id)
      }

      prove every id, role in sketch.roles {
        every prey in role.prey {
          question.web.row(filling[id], :prey).has(filling.get(prey) else 0)
        }
      } by {
        prove 0 <= prey < order.size
          and order[place_of(order, prey)] == prey
          and order[place_of(order, id)] == id
      }
    }
  }
}

pub spec fn Question.is_asked_by(self, steps: [Step]) -> Bool {
  @web.is_mirrored()
    and plan.follows(steps, @sketch, @order)
    and plan.checks_crosses(steps, @sketch, @order)
    and plan.bounds_of(steps) == @bounds
}

// A plan matches just the answers.
pub proof fn matches_are_answers(question: Question, steps: [Step], filled: [Species]) {
  require question.is_asked_by(steps)
  claim matches.is_match(question.web, steps, filled) == question.is_answered_by(filled)

  if matches.is_match(question.web, steps, filled) { match_is_answer(question, steps, filled) }
  if question.is_answered_by(filled) { answer_is_match(question, steps, filled) }
}

proof fn answer_is_match(question: Question, steps: [Step], filled: [Species]) {
  require question.is_asked_by(steps), question.is_answered_by(filled)
  claim matches.is_match(question.web, steps, filled)

  (web, sketch, order) = (question.web, question.sketch, question.order)
  symmetry.order_is_shuffle(sketch, order)
  prove matches.is_filled(sketch, order, filled)
  prove every depth, step in steps {
    matches.has_absences(web, step, filled[..depth], filled[depth])
  } by {
    matches.obeying_gets_past(web, step, sketch, order, filled, depth)
  }
}

proof fn match_is_answer(question: Question, steps: [Step], filled: [Species]) {
  require question.is_asked_by(steps), matches.is_match(question.web, steps, filled)
  claim question.is_answered_by(filled)

  (web, sketch, order) = (question.web, question.sketch, question.order)
  matches.species_differ(web, steps, filled)
  matches.match_can_obey(web, steps, sketch, order, filled)

  prove every eater in 0..order.size {
    every eaten in 0..order.size {
      if sketch.roles[order[eater]].prey.has(order[eaten]) {
        web.row(filled[eater], :prey).has(filled[eaten])
      }
    }
  } by {
    matches.arrow_has_link(web, steps, sketch, order, filled, eater, :prey, eaten)
  }
}

// So its ways are as many as the answers.
pub proof fn ways_are_answers(question: Question, steps: [Step], start: [Species]) {
  require question.is_asked_by(steps), start.size <= steps.size
  decreases (steps.size - start.size, 1, 0)
  claim question.count(start)
    == if is_partial_match(question.web, steps, start) {
      ways(question.web, steps, start)
    } else {
      0
    }

  if start.size == steps.size {
    matches_are_answers(question, steps, start)
  } else {
    ways_below_are_answers(question, steps, start, question.web.species_count)
  }
}

proof fn ways_below_are_answers(question: Question, steps: [Step], start: [Species], limit: Int) {
  require question.is_asked_by(steps),
    start.size < steps.size,
    0 <= limit <= question.web.species_count
  decreases (steps.size - start.size, 0, limit)
  claim question.count_below(start, limit)
    == if is_partial_match(question.web, steps, start) {
      ways_below(question.web, steps, start, limit)
    } else {
      0
    }

  if limit > 0 {
    ways_below_are_answers(question, steps, start, limit - 1)
    ways_are_answers(question, steps, start + [Species(limit - 1)])
  }
}
