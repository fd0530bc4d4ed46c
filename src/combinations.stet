// What a count has to be, said without a plan or a search. None of this is compiled. The two claims
// to read are `count_is_right` and `each_occurrence_is_one_answer`.
import ./matches { fits, is_partial_match, ways, ways_below, ways_with }
import ./occurrences { are_right_bounds, is_symmetry, passes, rearranged }
import ./plan { Depth, Plan, Step }
import ./search
import ./sketch { RoleId, Sketch }
import ./symmetry
import ./web { Species, Web }

// The roles are filled in `order`, and `bounds` says which earlier species each has to be above.
pub data Question { web: Web, sketch: Sketch, order: List<RoleId>, bounds: List<Depth?> }

// No species fills two roles, each arrow lands on a link, and the bounds that break symmetries
// hold.
pub spec fn Question.is_answered_by(self, filled: [Species]) -> Bool {
  opaque

  @sketch.is_order(@order)
    and filled.size == @order.size
    and (every at, species in filled {
      species < @web.species_count and not filled[..at].has(species)
    })
    and (every at, role in @order {
      if @sketch.roles[role].is_cannibal { @web.cannibals.has(filled[at]) }
    })
    and (every eater, role in @order {
      every eaten, other in @order {
        if @sketch.roles[role].prey.has(other) { @web.row(filled[eater], :prey).has(filled[eaten]) }
      }
    })
    and every at in 0..filled.size {
      if @bounds.get(at) is some(some(lower)) and 0 <= lower < at { filled[lower] < filled[at] }
    }
}

// Tries every combination of species for the roles after `start`, and counts the answers.
pub spec fn Question.count(self, start: [Species]) -> Int {
  opaque

  decreases (@order.size - start.size, 1, 0)

  if start.size >= @order.size { return Int(@is_answered_by(start)) }
  @count_below(start, @web.species_count)
}

spec fn Question.count_below(self, start: [Species], limit: Int) -> Int {
  opaque

  decreases (@order.size - start.size, 0, limit)

  if not (0 < limit <= @web.species_count and start.size < @order.size) { return 0 }
  @count_below(start, limit - 1) + @count(start + [Species(limit - 1)])
}

// The count is the one that trying every combination gives, in lists or in bits, for any order.
// - That the web's two directions have the same links is only tested.
pub proof fn count_is_right(web: Web, sketch: Sketch, order: List<RoleId>) {
  require web.is_mirrored(), sketch.is_order(order)
  claim if Plan.new(sketch, order) returns made and search.count(web, made) returns total {
    are_right_bounds(sketch, order, plan.bounds_of(made.steps))
      and total == Question { web, sketch, order, bounds: plan.bounds_of(made.steps) }.count([])
  }

  if Plan.new(sketch, order) returns made {
    matches.shortcuts_lose_nothing(web, made.steps, sketch, order)
    ways_are_answers(
      Question { web, sketch, order, bounds: plan.bounds_of(made.steps) },
      made.steps,
      [],
    )
  }
}

// A species for each role, whatever the order: no species fills two, and each arrow lands on a
// link.
pub spec fn is_in_web(web: Web, sketch: Sketch, filling: [Species]) -> Bool {
  opaque

  filling.size == sketch.roles.size
    and filling.all_distinct(species => species)
    and every id, role in sketch.roles {
      filling[id] < web.species_count
        and (not role.is_cannibal or web.cannibals.has(filling[id]))
        and every prey in role.prey { web.row(filling[id], :prey).has(filling.get(prey) else 0) }
    }
}

pub spec fn Question.accepts(self, filling: [Species]) -> Bool {
  filling.size == @order.size and @is_answered_by(rearranged(filling, @order))
}

// Each occurrence is one answer. Of the fillings that the symmetries turn into one another, one is
// accepted and no other, and nothing is accepted that isn't in the web.
pub proof fn each_occurrence_is_one_answer(question: Question, filling: [Species]) {
  spec sketch = question.sketch

  require sketch.is_order(question.order), are_right_bounds(sketch, question.order, question.bounds)

  claim if question.accepts(filling) { is_in_web(question.web, sketch, filling) }
  claim if is_in_web(question.web, sketch, filling) {
    any images: List<RoleId> {
      is_symmetry(sketch, images) and question.accepts(rearranged(filling, images))
    }
  }

  claim every images: List<RoleId> {
    if is_symmetry(sketch, images)
        and question.accepts(filling)
        and question.accepts(rearranged(filling, images)) {
      rearranged(filling, images) == filling
    }
  } by {
    accepts_what_passes(question, rearranged(filling, images))
    occurrences.only_one_passes(sketch, question.order, question.bounds, filling, images)
  }

  if is_in_web(question.web, sketch, filling) {
    occurrences.one_passes(sketch, question.order, question.bounds, filling)
    prove every images: List<RoleId> {
      if is_symmetry(sketch, images)
          and passes(rearranged(filling, images), question.order, question.bounds) {
        question.accepts(rearranged(filling, images))
      }
    } by {
      stays_in_web(question.web, sketch, filling, images)
    }
  }
}

proof fn stays_in_web(web: Web, sketch: Sketch, filling: [Species], images: [RoleId]) {
  require is_in_web(web, sketch, filling), is_symmetry(sketch, images)
  claim is_in_web(web, sketch, rearranged(filling, images))
}

proof fn accepts_what_passes(question: Question, filling: [Species]) {
  spec sketch = question.sketch
  spec order = question.order

  require sketch.is_order(order), are_right_bounds(sketch, order, question.bounds)

  claim question.accepts(filling)
    == (is_in_web(question.web, sketch, filling) and passes(filling, order, question.bounds))

  symmetry.order_is_shuffle(sketch, order)
  filled = rearranged(filling, order)
  unfold question.is_answered_by(filled)
  unfold is_in_web(question.web, sketch, filling)
  if filling.size == order.size {
    prove every at, role in order {
      filled[at] == filling[role] and filled[at] == occurrences.species_at(filling, order, at)
    }

    if question.accepts(filling) {
      prove every id in 0..order.size {
        0 <= place_of(order, id) < order.size and order[place_of(order, id)] == id
      } by {
        prove order.has(id)
      }

      prove every id, role in sketch.roles {
        every prey in role.prey {
          question.web.row(filling[id], :prey).has(filling.get(prey) else 0)
        }
      } by {
        prove 0 <= prey < order.size
          and order[place_of(order, prey)] == prey
          and order[place_of(order, id)] == id
      }
    }
  }
}

spec fn place_of(order: [RoleId], role: Int) -> Int {
  order.find_where(other => other == role) else 0
}

pub spec fn Question.is_asked_by(self, steps: [Step]) -> Bool {
  @web.is_mirrored() and plan.follows(steps, @sketch, @order) and plan.bounds_of(steps) == @bounds
}

// A plan matches just the answers.
pub proof fn matches_are_answers(question: Question, steps: [Step], filled: [Species]) {
  require question.is_asked_by(steps)
  claim matches.is_match(question.web, steps, filled) == question.is_answered_by(filled)

  if matches.is_match(question.web, steps, filled) { match_is_answer(question, steps, filled) }
}

proof fn match_is_answer(question: Question, steps: [Step], filled: [Species]) {
  require question.is_asked_by(steps), matches.is_match(question.web, steps, filled)
  claim question.is_answered_by(filled)

  (web, sketch, order) = (question.web, question.sketch, question.order)

  prove every eater in 0..order.size {
    every eaten in 0..order.size {
      if sketch.roles[order[eater]].prey.has(order[eaten]) {
        web.row(filled[eater], :prey).has(filled[eaten])
      }
    }
  } by {
    matches.arrow_has_link(web, steps, sketch, order, filled, eater, :prey, eaten)
  }
}

// So its ways are as many as the answers.
pub proof fn ways_are_answers(question: Question, steps: [Step], start: [Species]) {
  require question.is_asked_by(steps), start.size <= steps.size
  decreases (steps.size - start.size, 1, 0)
  claim question.count(start)
    == if is_partial_match(question.web, steps, start) {
      ways(question.web, steps, start)
    } else {
      0
    }

  if start.size == steps.size {
    matches_are_answers(question, steps, start)
  } else {
    ways_below_are_answers(question, steps, start, question.web.species_count)
  }
}

proof fn ways_below_are_answers(question: Question, steps: [Step], start: [Species], limit: Int) {
  require question.is_asked_by(steps),
    start.size < steps.size,
    0 <= limit <= question.web.species_count
  decreases (steps.size - start.size, 0, limit)
  claim question.count_below(start, limit)
    == if is_partial_match(question.web, steps, start) {
      ways_below(question.web, steps, start, limit)
    } else {
      0
    }

  if limit > 0 {
    ways_below_are_answers(question, steps, start, limit - 1)
    ways_are_answers(question, steps, start + [Species(limit - 1)])
  }
}
