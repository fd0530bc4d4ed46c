// What a count has to be, said without a plan or a search. None of this is compiled.
import ./matches { fits, is_partial_match, ways, ways_below, ways_with }
import ./plan { Depth, Plan, Step }
import ./search
import ./sketch { RoleId, Sketch }
import ./symmetry
import ./web { Species, Web }

// The roles are filled in `order`, and `bounds` says which earlier species each has to be above.
pub data Question { web: Web, sketch: Sketch, order: List<RoleId>, bounds: List<Depth?> }

// No species fills two roles, each arrow lands on a link, and the bounds that break symmetries
// hold.
pub spec fn Question.is_answered_by(self, filled: [Species]) -> Bool {
  opaque

  @sketch.is_order(@order)
    and filled.size == @order.size
    and (every at, species in filled {
      species < @web.species_count and not filled[..at].has(species)
    })
    and (every at, role in @order {
      if @sketch.roles[role].is_cannibal { @web.cannibals.has(filled[at]) }
    })
    and (every eater, role in @order {
      every eaten, other in @order {
        if @sketch.roles[role].prey.has(other) { @web.row(filled[eater], :prey).has(filled[eaten]) }
      }
    })
    and every at in 0..filled.size {
      if @bounds.get(at) is some(some(lower)) and 0 <= lower < at { filled[lower] < filled[at] }
    }
}

// Tries every combination of species for the roles after `start`, and counts the answers.
pub spec fn Question.count(self, start: [Species]) -> Int {
  opaque

  decreases (@order.size - start.size, 1, 0)

  if start.size >= @order.size { return Int(@is_answered_by(start)) }
  @count_below(start, @web.species_count)
}

spec fn Question.count_below(self, start: [Species], limit: Int) -> Int {
  opaque

  decreases (@order.size - start.size, 0, limit)

  if not (0 < limit <= @web.species_count and start.size < @order.size) { return 0 }
  @count_below(start, limit - 1) + @count(start + [Species(limit - 1)])
}

// The count is the one that trying every combination gives, in lists or in bits, for any order.
// - That the web's two directions have the same links is only tested.
// - So is that the bounds let just one way of filling each occurrence through.
pub proof fn count_is_right(web: Web, sketch: Sketch, order: List<RoleId>) {
  require web.is_mirrored(), sketch.is_order(order)
  claim if symmetry.lower_bounds(sketch, order) returns bounds
      and Plan.new(sketch, order) returns made
      and search.count(web, made) returns total {
    total == Question { web, sketch, order, bounds }.count([])
  }

  if symmetry.lower_bounds(sketch, order) returns bounds and Plan.new(sketch, order) returns made {
    matches.shortcuts_lose_nothing(web, made.steps, sketch, order)
    ways_are_answers(Question { web, sketch, order, bounds }, made.steps, [])
  }
}

pub spec fn Question.is_asked_by(self, steps: [Step]) -> Bool {
  @web.is_mirrored() and plan.follows(steps, @sketch, @order) and plan.bounds_of(steps) == @bounds
}

// A plan matches just the answers.
pub proof fn matches_are_answers(question: Question, steps: [Step], filled: [Species]) {
  require question.is_asked_by(steps)
  claim matches.is_match(question.web, steps, filled) == question.is_answered_by(filled)

  if matches.is_match(question.web, steps, filled) { match_is_answer(question, steps, filled) }
  if question.is_answered_by(filled) {
    prove every depth in 0..filled.size {
      fits(question.web, steps[depth], filled[..depth], filled[depth])
    } by {
      answer_fits(question, steps, filled, depth)
    }
  }
}

proof fn match_is_answer(question: Question, steps: [Step], filled: [Species]) {
  require question.is_asked_by(steps), matches.is_match(question.web, steps, filled)
  claim question.is_answered_by(filled)

  (web, sketch, order) = (question.web, question.sketch, question.order)
  prove every at in 0..filled.size {
    filled[at] < web.species_count
      and not filled[..at].has(filled[at])
      and (not sketch.roles[order[at]].is_cannibal or web.cannibals.has(filled[at]))
      and if question.bounds.get(at) is some(some(lower)) and 0 <= lower < at {
        filled[lower] < filled[at]
      }
  } by {
    prove fits(web, steps[at], filled[..at], filled[at]) and steps[at].follows(sketch, order, at)
    unfold fits(web, steps[at], filled[..at], filled[at])
    unfold steps[at].follows(sketch, order, at)
  }

  prove every eater in 0..order.size {
    every eaten in 0..order.size {
      if sketch.roles[order[eater]].prey.has(order[eaten]) {
        web.row(filled[eater], :prey).has(filled[eaten])
      }
    }
  } by {
    matches.arrow_has_link(web, steps, sketch, order, filled, eater, :prey, eaten)
  }
}

proof fn answer_fits(question: Question, steps: [Step], filled: [Species], depth: Int) {
  require question.is_asked_by(steps), question.is_answered_by(filled), 0 <= depth < steps.size
  claim filled.size == steps.size
    and fits(question.web, steps[depth], filled[..depth], filled[depth])

  (web, sketch, order) = (question.web, question.sketch, question.order)
  unfold question.is_answered_by(filled)
  prove steps[depth].follows(sketch, order, depth)
  unfold steps[depth].follows(sketch, order, depth)
  prove every source in steps[depth].sources {
    matches.has_link(web, source, filled[..depth], filled[depth])
  } by {
    if source is :neighbors(of, side) {
      if side is :predators {
        prove web.row(filled[depth], :prey).has(filled[of])
        matches.mirror(web, filled[depth], :prey, filled[of])
      } else {
        prove sketch.roles[order[of]].prey.has(order[depth])
      }
    }
  }
}

// So its ways are as many as the answers.
pub proof fn ways_are_answers(question: Question, steps: [Step], start: [Species]) {
  require question.is_asked_by(steps), start.size <= steps.size
  decreases (steps.size - start.size, 1, 0)
  claim question.count(start)
    == if is_partial_match(question.web, steps, start) {
      ways(question.web, steps, start)
    } else {
      0
    }

  if start.size == steps.size {
    matches_are_answers(question, steps, start)
  } else {
    ways_below_are_answers(question, steps, start, question.web.species_count)
  }
}

proof fn ways_below_are_answers(question: Question, steps: [Step], start: [Species], limit: Int) {
  require question.is_asked_by(steps),
    start.size < steps.size,
    0 <= limit <= question.web.species_count
  decreases (steps.size - start.size, 0, limit)
  claim question.count_below(start, limit)
    == if is_partial_match(question.web, steps, start) {
      ways_below(question.web, steps, start, limit)
    } else {
      0
    }

  if limit > 0 {
    ways_below_are_answers(question, steps, start, limit - 1)
    ways_are_answers(question, steps, start + [Species(limit - 1)])
    matches.one_more(question.web, steps, start, Species(limit - 1))
    unfold ways_with(question.web, steps, start, limit - 1)
  }
}
