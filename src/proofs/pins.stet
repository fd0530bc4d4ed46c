// Why a sketch with more pins, and so fewer symmetries, still has the same kind of occurrence.
part of combinations

proof fn form_keeps_pins(web: Web, sketch: Sketch, found: [Species], shown: [Species]) {
  require is_obeying_form(web, sketch, found, shown), sketch.has_pins_in(found)
  claim sketch.has_pins_in(shown)
}

// The symmetries that are left are those that keep each pinned species in its role.
proof fn symmetries_keep_pins(
  web: Web,
  before: Sketch,
  after: Sketch,
  filling: [Species],
  images: [RoleId],
) {
  require after.pins_more(before), is_in_web(web, after, filling)
  claim is_symmetry(after, images)
    == (is_symmetry(before, images) and after.has_pins_in(rearranged(filling, images)))

  // No species fills two roles, so a pinned role stays put either way.
  if is_symmetry(after, images)
      or (is_symmetry(before, images) and after.has_pins_in(rearranged(filling, images))) {
    prove occurrences.is_shuffle(images, filling.size)
    prove every id, role in after.roles { role.pin is none or images[id] == id }
    prove every id, role in after.roles { after.roles[images[id]].pin == role.pin }
    prove every id, role in before.roles { before.roles[images[id]].pin == role.pin }
  }
}

proof fn was_an_occurrence(before: Question, after: Question, filling: [Species]) {
  spec web = before.web

  require after.pins_more(before), after.accepts(filling)

  claim after.sketch.has_pins_in(filling) and before.has_occurrence(filling)

  accepts_what_passes(after, filling)
  prove every images: List<RoleId> {
    if is_symmetry(after.sketch, images) and obeys(web, after.sketch, rearranged(filling, images)) {
      before.has_occurrence(filling)
    }
  } by {
    obeying_form_is_found(before, filling, images)
  }
}

proof fn obeying_form_is_found(question: Question, filling: [Species], images: [RoleId]) {
  spec sketch = question.sketch
  spec form = rearranged(filling, images)

  require sketch.is_order(question.order), are_right_bounds(sketch, question.order, question.bounds)
  require is_in_web(question.web, sketch, filling), is_symmetry(sketch, images)
  require obeys(question.web, sketch, form)

  claim question.has_occurrence(filling)

  stays_in_web(question.web, sketch, filling, images)
  each_occurrence_is_one_answer(question, form)
  prove every more: List<RoleId> {
    if is_symmetry(sketch, more) and question.accepts(rearranged(form, more)) {
      question.has_occurrence(filling)
    }
  } by {
    occurrences.joined_is_symmetry(sketch, more, images)
    prove rearranged(form, more) == rearranged(filling, occurrences.joined(more, images))
  }
}
