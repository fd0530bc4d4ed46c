// Exchanges a match's roles until it obeys the crossed arrows.
//
// The symmetries are too many to list, so this builds one a role at a time, and backs up as soon as
// an arrow is out of place or a crossed one lands on a link.
part proofs/exchanger

import ./crossings { can_obey, is_obeying_form, obeys }
import ./occurrences { by_role, is_shuffle, is_symmetry, rearranged }
import ./sketch { RoleId, Sketch }
import ./symmetry
import ./web { Species, Web }

pub type Exchanger {
  pub readonly sketch: Sketch,
  // The order in which a match has its species, and each role's position there.
  pub readonly order: List<RoleId>,
  positions: List<Int>,
  // Only roles of one color can be exchanged.
  colors: List<Int>,
  // The order in which the roles are given their images.
  turns: List<RoleId>,
  // For each role, the last twin before it. Two twins' images are only tried in ascending order.
  twins: List<RoleId?>,
}
  claim is_shuffle(@order, @sketch.roles.size) and is_shuffle(@turns, @sketch.roles.size)
  claim @positions == occurrences.undone(@order) and @colors == symmetry.own_colors(@sketch)
  claim @twins.size == @order.size
    and every id, twin in @twins { is_twin_before(@sketch, twin, id) }

pub fn Exchanger.new(sketch: Sketch, order: [RoleId], firm_prey: [List<RoleId>]) -> Exchanger {
  proved require sketch.is_order(order)
  claim identical(result.sketch, sketch) and result.order == order

  positions = List.filled_by(order.size, id => order.find(id) else panic("an order has each role"))
  turns = turns_for(sketch, firm_prey)
  if not sketch.is_order(turns) { panic("each role has one turn") }
  twins = List.filled_by(order.size, id => twin_before(sketch, id))
  Exchanger { sketch, order, positions, colors: symmetry.colors_of_roles(sketch), turns, twins }
}

// Two roles are twins if exchanging just them keeps every pin and every arrow, plain or crossed.
fn twin_before(sketch: Sketch, id: RoleId) -> RoleId? {
  claim is_twin_before(sketch, result, id)

  for other in reverse 0..id {
    var images = List.filled_by(sketch.roles.size, role => role)
    images.swap(other, id)
    if keeps_pins_and_all_arrows(sketch, images) { return other }
  }

  none
}

fn keeps_pins_and_all_arrows(sketch: Sketch, images: [RoleId]) -> Bool {
  proved require images.size == sketch.roles.size
  claim if result { keeps_all(sketch, images) }

  for prey, from in images {
    if sketch.roles[from].pin != sketch.roles[prey].pin { return false }
    for predator, to in images {
      if sketch.draws(from, to) != sketch.draws(prey, predator) { return false }
      if sketch.crosses_out(from, to) != sketch.crosses_out(prey, predator) { return false }
    }
  }

  true
}

// To meet a dead end early, the roles with a crossed arrow that isn't firm go first. Then come
// those with an arrow to an earlier one, and among them those with the most arrows.
fn turns_for(sketch: Sketch, firm_prey: [List<RoleId>]) -> List<RoleId> {
  var is_at_stake = List.filled(sketch.roles.size, false)
  for id, role in sketch.roles {
    for prey in role.crossed_prey.filter(other => not firm_prey[id].has(other)) {
      is_at_stake[id] = true
      is_at_stake[prey] = true
    }
  }

  var waiting = List.filled_by(sketch.roles.size, id => id), turns = List<RoleId>()
  loop {
    next = waiting.find_min_by(id => {
      neighbors = sketch.roles[id].prey + sketch.roles[id].predators
      (not is_at_stake[id], not neighbors.any(other => turns.has(other)), -neighbors.size)
    }) else return turns

    turns.push(waiting.remove(next))
  }
}

// Returns whether a match can obey the crossed arrows.
pub fn Exchanger.allows(self, web: Web, bound: [Species]) -> Bool {
  claim result == can_obey(web, @sketch, by_role(bound, @order))

  @find_images(web, @filling_of(bound)) is not none
}

// Returns a match that it allows, with its roles filled in a way that obeys the crossed arrows.
pub fn Exchanger.obeying(self, web: Web, bound: [Species]) -> List<Species> {
  claim is_obeying_form(web, @sketch, by_role(bound, @order), by_role(result, @order))

  filling = @filling_of(bound)
  if @is_obeyed(web, filling) {
    proof crossings.obeying_is_enough(web, @sketch, filling)
    return bound
  }

  images = @find_images(web, filling) else panic("the match was allowed")
  proof occurrences.order_undoes_by_role(rearranged(filling, images), @order)
  picked(picked(filling, images), @order)
}

fn Exchanger.filling_of(self, bound: [Species]) -> List<Species> {
  claim result == by_role(bound, @order)

  picked(bound, @positions)
}

fn picked(species: [Species], positions: [Int]) -> List<Species> {
  claim result == rearranged(species, positions)

  positions.map(at => species[at])
}

fn Exchanger.is_obeyed(self, web: Web, filling: [Species]) -> Bool {
  proved require filling.size == @sketch.roles.size
  claim if result { obeys(web, @sketch, filling) }

  for id, role in @sketch.roles {
    invariant every done in 0..id {
      every prey in @sketch.roles[done].crossed_prey {
        not web.is_link(filling[prey], filling[done])
      }
    }

    for prey in role.crossed_prey {
      if web.has_link(filling[prey], filling[id]) { return false }
    }
  }

  true
}

// Returns a symmetry under which a filling obeys, if each role takes the species of its image.
fn Exchanger.find_images(self, web: Web, filling: [Species]) -> List<RoleId>? {
  proved require filling.size == @sketch.roles.size
  claim if result is some(found) {
    is_symmetry(@sketch, found) and obeys(web, @sketch, rearranged(filling, found))
  } else {
    not can_obey(web, @sketch, filling)
  }

  var images = List.filled(filling.size, 0)
  proof obeying_is_found(self, web, filling)
  if not @complete(web, filling, edit images, 0) { return none }
  proof good_obeys(web, @sketch, filling, images)
  images
}

// Gives the roles from one turn on their images, or returns false if there's no way.
fn Exchanger.complete(
  self,
  web: Web,
  filling: [Species],
  edit images: [RoleId],
  turn: Int,
) -> Bool {
  proved require filling.size == images.size == @turns.size and 0 <= turn <= @turns.size
  spec done = @turns[..turn]
  proved require @are_suited(web, filling, images, done)
  claim agree_on(images, old images, done)
  claim if result { @are_suited(web, filling, images, @turns) }
  claim every wanted: List<RoleId> {
    if @is_wanted(web, filling, wanted) and agree_on(wanted, old images, done) { result }
  }

  spec before = images
  id = @turns.get(turn) else return true
  for image, color in @colors {
    invariant every wanted: List<RoleId> {
      if @is_wanted(web, filling, wanted) and agree_on(wanted, before, done) { wanted[id] >= image }
    }

    if color != @colors[id] { continue }
    images[id] = image
    prove agree_on(images, before, done)

    if @suits_earlier(web, filling, images, turn)
        and @complete(web, filling, edit images, turn + 1) {
      return true
    }
  }

  false
}

fn Exchanger.suits_earlier(
  self,
  web: Web,
  filling: [Species],
  images: [RoleId],
  turn: Int,
) -> Bool {
  proved require filling.size == @turns.size and 0 <= turn < @turns.size
  proved require @are_suited(web, filling, images, @turns[..turn])
  claim result == @are_suited(web, filling, images, @turns[..turn + 1])

  id = @turns[turn]
  for at, other in @turns[..turn + 1] {
    invariant every done in @turns[..at] {
      @is_suited(web, filling, images, id, done) and @is_suited(web, filling, images, done, id)
    }

    if not (@suits(web, filling, images, id, other) and @suits(web, filling, images, other, id)) {
      return false
    }
  }

  true
}

fn Exchanger.suits(
  self,
  web: Web,
  filling: [Species],
  images: [RoleId],
  prey: RoleId,
  predator: RoleId,
) -> Bool {
  claim result == @is_suited(web, filling, images, prey, predator)

  (from, to) = (images[prey], images[predator])
  (eaten, eater) = (filling[from], filling[to])
  (@twins[predator] != prey or from < to)
    and (from == to) == (prey == predator)
    and @sketch.roles[from].pin == @sketch.roles[prey].pin
    and @sketch.draws(from, to) == @sketch.draws(prey, predator)
    and not (@sketch.crosses_out(prey, predator) and web.has_link(eaten, eater))
}
