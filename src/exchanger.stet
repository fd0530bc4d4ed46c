// Exchanges a match's roles until it obeys the crossed arrows.
//
// The symmetries are too many to list, so this builds one a role at a time, and backs up as soon as
// an arrow is out of place or a crossed one lands on a link.
import ./sketch { RoleId, Sketch }
import ./symmetry
import ./web { Species, Web }

pub type Exchanger {
  pub readonly sketch: Sketch,
  // The order in which a match has its species, and each role's position there.
  pub readonly order: List<RoleId>,
  positions: List<Int>,
  // Only roles of one color can be exchanged.
  colors: List<Int>,
  // The order in which the roles are given their images.
  turns: List<RoleId>,
  // For each role, the last twin before it. Two twins' images are only tried in ascending order.
  twins: List<RoleId?>,
}

pub fn Exchanger.new(sketch: Sketch, order: [RoleId], firm_prey: [List<RoleId>]) -> Exchanger {
  positions = List.filled_by(order.size, id => order.find(id) else panic("an order has each role"))
  turns = turns_for(sketch, firm_prey)
  twins = List.filled_by(order.size, id => twin_before(sketch, id))
  Exchanger { sketch, order, positions, colors: symmetry.colors_of_roles(sketch), turns, twins }
}

fn twin_before(sketch: Sketch, id: RoleId) -> RoleId? {
  for other in reverse 0..id {
    if are_twins(sketch, other, id) { return other }
  }

  none
}

// Returns whether exchanging just these two roles keeps every arrow, plain or crossed.
fn are_twins(sketch: Sketch, first: RoleId, second: RoleId) -> Bool {
  for prey in 0..sketch.roles.size {
    for predator in 0..sketch.roles.size {
      (from, to) = (swapped(prey, first, second), swapped(predator, first, second))
      if sketch.draws(from, to) != sketch.draws(prey, predator) { return false }
      if sketch.crosses_out(from, to) != sketch.crosses_out(prey, predator) { return false }
    }
  }

  true
}

fn swapped(id: RoleId, first: RoleId, second: RoleId) -> RoleId {
  if id == first { second } else if id == second { first } else { id }
}

// To meet a dead end early, the roles with a crossed arrow that isn't firm go first. Then come
// those that are tied to an earlier one, and among them those with the most arrows.
fn turns_for(sketch: Sketch, firm_prey: [List<RoleId>]) -> List<RoleId> {
  var is_at_stake = List.filled(sketch.roles.size, false)
  for id, role in sketch.roles {
    for prey in role.crossed_prey.filter(other => not firm_prey[id].has(other)) {
      is_at_stake[id] = true
      is_at_stake[prey] = true
    }
  }

  var waiting = List.filled_by(sketch.roles.size, id => id), turns = List<RoleId>()
  loop {
    next = waiting.find_min_by(id => {
      neighbors = sketch.roles[id].prey + sketch.roles[id].predators
      (not is_at_stake[id], not neighbors.any(other => turns.has(other)), -neighbors.size)
    }) else return turns

    turns.push(waiting.remove(next))
  }
}

// Returns whether a match can obey the crossed arrows.
pub fn Exchanger.allows(self, web: Web, bound: [Species]) -> Bool {
  @find_images(web, @filling_of(bound)) is not none
}

// Returns a match that it allows, with its roles filled in a way that obeys the crossed arrows.
pub fn Exchanger.obeying(self, web: Web, bound: [Species]) -> List<Species> {
  filling = @filling_of(bound)
  if @is_obeyed(web, filling) { return bound }
  images = @find_images(web, filling) else panic("the match was allowed")
  @order.map(id => filling[images[id]])
}

fn Exchanger.filling_of(self, bound: [Species]) -> List<Species> { @positions.map(at => bound[at]) }

fn Exchanger.is_obeyed(self, web: Web, filling: [Species]) -> Bool {
  for id, role in @sketch.roles {
    for prey in role.crossed_prey {
      if web.has_link(filling[prey], filling[id]) { return false }
    }
  }

  true
}

// Returns a symmetry under which a filling obeys, if each role takes the species of its image.
fn Exchanger.find_images(self, web: Web, filling: [Species]) -> List<RoleId>? {
  var images = List.filled(filling.size, 0)
  if @complete(web, filling, edit images, 0) { images } else { none }
}

// Gives the roles from one turn on their images, or returns false if there's no way.
fn Exchanger.complete(
  self,
  web: Web,
  filling: [Species],
  edit images: [RoleId],
  turn: Int,
) -> Bool {
  id = @turns.get(turn) else return true
  for image, color in @colors {
    if color != @colors[id] { continue }
    images[id] = image
    if @suits_earlier(web, filling, images, turn)
        and @complete(web, filling, edit images, turn + 1) {
      return true
    }
  }

  false
}

fn Exchanger.suits_earlier(
  self,
  web: Web,
  filling: [Species],
  images: [RoleId],
  turn: Int,
) -> Bool {
  id = @turns[turn]
  @turns[..turn + 1].all(other => {
    @suits(web, filling, images, id, other) and @suits(web, filling, images, other, id)
  })
}

fn Exchanger.suits(
  self,
  web: Web,
  filling: [Species],
  images: [RoleId],
  prey: RoleId,
  predator: RoleId,
) -> Bool {
  (from, to) = (images[prey], images[predator])
  (from == to) == (prey == predator)
    and (@twins[predator] != prey or from < to)
    and @sketch.draws(from, to) == @sketch.draws(prey, predator)
    and not (@sketch.crosses_out(prey, predator) and web.has_link(filling[from], filling[to]))
}
