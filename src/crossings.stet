// What a sketch's crossed arrows ask of an occurrence.
//
// A search meets each occurrence with its roles filled in just one way, but any way may obey the
// crossed arrows. So a step may only check a firm one: one that each symmetry takes to another
// crossed arrow, as with all that `--induced` adds. The rest are left to an Exchanger.
import ./occurrences { is_symmetry, rearranged }
import ./sketch { RoleId, Sketch }
import ./symmetry
import ./web { Species, Web }

// No crossed arrow lands on a link.
pub spec fn obeys(web: Web, sketch: Sketch, filling: [Species]) -> Bool {
  opaque

  filling.size == sketch.roles.size and every predator in 0..filling.size {
    every prey in 0..filling.size {
      if sketch.roles[predator].crossed_prey.has(prey) {
        not web.is_link(filling[prey], filling[predator])
      }
    }
  }
}

// Some way to fill the roles with the same links obeys the crossed arrows.
pub spec fn can_obey(web: Web, sketch: Sketch, filling: [Species]) -> Bool {
  opaque

  any images: List<RoleId> {
    is_symmetry(sketch, images) and obeys(web, sketch, rearranged(filling, images))
  }
}

// A filling that obeys needs no exchange.
pub proof fn obeying_is_enough(web: Web, sketch: Sketch, filling: [Species]) {
  require obeys(web, sketch, filling)
  claim can_obey(web, sketch, filling) and is_obeying_form(web, sketch, filling, filling)

  unchanged = range_list(0, sketch.roles.size)
  prove is_symmetry(sketch, unchanged)
  prove filling.size == unchanged.size and rearranged(filling, unchanged) == filling
}

// `shown` is the same occurrence as `found`, and obeys the crossed arrows.
pub spec fn is_obeying_form(web: Web, sketch: Sketch, found: [Species], shown: [Species]) -> Bool {
  opaque

  obeys(web, sketch, shown) and any images: List<RoleId> {
    is_symmetry(sketch, images) and shown == rearranged(found, images)
  }
}

pub spec fn is_firm(sketch: Sketch, prey: Int, predator: Int) -> Bool {
  opaque

  claim if result { sketch.has_cross(prey, predator) }

  sketch.has_cross(prey, predator) and every images: List<RoleId> {
    if is_symmetry(sketch, images) {
      sketch.has_cross(images.get(prey) else 0, images.get(predator) else 0)
    }
  }
}

// If any way to fill the roles obeys, then every way obeys the firm arrows.
pub proof fn firm_is_obeyed(
  web: Web,
  sketch: Sketch,
  filling: [Species],
  prey: Int,
  predator: Int,
) {
  require filling.size == sketch.roles.size, 0 <= prey < filling.size, 0 <= predator < filling.size
  require can_obey(web, sketch, filling), is_firm(sketch, prey, predator)
  claim not web.is_link(filling[prey], filling[predator])

  prove every images: List<RoleId> {
    if is_symmetry(sketch, images) and obeys(web, sketch, rearranged(filling, images)) {
      not web.is_link(filling[prey], filling[predator])
    }
  } by {
    occurrences.undone_is_symmetry(sketch, images)

    // In the way that obeys, those two species have roles with a crossed arrow between them.
    back = occurrences.undone(images)
    prove sketch.has_cross(back[prey], back[predator])
  }
}

// What every symmetry keeps of a pair of roles.
data PairKind { colors: (Int, Int), is_one_role: Bool, is_drawn: Bool, is_reverse_drawn: Bool }

spec fn PairKind.is_of(self, sketch: Sketch, colors: [Int], prey: Int, predator: Int) -> Bool {
  0 <= prey < colors.size
    and 0 <= predator < colors.size
    and @colors.0 == colors[prey]
    and @colors.1 == colors[predator]
    and @is_one_role == (prey == predator)
    and @is_drawn == sketch.has_arrow(prey, predator)
    and @is_reverse_drawn == sketch.has_arrow(predator, prey)
}

fn kind_of(sketch: Sketch, colors: [Int], prey: RoleId, predator: RoleId) -> PairKind {
  claim result.is_of(sketch, colors, prey, predator)

  PairKind {
    colors: (colors[prey], colors[predator]),
    is_one_role: prey == predator,
    is_drawn: sketch.draws(prey, predator),
    is_reverse_drawn: sketch.draws(predator, prey),
  }
}

// For each role, returns those of its crossed prey that are sure to be firm, since every pair of
// that kind is crossed out.
pub fn firm_prey(sketch: Sketch) -> List<List<RoleId>> {
  claim are_firm(sketch, result)

  colors = symmetry.colors_of_roles(sketch)
  allowed = allowed_kinds(sketch, colors)
  List.filled_by(sketch.roles.size, id => firm_prey_of(sketch, colors, allowed, id))
}

pub spec fn are_firm(sketch: Sketch, prey: [List<RoleId>]) -> Bool {
  prey.size == sketch.roles.size and every id, its_prey in prey {
    every other in its_prey { is_firm(sketch, other, id) }
  }
}

fn firm_prey_of(sketch: Sketch, colors: [Int], allowed: Set<PairKind>, id: RoleId) -> List<RoleId> {
  proved require colors == symmetry.own_colors(sketch)
  proved require every predator in 0..colors.size {
    has_allowed(allowed, sketch, colors, predator, colors.size)
  }

  claim every prey in result { is_firm(sketch, prey, id) }

  var firm = List<RoleId>()
  for prey in sketch.roles[id].crossed_prey {
    kind = kind_of(sketch, colors, prey, id)
    if allowed.has(kind) { continue }
    prove every images: List<RoleId> {
      if is_symmetry(sketch, images) {
        sketch.has_cross(images.get(prey) else 0, images.get(id) else 0)
      }
    } by {
      symmetry.keeps_own_colors(sketch, images)
      prove kind.is_of(sketch, colors, images[prey], images[id])
      prove has_allowed(allowed, sketch, colors, images[id], colors.size)
    }

    firm.push(prey)
  }

  firm
}

// Returns the kinds of the pairs that aren't crossed out.
fn allowed_kinds(sketch: Sketch, colors: [Int]) -> Set<PairKind> {
  claim every predator in 0..colors.size {
    has_allowed(result, sketch, colors, predator, colors.size)
  }

  var kinds = Set<PairKind>()
  for predator in 0..colors.size {
    for prey in 0..colors.size {
      invariant every done in 0..predator { has_allowed(kinds, sketch, colors, done, colors.size) }
      invariant has_allowed(kinds, sketch, colors, predator, prey)

      if not sketch.crosses_out(prey, predator) {
        kinds.add(kind_of(sketch, colors, prey, predator))
      }
    }
  }

  kinds
}

// The set has the kind of each link that a predator may have from the first few roles.
spec fn has_allowed(
  kinds: Set<PairKind>,
  sketch: Sketch,
  colors: [Int],
  predator: Int,
  count: Int,
) -> Bool {
  every prey in 0..count {
    every kind: PairKind {
      if kind.is_of(sketch, colors, prey, predator) {
        kinds.has(kind) or sketch.has_cross(prey, predator)
      }
    }
  }
}
