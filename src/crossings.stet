// What a sketch's crossed arrows ask of an occurrence.
//
// A search meets each occurrence with its roles filled in just one way, but any way may obey the
// crossed arrows. So a step may only check a firm one: one that each symmetry takes to another
// crossed arrow, as with all that `--induced` adds. The rest are left to an Exchanger.
import ./occurrences { is_symmetry, rearranged }
import ./sketch { RoleId, Sketch }
import ./symmetry
import ./web { Species, Web }

// No crossed arrow lands on a link.
pub spec fn obeys(web: Web, sketch: Sketch, filling: [Species]) -> Bool {
  opaque

  filling.size == sketch.roles.size and every predator in 0..filling.size {
    every prey in 0..filling.size {
      if sketch.roles[predator].crossed_prey.has(prey) {
        not web.is_link(filling[prey], filling[predator])
      }
    }
  }
}

// Some way to fill the roles with the same links obeys the crossed arrows.
pub spec fn can_obey(web: Web, sketch: Sketch, filling: [Species]) -> Bool {
  opaque

  any images: List<RoleId> {
    is_symmetry(sketch, images) and obeys(web, sketch, rearranged(filling, images))
  }
}

// What every symmetry keeps of a pair of roles.
data PairKind { colors: (Int, Int), is_one_role: Bool, is_drawn: Bool, is_reverse_drawn: Bool }

fn kind_of(sketch: Sketch, colors: [Int], prey: RoleId, predator: RoleId) -> PairKind {
  PairKind {
    colors: (colors[prey], colors[predator]),
    is_one_role: prey == predator,
    is_drawn: sketch.draws(prey, predator),
    is_reverse_drawn: sketch.draws(predator, prey),
  }
}

// For each role, returns those of its crossed prey that are sure to be firm, since every pair of
// that kind is crossed out.
pub fn firm_prey(sketch: Sketch) -> List<List<RoleId>> {
  colors = symmetry.colors_of_roles(sketch)
  allowed = allowed_kinds(sketch, colors)
  List.filled_by(sketch.roles.size, id => {
    sketch.roles[id].crossed_prey.filter(prey => not allowed.has(kind_of(sketch, colors, prey, id)))
  })
}

// Returns the kinds of the pairs that aren't crossed out.
fn allowed_kinds(sketch: Sketch, colors: [Int]) -> Set<PairKind> {
  var kinds = Set<PairKind>()
  for predator in 0..sketch.roles.size {
    for prey in 0..sketch.roles.size {
      if not sketch.crosses_out(prey, predator) {
        kinds.add(kind_of(sketch, colors, prey, predator))
      }
    }
  }

  kinds
}
