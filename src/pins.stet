// Reads pins such as `hunter=Arctic cod`, and puts them in a sketch once the web's names are known.
import ./names { NameList }
import ./sketch { RoleId, Sketch }

// `text` is the whole pin, as it was typed.
pub type Pin { text: Text, role: RoleId, species: Text }

pub table Problem | message: Literal {
  malformed       | "expected a role, an = and a species, as in hunter=cod"
  unknown_role    | "the sketch has no such role"
  pinned_twice    | "that role is already pinned"
  unknown_species | "the web has no such species"
}

pub data BadPin { text: Text, problem: Problem }

pub fn parse(texts: [Text], sketch: Sketch) -> List<Pin> {
  var pins = List<Pin>()
  for text in texts {
    pin = parse_one(text, sketch) catch problem { fail BadPin { text, problem } }
    if pins.any(other => other.role == pin.role) { fail BadPin { text, problem: :pinned_twice } }
    pins.push(pin)
  }

  pins
}

// A species' name may have an `=`, but a role's can't.
fn parse_one(text: Str, sketch: Sketch) -> Pin {
  (before, some(after)) = text.cut('=') else fail Problem.malformed
  if before.is_blank() or after.is_blank() { fail Problem.malformed }
  role = sketch.role_named(before.trim()) else fail Problem.unknown_role
  Pin { text, role, species: after.trim() }
}

pub fn apply(pins: [Pin], take sketch: Sketch, names: NameList) -> Sketch {
  for pin in pins {
    species = names.find(pin.species) else fail BadPin { text: pin.text, problem: :unknown_species }
    sketch = sketch.with_pin(pin.role, species)
  }

  sketch
}
