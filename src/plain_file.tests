// Reads a web's text in the plainest way: a line at a time, with the built-in Map for the names.
import unicode
import ./helpers { line_endings }
import ./web_file { BadLine, NamedWeb, Problem }

// The names in the order of their first mention, and the links in order, once each.
pub data Contents { names: List<Text>, links: List<(Int, Int)> }

pub fn contents_of(loaded: NamedWeb) -> Contents {
  var links = loaded.web.cannibals.map(species => (Int(species), Int(species)))
  for prey in 0..loaded.web.species_count {
    for predator in loaded.web.neighbors_of(u32(prey), :predators) {
      links.push((prey, Int(predator)))
    }
  }

  names = List.filled_by(loaded.names.count(), number => loaded.names.name(number).utf8_lossy())
  Contents { names, links: links.sorted() }
}

pub fn load(text: [u8]) -> Contents {
  var numbers = Map<Text, Int>(), links = Set<(Int, Int)>()
  for at, line in text.split('\n').list() {
    found = link_in(line) catch problem { fail BadLine { number: at + 1, problem } }
    (prey, predator) = found else continue
    prey_number = Int(numbers.get_or_insert(prey, numbers.size))
    links.add((prey_number, numbers.get_or_insert(predator, numbers.size)))
  }

  Contents { names: numbers.keys(), links: links.keys().sorted() }
}

fn link_in(line: [u8]) -> (Text, Text)? {
  text = line.trim()
  if text.is_empty() or text.starts_with("#") {
    if line_endings.any(ending => text.contains(ending)) { fail Problem.line_ending }
    return none
  }

  (before, some(after)) = text.cut_bytes("->") else fail Problem.no_arrow
  (checked(before.trim()), checked(after.trim()))
}

fn checked(name: [u8]) -> Text {
  if name.is_empty() { fail Problem.no_name }
  if name.ends_with("-") or name.has('<') or name.has('>') { fail Problem.stray_arrow }
  if name.has('#') { fail Problem.stray_hash }
  text = name.utf8() else fail Problem.not_utf8
  if text.char_list().any(c => c.is_unsafe_to_print()) { fail Problem.control }
  letters = unicode.graphemes(text).map(letter => letter.char_list()[0])
  for c in [letters[0], letters[letters.size - 1], text.char_list().reversed()[0]] {
    if c.is_space() or unicode.is_default_ignorable(c) { fail Problem.invisible }
  }

  for mark in [",", ";"] {
    if text.starts_with(mark) or text.ends_with(mark) { fail Problem.stray_separator }
  }

  text
}
