// The text of a food web, which has a line such as `Arctic cod -> ringed seal` for each link.
import ./web { Link, Species, Web }

pub table Problem | message: Literal {
  no_arrow        | "expected a link, such as grass -> rabbit"
  no_name         | "expected a name on each side of the arrow"
  stray_arrow     | "a line has just one plain ->, and a name can't contain < or >, or end with -"
  not_utf8        | "a name isn't UTF-8"
  control         | "a name can't contain a tab or another control character"
  too_many        | "there are more species than can be numbered in 32 bits"
}

pub data BadLine { number: Int, problem: Problem }

// The species are numbered in the order of their first mention.
pub type Loader {
  numbers: Map<List<u8>, Species> = Map(),
  links: List<Link> = [],
  line_count: Int = 0,
}

pub data NamedWeb { web: Web, names: List<List<u8>> }

pub fn Loader.new() -> Loader { Loader {} }

pub fn Loader.add_line(edit self, line: [u8]) {
  @line_count += 1
  @add_link(line) catch problem { fail BadLine { number: @line_count, problem } }
}

pub fn Loader.finish(take self) -> NamedWeb {
  NamedWeb { web: Web.new(@numbers.size, @links), names: @numbers.keys() }
}

fn Loader.add_link(edit self, line: [u8]) {
  text = line.cut('#').0.trim()
  if text.is_empty() { return }
  (prey, some(predator)) = text.cut_bytes("->") else fail Problem.no_arrow
  @links.push(Link { prey: @number(prey.trim()), predator: @number(predator.trim()) })
}

fn Loader.number(edit self, name: [u8]) -> Species {
  if @numbers.get(name) is some(known) { return known }
  check_name(name)

  // The search counts one past the last species, so that number has to fit too.
  if @numbers.size == Species.max_value() { fail Problem.too_many }
  species = Species(@numbers.size)
  @numbers[name] = species
  species
}

// Refuses what's probably a mistake, such as the rest of a <-> or a -->, or a column of weights.
fn check_name(name: [u8]) {
  if name.is_empty() { fail Problem.no_name }
  if name.has('<') or name.has('>') or name.ends_with("-") { fail Problem.stray_arrow }
  text = name.utf8() else fail Problem.not_utf8
  for c in text.chars {
    if c.is_unsafe_to_print() { fail Problem.control }
  }
}
