// The text of a food web, which has a line such as `Arctic cod -> ringed seal` for each link.
import ./names { NameList, NameTable }
import ./web { Link, Web }

// So many names' cache lines fit in the cache together.
const batch_size = 256

// A name that has only these needs no closer look.
const ordinary = ascii_set_where(c => c is ' '..='~' and c is not '<' | '>' | '#')

pub table Problem | message: Literal {
  no_arrow        | "expected a link, such as grass -> rabbit"
  no_name         | "expected a name on each side of the arrow"
  stray_arrow     | "a line has just one plain ->, and a name can't contain < or >, or end with -"
  stray_hash      | "a comment needs a line of its own, and a name can't contain #"
  not_utf8        | "a name isn't UTF-8"
  control         | "a name can't contain a tab or another control character"
}

pub data BadLine { number: Int, problem: Problem }

// The species are numbered in the order of their first mention.
pub type Loader {
  table: NameTable,
  links: List<Link> = [],
  // The prey and then the predator of each link that has been read, but has no numbers yet.
  waiting: NameList,
  line_count: Int = 0,
}

pub data NamedWeb { web: Web, names: NameList }

pub fn Loader.new() -> Loader { Loader { table: NameTable.new(), waiting: NameList.new() } }

pub fn Loader.add_line(edit self, line: [u8]) {
  @line_count += 1
  @read_link(line) catch problem { fail BadLine { number: @line_count, problem } }
  if @waiting.count() >= batch_size { @number_waiting() }
}

pub fn Loader.finish(take self) -> NamedWeb {
  @number_waiting()
  NamedWeb { web: Web.new(@table.names.count(), @links), names: @table.names }
}

fn Loader.read_link(edit self, line: [u8]) {
  text = line.trim()
  if text.is_empty() or text.starts_with("#") { return }
  (before, some(after)) = text.cut_bytes("->") else fail Problem.no_arrow
  (prey, predator) = (before.trim(), after.trim())
  check_name(prey)
  check_name(predator)
  @waiting.push(prey)
  @waiting.push(predator)
}

fn Loader.number_waiting(edit self) {
  numbers = @table.number_all(@waiting)
  for at in 0..numbers.size by 2 {
    @links.push(Link { prey: numbers[at], predator: numbers[at + 1] })
  }

  @waiting.clear()
}

// Refuses what's probably a mistake, such as the rest of a <-> or a -->, or a column of weights.
fn check_name(name: [u8]) {
  if name.is_empty() { fail Problem.no_name }
  if name.ends_with("-") { fail Problem.stray_arrow }
  if name.skip(0, ordinary) == name.size { return }

  if name.has('<') or name.has('>') { fail Problem.stray_arrow }

  // `worm #2` might be a name, or a name and a comment, and a wrong guess would change the counts.
  if name.has('#') { fail Problem.stray_hash }
  text = name.utf8() else fail Problem.not_utf8
  for c in text.chars {
    if c.is_unsafe_to_print() { fail Problem.control }
  }
}
