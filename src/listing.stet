// Writes a pattern's occurrences as lines of names. All cores search, and the lines keep the order
// that one would give them.
import cores
import ./names { NameList }
import ./parts { Part }
import ./plan { Depth, Plan }
import ./search { Searcher }
import ./web { Species }
import ./web_file { NamedWeb }

// Lines are made at most this many bytes at a time, for each name that may wait.
const bytes_per_name = 16

// A part's lines wait in memory until its turn comes. If it has too many for that, it's searched
// again in its turn, and written as it goes. So memory doesn't grow with the number of lines.
// If their names are too long, they wait as numbers.
type Outcome = lines(List<u8>) | too_long(List<Species>) | too_many(Part)

type TooMany {}

// Passes `write` the lines in order, some at a time. It may be called on any core.
pub fn write_lines<E: Copy>(
  loaded: NamedWeb,
  plan: Plan,
  most_waiting: Int,
  write: concurrent fn([u8]) fails E,
) {
  searcher = Searcher.new(loaded.web, plan)
  depths = plan.depths_of_roles()
  most_bytes = bytes_per_name * most_waiting
  _ = cores.fold(
    searcher.parts(),
    :in_order,
    0,
    part => try_part(searcher, part, depths, loaded.names, most_waiting, most_bytes),
    (edit _, take outcome) => match outcome {
      :lines(bytes) => if not bytes.is_empty() { write(bytes) }
      :too_long(found) => write_table(found, depths.size, loaded.names, most_bytes, write)
      :too_many(part) => stream_part(searcher, part, depths, loaded.names, most_bytes, write)
    },
  )
}

// Returns how many names a part may have waiting. It's a small fraction of the web's own size.
pub fn usual_most_waiting(loaded: NamedWeb) -> Int { max(loaded.web.link_count() / 64, 1 << 16) }

fn try_part(
  searcher: Searcher,
  part: Part,
  depths: [Depth],
  names: NameList,
  most_waiting: Int,
  most_bytes: Int,
) -> Outcome {
  var found = List<Species>()
  searcher.each_match(part, bound => {
    for depth in depths { found.push(bound[depth]) }
    if found.size > most_waiting { fail TooMany {} }
  }) catch _ {
    return :too_many(part)
  }

  lines = names.table_of(found, depths.size, most_bytes) else return :too_long(found)
  :lines(lines)
}

fn stream_part<E>(
  searcher: Searcher,
  part: Part,
  depths: [Depth],
  names: NameList,
  most_bytes: Int,
  write: fn([u8]) fails E,
) {
  var found = List<Species>()
  searcher.each_match(part, bound => {
    for depth in depths { found.push(bound[depth]) }
    if found.size >= 8192 {
      write_table(found, depths.size, names, most_bytes, write)
      found.clear()
    }
  })

  write_table(found, depths.size, names, most_bytes, write)
}

// Writes the lines in pieces that each have at most `most_bytes`, or else just one line.
fn write_table<E>(
  found: [Species],
  columns: Int,
  names: NameList,
  most_bytes: Int,
  write: fn([u8]) fails E,
) {
  if names.table_of(found, columns, most_bytes) is some(lines) { return write(lines) }
  half = found.size / columns / 2 * columns
  write_table(found[..half], columns, names, most_bytes, write)
  write_table(found[half..], columns, names, most_bytes, write)
}
