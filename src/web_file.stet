// The text of a food web, which has a line such as `Arctic cod -> ringed seal` for each link.
//
// It's loaded in rounds. Threads scan a piece of the text each, and look its names up without
// changing the table. Then the names that they didn't find are numbered, in the order of the text.
import masks
import parallel
import ./batch { Batch, entry_of }
import ./characters
import ./names { Mention, NameList, NameTable, Strangers }
import ./web { Species, Web }

// A name that has only these needs no closer look.
const ordinary = ascii_set_where(is_ordinary)

inline fn is_ordinary(c: u8) -> Bool { (c -% ' ' <= '~' - ' ') & (c | 2 != '>') & (c != '#') }

inline fn is_separator(c: u8) -> Bool { c is ',' | ';' }

pub table Problem | message: Literal {
  no_arrow        | "expected a link, such as grass -> rabbit"
  no_name         | "expected a name on each side of the arrow"
  stray_arrow     | "a line has just one plain ->, and a name can't contain < or >, or end with -"
  stray_hash      | "a comment needs a line of its own, and a name can't contain #"
  stray_separator | "a name can't begin or end with a comma or a semicolon"
  not_utf8        | "a name isn't UTF-8"
  control         | "a name can't contain a tab or another control character"
  invisible       | "a name begins or ends with an invisible character, like a no-break space"
  line_ending     | "a line has to end with LF or CR LF"
}

pub data BadLine { number: Int, problem: Problem }

// The species are numbered in the order of their first mention.
pub type Loader {
  table: NameTable,
  batches: List<Batch> = [],
  line_count: Int = 0,
  // How many times as large as the last round the next should be. A mention takes longer if its
  // name was new when its round began, so rounds stay small while many are.
  pub readonly pace: F64 = 1.0,
}

pub data NamedWeb { web: Web, names: NameList }

// What was in a piece of the text. If there's a problem, it's in the last line that's counted.
pub type Scan {
  // The prey and then the predator of each link.
  numbers: List<Species>,
  strangers: Strangers,
  line_count: Int = 0,
  problem: Problem? = none,
}

pub fn Loader.new() -> Loader { Loader { table: NameTable.new() } }

// Starts the scan of a piece of about this many bytes.
pub fn Scan.new(size: Size) -> Scan {
  var numbers = List<Species>()
  numbers.reserve(size / 8)
  Scan { numbers, strangers: Strangers.new() }
}

pub fn Scan.has_problem(self) -> Bool { @problem is not none }

pub fn Loader.scan_of(self, text: [u8]) -> Scan {
  var scan = Scan.new(text.size)
  @scan(text, edit scan)
  scan
}

// Adds some whole lines to a scan. The last needn't have a line break.
pub simd fn Loader.scan(self, text: [u8], edit scan: Scan) {
  var mentions = [Mention {}; names.group_size]
  var at: Size = 0, line_count = scan.line_count
  while at < text.size {
    var count = 0
    while count < mentions.size - 1 and at < text.size {
      line_count += 1
      line = usual_line(text, at) else (any_line(text, at) catch problem {
        (scan.line_count, scan.problem) = (line_count, problem)
        return
      })

      at = line.next
      if line.prey_start == line.prey_end { continue }
      mentions[count] = @table.mention(text, line.prey_start, line.prey_end)
      mentions[count + 1] = @table.mention(text, line.predator_start, line.predator_end)
      count += 2
    }

    @table.look_up(text, mentions[..count], edit scan.numbers, edit scan.strangers)
  }

  scan.line_count = line_count
}

// Adds the scans of the next pieces of the text.
pub fn Loader.add(edit self, take scans: List<Scan>) {
  for scan in scans {
    @line_count += scan.line_count
    if scan.problem is some(problem) { fail BadLine { number: @line_count, problem } }
  }

  var strangers = List<Strangers>(), numbers = List<List<Species>>()
  for scan in take scans {
    strangers.push(take scan.strangers)
    numbers.push(take scan.numbers)
  }

  enrollment = @table.enroll(strangers)
  species_count = @table.names.count()
  wanted_strangers = F64(max(species_count / 5, 10_000))
  @pace = min(wanted_strangers / F64(strangers.sum(text => text.count()) + 1), 4.0)

  var batches = List.filled(numbers.size, Batch.pack(0, 0, _ => 0))
  parallel.each_index(numbers.size, text => {
    edit pairs = numbers[text]
    enrollment.fill_in(text, strangers[text], edit pairs)
    batches[text] =
      Batch.pack(species_count, pairs.size / 2, at => entry_of(pairs[2 * at], pairs[2 * at + 1]))
  })

  @batches.append(batches)
}

// Only a list or a pin needs the names, so other jobs free them before the index is built.
pub fn Loader.finish(take self, keeps_names: Bool) -> NamedWeb {
  species_count = @table.names.count()
  names = names_of(take @table, keeps_names)
  NamedWeb { web: Web.of_batches(species_count, take @batches), names }
}

fn names_of(take table: NameTable, keeps_names: Bool) -> NameList {
  if keeps_names { table.into_names() } else { NameList.new() }
}

// Where a line's names are, and where the next line starts. With no link, the names are empty.
data Line { prey_start: Size, prey_end: Size, predator_start: Size, predator_end: Size, next: Size }

// Reads a line of two ordinary names, with a space on each side of their arrow or on neither.
// Returns none for any other, and near the end of the text.
inline fn usual_line(text: [u8], start: Size) -> Line? {
  if start + 130 > text.size { return none }
  window = text[start..start + 130]
  marks = marks_in(window[..64])
  point = marks.trailing_zeros()
  if point < 2 or point == 64 { return none }
  var end = masks.clear_first_set_bit(marks).trailing_zeros()
  if end == 64 { end += marks_in(window[64..128]).trailing_zeros() }

  // A file tends to keep to one style, so these branches are predicted.
  var prey_end = point - 2, predator_start = point + 2, next = end + 1
  if window.load_le32(point - 2) != spaced_arrow {
    if window.load_le16(point - 1) != arrow { return none }
    (prey_end, predator_start) = (point - 1, point + 1)
  }

  if window[end] != '\n' {
    if window.load_le16(end) != crlf { return none }
    next += 1
  }

  is_usual = prey_end > 0
    and predator_start < end
    and can_begin_name(window[0])
    and can_begin_name(window[predator_start])
    and can_end_name(window[prey_end - 1])
    and can_end_name(window[end - 1])
  if not is_usual { return none }

  Line {
    prey_start: start,
    prey_end: start + prey_end,
    predator_start: start + predator_start,
    predator_end: start + end,
    next: start + next,
  }
}

inline fn can_begin_name(c: u8) -> Bool { c != ' ' and not is_separator(c) }

inline fn can_end_name(c: u8) -> Bool { c != '-' and can_begin_name(c) }

const arrow = "->".bytes.load_le16(0)
const spaced_arrow = " -> ".bytes.load_le32(0)
const crlf = "\r\n".bytes.load_le16(0)

// Returns a bit for each byte that isn't ordinary.
inline fn marks_in(block: [u8]) -> u64 {
  require block.size == 64

  masks.bitmask_x64(at => not is_ordinary(block[at]))
}

fn any_line(text: [u8], start: Int) -> Line {
  end = start + text[start..].find_or_end('\n')
  (first, last) = trimmed(text, start, end)
  if first == last or text[first] == '#' {
    check_comment(text[first..last])
    return Line { prey_start: 0, prey_end: 0, predator_start: 0, predator_end: 0, next: end + 1 }
  }

  dash = first + (text[first..last].find_bytes("->") else fail Problem.no_arrow)
  (prey_start, prey_end) = trimmed(text, first, dash)
  (predator_start, predator_end) = trimmed(text, dash + 2, last)
  check_name(text[prey_start..prey_end])
  check_name(text[predator_start..predator_end])
  Line { prey_start, prey_end, predator_start, predator_end, next: end + 1 }
}

fn trimmed(text: [u8], start: Int, end: Int) -> (Int, Int) {
  rest = text[start..end].trim_start()
  (end - rest.size, end - rest.size + rest.trim_end().size)
}

// With another kind of line ending, the links after a comment would be skipped as part of it.
fn check_comment(comment: [u8]) {
  text = comment.utf8_lossy()
  for c in text.chars {
    if characters.is_line_break(c) { fail Problem.line_ending }
  }
}

// Refuses what's probably a mistake, such as the rest of a <-> or a -->, or a column of weights.
fn check_name(name: [u8]) {
  if name.is_empty() { fail Problem.no_name }
  if name.ends_with("-") { fail Problem.stray_arrow }
  if name.skip(0, ordinary) < name.size { check_unusual_name(name) }
  if is_separator(name[0]) or is_separator(name[name.size - 1]) { fail Problem.stray_separator }
}

fn check_unusual_name(name: [u8]) {
  if name.has('<') or name.has('>') { fail Problem.stray_arrow }

  // `worm #2` might be a name, or a name and a comment, and a wrong guess would change the counts.
  if name.has('#') { fail Problem.stray_hash }
  text = name.utf8() else fail Problem.not_utf8
  for c in text.chars {
    if c.is_unsafe_to_print() { fail Problem.control }
  }

  if characters.has_invisible_end(text) { fail Problem.invisible }
}
