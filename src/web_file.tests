import ./helpers { characters_with, line_endings }
import ./plain_file { contents_of }

fn load(text: [u8]) -> NamedWeb {
  var loader = Loader.new()
  loader.add([loader.scan_of(text)])
  loader.finish(keeps_names: true)
}

// Returns every link that was loaded, by name and in order.
fn links_in(text: [u8]) -> List<Text> {
  found = contents_of(load(text))
  found.links.map(((prey, predator)) => "{found.names[prey]}>{found.names[predator]}").sorted()
}

type NameSize = Int where 1 <= it <= 70

// --- Good lines ---

test "names may have spaces, and comments, blank lines and repeats are passed over" {
  expect links_in(
    "# Svalbard\r\n\r\n Arctic cod\t->  ringed seal \r\n # a -> b\r\nräv->räv\nräv -> räv"
  ) == ["Arctic cod>ringed seal", "räv>räv"]
}

expect links_in("").is_empty()
expect links_in("blue-green algae -> Cod\nblue-green algae -> cod").size == 2

type Number = Int where 0 <= it < 20

// These are of many lengths, and each begins with all of the shorter ones.
fn name_of(number: Number) -> Text { "n".repeat(number + 1) }

test "the links that are written are the links that are read" (pairs: List<(Number, Number)>) {
  text = pairs.map(((prey, predator)) => "{name_of(prey)} -> {name_of(predator)}\n").join("")
  expected = Set.of(pairs.map(((prey, predator)) => "{name_of(prey)}>{name_of(predator)}"))
  expect links_in(text) == expected.keys().sorted()
}

test "no link is lost between groups" {
  full = names.group_size / 2
  size = each(full - 1, full, full + 1, 6 * full)
  links = List.filled_by(size, at => "{at}>{at + 1}")
  expect links_in(links.join("\n").replace(">", "->")) == links.sorted()
}

// --- Bad lines ---

test "a bad line is refused, with its number" {
  expect load("a -> b\n\n# c\na b") fails BadLine { number: 4, problem: :no_arrow }
  expect load("a <- b") fails BadLine { number: 1, problem: :no_arrow }
  expect load(each("a ->", "-> b")) fails BadLine { number: 1, problem: :no_name }
  expect load(each("a -> b -> c", "a <-> b", "a --> b", "a ->> b")) fails BadLine {
    number: 1,
    problem: :stray_arrow,
  }

  expect load(each("a -> b\t0.5", "a -> b\rc", "a\u{1b}[2J -> b", "a\u{0} -> b")) fails BadLine {
    number: 1,
    problem: :control,
  }

  expect load(each("a -> # b", "a -> b # note", "worm #1 -> b", "a -> worm #2")) fails BadLine {
    number: 1,
    problem: :stray_hash,
  }

  expect load([0xff, '-', '>', 'b']) fails BadLine { number: 1, problem: :not_utf8 }
}

test "however its lines end, a web is refused or else has all of its links" {
  (before, after) =
    (line_endings[each(0..line_endings.size)], line_endings[each(0..line_endings.size)])
  middle = each("", "#", " # note ", "a -> b")
  links = links_in("a -> b{before}{middle}{after}b -> c{after}") catch _ {
    expect not (before.ends_with("\n") and after.ends_with("\n"))
    return
  }

  expect links == ["a>b", "b>c"]
}

test "a damaged line is loaded or else refused by its number" (position: u8, byte: u8) {
  var bytes = copy "# note\nsea grass -> turtle".bytes
  bytes[Int(position) % bytes.size] = byte
  loaded = load(bytes) catch e {
    BadLine(bad) = e else panic("one line has few species")
    expect 1 <= bad.number <= 1 + bytes.count(each_byte => each_byte == '\n')
    return
  }

  expect loaded.web.link_count() <= 1
}

// --- The ends of a name ---

// They end with a letter, an accent, a virama, an emoji, a flag, a Hangul consonant, and a sign
// that joins whatever follows it.
const stems: List<Text> = ["cod", "cafe\u{301}", "മീന്", "🐿", "🏴", "\u{1100}", "cod\u{600}"]

test "nothing invisible beside a name makes it another species" {
  stem = stems[each(0..stems.size)]
  for c in characters_with(each("White_Space", "Default_Ignorable_Code_Point")) {
    for name in ["{c}{stem}", "{stem} {c}", "{stem}{c}"] {
      loaded = load("{stem} -> {name}") catch _ { continue }
      expect loaded.web.species_count == 1
    }
  }
}

test "a default-ignorable character is refused at either end of either name, with its line" {
  stem = stems[each(0..stems.size)]
  for c in characters_with("Default_Ignorable_Code_Point") {
    for line in ["{c}{stem} -> a", "{stem}{c} -> a", "a -> {c}{stem}", "a -> {stem}{c}"] {
      expect load("a -> {stem}\n{line}\na b") fails BadLine { number: 2, .. }
    }
  }
}

test "a name may have such a character inside it" {
  name =
    each("Gadus\u{a0}morhua", "🐿\u{fe0f} sp.", "മീന്\u{200d}കൊത്തി", "🐻\u{200d}❄", "a\u{34f}\u{301}")
  expect links_in("{name} -> {name}") == ["{name}>{name}"]
}

test "an accent doesn't make up for an invisible character before it" {
  expect load("a -> cod\u{a0}\u{301}") fails BadLine { number: 1, problem: :invisible }
}

test "a comma or a semicolon is refused at either end of a name, and kept inside it" (
  size: NameSize,
  position: u8,
) {
  (letter, mark) = (each("n", "ä"), each(",", ";"))
  before = each(0, size, Int(position) % size)
  name = letter.repeat(before) + mark + letter.repeat(size - before)
  for (prey, predator) in [(name[..], "cod"), ("cod", name[..])] {
    for line in ["{prey} -> {predator}", "{prey}->{predator}\r", " {prey}\t->  {predator} "] {
      // A line is read in another way near the end of a text.
      for rest in ["", "\n" + "#".repeat(140)] {
        text = "# krill, cod;\n{line}{rest}"
        if 0 < before < size {
          expect links_in(text) == ["{prey}>{predator}"]
        } else {
          expect links_in(text) fails BadLine { number: 2, .. }
        }
      }
    }
  }
}

// --- Against the plain reader ---

// The quick way to read a line isn't used near the end of a text, so this adds a long comment.
fn expect_read_the_plain_way(lines: [u8]) {
  text = concat([lines, "\n", "#".repeat(140)])
  expected = plain_file.load(text) catch bad {
    expect load(text) fails BadLine(ours) and ours == bad
    return
  }

  expect contents_of(load(text)) == expected
}

test "every line of up to 5 tricky pieces is read the plain way" {
  set_time_limit(120s)
  pieces: List<Text> = ["a", " ", "-", "->", "\r", "#"]
  for length in 1..=5 {
    for number in 0..pieces.size.pow(length) {
      line = List.filled_by(length, at => pieces[number / pieces.size.pow(at) % pieces.size])
      expect_read_the_plain_way(line.join(""))
    }
  }
}

test "names of any size, with one byte damaged or none, are read the plain way" (
  prey: NameSize,
  predator: NameSize,
  position: u8,
  byte: u8,
) {
  line = "p".repeat(prey) + each(" -> ", "->", "  ->\t") + "q".repeat(predator) + each("\n", "\r\n")
  var bytes = copy line.repeat(2).bytes
  expect_read_the_plain_way(bytes)
  bytes[Int(position) % line.size] = byte
  expect_read_the_plain_way(bytes)
}

test "each byte is ordinary or not, as the plain way has it" {
  for byte in 0..256 {
    expect_read_the_plain_way(concat(["a", [u8(byte)], "b -> c"]))
    expect_read_the_plain_way(concat(["a -> b", [u8(byte)], "c"]))
  }
}
