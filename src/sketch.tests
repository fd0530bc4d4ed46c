import ./helpers { characters_with, line_endings }

fn refusal(text: Str) -> Text {
  _ = Sketch.parse(text) catch e { return "{e.line}:{e.column} {e.message}" }
  "accepted"
}

// --- Arrows ---

test "an arrow goes from the prey to its predator" {
  expect Sketch.parse("fish -> seal").roles
    == [Role { name: "fish", predators: [1] }, Role { name: "seal", prey: [0] }]
}

test "there are many ways to draw one pattern" {
  drawing = each(
    "a->b->c",
    "a -> b; c <- b;",
    "# a chain, with a -> c left out\r\n\ta -> b  # first\r\n\r\nb -> c\r\n",
    "a -> b, b -> c, a -> b",
    "a -> b  # first\rb -> c",
  )

  expect Sketch.parse(drawing).roles == Sketch.parse("a -> b, b -> c").roles
}

expect Sketch.parse("a <-> b").roles == Sketch.parse("a -> b -> a").roles
expect Sketch.parse("räv_2 -> räv_2").roles == [Role { name: "räv_2", is_cannibal: true }]

test "crossed arrows may be chained and repeated, and may come first" {
  drawing = each("a -> b -> c </> a, c -/> c", "a</-b->c</>c-/>a-/>c</-a->b")
  roles = Sketch.parse("{drawing}, b -/> a").roles
  expect roles.map(role => role.crossed_prey.sorted()) == [[1, 2], [], [0, 2]]
  expect roles.map(role => Role { ..role, crossed_prey: [] }) == Sketch.parse("a -> b -> c").roles
}

// --- Mistakes ---

test "a mistake is refused, with its place" {
  no_arrow = "expected an arrow: ->, <- or <->, or a crossed one: -/>, </- or </>"
  for arrow in ["-/->", "/>", "</", "-/ >"] { expect refusal("a {arrow} b") == "1:3 {no_arrow}" }
  expect refusal("a <-/> b") == "1:5 expected a role's name"
  expect refusal("a </-> b") == "1:6 expected a role's name"
  expect refusal("") == "1:1 expected a pattern, such as a -> b"
  expect refusal("# a -> b") == "1:9 expected a pattern, such as a -> b"
  expect refusal("a -> b, c") == "1:10 {no_arrow}"
  expect refusal("a -> b\nb ->\nc") == "2:5 expected a role's name"
  expect refusal("a -> top predator") == "1:10 {no_arrow}"
  expect refusal("a --> b") == "1:3 {no_arrow}"
  expect refusal("a→b -> c") == "1:2 {no_arrow}"
  expect refusal("-> b") == "1:1 expected a role's name"
}

test "a link that's both drawn and crossed out is refused at the later arrow" {
  (plain, crossed, other) = (each("->", "<-", "<->"), each("-/>", "</-", "</>"), each("a", "b"))
  are_opposite = other == "b" and (plain, crossed) is ("->", "</-") | ("<-", "-/>")
  expected = if are_opposite {
    "accepted"
  } else {
    "2:4 a link can't be both drawn and crossed out"
  }

  expect refusal("a {plain} {other}\na  {crossed} {other}") == expected
  expect refusal("a {crossed} {other}\na  {plain} {other}") == expected
}

test "a role with no plain arrow is refused at its first mention" {
  message = "this role needs an arrow that isn't crossed"
  expect refusal("a -/> a") == "1:1 {message}"
  expect refusal("a </> b") == "1:1 {message}"
  expect refusal("ä -> b -/>  c\nc -/> ä") == "1:13 {message}"
}

test "a damaged sketch is refused, or else every role has an arrow" (position: u8, byte: u8) {
  var bytes = copy "a -> b <- c; c <-> d # note\nd -> d, a -> d </> b -/> a".bytes
  bytes[Int(position) % bytes.size] = byte
  sketch = Sketch.parse(bytes.utf8_lossy()) catch _ { return }
  expect sketch.roles.all(role => role.is_cannibal or role.prey.size + role.predators.size > 0)
}

test "however its lines end, a sketch is refused or else has all of its arrows" {
  (before, after) =
    (line_endings[each(0..line_endings.size)], line_endings[each(0..line_endings.size)])
  middle = each("", "#", " # note ", "a -> b", "a -> b # note")
  sketch = Sketch.parse("a -> b{before}{middle}{after}b -> c{after}") catch _ {
    expect not (before.ends_with("\n") and after.ends_with("\n"))
    return
  }

  expect sketch.roles == Sketch.parse("a -> b -> c").roles
}

// --- Roles' names ---

test "each combining mark may follow a name's first character, unless it can't be seen" {
  invisible = Set.of(characters_with("Default_Ignorable_Code_Point"))
  for mark in characters_with("Combining_Mark") {
    (last, inner) = ("b{mark}", "b{mark}{mark}c")
    expect refusal("a -> {mark}b") == "1:6 expected a role's name"
    if invisible.has(mark) {
      for name in [last, inner] {
        expect refusal("a -> {name}") == "1:7 a role's name can't have an invisible mark"
      }
    } else {
      sketch = Sketch.parse("b->{last}->{inner}, b->{last}")
      expect sketch.roles.map(role => role.name) == ["b", last, inner]
      expect sketch.parse_order("{inner},b,{last}") is some([2, 0, 1])
    }
  }
}

test "a Hangul filler is refused anywhere in a name, but not in a comment" {
  filler = each("\u{115f}", "\u{1160}", "\u{3164}", "\u{ffa0}")
  (before, after) = (each("", "b", "e\u{301}", "\u{1100}"), each("", "c", "\u{1161}"))
  expect refusal("a -> {before}{filler}{after}")
    == "1:{6 + before.char_count()} a role's name can't have an invisible letter"
  expect refusal("a -> b # {filler}") == "accepted"
}

// The spellings in each row are canonically equivalent, and no others are.
const spellings: List<List<Text>> = [
  ["e"],
  ["\u{e9}", "e\u{301}", "e\u{341}"],
  ["\u{c9}", "E\u{301}"],
  // The order of two marks matters only if they're on the same side of their letter.
  ["\u{1ec7}", "e\u{323}\u{302}", "e\u{302}\u{323}", "\u{ea}\u{323}", "\u{1eb9}\u{302}"],
  ["\u{1ebf}", "e\u{302}\u{301}"],
  ["\u{e9}\u{302}", "e\u{301}\u{302}"],
  // Hindi, Thai and Korean.
  ["\u{95b}", "\u{91c}\u{93c}"],
  ["\u{e1c}\u{e39}\u{e49}", "\u{e1c}\u{e49}\u{e39}"],
  ["\u{acf0}", "\u{ace0}\u{11b7}", "\u{1100}\u{1169}\u{11b7}"],
  // The sign for angstroms is the letter, but a ligature is only like its two letters.
  ["\u{c5}", "\u{212b}", "A\u{30a}"],
  ["\u{fb01}"],
  ["fi"],
]

test "two spellings are refused if they're equivalent, and are otherwise two roles" {
  all = spellings.flat_map(row => row)
  for first in all {
    for second in all {
      text = "x{first} -> a\na -> x{second}"
      if first == second {
        expect Sketch.parse(text).roles.map(role => role.name) == ["x{first}", "a"]
      } else if spellings.any(row => row.has(first) and row.has(second)) {
        expect refusal(text) == "2:6 this name was typed with other characters earlier"
      } else {
        expect Sketch.parse(text).roles.map(role => role.name) == ["x{first}", "a", "x{second}"]
      }
    }
  }
}
