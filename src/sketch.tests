import ./helpers { line_endings }

test "an arrow goes from the prey to its predator" {
  expect Sketch.parse("fish -> seal").roles
    == [Role { name: "fish", predators: [1] }, Role { name: "seal", prey: [0] }]
}

test "there are many ways to draw one pattern" {
  drawing = each(
    "a->b->c",
    "a -> b; c <- b;",
    "# a chain, with a -> c left out\r\n\ta -> b  # first\r\n\r\nb -> c\r\n",
    "a -> b, b -> c, a -> b",
    "a -> b  # first\rb -> c",
  )

  expect Sketch.parse(drawing).roles == Sketch.parse("a -> b, b -> c").roles
}

expect Sketch.parse("a <-> b").roles == Sketch.parse("a -> b -> a").roles
expect Sketch.parse("räv_2 -> räv_2").roles == [Role { name: "räv_2", is_cannibal: true }]

fn refusal(text: Str) -> Text {
  _ = Sketch.parse(text) catch e { return "{e.line}:{e.column} {e.message}" }
  "accepted"
}

test "a mistake is refused, with its place" {
  expect refusal("") == "1:1 expected a pattern, such as a -> b"
  expect refusal("# a -> b") == "1:9 expected a pattern, such as a -> b"
  expect refusal("a -> b, c") == "1:10 expected an arrow: ->, <- or <->"
  expect refusal("a -> b\nb ->\nc") == "2:5 expected a role's name"
  expect refusal("a -> top predator") == "1:10 expected an arrow: ->, <- or <->"
  expect refusal("a --> b") == "1:3 expected an arrow: ->, <- or <->"
  expect refusal("a→b -> c") == "1:2 expected an arrow: ->, <- or <->"
  expect refusal("-> b") == "1:1 expected a role's name"
}

test "a damaged sketch is refused, or else every role has an arrow" (position: u8, byte: u8) {
  var bytes = copy "a -> b <- c; c <-> d # note\nd -> d, a -> d".bytes
  bytes[Int(position) % bytes.size] = byte
  sketch = Sketch.parse(bytes.utf8_lossy()) catch _ { return }
  expect sketch.roles.all(role => role.is_cannibal or role.prey.size + role.predators.size > 0)
}

test "however its lines end, a sketch is refused or else has all of its arrows" {
  (before, after) =
    (line_endings[each(0..line_endings.size)], line_endings[each(0..line_endings.size)])
  middle = each("", "#", " # note ", "a -> b", "a -> b # note")
  sketch = Sketch.parse("a -> b{before}{middle}{after}b -> c{after}") catch _ {
    expect not (before.ends_with("\n") and after.ends_with("\n"))
    return
  }

  expect sketch.roles == Sketch.parse("a -> b -> c").roles
}
