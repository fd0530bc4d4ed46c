import random
import system { FakeDisk }
import ./plain_file { contents_of }

with Fs, Disk, FileInfo, FileControl = FakeDisk.new()

// Has a few rounds' worth of lines. Some are longer than a piece, and some are comments.
fn any_text(seed: Int) -> Text {
  var rng = random.new(seed), text = ""
  while text.size < 20 * smallest_piece {
    longest = if rng.chance(0.005) { 3 * smallest_piece } else { 200 }
    text.add(if rng.chance(0.1) { "# " } else { "" })
    text.add("{rng.below(50)} -> {"n".repeat(rng.below(longest))}{rng.below(9)}\n")
  }

  text
}

fn read_both_ways(text: Str) -> List<NamedWeb> {
  Fs.files["web"] = copy text.bytes
  var loader = Loader.new()
  read_stream(io.reader("web"), edit loader)
  [read_web("web", keeps_names: true), loader.finish(keeps_names: true)]
}

test "a file and a stream have the links that the plain way finds" (seed: u16) {
  text = any_text(seed) + each("", "last -> line")
  expected = plain_file.load(text)
  for loaded in read_both_ways(each("", "\u{feff}") + text) {
    expect contents_of(loaded) == expected
  }
}

test "a line may end just before a piece does, with it, or just after" {
  text = "a -> {"b".repeat(smallest_piece - each(4..=8))}\nc -> d\n\ne -> f"
  for loaded in read_both_ways(text) { expect contents_of(loaded) == plain_file.load(text) }
}

test "the first bad line is the one that's refused, wherever the pieces are cut" (seed: u16) {
  good = any_text(seed)
  Fs.files["web"] = concat([good, "no arrow\n", good, "no name ->\n"])
  number = good.count("\n") + 1
  expect read_web("web", keeps_names: false) fails web_file.BadLine(bad) and bad.number == number

  var loader = Loader.new()
  expect read_stream(io.reader("web"), edit loader) fails web_file.BadLine(streamed)
    and streamed.number == number
}
