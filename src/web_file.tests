fn load(text: [u8]) -> NamedWeb {
  var loader = Loader.new()
  for line in text.split('\n') { loader.add_line(line) }
  loader.finish()
}

// Returns every link that was loaded, by name and in order.
fn links_in(text: [u8]) -> List<Text> {
  loaded = load(text)
  name = List.filled_by(loaded.names.count(), number => loaded.names.name(number).utf8_lossy())
  var links = loaded.web.cannibals.map(species => "{name[species]}>{name[species]}")
  for prey in loaded.web.species_with(:predators) {
    for predator in loaded.web.neighbors_of(prey, :predators) {
      links.push("{name[prey]}>{name[predator]}")
    }
  }

  links.sorted()
}

test "names may have spaces, and comments, blank lines and repeats are passed over" {
  expect links_in(
    "# Svalbard\r\n\r\n Arctic cod\t->  ringed seal \r\n # a -> b\r\nräv->räv\nräv -> räv"
  ) == ["Arctic cod>ringed seal", "räv>räv"]
}

expect links_in("").is_empty()
expect links_in("blue-green algae -> Cod\nblue-green algae -> cod").size == 2

test "a bad line is refused, with its number" {
  expect load("a -> b\n\n# c\na b") fails BadLine { number: 4, problem: :no_arrow }
  expect load("a <- b") fails BadLine { number: 1, problem: :no_arrow }
  expect load(each("a ->", "-> b")) fails BadLine { number: 1, problem: :no_name }
  expect load(each("a -> b -> c", "a <-> b", "a --> b", "a ->> b")) fails BadLine {
    number: 1,
    problem: :stray_arrow,
  }

  expect load(each("a -> b\t0.5", "a -> b\rc", "a\u{1b}[2J -> b", "a\u{0} -> b")) fails BadLine {
    number: 1,
    problem: :control,
  }

  expect load(each("a -> # b", "a -> b # note", "worm #1 -> b", "a -> worm #2")) fails BadLine {
    number: 1,
    problem: :stray_hash,
  }

  expect load([0xff, '-', '>', 'b']) fails BadLine { number: 1, problem: :not_utf8 }
}

type Number = Int where 0 <= it < 20

// These are of many lengths, and each begins with all of the shorter ones.
fn name_of(number: Number) -> Text { "n".repeat(number + 1) }

test "the links that are written are the links that are read" (pairs: List<(Number, Number)>) {
  text = pairs.map(((prey, predator)) => "{name_of(prey)} -> {name_of(predator)}\n").join("")
  expected = Set.of(pairs.map(((prey, predator)) => "{name_of(prey)}>{name_of(predator)}"))
  expect links_in(text) == expected.keys().sorted()
}

test "no link is lost between batches" {
  size = each(batch_size / 2 - 1, batch_size / 2, batch_size / 2 + 1, 3 * batch_size)
  links = List.filled_by(size, at => "{at}>{at + 1}")
  expect links_in(links.join("\n").replace(">", "->")) == links.sorted()
}

test "a damaged line is loaded or else refused by its number" (position: u8, byte: u8) {
  var bytes = copy "# note\nsea grass -> turtle".bytes
  bytes[Int(position) % bytes.size] = byte
  loaded = load(bytes) catch e {
    BadLine(bad) = e else panic("one line has few species")
    expect 1 <= bad.number <= 1 + bytes.count(each_byte => each_byte == '\n')
    return
  }

  expect loaded.web.link_count() <= 1
}
