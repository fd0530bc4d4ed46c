import ./generate
import ./plain_search
import ./sketch { Sketch }
import ./web_file { Loader }

locked port Written = Page { add, text, largest_batch }

// `largest` is the size of the largest write that had more than one line.
type Page { bytes: List<u8> = [], largest: Int = 0 }

fn Page.add(edit self, more: [u8]) {
  @bytes.extend(more)
  if more.find_or_end('\n') + 1 < more.size { @largest = max(@largest, more.size) }
}

fn Page.largest_batch(self) -> Int { @largest }

fn Page.text(self) -> Text { @bytes.utf8_lossy() }

test "the lines are the plain search's, whether a part waits or is written as it goes"
    with Written = Page {} {
  // Some names are long, and the hub's pairs are more than one write's worth.
  text = generate.links(30, 120, 1)
      .map(link => "s{"x".repeat(2 * link.prey)} -> s{"x".repeat(2 * link.predator)}\n")
      .join("")
    + List.filled_by(220, at => "hub -> {at}\n").join("")
  var loader = Loader.new()
  loader.add([loader.scan_of(text)])
  loaded = loader.finish(keeps_names: true)

  sketch = Sketch.parse("a <- food -> b")
  expected = plain_search.matches(loaded.web, sketch, [1, 0, 2]).map(bound => {
    [1, 0, 2].map(depth => loaded.names.name(bound[depth]).utf8_lossy()).join("\t") + "\n"
  })

  write_lines(
    loaded,
    Plan.new(sketch, [1, 0, 2]),
    each(0, 30, 1_000_000),
    bytes => Written.add(bytes),
  )
  expect Written.text() == expected.join("")
}

type NameSize = Int where 0 <= it <= 2000

test "however long the names are, only so many bytes of lines are made at once" (
  sizes: [NameSize; 8],
  most_waiting: u8,
) with Written = Page {} {
  species = List.filled_by(8, at => "{at}{"n".repeat(sizes[at])}")
  var loader = Loader.new(), expected = ""
  loader.add([loader.scan_of(species[1..].map(name => "{species[0]} -> {name}\n").join(""))])
  for a in 1..8 {
    for b in a + 1..8 { expected.add("{species[a]}\t{species[0]}\t{species[b]}\n") }
  }

  plan = Plan.new(Sketch.parse("a <- food -> b"), [1, 0, 2])
  write_lines(loader.finish(keeps_names: true), plan, most_waiting, bytes => Written.add(bytes))
  expect Written.text() == expected
  expect Written.largest_batch() <= 16 * Int(most_waiting)
}
