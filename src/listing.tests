import ./generate
import ./plain_search
import ./sketch { Sketch }
import ./web_file { Loader }

locked port Written = Page { add, text }

type Page { bytes: List<u8> = [] }

fn Page.add(edit self, more: [u8]) { @bytes.extend(more) }

fn Page.text(self) -> Text { @bytes.utf8_lossy() }

test "the lines are the plain search's, whether a part waits or is written as it goes"
    with Written = Page {} {
  // Some names are long, and the hub's pairs are more than one write's worth.
  text = generate.links(30, 120, 1)
      .map(link => "s{"x".repeat(2 * link.prey)} -> s{"x".repeat(2 * link.predator)}\n")
      .join("")
    + List.filled_by(220, at => "hub -> {at}\n").join("")
  var loader = Loader.new()
  loader.add([loader.scan_of(text)])
  loaded = loader.finish(keeps_names: true)

  sketch = Sketch.parse("a <- food -> b")
  expected = plain_search.matches(loaded.web, sketch, [1, 0, 2]).map(bound => {
    [1, 0, 2].map(depth => loaded.names.name(bound[depth]).utf8_lossy()).join("\t") + "\n"
  })

  write_lines(
    loaded,
    Plan.new(sketch, [1, 0, 2]),
    each(0, 30, 1_000_000),
    bytes => Written.add(bytes),
  )
  expect Written.text() == expected.join("")
}
