// Looks the names up as one text, and then enrolls those that weren't found.
fn NameTable.number_all(edit self, group: [Text]) -> List<Int> {
  var text = List<u8>(), spans = List<(Int, Int)>()
  for name in group {
    spans.push((text.size, text.size + name.size))
    text.extend("{name} ")
  }

  @number_mentions(text, spans.map(((start, end)) => @mention(text, start, end)))
}

// Each hundred mentions are looked up as a text of their own, and all are enrolled together.
fn NameTable.number_mentions(edit self, text: [u8], mentions: [Mention]) -> List<Int> {
  var numbers = List<List<Species>>(), strangers = List<Strangers>()
  for at, group in mentions.chunks(100).list() {
    numbers.push([])
    strangers.push(Strangers.new())
    homed = group.map(it => Mention { ..it, home: scaled(hash_of(it.key), @buckets.size) })
    @look_up(text, homed, edit numbers[at], edit strangers[at])
  }

  known = @names.count()
  enrollment = @enroll(strangers)
  for at in 0..numbers.size {
    enrollment.fill_in(at, strangers[at], edit numbers[at])

    // A name that has a number is always found.
    expect strangers[at].by_shard.flatten().all(stranger => numbers[at][stranger.place] >= known)
  }

  numbers.flatten().map(species => Int(species))
}

fn expect_numbered_as_by_map(groups: [List<Text>]) {
  var table = NameTable.new(), model = Map<Text, Int>()
  for group in groups {
    expect table.number_all(group) == group.map(name => model.get_or_insert(name, model.size))
  }

  expect table.names.count() == model.size
  for name, number in model { expect table.names.name(number) == name.bytes }
}

// The names have from 1 to 73 bytes, differ in one place or two, and may end outside ASCII.
fn name_of(number: Int) -> Text {
  "x".repeat(number % 37) + "{number % 3}" + "x".repeat(number % 5 * 8) + "é".repeat(number % 2)
}

test "it numbers names as the built-in Map does" (groups: List<List<u8>>) {
  expect_numbered_as_by_map(groups.map(group => group.map(number => name_of(number))))
}

test "it does so while the table grows, with names that are new in several texts" {
  prefix = each("", "a long name ")
  expect_numbered_as_by_map(List.filled_by(8, round => {
    List.filled_by(3000, at => "{prefix}{at % 2000 * (round + 1)}")
  }))
}

test "names with the same hash stay apart, even past the last bucket" {
  // Their home is the last bucket, in a table of any size up to 512.
  key = List.filled_by(1000, at => hashed | (u64(at) << 32)).max_by(it => hash_of(it)) else hashed
  expect scaled(hash_of(key), 512) == 511

  // Each name begins with all of the shorter ones.
  text = "n".repeat(80)
  mentions = List.filled_by(40, at => Mention { key, start: 0, end: 9 + at })
  var table = NameTable.new()
  for count in [1, 7, 7, 20, 40, 40] {
    expect table.number_mentions(text, mentions[..count].reversed()).sorted()
      == List.filled_by(count, at => at)
  }

  for at, mention in mentions {
    expect table.names.name(table.number_mentions(text, [mention])[0]).size == 9 + at
  }
}
