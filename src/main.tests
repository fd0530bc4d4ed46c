// These tests run the real main on a simulated machine.
import server/scenarios { CommandResult, run_command, start_command, write_file }

const sea = """
  krill -> Arctic cod
  krill -> seal
  krill -> whale
  Arctic cod -> seal
  Arctic cod -> Arctic cod
  seal -> orca
  """

const arctic = """
  algae -> krill
  algae -> copepod
  copepod -> krill
  krill -> Arctic cod
  copepod -> Arctic cod
  krill -> seal
  Arctic cod -> seal
  Arctic cod -> Arctic cod
  Arctic cod -> tern
  seal -> orca
  """

fn with_tool(scene: fn()) {
  scenarios.run(main, autostart: false, files: [("sea", sea)], scene)
}

fn printed(text: Str) -> CommandResult { CommandResult { stdout: text } }

fn refused(exit_code: u8, message: Str) -> CommandResult {
  CommandResult { exit_code, stderr: "motifs: {message}\n" }
}

// --- Counts and lists ---

test "two predators share a prey, while one also eats the other" with scenarios {
  with_tool(() => {
    expect run_command("count sea prey->small->big,prey->big") == printed("1\n")
    expect run_command("list sea prey->small->big,prey->big --order big,prey,small")
      == printed("prey\tsmall\tbig\nkrill\tArctic cod\tseal\n")
  })
}

test "a symmetric pattern counts once, and a cannibal doesn't fill two roles" with scenarios {
  with_tool(() => {
    expect run_command("count sea a<-prey->b") == printed("3\n")
    expect run_command("count sea a->b") == printed("5\n")
    expect run_command("list sea a->a") == printed("a\nArctic cod\n")
  })
}

test "a sketch may be in pieces, and comments, repeats and cannibals add no link" with scenarios {
  web = "\u{feff}# a sea\r\n\r\nkrill -> cod\r\nkrill -> seal\r\nkrill -> whale\r\n"
    + "cod -> seal\r\nseal -> orca\r\nkrill->cod\r\ncod -> cod"
  with_tool(() => {
    expect run_command(
      "count - 'a -> b; c -> d  # two links with no species in common'",
      input: web,
    ) == printed("3\n")
  })
}

// --- Absent links ---

test "an induced chain has no further link, but may have a cannibal" with scenarios {
  web = """
    krill -> cod
    krill -> seal
    cod -> seal
    cod -> cod
    seal -> orca
    orca -> shark
    shark -> orca
    """

  with_tool(() => {
    expect run_command("count - 'a -> b -> c' --induced", input: web) == printed("2\n")
    expect run_command("list - a->b->c --induced --order a,b,c", input: web)
      == printed("a\tb\tc\nkrill\tseal\torca\ncod\tseal\torca\n")
    expect run_command("explain sea a->b --induced --order a,b").stdout
      .contains("isn't eaten by a\n")
  })
}

test "a generated web has fewer induced chains than chains" with scenarios {
  with_tool(() => {
    web = run_command("generate --species 100 --links 1500").stdout
    expect run_command("count - a->b->c", input: web) == printed("17597\n")
    expect run_command("count - a->b->c --induced", input: web) == printed("8110\n")
  })
}

test "a listed match has no link that's crossed out" with scenarios {
  web = """
    krill -> cod
    krill -> seal
    cod -> seal
    cod -> orca
    cod -> squid
    squid -> squid
    cod -> louse
    louse -> krill
    louse -> seal
    """

  with_tool(() => {
    expect run_command("list - 'a -> b -> c </> a, c -/> c'", input: web)
      == printed("a\tb\tc\nkrill\tcod\torca\n")
  })
}

test "an occurrence counts once if any way to fill its roles obeys, and is listed that way"
    with scenarios {
  web = "krill -> cod\nkrill -> seal\ncod -> seal\n"
  larger = """
    krill -> cod
    krill -> seal
    krill -> squid
    krill -> tern
    cod -> seal
    cod -> squid
    squid -> cod
    """

  with_tool(() => {
    expect run_command("count - 'a <- food -> b, a -/> b'", input: larger) == printed("6\n")
    expect run_command("list - 'a <- food -> b </- a' --order b,food,a", input: web)
      == printed("a\tfood\tb\nseal\tkrill\tcod\n")
  })
}

// --- Pins ---

test "a pin keeps the occurrences that have its species in its role" with scenarios {
  with_tool(() => {
    expect run_command("count - 'a -> b -> c' --pin 'b=Arctic cod'", input: arctic)
      == printed("4\n")
    expect run_command(
      "count - 'a -> b -> c' --pin 'b=Arctic cod' --induced --order c,a,b",
      input: arctic,
    ) == printed("3\n")
    expect run_command(
      "list - 'a -> b -> c -> d, a -/> c' --pin ' d = orca ' --pin 'b=Arctic cod'",
      input: arctic,
    ) == printed("a\tb\tc\td\ncopepod\tArctic cod\tseal\torca\n")
    expect run_command("count sea 'a -> a' --pin 'a=Arctic cod'") == printed("1\n")
  })
}

test "a pinned species' name may have an =, a comma or blanks inside it" with scenarios {
  web = "algae -> larva L=3\nworm -> worm\nworm -> larva L=3\nalgae -> larva L\n"
  with_tool(() => {
    expect run_command(
      "list - 'prey -> hunter, prey -/> prey' --pin 'hunter=larva L=3'",
      input: web,
    ) == printed("prey\thunter\nalgae\tlarva L=3\n")
    expect run_command("list - a->ü --pin='ü=\tGadus  L., 1758'", input: "x -> Gadus  L., 1758")
      == printed("a\tü\nx\tGadus  L., 1758\n")
  })
}

test "either of two exchangeable roles may be pinned, and the list has the species there"
    with scenarios {
  with_tool(() => {
    expect run_command("list sea a<-food->b --pin a=seal")
      == printed("a\tfood\tb\nseal\tkrill\tArctic cod\nseal\tkrill\twhale\n")
    expect run_command("list sea a<-food->b --pin b=seal")
      == printed("a\tfood\tb\nArctic cod\tkrill\tseal\nwhale\tkrill\tseal\n")

    // The seal eats the cod, so that pair only obeys the crossed arrow with the seal as a.
    expect run_command("count sea a<-food->b,a-/>b --pin a=seal") == printed("2\n")
    expect run_command("count sea a<-food->b,a-/>b --pin b=seal") == printed("1\n")
  })
}

test "a pinned role keeps its column when a crossed arrow rules out the other way" with scenarios {
  web = "krill -> cod\nkrill -> seal\nkrill -> whale\ncod -> seal\nseal -> orca\n"
  with_tool(() => {
    expect run_command("list - 'a <- food -> b, a -/> b' --pin b=seal", input: web)
      == printed("a\tfood\tb\nwhale\tkrill\tseal\n")
    expect run_command("count - 'a <- food -> b' --pin a=seal --pin b=seal", input: web)
      == printed("0\n")
  })
}

test "a species that never fills its role gives no occurrence" with scenarios {
  with_tool(() => {
    expect run_command("count - 'a -> b -> c' --pin b=orca", input: arctic) == printed("0\n")
    expect run_command("list - 'a -> b -> c' --pin b=orca", input: arctic) == printed("a\tb\tc\n")
    expect run_command("count sea a->a --pin a=seal") == printed("0\n")
    expect run_command("count sea a<-food->b --pin a=seal --pin b=seal") == printed("0\n")
    expect run_command("count - a->b --pin a=worm", input: "worm -> worm") == printed("0\n")
  })
}

// --- The census, and webs with detritus ---

test "a census has the induced count of each connected pattern of three species" with scenarios {
  web = """
    algae -> krill
    algae -> copepod
    copepod -> krill
    krill -> cod
    krill -> squid
    krill -> seal
    copepod -> cod
    cod -> cod
    cod -> squid
    squid -> cod
    cod -> seal
    squid -> seal
    seal -> orca
    seal -> shark
    shark -> orca
    orca -> shark
    squid -> shark
    shark -> squid
    """

  expected = """
    12\ta -> b -> c
    4\ta -> b -> c, a -> c
    0\ta -> b -> c -> a
    0\ta <- b -> c
    0\ta -> b <- c
    0\ta <-> b -> c
    2\ta <-> b <- c
    2\ta <-> b <-> c
    1\ta <-> b, a -> c <- b
    2\ta <-> b, a <- c -> b
    1\ta <-> b, a -> c -> b
    0\ta <-> b <-> c, a -> c
    0\ta <-> b <-> c <-> a
    """

  with_tool(() => {
    expect run_command("census -", input: web) == printed("{expected}\n")
    var zeros = ""
    for line in expected.lines() {
      (count, some(text)) = line.cut('\t') else panic("each line has a tab")
      expect run_command("count - '{text}' --induced", input: web) == printed("{count}\n")
      zeros.add("0\t{text}\n")
    }

    expect run_command("census -", input: "") == printed(zeros)
  })
}

test "a small web with detritus has its census, its loops and a pinned count" with scenarios {
  web = """
    algae -> worm
    algae -> crab
    worm -> crab
    worm -> cod
    crab -> cod
    cod -> seal
    cod -> tern
    crab -> tern
    detritus -> worm
    detritus -> crab
    algae -> detritus
    worm -> detritus
    crab -> detritus
    cod -> detritus
    seal -> detritus
    tern -> detritus
    """

  with_tool(() => {
    counts = run_command("census -", input: web).stdout.lines().map(line => line.cut('\t').0)
    expect counts.join(" ") == "7 5 0 1 4 0 3 0 0 2 3 1 0"
    expect run_command("count - a->b->c->d->a", input: web) == printed("6\n")
    expect run_command("count - x<-a->y,x<-b->y,a->e --pin a=crab", input: web) == printed("1\n")
  })
}

test "a ring with detritus has its loops of four and its induced pairs of foods" with scenarios {
  // Every species of the ring feeds the detritus, and every other one eats it.
  var web = ""
  for at in 0..400 {
    web.add("s{at} -> s{(at + 1) % 400}\ns{at} -> detritus\n")
    if at % 2 == 0 { web.add("detritus -> s{at}\n") }
  }

  with_tool(() => {
    write_file("ring.txt", web)
    expect run_command("count ring.txt 'a -> b -> c -> d -> a'") == printed("200\n")
    expect run_command("count ring.txt 'a -> b <- c' --induced") == printed("19900\n")
  })
}

// --- Input and output ---

test "a web may come from standard input, and may be empty" with scenarios {
  with_tool(() => {
    expect run_command("count - a<->b", input: "\u{feff}x -> y\r\ny -> x") == printed("1\n")
    expect run_command("count - a->b", input: "") == printed("0\n")
    expect run_command("list - a->b", input: "") == printed("a\tb\n")
  })
}

test "a reader that goes away ends the tool with 141" with scenarios {
  with_tool(() => {
    process = start_command("list sea a->b")
    process.close_output()
    expect process.wait_for_exit(1m) == 141
  })
}

test "a name may have a non-joiner inside it, and end with an accent" with scenarios {
  dogfish = "\u{633}\u{6af}\u{200c}\u{645}\u{627}\u{647}\u{6cc}"
  with_tool(() => {
    expect run_command("list - a->b->c", input: "krill -> {dogfish}\n{dogfish} -> cafe\u{301}\n")
      == printed("a\tb\tc\nkrill\t{dogfish}\tcafe\u{301}\n")
  })
}

test "a name may have commas, semicolons and numbers inside it" with scenarios {
  (worm, cod, seal) = ("Nematode sp. 2", "Gadus morhua L., 1758", "Phocidae;Pusa")
  web = "{worm} -> {cod}\n{worm} -> {seal}\n{cod} -> {seal}\n"
  with_tool(() => {
    expect run_command("list - a->b->c,a->c", input: web)
      == printed("a\tb\tc\n{worm}\t{cod}\t{seal}\n")
    expect run_command("list - a->b", input: "krill -> cod, seal\nkrill -> cod 0.5\n")
      == printed("a\tb\nkrill\tcod, seal\nkrill\tcod 0.5\n")
  })
}

test "roles may be named in Hindi or Thai" with scenarios {
  web = "krill -> cod\nkrill -> seal\ncod -> seal\n"
  with_tool(() => {
    expect run_command("list - 'शिकार -> शिकारी -> ผู้ล่า' --order ผู้ล่า,शिकारी,शिकार", input: web)
      == printed("शिकार\tशिकारी\tผู้ล่า\nkrill\tcod\tseal\n")
  })
}

// --- Refusals ---

test "bad input is refused, and nothing is printed" with scenarios {
  with_tool(() => {
    expect run_command("count sea a->")
      == refused(1, "sketch, line 1, column 4: expected a role's name")
    expect run_command("list - a->b", input: "x -> y\nx y\n")
      == refused(1, "web, line 2: expected a link, such as grass -> rabbit")
    expect run_command("count x a->b") == refused(2, "\"x\": no such file or folder")
    expect run_command("count sea").exit_code == 2
  })
}

test "an order that doesn't name each role once is refused" with scenarios {
  with_tool(() => {
    for order in ["a", "a,a", "a,c", "a,b,a", "a,b,"] {
      expect run_command("count sea a->b --order {order}")
        == refused(1, "--order has to name each role once, as in a,b")
    }

    expect run_command("count sea 'a -> b -> c' --order c,a")
      == refused(1, "--order has to name each role once, as in a,b,c")
    expect run_command("count sea शिकार->ผู้ล่า --order शिकार")
      == refused(1, "--order has to name each role once, as in शिकार,ผู้ล่า")
  })
}

test "a comment doesn't hide the lines after a carriage return" with scenarios {
  with_tool(() => {
    expect run_command("count - a->b->c", input: "# sea\rkrill -> cod\rcod -> seal\r")
      == refused(1, "web, line 1: a line has to end with LF or CR LF")
  })
}

test "a character that can't be seen doesn't make a second cod" with scenarios {
  // Two files with byte-order marks were joined, or a name was pasted with a no-break space.
  web = each("\u{feff}krill -> cod\n\u{feff}cod -> seal\n", "krill -> cod\ncod\u{a0} -> seal\n")
  with_tool(() => {
    expect run_command("count - a->b->c", input: web) == refused(
      1,
      "web, line 2: a name begins or ends with an invisible character, like a no-break space",
    )
  })
}

test "a joiner or a variation selector at the end of a name is refused" with scenarios {
  message = "a name begins or ends with an invisible character, like a no-break space"
  with_tool(() => {
    web = "algae -> krill\nkrill -> cod\u{200d}\ncod -> seal\n"
    expect run_command("count - a->b->c", input: web) == refused(1, "web, line 2: {message}")
    expect run_command("census -", input: "# a wood\nnut -> 🐿\n🐿\u{fe0f} -> owl\n")
      == refused(1, "web, line 3: {message}")
  })
}

test "a stray comma or semicolon doesn't make a second cod" with scenarios {
  message = "a name can't begin or end with a comma or a semicolon"
  with_tool(() => {
    web = "krill -> cod;\nkrill -> seal;\ncod -> seal;\n"
    expect run_command("count - a->b->c,a->c", input: web) == refused(1, "web, line 1: {message}")

    write_file("stray", "# krill, cod, seal;\nkrill -> cod\n , krill -> seal\ncod -> seal, \n")
    expect run_command("list stray a->b->c,a->c") == refused(1, "web, line 3: {message}")
  })
}

test "a name that only looks like another doesn't make a second role" with scenarios {
  with_tool(() => {
    expect run_command("count sea 'proie -> pr\u{e9}dateur\npre\u{301}dateur -> sommet'")
      == refused(1, "sketch, line 2, column 1: this name was typed with other characters earlier")
    expect run_command("count sea 'a -> b\nb\u{fe0f} -> c'")
      == refused(1, "sketch, line 2, column 2: a role's name can't have an invisible mark")
    expect run_command("count - 'a -> b\nb\u{3164} -> c'", input: "krill -> cod\ncod -> seal\n")
      == refused(1, "sketch, line 2, column 2: a role's name can't have an invisible letter")
  })
}

test "a crossed arrow can't contradict a plain one, stand alone or be in a web" with scenarios {
  web = "krill -> cod\ncod -> seal\n"
  with_tool(() => {
    expect run_command("count - 'a <-> b\nb -> c\nb -/> a'", input: web)
      == refused(1, "sketch, line 3, column 3: a link can't be both drawn and crossed out")
    expect run_command("count - 'a -> b\nb -/> c'", input: web)
      == refused(1, "sketch, line 2, column 7: this role needs an arrow that isn't crossed")
    for arrow in ["-/>", "</-", "</>"] {
      expect run_command("count - a->b", input: "{web}seal {arrow} krill\n")
        == refused(1, "web, line 3: expected a link, such as grass -> rabbit")
    }
  })
}

test "a bad pin is refused and quoted, and nothing is printed" with scenarios {
  malformed = "expected a role, an = and a species, as in hunter=cod"
  (pin, problem) = each(
    ("b", malformed[..]),
    ("", malformed[..]),
    (" =seal", malformed[..]),
    ("b= ", malformed[..]),
    ("hunter=seal", "the sketch has no such role"),
    ("B=seal", "the sketch has no such role"),
    ("b=arctic cod", "the web has no such species"),
    ("b=Arctic", "the web has no such species"),
    ("b=seal\u{a0}", "the web has no such species"),
    ("b==seal", "the web has no such species"),
  )

  with_tool(() => {
    for verb in ["count", "list", "explain"] {
      expect run_command("{verb} - 'a -> b -> c' --pin a=krill --pin '{pin}'", input: arctic)
        == refused(1, "--pin '{pin}': {problem}")
    }
  })
}

test "a role can't be pinned twice, and that's said before the web is read" with scenarios {
  with_tool(() => {
    expect run_command("count - 'a -> b -> c' --pin b=krill --pin b=seal", input: arctic)
      == refused(1, "--pin 'b=seal': that role is already pinned")
    expect run_command("count missing a->b --pin b=seal --pin ' b=seal'")
      == refused(1, "--pin ' b=seal': that role is already pinned")
  })
}

test "a census refuses a bad web as a count does" with scenarios {
  with_tool(() => {
    expect run_command("census -", input: "x -> y\nx y\n")
      == refused(1, "web, line 2: expected a link, such as grass -> rabbit")
    expect run_command("census x") == refused(2, "\"x\": no such file or folder")
    expect run_command("census missing.txt")
      == refused(2, "\"missing.txt\": no such file or folder")
    expect run_command("census").exit_code == 2
    expect run_command("census sea a->b").exit_code == 2
    expect run_command("census sea --pin a=seal").exit_code == 2
  })
}

// --- explain ---

test "explain shows the planner's order, or the one that's given" with scenarios {
  with_tool(() => {
    expect run_command("explain sea a->b->b").stdout.contains("order: b,a\n")
    expect run_command("explain sea a->b->b --order a,b").stdout.contains("order: a,b\n")
  })
}

test "explain names the index that count would join" with scenarios {
  (links, index) = each((1, "rows of bits"), (80, "lists"))
  web = List.filled_by(links, at => "p{at} -> h{at}\n").join("")
  expected = """
    species: {2 * links}
    links: {links}
    cannibals: 0
    order: a,b
    count joins: {index}

    1. a is among the species with predators
       has at least 1 predator
       estimated partial matches: {links}

    2. b is among the predators of a
       estimated matches: {links}

    """

  with_tool(() => {
    expect run_command("explain - a->b --order a,b", input: web) == printed(expected)
  })
}

test "explain names each pinned species at its role's step" with scenarios {
  expected = """
    species: 5
    links: 6
    cannibals: 1
    order: a,b,c
    count joins: rows of bits

    1. a is pinned to Arctic cod
       has at least 1 predator
       estimated partial matches: 1

    2. b is among the predators of a
       has at least 1 predator
       estimated partial matches: 1

    3. c is pinned to orca, and is among the predators of b
       is not a
       estimated matches: 0

    """

  with_tool(() => {
    expect run_command("explain sea a->b->c --pin c=orca --pin 'a=Arctic cod' --order a,b,c")
      == printed(expected)
    expect run_command("explain sea a->b->c --pin c=orca").stdout
      .contains("\n1. c is pinned to orca\n")
  })
}

test "explain expects no match where no species can fill the first step" with scenarios {
  web = "krill -> cod\ncod -> seal\n"
  with_tool(() => {
    expect run_command("explain - a->a", input: web) == printed("""
      species: 3
      links: 2
      cannibals: 0
      order: a
      count joins: lists

      1. a is among the cannibals
         estimated matches: 0

      """)

    expect run_command("explain - a->b --pin a=seal --order a,b", input: web) == printed("""
      species: 3
      links: 2
      cannibals: 0
      order: a,b
      count joins: rows of bits

      1. a is pinned to seal
         has at least 1 predator
         estimated partial matches: 0

      2. b is among the predators of a
         estimated matches: 0

      """)
  })
}

test "explain expects matches until the step that no species can fill" with scenarios {
  expected = """
    species: 3
    links: 2
    cannibals: 0
    order: a,b,c
    count joins: rows of bits

    1. a is among the species with predators
       has at least 1 predator
       estimated partial matches: 2

    2. b is among the predators of a
       has at least 1 predator
       estimated partial matches: 1

    3. c is among the predators of b and the cannibals
       is not a
       estimated matches: 0

    """

  web = "krill -> cod\ncod -> seal\n"
  with_tool(() => {
    expect run_command("explain - 'a -> b -> c -> c' --order a,b,c", input: web)
      == printed(expected)
  })
}

// --- generate ---

test "a generated web can be counted" with scenarios {
  with_tool(() => {
    complete = run_command("generate --species 6 --links 36").stdout
    expect run_command("count - a->b->c->a", input: complete) == printed("40\n")
    expect run_command("generate --species 6 --links 37").exit_code == 2
    expect run_command("generate --species 0 --links 0").exit_code == 2
  })
}

test "a seed gives the web that it always has" with scenarios {
  web = """
    s1 -> s2
    s0 -> s7
    s2 -> s3
    s0 -> s5
    s2 -> s7
    s0 -> s3
    s1 -> s7
    s0 -> s0
    s3 -> s4
    s1 -> s5
    s5 -> s4
    s6 -> s0
    """

  with_tool(() => {
    expect run_command("generate --species 8 --links 12 --seed 7") == printed("{web}\n")
  })
}
