# Reviews
These are as they were written. The slow pins, the slow census and loop of four, and the unseen ends of
names have since been mended. README.md gives the limits that remain.

## 2027-01-07, after `--pin`
No wrong count, wrong list or panic turned up. There's one bug, of time.

Tried:
- About 11,700 random jobs against a separate brute force, for `count` and `list`: up to 6 roles, with
  symmetries, unconnected pieces, crossed arrows, `--induced`, pins and orders, in both indexes.
- 150 webs of up to 150,000 lines against the links that they were made from, as files and through a
  pipe, with mixed spacing and line endings, and names of up to 90,000 bytes.
- Odd and malformed pins, an empty web, a web given twice, one behind a link, one cut short or replaced
  during the load, a full disk, and piping `list` into `count`.
- The times of about 3,900 random pinned counts in webs of 5 million links, on four cores.

### Bug: a pin can turn a count of a second or less into many minutes
The counts that finished are right. But the planner's order takes minutes where another takes a second or
less, and where the same sketch with no pin is quick too. A pin only takes occurrences away, and a user has
no reason to expect that, or to try `--order`. These are small sketches, in README.md's own web:

    tmp/main generate --species 1000000 --links 5000000 > tmp/huge.txt
    tmp/main count tmp/huge.txt 'a -> b, c -> d -> e -> c' --pin a=s0

| Run | Count | Time |
|-|-:|-:|
| As above, where the planner chooses `a,b,d,c,e` | 31314 | **675 s** |
| With `--order a,c,d,e,b` | 31314 | 0.2 s |
| With no pin | 9999901 | 0.2 s |

It doesn't take a hub: with `--pin a=s1000` it's 5 s. And `'a -> b, c -> d' --pin a=s0` takes 133 s, but
0.2 s with `--order a,c,d,b`.

It happens to connected sketches too. Add a food with 100,000 eaters, and a predator with 100,000 prey:

    (cat tmp/huge.txt; seq 0 10 999999 | sed 's/.*/detritus -> s&/'
     seq 5 10 999999 | sed 's/.*/s& -> human/') > tmp/hubs.txt
    tmp/main count tmp/hubs.txt 'x <- a -> y, x <- b -> y, a -> e' --pin a=detritus

| Run | Count | Time |
|-|-:|-:|
| As above, where the planner chooses `a,e,b,x,y` | | **stopped after 400 s** |
| With `--order a,b,x,y,e` | 266144379458 | 1.0 s |
| With no pin | 310585258888 | 1.3 s |

Without the `human` lines, the pinned count takes 0.7 s. In tmp/huge.txt, the worst connected sketches that
were run to the end took 13 to 25 s. For one, `--pin f=s0 --pin e=s999999` takes 25 s to find 0 of
`a -> c, a -> e, b -> a, c -> d, c -> e, d -> b, f -> d, f -> g, g -> b`. That takes 0.2 s with
`--order b,f,d,g,a,c,e`, or with no pins.

### For the owner to decide
Each of these looks deliberate, and each gives a count that's too low, with no warning.
- **Names that look the same can be two species.** `krill -> cod` and `cod -> seal` have no chain
  `a -> b -> c` if the first `cod` ends with a zero-width joiner or non-joiner, a variation selector, a tag
  character or U+034F. Some scripts need those, but NOTES.md says that a name that ends with something that
  can't be seen is refused, so either the note or the program should change. It's the same with `ä` spelled in
  two ways, or a no-break space inside one `Arctic cod`, which NOTES.md allows. A pin then finds just one of
  the two species, and can give the 0 that a misspelling mustn't. Should such a pair be refused?
- **A weight or a second predator becomes part of a name,** as README.md says. `krill -> cod 0.5` and
  `cod -> seal 0.1` have no chain, and nor would any web with such weights. Should it warn?
- **A web that was cut short before the run is counted as it is.** A last line of `krill -> se`, with no
  line break, makes a species `se`. Should a missing last line break get a warning?

## 2027-01-07, a second look, mostly without pins
No wrong count, wrong list or panic turned up. There are three bugs, all of time, and each takes just one
hub that has both many prey and many predators. The code is the same as in the review above.

Tried:
- The times of a census, and of each pattern of 3 or 4 roles with one-way arrows and at least two at
  each role, plain and induced. That was in six webs of 3 to 6 million links, on four cores: README.md's,
  three with hubs added to it, and two whose degrees follow a power law.
- About 67,000 sketches, most of them damaged, against a separate parser and brute force.
- About 400 censuses against a separate one, in webs of 5 to 9,000 species around the sizes where the index
  or its blocks change. With each, a list had to be the same on two choices of 1 to 256 threads.
- About 2,400 runs of `explain` on sketches of up to 45 roles, also in empty and complete webs and those
  with only cannibals. Counts of chains of up to 1,000 roles.
- Standard input that's closed, partly read or non-blocking, odd options and `STET_CORES`, the limits of
  `generate`, text in other formats, and 3 million names that differ only in a few digits.

The bugs use README.md's web with detritus added, which 100,000 species eat. In tmp/some.txt 100,000
others feed it, and in tmp/all.txt every species does, as all of them die. Both webs are still sparse.

    tmp/main generate --species 1000000 --links 5000000 > tmp/huge.txt
    seq 0 10 999999 | sed 's/.*/detritus -> s&/' > tmp/eaters.txt
    seq 5 10 999999 | sed 's/.*/s& -> detritus/' > tmp/feeders.txt
    cat tmp/huge.txt tmp/eaters.txt tmp/feeders.txt > tmp/some.txt
    (cat tmp/huge.txt tmp/eaters.txt; seq 0 999999 | sed 's/.*/s& -> detritus/') > tmp/all.txt

### Bug 1: a loop of four takes five minutes in the planner's order, and under a second in another
    tmp/main count tmp/all.txt 'a -> b -> c -> d -> a'

| Web | Count | In the planner's order | With `--order a,d,b,c` |
|-|-:|-:|-:|
| tmp/all.txt | 1703331 | **293 s** (`a,b,c,d`) | 0.7 s |
| tmp/some.txt | 170671 | 15 s (`b,a,d,c`) | 0.3 s |

It should take seconds, as SPEC.md asks of tight patterns in a sparse web of a few million links. This one
has few matches, and takes 0.2 s without the detritus. It has no pin, so it isn't the bug above.

### Bug 2: a census, or `--induced` on three roles, takes many minutes
    tmp/main census tmp/all.txt

| Run | Count | Time |
|-|-:|-:|
| `census tmp/all.txt` | | **stopped after 900 s** |
| `count tmp/all.txt 'a -> b <- c' --induced` | | **stopped after 240 s** |
| The same without `--induced` | 500053848172 | 0.2 s |
| `census tmp/some.txt` | | 75 s |
| `count tmp/some.txt 'a -> b -> c' --induced` | 10015698597 | 38 s |
| The same without `--induced` | 10016625212 | 0.2 s |

Seconds would do. tmp/some.txt has only 4% more links than tmp/huge.txt, whose census takes 3 s. And with
its lines in another order, as `cat tmp/eaters.txt tmp/feeders.txt tmp/huge.txt`, the same census takes
3.6 s. A census has no `--order` to try, and prints nothing until it ends. In tmp/all.txt, the induced counts
of the three patterns `a <-> b -> c`, `a <-> b <- c` and `a <-> b <-> c` were each stopped after 15 s too.

### Bug 3: a chain of four with a shortcut takes minutes
    tmp/main count tmp/all.txt 'a -> b -> c -> d, a -> d'

That takes **395 s** to count 80647596. It takes 45 s to count 7035623 in tmp/some.txt, and 0.4 s in
tmp/huge.txt. In both webs with detritus, each of the 24 orders was stopped after 4 s. It should take
seconds, if this is one of SPEC.md's "similarly tight patterns". It has as many roles and arrows as the two
loops of four in README.md's table, but no quicker way was seen, so it's the least certain of the three.

### For the owner to decide
- **`--induced` can make a count of four roles 500 times slower.** Add two foods that share 100,000 eaters,
  by `(cat tmp/huge.txt tmp/eaters.txt; seq 0 5 999999 | sed 's/.*/algae -> s&/')`. Then
  `x <- a -> y, x <- b -> y` takes 0.6 s, but 328 s with `--induced`. It has 5 billion matches, so it may
  be one of the loose patterns that SPEC.md allows to be slow. Should README.md warn of it?
- **The slow search for symmetries begins at 20 roles,** where NOTES.md accepts it for over 20. Take
  `a <-> b, c <-> d, w -> x -> y -> z -> w, a <- g -> b, c <- g -> d, w <- h -> x, y <- h -> z`, and put
  `g -> t0 <- h` to `g -> t9 <- h` before it. That takes 127 s in a web of four links, and 11 s with one `t`
  fewer. Nobody is likely to draw it, so the note's number could just be lowered.
- **Some lines that aren't meant as links are counted as links,** with no warning: a header such as
  `prey -> predator`, a link that's commented out as `// krill -> cod`, and a crossed arrow that's mistyped
  as `krill -/-> cod`, which makes a species `krill -/`. README.md's rules allow all three. Should any be
  refused?
