# Reviews

## 2027-01-07, after `--pin`
No wrong count, wrong list or panic turned up. There's one bug, of time.

Tried:
- About 11,700 random jobs against a separate brute force, for `count` and `list`: up to 6 roles, with
  symmetries, unconnected pieces, crossed arrows, `--induced`, pins and orders, in both indexes.
- 150 webs of up to 150,000 lines against the links that they were made from, as files and through a
  pipe, with mixed spacing and line endings, and names of up to 90,000 bytes.
- Odd and malformed pins, an empty web, a web given twice, one behind a link, one cut short or replaced
  during the load, a full disk, and piping `list` into `count`.
- The times of about 3,900 random pinned counts in webs of 5 million links, on four cores.

### Bug: a pin can turn a count of a second or less into many minutes
The counts that finished are right. But the planner's order takes minutes where another takes a second or
less, and where the same sketch with no pin is quick too. A pin only takes occurrences away, and a user has
no reason to expect that, or to try `--order`. These are small sketches, in README.md's own web:

    tmp/main generate --species 1000000 --links 5000000 > tmp/huge.txt
    tmp/main count tmp/huge.txt 'a -> b, c -> d -> e -> c' --pin a=s0

| Run | Count | Time |
|-|-:|-:|
| As above, where the planner chooses `a,b,d,c,e` | 31314 | **675 s** |
| With `--order a,c,d,e,b` | 31314 | 0.2 s |
| With no pin | 9999901 | 0.2 s |

It doesn't take a hub: with `--pin a=s1000` it's 5 s. And `'a -> b, c -> d' --pin a=s0` takes 133 s, but
0.2 s with `--order a,c,d,b`.

It happens to connected sketches too. Add a food with 100,000 eaters, and a predator with 100,000 prey:

    (cat tmp/huge.txt; seq 0 10 999999 | sed 's/.*/detritus -> s&/'
     seq 5 10 999999 | sed 's/.*/s& -> human/') > tmp/hubs.txt
    tmp/main count tmp/hubs.txt 'x <- a -> y, x <- b -> y, a -> e' --pin a=detritus

| Run | Count | Time |
|-|-:|-:|
| As above, where the planner chooses `a,e,b,x,y` | | **stopped after 400 s** |
| With `--order a,b,x,y,e` | 266144379458 | 1.0 s |
| With no pin | 310585258888 | 1.3 s |

Without the `human` lines, the pinned count takes 0.7 s. In tmp/huge.txt, the worst connected sketches that
were run to the end took 13 to 25 s. For one, `--pin f=s0 --pin e=s999999` takes 25 s to find 0 of
`a -> c, a -> e, b -> a, c -> d, c -> e, d -> b, f -> d, f -> g, g -> b`. That takes 0.2 s with
`--order b,f,d,g,a,c,e`, or with no pins.

### For the owner to decide
Each of these looks deliberate, and each gives a count that's too low, with no warning.
- **Names that look the same can be two species.** `krill -> cod` and `cod -> seal` have no chain
  `a -> b -> c` if the first `cod` ends with a zero-width joiner or non-joiner, a variation selector, a tag
  character or U+034F. Some scripts need those, but NOTES.md says that a name that ends with something that
  can't be seen is refused, so either the note or the program should change. It's the same with `ä` spelled in
  two ways, or a no-break space inside one `Arctic cod`, which NOTES.md allows. A pin then finds just one of
  the two species, and can give the 0 that a misspelling mustn't. Should such a pair be refused?
- **A weight or a second predator becomes part of a name,** as README.md says. `krill -> cod 0.5` and
  `cod -> seal 0.1` have no chain, and nor would any web with such weights. Should it warn?
- **A web that was cut short before the run is counted as it is.** A last line of `krill -> se`, with no
  line break, makes a species `se`. Should a missing last line break get a warning?
