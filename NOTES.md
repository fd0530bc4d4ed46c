# Notes

## Open questions
- **May a match have more links than the sketch draws?** The spec doesn't say. Here it may, so a
  chain `a -> b -> c` is counted even where c also eats a. Much of the ecological literature counts
  *induced* motifs, which forbid that, and gets smaller numbers.
- **What is one occurrence?** Here it's one set of links. So the same three species can hold two
  occurrences of a pattern, if those use different links.
- **Which way does an arrow point?** Here it goes from the prey to its predator, as ecologists draw
  it. Webs and sketches use the same arrows, so someone who reads both the other way round gets the
  same counts.
- **How much may the search hold beside its iterators?** The spec says "little more". Here a thread
  also holds, for a step, a sieve of up to 256 KB, or about two bits for each species and 1,024
  candidates. Those only spare it empty joins. A tally for each species could count diamonds with no
  join at all, but that wouldn't be leapfrog triejoin.
- **Is it still a leapfrog in rows of bits?** A count in a dense web follows the same plan, one species
  at a time, but its iterators move together through rows of bits, and don't seek. Those rows are a
  second index, of up to about four times the size of the lists. Seeking in lists there too would take
  about 4 times as long for triangles in README.md's dense web, and 15 times for diamonds.
- **Should a name that looks like a slip be refused?** Here it may have commas, semicolons and
  numbers, as in `Gadus morhua L., 1758`. So `krill -> cod, seal`, `krill -> cod;` and
  `krill -> cod 0.5` each name one predator that isn't `cod`, with no warning. Likewise `ä` as one
  character isn't `a` with a combining mark.

## Rules that must always hold
1. My count is the one that trying every combination of species would give.
2. The order of the variables and the number of threads change how long I wait, never the count.
3. No species fills two roles in one match.
4. A symmetric pattern counts each occurrence once, and the list has just what was counted.
5. A web or a sketch that can't be understood is refused, with the place of the mistake. It's never
   counted as something else.
6. The search stores no partial matches, so its memory doesn't grow with the number that it finds. A
   list holds only a bounded number of bytes while its lines wait their turn, however long the names.
7. Triangles in a sparse web of a few million links take seconds.

## Other rules
- Names are compared byte for byte once the blanks around them are gone, so `Cod` isn't `cod`.
- A name that begins or ends with something else that can't be seen, such as a no-break space, is
  refused. So is a byte-order mark at the start of any line but the first.
- A link that's repeated in a web counts once, and so does an arrow that's repeated in a sketch.
- A link from a species to itself only matches an arrow from a role to itself.
- A sketch may be in unconnected pieces, but every role needs an arrow.
- A role's name can't have a combining mark, so most Hindi or Thai words are refused there.
- Finding the symmetries can take minutes or more for a sketch of over 20 roles, if it has many
  exchangeable roles, and also parts that look alike but differ. `explain` waits for that too.
- The order of the roles can change the order of a list's lines, and which of two exchangeable roles
  a species is shown in. The occurrences are the same. The number of threads changes neither.
- A web in a pipe is read in growing rounds, so a bad line far into it is refused only once its round
  has come, which is at most about 8 MB more.
- `explain` gives rough estimates, which tend to be low for tight patterns.
- `generate` makes exactly the number of links asked for, and a seed always gives the same web. A
  species that gets no link isn't in the file, so a sparse web has a few less than `--species`.
- A web can have at most 4,294,967,295 species, as they're numbered in 32 bits.
