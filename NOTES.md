# Notes

## Rules that must always hold
1. A count is the one that trying every combination of species would give. The order of the roles and
   the number of threads change how long it takes, never the count.
2. No species fills two roles in one match.
3. A symmetric pattern counts each occurrence once, and a list has just what was counted.
4. Crossing out a link, adding `--induced` or pinning a role only ever takes occurrences away. No listed
   match has a link that's crossed out, and each has every pinned species in its role's column.
5. Each count in a census is what `count --induced` gives for its sketch.
6. A web or a sketch that can't be understood is refused, with the place of the mistake, and so is a
   pin that can't be understood or whose species isn't in the web. None is ever counted as something
   else, or looks like a count of 0.
7. A species' name that begins or ends with a character that can't be seen is always refused, in any
   script and after an emoji too. That's a default-ignorable one, or a blank such as a no-break space.
8. The search stores no partial matches, so its memory doesn't grow with the number that it finds. A
   list holds only a bounded number of bytes while its lines wait their turn, however long the names.
9. Every join is a leapfrog, in the index that `explain` names. In rows of bits, the iterators seek and
   agree a block of species at a time, and README.md's dense counts are quicker that way than in lists.
10. Tight patterns in a sparse web of a few million links take seconds. In README.md's web of 5 million
    links, and in the planner's order, that includes:
    - Triangles.
    - A census, each of its counts alone, and the loop `a -> b -> c -> d -> a`, also with a hub like
      detritus, however the web's lines are ordered.
    - `a -> b, c -> d -> e -> c` with `s0` as `a`, as a pinned hub's loose neighbors don't multiply the
      search for the rest.
    - `a -> b -> c -> d -> e` with `s500000` as `c`, which takes little longer than the load.

## Other rules
### Webs
- Species' names are compared byte for byte once the blanks around them are gone. So `Cod` isn't
  `cod`, and `ä` as one character isn't `a` with a combining mark.
- A byte-order mark at the start of any line but the first is refused, as an invisible character. So
  is a name that ends with an accent on an invisible character.
- A link that's repeated in a web counts once, and so does an arrow that's repeated in a sketch.
- A link from a species to itself only matches an arrow from a role to itself.
- A web can have at most 4,294,967,295 species, as they're numbered in 32 bits.
- A web in a pipe is read in growing rounds, so a bad line far into it is refused only once its round
  has come, which is at most about 8 MB more.
- `generate` makes exactly the number of links asked for, and a seed always gives the same web. A
  species that gets no link isn't in the file, so a sparse web has a few less than `--species`.

### Sketches and options
- `a </- a` and `a </> a` mean the same as `a -/> a`.
- A role that has no plain arrow is only reported if the sketch has no other mistake. If there are
  several, it's the first that was mentioned.
- In a role's name, a mark that can't be seen is one that Unicode calls default-ignorable. Zero-width
  joiners and all four Hangul fillers are refused there too, and the digits are 0 to 9 alone.
- `--order` has to spell each role with the same characters as the sketch does. It may put a pinned
  role anywhere.
- A role that's pinned twice is refused even if both pins name the same species.
- The first pin with a mistake in its form or its role is reported before the web is read.

### Counts and lists
- The same species can hold two occurrences, if those use different links.
- A role's first mention sets its column in a list, even if that's at a crossed arrow.
- The order of the roles can change the order of a list's lines, and which of two exchangeable roles
  a species is shown in. The occurrences are the same. The number of threads changes neither.
- Beside its iterators, a thread may hold for each step a sieve of up to 256 KB, or about two bits for
  each species and 1,024 candidates, as those don't grow with the matches.

### `explain`
- It shows an absent link at the step that binds the later of its roles. If exchanging roles might
  move it to a link that's allowed, it's shown at the last step, which checks the whole match.
- Its estimates are rough, and tend to be low for tight patterns. They go by the plain arrows and the
  pins alone, and so does the planner's order.
- If no species can fill a role, it estimates 0 from that role's step on, even if it isn't the first.
  That goes by the role's pin, how many prey and predators it needs, and whether it has to be a cannibal
  or mustn't be one.
- For a sketch of one role, it says `count joins: lists` in any web, since that count only reads the
  list of cannibals.
