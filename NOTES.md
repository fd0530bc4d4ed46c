# Notes

## Open questions
- The ticket on detritus asked README.md to say that `a -> b -> c -> d, a -> d` takes minutes in all.txt.
  What mended the loop of four brought that to about 7 s too, so README.md gives the limit with that
  time, and with webs and sketches that are still slow. Is that wording right?

## Rules that must always hold
1. My count is the one that trying every combination of species would give.
2. The order of the variables and the number of threads change how long I wait, never the count.
3. No species fills two roles in one match.
4. A symmetric pattern counts each occurrence once, and the list has just what was counted.
5. A web or a sketch that can't be understood is refused, with the place of the mistake. It's never
   counted as something else.
6. The search stores no partial matches, so its memory doesn't grow with the number that it finds. A
   list holds only a bounded number of bytes while its lines wait their turn, however long the names.
7. Triangles in a sparse web of a few million links take seconds.
8. The index that `explain` names is the one that `count` uses.
9. Every join is a leapfrog. In rows of bits, the iterators seek and agree a block of species at a time,
   and README.md's dense counts are quicker that way than in lists.
10. Crossing out a link, or adding `--induced`, only ever takes occurrences away, and no listed match
    has a link that's crossed out.
11. Each count in a census is what `count --induced` gives for its sketch. A census of README.md's web of
    5 million links takes seconds, and so does each of its counts alone. That holds with a hub like
    detritus too, however the web's lines are ordered.
12. A pin only ever takes occurrences away, and each listed line has the pinned species in that role's
    column.
13. A pin that can't be understood, or whose species isn't in the web, is refused. It never looks like a
    count of 0.
14. In the planner's order, the chains `a -> b -> c -> d -> e` with `s500000` as `c` take little longer
    than loading README.md's web of 5 million links.
15. A species' name that begins or ends with a character that can't be seen is always refused, in any
    script and after an emoji too. That's a default-ignorable one, or a blank such as a no-break space.
16. With a hub like detritus, the loop `a -> b -> c -> d -> a` takes seconds, however the web's lines are
    ordered.
17. A pinned hub's loose neighbors don't multiply the search for the rest. In README.md's web of 5 million
    links, `a -> b, c -> d -> e -> c` with `s0` as `a` takes seconds.

## Other rules
- A match may have more links than the sketch draws, unless they're crossed out. So a chain
  `a -> b -> c` is counted even where c also eats a, but not with `--induced`.
- An occurrence is the set of links that the plain arrows land on, so the same species can hold two, if
  those use different links. It counts once if any way to fill the roles with it obeys the crossed arrows
  and the pins, all at once. So in `a <- food -> b`, pinning `a` keeps just what pinning `b` does.
- Two roles may be pinned to one species. That gives 0, since no species fills two roles.
- A role that's pinned twice is refused even if both pins name the same species.
- The first pin with a mistake in its form or its role is reported before the web is read.
- The planner binds the pinned roles first, though their neighbors may come last. `--order` may put them
  anywhere.
- `a </- a` and `a </> a` mean the same as `a -/> a`.
- A role's first mention may be at a crossed arrow, and that still sets its column in a list.
- A role that has no plain arrow is only reported if the sketch has no other mistake. If there are
  several, it's the first that was mentioned.
- `explain` shows an absent link at the step that binds the later of its roles. If exchanging roles might
  move it to a link that's allowed, it's shown at the last step, which checks the whole match.
- An arrow goes from the prey to its predator, in webs and in sketches.
- Beside its iterators, a thread may hold for each step a sieve of up to 256 KB, or about two bits for
  each species and 1,024 candidates, as those don't grow with the matches.
- The index also lists the mutual partners of each hub, which is a species whose prey times its predators
  outnumber the web's links.
- A load needn't check that the index's two directions agree.
- Species' names are compared byte for byte once the blanks around them are gone. So `Cod` isn't
  `cod`, and `ä` as one character isn't `a` with a combining mark.
- A byte-order mark at the start of any line but the first is refused, as an invisible character. So
  is a name that ends with an accent on an invisible character.
- A link that's repeated in a web counts once, and so does an arrow that's repeated in a sketch.
- A link from a species to itself only matches an arrow from a role to itself.
- A sketch may be in unconnected pieces, but every role needs a plain arrow.
- In a role's name, a mark that can't be seen is one that Unicode calls default-ignorable. Zero-width
  joiners and the four Hangul fillers are refused there too, and the digits are 0 to 9 alone.
- `--order` and `--pin` have to spell each role with the same characters as the sketch does.
- Finding the symmetries may take minutes or more for a sketch of about 20 roles or more, if it has many
  exchangeable roles, and also parts that look alike but differ. `explain` waits for that too. The
  owner accepts this limit.
- The order of the roles can change the order of a list's lines, and which of two exchangeable roles
  a species is shown in. The occurrences are the same. The number of threads changes neither.
- A web in a pipe is read in growing rounds, so a bad line far into it is refused only once its round
  has come, which is at most about 8 MB more.
- `explain` gives rough estimates, which tend to be low for tight patterns. They go by the plain arrows
  and the pins alone, and so does the planner's order. Neither pins nor crossed arrows change the index.
- If no species can fill a role, `explain` estimates 0 from that role's step on, even if it isn't the first.
  That goes by the role's pin, how many prey and predators it needs, and whether it has to be a cannibal
  or mustn't be one.
- A web of more than 2,000 species that's only just dense is counted in lists, whatever the sketch.
- For a sketch of one role, `explain` says `count joins: lists` in any web, since that count only reads
  the list of cannibals.
- `generate` makes exactly the number of links asked for, and a seed always gives the same web. A
  species that gets no link isn't in the file, so a sparse web has a few less than `--species`.
- A web can have at most 4,294,967,295 species, as they're numbered in 32 bits.
