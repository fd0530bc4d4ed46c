# Notes

## Open questions
- **May a match have more links than the sketch draws?** The spec doesn't say. Here it may, so a
  chain `a -> b -> c` is counted even where c also eats a. Much of the ecological literature counts
  *induced* motifs, which forbid that, and gets smaller numbers.
- **What is one occurrence?** Here it's one set of links. So the same three species can hold two
  occurrences of a pattern, if those use different links.
- **Which way does an arrow point?** Here it goes from the prey to its predator, as ecologists draw
  it. Webs and sketches use the same arrows, so someone who reads both the other way round gets the
  same counts.

## Rules that must always hold
1. My count is the one that trying every combination of species would give.
2. The order of the variables and the number of threads change how long I wait, never the count.
3. No species fills two roles in one match.
4. A symmetric pattern counts each occurrence once, and the list has just what was counted.
5. A web or a sketch that can't be understood is refused, with the place of the mistake. It's never
   counted as something else.
6. The search stores no partial matches, so its memory doesn't grow with the number that it finds.
7. Triangles in a sparse web of a few million links take seconds.
