#!/bin/sh
# Runs the built program, $PROGRAM, on README.md's web of 5 million links, with huge hubs added.
set -eu
. "$(dirname "$0")/helpers.sh"

# Every species feeds the detritus, and one in ten eats it.
readme_web > huge
seq 0 10 999999 | sed 's/.*/detritus -> s&/' > eaters
seq 0 999999 | sed 's/.*/s& -> detritus/' | cat huge eaters - > all

(limit=120; motifs census all > census) || { echo "the census gave no answer"; exit 1; }
printf '%s\n' 14990757 4659827 2 271723315 405048738415 6 89999090119 4999898656 1 448579 461308 \
  51344 0 > expected
cut -f 1 census | diff expected -
expect_induced_counts all < census

# Of a loop's four rotations, a search keeps the one that begins with the species that's named first.
loop='a -> b -> c -> d -> a'
expect_count 1703331 all "$loop"
(head -n 1000000 huge; echo 'detritus -> s0'; cat all) > halfway
expect_count 1703331 halfway "$loop"
[ "$(motifs list halfway "$loop" | wc -l)" -eq 1703332 ]

# Here no species both feeds it and eats it. This order joins its two rows with a short one, for each
# of its prey, and takes little longer than the load unless it reads through the long ones.
(cat huge; seq 0 7 999999 | sed 's/.*/detritus -> s&/'; seq 3 7 999999 | sed 's/.*/s& -> detritus/') > apart
triangle='a <-> b, a -> c -> b'
(limit=20; expect_count "$(motifs count apart "$triangle" --order a,b,c)" apart "$triangle" --order b,c,a)

# A pinned hub's neighbors have to wait until last, or the rest is searched again for each of them.
seq 5 10 999999 | sed 's/.*/s& -> human/' | cat huge eaters - > hubs
expect_count 31314 huge 'a -> b, c -> d -> e -> c' --pin a=s0
expect_count 266144379458 hubs 'x <- a -> y, x <- b -> y, a -> e' --pin a=detritus

# Nor is the loop from f to b searched again for each prey of e.
loops='a -> c, a -> e, b -> a, c -> d, c -> e, d -> b, f -> d, f -> g, g -> b'
(limit=20; expect_count 0 huge "$loops" --pin f=s0 --pin e=s999999)
