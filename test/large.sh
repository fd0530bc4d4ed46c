#!/bin/sh
# Runs the built program, $PROGRAM, on webs of millions of links, with real threads.
set -eu

# Each of these takes a few seconds, so a minute allows for a slow machine but not for a bad plan.
motifs() { timeout 60 "$PROGRAM" "$@"; }

expect_count() {
  expected=$1
  shift
  actual=$(motifs count "$@")
  [ "$actual" = "$expected" ] || { echo "count $*: expected $expected, but got $actual"; exit 1; }
}

triangle='a -> b -> c, a -> c'

# A million species stand in a ring, and each is eaten by the next three. So each is at the bottom
# of three triangles, whose short sides span 1 and 1, 1 and 2, or 2 and 1.
awk 'BEGIN {
  n = 1000000
  for (i = 0; i < n; i++) {
    prey = (i * 7919) % n
    for (k = 1; k <= 3; k++) printf "species %d -> species %d\n", prey, (prey + k) % n
  }
}' > ring
expect_count 3000000 ring "$triangle"

# One plant has 300,000 grazers, and each of those is eaten by the next. Joining two arrows at a
# time would meet 45 billion pairs of grazers.
awk 'BEGIN { for (i = 1; i <= 300000; i++) printf "plant -> g%d\ng%d -> g%d\n", i, i, i + 1 }' > hub
expect_count 299999 hub "$triangle" --order a,b,c
expect_count 44999850000 hub 'a <- plant -> b'

# On a generated web, the list, another order and a single thread all agree with the count.
motifs generate --species 600000 --links 3000000 > made
motifs list made "$triangle" > listed
occurrences=$(tail -n +2 listed | sort -u | wc -l)
[ "$occurrences" -gt 100000 ]
[ "$(wc -l < listed)" -eq $((occurrences + 1)) ]
expect_count $((occurrences)) made "$triangle"
export STET_CORES=1
expect_count $((occurrences)) made "$triangle" --order c,a,b
