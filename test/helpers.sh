# What the shell scripts share. They run in an empty folder, with the built program in $PROGRAM.

# A run takes a few seconds, so a minute allows for a slow machine but not for a bad search. Set
# `limit` for another number of seconds.
motifs() { timeout "${limit:-60}" "$PROGRAM" "$@"; }

expect_count() {
  expected=$1
  shift
  actual=$(motifs count "$@") || actual='no answer'
  [ "$actual" = "$expected" ] || { echo "count $*: expected $expected, but got $actual"; exit 1; }
}

# Checks each line of a web's census, on standard input, against that count alone.
expect_induced_counts() {
  while read -r counted sketch; do expect_count "$counted" "$1" "$sketch" --induced; done
}

# Prints README.md's web of 5 million links.
readme_web() { motifs generate --species 1000000 --links 5000000; }
