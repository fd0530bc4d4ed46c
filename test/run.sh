#!/bin/sh
# Tests the output and exit codes of the built program, $PROGRAM. It runs in an empty folder.
set -eu

# Runs a command, saves what it prints in the files out and err, and checks its exit code.
expect_exit() {
  expected_code=$1
  shift
  code=0
  "$@" > out 2> err || code=$?
  if [ "$code" != "$expected_code" ]; then
    echo "$*: expected exit code $expected_code, but got $code: $(cat err)"
    exit 1
  fi
}

expect_text() {
  grep -qF -- "$2" "$1" || { echo "expected '$2' in $1, but got: $(cat "$1")"; exit 1; }
}

printf 'krill -> cod\nkrill -> seal\ncod -> seal\nseal -> orca\n' > web
expect_exit 0 "$PROGRAM" count web 'prey -> small -> big, prey -> big'
echo 1 | diff - out

expect_exit 0 "$PROGRAM" list - 'prey -> small -> big, prey -> big' < web
printf 'prey\tsmall\tbig\nkrill\tcod\tseal\n' | diff - out

# README.md's examples of absent links.
expect_exit 0 "$PROGRAM" list web 'a -> b -> c </> a'
printf 'a\tb\tc\nkrill\tseal\torca\ncod\tseal\torca\n' | diff - out

expect_exit 0 "$PROGRAM" list web 'a <- food -> b, a -/> b'
printf 'a\tfood\tb\nseal\tkrill\tcod\n' | diff - out

expect_exit 0 "$PROGRAM" census web
[ "$(cut -f 1 out | tr '\n' ' ')" = '2 1 0 0 0 0 0 0 0 0 0 0 0 ' ]

# README.md's examples of pins.
expect_exit 0 "$PROGRAM" list web 'prey -> middle -> hunter' --pin middle=seal
printf 'prey\tmiddle\thunter\nkrill\tseal\torca\ncod\tseal\torca\n' | diff - out

expect_exit 0 "$PROGRAM" list web 'a <- food -> b' --pin a=seal
printf 'a\tfood\tb\nseal\tkrill\tcod\n' | diff - out

expect_exit 1 "$PROGRAM" list web 'a -> b' --pin 'b=Seal'
expect_text err 'b=Seal'
[ ! -s out ]

expect_exit 1 "$PROGRAM" count web 'a -> '
expect_text err 'column 6'

expect_exit 2 "$PROGRAM" count missing 'a -> b'
expect_text err 'no such file or folder'

expect_exit 3 sh -c '"$PROGRAM" count web "a -> b" > /dev/full'
expect_text err 'the output is incomplete'

expect_exit 0 "$PROGRAM" --help
expect_text out usage
