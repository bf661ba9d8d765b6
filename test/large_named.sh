#!/bin/sh
# Runs the built program, $PROGRAM, on the largest inputs with a named mapping.
set -eu

expect_line() {
  grep -q -- "$2" "$1" || { echo "expected '$2' in $1"; exit 1; }
}

# The largest piece, with the most A's that fit its field.
phrase=$(awk 'BEGIN { for (i = 0; i < 61999; i++) printf "A" }')
"$PROGRAM" "$phrase" --width 250000 --border 1000 --length 250000 --sett 1 \
  --mapping 'common 1324' > out
expect_line out '^common 1324 .*<- chosen'
expect_line coverlet/draft.svg '>Mapping: common 1324<'
expect_line coverlet/cloth.svg '</svg>'

# This mapping adds a thread between A and C, so no cloth is wide enough, though another would fit.
phrase=$(awk 'BEGIN { for (i = 0; i < 35000; i++) printf "AC" }')
code=0
"$PROGRAM" "$phrase" --width 1001 --mapping 'cycle 1234' > out 2> err || code=$?
[ "$code" = 1 ] || { echo "expected exit code 1, but got $code"; exit 1; }
expect_line out '^cycle 1243 .*needs a width of 140003'
expect_line err 'cycle 1234 was rejected\. The widest cloth is 250000 threads, so shorten the phrase\.$'
