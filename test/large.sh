#!/bin/sh
# Runs the built program, $PROGRAM, on far more than any loom could hold.
set -eu

expect_count() {
  found=$(grep -c -- "$2" "$1" || true)  # grep fails when the count is 0.
  [ "$found" = "$3" ] || { echo "expected $3 of '$2' in $1, but found $found"; exit 1; }
}

# 35,000 letters.
phrase=$(awk 'BEGIN { for (i = 0; i < 1000; i++) printf "The quick brown fox jumps over the lazy dog. " }')
"$PROGRAM" "$phrase" --width 200001 > out
expect_count coverlet/draft.svg "class='letter'" 35000
expect_count coverlet/cloth.svg '<use ' 200000
expect_count out 'clarity 9[0-9].*<- chosen' 1

# One letter over and over gives the most ways of adding threads.
phrase=$(awk 'BEGIN { for (i = 0; i < 500; i++) printf "A" }')
"$PROGRAM" "$phrase" --width 4001 > out
expect_count coverlet/draft.svg "class='letter'" 500

# Such a phrase takes about as long as any other of its length, which is a second or so.
phrase=$(awk 'BEGIN { for (i = 0; i < 6000; i++) printf "A" }')
timeout 30 "$PROGRAM" "$phrase" --width 24001 > out
expect_count coverlet/draft.svg "class='letter'" 6000

# The most A's that fit the widest cloth.
phrase=$(awk 'BEGIN { for (i = 0; i < 62499; i++) printf "A" }')
"$PROGRAM" "$phrase" --width 250000 > out
expect_count coverlet/draft.svg "class='letter'" 62499

# No cloth is wide enough for this one, so a larger --width is no help.
phrase=$(awk 'BEGIN { for (i = 0; i < 70000; i++) printf "A" }')
code=0
"$PROGRAM" "$phrase" --width 250000 > out 2> err || code=$?
[ "$code" = 1 ] || { echo "expected exit code 1, but got $code"; exit 1; }
expect_count err 'shorten the phrase' 1
expect_count err '--width' 0

# The largest piece, with the most A's that fit its field, at the sett that takes the most yarn.
phrase=$(awk 'BEGIN { for (i = 0; i < 61999; i++) printf "A" }')
"$PROGRAM" "$phrase" --width 250000 --border 1000 --length 250000 --sett 1 > out
expect_count coverlet/cloth.svg '<use ' 250000
for sheet in out coverlet/draft.svg; do
  expect_count $sheet 'in turn: 1000 ' 4
  expect_count $sheet 'Warp: 250000 threads of 275036 in, 1909972223 yd\.' 1
  expect_count $sheet 'Pattern yarn and tabby: 1909722223 yd of each\.' 1
done

# With one more, the borders take the needed width over the limit. Only the rejections may give it.
code=0
"$PROGRAM" "${phrase}A" --width 250000 --border 1000 > out 2> err || code=$?
[ "$code" = 1 ] || { echo "expected exit code 1, but got $code"; exit 1; }
expect_count out 'needs a width of 250001' 18
expect_count err 'shorten the phrase' 1
expect_count err '250001' 0
