#!/bin/sh
# Tests the output and exit codes of the built program, $PROGRAM. It runs in an empty folder.
set -eu

# Runs a command, saves what it prints in the files out and err, and checks its exit code.
expect_exit() {
  expected_code=$1
  shift
  code=0
  "$@" > out 2> err || code=$?
  if [ "$code" != "$expected_code" ]; then
    echo "$*: expected exit code $expected_code, but got $code: $(cat err)"
    exit 1
  fi
}

expect_text() {
  grep -qF -- "$2" "$1" || { echo "expected '$2' in $1, but got: $(cat "$1")"; exit 1; }
}

expect_exit 0 "$PROGRAM" 'Ada Lovelace' --width 201
expect_text out '<- chosen'
expect_text out '201 threads'
expect_text coverlet/draft.svg 'Ada Lovelace: the draft'
expect_text coverlet/cloth.svg 'Ada Lovelace: the cloth'

expect_exit 0 "$PROGRAM" Jo --width 40 --out gifts/jo
expect_text gifts/jo/draft.svg '</svg>'

expect_exit 1 "$PROGRAM" 'Ada Lovelace' --width 201 --max-skip 2
expect_text err 'every mapping was rejected'

expect_exit 0 "$PROGRAM" --help
expect_text out usage

# A run that can't replace the old cloth leaves the old draft with it.
rm gifts/jo/cloth.svg
mkdir -p gifts/jo/cloth.svg/in-the-way
expect_exit 3 "$PROGRAM" Ada --width 40 --out gifts/jo
expect_text gifts/jo/draft.svg 'Jo: the draft'

# A private picture stays private.
chmod 600 coverlet/cloth.svg
expect_exit 0 "$PROGRAM" Ann --width 61
ls -l coverlet/cloth.svg > listing
expect_text listing '-rw-------'

# A link is refused, with nothing printed but the error.
mv coverlet/cloth.svg coverlet/ann-cloth.svg
ln -s ann-cloth.svg coverlet/cloth.svg
expect_exit 3 "$PROGRAM" Bob --width 61
expect_text err cloth.svg
[ "$(cat out err | wc -l)" -eq 1 ] || { echo "expected one line, but got: $(cat out err)"; exit 1; }
expect_text coverlet/draft.svg 'Ann: the draft'
expect_text coverlet/cloth.svg 'Ann: the cloth'

# This is "José Müller" from a file or a terminal that uses Latin-1.
expect_exit 2 "$PROGRAM" "$(printf 'Jos\351 M\374ller')" --width 99
expect_text err "isn't UTF-8"
