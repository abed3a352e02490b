#!/bin/sh
# Plays the built program, $PROGRAM. It runs in an empty folder.
set -eu

expect_text() {
  grep -qF -- "$2" "$1" || { echo "expected '$2' in $1, but got: $(cat "$1")"; exit 1; }
}

printf '\nsay gaga\ngive up\n' | "$PROGRAM" --save child --seed 1 > out
expect_text out 'She wants: gaga'
expect_text out 'She is heartbroken.'

echo glossary | "$PROGRAM" --save child > out
expect_text out 'Welcome back.'
