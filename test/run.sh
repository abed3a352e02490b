#!/bin/sh
# Plays the built program, $PROGRAM. It runs in an empty folder.
set -eu

expect_text() {
  grep -qF -- "$2" "$1" || { echo "expected '$2' in $1, but got: $(cat "$1")"; exit 1; }
}

printf '\nsay gaga\ngive up\n' | "$PROGRAM" --save child --seed 1 > out
expect_text out 'She wants: gaga'
expect_text out 'She is heartbroken.'

echo glossary | "$PROGRAM" --save child > out
expect_text out 'Welcome back.'

# The whole year, by giving up on everything. Lines that don't apply at the time are refused.
for _ in $(seq 40); do printf '\ngive up\n'; done | "$PROGRAM" --save year --seed 2 > out
expect_text out 'is three ==='
expect_text out 'there were 8 tantrums'

# A note of a megabyte, or a thousand short ones, are all there in the next run.
{
  printf 'note gaga '
  yes long | head -n 200000 | tr '\n' ' '
  echo
} | "$PROGRAM" --save notes > out
seq 1000 | sed 's/^/note baba number /' | "$PROGRAM" --save many > out
[ "$(echo glossary | "$PROGRAM" --save notes | tr ' ' '\n' | grep -c '^long$')" = 200000 ]
[ "$(echo glossary | "$PROGRAM" --save many | grep -c 'Your note on baba')" = 1000 ]
