#!/bin/sh
# Plays the built program, $PROGRAM. It runs in an empty folder.
set -eu

expect_text() {
  grep -qF -- "$2" "$1" || { echo "expected '$2' in $1, but got: $(cat "$1")"; exit 1; }
}

printf '\nsay gaga\ngive up\n' | "$PROGRAM" --save child --seed 1 > out
expect_text out 'She wants: gaga'
expect_text out 'She is heartbroken.'

echo glossary | "$PROGRAM" --save child > out
expect_text out 'Welcome back.'

# The whole year, by giving up on everything. Lines that don't apply at the time are refused.
for _ in $(seq 40); do printf '\ngive up\n'; done | "$PROGRAM" --save year --seed 2 > out
expect_text out 'is three ==='
expect_text out 'there were 8 tantrums'

# A note of a megabyte, or a thousand short ones, are all there in the next run.
{
  printf 'note gaga '
  yes long | head -n 200000 | tr '\n' ' '
  echo
} | "$PROGRAM" --save notes > out
seq 1000 | sed 's/^/note baba number /' | "$PROGRAM" --save many > out
[ "$(echo glossary | "$PROGRAM" --save notes | tr ' ' '\n' | grep -c '^long$')" = 200000 ]
[ "$(echo glossary | "$PROGRAM" --save many | grep -c 'Your note on baba')" = 1000 ]

# A lookup by half of a name finds each of a thousand notes, and a word may be a megabyte long.
seq 1000 | sed "s/^/note the 'twee tat' number /" | "$PROGRAM" --save halves > out
[ "$(echo glossary tat | "$PROGRAM" --save halves | grep -c 'Your note on twee tat')" = 1000 ]
word=$(yes gaga | head -n 250000 | tr -d '\n')
printf 'note “%s” enormous\nglossary %s\n' "$word" "$word" | "$PROGRAM" --save halves > out
expect_text out '(24): enormous'

# A run that's left open stops, once another child has taken its folder's name.
mkfifo typed
"$PROGRAM" --save kid --seed 1 < typed > first 2> complaint &
exec 3> typed
for _ in $(seq 300); do
  grep -qsF 'Enter to go on' first && break
  sleep 0.1
done

mv kid aside
printf '\nnote gaga sweet, not round\n' | "$PROGRAM" --save kid --seed 31 > out
cp -R kid kid.before
echo >&3
exec 3>&-
status=0
wait $! || status=$?
[ "$status" = 1 ]
expect_text complaint 'the save was replaced'
diff -r kid kid.before
