#!/bin/sh
# Saves a trip with $PROGRAM, and finishes it with later releases, which it builds from the source.
set -eu

project=$(dirname "$0")/..
moves='point cookie\nsay cookie\nsay chocolate\nno\n\ngive up\ngive up\n'

printf '\n' | "$PROGRAM" --save asking --seed 31 > /dev/null
cp -R asking unchanged
printf "$moves" | "$PROGRAM" --save unchanged > expected
grep -qF 'You point at the cookie. "Googoo!"' expected
grep -qF 'She tries the word herself. "Googoo!"' expected
[ "$(grep -A3 -F '"Gaga" was the chocolate' expected | awk '/->/ { printf "%s ", $2 }')" \
  = 'koklat kaka gaga ' ]

# Builds the release $1, in which the file src/$2 has had the sed command $3.
try_release() {
  mkdir "$1"
  cp -R "$project/src" "$project/package.stet" "$1"
  sed "$3" "$project/src/$2" > "$1/src/$2"
  (cd "$1" && stet build src/main.stet --dev -o main)

  if printf '\npoint cookie\n' | "$1/main" --save "$1/new" --seed 31 | grep -F 'Googoo'; then
    echo "$1 should have changed her word for the cookie in a new game"
    exit 1
  fi

  cp -R asking "$1/old"
  printf "$moves" | "$1/main" --save "$1/old" | diff expected -

  # Predictions follow the running release, so her true habits now miss the word that was saved.
  printf 'suppose harmony\nsuppose doubling\nsuppose backing\nsuppose voicing\n' \
    | "$1/main" --save "$1/old" > /dev/null
  echo theory | "$1/main" --save "$1/old" | grep -qF 'cookie: she said "googoo", and it gives'
}

try_release barring speech.stet 's/^pub const offensive: List<Text> = \[/& "googoo",/'
try_release doubling habits.stet 's/{ :a } else { stressed.vowel }/{ :a } else if stressed.vowel is :oo { :oh } else { stressed.vowel }/'
