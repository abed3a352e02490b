import ./things { Thing }

fn said(thing: Thing, habits: [Habit]) -> Text {
  var word: Word = sounds.parse(thing.sounds) else panic("bad notation")
  for habit in habits { habit.apply(edit word) }
  sounds.spell(word)
}

test "each habit changes a word as real children do" {
  expect said(:banana, [:shortening]) == "nana"
  expect said(:balloon, [:shortening]) == "loon"
  expect said(:blanket, [:diminutive]) == "blankie"
  expect said(:dog, [:diminutive]) == "doggie"
  expect said(:spoon, [:simplifying]) == "poon"
  expect said(:milk, [:simplifying]) == "mick"
  expect said(:cup, [:swapping]) == "puck"
  expect said(:donut, [:swapping]) == "nodut"
  expect said(:dog, [:harmony]) == "gog"
  expect said(:rabbit, [:harmony]) == "babbit"
  expect said(:water, [:doubling]) == "wawa"
  expect said(:apple, [:doubling]) == "papa"
  expect said(:juice, [:no_endings]) == "joo"
  expect said(:cookie, [:no_beginning]) == "ookie"
  expect said(:fish, [:stopping]) == "pit"
  expect said(:soap, [:lisping]) == "thope"
  expect said(:cake, [:fronting]) == "tate"
  expect said(:teddy, [:backing]) == "keggie"
  expect said(:pickle, [:voicing]) == "biggle"
  expect said(:rabbit, [:gliding]) == "wabbit"
  expect said(:apple, [:gliding]) == "appo"
}

test "a habit leaves alone a word that gives it nothing to work on" {
  expect said(:bus, [each(:shortening, :simplifying, :harmony, :doubling, :fronting)]) == "buss"
}

test "habits build on each other" {
  expect said(:cracker, [:simplifying, :no_endings, :voicing]) == "gaga"
  expect said(:dragon, [:harmony, :doubling]) == "gaga"
}

test "no habits leave her with nothing to say" (thing: Thing, habits: List<Habit>) {
  form = said(thing, habits)
  expect form.size > 0 and form.bytes.all(letter => letter is 'a'..='z')
}
