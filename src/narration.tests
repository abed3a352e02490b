import ./lexicon { Lexicon }
import ./route { Stop }
import ./speech { Speech }
import ./trip { Move }

fn trip_after(moves: [Move]) -> Trip {
  var trip = Trip(Lexicon(Speech { habits: [:simplifying, :no_endings, :voicing] }), [
    Stop { place: :outside, things: [:cat, :moon], chatter: [], want: none },
    Stop { place: :snacks, things: [:cookie, :cracker], chatter: [:cookie], want: :cracker },
    Stop { place: :toys, things: [:guitar], chatter: [], want: :guitar },
  ])
  for move in moves { _ = trip.play(move) }
  trip
}

fn told(earlier: [Move], move: Move, age_in_months: Int = 24) -> List<Text> {
  before = trip_after(earlier)
  var trip = copy before
  reply = trip.play(move)
  tell(before, reply, trip, age_in_months)
}

test "at a new stop she chatters, and then asks" {
  expect told([], :go_on) == [
    "The snack aisle: cookie, cracker.",
    `  She spots the cookie. "Googie!"`,
    "",
    `Then she grabs your sleeve with both hands. "Gaga!"`,
  ]
}

test "the status shows her fuss, the money and what's next" {
  expect status(trip_after([:go_on, :offer(:cat)]))
    == "[##~~~~..................] restless | $6 | She wants: gaga"
}

test "her answers are told as she gave them" {
  expect told([:go_on], :ask(:food)) == ["Is it food? She nods. Yes."]
  expect told([:go_on], :ask(:animal)) == ["Is it an animal? She shakes her head. No."]
}

test "saying her word back gives its beats, and an older child corrects it" {
  expect told([:go_on], :say("gaga"))[0].ends_with("2 beats.")
  expect told([:go_on], :say("gaga"), 30)[0].contains(`corrects you. "Gaga!"`)
}

test "the review explains what she asked for, and nothing that she hadn't yet" {
  expect review(trip_after([:go_on]), Glossary()) == [
    "On the way home, you think it over.",
    "",
    `"Gaga" was the cracker, and you never got it.`,
    "  -> kacker       She says just one consonant of a cluster.",
    "  -> kaka         She drops the ends of syllables.",
    "  -> gaga         She turns p, t and k into b, d and g before a vowel.",
  ]
}

test "the review remembers what she used to call it" {
  var words = Glossary()
  words.record(glossary.Entry { thing: :cracker, form: "dada", age_in_months: 24 })
  words.record(glossary.Entry { thing: :cracker, form: "gaga", age_in_months: 25 })
  expect review(trip_after([:go_on]), words)[2].ends_with(" At 24 months it was dada.")
}

test "a new trip says what she has outgrown, but not what she has picked up" {
  before = Speech { habits: [:fronting, :gliding], stretches: [:ball] }
  expect growth(before, Speech { habits: [:gliding, :lisping], stretches: [:hat] })
    == "Six weeks have gone by. She no longer turns k and g into t and d. She has stopped saying ball for everything round. But she may have new tricks."
}

test "looking shows only what she has seen, and only the names that she has used today" {
  var words = Glossary()
  words.record(glossary.Entry { thing: :cat, form: "dada", age_in_months: 24 })
  words.record(glossary.Entry { thing: :moon, form: "baw", age_in_months: 25 })
  words.record(glossary.Entry { thing: :moon, form: "moo", age_in_months: 25, is_copy: true })
  expect everything_seen(trip_after([:go_on]), words, 25)
    == [`The parking lot: cat, moon ("baw").`, "The snack aisle: cookie, cracker."]
}

test "the beats are those of the word that she's trying to say, which she needn't correct" {
  trip = Trip(Lexicon(Speech { stretches: [:ball], nicknamed: [:coffee] }), trip_after([]).stops)
  expect heard(trip, :tomato, 33).ends_with(": 1 beat.")
  expect heard(trip, :coffee, 33).ends_with(": 3 beats.")
  expect heard(trip, :tomato, 33).starts_with("She nods hard.")
}

test "the review tells what was worked out from what wasn't" {
  trip = trip_after([:go_on, :offer(:cracker), :say_no, :go_on, :give_up])
  verdicts = review(trip, Glossary()).filter(line => line.starts_with("\""))
  expect verdicts == [
    `"Gaga" was the cracker, as you worked out.`,
    `"Gidah" was the guitar, and you never got it.`,
  ]
}
