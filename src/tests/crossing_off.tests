// What she has ruled out during a request is crossed off the things that her word could be.
import random
import ../child { TripIndex }
import ../game { Game, trip_of }
import ../speech { Stretch }
import ../things { Feature, Thing }
import ./peeking { game_on_trip, replace_theory, true_suppositions, want_of }
import ./playing { asking_for_gaga, enter, enter_all, reply_after, reply_to, shelves }

const the_three: List<Text> = ["suppose harmony", "suppose doubling", "suppose voicing"]

// Enters each line, and returns what the last reply says that her word could be.
fn Game.meanings_after(edit self, lines: [Text]) -> List<Text> {
  reply = reply_after(edit self, lines).lines()
  at = reply.find_where(line => line.starts_with("By your theory")) else panic("she's asking")
  reply[at..].map(line => "{line}")
}

test "a wrong guess is crossed off, however it's typed, and can be made again at the usual cost" {
  var game = asking_for_gaga()
  expect game.meanings_after(the_three)
    == [`By your theory, "gaga" could be: taxi, chocolate, cracker.`]

  guess = each("say taxi", "offer taxi", "taxis", "is it the taxi?")
  without_taxi: List<Text> = [
    `By your theory, "gaga" could be: chocolate, cracker.`,
    "Ruled out: taxi.",
  ]
  expect game.meanings_after([guess, "theory"]) == without_taxi

  expect game.respond(guess).lines.last()
    == "[###~~~~~~...............] restless | $6 | She wants: gaga"
  expect game.meanings_after(["theory"]) == without_taxi
}

test "what's ruled out is listed in the order of look, and only if the theory would have listed it" {
  var game = asking_for_gaga()
  enter_all(edit game, ["offer cracker", "offer honey", "say zebra", "say taxi"])
  expect game.meanings_after(["theory"]) == [`By your theory, nothing seen today could be "gaga".`]
  expect game.meanings_after(the_three)
    == [`By your theory, "gaga" could be: chocolate.`, "Ruled out: taxi, cracker."]
  expect game.meanings_after(["suppose cookie"])
    == [`By your theory, nothing that's left could be "gaga".`, "Ruled out: taxi, cracker."]
}

test "her answers cross things off, and so does saying the word that she has stretched" {
  var game = asking_for_gaga()
  expect reply_after(edit game, the_three + ["say taxi", "theory"]).contains("\nFits 5 of 5 ")
  expect game.meanings_after(["is it sweet?", "theory"])
    == [`By your theory, "gaga" could be: chocolate.`, "Ruled out: taxi, cracker."]

  enter_all(edit game, ["offer chocolate", "no", "", "offer cabbage", "no", ""])
  expect game.meanings_after(["suppose car"])
    == [`By your theory, "gar" could be: car, taxi, vacuum.`]

  expect reply_to(edit game, "is it red?").ends_with(" No.")
  expect game.meanings_after(["theory"])
    == [`By your theory, "gar" could be: car, taxi.`, "Ruled out: vacuum."]

  expect reply_to(edit game, "say {each("car", "cars")}").starts_with("She lights up")
  expect game.meanings_after(["theory"])
    == [`By your theory, "gar" could be: taxi.`, "Ruled out: car, vacuum."]
}

test "each request starts afresh, whether or not the last was understood" {
  var game = asking_for_gaga()
  enter_all(edit game, the_three + ["suppose car", "offer chocolate", "no", "", "say taxi"])
  ending: List<Text> = if each(true, false) { ["offer cabbage", "no", ""] } else { ["give up"] }
  expect game.meanings_after(ending + ["theory"])
    == [`By your theory, "gar" could be: car, taxi, vacuum.`]
}

test "an answer counts for a later theory, and pointing or a refused move crosses off nothing" {
  var game = asking_for_gaga()
  _ = enter(edit game, "is it food?")
  only_food = game.meanings_after(the_three)
  expect only_food == [`By your theory, "gaga" could be: chocolate, cracker.`, "Ruled out: taxi."]
  for line in ["is it not sweet?", "offer bus", "point cracker"] {
    expect game.meanings_after([line, "theory"]) == only_food
  }

  expect game.meanings_after(["offer cracker", "theory"])
    == [`By your theory, "gaga" could be: chocolate.`, "Ruled out: taxi, cracker."]
}

test "nothing being left isn't the same as the theory calling nothing by her word" {
  var game = asking_for_gaga()
  expect game.meanings_after(the_three + ["suppose cookie"])
    == [`By your theory, "gaga" could be: taxi, cracker.`]
  expect game.meanings_after(["is it sweet?", "theory"])
    == [`By your theory, nothing that's left could be "gaga".`, "Ruled out: taxi, cracker."]
  expect game.meanings_after(["forget cookie"])
    == [`By your theory, "gaga" could be: chocolate.`, "Ruled out: taxi, cracker."]
  expect game.meanings_after(["forget voicing"])
    == [`By your theory, nothing seen today could be "gaga".`]
}

test "the beats that she thumps out cross off a longer word" {
  var game = asking_for_gaga(34)
  expect game.meanings_after(the_three) == [`By your theory, "gaga" could be: avocado, carrot.`]
  expect reply_to(edit game, "say gaga").ends_with(": 2 beats.")
  expect game.meanings_after(["theory"])
    == [`By your theory, "gaga" could be: carrot.`, "Ruled out: avocado."]
}

test "the beats that she thumps out cross off a shorter word, and count for a later theory" {
  var game = asking_for_gaga(40)
  expect reply_to(edit game, "say gaga").ends_with(": 4 beats.")
  expect game.meanings_after(["suppose doubling", "suppose endings", "suppose voicing"])
    == [`By your theory, "gaga" could be: avocado.`, "Ruled out: carrot."]
}

test "a thing has the beats of the word that the theory stretches for it" {
  var game = asking_for_gaga()
  enter_all(edit game, the_three + ["offer chocolate", "no", "", "offer cabbage", "no", ""])
  expect reply_to(edit game, "say gar").ends_with(": 1 beat.")
  expect game.meanings_after(["suppose car"])
    == [`By your theory, "gar" could be: car, taxi, vacuum.`]
}

// She calls the taxi a car, but the player hasn't been shown that.
test "a thing's beats don't give away the word that she really uses for it" {
  var game = asking_for_gaga()
  expect reply_after(edit game, the_three + ["say gaga"]).ends_with(": 2 beats.")
  expect game.meanings_after(["theory"])
    == [`By your theory, "gaga" could be: taxi, chocolate, cracker.`]
}

// The beats in the word that `predict` starts from, as the table of things divides it.
fn beats_by_hand(thing: Thing, prediction: Str) -> Int {
  word = Stretch.all.first_where(one => prediction.contains("word for {one.scope}."))?.word
  (word else thing).sounds.count("-") + 1
}

// Whether a player would cross a thing off on reading the reply to a line.
fn is_crossed_off_by_hand(thing: Thing, beats: Int, line: Str, printed: Str) -> Bool {
  reply = printed.lines()[0]
  if reply.starts_with("She has already agreed") { return false }
  if line == "offer {thing.name}" or things.find_thing(line.trim_prefix("say ")) == thing {
    return true
  }

  if reply.cut_text("as it sounds to her: ").1 is some(thumps) {
    return not thumps.starts_with("{beats} ")
  }

  phrase = reply.cut('?').0.strip_prefix("Is it ") else return false
  thing.features.any(feature => feature.phrase == phrase) != reply.ends_with(" Yes.")
}

// What `theory` should say of her word, by `look`, `predict` and this request's lines and replies.
fn Game.meanings_by_hand(edit self, word: Str, turns: [(Text, Text)]) -> Text {
  var left = List<Text>(), crossed_off = List<Text>()
  for thing in shelves(self) {
    prediction = enter(edit self, "predict {thing.name}")
    if prediction.split('"').get(1) != word { continue }
    beats = beats_by_hand(thing, prediction)
    if turns.any(((line, printed)) => is_crossed_off_by_hand(thing, beats, line, printed)) {
      crossed_off.push(thing.name)
    } else {
      left.push(thing.name)
    }
  }

  last_line = "\nRuled out: {crossed_off.join(", ")}."
  match (left.size, crossed_off.size) {
    (0, 0) => "nothing seen today could be \"{word}\"."
    (0, _) => "nothing that's left could be \"{word}\".{last_line}"
    (_, 0) => "\"{word}\" could be: {left.join(", ")}."
    else => "\"{word}\" could be: {left.join(", ")}.{last_line}"
  }
}

// Any move but the right guess, and most often one about a thing that she calls by the same word.
fn Game.probing_line(edit self, word: Str, edit rng: random.Rng) -> Text {
  others = shelves(self).filter(thing => thing != want_of(self))
  alike = others.filter(thing => trip_of(self).lexicon().term(thing).name == word)
  thing = rng.choice(alike + others[..1]) else panic("she has seen something else")
  match rng.below(7) {
    0 => "point {thing.name}"
    1 => "offer {thing.name}"
    2 => "say {thing.name}"
    3 => "say {word}"
    4 => "say {trip_of(self).lexicon().term(thing).meant}"
    5 => "ask {thing.features[rng.below(thing.features.size)].name}"
    else => "ask {Feature.all[rng.below(Feature.all.size)].name}"
  }
}

// What `theory` says of her word, if that isn't a made-up name.
fn Game.meanings(edit self) -> Text? {
  "{try reply_to(edit self, "theory").cut_text("By your theory, ").1}"
}

test "what's crossed off is what a player would cross off, and the true theory keeps her want" (
  seed: u32,
  index: TripIndex,
) {
  var game = game_on_trip(seed, index + 1), rng = random.new(seed), turns = List<(Text, Text)>()
  truth = true_suppositions(game)
  while not trip_of(game).is_over() {
    word = trip_of(game).request() else {
      _ = enter(edit game, if trip_of(game).phase is :understood { "no" } else { "" })
      turns.clear()
      continue
    }

    // This one may have a wrong stretched word, and may miss a right one.
    guess = Stretch.all[rng.below(Stretch.all.size)]
    _ = replace_theory(edit game, ["suppose {guess.name}"] + truth)
    expect word.has(' ') or game.meanings() == game.meanings_by_hand(word, turns)

    _ = replace_theory(edit game, truth)
    if game.meanings() is some(meanings) {
      expect meanings == game.meanings_by_hand(word, turns)
      listed = (meanings.cut_text("could be: ").1 else "").cut('.').0
      expect listed.split_text(", ").has(want_of(game).name)
    }

    line = if turns.size < 3 {
      game.probing_line(word, edit rng)
    } else {
      "say {want_of(game).name}"
    }

    turns.push((line, enter(edit game, line)))
  }
}
