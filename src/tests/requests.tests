// Working out what she wants, by guesses, questions and her own words, typed into whole games.
import ../game { Game, trip_of }
import ../habits { Habit }
import ../speech { Speech, Stretch }
import ../things { Feature, Thing }
import ./peeking { asking_for, ways_to_ask_for }
import ./playing {
  asking_for_gaga, enter, enter_all, first_reply, preview, squirrel_request, was_understood,
}

// How much of the printed bar is filled.
fn bar_in(printed: Str) -> Int {
  bar = (printed.lines().last() else "").cut(']').0
  expect bar.starts_with("[") and bar.size == 25
  bar.count("#") + bar.count("~")
}

fn guesses_of(name: Str) -> List<Text> {
  ["say {name}", "offer {name}", "{name}?", "Is it the {name}?"]
}

test "of every thing's name, as typed, only the right one works, and it shortens the bar" {
  want = each(Thing.all)
  game = asking_for(Game(1), want, Speech { habits: [:doubling, :voicing] })
  expect bar_in(preview(game, "look")) == 3
  for thing in Thing.all {
    for line in guesses_of(thing.name) {
      printed = preview(game, line)
      expect (line, was_understood(printed)) == (line, thing == want)
      expect (line, bar_in(printed)) == (line, if thing == want { 1 } else { 6 })
      expect printed.starts_with("The {thing.name}!") == (thing == want)
    }
  }
}

test "a yes is offered, and accepted, exactly when $6 buys the thing for her" {
  want = each(Thing.all)
  var game = asking_for(Game(1), want, Speech {})
  can_have = want.price is :dollars(price) and price <= 6
  expect enter(edit game, "say {want.name}").contains("Can she have it?") == can_have
  expect enter(edit game, each("yes", "say yes")).starts_with("You say yes.") == can_have
}

test "every question, as typed, gets the answer that a close look at the thing would give" {
  want = each(Thing.all)
  game = asking_for(Game(1), want, Speech { stretches: Stretch.all })
  (_, description) = preview(game, "look {want.name}").cut('.').0.cut(':')
  facts = (description else "").split(',').map(fact => fact.trim())
  expect facts == want.features.map(feature => feature.phrase)
  for feature in Feature.all {
    for line in ["Is it {feature.phrase}?", "ask {feature.name}", "ask is it {feature.name}"] {
      answer = preview(game, line).lines()[0]
      expect answer.starts_with("Is it {feature.phrase}? ")
      expect answer.ends_with(if facts.has(feature.phrase) { " Yes." } else { " No." })
      expect answer.contains("nod") == facts.has(feature.phrase)
    }
  }
}

test "she doesn't answer another question than the one that was typed" {
  game = asking_for(Game(1), :cabbage, Speech {})
  var after = copy game
  line = each("is it red or green?", "is it not food?", "is it a green ball?")
  expect enter(edit after, line).starts_with("She wouldn't follow that.")
  expect after == game
}

test "every word that she can ask with can be said back, and none gets in the way of the answer" {
  want = each(Thing.all)
  new_game = Game(1)
  for word, speech in ways_to_ask_for(want) {
    var game = asking_for(new_game, want, speech)
    expect preview(game, "help").ends_with("She wants: {word}")
    for line in guesses_of(want.name) { expect was_understood(preview(game, line)) }

    // Her word may be one that the player could have used for the thing, as "grape" is for grapes.
    is_right = was_understood(preview(game, "offer {word}"))
    repeated = preview(game, word)
    expect enter(edit game, "say {word}") == repeated
    expect (word, was_understood(repeated)) == (word, is_right)
    if is_right { continue }

    // A stretched or made-up word is also half of the answer, if she says it properly.
    expect repeated.contains("She thumps out the word")
    expect repeated.starts_with("She lights up") == (word == speech.word_for(want))
    expect preview(game, word).starts_with("She has already agreed")

    expect bar_in(enter(edit game, "say {want.name}")) < bar_in(repeated)
  }
}

test "the word that she has stretched or made up, or a part of it, is half of the answer as typed" {
  want = each(Thing.all)
  new_game = Game(1)
  for speech in [Speech { nicknamed: [want] }]
      + Stretch.all.map(one => Speech { stretches: [one] }) {
    meant = speech.word_for(want)
    if meant == want.name { continue }
    game = asking_for(new_game, want, Speech { ..speech, habits: [:doubling, :voicing] })
    for word in [meant] + meant.words().map(part => "{part}") {
      expect preview(game, "say {word}").starts_with("She lights up")
    }
  }
}

test "she has only already agreed to her own word or a stretched one, and only if it was said" {
  want = each(Thing.all)
  new_game = Game(1)
  habits: List<Habit> = each([], [:doubling, :voicing])
  for speech in [Speech { habits, nicknamed: [want] }, Speech { habits, stretches: Stretch.all }] {
    (meant, hers) = (speech.word_for(want), speech.name_for(want))
    if meant == want.name { continue }
    asking = asking_for(new_game, want, speech)
    words = [hers, meant] + meant.words().map(part => "{part}")
    for first in words {
      for second in words {
        var game = copy asking
        for word in [first, second] { _ = enter(edit game, "say {word}") }
        for word in words {
          is_repeated = [first, second].has(word) and (word == hers or not meant.has(' '))
          has_agreed = preview(game, "say {word}").starts_with("She has already agreed")
          expect (first, second, word, has_agreed) == (first, second, word, is_repeated)
        }
      }
    }
  }
}

test "once she has agreed to part of a made-up name, she nods to the rest, and nothing changes" {
  var game = squirrel_request()
  expect enter(edit game, "say tree").starts_with("She lights up: that's what she's trying to say!")
  before = copy game
  for (word, what) in [("cat", "part of her"), ("tree", "part of her"), ("tree cat", "her whole")] {
    expect first_reply(edit game, "say {word}")
      == "She nods: \"{word}\" is {what} name for it. Now she's waiting for the thing itself."
    expect game == before
  }

  expect was_understood(enter(edit game, "say squirrel"))
}

test "the butterflies are looked at and looked up as the butterfly is" {
  game = Game(6)
  verb = each("glossary", "look")
  expect preview(game, "{verb} butterflies").contains(" butterfly: ")
  expect preview(game, "{verb} butterflies") == preview(game, "{verb} butterfly")
}

test "a thing is known by a plural that isn't just its own name and an s" {
  (plural, name) = each(
    ("candies", "candy"),
    ("teddies", "teddy"),
    ("bears", "teddy"),
    ("teddy bears", "teddy"),
    ("scarves", "scarf"),
    ("bunnies", "rabbit"),
    ("planes", "airplane"),
    ("bicycles", "bike"),
    ("doughnuts", "donut"),
    ("cacti", "cactus"),
  )
  expect preview(Game(6), "predict {plural}")
    .starts_with("Your theory calls the {name} \"{name}\".")
}

test "she can be asked whether the buggie can fly or is grey, and is understood in the plural" {
  var game = Game(487)
  for thing in ["cabbage", "toothbrush", "pineapple", "soap"] {
    while trip_of(game).request() is none { _ = enter(edit game, "") }
    enter_all(edit game, ["offer {thing}", "no"])
  }

  expect enter(edit game, "").ends_with("She wants: buggie")
  for (line, usual, answer) in [
    ("does it fly?", "ask flies", " Yes."),
    ("is it grey?", "ask gray", " No."),
  ] {
    expected = preview(game, usual)
    expect enter(edit game, line) == expected and expected.lines()[0].ends_with(answer)
  }

  expect was_understood(enter(edit game, "{each("say", "offer")} butterflies"))
}

// The line has to get just this reply, and leave the game and its bar as they were.
fn Game.expect_refusal(self, line: Str, reply: Str) {
  bar = preview(self, "look").cut_last('\n').1 else panic("the bar follows the shelves")
  var after = copy self
  expect enter(edit after, line) == "{reply}\n\n{bar}"
  expect after == self
}

test "in the parking lot, a question, giving up and a yes are refused" {
  Game(31).expect_refusal(
    each("is it round?", "give up", "yes"),
    "She isn't asking for anything just now.",
  )
}

test "while she's asking, Enter and a word that means nothing are refused" {
  game = asking_for_gaga()
  game.expect_refusal("", "She's still asking. Work out what she means, or give up.")
  game.expect_refusal("say blah", "You can say her word back to her, or the name of a thing.")
}

test "once she's understood, every move but a yes or a no is refused" {
  var game = asking_for_gaga()
  _ = enter(edit game, "say chocolate")
  game.expect_refusal(
    each("", "point cookie", "give up", "is it sweet?"),
    "She's waiting for a yes or a no.",
  )
}

test "a yes is refused for what costs more than is left, in the words that warned of it" {
  var game = asking_for_gaga(2)
  _ = enter(edit game, "say dragon")
  expect enter(edit game, "yes").contains(" | $0 | ")
  _ = enter(edit game, "")
  warning = "It costs $4. The answer will have to be no."
  expect enter(edit game, "say zebra").lines().has(warning)
  game.expect_refusal("yes", warning)
}

test "a yes is refused for what isn't for children, in the words that warned of it" {
  var game = asking_for_gaga(9)
  warning = "It's no thing for a two-year-old. The answer will have to be no."
  expect enter(edit game, "say cactus").lines().has(warning)
  game.expect_refusal("yes", warning)
}

test "wrong guesses take her through each mood to a shout and a tantrum, which ends the moves" {
  var game = asking_for_gaga()
  for (fuss, mood, word) in [
    (6, "restless", "Beebee"),
    (9, "restless", "Beebee"),
    (13, "whiny", "Beebee"),
    (17, "tearful", "Beebee"),
    (22, "about to blow", "BEEBEE"),
  ] {
    printed = enter(edit game, "say zebra")
    expect bar_in(printed) == fuss
    expect printed.contains("] {mood} | ") and printed.contains("\"{word}!\"")
  }

  expect enter(edit game, "say zebra").contains("Her back arches.")
  game.expect_refusal(each("point cookie", "yes"), "This trip is over.")
}
