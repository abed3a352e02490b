// The theory's five commands, typed into whole games. Crossing off is in tests/crossing_off.tests.
import random
import ./child { TripIndex, trip_count }
import ./game {
  Game, age_of, glossary_of, has_ended, speech_of, theory_of, trip_of, with_other_secrets,
  with_theory,
}
import ./quirks { all_quirks }
import ./tests/peeking {
  Action, game_on_trip, line_for, replace_theory, true_suppositions, want_of,
}
import ./tests/playing {
  asking_for_gaga, enter, enter_all, prediction_for, preview, reply_after, reply_to, shelves,
}

// The name and the marks of each entry that has any, as in "car (in your theory)".
fn Game.marks(edit self) -> List<Text> {
  lines = reply_to(edit self, "habits").lines()
  var marked = List<Text>()
  for at, line in lines {
    if not line.trim().starts_with("(") { continue }
    marked.push("{lines[at - 1].trim().cut(' ').0} {line.trim()}")
  }

  marked
}

// With seed 31, these go from her first request to the last moment before the way home.
const first_trip: List<Text> = [
  "offer chocolate", "no", "", "offer cabbage", "no", "", "offer taxi", "no",
]

test "habits lists all fourteen in order, and then the eleven words, with no marks at first" {
  var game = asking_for_gaga()
  lines = reply_to(edit game, "habits").lines()
  names = lines.filter(line => line.starts_with("  ")).map(line => line.trim().cut(' ').0)
  expect names.join(" ")
    == "shortening diminutive simplifying swapping harmony doubling endings beginnings stopping lisping fronting backing voicing gliding ball dog cat juice cookie car hat bird spoon popsicle truck"
  expect lines.has("  endings      She drops the ends of syllables.")
  expect lines.has("  car          She uses this word for everything on wheels.")
  expect game.marks() == []
}

test "the way home marks what it shows, and a new trip marks what she has outgrown" {
  var game = asking_for_gaga()
  for line in first_trip {
    _ = enter(edit game, line)
    expect game.marks() == []
  }

  // She also has backing, and stretches hat.
  expect reply_to(edit game, "").contains("On the way home")
  shown = ["harmony", "doubling", "voicing", "car"].map(name => "{name} (shown at 24 months)")
  expect game.marks() == shown

  expect reply_to(edit game, "")
    .contains("She no longer says a long word's loudest syllable twice.")
  expect game.marks()
    == [shown[0], "doubling (shown at 24 months, outgrown at 25 months)", shown[2], shown[3]]
}

// The marks that a player would have made by hand from what was printed, one reply at a time.
fn marks_by_hand(replies: [Text]) -> List<Text> {
  all_quirks.filter_map(quirk => {
    (step, growth) = match quirk {
      :habit(habit) => (" She {habit.description}.", "She no longer {habit.description}.")
      :stretch(stretch) => (
        " She uses this word for {stretch.scope}.",
        "She has stopped saying {stretch.word.name} for {stretch.scope}.",
      )
    }

    var age = "24", shown: Text? = none, outgrown: Text? = none
    for reply in replies {
      if reply.starts_with("=== Trip") { age = reply.cut_text(" months old").0.last_bytes(2) }
      if shown is none and reply.contains(step) { shown = "shown at {age} months" }
      if reply.contains(growth) { outgrown = "outgrown at {age} months" }
    }

    marks = [shown, outgrown].filter_map(mark => mark)
    if marks.is_empty() { none } else { "{quirk.label()} ({marks.join(", ")})" }
  })
}

test "all year, with or without tantrums, the marks are just what has been printed" (seed: u32) {
  var game = Game(seed), replies = List<Text>(), rng = random.new(seed)
  while replies.last() is not some(last) or not last.contains("is three ===") {
    guess = rng.choice(shelves(game)) else panic("she has seen something")
    for line in ["offer {guess.name}", "no", "give up", ""] {
      replies.push(reply_to(edit game, line))
    }

    expect game.marks() == marks_by_hand(replies)
  }

  expect game.marks().count(marks => marks.contains("outgrown")) == 10
}

fn Game.suppose_all(edit self, names: [Text]) -> Text {
  reply_after(edit self, names.map(name => "suppose {name}"))
}

// The reply to a line that has to leave the game as it was.
fn Game.refusal_of(self, line: Str) -> Text {
  var after = copy self
  reply = reply_to(edit after, line)
  expect after == self
  reply
}

test "any one habit or word can be supposed and forgotten, and both reply as theory does" {
  quirk = each(all_quirks)
  var game = asking_for_gaga()
  empty = reply_to(edit game, "theory")
  expect empty.starts_with("Your theory is empty.")

  reply = reply_to(edit game, "suppose {quirk.label()}")
  expect reply.starts_with("Your theory: {quirk.label()}")
    and reply == reply_to(edit game, "theory")
  expect game.marks() == ["{quirk.label()} (in your theory)"]
  expect reply_to(edit game, "forget {quirk.label()}") == empty and game == asking_for_gaga()
}

test "what can't be supposed or forgotten is refused, with the reason and no change" {
  var game = asking_for_gaga()
  _ = game.suppose_all(["voicing", "doubling", "harmony", "car"])
  expect game.refusal_of("suppose swapping").contains("it clashes with harmony")
  expect game.refusal_of("{each("suppose", "forget")} banana")
    .starts_with("There's no habit or stretched word called banana.")
  expect game.refusal_of("suppose car") == "Car is already in your theory."
  expect game.refusal_of("suppose") == "Type suppose and then a word."

  expect game.suppose_all(["gliding", "ball"]).lines()[0]
    == "Your theory: harmony, doubling, voicing, gliding, car for everything on wheels, ball for everything round."
  expect game.refusal_of("suppose lisping").contains("at most 4 habits")
  expect game.refusal_of("suppose hat").contains("at most 2 stretched words")

  _ = enter(edit game, "forget gliding")
  expect game.refusal_of("forget gliding") == "Gliding isn't in your theory."
}

test "a new trip drops what she has outgrown, and says so, and it can't be supposed again" {
  var game = asking_for_gaga()
  _ = game.suppose_all(["voicing", "doubling", "harmony", "car"])
  expect reply_after(edit game, first_trip + ["", ""])
    .contains("tricks.\nDoubling has left your theory.\n")
  expect reply_to(edit game, "theory").lines()[0]
    == "Your theory: harmony, voicing, car for everything on wheels."
  expect game.marks().has("doubling (shown at 24 months, outgrown at 25 months)")
  expect game.refusal_of("suppose doubling").contains("she has outgrown it")
}

// Gives up on all that she asks for, and returns how the next trip, or her birthday, begins.
fn Game.skip_trip(edit self) -> Text {
  loop {
    reply = reply_after(edit self, ["give up", ""])
    if reply.starts_with("===") { return reply }
  }
}

test "a new trip drops an outgrown stretched word, but not a guess that was never right" {
  var game = Game(31)
  _ = game.suppose_all(["harmony", "lisping", "hat", "car"])
  expect not game.skip_trip().contains("theory")
  expect game.skip_trip().contains("Harmony and car have left your theory.")
  expect reply_to(edit game, "theory").lines()[0]
    == "Your theory: lisping, hat for everything you can wear."
  expect game.refusal_of("suppose car").contains("she has outgrown it")
}

test "a prediction has steps as on the way home, with habits in their listed order" {
  var game = asking_for_gaga()
  _ = game.suppose_all(["voicing", "doubling"])
  expect prediction_for(edit game, "chocolate").0 == "chacha"

  _ = game.suppose_all(["harmony", "car"])
  expect reply_to(edit game, "predict chocolate") == """
    Your theory calls the chocolate "gaga".
      -> koklat       She lets a later k, g, p, b or m take over the start.
      -> kaka         She says a long word's loudest syllable twice.
      -> gaga         She turns p, t and k into b, d and g before a vowel.
    """

  // She has seen no bus.
  expect prediction_for(edit game, "bus") == ("gar", ["car", "gar"])
  expect reply_to(edit game, "glossary {each("bus", "chocolate")}")
    == "That isn't in your glossary yet."
  expect game.refusal_of("predict unicorn") == "There's no unicorn anywhere in this game."
}

test "the word supposed first wins, but not over another's own thing, and bussie stays barred" (
  seed: u32,
) {
  var game = Game(seed)
  _ = game.suppose_all(["ball", "cookie"])
  expect prediction_for(edit game, "apple") == ("ball", ["ball"])
  expect prediction_for(edit game, "cookie") == ("cookie", [])
  expect game.refusal_of("suppose hat").contains("at most 2 stretched words")

  enter_all(edit game, ["forget ball", "suppose ball"])
  expect prediction_for(edit game, "apple") == ("cookie", ["cookie"])

  _ = enter(edit game, "suppose diminutive")
  expect prediction_for(edit game, "bus") == ("bus", [])
}

test "a theory is tested on her names and copies, and says what her word could mean" {
  var game = asking_for_gaga()
  expect game.respond("theory").lines == [
    "Your theory is empty. Type habits for what to suppose.",
    "Fits 0 of 4 from this trip.",
    `  car: she said "gar", and it gives "car".`,
    `  cat: she said "gat", and it gives "cat".`,
    `  bagel: she said "baybay", and it gives "bagel".`,
    `  cookie: she said "googoo", and it gives "cookie".`,
    `By your theory, nothing seen today could be "gaga".`,
    "",
    "[#~~.....................] cheerful | $6 | She wants: gaga",
  ]

  expect reply_to(edit game, "suppose voicing").lines()[1..] == [
    "Fits 2 of 4 from this trip.",
    `  bagel: she said "baybay", and it gives "bagel".`,
    `  cookie: she said "googoo", and it gives "googie".`,
    `By your theory, nothing seen today could be "gaga".`,
  ]
  expect reply_to(edit game, "suppose doubling").lines()[1..]
    == ["Fits 4 of 4 from this trip.", `By your theory, nothing seen today could be "gaga".`]

  all_three = `By your theory, "gaga" could be: taxi, chocolate, cracker.`
  expect reply_to(edit game, "suppose harmony").lines()[1..]
    == ["Fits 4 of 4 from this trip.", all_three]

  expect reply_after(edit game, ["say taxi", "point taxi", "theory"]).lines()[1..] == [
    "Fits 5 of 6 from this trip.",
    `  taxi: she said "gar", and it gives "gaga".`,
    `By your theory, "gaga" could be: chocolate, cracker.`,
    "Ruled out: taxi.",
  ]

  best = reply_to(edit game, "suppose car")
  expect best.lines()[1..]
    == ["Fits 6 of 6 from this trip.", `By your theory, "gaga" could be: chocolate, cracker.`]

  expect reply_to(edit game, "suppose gliding").lines()[1..4] == [
    "Fits 4 of 6 from this trip.",
    `  car: she said "gar", and it gives "gah".`,
    `  taxi: she said "gar", and it gives "gah".`,
  ]
  expect reply_to(edit game, "forget gliding") == best
  expect reply_to(edit game, "forget harmony")
    .contains(`  taxi: copying you, she said "gaga", and it gives "dada".`)
}

test "on a new trip, a theory is tested on that trip's words alone" {
  var game = asking_for_gaga()
  _ = game.suppose_all(["voicing", "doubling", "harmony", "car"])
  expect reply_after(edit game, first_trip + ["", "", "theory"]).lines()[1..] == [
    "Fits 0 of 2 from this trip.",
    `  helicopter: she said "hewagopga", and it gives "hellagopder".`,
    `  airplane: she said "bebwane", and it gives "bairblane".`,
  ]
  expect game.suppose_all(["backing", "gliding"]).lines()[1..] == ["Fits 2 of 2 from this trip."]
}

test "a made-up name is listed apart and isn't counted, and a theory never gives one" {
  var game = game_on_trip(31, 6)
  enter_all(edit game, ["point moon", "suppose gliding", "suppose diminutive", "suppose fronting"])

  expect enter(edit game, "suppose truck").lines()[1..5] == [
    "Fits 2 of 2 from this trip.",
    "Made-up names, which aren't counted:",
    `  moon: she said "nytie bawwie".`,
    "",
  ]
  expect enter(edit game, "predict {each("taxi", "helicopter")}").contains(`"truttie"`)
  expect enter(edit game, "predict moon").starts_with(`Your theory calls the moon "moonie".`)
}

test "all year, the true theory is accepted, fits every word and lists what she wants" (seed: u32) {
  var game = Game(seed)
  for _ in 0..trip_count {
    replies = replace_theory(edit game, true_suppositions(game))
    expect replies.all(reply => reply.starts_with("Your theory: "))

    nicknamed = copy speech_of(game).nicknamed
    while not trip_of(game).is_over() {
      if trip_of(game).phase is not :asking {
        _ = enter(edit game, if trip_of(game).phase is :understood { "no" } else { "" })
        continue
      }

      (want, stop) = (want_of(game), copy trip_of(game).stop())
      enter_all(edit game, ["point {stop.things[0].name}", "say {stop.chatter[0].name}"])

      heard = glossary_of(game).entries.filter(entry => entry.age_in_months == age_of(game))
      counted = heard.count(entry => entry.is_copy or not nicknamed.has(entry.thing))
      reply = enter(edit game, "theory")
      expect reply.contains("Fits {counted} of {counted} ") and not reply.contains("it gives")
      if nicknamed.has(want) {
        expect reply.contains("is a made-up name") and not reply.contains("could be")
      } else {
        listed = (reply.cut_text("could be: ").1 else "").cut('.').0
        expect listed.split_text(", ").has(want.name)
      }

      _ = enter(edit game, "offer {want.name}")
    }

    _ = enter(edit game, "")
  }
}

fn line_asking(inquiry: Inquiry) -> Text {
  match inquiry {
    :habits => "habits"
    :theory => "theory"
    :suppose(quirk) => "suppose {quirk.label()}"
    :forget(quirk) => "forget {quirk.label()}"
    :predict(thing) => "predict {thing.name}"
  }
}

test "the theory's commands reply the same, whatever her habits, unheard words and want are" (
  seed: u32,
  index: TripIndex,
  inquiries: List<Inquiry>,
) {
  var game = game_on_trip(seed, index + 1)
  _ = enter(edit game, "")
  if seed % 2 == 0 {
    enter_all(edit game, ["offer {want_of(game).name}", "no", ""])
  }

  other =
    trip_of(game).stop().things.first_where(thing => thing != want_of(game)) else panic("it's full")
  var twin = with_other_secrets(game, other)
  expect trip_of(twin).lexicon() != trip_of(game).lexicon() and want_of(twin) != want_of(game)
  for line in inquiries.map(line_asking) + true_suppositions(game) + ["habits", "theory"] {
    expect enter(edit twin, line) == enter(edit game, line)
  }
}

test "the theory's commands work at any time, and change nothing else all year" (
  seed: u32,
  inquiries: List<Inquiry>,
) {
  var plain = Game(seed), curious = Game(seed), rng = random.new(seed)
  lines = inquiries.map(line_asking) + ["habits", "theory", "predict bus", "suppose gliding"]
  while not has_ended(plain) {
    _ = enter(edit curious, lines[rng.below(lines.size)])
    action = [Action.point(3), :say(1), :solve, :no, :go, :go, :give_up][rng.below(7)]
    line = line_for(plain, action)
    printed = curious.respond(line).lines.filter(row => not row.ends_with(" left your theory."))
    expect printed == plain.respond(line).lines
    expect with_theory(curious, theory_of(plain)) == plain
  }

  expect enter(edit plain, "habits").contains("(shown at ")
  expect enter(edit plain, "predict bus") == `Your theory calls the bus "bus".`
  expect enter(edit plain, "theory").contains("\nFits ")

  truth = true_suppositions(plain)[0]
  expect enter(edit plain, truth).starts_with("Your theory: ")
  expect enter(edit plain, truth.replace("suppose", "forget")).starts_with("Your theory is empty.")
}

test "help has each of the theory's commands" {
  expect preview(Game(1), "help")
    .contains("\n  {each("habits", "suppose", "forget", "predict", "theory")} ")
}
