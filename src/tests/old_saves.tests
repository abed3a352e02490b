// Saves that earlier releases wrote still open, and finish their trip as they would have.
import codec
import json
import sha256
import server/scenarios { read_file, run_command, write_file }
import ../game { Game, trip_of }
import ../habits { Habit }
import ../main { with_machine }
import ../quirks
import ../speech { Speech, Stretch }
import ../things { Thing }
import ../trip { Trip }
import ./peeking { finish_trip }
import ./playing { enter }
import ./running { reply_in_new_run, without_wrapping }

// The last release whose saves had no words wrote this, for seed 23 on trip 5.
const save_v1: [u8] = embed "../golden/save_v1.json"

// Lines that finish that trip, each with part of what that release replied.
const rest_of_trip: List<(Text, Text)> = [
  ("look", "[##~~~...................] restless | $6 | She wants: bussie"),
  ("point bus", `You point at the bus. "Bussie!" That's the word she's been using.`),
  ("say bussie", `corrects you. "Bussie!" She thumps out the word as it sounds to her: 1 beat.`),
  ("say bike", `Bike? She tries the word herself. "Bykie!"`),
  ("offer bus", `The bus! She sags with relief. "Bussie!"`),
  ("no", "[####....................] cheerful | $6 | Enter to go on"),
  ("", `She points at the bucket. "Biggie kuppie!"`),
  ("offer airplane", `"Epwie!"`),
  ("no", "but not today"),
  ("", "She wants: swippie"),
  ("offer slippers", `"Swippie!"`),
  ("yes", "[######..................] restless | $1 | Enter to go on"),
  (
    "",
    `"Bussie" was the bus, as you worked out. At 25 months it was buh. -> bussie She cuts a word short and adds -ie. "Epwie"`,
  ),
  ("glossary bus", "bus: buh (25) -> bussie (28-30) Your note on bussie (30): something outside?"),
]

test "a save from before trips kept their words finishes its trip as it would have" with scenarios {
  with_machine(() => {
    write_file("at_once/game.json", save_v1)
    write_file("in_turns/game.json", save_v1)
    var printed = run_command("--save in_turns").stdout, typed = ""
    for (line, expected) in rest_of_trip {
      recap = run_command("--save in_turns").stdout
      reply = run_command("--save in_turns", input: "{line}\n").stdout.trim_prefix(recap)
      expect without_wrapping(reply).contains(expected)
      printed += reply
      typed += "{line}\n"
    }

    // Quitting between the moves made no difference.
    expect run_command("--save at_once", input: typed).stdout == printed
  })
}

test "a save from before trips kept their words keeps its whole glossary, and gains its words"
    with scenarios {
  with_machine(() => {
    write_file("s/game.json", save_v1)
    _ = run_command("--save s")
    (was, now) = (json.parse(save_v1), json.parse(read_file("s/game.json") else ""))
    expect was.at("glossary").at("entries").items().count() == 48
    expect now.at("glossary").json() == was.at("glossary").json()
    expect now.at("trip").at("speech").json().contains(`"name":"bussie"`)
  })
}

// The trip in a save from before trips kept their words, if she had talked as `speech` does.
fn trip_saved_with(speech: Speech) -> Trip {
  was = json.parse(save_v1).at("trip").at("speech").json()
  now = json.object()
    .put("habits", speech.habits.map(habit => "{habit.name}"))
    .put("stretches", speech.stretches.map(stretch => "{stretch.name}"))
    .put("nicknamed", speech.nicknamed.map(thing => "{thing.name}"))
    .finish()
  trip_of(json.decode_saved<Game>(save_v1.replace(was, now)))
}

// Everything about her words that a trip can show.
fn words_of(trip: Trip) -> Text {
  Thing.all
    .map(thing => {
      term = trip.lexicon().term(thing)
      steps = term.steps.map(step => "{step.form}: {step.reason}").join("; ")
      "{thing.name}, {term.meant}, {term.beats}, {term.name}, {term.copied}, {steps}\n"
    })
    .join("")
}

// No child had more than four habits.
fn sets_of_habits_from(first: Habit) -> List<List<Habit>> {
  var sets: List<List<Habit>> = [[first]]
  for habit in Habit.all[Int(first) + 1..] {
    sets += sets.filter(set => set.size < 4).map(set => set + [habit])
  }

  sets
}

// These digests were taken with the last release whose saves had no words. Don't take them again:
// if this fails, a change would alter the words of a trip that's under way in such a save.
test "a save from before trips kept their words has that release's, however she talks" {
  set_time_limit(120s)
  (first, expected) = each(
    (Habit.shortening, "ffe45deb0e94b9a7"),
    (Habit.diminutive, "c936a82fb7ad448b"),
    (Habit.simplifying, "4e532bcd6b72d16c"),
    (Habit.swapping, "d230ec1ce9a33cfe"),
    (Habit.harmony, "c0ec18e43d914eda"),
    (Habit.doubling, "84d9d46af7a096a0"),
    (Habit.no_endings, "24f4f33d907901b7"),
    (Habit.no_beginning, "b90eb4a6c92474d9"),
    (Habit.stopping, "88f8eda0c534896d"),
    (Habit.lisping, "1b3133a10abe9105"),
    (Habit.fronting, "6b47f22411bc2047"),
    (Habit.backing, "6f5cd5376b7d42b8"),
    (Habit.voicing, "b73742732c6f41e5"),
    (Habit.gliding, "eeb4c0effffe93f3"),
  )
  var hash = sha256.Sha256.new()
  for at, habits in sets_of_habits_from(first) {
    stretches = [Stretch.all[at % Stretch.all.size]]
    for speech in [Speech { habits }, Speech { habits, stretches, nicknamed: Thing.all }] {
      hash.add(words_of(trip_saved_with(speech)))
    }
  }

  expect codec.hex(hash.digest()[..8]) == expected
}

test "the steps that an earlier release saved are still known for what they show" {
  quirk = each(quirks.all_quirks)
  trip = trip_saved_with(match quirk {
    :habit(habit) => Speech { habits: [habit], nicknamed: [:moon] }
    :stretch(stretch) => Speech { stretches: [stretch], nicknamed: [:moon] }
  })

  expect quirks.shown_by(Thing.all.flat_map(thing => trip.lexicon().term(thing).steps)) == [quirk]
}

test "after a trip that was saved with bussie she stops saying it, but the glossary keeps it" {
  var game = json.decode_saved<Game>(save_v1)
  expect finish_trip(edit game).contains(`"Bussie" was the bus`)
  expect enter(edit game, "").contains("Trip 6 of 8")
  expect trip_of(game).lexicon().term(:bus).name == "bus"
    and trip_of(game).lexicon().term(:bus).copied == "bus"
  expect enter(edit game, "glossary bus").contains("bus: buh (25) -> bussie (28-30)")
}

// The last release that allowed the word wrote this, for seed 14 just after she had said it.
const save_with_gaybo: [u8] = embed "../golden/save_with_gaybo.json"

test "a trip that was saved with gaybo keeps it to its end, and the glossary for good" {
  var game = json.decode_saved<Game>(save_with_gaybo)
  expect enter(edit game, "point bagel").starts_with(`You point at the bagel. "GAYBO!"`)
  _ = finish_trip(edit game)
  expect enter(edit game, "").contains("Trip 6 of 8")
  expect trip_of(game).lexicon().term(:bagel).name != "gaybo"
  expect enter(edit game, "glossary bagel").contains("bagel: gaybo (30)")
}

// The last release without theories wrote this, for seed 31 at the first request of trip 2.
const save_before_theories: [u8] = embed "../golden/save_before_theories.json"

test "a save from before theories opens with an empty one, and goes on as it would have"
    with scenarios {
  with_machine(() => {
    write_file("s/game.json", save_before_theories)
    theory = reply_in_new_run("theory")
    expect theory.contains("Your theory is empty.")
    expect theory.ends_with("[##~~....................] cheerful | $6 | She wants: boggo\n")

    habits = without_wrapping(reply_in_new_run("habits"))
    expect habits.contains("syllable twice. (outgrown at 25 months)") and habits.count("(") == 1

    (was, now) = (json.parse(save_before_theories), json.parse(read_file("s/game.json") else ""))
    for part in ["glossary", "child"] { expect now.at(part).json() == was.at(part).json() }
    expect now.at("trip").json().replace(`,"hints":[]`, "") == was.at("trip").json()

    _ = reply_in_new_run("suppose stopping")
    expect reply_in_new_run("say car").contains(`She tries the word herself. "Gah!"`)
    expect reply_in_new_run("give up").contains(`She leans toward the soda. "Soga!"`)
    expect reply_in_new_run("give up").contains(`She waves at the lollipop. "WOWEEBOP!"`)
  })
}

test "a save from before theories that stopped on the way home has that one's marks"
    with scenarios {
  with_machine(() => {
    save = save_before_theories.replace(`"phase":"asking"`, `"phase":"tantrum"`)
    write_file("s/game.json", save)
    expect run_command("--save s").stdout.count("  -> ") == 3
    expect reply_in_new_run("habits").count("(shown at 25 months)") == 3
    expect reply_in_new_run("").contains("Trip 3 of 8")
    expect reply_in_new_run("habits").count("(shown at 25 months") == 3
  })
}

// The last release that crossed nothing off wrote this, for seed 31 at her first request.
const save_before_hints: [u8] = embed "../golden/save_before_hints.json"

test "a save from before crossing off opens as it was, and crosses off from then on"
    with scenarios {
  with_machine(() => {
    write_file("s/game.json", save_before_hints)
    expect reply_in_new_run("theory").lines()[1..] == [
      "Your theory: harmony, doubling, voicing.",
      "Fits 4 of 4 from this trip.",
      `By your theory, "gaga" could be: taxi, chocolate, cracker.`,
      "",
      "[#~~.....................] cheerful | $6 | She wants: gaga",
    ]

    (was, now) = (json.parse(save_before_hints), json.parse(read_file("s/game.json") else ""))
    for part in ["glossary", "theory"] { expect now.at(part).json() == was.at(part).json() }

    _ = reply_in_new_run("is it sweet?")
    expect reply_in_new_run("theory").contains("could be: chocolate.\nRuled out: taxi, cracker.\n")
  })
}
