// These tests run the real main on a simulated machine. Those of the save are in saving.tests.
import json
import server/scenarios { becomes_true, read_file, run_command, start_command, write_file }
import ./tests/running { reply_in_new_run, without_wrapping }

pub fn with_machine(scene: fn()) {
  scenarios.run(main, autostart: false, settings: ["HOME=/home/parent"], scene)
}

test "she asks for the gaga, in lines that fit a terminal" with scenarios {
  with_machine(() => {
    result = run_command("--seed 1", input: "\nquit\nhelp\n")
    expect result.exit_code == 0 and result.stderr == ""
    expect result.stdout.ends_with("She wants: gaga\n\nBye-bye!\n")
    expect result.stdout.lines().all(line => line.size <= 79)
  })
}

test "each line is answered before the next is typed" with scenarios {
  with_machine(() => {
    process = start_command("")
    expect becomes_true(1s, () => process.stdout().ends_with("Enter to go on\n"))
    process.type_text("\n")
    expect becomes_true(1s, () => process.stdout().ends_with("She wants: gaga\n"))
    process.close_input()
    expect process.wait_for_exit(1s) == 0
  })
}

test "control characters and invalid bytes aren't printed back" with scenarios {
  with_machine(() => {
    result = run_command("", input: concat(["offer x", [27, 255], "\n"]))
    expect result.stdout.contains("There's no x\u{fffd}\u{fffd} here.")
  })
}

test "after the story, a later run prints the whole glossary, however it wraps" with scenarios {
  with_machine(() => {
    note = `Say "baw" \ {über} 日本語? ` + "x".repeat(100) + " and more".repeat(20)
    year = "note Baw: {note}\n" + "\nsay apple\npoint bus\ngive up\n".repeat(40)
    expect run_command("--seed 2 --save s", input: year).stdout.contains("is three ===")
    _ = run_command("--save s", input: "note gaga the end\n")

    printed = without_wrapping(run_command("--save s", input: "glossary\n").stdout)
    expect printed.contains("Your note on baw (24): {note} Your note on gaga (34): the end")

    var game = json.decode_saved<Game>(io.read("s/game.json"))
    page = game.respond("glossary").lines
    expect page.size > 40 and page.count(line => line.size > page_width) >= 2
    expect printed.ends_with(without_wrapping(page.join(" ")))
  })
}

// The last release whose saves had no words wrote this, for seed 23 on trip 5.
const save_v1: [u8] = embed "golden/save_v1.json"

// Lines that finish that trip, each with part of what that release replied.
const rest_of_trip: List<(Text, Text)> = [
  ("look", "[##~~~...................] restless | $6 | She wants: bussie"),
  ("point bus", `You point at the bus. "Bussie!" That's the word she's been using.`),
  ("say bussie", `corrects you. "Bussie!" She thumps out the word as it sounds to her: 1 beat.`),
  ("say bike", `Bike? She tries the word herself. "Bykie!"`),
  ("offer bus", `The bus! She sags with relief. "Bussie!"`),
  ("no", "[####....................] cheerful | $6 | Enter to go on"),
  ("", `She points at the bucket. "Biggie kuppie!"`),
  ("offer airplane", `"Epwie!"`),
  ("no", "but not today"),
  ("", "She wants: swippie"),
  ("offer slippers", `"Swippie!"`),
  ("yes", "[######..................] restless | $1 | Enter to go on"),
  (
    "",
    `"Bussie" was the bus, as you worked out. At 25 months it was buh. -> bussie She cuts a word short and adds -ie. "Epwie"`,
  ),
  ("glossary bus", "bus: buh (25) -> bussie (28-30) Your note on bussie (30): something outside?"),
]

test "a save from before trips kept their words finishes its trip as it would have" with scenarios {
  with_machine(() => {
    write_file("at_once/game.json", save_v1)
    write_file("in_turns/game.json", save_v1)
    var printed = run_command("--save in_turns").stdout, typed = ""
    for (line, expected) in rest_of_trip {
      recap = run_command("--save in_turns").stdout
      reply = run_command("--save in_turns", input: "{line}\n").stdout.trim_prefix(recap)
      expect without_wrapping(reply).contains(expected)
      printed += reply
      typed += "{line}\n"
    }

    // Quitting between the moves made no difference.
    expect run_command("--save at_once", input: typed).stdout == printed
  })
}

test "a save from before trips kept their words keeps its whole glossary, and gains its words"
    with scenarios {
  with_machine(() => {
    write_file("s/game.json", save_v1)
    _ = run_command("--save s")
    (was, now) = (json.parse(save_v1), json.parse(read_file("s/game.json") else ""))
    expect was.at("glossary").at("entries").items().count() == 48
    expect now.at("glossary").json() == was.at("glossary").json()
    expect now.at("trip").at("speech").json().contains(`"name":"bussie"`)
  })
}

// The last release without theories wrote this, for seed 31 at the first request of trip 2.
const save_before_theories: [u8] = embed "golden/save_before_theories.json"

test "a save from before theories opens with an empty one, and goes on as it would have"
    with scenarios {
  with_machine(() => {
    write_file("s/game.json", save_before_theories)
    theory = reply_in_new_run("theory")
    expect theory.contains("Your theory is empty.")
    expect theory.ends_with("[##~~....................] cheerful | $6 | She wants: boggo\n")

    habits = without_wrapping(reply_in_new_run("habits"))
    expect habits.contains("syllable twice. (outgrown at 25 months)") and habits.count("(") == 1

    (was, now) = (json.parse(save_before_theories), json.parse(read_file("s/game.json") else ""))
    for part in ["glossary", "child"] { expect now.at(part).json() == was.at(part).json() }
    expect now.at("trip").json().replace(`,"hints":[]`, "") == was.at("trip").json()

    _ = reply_in_new_run("suppose stopping")
    expect reply_in_new_run("say car").contains(`She tries the word herself. "Gah!"`)
    expect reply_in_new_run("give up").contains(`She leans toward the soda. "Soga!"`)
    expect reply_in_new_run("give up").contains(`She waves at the lollipop. "WOWEEBOP!"`)
  })
}

test "a save from before theories that stopped on the way home has that one's marks"
    with scenarios {
  with_machine(() => {
    save = save_before_theories.replace(`"phase":"asking"`, `"phase":"tantrum"`)
    write_file("s/game.json", save)
    expect run_command("--save s").stdout.count("  -> ") == 3
    expect reply_in_new_run("habits").count("(shown at 25 months)") == 3
    expect reply_in_new_run("").contains("Trip 3 of 8")
    expect reply_in_new_run("habits").count("(shown at 25 months") == 3
  })
}

// The last release that crossed nothing off wrote this, for seed 31 at her first request.
const save_before_hints: [u8] = embed "golden/save_before_hints.json"

test "a save from before crossing off opens as it was, and crosses off from then on"
    with scenarios {
  with_machine(() => {
    write_file("s/game.json", save_before_hints)
    expect reply_in_new_run("theory").lines()[1..] == [
      "Your theory: harmony, doubling, voicing.",
      "Fits 4 of 4 from this trip.",
      `By your theory, "gaga" could be: taxi, chocolate, cracker.`,
      "",
      "[#~~.....................] cheerful | $6 | She wants: gaga",
    ]

    (was, now) = (json.parse(save_before_hints), json.parse(read_file("s/game.json") else ""))
    for part in ["glossary", "theory"] { expect now.at(part).json() == was.at(part).json() }

    _ = reply_in_new_run("is it sweet?")
    expect reply_in_new_run("theory").contains("could be: chocolate.\nRuled out: taxi, cracker.\n")
  })
}

test "the example in README.md runs as it's shown" with scenarios {
  with_machine(() => {
    printed = run_command("--save rosa --seed 31", input: "\nis it sweet?\nsay chocolate\n").stdout
    expect printed.contains("""
      The snack aisle: bagel, chocolate, cookie, cracker, honey.
        She spots the bagel. "Baybay!"
        She shows you the cookie. "Googoo!"

      Then she grabs your sleeve with both hands. "Gaga!"

      [#~~.....................] cheerful | $6 | She wants: gaga

      Is it sweet? She nods. Yes.

      [##~~~...................] restless | $6 | She wants: gaga

      The chocolate! She beams. You are a genius. "Gaga!"
      It costs $2. Can she have it?
      """)
  })
}
