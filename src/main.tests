// These tests run the real main on a simulated machine.
import json
import server/scenarios {
  CommandResult, HostProcess, becomes_true, check_all_or_nothing, power_loss, read_file,
  run_command, set_disk_fault, start_command, write_file,
}

fn with_machine(scene: fn()) {
  scenarios.run(main, autostart: false, settings: ["HOME=/home/parent"], scene)
}

test "she asks for the gaga, in lines that fit a terminal" with scenarios {
  with_machine(() => {
    result = run_command("--seed 1", input: "\nquit\nhelp\n")
    expect result.exit_code == 0 and result.stderr == ""
    expect result.stdout.ends_with("She wants: gaga\n\nBye-bye!\n")
    expect result.stdout.lines().all(line => line.size <= 79)
  })
}

test "each line is answered before the next is typed" with scenarios {
  with_machine(() => {
    process = start_command("")
    expect becomes_true(1s, () => process.stdout().ends_with("Enter to go on\n"))
    process.type_text("\n")
    expect becomes_true(1s, () => process.stdout().ends_with("She wants: gaga\n"))
    process.close_input()
    expect process.wait_for_exit(1s) == 0
  })
}

test "control characters and invalid bytes aren't printed back" with scenarios {
  with_machine(() => {
    result = run_command("", input: concat(["offer x", [27, 255], "\n"]))
    expect result.stdout.contains("There's no x\u{fffd}\u{fffd} here.")
  })
}

test "a later run carries on in the middle of a request, with the glossary" with scenarios {
  with_machine(() => {
    _ = run_command("--seed 1", input: "\nnote gaga urgent\nis it food\n")
    expect read_file("/home/parent/.local/share/gaga/game.json") is not none
    later = run_command(each("", "--seed 1"), input: "glossary\n").stdout
    expect later.starts_with("Welcome back.")
    expect later.contains("[##~~~...................] restless | $6 | She wants: gaga")
    expect later.contains("Your note on gaga (24): urgent")
  })
}

test "another seed doesn't replace a saved child, but can have its own folder" with scenarios {
  with_machine(() => {
    _ = run_command("--seed 1")
    expect run_command("--seed 2") == CommandResult {
      exit_code: 1,
      stderr: "gaga: a child from another seed is saved here, so choose a new folder with --save\n",
    }

    expect run_command("--seed 2 --save other").stdout.starts_with("SHE WANTS THE GAGA")
  })
}

// Cuts one thing out of the trip's words.
fn without_term(save: Str, thing: Str) -> Text {
  terms = json.parse(save).at("trip").at("speech").at("terms").items()
  term = terms.first_where(term => term.at("thing").as_text() == thing) else panic("it's there")
  save.replace("{term.json()},", "")
}

test "a damaged save is reported and left alone" with scenarios {
  with_machine(() => {
    _ = run_command("--save s", input: "\n")
    good = read_file("s/game.json") else panic("it was saved")
    damaged: Text = each(
      "",
      good.first_bytes(200),
      good.replace(`"at":1`, `"at":9`),
      good.replace(`"upset":0`, `"upset":99`),
      without_term(good, "airplane"),
      good.replace(`"phase":"asking"`, `"phase":"understood"`).replace(`"at":1`, `"at":0`),
    )
    write_file("s/game.json", damaged)
    result = run_command("--save s", input: "\n")
    expect result.exit_code == 1 and result.stderr.contains("game.json is damaged")
    expect read_file("s/game.json") == damaged
  })
}

test "a word that has been blanked in the save doesn't crash the game" with scenarios {
  with_machine(() => {
    _ = run_command("--save s")
    good = read_file("s/game.json") else panic("it was saved")
    write_file("s/game.json", good.replace(`"name":"gaga"`, `"name":""`))
    result = run_command("--save s", input: "\n")
    expect result.exit_code == 0 and result.stdout.contains(`"!"`)
  })
}

test "a second run at the same time is turned away, and a killed one loses nothing" with scenarios {
  with_machine(() => {
    first = start_command("")
    first.type_text("note gaga first\n")
    expect becomes_true(1s, () => first.stdout().contains(`Noted under "gaga".`))
    expect run_command("", input: "note gaga second\n") == CommandResult {
      exit_code: 1,
      stderr: "gaga: this game is already being played somewhere else\n",
    }

    first.signal(:kill)
    _ = first.wait_for_exit(1s)
    page = run_command("", input: "glossary\n").stdout
    expect page.contains("(24): first") and not page.contains("(24): second")
  })
}

// Starts a run, and waits until it wants its first line.
fn leave_open(arguments: Str) -> HostProcess {
  process = start_command(arguments)
  expect becomes_true(1s, () => process.stdout().ends_with("Enter to go on\n"))
  process
}

// Types a line, and expects the run to stop with this message in place of any reply.
fn expect_stop(process: HostProcess, line: Str, message: Str) {
  printed = process.stdout()
  process.type_text("{line}\n")
  expect process.wait_for_exit(1s) == 1
  expect (process.stdout(), process.stderr()) == (printed, "gaga: {message}\n")
}

const replaced = "the save was replaced while this game was open, and has been left as it is"

fn files_in(folder: Path) -> List<(Text, List<u8>)> {
  io.list_names(folder).map(name => (name, io.read("{folder}/{name}")))
}

test "a run that was left open doesn't overwrite the child who has taken over its folder"
    with scenarios {
  with_machine(() => {
    first = leave_open("--save kid --seed 1")
    io.rename("kid", "aside")
    _ = run_command("--save kid --seed 31", input: "\nnote gaga sweet, not round\nquit\n")
    before = (files_in("kid"), files_in("aside"))
    expect_stop(first, "", replaced)
    expect (files_in("kid"), files_in("aside")) == before
    expect run_command("--save kid", input: "glossary\n").stdout.contains("(24): sweet, not round")
  })
}

test "a run doesn't overwrite a later or a damaged save that's copied over its own" with scenarios {
  with_machine(() => {
    _ = run_command("--save other --seed 1", input: "note gaga one more\n")
    copied: Text = each(read_file("other/game.json") else panic("it was saved"), "\{")
    first = leave_open("--save kid --seed 1")
    write_file("kid/game.json", copied)
    expect_stop(first, "", replaced)
    expect read_file("kid/game.json") == copied
  })
}

// Each of these changes the game, when it's typed in the parking lot.
const changes: List<Text> = ["", "note gaga mine", "suppose voicing"]

test "whatever has taken the save's place is left alone by every kind of change" with scenarios {
  with_machine(() => {
    _ = run_command("--save other --seed 31")
    if each(true, false) { _ = run_command("--save kid --seed 1") }
    process = leave_open("--save kid --seed 1")
    earlier = io.read_text("kid/game.json")
    process.type_text("note gaga first\n")
    expect becomes_true(1s, () => process.stdout().contains(`Noted under "gaga".`))

    own = io.read_text("kid/game.json")
    other: Text = each(
      io.read_text("other/game.json"),
      earlier,
      own.replace("first", "fresh"),
      own + "\n",
      own.first_bytes(200),
      "",
    )
    write_file("kid/game.json", other)

    // Reading changes nothing, so it's still answered.
    process.type_text("glossary\n")
    expect becomes_true(1s, () => process.stdout().contains("(24): first"))
    expect_stop(process, each(changes), replaced)
    expect files_in("kid") == [("game.json", copy other.bytes)]
  })
}

test "a save that arrives between a run's loading and its first save is left alone" with scenarios {
  with_machine(() => {
    io.make_folders("kid")
    if each(true, false) { _ = run_command("--save kid --seed 1") }
    var file = saving.SaveFile("kid")
    game = saving.load(edit file) else Game(1)
    _ = run_command("--save kid --seed 1", input: "note gaga just now\n")
    arrived = files_in("kid")
    expect saving.save(edit file, game) fails error.Error { .. }
    expect files_in("kid") == arrived
  })
}

test "a save that's simply gone is written again, unless its folder has gone too" with scenarios {
  with_machine(() => {
    process = leave_open("--save kid --seed 1")
    io.remove("kid/game.json")
    process.type_text("note gaga first\nnote gaga second\n")
    expect becomes_true(1s, () => process.stdout().count(`Noted under "gaga".`) == 2)
    expect (read_file("kid/game.json") else "").contains(`"text":"second"`)

    io.remove_tree("kid")
    expect_stop(process, "", `"kid/game.json": no such file or folder`)
    expect not io.exists("kid")
  })
}

test "whatever fails, a move is saved whole or not at all" with scenarios {
  with_machine(() => {
    _ = run_command("--seed 1", input: "note gaga keep this\n")
    check_all_or_nothing("", input: "\n")
  })
}

test "a word or a note that has been shown survives a power cut" with scenarios {
  with_machine(() => {
    process = start_command("--seed 31")
    process.type_text("\nsay chocolate\nnote gaga at last\n")
    expect becomes_true(1s, () => process.stdout().contains(`Noted under "gaga".`))
    power_loss()
    page = run_command("", input: "glossary\n").stdout
    expect page.contains("  chocolate: gaga (24)\n") and page.contains("gaga (24): at last\n")
  })
}

test "a note that can't be saved isn't confirmed, and the older ones are kept" with scenarios {
  with_machine(() => {
    process = start_command("--seed 1")
    process.type_text("note gaga first\n")
    expect becomes_true(1s, () => process.stdout().contains(`Noted under "gaga".`))
    set_disk_fault(:full)
    process.type_text("note gaga second\n")
    expect process.wait_for_exit(1s) == 1 and process.stdout().count(`Noted under "gaga".`) == 1

    set_disk_fault(:ok)
    page = run_command("", input: "glossary\n").stdout
    expect page.contains("(24): first") and not page.contains("(24): second")
  })
}

fn without_wrapping(text: Str) -> Text { text.words().list().join(" ") }

test "after the story, a later run prints the whole glossary, however it wraps" with scenarios {
  with_machine(() => {
    note = `Say "baw" \ {über} 日本語? ` + "x".repeat(100) + " and more".repeat(20)
    year = "note Baw: {note}\n" + "\nsay apple\npoint bus\ngive up\n".repeat(40)
    expect run_command("--seed 2 --save s", input: year).stdout.contains("is three ===")
    _ = run_command("--save s", input: "note gaga the end\n")

    printed = without_wrapping(run_command("--save s", input: "glossary\n").stdout)
    expect printed.contains("Your note on baw (24): {note} Your note on gaga (34): the end")

    var game = json.decode_saved<Game>(io.read("s/game.json"))
    page = game.respond("glossary").lines
    expect page.size > 40 and page.count(line => line.size > page_width) >= 2
    expect printed.ends_with(without_wrapping(page.join(" ")))
  })
}

// The last release whose saves had no words wrote this, for seed 23 on trip 5.
const save_v1: [u8] = embed "golden/save_v1.json"

// Lines that finish that trip, each with part of what that release replied.
const rest_of_trip: List<(Text, Text)> = [
  ("look", "[##~~~...................] restless | $6 | She wants: bussie"),
  ("point bus", `You point at the bus. "Bussie!" That's the word she's been using.`),
  ("say bussie", `corrects you. "Bussie!" She thumps out the word as it sounds to her: 1 beat.`),
  ("say bike", `Bike? She tries the word herself. "Bykie!"`),
  ("offer bus", `The bus! She sags with relief. "Bussie!"`),
  ("no", "[####....................] cheerful | $6 | Enter to go on"),
  ("", `She points at the bucket. "Biggie kuppie!"`),
  ("offer airplane", `"Epwie!"`),
  ("no", "but not today"),
  ("", "She wants: swippie"),
  ("offer slippers", `"Swippie!"`),
  ("yes", "[######..................] restless | $1 | Enter to go on"),
  (
    "",
    `"Bussie" was the bus, as you worked out. At 25 months it was buh. -> bussie She cuts a word short and adds -ie. "Epwie"`,
  ),
  ("glossary bus", "bus: buh (25) -> bussie (28-30) Your note on bussie (30): something outside?"),
]

test "a save from before trips kept their words finishes its trip as it would have" with scenarios {
  with_machine(() => {
    write_file("at_once/game.json", save_v1)
    write_file("in_turns/game.json", save_v1)
    var printed = run_command("--save in_turns").stdout, typed = ""
    for (line, expected) in rest_of_trip {
      recap = run_command("--save in_turns").stdout
      reply = run_command("--save in_turns", input: "{line}\n").stdout.trim_prefix(recap)
      expect without_wrapping(reply).contains(expected)
      printed += reply
      typed += "{line}\n"
    }

    // Quitting between the moves made no difference.
    expect run_command("--save at_once", input: typed).stdout == printed
  })
}

test "a save from before trips kept their words keeps its whole glossary, and gains its words"
    with scenarios {
  with_machine(() => {
    write_file("s/game.json", save_v1)
    _ = run_command("--save s")
    (was, now) = (json.parse(save_v1), json.parse(read_file("s/game.json") else ""))
    expect was.at("glossary").at("entries").items().count() == 48
    expect now.at("glossary").json() == was.at("glossary").json()
    expect now.at("trip").at("speech").json().contains(`"name":"bussie"`)
  })
}

// The reply to a line, in a run of its own.
fn reply_in_new_run(line: Str) -> Text {
  recap = run_command("--save s").stdout
  run_command("--save s", input: "{line}\n").stdout.trim_prefix(recap)
}

// A test that calls this is run once for each way of ending.
fn quit_or_cut_power(process: HostProcess) {
  if each(true, false) {
    power_loss()
  } else {
    process.type_text("quit\n")
    expect process.wait_for_exit(1s) == 0
  }
}

test "a theory and its marks are the same after quitting or a power cut" with scenarios {
  with_machine(() => {
    process = start_command("--save s --seed 31")
    process.type_text("\ngive up\ngive up\ngive up\n" + each("", "\n"))
    process.type_text("suppose hat\nsuppose voicing\nsuppose ball\nforget hat\nsuppose car\n")
    process.type_text("note gaga done\nhabits\ntheory\nnote gaga again\n")
    expect becomes_true(1s, () => process.stdout().count(`Noted under "gaga".`) == 2)
    printed = process.stdout()
    quit_or_cut_power(process)

    (habits, theory) = (reply_in_new_run("habits"), reply_in_new_run("theory"))
    expect habits.contains("(in your theory, shown at 24 months)")
    expect theory.contains("voicing, ball for everything round, car for everything on wheels.")
    expect printed.contains(habits + theory)
  })
}

test "whatever fails, a change to the theory is saved whole or not at all" with scenarios {
  with_machine(() => {
    _ = run_command("--seed 31", input: "suppose voicing\n")
    check_all_or_nothing("", input: "suppose car\n")
  })
}

// The last release without theories wrote this, for seed 31 at the first request of trip 2.
const save_before_theories: [u8] = embed "golden/save_before_theories.json"

test "a save from before theories opens with an empty one, and goes on as it would have"
    with scenarios {
  with_machine(() => {
    write_file("s/game.json", save_before_theories)
    theory = reply_in_new_run("theory")
    expect theory.contains("Your theory is empty.")
    expect theory.ends_with("[##~~....................] cheerful | $6 | She wants: boggo\n")

    habits = without_wrapping(reply_in_new_run("habits"))
    expect habits.contains("syllable twice. (outgrown at 25 months)") and habits.count("(") == 1

    (was, now) = (json.parse(save_before_theories), json.parse(read_file("s/game.json") else ""))
    for part in ["glossary", "child"] { expect now.at(part).json() == was.at(part).json() }
    expect now.at("trip").json().replace(`,"hints":[]`, "") == was.at("trip").json()

    _ = reply_in_new_run("suppose stopping")
    expect reply_in_new_run("say car").contains(`She tries the word herself. "Gah!"`)
    expect reply_in_new_run("give up").contains(`She leans toward the soda. "Soga!"`)
    expect reply_in_new_run("give up").contains(`She waves at the lollipop. "WOWEEBOP!"`)
  })
}

test "a save from before theories that stopped on the way home has that one's marks"
    with scenarios {
  with_machine(() => {
    save = save_before_theories.replace(`"phase":"asking"`, `"phase":"tantrum"`)
    write_file("s/game.json", save)
    expect run_command("--save s").stdout.count("  -> ") == 3
    expect reply_in_new_run("habits").count("(shown at 25 months)") == 3
    expect reply_in_new_run("").contains("Trip 3 of 8")
    expect reply_in_new_run("habits").count("(shown at 25 months") == 3
  })
}

test "what's ruled out is the same after quitting or a power cut" with scenarios {
  with_machine(() => {
    (seed, moves, left, ruled_out) = each(
      (31, "say taxi\nis it sweet?", "chocolate", "taxi, cracker"),
      (31, "offer cracker", "taxi, chocolate", "cracker"),
      (34, "say gaga", "carrot", "avocado"),
    )
    process = start_command("--save s --seed {seed}")
    process.type_text("\nsuppose harmony\nsuppose doubling\nsuppose voicing\n{moves}\ntheory\n")
    meanings = "could be: {left}.\nRuled out: {ruled_out}.\n"
    expect becomes_true(1s, () => process.stdout().contains(meanings))
    printed = process.stdout()
    quit_or_cut_power(process)

    theory = reply_in_new_run("theory")
    expect theory.contains(meanings) and printed.ends_with(theory)
  })
}

// The last release that crossed nothing off wrote this, for seed 31 at her first request.
const save_before_hints: [u8] = embed "golden/save_before_hints.json"

test "a save from before crossing off opens as it was, and crosses off from then on"
    with scenarios {
  with_machine(() => {
    write_file("s/game.json", save_before_hints)
    expect reply_in_new_run("theory").lines()[1..] == [
      "Your theory: harmony, doubling, voicing.",
      "Fits 4 of 4 from this trip.",
      `By your theory, "gaga" could be: taxi, chocolate, cracker.`,
      "",
      "[#~~.....................] cheerful | $6 | She wants: gaga",
    ]

    (was, now) = (json.parse(save_before_hints), json.parse(read_file("s/game.json") else ""))
    for part in ["glossary", "theory"] { expect now.at(part).json() == was.at(part).json() }

    _ = reply_in_new_run("is it sweet?")
    expect reply_in_new_run("theory").contains("could be: chocolate.\nRuled out: taxi, cracker.\n")
  })
}

test "the example in README.md runs as it's shown" with scenarios {
  with_machine(() => {
    printed = run_command("--save rosa --seed 31", input: "\nis it sweet?\nsay chocolate\n").stdout
    expect printed.contains("""
      The snack aisle: bagel, chocolate, cookie, cracker, honey.
        She spots the bagel. "Baybay!"
        She shows you the cookie. "Googoo!"

      Then she grabs your sleeve with both hands. "Gaga!"

      [#~~.....................] cheerful | $6 | She wants: gaga

      Is it sweet? She nods. Yes.

      [##~~~...................] restless | $6 | She wants: gaga

      The chocolate! She beams. You are a genius. "Gaga!"
      It costs $2. Can she have it?
      """)
  })
}
