// What's saved is there in the next run, whatever fails, and no run writes over another's save.
// Saves from earlier releases are in tests/old_saves.tests.
import server/scenarios {
  CommandResult, HostProcess, becomes_true, check_all_or_nothing, power_loss, read_file,
  run_command, set_disk_fault, start_command, write_file,
}
import ./game { child_of, trip_of }
import ./main { with_machine, with_settings }
import ./narration
import ./tests/playing { enter_all }
import ./tests/running { leave_open, quit_or_cut_power, reply_in_new_run }

test "a saved game reads back the same, and can be recapped, in every phase" {
  var game = Game(1)
  lines: List<Text> = [
    "",
    "say gaga",
    "say {child_of(game).gaga.name}",
    "no",
    "",
    "give up",
    "give up",
  ]
  enter_all(edit game, lines[..each(0..=7)])
  loaded = json.decode_saved<Game>(json.encode(game))
  expect loaded == game and loaded.recap().last() == narration.status(trip_of(game))
}

test "a later run carries on in the middle of a request, with the glossary" with scenarios {
  with_machine(() => {
    _ = run_command("--seed 1", input: "\nnote gaga urgent\nis it food\n")
    expect read_file("/home/parent/.local/share/gaga/game.json") is not none
    later = run_command(each("", "--seed 1"), input: "glossary\n").stdout
    expect later.starts_with("Welcome back.")
    expect later.contains("[##~~~...................] restless | $6 | She wants: gaga")
    expect later.contains("Your note on gaga (24): urgent")
  })
}

test "a later run recalls that she's been understood, and is waiting for her answer"
    with scenarios {
  with_machine(() => {
    _ = run_command(
      "--seed 31",
      input: "\nsay chocolate\n\npoint cookie\ngive up\nis it sweet?\nquit\n",
    )
    recap = run_command("").stdout
    expect recap.contains("\nYou've worked out that she wants the chocolate.\n")
    expect recap.ends_with("\n[#.......................] cheerful | $6 | Yes or no?\n")
  })
}

test "the game is saved only under the first of XDG_DATA_HOME, LOCALAPPDATA and HOME"
    with scenarios {
  settings = ["XDG_DATA_HOME=/xdg", "LOCALAPPDATA=/local", "HOME=/parent"]
  folders = ["/xdg/gaga", "/local/gaga", "/parent/.local/share/gaga"]
  first = each(0..3)
  with_settings(settings[first..], () => {
    expect run_command("--seed 31", input: "\n").exit_code == 0
    for at, folder in folders {
      expect (folder, read_file("{folder}/game.json") is not none) == (folder, at == first)
    }
  })
}

test "with no XDG_DATA_HOME, LOCALAPPDATA or HOME, a run asks for --save" with scenarios {
  with_settings([], () => {
    expect run_command("") == CommandResult {
      exit_code: 1,
      stderr: "gaga: HOME isn't set, so choose a folder with --save\n",
    }
  })
}

test "another seed doesn't replace a saved child, but can have its own folder" with scenarios {
  with_machine(() => {
    _ = run_command("--seed 1")
    expect run_command("--seed 2") == CommandResult {
      exit_code: 1,
      stderr: "gaga: a child from another seed is saved here, so choose a new folder with --save\n",
    }

    expect run_command("--seed 2 --save other").stdout.starts_with("SHE WANTS THE GAGA")
  })
}

// Cuts one thing out of the trip's words.
fn without_term(saved: Str, thing: Str) -> Text {
  terms = json.parse(saved).at("trip").at("speech").at("terms").items()
  term = terms.first_where(term => term.at("thing").as_text() == thing) else panic("it's there")
  saved.replace("{term.json()},", "")
}

test "a damaged save is reported and left alone" with scenarios {
  with_machine(() => {
    _ = run_command("--save s", input: "\n")
    good = read_file("s/game.json") else panic("it was saved")
    damaged: Text = each(
      "",
      good.first_bytes(200),
      good.replace(`"at":1`, `"at":9`),
      good.replace(`"upset":0`, `"upset":99`),
      without_term(good, "airplane"),
      good.replace(`"phase":"asking"`, `"phase":"understood"`).replace(`"at":1`, `"at":0`),
    )
    write_file("s/game.json", damaged)
    result = run_command("--save s", input: "\n")
    expect result.exit_code == 1 and result.stderr.contains("game.json is damaged")
    expect read_file("s/game.json") == damaged
  })
}

test "a save whose trip breaks a rule is reported with the saved fields that it's about"
    with scenarios {
  with_machine(() => {
    _ = run_command("--save s --seed 31", input: "\n")
    good = read_file("s/game.json") else panic("it was saved")
    (damaged, fields) = each(
      (without_term(good, "airplane"), `"speech"`),
      (good.replace(`"at":1`, `"at":9`), `"stops" and "at"`),
      (good.replace(`"want":"chocolate"`, `"want":"zebra"`), `"stops"`),
      (good.replace(`"at":1`, `"at":0`), `"stops", "at", "phase" and "understood"`),
      (good.replace(`"upset":0`, `"upset":99`), `"phase" and "mood"`),
    )
    write_file("s/game.json", damaged)
    expect run_command("--save s").stderr.ends_with(": \"trip\": breaks a rule on {fields}\n")
  })
}

test "a word that has been blanked in the save doesn't crash the game" with scenarios {
  with_machine(() => {
    _ = run_command("--save s")
    good = read_file("s/game.json") else panic("it was saved")
    write_file("s/game.json", good.replace(`"name":"gaga"`, `"name":""`))
    result = run_command("--save s", input: "\n")
    expect result.exit_code == 0 and result.stdout.contains(`"!"`)
  })
}

test "a second run at the same time is turned away, and a killed one loses nothing" with scenarios {
  with_machine(() => {
    first = start_command("")
    first.type_text("note gaga first\n")
    expect becomes_true(1s, () => first.stdout().contains(`Noted under "gaga".`))
    expect run_command("", input: "note gaga second\n") == CommandResult {
      exit_code: 1,
      stderr: "gaga: this game is already being played somewhere else\n",
    }

    first.signal(:kill)
    _ = first.wait_for_exit(1s)
    page = run_command("", input: "glossary\n").stdout
    expect page.contains("(24): first") and not page.contains("(24): second")
  })
}

// Types a line, and expects the run to stop with this message in place of any reply.
fn expect_stop(process: HostProcess, line: Str, message: Str) {
  printed = process.stdout()
  process.type_text("{line}\n")
  expect process.wait_for_exit(1s) == 1
  expect (process.stdout(), process.stderr()) == (printed, "gaga: {message}\n")
}

const replaced = "the save was replaced while this game was open, and has been left as it is"

fn files_in(folder: Path) -> List<(Text, List<u8>)> {
  io.list_names(folder).map(name => (name, io.read("{folder}/{name}")))
}

test "a run that was left open doesn't overwrite the child who has taken over its folder"
    with scenarios {
  with_machine(() => {
    first = leave_open("--save kid --seed 1")
    io.rename("kid", "aside")
    _ = run_command("--save kid --seed 31", input: "\nnote gaga sweet, not round\nquit\n")
    before = (files_in("kid"), files_in("aside"))
    expect_stop(first, "", replaced)
    expect (files_in("kid"), files_in("aside")) == before
    expect run_command("--save kid", input: "glossary\n").stdout.contains("(24): sweet, not round")
  })
}

test "a run doesn't overwrite a later or a damaged save that's copied over its own" with scenarios {
  with_machine(() => {
    _ = run_command("--save other --seed 1", input: "note gaga one more\n")
    copied: Text = each(read_file("other/game.json") else panic("it was saved"), "\{")
    first = leave_open("--save kid --seed 1")
    write_file("kid/game.json", copied)
    expect_stop(first, "", replaced)
    expect read_file("kid/game.json") == copied
  })
}

// Each of these changes the game, when it's typed in the parking lot.
const changes: List<Text> = ["", "note gaga mine", "suppose voicing"]

test "whatever has taken the save's place is left alone by every kind of change" with scenarios {
  with_machine(() => {
    _ = run_command("--save other --seed 31")
    if each(true, false) { _ = run_command("--save kid --seed 1") }
    process = leave_open("--save kid --seed 1")
    earlier = io.read_text("kid/game.json")
    process.type_text("note gaga first\n")
    expect becomes_true(1s, () => process.stdout().contains(`Noted under "gaga".`))

    own = io.read_text("kid/game.json")
    other: Text = each(
      io.read_text("other/game.json"),
      earlier,
      own.replace("first", "fresh"),
      own + "\n",
      own.first_bytes(200),
      "",
    )
    write_file("kid/game.json", other)

    // Reading changes nothing, so it's still answered.
    process.type_text("glossary\n")
    expect becomes_true(1s, () => process.stdout().contains("(24): first"))
    expect_stop(process, each(changes), replaced)
    expect files_in("kid") == [("game.json", copy other.bytes)]
  })
}

test "a save that arrives between a run's loading and its first save is left alone" with scenarios {
  with_machine(() => {
    io.make_folders("kid")
    if each(true, false) { _ = run_command("--save kid --seed 1") }
    var file = SaveFile("kid")
    game = load(edit file) else Game(1)
    _ = run_command("--save kid --seed 1", input: "note gaga just now\n")
    arrived = files_in("kid")
    expect save(edit file, game) fails error.Error { .. }
    expect files_in("kid") == arrived
  })
}

test "a save that's simply gone is written again, unless its folder has gone too" with scenarios {
  with_machine(() => {
    process = leave_open("--save kid --seed 1")
    io.remove("kid/game.json")
    process.type_text("note gaga first\nnote gaga second\n")
    expect becomes_true(1s, () => process.stdout().count(`Noted under "gaga".`) == 2)
    expect (read_file("kid/game.json") else "").contains(`"text":"second"`)

    io.remove_tree("kid")
    expect_stop(process, "", `"kid/game.json": no such file or folder`)
    expect not io.exists("kid")
  })
}

test "whatever fails, a move is saved whole or not at all" with scenarios {
  with_machine(() => {
    _ = run_command("--seed 1", input: "note gaga keep this\n")
    check_all_or_nothing("", input: "\n")
  })
}

test "a word or a note that has been shown survives a power cut" with scenarios {
  with_machine(() => {
    process = start_command("--seed 31")
    process.type_text("\nsay chocolate\nnote gaga at last\n")
    expect becomes_true(1s, () => process.stdout().contains(`Noted under "gaga".`))
    power_loss()
    page = run_command("", input: "glossary\n").stdout
    expect page.contains("  chocolate: gaga (24)\n") and page.contains("gaga (24): at last\n")
  })
}

test "a note that can't be saved isn't confirmed, and the older ones are kept" with scenarios {
  with_machine(() => {
    process = start_command("--seed 1")
    process.type_text("note gaga first\n")
    expect becomes_true(1s, () => process.stdout().contains(`Noted under "gaga".`))
    set_disk_fault(:full)
    process.type_text("note gaga second\n")
    expect process.wait_for_exit(1s) == 1 and process.stdout().count(`Noted under "gaga".`) == 1

    set_disk_fault(:ok)
    page = run_command("", input: "glossary\n").stdout
    expect page.contains("(24): first") and not page.contains("(24): second")
  })
}

test "a theory and its marks are the same after quitting or a power cut" with scenarios {
  with_machine(() => {
    process = start_command("--save s --seed 31")
    process.type_text("\ngive up\ngive up\ngive up\n" + each("", "\n"))
    process.type_text("suppose hat\nsuppose voicing\nsuppose ball\nforget hat\nsuppose car\n")
    process.type_text("note gaga done\nhabits\ntheory\nnote gaga again\n")
    expect becomes_true(1s, () => process.stdout().count(`Noted under "gaga".`) == 2)
    printed = process.stdout()
    quit_or_cut_power(process)

    (habits, theory) = (reply_in_new_run("habits"), reply_in_new_run("theory"))
    expect habits.contains("(in your theory, shown at 24 months)")
    expect theory.contains("voicing, ball for everything round, car for everything on wheels.")
    expect printed.contains(habits + theory)
  })
}

test "whatever fails, a change to the theory is saved whole or not at all" with scenarios {
  with_machine(() => {
    _ = run_command("--seed 31", input: "suppose voicing\n")
    check_all_or_nothing("", input: "suppose car\n")
  })
}

test "what's ruled out is the same after quitting or a power cut" with scenarios {
  with_machine(() => {
    (seed, moves, left, ruled_out) = each(
      (31, "say taxi\nis it sweet?", "chocolate", "taxi, cracker"),
      (31, "offer cracker", "taxi, chocolate", "cracker"),
      (34, "say gaga", "carrot", "avocado"),
    )
    process = start_command("--save s --seed {seed}")
    process.type_text("\nsuppose harmony\nsuppose doubling\nsuppose voicing\n{moves}\ntheory\n")
    meanings = "could be: {left}.\nRuled out: {ruled_out}.\n"
    expect becomes_true(1s, () => process.stdout().contains(meanings))
    printed = process.stdout()
    quit_or_cut_power(process)

    theory = reply_in_new_run("theory")
    expect theory.contains(meanings) and printed.ends_with(theory)
  })
}
