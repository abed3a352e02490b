// These tests run the real main on a simulated machine. Those of the save are in saving.tests.
import json
import server/scenarios { becomes_true, run_command, start_command }
import ./game { child_of, has_ended, trip_of }
import ./tests/peeking { line_for }
import ./tests/playing { enter, enter_all }
import ./tests/running { without_wrapping }

pub fn with_settings(settings: [Str], scene: fn()) {
  scenarios.run(main, autostart: false, settings: settings, scene)
}

pub fn with_machine(scene: fn()) { with_settings(["HOME=/home/parent"], scene) }

test "she asks for the gaga, in lines that fit a terminal" with scenarios {
  with_machine(() => {
    result = run_command("--seed 1", input: "\nquit\nhelp\n")
    expect result.exit_code == 0 and result.stderr == ""
    expect result.stdout.ends_with("She wants: gaga\n\nBye-bye!\n")
    expect result.stdout.lines().all(line => line.size <= 79)
  })
}

test "each line is answered before the next is typed" with scenarios {
  with_machine(() => {
    process = start_command("")
    expect becomes_true(1s, () => process.stdout().ends_with("Enter to go on\n"))
    process.type_text("\n")
    expect becomes_true(1s, () => process.stdout().ends_with("She wants: gaga\n"))
    process.close_input()
    expect process.wait_for_exit(1s) == 0
  })
}

test "the short and other forms of the commands print just what the usual ones do" with scenarios {
  with_machine(() => {
    short = "l\nlook around\nnext\ns gaga\ny\no chocolate\ny\ngo on\nexit\n"
    usual = "look\nlook\n\nsay gaga\nyes\noffer chocolate\nyes\n\nquit\n"
    expected = run_command("--save usual --seed 31", input: usual)
    expect expected.stdout.contains("You say yes.") and expected.stdout.ends_with("Bye-bye!\n")
    expect run_command("--save short --seed 31", input: short) == expected
  })
}

test "control characters and invalid bytes aren't printed back" with scenarios {
  with_machine(() => {
    result = run_command("", input: concat(["offer x", [27, 255], "\n"]))
    expect result.stdout.contains("There's no x\u{fffd}\u{fffd} here.")
  })
}

test "a year with one tantrum tells when she starts making up names, and ends with her birthday"
    with scenarios {
  with_machine(() => {
    var game = Game(31), typed: List<Text> = ["", "give up", "give up", "give up"]
    enter_all(edit game, typed)
    expect trip_of(game).phase == :tantrum
    while not has_ended(game) {
      line = line_for(game, match trip_of(game).phase {
        :asking => :solve
        :understood => :no
        else => :go
      })

      _ = enter(edit game, line)
      typed.push(line)
    }

    year = without_wrapping(run_command("--seed 31", input: typed.join("\n") + "\n").stdout)
    news = "She has begun to put two words together, to make names of her own."
    trips = year.split_text("=== Trip ").list()[1..]
    expect trips.size == 8
    expect trips.filter(trip => trip.contains(news)).map(trip => trip.cut(' ').0) == ["5"]

    birthday = "=== {child_of(game).name} is three ===" + (year.cut_text("three ===").1 else "")
    expect birthday.contains(
      "This year you understood her 21 times, and there was just one tantrum."
    )
    expect without_wrapping(run_command("").stdout)
      == "{birthday} You can still read the glossary, or quit."
  })
}

test "after the story, a later run prints the whole glossary, however it wraps" with scenarios {
  with_machine(() => {
    note = `Say "baw" \ {über} 日本語? ` + "x".repeat(100) + " and more".repeat(20)
    year = "note Baw: {note}\n" + "\nsay apple\npoint bus\ngive up\n".repeat(40)
    expect run_command("--seed 2 --save s", input: year).stdout.contains("is three ===")
    _ = run_command("--save s", input: "note gaga the end\n")

    printed = without_wrapping(run_command("--save s", input: "glossary\n").stdout)
    expect printed.contains("Your note on baw (24): {note} Your note on gaga (34): the end")

    var game = json.decode_saved<Game>(io.read("s/game.json"))
    page = game.respond("glossary").lines
    expect page.size > 40 and page.count(line => line.size > page_width) >= 2
    expect printed.ends_with(without_wrapping(page.join(" ")))
  })
}

test "the first example in README.md runs as it's shown" with scenarios {
  with_machine(() => {
    printed = run_command("--save rosa --seed 31", input: "\nis it sweet?\nsay chocolate\n").stdout
    expect printed.contains("""
      The snack aisle: bagel, chocolate, cookie, cracker, honey.
        She spots the bagel. "Baybay!"
        She shows you the cookie. "Googoo!"

      Then she grabs your sleeve with both hands. "Gaga!"

      [#~~.....................] cheerful | $6 | She wants: gaga

      Is it sweet? She nods. Yes.

      [##~~~...................] restless | $6 | She wants: gaga

      The chocolate! She beams. You are a genius. "Gaga!"
      It costs $2. Can she have it?

      [##......................] cheerful | $6 | Yes or no?
      """)
  })
}

test "the example of crossing off in README.md runs as it's shown" with scenarios {
  with_machine(() => {
    typed = "\nsuppose harmony\nsuppose doubling\nsuppose voicing\nsay taxi\ntheory\n"
    expect run_command("--save other --seed 31", input: typed).stdout.contains("""
      Your theory: harmony, doubling, voicing.
      Fits 5 of 5 from this trip.
      By your theory, "gaga" could be: chocolate, cracker.
      Ruled out: taxi.
      """)
  })
}
