// These tests run the real main on a simulated machine.
import server/scenarios { becomes_true, run_command, start_command }

fn with_machine(scene: fn()) { scenarios.run(main, autostart: false, scene) }

test "she asks for the gaga, in lines that fit a terminal" with scenarios {
  with_machine(() => {
    result = run_command("--seed 1", input: "\nquit\nhelp\n")
    expect result.exit_code == 0 and result.stderr == ""
    expect result.stdout.ends_with("She wants: gaga\n\nBye-bye!\n")
    expect result.stdout.lines().all(line => line.size <= 79)
  })
}

test "each line is answered before the next is typed" with scenarios {
  with_machine(() => {
    process = start_command("")
    expect becomes_true(1s, () => process.stdout().ends_with("Enter to go on\n"))
    process.type_text("\n")
    expect becomes_true(1s, () => process.stdout().ends_with("She wants: gaga\n"))
    process.close_input()
    expect process.wait_for_exit(1s) == 0
  })
}

test "control characters and invalid bytes aren't printed back" with scenarios {
  with_machine(() => {
    result = run_command("", input: concat(["offer x", [27, 255], "\n"]))
    expect result.stdout.contains("There's no x\u{fffd}\u{fffd} here.")
  })
}
