// Helpers for the tests that run the real main on a simulated machine.
import server/scenarios { HostProcess, becomes_true, power_loss, run_command, start_command }

// Starts a run, and waits until it wants its first line.
pub fn leave_open(arguments: Str) -> HostProcess {
  process = start_command(arguments)
  expect becomes_true(1s, () => process.stdout().ends_with("Enter to go on\n"))
  process
}

pub fn without_wrapping(text: Str) -> Text { text.words().list().join(" ") }

// The reply to a line, in a run of its own.
pub fn reply_in_new_run(line: Str) -> Text {
  recap = run_command("--save s").stdout
  run_command("--save s", input: "{line}\n").stdout.trim_prefix(recap)
}

// A test that calls this is run once for each way of ending.
pub fn quit_or_cut_power(process: HostProcess) {
  if each(true, false) {
    power_loss()
  } else {
    process.type_text("quit\n")
    expect process.wait_for_exit(1s) == 0
  }
}
