// Reads the player's lines, passes them to the game, and prints its answers.
import cli
import io
import printf
import unicode/wrapping
import ./game { Game }

const page_width = 79

// Work out what a toddler is asking for, before the shopping trip ends in a tantrum.
data Options {
  seed: u32?,  // the same number always gives the same child
}

Options is cli.Cli { seed as "--seed N" }

// Lines may hold what the player typed, so they're made safe for a terminal.
fn show(lines: [Text]) {
  for line in lines {
    safe = printf.replace_control_chars(line)
    if safe.char_count() <= page_width {
      Console.print(safe)
      continue
    }

    indent = " ".repeat(safe.size - safe.trim_start().size)
    width = F64(page_width - indent.size)
    for row in wrapping.at_spaces(safe, width, word => F64(word.char_count())) {
      Console.print("{indent}{row}")
    }
  }
}

fn play(options: Options) {
  var game = Game(options.seed else u32(Random.below(1_000_000)))
  show(game.opening())

  var input = io.stdin()
  while input.read_line() is some(line) {
    response = game.respond(line.utf8_lossy())
    show([""] + response.lines)
    if response.should_quit { return }
  }
}

fn main() -> u8 {
  options = cli.read<Options>("gaga") catch e { return cli.report(e) }
  play(options) catch e { return io.report(1, "gaga: {e}") }
  0
}
