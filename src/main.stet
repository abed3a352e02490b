// Reads the player's lines, passes them to the game, saves it, and prints its answers.
import cli
import error
import file_changes { Snapshot }
import io
import printf
import unicode/wrapping
import ./child
import ./fairness
import ./game { Game, Response }
import ./notebook
import ./saving
import ./speech
import ./trip

const page_width = 79

// Whatever is saved has every word and note that was loaded, or saved earlier in the run.
claim before saving.save(_, now) {
  (every saving.load(_) returned loaded {
    if loaded is some(was) { now.keeps_glossary_of(was) }
  }) and (every saving.save(_, was) returned _ { now.keeps_glossary_of(was) })
}

// Nothing is saved until the old save has been read, or found to be missing.
claim before saving.save(_, _) { saving.load returned _ }
claim never uses files except [files.read, saving.lock, saving.save]
claim never uses Game.respond except [take_turn]

// A file is only written if it's missing, or holds just what this run loaded or has written since.
claim before Snapshot.replace_if_unchanged(expected, _, _, _) {
  expected.bytes is not some(held)
    or (any saving.load(file) returned _ { file.known == expected })
    or (any Snapshot.replace_if_unchanged(_, _, written, _) returned _ { written == held })
}

claim before saving.load(_) { not saving.load called }

// No file is written without saying what it has to hold beforehand.
claim never uses files except [files.read, saving.lock, Snapshot.replace_if_unchanged]

// Every new trip comes from the planner that checks that it's fair.
claim never uses trip.Trip.new except [fairness.draw_trip]

// Her words are only worked out as a child or a trip is made, or a save is read. Nothing in the
// middle of a trip can depend on this release's habits, dictionary or list of offensive forms,
// apart from what the player's theory gives.
claim never uses speech.Speech.word_for except [
  child.generate,
  game.start_trip,
  saving.load,
  notebook.answer,
]

claim never uses speech.sounds_of except [
  child.generate,
  game.start_trip,
  saving.load,
  notebook.answer,
]

// Work out what a toddler is asking for, before the shopping trip ends in a tantrum.
data Options {
  save: cli.File?,  // the folder that keeps this child and her glossary
  seed: u32?,       // the same number always gives the same child
}

Options is cli.Cli { save as "--save FOLDER", seed as "--seed N" }

// Lines may hold what the player typed, so they're made safe for a terminal.
fn show(lines: [Text]) {
  for line in lines {
    safe = printf.replace_control_chars(line)
    if safe.char_count() <= page_width {
      Console.print(safe)
      continue
    }

    indent = " ".repeat(safe.size - safe.trim_start().size)
    width = F64(page_width - indent.size)
    for row in wrapping.at_spaces(safe, width, word => F64(word.char_count())) {
      Console.print("{indent}{row}")
    }
  }
}

fn take_turn(edit game: Game, edit file: saving.SaveFile, line: Str) -> Response {
  // Saving comes first, so that the player never sees a move that could be lost.
  claim if succeeds {
    game == old game or (last saving.save(_, stored) returned _ and stored == game)
  }

  before = copy game
  response = game.respond(line)
  if game != before { saving.save(edit file, game) }
  response
}

fn play(options: Options) {
  folder = options.save?.path() else saving.default_folder()
  _lock = saving.lock(folder)
  var file = saving.SaveFile(folder)
  saved = saving.load(edit file)
  if saved is some(game) and options.seed is some(seed) and seed != game.seed {
    fail error.other("a child from another seed is saved here, so choose a new folder with --save")
  }

  var game = saved else Game(options.seed else u32(Random.below(1_000_000)))
  saving.save(edit file, game)  // Even a loaded game, in case its last save never reached the disk.
  show(if saved is none { game.opening() } else { game.recap() })

  var input = io.stdin()
  while input.read_line() is some(line) {
    response = take_turn(edit game, edit file, line.utf8_lossy())
    show([""] + response.lines)
    if response.should_quit { return }
  }
}

fn main() -> u8 {
  options = cli.read<Options>("gaga") catch e { return cli.report(e) }
  play(options) catch e { return io.report(1, "gaga: {e}") }
  0
}
