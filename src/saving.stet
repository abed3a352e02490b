// Keeps the game in a folder between runs.
import error
import file_changes { Snapshot }
import io
import json
import settings
import ./game { Game }

pub fn default_folder() -> Path {
  settings.path("XDG_DATA_HOME/gaga")
    else settings.path("LOCALAPPDATA/gaga")
    else settings.path("HOME/.local/share/gaga")
    else fail error.other("HOME isn't set, so choose a folder with --save")
}

// Two runs on one folder would overwrite each other's glossary, so the second is turned away.
pub fn lock(folder: Path) -> io.Lock {
  io.make_folders(folder)
  io.lock("{folder}/", 0s) catch io.Error { reason: :busy, .. } {
    fail error.other("this game is already being played somewhere else")
  }
}

// Where the game is kept. The lock doesn't stop the player from moving the folder or copying over
// the file, so `known` has what this run last read or wrote there.
pub type SaveFile { path: Path, pub readonly known: Snapshot }

pub fn SaveFile.new(folder: Path) -> SaveFile {
  SaveFile { path: "{folder}/game.json", known: Snapshot { bytes: none } }
}

// A damaged file is an error, since starting again would overwrite it.
pub fn load(edit file: SaveFile) -> Game? {
  // There's no game only if there's no file, and otherwise it's the one that the file has.
  claim if succeeds and result is none {
    io.read failed io.Error { reason: :missing, .. } and file.known == (old file).known
  }

  claim if succeeds and result is some(game) {
    any io.read(_, _) returned contents {
      json.decode_saved<Game>(contents) returns game and file.known.bytes == contents
    }
  }

  contents = io.read(file.path) catch io.Error { reason: :missing, .. } { return none }
  game = json.decode_saved<Game>(contents) catch e {
    fail error.other("the saved game.json is damaged, and has been left as it is: {e}")
  }

  file.known.bytes = contents
  game
}

// Writes over what this run last read or wrote, or where there's no file, and over nothing else.
pub fn save(edit file: SaveFile, game: Game) {
  claim before Snapshot.replace_if_unchanged(expected, _, contents, _) {
    json.spells(contents, game) and (expected.bytes is none or expected == (old file).known)
  }

  claim if succeeds {
    any Snapshot.replace_if_unchanged(_, _, contents, _) returned _ { file.known.bytes == contents }
  }

  contents = json.encode(game).into_bytes()
  file.known.replace_if_unchanged(file.path, contents) catch io.Error { reason: :changed, .. } {
    gone = Snapshot { bytes: none }
    gone.replace_if_unchanged(file.path, contents) catch io.Error { reason: :changed, .. } {
      fail error.other("the save was replaced while this game was open, and has been left as it is")
    }
  }

  file.known.bytes = contents
}
