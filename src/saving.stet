// Keeps the game in a folder between runs.
import error
import io
import json
import settings
import ./game { Game }

pub fn default_folder() -> Path {
  settings.path("XDG_DATA_HOME/gaga")
    else settings.path("LOCALAPPDATA/gaga")
    else settings.path("HOME/.local/share/gaga")
    else fail error.other("HOME isn't set, so choose a folder with --save")
}

// Two runs on one folder would overwrite each other's glossary, so the second is turned away.
pub fn lock(folder: Path) -> io.Lock {
  io.make_folders(folder)
  io.lock("{folder}/", 0s) catch io.Error { reason: :busy, .. } {
    fail error.other("this game is already being played somewhere else")
  }
}

// A damaged file is an error, since starting again would overwrite it.
pub fn load(folder: Path) -> Game? {
  // There's no game only if there's no file, and otherwise it's the one that the file has.
  claim if succeeds and result is none { io.read failed io.Error { reason: :missing, .. } }
  claim if succeeds and result is some(game) {
    any io.read(_, _) returned contents { json.decode_saved<Game>(contents) returns game }
  }

  contents = io.read("{folder}/game.json") catch io.Error { reason: :missing, .. } { return none }
  json.decode_saved<Game>(contents) catch e {
    fail error.other("the saved game.json is damaged, and has been left as it is: {e}")
  }
}

pub fn save(folder: Path, game: Game) {
  claim before io.save(_, contents, _) { json.spells(contents, game) }
  claim if succeeds { io.save returned _ }

  io.save("{folder}/game.json", json.encode(game))
}
