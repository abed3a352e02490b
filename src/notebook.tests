// These tests type their lines into whole games, and go by what's printed.
import ./game { Game }

// The reply to a line, without the bar that follows it.
fn Game.enter(edit self, line: Str) -> Text { @respond(line).lines.join("\n").cut_text("\n\n[").0 }

// Enters each line, and returns the last reply.
fn Game.enter_all(edit self, lines: [Text]) -> Text {
  var reply = ""
  for line in lines { reply = @enter(line) }
  reply
}

// The name and the marks of each entry that has any, as in "car (in your theory)".
fn Game.marks(edit self) -> List<Text> {
  lines = @enter("habits").lines()
  var marked = List<Text>()
  for at, line in lines {
    if not line.trim().starts_with("(") { continue }
    marked.push("{lines[at - 1].trim().cut(' ').0} {line.trim()}")
  }

  marked
}

// With seed 31, these go from her first request to the last moment before the way home.
const first_trip: List<Text> = [
  "offer chocolate", "no", "", "offer cabbage", "no", "", "offer taxi", "no",
]

fn asking_for_gaga() -> Game {
  var game = Game(31)
  _ = game.enter("")
  game
}

test "habits lists all fourteen in order, and then the eleven words, with no marks at first" {
  var game = asking_for_gaga()
  lines = game.enter("habits").lines()
  names = lines.filter(line => line.starts_with("  ")).map(line => line.trim().cut(' ').0)
  expect names.join(" ")
    == "shortening diminutive simplifying swapping harmony doubling endings beginnings stopping lisping fronting backing voicing gliding ball dog cat juice cookie car hat bird spoon popsicle truck"
  expect lines.has("  endings      She drops the ends of syllables.")
  expect lines.has("  car          She uses this word for everything on wheels.")
  expect game.marks() == []
}

test "a habit is marked as outgrown once a new trip has said so" {
  var game = asking_for_gaga()
  expect game.enter_all(first_trip + [""]).contains("On the way home")
  expect not game.enter("habits").contains("outgrown")
  expect game.enter("").contains("She no longer says a long word's loudest syllable twice.")
  expect game.marks() == ["doubling (outgrown at 25 months)"]
}
