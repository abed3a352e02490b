// Helpers that type lines into a whole game, and go only by what's printed.
import ../game { Game }
import ../things { Thing }

// All that's printed for a line, including the bar.
pub fn enter(edit game: Game, line: Str) -> Text { game.respond(line).lines.join("\n") }

pub fn enter_all(edit game: Game, lines: [Text]) {
  for line in lines { _ = enter(edit game, line) }
}

// All that would be printed for a line, which is tried on a copy of the game.
pub fn preview(take game: Game, line: Str) -> Text { enter(edit game, line) }

// The reply to a line, without the bar that follows it.
pub fn reply_to(edit game: Game, line: Str) -> Text { enter(edit game, line).cut_text("\n\n[").0 }

// Enters each line, and returns the last reply, without the bar.
pub fn reply_after(edit game: Game, lines: [Text]) -> Text {
  var reply = ""
  for line in lines { reply = reply_to(edit game, line) }
  reply
}

// The things that `look` lists, in its order.
pub fn shelves(take game: Game) -> List<Thing> {
  reply_to(edit game, "look").lines().flat_map(line => {
    labels = line.trim_suffix(".").cut(':').1 else ""
    labels.split(',').filter_map(label => Thing.from_name(try label.words().first()))
  })
}
