// Helpers that type lines into a whole game, and go only by what's printed.
import ../game { Game }
import ../things { Thing }

// All that's printed for a line, including the bar.
pub fn enter(edit game: Game, line: Str) -> Text { game.respond(line).lines.join("\n") }

pub fn enter_all(edit game: Game, lines: [Text]) {
  for line in lines { _ = enter(edit game, line) }
}

// All that would be printed for a line, which is tried on a copy of the game.
pub fn preview(take game: Game, line: Str) -> Text { enter(edit game, line) }

// The reply to a line, without the bar that follows it.
pub fn reply_to(edit game: Game, line: Str) -> Text { enter(edit game, line).cut_text("\n\n[").0 }

// Enters each line, and returns the last reply, without the bar.
pub fn reply_after(edit game: Game, lines: [Text]) -> Text {
  var reply = ""
  for line in lines { reply = reply_to(edit game, line) }
  reply
}

// The things that `look` lists, in its order.
pub fn shelves(take game: Game) -> List<Thing> {
  reply_to(edit game, "look").lines().flat_map(line => {
    labels = line.trim_suffix(".").cut(':').1 else ""
    labels.split(',').filter_map(label => Thing.from_name(try label.words().first()))
  })
}

pub fn was_understood(printed: Str) -> Bool { printed.ends_with("Yes or no?") }

// Reads a printed line in which she names a thing, as in `You point at the dog. "Gog!"`.
pub fn naming_in(line: Str) -> (Thing, Text)? {
  (before, some(rest)) = line.cut('"') else return none
  (_, some(after_the)) = before.lower_ascii().cut_text("the ") else return none
  thing = try Thing.from_name((try after_the.words().first()).trim_chars(ascii_set(".!")))
  if before.contains("tries the word") { return none }
  (thing, rest.cut('!').0.lower_ascii())
}

// Reads `Zebra? She tries the word herself. "Beeba!"`.
pub fn copying_in(line: Str) -> (Thing, Text)? {
  (name, some(rest)) = line.cut_text("? She tries the word herself. \"") else return none
  (try Thing.from_name(name.lower_ascii()), rest.cut('!').0.lower_ascii())
}

// The first line of the reply.
pub fn first_reply(edit game: Game, line: Str) -> Text { game.respond(line).lines[0] }

// She's asking for the squirrel, as "twee tat", which is her "tree cat".
pub fn squirrel_request() -> Game {
  var game = Game(27)
  loop {
    for line in ["", "give up"] {
      if enter(edit game, line).ends_with("She wants: twee tat") { return game }
    }
  }
}

pub fn asking_for_gaga(seed: u32 = 31) -> Game {
  var game = Game(seed)
  _ = enter(edit game, "")
  game
}

// What the theory calls a thing, and the form after each step.
pub fn prediction_for(edit game: Game, name: Str) -> (Text, List<Text>) {
  lines = reply_to(edit game, "predict {name}").lines()
  steps = lines[1..].map(line => "{line.trim_prefix("  -> ").cut(' ').0}")
  (lines[0].split('"').get(1) else panic("it's in quotes"), steps)
}
