// Making notes and looking words up, in whole games.
import printf
import ../game { Game, glossary_of, with_glossary }
import ../glossary { Glossary, Note }
import ../speech { Speech }
import ../things { Thing }
import ./peeking { asking_for, ways_to_ask_for }
import ./playing { enter, enter_all, first_reply, preview, squirrel_request }

// The text of each note that a lookup shows.
fn Game.notes_on(take self, word: Str) -> List<Text> {
  notes = @respond("glossary {word}").lines.filter(line => line.starts_with("  Your note on "))
  notes.map(line => "{line.cut_text("): ").1 else panic("a note has an age")}")
}

test "the glossary doesn't deny having a thing that's looked up in the plural" {
  var game = Game(31)
  _ = enter(edit game, "")
  expect enter(edit game, "glossary {each("cookies", "the cookie")}")
    .contains("  cookie: googoo (24)")
}

test "any name that points at a thing also finds its words and notes in the glossary" {
  thing = each(Thing.all)
  var game = asking_for(Game(1), :cracker, Speech { habits: [:doubling, :voicing] })
  tried: List<Text> = [thing.name, "{thing.name}s", "{thing.name}es", thing.name.trim_suffix("s")]
  plurals = things.names_of(thing).flat_map(name => things.plurals_of(name))
  names = plurals + (tried + ["bunny", "bear", "plane", "doughnut"]).filter(name => {
    preview(game, "point {name}").starts_with("You point at the {thing.name}.")
  })

  _ = enter(edit game, "point {thing.name}")
  for at, name in names { _ = enter(edit game, "note {name} clue {at}") }
  page = preview(game, "glossary {thing.name}")
  expect page.contains("  {thing.name}: ") and page.count("Your note") == names.size
  expect names.size >= 2
  for name in names {
    for line in ["glossary {name}", "glossary the {name}"] {
      expect (line, preview(game, line)) == (line, page)
    }
  }
}

test "a note on a thing is found by any of its names, even before she has named it" {
  var game = Game(1)
  _ = enter(edit game, "note {each("rabbit", "rabbits", "bunny")} not yet")
  expect enter(edit game, "glossary {each("rabbit", "rabbits", "the bunny")}")
    .contains("(24): not yet")
}

test "a note on a two-word name can be found again" {
  var game = asking_for(Game(1), :milk, Speech { habits: [:stopping], nicknamed: [:milk] })
  _ = enter(edit game, "note moo doot something cold?")
  expect enter(edit game, "glossary moo doot")
    .contains("Your note on moo doot (24): something cold?")
}

test "a note on the name that she's asking with is found by either half, and the other way around" {
  var game = squirrel_request()
  replies = [
    first_reply(edit game, "note twee tat a tree something?"),
    first_reply(edit game, "note tat probably cat"),
  ]
  expect game.notes_on("twee") == ["a tree something?"]
  for word in ["twee tat", "tat"] {
    expect game.notes_on(word) == ["a tree something?", "probably cat"]
  }

  expect replies == [`Noted under "twee tat".`, `Noted under "tat".`]

  _ = enter(edit game, "give up")
  for line in ["note 'twee tat' soft", "note “twee tat” furry"] {
    expect first_reply(edit game, line) == `Noted under "twee tat".`
  }

  expect game.notes_on("'twee tat'") == ["a tree something?", "probably cat", "soft", "furry"]
}

test "a note's word may follow a the or be in any quotes, but an a is the word itself" {
  var game = Game(31)
  _ = enter(edit game, "")
  replies = [
    first_reply(edit game, "note the gaga is sweet"),
    first_reply(edit game, "note ‘gaga’ it's brown"),
  ]
  expect game.notes_on("gaga") == ["is sweet", "it's brown"]
  expect replies == [`Noted under "gaga".`, `Noted under "gaga".`]
  expect first_reply(edit game, "note a giraffe?") == `Noted under "a".`
  expect preview(game, "note the gaga") == preview(game, "note gaga")
}

test "any quotes in a lookup do what double quotes do" {
  var game = squirrel_request()
  enter_all(edit game, ["note twee tat soft", "note gaga sweet"])
  (open, close) = each(("'", "'"), ("‘", "’"), ("“", "”"))
  for word in ["gaga", "the gaga", "twee", "twee tat", "squirrels", "nothing", ""] {
    for lead in ["glossary", "g the"] {
      expect preview(game, "{lead} {open}{word}{close}?") == preview(game, "{lead} \"{word}\"?")
    }
  }
}

test "a note that an earlier release filed stays under its word, and is found by it" {
  word = each("the", "'gaga'", "'twee", "“twee", "tat’", "'", "ga\u{1b}ga")
  var words = copy glossary_of(Game(31))
  words.add_note(Note { word, text: "old", age_in_months: 24 })
  game = with_glossary(Game(31), words)
  expect preview(game, "glossary").contains("Your note on {word} (24): old")
  expect game.notes_on(word) == ["old"]
  expect game.notes_on(each("gaga", "twee", "tat")) == []
}

// Pieces of a note's first words, including all that the game might trim, skip or not print.
const scraps: List<Text> = [
  " ",
  "gaga",
  "Twee",
  "tat",
  "the ",
  "a ",
  "bears",
  "\"",
  "'",
  "‘",
  "’",
  "“",
  "”",
  ":",
  "?",
  ".",
  "\t",
  "\u{1b}",
  "\u{202e}",
  "\u{a0}",
  "É",
]

// Makes a note, and looks up the word that the reply names, as a terminal shows it.
fn Game.expect_note_is_found(take self, start: Str) {
  reply = printf.replace_control_chars(first_reply(edit self, "note {start} and more"))
  if reply.starts_with("Type note, ") { return }
  expect reply.starts_with(`Noted under "`) and reply.ends_with(`".`)
  word = reply.trim_prefix(`Noted under "`).trim_suffix(`".`)
  for typed in ["{word}", "\"{word}\""] {
    expect (start, @notes_on(typed).count(text => text.ends_with("more"))) == (start, 1)
  }
}

test "looking up the word that a note's reply named shows that note" (picks: List<u8>, text: Text) {
  game = squirrel_request()
  game.expect_note_is_found(picks.map(pick => scraps[pick % scraps.size]).join(""))
  game.expect_note_is_found(text)
}

test "a note that begins with any three scraps is found by the word that its reply named" {
  (game, first) = (squirrel_request(), each(scraps))
  for second in scraps {
    for third in scraps {
      game.expect_note_is_found("{first}{second}{third}")
      game.expect_note_is_found("\"{first}{second} {third}\"")
    }
  }
}

test "every word that she can ask with can be noted and looked up, then or later" {
  want = each(Thing.all)
  new_game = with_glossary(Game(1), Glossary())
  for word, speech in ways_to_ask_for(want) {
    var game = asking_for(new_game, want, speech)
    _ = enter(edit game, "note {word} Is it food?")
    for wanted in ["{word}"] + word.words().map(part => "{part}") {
      expect enter(edit game, "glossary {wanted}")
        .contains("Your note on {word} (24): Is it food?\n")
    }

    enter_all(edit game, ["say {want.name}", "note \"{word}\": It was.", "note {word} at last"])

    for wanted in ["{word}", "{want.name}"] + word.words().map(part => "{part}") {
      page = enter(edit game, "glossary {wanted}")
      expect page.contains("  {want.name}: {word} (24)") and page.count("Your note") == 3
      expect page.contains("Your note on {word} (24): It was.\n")
    }
  }
}
