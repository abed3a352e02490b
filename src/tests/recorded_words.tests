// What she's heard to say in a whole game gets into the glossary, and stays there.
import ../game { Game, age_of, child_of, glossary_of, has_ended, trip_of }
import ../glossary { Entry }
import ../things { Place }
import ./peeking { finish_trip, want_of }
import ./playing { copying_in, enter, naming_in }

test "the glossary gives nothing away, and has the gaga once it's understood or revealed" {
  var game = Game(1)
  _ = enter(edit game, "")
  gaga = want_of(game).name
  expect enter(edit game, "glossary {gaga}").starts_with("That isn't in your glossary yet.")
  expect not enter(edit game, "look").contains("{gaga} (")

  if each(true, false) {
    _ = enter(edit game, "offer {gaga}")
  } else {
    _ = enter(edit game, "give up")
    _ = finish_trip(edit game)
  }

  expect enter(edit game, "glossary gaga").contains("  {gaga}: gaga (24)")
  expect enter(edit game, "look").contains("{gaga} (\"gaga\")")
}

test "words and notes are kept from one trip to the next" {
  var game = Game(1)
  _ = enter(edit game, "note gaga Is it food?")
  _ = finish_trip(edit game)
  _ = enter(edit game, "")
  page = enter(edit game, "glossary gaga")
  expect page.contains("gaga (24") and page.contains("Your note on gaga (24): Is it food?")
}

// Whether a line such as "  moon: baw (24-25) -> moo (27); copying you, moo (25)" has an entry.
fn line_shows(line: Str, entry: Entry) -> Bool {
  rest = line.strip_prefix("  {entry.thing.name}: ") else return false
  (own, copies) = rest.cut_text("copying you, ")
  history = if entry.is_copy { copies else "" } else { own.trim_suffix("; ") }
  history.split_text(" -> ").any(shape => {
    ages = shape.strip_prefix("{entry.form} (") else return false
    months = ages.trim_suffix(")").split('-').filter_map(age => age.to_int())
    months[0] <= entry.age_in_months <= months[months.size - 1]
  })
}

test "all year, the glossary command shows every word that was heard and every note" (seed: u32) {
  var game = Game(seed), heard = List<Entry>(), notes = List<(Text, Text)>()
  var printed = game.opening()
  while not has_ended(game) {
    age_in_months = age_of(game)
    loop {
      for line in printed {
        if naming_in(line) is some((thing, form)) {
          heard.push(Entry { thing, form, age_in_months })
        }

        if copying_in(line) is some((thing, form)) {
          heard.push(Entry { thing, form, age_in_months, is_copy: true })
        }
      }

      if trip_of(game).is_over() { break }
      var lines: List<Text> = [""]
      if trip_of(game).request() is some(word) {
        (first, other) = (word.cut(' ').0, trip_of(game).stop().chatter[0].name)
        notes.push((first, "  Your note on {first} ({age_in_months}): Clue {notes.size}?"))
        lines = [
          "note {first} Clue {notes.size - 1}?",
          "point {trip_of(game).stop().things[0].name}",
          "say {other}",
          "say {want_of(game).name}",
          "no",
        ]
      }

      printed = lines.flat_map(line => game.respond(line).lines)
    }

    printed = game.respond("").lines
    page = game.respond("glossary").lines
    expect heard.filter(entry => not page.any(line => line_shows(line, entry))) == []
    expect page.filter(line => line.starts_with("  Your note")) == notes.map(note => note.1)
  }

  // Each can be looked up too, by her word or by yours.
  expect notes.size == 24 and heard.count(entry => entry.is_copy) >= 12
  for entry in heard {
    for word in [entry.form, entry.thing.name] {
      expect game.respond("glossary {word}").lines.any(line => line_shows(line, entry))
    }
  }

  for (word, line) in notes { expect game.respond("glossary {word}").lines.has(line) }
}

test "words in the glossary that have changed come back on the next trip" (seed: u32) {
  var game = Game(seed)
  _ = finish_trip(edit game)
  next = copy child_of(game).stages[1]
  changed = Place.outside.things().filter(thing => {
    glossary_of(game).latest(thing) is some(entry) and entry.form != next.name_for(thing)
  })

  _ = enter(edit game, "")
  expect changed.count(thing => trip_of(game).has_seen(thing)) >= min(changed.size, 2)
}
