import ./things { Thing }

fn Game.want(self) -> Thing { @trip.stop().want else panic("she wants nothing here") }

fn Game.enter(edit self, line: Str) -> Text { @respond(line).lines.join("\n") }

// Plays to the end of the trip, peeking at each answer, and returns what was printed.
fn Game.finish_trip(edit self) -> Text {
  var printed = ""
  while not @trip.is_over() {
    printed += @enter(match @trip.phase {
      :asking => "say {@want().name}"
      :understood => "no"
      else => ""
    })
  }

  printed
}

test "the story runs through eight trips to her birthday, and stays there" (seed: u32) {
  var game = Game(seed), last = ""
  for trip in 1..=8 {
    expect game.heading().contains("Trip {trip} of 8")
    expect game.finish_trip().contains("You reach the checkout")
    last = game.enter("")
  }

  expect last.contains("you understood her 24 times, and there were 0 tantrums")
  expect game.enter("") == last
}

test "a tantrum ends the trip with the answer, and the next trip still comes" {
  var game = Game(1), last = ""
  _ = game.enter("")
  while not game.trip.is_over() { last = game.enter("say zebra") }
  expect last.contains("Her back arches")
  expect last.contains("\"Gaga\" was the {game.child.gaga.name}, and you never got it.")
  expect game.enter("").contains("Trip 2 of 8")
  expect game.outcomes == [Outcome { understood: [], had_tantrum: true }]
}

test "looking, help and mistakes are free" {
  var game = Game(1)
  _ = game.enter("")
  before = copy game
  _ = game.enter(each("look", "look {game.want().name}", "help", "dance", "offer unicorn", "yes"))
  expect game == before
}

test "the glossary gives nothing away, and has the gaga once it's understood or revealed" {
  var game = Game(1)
  _ = game.enter("")
  gaga = game.want().name
  expect game.enter("glossary {gaga}").starts_with("That isn't in your glossary yet.")
  expect not game.enter("look").contains("{gaga} (")

  if each(true, false) {
    _ = game.enter("offer {gaga}")
  } else {
    _ = game.enter("give up")
    _ = game.finish_trip()
  }

  expect game.enter("glossary gaga").contains("  {gaga}: gaga (24)")
  expect game.enter("look").contains("{gaga} (\"gaga\")")
}

test "words and notes are kept from one trip to the next" {
  var game = Game(1)
  _ = game.enter("note gaga Is it food?")
  _ = game.finish_trip()
  _ = game.enter("")
  page = game.enter("glossary gaga")
  expect page.contains("gaga (24") and page.contains("Your note on gaga (24): Is it food?")
}

test "a saved game reads back the same, and can be recapped, in every phase" {
  var game = Game(1)
  lines: List<Text> = ["", "say gaga", "say {game.child.gaga.name}", "no", "", "give up", "give up"]
  for line in lines[..each(0..=7)] { _ = game.enter(line) }
  loaded = json.decode_saved<Game>(json.encode(game))
  expect loaded == game and loaded.recap().last() == narration.status(game.trip)
}
