import ./habits { Habit }
import ./lexicon { Lexicon }
import ./speech { Speech }
import ./tests/peeking { finish_trip, want_of }
import ./tests/playing { enter, enter_all, preview }

// Only this file can reach inside a Game, so other tests do that through these functions.

pub fn trip_of(game: Game) -> read Trip { game.trip }

pub fn child_of(game: Game) -> read Child { game.child }

// How she talks at her present age.
pub fn speech_of(game: Game) -> read Speech { game.child.stages[game.index] }

pub fn glossary_of(game: Game) -> read Glossary { game.glossary }

pub fn theory_of(game: Game) -> read Theory { game.theory }

pub fn age_of(game: Game) -> Int { game.age() }

pub fn has_ended(game: Game) -> Bool { game.has_ended() }

pub fn with_trip(game: Game, take trip: Trip) -> Game { Game { ..game, trip } }

pub fn with_glossary(game: Game, take glossary: Glossary) -> Game { Game { ..game, glossary } }

pub fn with_theory(game: Game, take theory: Theory) -> Game { Game { ..game, theory } }

// A game that has shown the player the same so far, but has other secrets. She has never really had
// any habit that she hasn't outgrown, her words are all the one that she's asking with, she wants
// `want` by it, and the stops ahead are gone.
pub fn with_other_secrets(game: Game, want: Thing) -> Game {
  var twin = Game { ..game, seed: game.seed +% 1 }
  now = game.child.stages[game.index]
  twin.child.stages = game.child.stages.map(stage => Speech {
    habits: stage.habits.filter(habit => not now.habits.has(habit)),
    stretches: stage.stretches.filter(stretch => not now.stretches.has(stretch)),
  })

  for index in game.index + 1..trip_count {
    twin.child.stages[index] = Speech { habits: Habit.all }
  }

  var stops = copy game.trip.stops[..game.trip.at + 1]
  stops[game.trip.at].want = want
  word = game.trip.request() else panic("she's asking")
  var words = json.encode(Lexicon(Speech {}))
  for thing in Thing.all {
    words = words.replace(`"name":"` + thing.name + `"`, `"name":"` + word + `"`)
  }

  twin.trip = Trip(json.decode<Lexicon>(words), stops)
  while twin.trip.at < game.trip.at {
    _ = twin.trip.play(match twin.trip.phase {
      :asking => :offer(want_of(twin))
      :understood => :say_no
      else => :go_on
    })
  }

  twin
}

test "the story runs through eight trips to her birthday, and stays there" (seed: u32) {
  var game = Game(seed), last = ""
  for trip in 1..=8 {
    expect game.heading().contains("Trip {trip} of 8")
    expect finish_trip(edit game).contains("You reach the checkout")
    last = enter(edit game, "")
  }

  expect last.contains("you understood her 24 times, and there were no tantrums")
  expect enter(edit game, "") == last
}

test "a tantrum ends the trip with the answer, and the next trip still comes" {
  var game = Game(1), last = ""
  _ = enter(edit game, "")
  while not game.trip.is_over() { last = enter(edit game, "say zebra") }
  expect last.contains("Her back arches")
  expect last.contains("\"Gaga\" was the {game.child.gaga.name}, and you never got it.")
  expect enter(edit game, "").contains("Trip 2 of 8")
  expect game.outcomes == [Outcome { understood: [], had_tantrum: true }]
}

test "giving up on every request ends in a tantrum" {
  var game = Game(1)
  enter_all(edit game, ["", "give up", "give up", "give up"])
  expect game.trip.phase == :tantrum
}

test "looking, help and mistakes are free" {
  var game = Game(1)
  _ = enter(edit game, "")
  before = copy game
  _ = enter(
    edit game,
    each("look", "look {want_of(game).name}", "help", "dance", "offer unicorn", "yes"),
  )
  expect game == before
}

test "what she hasn't seen yet can't be looked at" {
  game = Game(1)
  expect preview(game, "look {game.child.gaga.name}").starts_with("She hasn't seen any")
}

test "a stray mark isn't taken for Enter" {
  game = Game(1)
  var after = copy game
  _ = enter(edit after, each("??", ".", "!", "\""))
  expect after == game
}
