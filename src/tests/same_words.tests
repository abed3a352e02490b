// Within one trip, the same word always comes out the same way. For a trip that outlasts a release,
// see old_saves.tests and test/later_release.sh.
import ../child { TripIndex }
import ../game { age_of, child_of, glossary_of, speech_of, trip_of }
import ../things { Thing }
import ./peeking { Action, asking_for, game_on_trip, line_for, want_of }
import ./playing { copying_in, naming_in, preview }

test "in what's printed, a thing has one name all trip, and it's the one that she asks with" (
  seed: u32,
  index: TripIndex,
  actions: List<Action>,
) {
  var game = game_on_trip(seed, index + 1), names = Map<Thing, Text>()
  stops = copy trip_of(game).stops
  for action in [Action.go] + actions + [Action.solve] {
    if trip_of(game).is_over() { break }
    var namings = game.respond(line_for(game, action)).lines.filter_map(naming_in)
    if trip_of(game).request() is some(word) { namings.push((want_of(game), word)) }
    for (thing, name) in namings { expect names.get_or_insert(thing, name) == name }
    expect trip_of(game).stops == stops
  }

  // The glossary has heard the same, and has missed nothing but an open request.
  expect names.size >= 3
  for thing, name in names {
    entry = glossary_of(game).latest(thing)
    is_recorded = entry?.form == name and entry?.age_in_months == age_of(game)
    expect is_recorded or (trip_of(game).asked_for().has(thing) and not trip_of(game).is_over())
  }
}

test "a word comes out one way all trip, whether she uses it alone, in a name or to copy you" (
  seed: u32,
  index: TripIndex,
) {
  var game = game_on_trip(seed, index + 1), forms = Map<Text, Text>()
  speech = copy speech_of(game)
  game = asking_for(game, child_of(game).gaga, speech)
  asked = trip_of(game).request() else panic("she's asking")
  for thing in Thing.all {
    pointed = preview(game, "point {thing.name}")
    (_, name) = naming_in(pointed) else panic("she names what's pointed at")
    expect pointed.contains("That's the word she's been using.") == (name == asked)

    var said: List<(Text, Text)> = [(speech.word_for(thing), name)]
    if copying_in(preview(game, "say {thing.name}")) is some((_, copied)) {
      said.push((thing.name, copied))
    }

    for (meant, form) in said {
      (words, sounds) = (meant.words().list(), form.words().list())
      expect words.size == sounds.size
      for at, word in words { expect forms.get_or_insert(word, sounds[at]) == sounds[at] }
    }
  }

  expect forms.size >= 100
}
