// Helpers that play a whole game with knowledge that a player wouldn't have.
import ../child
import ../game { Game, speech_of, theory_of, trip_of, with_trip }
import ../lexicon { Lexicon }
import ../quirks { Quirk }
import ../route { Stop }
import ../speech { Speech, Stretch }
import ../things { Feature, Thing }
import ../trip { Trip }
import ./playing { enter, enter_all }

pub fn want_of(game: Game) -> Thing {
  trip_of(game).stop().want else panic("she wants nothing here")
}

// Plays to the end of the trip, peeking at each answer, and returns what was printed.
pub fn finish_trip(edit game: Game) -> Text {
  var printed = ""
  while not trip_of(game).is_over() {
    printed += enter(edit game, match trip_of(game).phase {
      :asking => "say {want_of(game).name}"
      :understood => "no"
      else => ""
    })
  }

  printed
}

// Offers the right thing at once and answers no, until this trip begins.
pub fn game_on_trip(seed: u32, number: Int) -> Game {
  var game = Game(seed)
  for _ in 1..number {
    _ = finish_trip(edit game)
    _ = enter(edit game, "")
  }

  game
}

// She has seen everything, and has just asked for `want`.
pub fn asking_for(game: Game, want: Thing, speech: Speech) -> Game {
  trip = Trip(Lexicon(speech), [
    Stop { place: :outside, things: Thing.all, chatter: [], want: none },
    Stop { place: want.place, things: [], chatter: [], want },
  ])
  var asking = with_trip(game, trip)
  _ = enter(edit asking, "")
  asking
}

// One way of talking for each word that she could ask for `want` with.
pub fn ways_to_ask_for(want: Thing) -> Map<Text, Speech> {
  choices_of_word = [Speech {}, Speech { nicknamed: [want] }]
    + Stretch.all.map(stretch => Speech { stretches: [stretch] })
  var ways = Map<Text, Speech>()
  for _, base in Map.of(choices_of_word, speech => (speech.word_for(want), speech)) {
    for habits in child.possible_habits() {
      speech = Speech { ..base, habits }
      ways[speech.name_for(want)] = speech
    }
  }

  ways
}

// Something that a player might type. A number picks one of the things that she has seen.
pub type Action =
  | point(u8)
  | offer(u8)
  | say(u8)
  | ask(Feature)
  | repeat
  | solve
  | yes
  | no
  | go
  | give_up

pub fn line_for(game: Game, action: Action) -> Text {
  seen = Thing.all.filter(thing => trip_of(game).has_seen(thing))
  match action {
    :point(n) => "point {seen[n % seen.size].name}"
    :offer(n) => "offer {seen[n % seen.size].name}"
    :say(n) => "say {seen[n % seen.size].name}"
    :ask(feature) => "ask {feature.name}"
    :repeat => "say {trip_of(game).request() else "what"}"
    :solve => "offer {(trip_of(game).stop().want else :dog).name}"
    :yes => "yes"
    :no => "say no"
    :go => ""
    :give_up => "give up"
  }
}

// The lines that suppose just what's true of her on this trip.
pub fn true_suppositions(game: Game) -> List<Text> {
  truth = speech_of(game)
  (
    truth.habits.map(habit => Quirk.habit(habit)) + truth.stretches.map(one => Quirk.stretch(one))
  ).map(quirk => "suppose {quirk.label()}")
}

// Forgets the whole theory, and returns the reply to each of the suppositions.
pub fn replace_theory(edit game: Game, suppositions: [Text]) -> List<Text> {
  enter_all(edit game, theory_of(game).quirks.map(quirk => "forget {quirk.label()}"))
  suppositions.map(line => enter(edit game, line))
}
