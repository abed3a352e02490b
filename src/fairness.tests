import ./child { trip_count }
import ./game { Game, speech_of, trip_of, with_trip }
import ./speech { Speech }
import ./tests/peeking { game_on_trip }
import ./tests/playing { enter, shelves }
import ./things { Place }

// She calls everything sweet a cookie, and everything round a ball.
fn vague() -> Lexicon { Lexicon(Speech { stretches: [:cookie, :ball] }) }

fn stop_at(place: Place, things: [Thing], want: Thing?) -> Stop {
  Stop { place, things, chatter: [], want }
}

test "a word may mean anything that fits it, from this stop or an earlier one" {
  plans = lookalikes(vague(), [
    stop_at(:outside, [:moon, :cat], none),
    stop_at(:home, [:plate, :soap], :plate),
    stop_at(:snacks, [:bagel, :candy, :honey], :honey),
  ])
  expect plans.map(plan => plan.filter_map(stop => stop.want))
    == [[:moon, :candy], [:moon, :honey], [:plate, :candy], [:plate, :honey]]
}

test "a trip is unfair if it takes luck, even where the player would have had it" {
  stops = [
    stop_at(:outside, [:moon, :puddle], none),
    stop_at(:produce, Place.produce.things(), :apple),
    stop_at(:snacks, Place.snacks.things(), :moon),
    stop_at(:fridges, Place.fridges.things(), :juice),
  ]
  expect gets_through(Trip(vague(), stops))
  expect not is_fair(vague(), stops)
  expect is_fair(Lexicon(Speech {}), stops)
}

// If this failed, the game would have become harder, and planning again would be hiding it.
test "the first plan is nearly always kept" {
  var turned_down = 0
  for seed in 0..80 {
    var rng = random.new(u32(seed))
    girl = child.generate(edit rng)
    index: TripIndex = seed % child.trip_count
    old_words = rng.sample(Thing.all, 5 * index)
    if not is_fair(Lexicon(girl.stages[index]), route.plan(edit rng, girl, index, old_words)) {
      turned_down += 1
    }
  }

  expect turned_down == 0
}

// Plays one request as a parent who knows `speech`, and otherwise goes only by what's printed.
fn Game.listen(edit self, speech: Speech, word: Str) -> Text {
  var suspects = shelves(self).filter(thing => speech.name_for(thing) == word), tries = 0
  loop {
    counts = Feature.all.map(feature => (feature, suspects.count(thing => thing.has(feature))))
    (feature, count) = counts.min_by(((_, count)) => (2 * count - suspects.size).abs())
      else panic("there are features")
    is_worth_asking = suspects.size > 2 and 0 < count < suspects.size
    printed = enter(
      edit self,
      if is_worth_asking { "Is it {feature.phrase}?" } else { "offer {suspects.remove(0).name}" },
    )
    if not printed.contains("She wants: ") { return printed }
    if is_worth_asking {
      suspects.retain(thing => thing.has(feature) == printed.contains("Yes."))
    }

    tries += 1
    if tries == 3 {
      reaction = enter(edit self, "say {word}")
      if not reaction.contains("She wants: ") { return reaction }
    }
  }
}

fn Game.listen_all_trip(edit self) -> Text {
  speech = copy speech_of(self)
  var printed = enter(edit self, "")
  while not printed.contains("On the way home") {
    printed = match printed.cut_text("She wants: ") {
      (_, some(word)) => @listen(speech, word)
      else => enter(edit self, if printed.ends_with("Yes or no?") { "no" } else { "" })
    }
  }

  printed
}

// The trip that's about to start, with each other choice of wants that would sound the same.
fn Game.with_any_luck(self) -> List<Game> {
  var games: List<Game> = [self]
  for at, stop in trip_of(self).stops {
    want = stop.want else continue
    seen = trip_of(self).stops[..at + 1].flat_map(passed => passed.things)
    alike = seen.filter(
      thing => trip_of(self).lexicon().term(thing).name == trip_of(self).lexicon().term(want).name
    )
    games = games.flat_map(game => alike.map(thing => {
      var stops = copy trip_of(game).stops
      stops[at].want = thing
      with_trip(game, Trip(trip_of(game).lexicon(), stops))
    }))
  }

  games
}

fn Game.listening_wins(take self) -> Bool { @listen_all_trip().contains("You reach the checkout") }

test "a player who knows how she talks gets through a real year, without luck" (seed: u32) {
  var game = Game(seed)
  for _ in 0..trip_count {
    expect game.with_any_luck().all(other => other.listening_wins())
    _ = game.listen_all_trip()
    _ = enter(edit game, "")
  }

  expect enter(edit game, "").contains("you understood her 24 times, and there were no tantrums")
}

// The first plan for this child's fourth trip has two words that each fit many things.
test "a trip that would have taken luck is planned again" {
  game = game_on_trip(6381, 4)
  expect game.with_any_luck().all(other => other.listening_wins())
}
