// Keeps out the rare trip where her words fit so many things that a player who knows how she talks
// would still need luck. It plays each trip in advance, by the real rules.
import random { Rng }
import ./child { Child, TripIndex }
import ./lexicon { Lexicon }
import ./route { Stop }
import ./things { Feature, Thing }
import ./trip { Move, Trip, Wait }

// A plan is hardly ever turned down, so reaching this means that the rules have become too harsh.
const max_plans = 100

// The things that she has seen by stop `at` and would ask for with `word`.
fn suspects_for(word: Str, lexicon: Lexicon, stops: [Stop], at: Size) -> List<Thing> {
  route.seen_by(stops, at).filter(thing => lexicon.term(thing).name == word)
}

// The question that splits the suspects most evenly, if any splits them.
fn best_question(suspects: [Thing]) -> Feature? {
  try Feature.all
    .filter(feature => 0 < suspects.count(thing => thing.has(feature)) < suspects.size)
    .min_by(feature => (2 * suspects.count(thing => thing.has(feature)) - suspects.size).abs())
}

// This isn't given the trip, so that it can't peek at what she wants.
fn careful_move(word: Str, wait: Wait, suspects: [Thing]) -> Move {
  if wait.turns >= 3 and not wait.was_heard { return :say(word) }
  if suspects.size > 2 and best_question(suspects) is some(feature) { return :ask(feature) }
  :offer(suspects[0])
}

fn work_it_out(edit trip: Trip, word: Str) {
  var suspects = suspects_for(word, trip.lexicon(), trip.stops, trip.at)
  while trip.phase is :asking {
    match trip.play(careful_move(word, trip.wait, suspects)) {
      :answered(feature, answer) => suspects.retain(thing => thing.has(feature) == answer)
      :pushed_away(wrong) => suspects.retain(thing => thing != wrong)
      else => {}
    }
  }
}

// The careful player always answers no, so that the money doesn't matter.
fn gets_through(take trip: Trip) -> Bool {
  while not trip.is_over() {
    match trip.request() {
      some(word) => work_it_out(edit trip, word)
      none => _ = trip.play(if trip.phase is :understood { :say_no } else { :go_on })
    } catch reason {
      panic("the careful player's move was refused: {reason}")
    }
  }

  trip.phase is :checked_out
}

// Every plan with the same shelves in which she'd ask with the same words.
fn lookalikes(lexicon: Lexicon, stops: [Stop]) -> List<List<Stop>> {
  var plans: List<List<Stop>> = [[]]
  for at, stop in stops {
    choices: List<Stop> = match stop.want {
      some(want) => suspects_for(lexicon.term(want).name, lexicon, stops, at)
        .map(suspect => Stop { ..stop, want: suspect })
      none => [stop]
    }

    plans = plans.flat_map(plan => choices.map(choice => plan + [choice]))
  }

  plans
}

// Whether a careful player gets through, whichever things her words turn out to mean.
fn is_fair(lexicon: Lexicon, stops: [Stop]) -> Bool {
  lookalikes(lexicon, stops).all(plan => gets_through(Trip(copy lexicon, plan)))
}

pub fn draw_trip(edit rng: Rng, child: Child, index: TripIndex, old_words: [Thing]) -> Trip {
  claim result.lexicon() == Lexicon(child.stages[index])
  claim is_fair(result.lexicon(), result.stops)

  lexicon = Lexicon(child.stages[index])
  for _ in 0..max_plans {
    stops = route.plan(edit rng, child, index, old_words)
    if is_fair(lexicon, stops) { return Trip(lexicon, stops) }
  }

  panic("nearly every plan is fair")
}
