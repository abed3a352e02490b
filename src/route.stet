// Plans a trip before it starts: where the cart stops, what's there, and what she'll ask for.
import random { Rng }
import ./child { Child, TripIndex }
import ./speech { Speech }
import ./things { Place, Thing }

// `chatter` is what she names of her own accord, which is the player's free evidence.
pub data Stop { place: Place, things: List<Thing>, chatter: List<Thing>, want: Thing? }

// The stops that the cart has reached when it's at stop `at`, which is one of them.
pub fn reached(stops: [Stop], at: Size) -> [Stop] { stops[..at + 1] }

// All that she has seen by then, in the order of `look`.
pub fn seen_by(stops: [Stop], at: Size) -> List<Thing> {
  reached(stops, at).flat_map(stop => stop.things)
}

// The first stop is the parking lot, where she wants nothing yet.
const aisle_count = 3
const chatter_count = 2
const old_words_per_stop = 2

fn things_per_stop(trip: TripIndex) -> Size { 5 + (trip + 1) / 2 }

// She doesn't ask for a thing twice in a trip, nor with the same word twice if she has another.
fn possible_wants(seen: [Thing], wanted: [Thing], speech: Speech) -> List<Thing> {
  others = seen.filter(thing => not wanted.has(thing))
  used_words = wanted.map(thing => speech.name_for(thing))
  fresh = others.filter(thing => not used_words.has(speech.name_for(thing)))
  if fresh.is_empty() { others } else { fresh }
}

// Draws from `things`, favoring words that make a good puzzle: those that are far from the adult's
// word, and `old_words`, which have changed since the player last heard them.
fn draw_want(edit rng: Rng, things: [Thing], speech: Speech, old_words: [Thing]) -> Thing? {
  weights = things.map(thing => {
    steps = speech.explain(thing).size
    F64(1 + 20 * steps * steps) * if old_words.has(thing) { 3.0 } else { 1.0 }
  })

  things[try rng.weighted(weights)]
}

// She chatters about things that show off her habits, and never gives away what she'll ask for.
fn draw_chatter(edit rng: Rng, things: [Thing], speech: Speech, wants: [Thing]) -> List<Thing> {
  var choices = things.filter(thing => not wants.has(thing))
  rng.shuffle(edit choices)
  choices.sort_by(thing => speech.name_for(thing) == thing.name)
  choices.first_items(chatter_count)
}

// On the first trip, the gaga is in the first aisle. On later ones, a few `old_words` are put on
// each shelf, so that the glossary is worth keeping.
fn draw_stops(edit rng: Rng, child: Child, trip: TripIndex, old_words: [Thing]) -> List<Stop> {
  var aisles = Place.all.filter(place => place is not :outside)
  rng.shuffle(edit aisles)
  if trip == 0 { aisles.sort_by(place => place != child.gaga.place) }

  var stops = List<Stop>()
  for place in [Place.outside] + aisles[..aisle_count] {
    var things = place.things()
    rng.shuffle(edit things)
    sure: List<Thing> = if trip == 0 {
      [child.gaga]
    } else {
      things.filter(thing => old_words.has(thing)).first_items(old_words_per_stop)
    }

    things.sort_by(thing => not sure.has(thing))
    things.truncate(things_per_stop(trip))
    things.sort_by(thing => thing.name)
    stops.push(Stop { place, things, chatter: [], want: none })
  }

  stops
}

pub fn plan(edit rng: Rng, child: Child, trip: TripIndex, old_words: [Thing]) -> List<Stop> {
  speech = child.stages[trip]
  var stops = draw_stops(edit rng, child, trip, old_words), wants = List<Thing>()
  for at in 1..stops.size {
    seen = seen_by(stops, at)
    want = if trip == 0 and at == 1 {
      child.gaga
    } else {
      draw_want(edit rng, possible_wants(seen, wants, speech), speech, old_words)
        else panic("she has seen more things than she has asked for")
    }

    stops[at].want = want
    wants.push(want)
  }

  for edit stop in stops {
    stop.chatter = draw_chatter(edit rng, stop.things, speech, wants)
  }

  stops
}
