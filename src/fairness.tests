import ./speech { Speech }
import ./things { Place }

// She calls everything sweet a cookie, and everything round a ball.
fn vague() -> Lexicon { Lexicon(Speech { stretches: [:cookie, :ball] }) }

fn stop_at(place: Place, things: [Thing], want: Thing?) -> Stop {
  Stop { place, things, chatter: [], want }
}

test "a word may mean anything that fits it, from this stop or an earlier one" {
  plans = lookalikes(vague(), [
    stop_at(:outside, [:moon, :cat], none),
    stop_at(:home, [:plate, :soap], :plate),
    stop_at(:snacks, [:bagel, :candy, :honey], :honey),
  ])
  expect plans.map(plan => plan.filter_map(stop => stop.want))
    == [[:moon, :candy], [:moon, :honey], [:plate, :candy], [:plate, :honey]]
}

test "a trip is unfair if it takes luck, even where the player would have had it" {
  stops = [
    stop_at(:outside, [:moon, :puddle], none),
    stop_at(:produce, Place.produce.things(), :apple),
    stop_at(:snacks, Place.snacks.things(), :moon),
    stop_at(:fridges, Place.fridges.things(), :juice),
  ]
  expect gets_through(Trip(vague(), stops))
  expect not is_fair(vague(), stops)
  expect is_fair(Lexicon(Speech {}), stops)
}

// If this failed, the game would have become harder, and planning again would be hiding it.
test "the first plan is nearly always kept" {
  var turned_down = 0
  for seed in 0..80 {
    var rng = random.new(u32(seed))
    girl = child.generate(edit rng)
    index: TripIndex = seed % child.trip_count
    old_words = rng.sample(Thing.all, 5 * index)
    if not is_fair(Lexicon(girl.stages[index]), route.plan(edit rng, girl, index, old_words)) {
      turned_down += 1
    }
  }

  expect turned_down == 0
}
