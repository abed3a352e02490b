fn plan_for(seed: u32, trip: TripIndex) -> (Child, List<Stop>) {
  var rng = random.new(seed)
  girl = child.generate(edit rng)
  (girl, plan(edit rng, girl, trip, []))
}

test "she wants three different things, each from a stop that she has reached" (
  seed: u32,
  trip: TripIndex,
) {
  (_, stops) = plan_for(seed, trip)
  expect Set.of(stops.filter_map(stop => stop.want)).size == 3
  for at, stop in stops {
    if stop.want is some(want) {
      expect stops[..at + 1].any(earlier => earlier.things.has(want))
    }
  }
}

test "she asks with a new word if she has one" {
  speech = Speech { stretches: [:ball] }
  expect possible_wants([:moon, :apple, :cat], [:moon], speech) == [:cat]
  expect possible_wants([:moon, :apple], [:moon], speech) == [:apple]
}

test "she chatters about what's in front of her, and not about what she'll want" (
  seed: u32,
  trip: TripIndex,
) {
  (_, stops) = plan_for(seed, trip)
  for stop in stops {
    expect stop.chatter.size == 2
    expect stop.chatter.all(
      thing => stop.things.has(thing) and stops.all(other => other.want != thing)
    )
  }
}

test "things whose names have changed come back" (seed: u32) {
  var rng = random.new(seed)
  girl = child.generate(edit rng)
  expect plan(edit rng, girl, 1, [:bus, :moon])[0].things.count(thing => thing is :bus | :moon) == 2
}

test "the first thing that she ever wants is the gaga" (seed: u32) {
  (girl, stops) = plan_for(seed, 0)
  expect stops[0].want is none and stops[1].want == girl.gaga
}

test "she favors words that she mispronounces, and among those the ones that have changed" {
  var rng = random.new(1), counts = Map<Thing, Int>()
  for _ in 0..300 {
    want = draw_want(edit rng, [:cat, :cup, :bus], Speech { habits: [:fronting] }, [:cup])
    counts.increment(want else panic("there are choices"))
  }

  expect counts[:cup] > 2 * counts[:cat] and counts[:cat] > 5 * (counts.get(:bus) else 0)
}
