fn child_of(seed: u32) -> Child {
  var rng = random.new(seed)
  generate(edit rng)
}

test "every child starts out asking for a gaga" (seed: u32) {
  child = child_of(seed)
  expect child.stages[0].name_for(child.gaga) == "gaga"
}

test "each possible gaga has habits that make it one" {
  var rng = random.new(1)
  expect draw_first_habits(edit rng, each(gagas)).size == 4
}

test "she outgrows a habit before each trip, and never goes back to it" (seed: u32) {
  stages = child_of(seed).stages
  for trip in 1..trip_count {
    outgrown = stages[trip - 1].habits.filter(habit => not stages[trip].habits.has(habit))
    expect outgrown.size == 1
    expect stages[trip..].all(later => not later.habits.has(outgrown[0]))
    expect 2 <= stages[trip].habits.size <= stages[trip - 1].habits.size
  }
}

test "old words change shape before every trip" (seed: u32) {
  stages = child_of(seed).stages
  for trip in 1..trip_count {
    expect Thing.all.any(thing => stages[trip].name_for(thing) != stages[trip - 1].name_for(thing))
  }
}

test "she makes up names only from the fifth trip on, and more of them each time" (seed: u32) {
  expect child_of(seed).stages.map(stage => stage.nicknamed.size) == [0, 0, 0, 0, 7, 14, 21, 28]
}

// Every set of habits that a child could have on any trip. The smaller sets are also the steps that
// the trip home shows.
pub fn possible_habits() -> List<List<Habit>> {
  most = habit_counts.max() else panic("there are trips")
  var sets: List<List<Habit>> = [[]]
  for habit in Habit.all {
    with_room = sets.filter(set => set.size < most and fits(habit, set))
    sets += with_room.map(set => set + [habit])
  }

  sets
}
