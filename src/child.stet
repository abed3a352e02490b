// Generates a child: her name, and how she talks on each trip as she grows.
import random { Rng }
import ./habits { Habit }
import ./nicknames
import ./speech { Speech, Stretch }
import ./things { Thing }

pub const trip_count = 8
pub type TripIndex = Int where 0 <= it < trip_count

// The trips are six weeks apart, starting on her second birthday.
pub fn age_in_months(trip: TripIndex) -> Int { 24 + trip * 3 / 2 }

// `gaga` is what she asks for first. `stages` has her speech for each trip.
pub data Child { name: Text, gaga: Thing, stages: List<Speech> } where stages.size == trip_count

const names: List<Text> = [
  "Ada", "Bea", "Cleo", "Edie", "Freya", "Hana", "Imani", "Juno", "Lucia", "Mina", "Noor", "Priya",
  "Rosa", "Suki", "Thea", "Wren", "Yara", "Zoe",
]

// Things that can come out as "gaga" under habits that a two-year-old may have.
const gagas: List<Thing> = [
  :avocado,
  :cabbage,
  :cactus,
  :candy,
  :carrot,
  :chocolate,
  :cracker,
  :dragon,
  :glasses,
  :jacket,

  :wagon,
]

const habit_counts = [4, 4, 4, 4, 3, 3, 3, 2]

// The higher this is, the later a habit comes and goes.
table maturity(habit: Habit) -> Int {
  :doubling                                         => 0
  :harmony or :no_endings or :voicing               => 1
  :shortening or :simplifying or :no_beginning      => 2
  :diminutive or :stopping or :fronting or :backing => 3
  :swapping or :lisping or :gliding                 => 4
}

// In each pair, one habit would undo or hide the other, or together they'd leave too little to go
// on.
const clashes: List<(Habit, Habit)> = [
  (:doubling, :diminutive),
  (:doubling, :swapping),
  (:doubling, :no_beginning),
  (:no_beginning, :no_endings),
  (:no_beginning, :harmony),
  (:harmony, :swapping),
  (:diminutive, :swapping),
  (:stopping, :lisping),
  (:fronting, :backing),
  (:stopping, :backing),
  (:swapping, :backing),
]

pub fn clash(one: Habit, other: Habit) -> Bool {
  clashes.has((one, other)) or clashes.has((other, one))
}

fn fits(habit: Habit, others: [Habit]) -> Bool { others.all(other => not clash(habit, other)) }

// Adds habits from `unused`, in its order, until there are `count`.
fn pick_up(edit habits: List<Habit>, edit unused: List<Habit>, count: Int) {
  while habits.size < count and unused.find_where(habit => fits(habit, habits)) is some(at) {
    habits.push(unused.remove(at))
  }
}

// Every set of habits that a child may start with.
fn list_first_habits() -> List<List<Habit>> {
  var sets: List<List<Habit>> = [[]]
  for habit in Habit.all.filter(habit => maturity(habit) < 4) {
    with_room = sets.filter(set => set.size < habit_counts[0] and fits(habit, set))
    sets += with_room.map(set => set + [habit])
  }

  sets.filter(set => set.size == habit_counts[0])
}

const first_habits: List<List<Habit>> = list_first_habits()

// Draws one of the sets that turn this thing into "gaga".
fn draw_first_habits(edit rng: Rng, gaga: Thing) -> List<Habit> {
  var sets = copy first_habits
  rng.shuffle(edit sets)
  sets.first_where(habits => Speech { habits }.name_for(gaga) == "gaga")
    else panic("each of the gagas has such a set")
}

// Three words that she'll stretch. None of them covers the gaga.
fn draw_stretches(edit rng: Rng, gaga: Thing) -> List<Stretch> {
  rng.sample(Stretch.all.filter(stretch => not gaga.has(stretch.feature)), 3)
}

// She stretches two words at first, and by the last two trips none.
fn stretches_on(trip: TripIndex, drawn: [Stretch]) -> List<Stretch> {
  match trip {
    0..=1 => drawn[0..2]
    2..=3 => drawn[1..3]
    4..=5 => drawn[2..3]
    else => []
  }
}

// As her sounds get clearer she starts making up names, for up to two thirds of `things`.
fn nicknamed_on(trip: TripIndex, things: [Thing]) -> List<Thing> {
  things[..things.size * max(trip - 3, 0) / 6]
}

// Before each trip she outgrows her most babyish habit for good, and may pick up one that's new.
pub fn generate(edit rng: Rng) -> Child {
  name = names[rng.below(names.size)]
  gaga = gagas[rng.below(gagas.size)]
  stretches = draw_stretches(edit rng, gaga)
  var habits = draw_first_habits(edit rng, gaga)
  var unused = Habit.all.filter(habit => maturity(habit) >= 2 and not habits.has(habit))
  rng.shuffle(edit unused)

  var nameable = Thing.all.filter(thing => nicknames.for_thing(thing) is not none)
  rng.shuffle(edit nameable)

  var stages = List<Speech>()
  for trip in 0..trip_count {
    if trip > 0 and habits.find_min_by(maturity) is some(at) { _ = habits.remove(at) }
    pick_up(edit habits, edit unused, habit_counts[trip])
    stages.push(Speech {
      habits,
      stretches: stretches_on(trip, stretches),
      nicknamed: nicknamed_on(trip, nameable),
    })
  }

  Child { name, gaga, stages }
}
