fn child_of(seed: u32) -> Child {
  var rng = random.new(seed)
  generate(edit rng)
}

test "every child starts out asking for a gaga" (seed: u32) {
  child = child_of(seed)
  expect child.stages[0].name_for(child.gaga) == "gaga"
}

test "each possible gaga has habits that make it one" {
  var rng = random.new(1)
  expect draw_first_habits(edit rng, each(gagas)).size == 4
}

test "she outgrows a habit before each trip, and never goes back to it" (seed: u32) {
  stages = child_of(seed).stages
  for trip in 1..trip_count {
    outgrown = stages[trip - 1].habits.filter(habit => not stages[trip].habits.has(habit))
    expect outgrown.size == 1
    expect stages[trip..].all(later => not later.habits.has(outgrown[0]))
    expect 2 <= stages[trip].habits.size <= stages[trip - 1].habits.size
  }
}

test "old words change shape before every trip" (seed: u32) {
  stages = child_of(seed).stages
  for trip in 1..trip_count {
    expect Thing.all.any(thing => stages[trip].name_for(thing) != stages[trip - 1].name_for(thing))
  }
}

test "she makes up names only from the fifth trip on, and more of them each time" (seed: u32) {
  expect child_of(seed).stages.map(stage => stage.nicknamed.size) == [0, 0, 0, 0, 7, 14, 21, 28]
}

// Every set of habits that a child could have on any trip. The smaller sets are also the steps that
// the trip home shows.
pub fn possible_habits() -> List<List<Habit>> {
  most = habit_counts.max() else panic("there are trips")
  var sets: List<List<Habit>> = [[]]
  for habit in Habit.all {
    with_room = sets.filter(set => set.size < most and fits(habit, set))
    sets += with_room.map(set => set + [habit])
  }

  sets
}

test "a child only ever has habits that are searched for offensive words" (seed: u32) {
  sets = possible_habits()
  for stage in child_of(seed).stages {
    expect sets.has(Habit.all.filter(habit => stage.habits.has(habit)))
  }
}

// All that she can try to say: the things' names, and the names that she makes up.
fn phrases() -> List<Text> {
  Thing.all.map(thing => "{thing.name}")
    + Thing.all.filter_map(thing => nicknames.for_thing(thing)).map(name => "{name}")
}

fn forms_of(phrase: Str, sets: [List<Habit>]) -> List<Text> {
  Set.of(sets.map(habits => Speech { habits }.pronounce(phrase))).keys().sorted()
}

// Each line has a word, and then every way in which it can come out. All of them have been read.
const read_forms: [u8] = embed "golden/forms.txt"

// If this fails, read each new form aloud. If it's offensive, add it to the list in speech.stet,
// and otherwise to the file. Forms that have gone are taken out, so that they can't return unread.
test "every form that a word can take has been read, and found harmless" {
  recorded = Set.of(read_forms.utf8_lossy().lines().flat_map(line => {
    (word, forms) = line.cut(':')
    (forms else "").words().map(form => "{word}: {form}")
  }))

  sets = possible_habits()
  words = Set.of(phrases().flat_map(phrase => phrase.words().map(word => "{word}"))).keys()
  reachable = Set.of(words.flat_map(word => forms_of(word, sets).map(form => "{word}: {form}")))
  (unread, gone) = (reachable.difference(recorded).keys(), recorded.difference(reachable).keys())
  expect (unread, gone) == ([], [])
}

// A second net, for a form that a reader lets through. It's kept apart from the game's own list,
// and has many words that nothing reaches today, including regional and dated ones.
const never_inside: List<Text> = [
  "bitch", "bollock", "boob", "bugger", "chink", "cock", "cunt", "dick", "dildo", "dyke", "fag",
  "fock", "fuck", "gaybo", "gaylord", "gippo", "gook", "jizz", "kike", "kock", "kunt", "lezz",
  "nigg", "piss", "poofter", "porn", "pussie", "shit", "slut", "spaz", "spick", "spunk", "titt",
  "twat", "wank",
]

const never_alone: List<Text> = [
  "abbo", "abo", "arse", "ass", "assie", "blackie", "bussy", "coon", "cum", "dago", "darkie",
  "daygo", "gyp", "homo", "honky", "hore", "hymie", "ikey", "jap", "kaffer", "kaffir", "koon",
  "kum", "kummie", "lesbo", "mammy", "mong", "packie", "paki", "pikey", "poof", "poon", "poonie",
  "rape", "sambo", "sheeny", "taig", "tard", "tit", "tranny", "wog", "wop", "yid",
]

// A word is no less rude for being spelled her way, with an i or an ie where English has a y or
// an ey.
fn as_heard(text: Str) -> Text { text.replace("ey", "i").replace("ie", "i").replace("y", "i") }

const heard_inside: List<Text> = never_inside.map(word => as_heard(word))
const heard_alone: List<Text> = never_alone.map(word => as_heard(word))

pub fn sounds_rude(form: Str) -> Bool {
  heard = as_heard(form)
  run_together = heard.replace(" ", "")
  heard_inside.any(part => run_together.contains(part))
    or heard_alone.any(word => word == run_together or heard.words().has(word))
}

test "she can't say a well-known slur or obscenity, even across the two words of a name" {
  sets = possible_habits()
  heard = phrases().flat_map(phrase => forms_of(phrase, sets))
  expect heard.size > 5000
  expect heard.filter(form => sounds_rude(form)) == []
}

test "a child who once said something offensive no longer does, even on the way home" {
  stages = child_of(4).stages
  expect stages[3].pronounce("apple") == "abble"
  expect stages[2].explain(:monkey).map(step => step.form) == ["kungmie", "gungmie"]
}
