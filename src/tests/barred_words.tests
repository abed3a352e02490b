// Neither she nor a theory says anything offensive. A trip that was saved with a form that has
// since been barred is in old_saves.tests.
import ../child
import ../game { Game, child_of, has_ended, trip_of, with_theory }
import ../habits { Habit }
import ../nicknames
import ../quirks { Quirk }
import ../speech { Speech }
import ../theory { Theory }
import ../things { Thing }
import ./peeking { finish_trip, game_on_trip }
import ./playing { enter, prediction_for, reply_to }

test "a child only ever has habits that are searched for offensive words" (seed: u32) {
  sets = child.possible_habits()
  for stage in child_of(Game(seed)).stages {
    expect sets.has(Habit.all.filter(habit => stage.habits.has(habit)))
  }
}

// All that she can try to say: the things' names, and the names that she makes up.
fn phrases() -> List<Text> {
  Thing.all.map(thing => "{thing.name}")
    + Thing.all.filter_map(thing => nicknames.for_thing(thing)).map(name => "{name}")
}

fn forms_of(phrase: Str, sets: [List<Habit>]) -> List<Text> {
  Set.of(sets.map(habits => Speech { habits }.pronounce(phrase))).keys().sorted()
}

// Each line has a word, and then every way in which it can come out. All of them have been read.
const read_forms: [u8] = embed "../golden/forms.txt"

// If this fails, read each new form aloud. If it's offensive, add it to the list in speech.stet,
// and otherwise to the file. Forms that have gone are taken out, so that they can't return unread.
test "every form that a word can take has been read, and found harmless" {
  recorded = Set.of(read_forms.utf8_lossy().lines().flat_map(line => {
    (word, forms) = line.cut(':')
    (forms else "").words().map(form => "{word}: {form}")
  }))

  sets = child.possible_habits()
  words = Set.of(phrases().flat_map(phrase => phrase.words().map(word => "{word}"))).keys()
  reachable = Set.of(words.flat_map(word => forms_of(word, sets).map(form => "{word}: {form}")))
  (unread, gone) = (reachable.difference(recorded).keys(), recorded.difference(reachable).keys())
  expect (unread, gone) == ([], [])
}

// A second net, for a form that a reader lets through. It's kept apart from the game's own list,
// and has many words that nothing reaches today, including regional and dated ones.
const never_inside: List<Text> = [
  "bitch", "bollock", "boob", "bugger", "chink", "cock", "cunt", "dick", "dildo", "dyke", "fag",
  "fock", "fuck", "gaybo", "gaylord", "gippo", "gook", "jizz", "kike", "kock", "kunt", "lezz",
  "nigg", "piss", "poofter", "porn", "pussie", "shit", "slut", "spaz", "spick", "spunk", "titt",
  "twat", "wank",
]

const never_alone: List<Text> = [
  "abbo", "abo", "arse", "ass", "assie", "blackie", "bussy", "coon", "cum", "dago", "darkie",
  "daygo", "gyp", "homo", "honky", "hore", "hymie", "ikey", "jap", "kaffer", "kaffir", "koon",
  "kum", "kummie", "lesbo", "mammy", "mong", "packie", "paki", "pikey", "poof", "poon", "poonie",
  "rape", "sambo", "sheeny", "taig", "tard", "tit", "tranny", "wog", "wop", "yid",
]

// A word is no less rude for being spelled her way, with an i or an ie where English has a y or
// an ey.
fn as_heard(text: Str) -> Text { text.replace("ey", "i").replace("ie", "i").replace("y", "i") }

const heard_inside: List<Text> = never_inside.map(word => as_heard(word))
const heard_alone: List<Text> = never_alone.map(word => as_heard(word))

fn sounds_rude(form: Str) -> Bool {
  heard = as_heard(form)
  run_together = heard.replace(" ", "")
  heard_inside.any(part => run_together.contains(part))
    or heard_alone.any(word => word == run_together or heard.words().has(word))
}

test "she can't say a well-known slur or obscenity, even across the two words of a name" {
  sets = child.possible_habits()
  heard = phrases().flat_map(phrase => forms_of(phrase, sets))
  expect heard.size > 5000
  expect heard.filter(form => sounds_rude(form)) == []
}

test "a child who once said something offensive no longer does, even on the way home" {
  stages = child_of(Game(4)).stages
  expect stages[3].pronounce("apple") == "abble"
  expect stages[2].explain(:monkey).map(step => step.form) == ["kungmie", "gungmie"]
}

fn Game.forms_towards(self, thing: Thing) -> List<Text> {
  trip_of(self).lexicon().term(thing).steps.map(step => step.form)
}

test "she doesn't call the hammer mammie" {
  expect trip_of(game_on_trip(672, 2)).lexicon().term(:hammer).name == "hammie"
}

test "she doesn't say bussie, even in a made-up name or on the way home" {
  expect trip_of(game_on_trip(23, 5)).lexicon().term(:bus).name == "bus"

  game = game_on_trip(11, 6)
  expect trip_of(game).lexicon().term(:airplane).name == "thkyie buth"
  expect game.forms_towards(:airplane) == ["sky bus", "skyie bus", "thkyie buth"]
}

test "she doesn't call the motorcycle an owd ike" {
  game = game_on_trip(192, 5)
  expect trip_of(game).lexicon().term(:motorcycle).name == "owd bike"
  expect game.forms_towards(:motorcycle) == ["loud bike", "owd bike"]
}

test "she doesn't call the bagel gaybo" {
  var game = Game(14)
  while not has_ended(game) {
    for line in ["", "give up"] {
      expect not enter(edit game, line).lower_ascii().contains("gaybo")
    }
  }
}

test "no trip of a new game has a rude name, copy or step" (seed: u32) {
  var game = Game(seed)
  while not has_ended(game) {
    forms = Thing.all.flat_map(thing => {
      [trip_of(game).lexicon().term(thing).name, trip_of(game).lexicon().term(thing).copied]
        + game.forms_towards(thing)
    })

    expect forms.filter(form => sounds_rude(form)) == []
    _ = finish_trip(edit game)
    _ = enter(edit game, "")
  }
}

test "a theory stops short of gaybo and ykie, and still gives the words that are near them" {
  (habits, thing, form, steps) = each(
    (["swapping", "gliding"], "bagel", "gayble", 1),
    (["diminutive", "beginnings"], "bike", "bykie", 1),
    (["diminutive", "beginnings"], "cake", "aykie", 2),
    (["endings", "voicing"], "cake", "gay", 2),
  )
  var game = Game(1)
  for habit in habits { _ = enter(edit game, "suppose {habit}") }
  (predicted, by_way_of) = prediction_for(edit game, thing)
  expect (predicted, by_way_of.size) == ("{form}", steps)
}

test "the habits that can be supposed together are just those whose forms have been read" {
  var theories: List<Theory> = [Theory()]
  for habit in reverse Habit.all {
    theories += theories.filter_map(theory => {
      var larger = copy theory
      larger.suppose(:habit(habit), []) catch _ { return none }
      larger
    })
  }

  expect Set.of(theories.map(theory => theory.habits())) == Set.of(child.possible_habits())
}

test "no prediction is a made-up name or is rude, even as a step" (
  quirks: List<Quirk>,
  thing: Thing,
) {
  var theory = Theory()
  for quirk in quirks {
    theory.suppose(quirk, []) catch _ {}
  }

  var game = with_theory(Game(1), theory)
  lines = reply_to(edit game, "predict {thing.name}").lines()
  forms = [lines[0].cut('"').1 else ""] + lines[1..].map(line => line.cut_text(" She ").0)
  for form in forms.map(form => form.trim_prefix("  -> ").trim_suffix("\".").trim()) {
    expect not form.has(' ') and not sounds_rude(form)
  }
}
