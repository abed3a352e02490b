// How she talks at one age: which word she reaches for, and how it comes out.
import json { Json }
import ./habits { Habit }
import ./nicknames
import ./sounds { Word }
import ./things { Feature, Thing }

// She uses `word` for everything that has `feature`.
pub table Stretch | feature: Feature | word: Thing | scope: Str {
  ball            | :round           | :ball       | "everything round"
  dog             | :animal          | :dog        | "every animal"
  cat             | :soft            | :cat        | "everything soft"
  juice           | :drink           | :juice      | "every drink"
  cookie          | :sweet           | :cookie     | "everything sweet"
  car             | :wheels          | :car        | "everything on wheels"
  hat             | :wear            | :hat        | "everything you can wear"
  bird            | :flies           | :bird       | "everything that flies"
  spoon           | :long            | :spoon      | "everything long"
  popsicle        | :cold            | :popsicle   | "everything cold"
  truck           | :noisy           | :truck      | "everything noisy"
}

// `nicknamed` has the things that she has made up names for.
pub data Speech {
  habits: List<Habit> = [],
  stretches: List<Stretch> = [],
  nicknamed: List<Thing> = [],
}

pub Speech is Json

// One change on the way from the adult's word to hers.
pub data Step { form: Text, reason: Text }

// If several stretches fit, the first wins. A word that she stretches still names its own thing.
fn Speech.stretch_for(self, thing: Thing) -> Stretch? {
  if @stretches.any(stretch => stretch.word == thing) { return none }
  try @stretches.first_where(stretch => thing.has(stretch.feature))
}

fn Speech.nickname_for(self, thing: Thing) -> Str? {
  if @nicknamed.has(thing) { nicknames.for_thing(thing) } else { none }
}

// The adult word, or words, that she's trying to say when she names this thing.
pub fn Speech.word_for(self, thing: Thing) -> Text {
  claim has_words_of(dictionary, result)

  prove has_words_for(dictionary, thing)
  if @nickname_for(thing) is some(nickname) { return nickname }
  if @stretch_for(thing) is some(stretch) { stretch.word.name } else { thing.name }
}

fn has_words_of(known: Map<Text, Word>, phrase: Str) -> Bool {
  phrase.words().list().all(word => known.has(word))
}

fn has_words_for(known: Map<Text, Word>, thing: Thing) -> Bool {
  has_words_of(known, thing.name)
    and (nicknames.for_thing(thing) is not some(nickname) or has_words_of(known, nickname))
}

// Every word that she can try is there, which is checked as the game is built.
type Dictionary = Map<Text, Word> where Thing.all.all(thing => has_words_for(it, thing))

fn read_dictionary() -> Dictionary {
  var notations = copy nicknames.sounds
  for thing in Thing.all { notations[thing.name] = thing.sounds }
  Map.of_pairs(notations.map((word, notation) => {
    (word, sounds.parse(notation) else panic("the dictionary's notation is valid"))
  }))
}

const dictionary: Dictionary = read_dictionary()

fn sounds_of(word: Str) -> read Word { dictionary[word] }

pub fn syllable_count(phrase: Str) -> Int {
  phrase.words().list().flat_map(word => sounds_of(word)).size
}

// Habits can turn a harmless word into a slur or an obscenity, or into something that sounds like
// one. A habit that would do so leaves that word alone. A space stands for the word's start or end.
// "Ick" and "ike" are here for what they make after a d, in her names for a popsicle and a
// motorcycle.
// tests/barred_words.tests fails on any form that nobody has read, so that this list keeps up with
// the game.
pub const offensive: List<Text> = [
  " abbo ", " ass", "blackie", "boob", " bugga ", "bugger", " bussie ", "dick", "fock", "gaybo",
  "gollie", "gook", " gyp", " ho ", " ick ", " ike ", "kock", "kuck", " kum", " mammie ", " mick ",
  "migga", "munt", "neeg", "negg", " nip ", " nyg", " pis", " poon", "porn", "skwaw", "tidd", "tit",
  "twat", "twut", "wank", "wog", "wop", " ykie ",
]

fn is_barred(form: Str, barred: [Text]) -> Bool {
  padded = " {form} "
  barred.any(part => padded.contains(part))
}

// How a word from the dictionary comes out. If no habit touches it, it keeps its usual spelling.
fn Speech.pronounce_word(self, word: Str, barred: [Text]) -> Text {
  // No habits, in any combination, turn a word into one that's on the list.
  claim result == word or not is_barred(result, barred)

  adult = sounds_of(word)
  var hers: Word = copy adult
  for habit in Habit.all {
    if not @habits.has(habit) { continue }
    var changed: Word = copy hers
    habit.apply(edit changed)
    if not is_barred(sounds.spell(changed), barred) { hers = changed }
  }

  if hers == adult { word } else { sounds.spell(hers) }
}

pub fn Speech.pronounce_avoiding(self, phrase: Str, barred: [Text]) -> Text {
  claim before Speech.pronounce_word(_, _, list) { list == barred }

  phrase.words().list().map(word => @pronounce_word(word, barred)).join(" ")
}

pub fn Speech.pronounce(self, phrase: Str) -> Text { @pronounce_avoiding(phrase, offensive) }

// What she calls this thing.
pub fn Speech.name_for(self, thing: Thing) -> Text { @pronounce(@word_for(thing)) }

// The steps from a thing's name to what she calls it. There are none if she says it properly.
pub fn Speech.explain_avoiding(self, thing: Thing, barred: [Text]) -> List<Step> {
  var steps = List<Step>()
  word = @word_for(thing)
  if @nickname_for(thing) is not none {
    steps.push(Step { form: word, reason: "has made up her own name for it" })
  } else if @stretch_for(thing) is some(stretch) {
    steps.push(Step { form: word, reason: "uses this word for {stretch.scope}" })
  }

  var so_far = Speech {}, form = copy word
  for habit in Habit.all.filter(habit => @habits.has(habit)) {
    so_far.habits.push(habit)
    next = so_far.pronounce_avoiding(word, barred)
    if next != form { steps.push(Step { form: next, reason: habit.description }) }
    form = next
  }

  steps
}

pub fn Speech.explain(self, thing: Thing) -> List<Step> { @explain_avoiding(thing, offensive) }
