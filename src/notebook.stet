// Answers the commands for working out how she talks. Nothing here is given the child or the trip,
// so that no answer can depend on what the player hasn't been shown.
import ./glossary { Entry }
import ./habits { Habit }
import ./hints { Hint }
import ./narration { capitalized, list_things, step_line }
import ./nicknames { is_made_up }
import ./quirks { Mark, Quirk, first_age }
import ./speech { Speech, Stretch, syllable_count }
import ./theory { Objection, Theory, max_habits, max_stretches }
import ./things { Thing }

// All that the answers may go by. The game has already told the player each of these.
pub data Clues {
  shown: List<Mark>,
  outgrown: List<Mark>,
  words: List<Entry>,  // what the glossary has from this trip
  seen: List<Thing>,   // in the order of `look`
  request: Text?,
  hints: List<Hint>,  // from this request
}

pub type Inquiry = habits | theory | suppose(Quirk) | forget(Quirk) | predict(Thing)

fn entry_for(quirk: Quirk, theory: Theory, clues: Clues) -> List<Text> {
  var marks = List<Text>()
  if theory.quirks.has(quirk) { marks.push("in your theory") }
  if first_age(clues.shown, quirk) is some(age) { marks.push("shown at {age} months") }
  if first_age(clues.outgrown, quirk) is some(age) { marks.push("outgrown at {age} months") }

  var lines: List<Text> = ["  {quirk.label().pad_end(12)} She {quirk.description()}."]
  if not marks.is_empty() { lines.push("  {"".pad_end(12)} ({marks.join(", ")})") }
  lines
}

fn list_quirks(theory: Theory, clues: Clues) -> List<Text> {
  var lines: List<Text> = ["The habits that a child may have, in the order that they apply:"]
  for habit in Habit.all { lines += entry_for(:habit(habit), theory, clues) }

  lines += ["", "The words that a child may stretch:"]
  for stretch in Stretch.all { lines += entry_for(:stretch(stretch), theory, clues) }
  lines
}

fn summary(theory: Theory) -> Text {
  if theory.quirks.is_empty() {
    return "Your theory is empty. Type habits for what to suppose."
  }

  habits = theory.habits().map(habit => Quirk.habit(habit).label())
  stretches: List<Text> = theory.stretches().map(one => "{one.word.name} for {one.scope}")
  "Your theory: {(habits + stretches).join(", ")}."
}

// She doesn't stretch a word that she's copying.
fn expected_form(speech: Speech, entry: Entry) -> Text {
  if entry.is_copy { speech.pronounce(entry.thing.name) } else { speech.name_for(entry.thing) }
}

fn what_she_said(entry: Entry) -> Text {
  "  {entry.thing.name}: {if entry.is_copy { "copying you, " } else { "" }}she said \"{entry.form}\""
}

fn fit(speech: Speech, words: [Entry]) -> List<Text> {
  counted = words.filter(entry => not is_made_up(entry.form))
  misses = counted.filter(entry => expected_form(speech, entry) != entry.form)
  var lines: List<Text> = ["Fits {counted.size - misses.size} of {counted.size} from this trip."]
  for entry in misses {
    lines.push("{what_she_said(entry)}, and it gives \"{expected_form(speech, entry)}\".")
  }

  made_up = words.filter(entry => is_made_up(entry.form))
  if not made_up.is_empty() { lines.push("Made-up names, which aren't counted:") }
  for entry in made_up { lines.push("{what_she_said(entry)}.") }
  lines
}

// She thumps out the word that she's trying to say, which only the theory can give for a thing.
fn is_ruled_out(thing: Thing, speech: Speech, hints: [Hint]) -> Bool {
  beats = syllable_count(speech.word_for(thing))
  hints.any(hint => hint.rules_out(thing, beats))
}

// Whether she could have given all of these hints about a thing, if she talked as `speech` does.
spec fn agrees_with(thing: Thing, speech: Speech, hints: [Hint]) -> Bool {
  every hint in hints {
    match hint {
      :is_not(wrong) => wrong != thing
      :answer(feature, is_yes) => is_yes == thing.features.has(feature)
      :thumped(beats) => beats == syllable_count(speech.word_for(thing))
    }
  }
}

// The things seen today that a theory calls by her word.
data Suspects { left: List<Thing>, ruled_out: List<Thing> }

fn find_suspects(speech: Speech, word: Str, clues: Clues) -> Suspects {
  // Each thing that the theory calls by her word is in just one list, and no other is in either.
  claim every thing: Thing {
    (result.left.has(thing) or result.ruled_out.has(thing))
      == (clues.seen.has(thing) and speech.name_for(thing) == word)
  }

  claim every thing in result.left { agrees_with(thing, speech, clues.hints) }
  claim every thing in result.ruled_out { not agrees_with(thing, speech, clues.hints) }

  called = clues.seen.filter(thing => speech.name_for(thing) == word)
  ruled_out = called.filter(thing => is_ruled_out(thing, speech, clues.hints))
  Suspects { left: called.filter(thing => not ruled_out.has(thing)), ruled_out }
}

fn meanings(speech: Speech, word: Str, clues: Clues) -> List<Text> {
  if is_made_up(word) {
    return ["\"{capitalized(word)}\" is a made-up name, so no theory can say what it means."]
  }

  Suspects { left, ruled_out } = find_suspects(speech, word, clues)
  var lines: List<Text> = if not left.is_empty() {
    ["By your theory, \"{word}\" could be: {list_things(left)}."]
  } else if ruled_out.is_empty() {
    ["By your theory, nothing seen today could be \"{word}\"."]
  } else {
    ["By your theory, nothing that's left could be \"{word}\"."]
  }

  if not ruled_out.is_empty() { lines.push("Ruled out: {list_things(ruled_out)}.") }
  lines
}

fn report(theory: Theory, clues: Clues) -> List<Text> {
  speech = theory.speech()
  var lines = [summary(theory)] + fit(speech, clues.words)
  if clues.request is some(word) { lines += meanings(speech, word, clues) }
  lines
}

fn predict(theory: Theory, thing: Thing) -> List<Text> {
  speech = theory.speech()
  lines: List<Text> = ["Your theory calls the {thing.name} \"{speech.name_for(thing)}\"."]
  lines + speech.explain(thing).map(step => step_line(step))
}

fn refusal(quirk: Quirk, objection: Objection) -> Text {
  name = quirk.label()
  match objection {
    :already_supposed => "{capitalized(name)} is already in your theory."
    :not_supposed => "{capitalized(name)} isn't in your theory."
    :outgrown => "You can't suppose {name}, since she has outgrown it."
    :clashes_with(other) => "You can't suppose {name}, since it clashes with {Quirk.habit(other).label()}. No child has both."
    :too_many_habits =>
      "You can't suppose {name}, since a theory has at most {max_habits} habits. Forget one first."
    :too_many_stretches => "You can't suppose {name}, since a theory has at most {max_stretches} stretched words. Forget one first."
  }
}

pub fn answer(edit theory: Theory, inquiry: Inquiry, clues: Clues) -> List<Text> {
  match inquiry {
    :habits => return list_quirks(theory, clues)
    :predict(thing) => return predict(theory, thing)
    :theory => {}
    :suppose(quirk) => theory.suppose(
      quirk,
      clues.outgrown.map(mark => mark.quirk),
    ) catch objection {
      return [refusal(quirk, objection)]
    }
    :forget(quirk) => theory.forget(quirk) catch objection { return [refusal(quirk, objection)] }
  }

  report(theory, clues)
}

pub fn tell_dropped(dropped: [Quirk]) -> Text {
  names = capitalized(dropped.map(quirk => quirk.label()).join(" and "))
  "{names} {if dropped.size == 1 { "has" } else { "have" }} left your theory."
}
