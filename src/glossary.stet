// The player's record of her words over the year. Things are only ever added to it.
import json { Json }
import ./speech { Speech }
import ./things { Thing, find_thing }

// If `is_copy`, she was repeating the thing's name after the player, and not naming it herself.
pub data Entry { thing: Thing, form: Text, age_in_months: Int, is_copy: Bool = false }

pub data Note { word: Text, text: Text, age_in_months: Int }

// A word to look up, which may be hers or the adult's. Earlier releases left single and curly
// quotes and unprintable characters in a note's word. Such a note is found by `old_spelling`, which
// is the word as it was typed, with those still in it.
pub data Lookup { word: Text, old_spelling: Text }

pub type Glossary { pub readonly entries: List<Entry> = [], pub readonly notes: List<Note> = [] }
  claim every method {
    (every entry in old @entries { @entries.has(entry) })
      and (every note in old @notes { @notes.has(note) })
  }

pub Glossary is Json

pub fn Glossary.new() -> Glossary { Glossary {} }

pub fn Glossary.record(edit self, take entry: Entry) { _ = @entries.push_unique(entry) }

pub fn Glossary.add_note(edit self, take note: Note) { @notes.push(note) }

// What she was last heard to call this thing.
pub fn Glossary.latest(self, thing: Thing) -> Entry? {
  try @entries.last_where(entry => entry.thing == thing and not entry.is_copy)
}

// The last thing that she called it, other than `form`.
pub fn Glossary.earlier_name(self, thing: Thing, form: Str) -> Entry? {
  try @entries.last_where(
    entry => entry.thing == thing and not entry.is_copy and entry.form != form
  )
}

// The things that she no longer calls what she did.
pub fn Glossary.outdated(self, speech: Speech) -> List<Thing> {
  Thing.all.filter(thing => @latest(thing) is some(entry) and entry.form != speech.name_for(thing))
}

// As in "gaga (24-25) -> kaka (27)".
fn history(entries: [Entry]) -> Text {
  claim every entry in entries { result.contains(entry.form) }

  var shapes = List<Text>()
  runs = entries.chunks_by(entry => entry.form[..])
  prove every entry in entries {
    any run in runs { run[0].form == entry.form }
  }

  for at, run in runs {
    invariant shapes.size == at
      and every done in 0..at { shapes[done].starts_with(runs[done][0].form) }

    (from, to) = (run[0].age_in_months, run[run.size - 1].age_in_months)
    shapes.push(if from == to { "{run[0].form} ({from})" } else { "{run[0].form} ({from}-{to})" })
  }

  prove every entry in entries {
    any shape in shapes { shape.contains(entry.form) }
  }

  prove every shape in shapes { shapes.join(" -> ").contains(shape) }
  shapes.join(" -> ")
}

fn Glossary.line_for(self, thing: Thing) -> Text {
  claim result.contains(thing.name)
  claim every entry in @entries {
    if entry.thing == thing { result.contains(entry.form) }
  }

  own = history(@entries.filter(entry => entry.thing == thing and not entry.is_copy))
  copies = history(@entries.filter(entry => entry.thing == thing and entry.is_copy))
  parts: List<Text> = [own, if copies.is_empty() { "" } else { "copying you, {copies}" }]
  "  {thing.name}: {parts.filter(part => not part.is_empty()).join("; ")}"
}

fn Note.line(self) -> Text {
  claim result.contains(@word) and result.ends_with(@text)

  "  Your note on {@word} ({@age_in_months}): {@text}"
}

// A line for each thing that one of `entries` is about, with all of its forms, and then the notes.
fn Glossary.page_of(self, entries: [Entry], notes: [Note]) -> List<Text> {
  things = Set.of(entries.map(entry => entry.thing)).keys().sorted_by(thing => thing.name)
  things.map(thing => @line_for(thing)) + notes.map(note => note.line())
}

// Whether there's a line for each thing that has an entry, and one for each note.
pub spec fn Glossary.is_shown_in(self, lines: [Text]) -> Bool {
  (every entry in @entries { lines.has(@line_for(entry.thing)) })
    and (every note in @notes { lines.has(note.line()) })
}

pub fn Glossary.whole(self) -> List<Text> {
  claim @is_shown_in(result)

  @page_of(@entries, @notes)
}

// Two names for one thing, such as "bunny" and "rabbits", count as the same word.
fn is_same_word(one: Str, other: Str) -> Bool {
  one == other or (find_thing(one) is some(thing) and find_thing(other) == thing)
}

// Either half of a two-word name will do.
fn Entry.is_about(self, word: Str) -> Bool {
  is_same_word(word, @thing.name)
    or word == @form
    or @form.words().any(part => is_same_word(word, part))
}

fn is_half_of(word: Str, name: Str) -> Bool {
  (first, some(second)) = name.cut(' ') else return false
  not second.has(' ') and (is_same_word(word, first) or is_same_word(word, second))
}

// This doesn't go by the entries, since a name that she's still asking with has none.
fn Note.is_about(self, word: Str) -> Bool {
  is_same_word(word, @word) or is_half_of(word, @word) or is_half_of(@word, word)
}

fn Note.is_found_by(self, lookup: Lookup) -> Bool {
  @is_about(lookup.word) or @word == lookup.old_spelling
}

fn Note.is_about_any(self, entries: [Entry]) -> Bool { entries.any(entry => entry.is_about(@word)) }

spec fn has_half(name: Str, half: Str) -> Bool {
  name.cut(' ') is (first, some(second))
    and not second.has(' ')
    and (half == first or half == second)
}

// Whether there's a line for each note on a word, on a half of it, or on a name that it's half of.
pub spec fn Glossary.shows_notes_on(self, word: Str, lines: [Text]) -> Bool {
  every note in @notes {
    if word == note.word or has_half(note.word, word) or has_half(word, note.word) {
      lines.has(note.line())
    }
  }
}

// The things that go by a word, and the notes on that word or on those things.
pub fn Glossary.look_up(self, lookup: Lookup) -> List<Text> {
  claim @shows_notes_on(lookup.word, result)

  entries = @entries.filter(entry => entry.is_about(lookup.word))
  @page_of(entries, @notes.filter(note => note.is_found_by(lookup) or note.is_about_any(entries)))
}
