// All of her words for one trip. They're worked out as it begins and saved with it, so that they
// stay the same whatever a later release changes. A Speech works a word out afresh, by the running
// release's rules, so a trip that's under way has to ask its Lexicon, and never a Speech.
import json { Json }
import ./speech { Speech, Step, offensive, syllable_count }
import ./things { Thing }

pub data Term {
  thing: Thing,
  meant: Text,        // the adult word, or words, that she's trying to say when she names it
  beats: Int,         // the syllables in `meant`
  name: Text,         // what she calls it
  steps: List<Step>,  // from the adult's name for it to hers
  copied: Text,       // what she says when she repeats the adult's name after the player
}

// A trip is copied for every move, so its copies share the terms.
pub type Lexicon { terms: Frozen<List<Term>> }

// Version 1 had only her habits, so its words are worked out as it's read. They have to come out as
// they did in its last release, and stet refuses a change to any code that this calls. To make one,
// first give this its own copy of that code. The digests in tests/old_saves.tests say whether that
// worked.
pub Lexicon is Json {
  version = 2
  fn upgrade(take old: Speech) -> Lexicon { work_out(old, offensive_in_v1) }
}

// This is part of how version 1 is read, so never change it. The list to add to is in speech.stet.
const offensive_in_v1: List<Text> = [
  " abbo ", " ass", "blackie", "boob", " bugga ", "bugger", "dick", "fock", "gollie", "gook",
  " gyp", " ho ", " ick ", "kock", "kuck", " kum", " mick ", "migga", "munt", "neeg", "negg",
  " nip ", " nyg", " pis", " poon", "porn", "skwaw", "tidd", "tit", "twat", "twut", "wank", "wog",
  "wop",
]

fn term_for(thing: Thing, speech: Speech, barred: [Text]) -> Term {
  meant = speech.word_for(thing)
  Term {
    thing,
    meant,
    beats: syllable_count(meant),
    name: speech.pronounce_avoiding(meant, barred),
    steps: speech.explain_avoiding(thing, barred),
    copied: speech.pronounce_avoiding(thing.name, barred),
  }
}

fn work_out(speech: Speech, barred: [Text]) -> Lexicon {
  Lexicon { terms: Frozen.of(Thing.all.map(thing => term_for(thing, speech, barred))) }
}

// Her words for a trip that begins under this release.
pub fn Lexicon.new(speech: Speech) -> Lexicon {
  claim before Speech.pronounce_avoiding(_, _, barred) { barred == offensive }

  work_out(speech, offensive)
}

pub fn Lexicon.is_complete(self) -> Bool {
  Thing.all.all(thing => @terms.value.any(term => term.thing == thing))
}

pub fn Lexicon.term(self, thing: Thing) -> read Term {
  @terms.value.first_where(term => term.thing == thing) else panic("a trip's lexicon is complete")
}
