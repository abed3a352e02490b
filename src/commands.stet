// Reads what the player types.
part headwords

import printf
import unicode
import ./glossary { Lookup }
import ./nicknames { is_made_up }
import ./notebook { Inquiry }
import ./quirks { Quirk, find_quirk }
import ./things { Feature, Thing, feature_named, find_thing }
import ./trip { Move }

pub type Command =
  | play(Move)
  | look
  | look_at(Thing)
  | glossary
  | look_up(Lookup)
  | note(word: Text, text: Text)
  | inquire(Inquiry)
  | help
  | quit

pub type Mistake =
  | unknown_command
  | no_such_thing(Text)
  | not_in_game(Text)
  | no_such_quirk(Text)
  | no_such_question
  | needs_more(Text)
  | incomplete_note

// These are trimmed from each word of a command. A note's word loses more, in headwords.stet.
const punctuation = ascii_set("?!.,\"")

const articles: List<Text> = ["a", "an", "the"]
const filler: List<Text> = ["a", "an", "the", "some", "at", "to", "her", "that", "this", "on"]

// Words that don't change what a question asks. Any other might, as "not" and "or" do.
const padding: List<Text> = [
  "if", "is", "it", "it's", "does", "has", "have", "got", "something", "thing", "one", "you", "can",
  "for", "kind", "of", "very", "really", "color", "colored",
]

fn find_feature(phrase: Str) -> Feature? {
  [only] = phrase.words().filter(word => not padding.any(pad => pad == word)) else return none
  feature_named(only)
}

// What follows a command's verb, without the little words, unless that's all there is.
fn object_of(words: [Text]) -> Text {
  kept = words.filter(word => not filler.has(word))
  if kept.is_empty() { words.join(" ") } else { kept.join(" ") }
}

// Finds what a command's object names. If it names nothing, `unknown` gives the mistake.
fn find_object<T: Owned>(
  verb: Str,
  words: [Text],
  find: fn(Str) -> T?,
  unknown: fn(Str) -> Mistake,
) -> T {
  if words.is_empty() { fail Mistake.needs_more(verb) }
  name = object_of(words)
  find(name) else fail unknown(name)
}

fn thing_in(verb: Str, words: [Text]) -> Thing {
  find_object(verb, words, find_thing, name => :no_such_thing(name))
}

// She needn't have seen this one, so a mistake doesn't send the player to `look`.
fn any_thing_in(verb: Str, words: [Text]) -> Thing {
  find_object(verb, words, find_thing, name => :not_in_game(name))
}

fn quirk_in(verb: Str, words: [Text]) -> Quirk {
  find_object(verb, words, find_quirk, name => :no_such_quirk(name))
}

// Her own word is taken as it stands, even if it looks like a plural.
fn saying(words: [Text], request: Str?) -> Command {
  if words.is_empty() { fail Mistake.needs_more("say") }
  if request is some(hers) and words.join(" ") == hers { return :play(:say(hers)) }
  phrase = object_of(words)
  :play(:say(if find_thing(phrase) is some(thing) { thing.name } else { phrase }))
}

// "Is it orange?" asks about the color, and "is it an orange?" guesses the fruit.
fn question(words: [Text], request: Str?) -> Command {
  phrase = object_of(words)
  has_article = words.any(word => articles.has(word))
  if has_article and find_thing(phrase) is not none { return saying(words, request) }
  if find_feature(phrase) is some(feature) { return :play(:ask(feature)) }
  if find_thing(phrase) is none { fail Mistake.no_such_question }
  saying(words, request)
}

// `request` is her word for what she's asking for, if she's asking.
pub fn parse(line: Str, request: Str?) -> Command {
  words: List<Text> = line.lower_ascii()
    .words()
    .map(word => "{word.trim_chars(punctuation)}")
    .filter(word => not word.is_empty())

  // This comes first, since her word for a soda may well be "go".
  if request is some(hers) and words.join(" ") == hers { return :play(:say(hers)) }

  match words {
    [] if line.is_blank() => :play(:go_on)
    [] if line.has('?') => :help
    ["go"] | ["go", "on"] | ["next"] => :play(:go_on)
    ["yes"] | ["y"] => :play(:say_yes)
    ["no"] | ["n"] => :play(:say_no)
    ["say", "yes"] if request is none => :play(:say_yes)
    ["say", "no"] if request is none => :play(:say_no)
    ["give", "up"] => :play(:give_up)
    ["glossary" | "g", ..] => read_lookup(words[1..])
    ["note", ..] => read_note(line, request)
    ["habits"] => :inquire(:habits)
    ["theory"] => :inquire(:theory)
    ["suppose", ..] => :inquire(:suppose(quirk_in("suppose", words[1..])))
    ["forget", ..] => :inquire(:forget(quirk_in("forget", words[1..])))
    ["predict", ..] => :inquire(:predict(any_thing_in("predict", words[1..])))
    ["help"] => :help
    ["quit"] | ["exit"] => :quit
    ["look"] | ["l"] | ["look", "around"] => :look
    ["look" | "l", ..] => :look_at(thing_in("look", words[1..]))
    ["point" | "p", ..] => :play(:point(thing_in("point", words[1..])))
    ["offer" | "give" | "o", ..] => :play(:offer(thing_in("offer", words[1..])))
    ["say" | "s" | "repeat", ..] => saying(words[1..], request)
    ["ask", "is", "it", ..] => question(words[3..], request)
    ["is" | "does", "it", ..] => question(words[2..], request)
    ["ask" | "a", ..] => question(words[1..], request)
    _ if find_thing(object_of(words)) is not none => saying(words, request)
    [only] if feature_named(only) is some(feature) => :play(:ask(feature))
    else => fail Mistake.unknown_command
  }
}
