// The rules of one shopping trip: what each move tells the player, and what it costs her.
import json { Json }
import ./hints { Hint }
import ./lexicon { Lexicon, Term }
import ./nicknames { is_made_up }
import ./route { Stop }
import ./speech { Step }
import ./things { Feature, Thing, find_thing }

// She has a tantrum when her fuss reaches this.
pub const fuss_limit = 24

const longing = 2  // The fuss of wanting something, which lasts until she's understood.
const relief = 2   // Being understood takes away this much upset as well.
const treat = 3
const comfort = 2  // For being heard, or half understood.
const question_upset = 1
const wrong_guess_upset = 2
const giving_up_upset = 7
const spare_dollars = 6

pub type Move =
  | point(Thing)
  | ask(Feature)
  | offer(Thing)
  | say(Text)
  | say_yes
  | say_no
  | go_on
  | give_up

pub type Reply =
  | named(Thing)
  | answered(Feature, Bool)
  | pushed_away(Thing)
  | copied(Thing)
  | heard(Thing)
  | half_understood
  | heard_and_half_understood(Thing)
  | understood(Thing)
  | given(Thing)
  | denied(Thing)
  | moved_on

// Why a move wasn't made. It costs nothing.
pub type Refusal =
  | trip_is_over
  | not_seen(Thing)
  | unknown_word
  | already_said
  | part_of_name(Text)
  | whole_name(Text)
  | not_asking
  | still_asking
  | needs_answer
  | cannot_have(Thing)

// Her impatience stops growing after this many turns.
const max_turns = 6
pub type Turns = Int where 0 <= it <= max_turns

// How the current request has gone so far.
pub data Wait {
  turns: Turns = 0,
  was_heard: Bool = false,
  was_half_understood: Bool = false,
  hints: List<Hint> = [],
}

pub type Phase = settled | asking | understood | checked_out | tantrum

// Tiredness only rises, but upset can be calmed.
pub data Mood { tiredness: u8 = 0, upset: u8 = 0 }

fn Mood.fuss(self, phase: Phase) -> Int {
  Int(@tiredness) + @upset + if phase is :asking { longing } else { 0 }
}

fn Mood.calm(edit self, amount: u8) { @upset -= min(amount, @upset) }

fn Mood.unless_tantrum(self, phase: Phase) -> Phase {
  if @fuss(phase) >= fuss_limit { :tantrum } else { phase }
}

// Whether everything that she'll want is at or before the stop where she'll ask for it. This
// checks the planner, so it doesn't use the planner's `route.seen_by`.
fn wants_are_seen(stops: [Stop]) -> Bool {
  every at, stop in stops {
    stop.want is not some(want) or stops[..at + 1].any(earlier => earlier.things.has(want))
  }
}

// The lexicon is saved as `speech`, and all other code reads it by `lexicon()`. Renaming the field,
// even with `as "speech"`, would lose the detail from the report of a damaged save.
pub type Trip {
  speech: Lexicon,
  pub readonly stops: List<Stop>,
  pub readonly at: Size = 0,
  pub readonly phase: Phase = :settled,
  pub readonly wait: Wait = Wait {},
  pub readonly mood: Mood = Mood {},
  pub readonly dollars: u8 = spare_dollars,
  pub readonly understood: List<Thing> = [],
}
  claim @speech.is_complete()
  claim @at < @stops.size
  claim wants_are_seen(@stops)
  claim if @phase is :asking | :understood { @stops[@at].want is not none }
  claim (@phase is :tantrum) or @mood.fuss(@phase) < fuss_limit
  // Nothing changes her words, or what she'll want, once the trip has begun.
  claim every method { @speech == old @speech and @stops == old @stops }

pub Trip is Json

pub fn Trip.new(take lexicon: Lexicon, take stops: List<Stop>) -> Trip {
  require lexicon.is_complete(), stops.size > 0, wants_are_seen(stops)

  Trip { speech: lexicon, stops }
}

pub fn Trip.lexicon(self) -> read Lexicon { @speech }

pub fn Trip.stop(self) -> read Stop { @stops[@at] }

pub fn Trip.is_over(self) -> Bool { @phase is :checked_out | :tantrum }

pub fn Trip.stops_so_far(self) -> [Stop] { route.reached(@stops, @at) }

pub fn Trip.seen(self) -> List<Thing> { route.seen_by(@stops, @at) }

pub fn Trip.has_seen(self, thing: Thing) -> Bool {
  @stops_so_far().any(stop => stop.things.has(thing))
}

pub fn Trip.fuss(self) -> Int { @mood.fuss(@phase) }

// Her word for what she's asking for, until she's understood.
pub fn Trip.request(self) -> Text? {
  claim (result is not none) == (@phase is :asking)

  // It's her word for this stop's want, which she has seen.
  claim if result is some(word) {
    @stops[@at].want is some(want)
      and word == @lexicon().term(want).name
      and any passed in 0..=@at { @stops[passed].things.has(want) }
  }

  if @phase is not :asking { return none }
  @lexicon().term(try @stop().want).name
}

pub fn Trip.asked_for(self) -> List<Thing> { @stops_so_far().filter_map(stop => stop.want) }

// What the way home shows of how her word for `want` came about.
pub fn Trip.steps_home(self, want: Thing) -> List<Step> { @lexicon().term(want).steps }

pub fn Trip.can_give(self, thing: Thing) -> Bool {
  thing.price is :dollars(price) and price <= @dollars
}

// The want that a move is about, if the trip is in the phase that the move needs.
fn Trip.want_in(self, phase: Phase) -> Thing {
  if @phase != phase {
    fail match @phase {
      :asking => Refusal.still_asking
      :understood => Refusal.needs_answer
      else => Refusal.not_asking
    }
  }

  @stop().want else panic("she only asks at a stop with a want")
}

// Every turn tires her, and the longer she has been asking, the more it upsets her too.
fn Trip.wear(edit self, upset: u8) {
  @mood.tiredness += 1
  @mood.upset += upset
  if @phase is :asking {
    @mood.upset += u8(@wait.turns / 2)
    @wait.turns = min(@wait.turns + 1, max_turns)
  }

  @phase = @mood.unless_tantrum(@phase)
}

fn Trip.understand(edit self, want: Thing) -> Reply {
  require @phase is :asking

  @phase = :understood
  @understood.push(want)
  @mood.calm(relief)
  :understood(want)
}

fn Trip.point(edit self, thing: Thing) -> Reply {
  if @phase is :understood { fail Refusal.needs_answer }
  if not @has_seen(thing) { fail Refusal.not_seen(thing) }
  @wear(0)
  :named(thing)
}

fn Trip.ask(edit self, feature: Feature) -> Reply {
  want = @want_in(:asking)
  is_yes = want.has(feature)
  @wait.hints.push(:answer(feature, is_yes))
  @wear(question_upset)
  :answered(feature, is_yes)
}

fn Trip.offer(edit self, thing: Thing) -> Reply {
  want = @want_in(:asking)
  if not @has_seen(thing) { fail Refusal.not_seen(thing) }
  if thing == want { return @understand(want) }
  @wait.hints.push(:is_not(thing))
  @wear(wrong_guess_upset)
  :pushed_away(thing)
}

// A word can be several things at once, as when she says "car" for a bus, or "grape" for grapes.
// The right guess beats the rest, and otherwise each counts.
fn Trip.say(edit self, word: Str) -> Reply {
  want = @want_in(:asking)
  named = find_thing(word)
  if named == want { return @understand(want) }

  reply = @react_to(word, want)
  if named is some(thing) { @wait.hints.push(:is_not(thing)) }
  reply
}

// What's new to her in a word that isn't a name for what she wants. It can be both her own word and
// the one that she means, if she pronounces that properly.
type News = her_word | meant_word | both | wrong_guess(Thing)

// Whether a word is the one that she has stretched, or all or part of a name that she has made up.
fn is_meant(word: Str, term: Term) -> Bool { word == term.meant or term.meant.words().has(word) }

// Why her own word, or one that she means, does nothing once she has agreed to it.
fn refusal_of_repeat(word: Str, term: Term) -> Refusal {
  if word == term.name { return :already_said }
  if word != term.meant { return :part_of_name(word) }
  if is_made_up(word) { :whole_name(word) } else { :already_said }
}

// Her own word and the one that she means are each news once in a request. A word with no news in
// it is refused.
fn news_in(word: Str, term: Term, wait: Wait) -> News {
  (is_hers, is_what_she_means) = (word == term.name, is_meant(word, term))
  if not is_hers and not is_what_she_means {
    return :wrong_guess(Thing.from_name(word) else fail Refusal.unknown_word)
  }

  match (is_hers and not wait.was_heard, is_what_she_means and not wait.was_half_understood) {
    (true, true) => :both
    (true, false) => :her_word
    (false, true) => :meant_word
    (false, false) => fail refusal_of_repeat(word, term)
  }
}

// Hearing her word starts her waiting afresh, and she thumps out its beats.
fn Trip.hear(edit self, want: Thing) {
  @wait.was_heard = true
  @wait.turns = 0
  @wait.hints.push(:thumped(@lexicon().term(want).beats))
  @mood.calm(comfort)
}

fn Trip.half_understand(edit self) {
  @wait.was_half_understood = true
  @mood.calm(comfort)
}

// `word` isn't a name for `want`.
fn Trip.react_to(edit self, word: Str, want: Thing) -> Reply {
  match news_in(word, @lexicon().term(want), @wait) {
    :her_word => {
      @hear(want)
      :heard(want)
    }
    :meant_word => {
      @half_understand()
      :half_understood
    }
    :both => {
      @hear(want)
      @half_understand()
      :heard_and_half_understood(want)
    }
    :wrong_guess(thing) => {
      @wear(wrong_guess_upset)
      :copied(thing)
    }
  }
}

fn Trip.say_yes(edit self) -> Reply {
  want = @want_in(:understood)
  :dollars(price) = want.price else fail Refusal.cannot_have(want)
  if price > @dollars { fail Refusal.cannot_have(want) }
  @dollars -= price
  @phase = :settled
  @mood.calm(treat)
  :given(want)
}

fn Trip.say_no(edit self) -> Reply {
  want = @want_in(:understood)
  @phase = :settled
  :denied(want)
}

// The cart stays where it is if moving on would set her off.
fn Trip.move_on(edit self, upset: u8) -> Reply {
  require not @is_over()

  @phase = :settled
  @wear(upset)
  if @phase is :tantrum { return :moved_on }
  if @at + 1 == @stops.size {
    @phase = :checked_out
    return :moved_on
  }

  @at += 1
  @wait = Wait {}
  @phase = @mood.unless_tantrum(if @stop().want is none { :settled } else { :asking })
  :moved_on
}

fn Trip.go_on(edit self) -> Reply {
  if @phase is :asking { fail Refusal.still_asking }
  if @phase is :understood { fail Refusal.needs_answer }
  @move_on(0)
}

fn Trip.give_up(edit self) -> Reply {
  _ = @want_in(:asking)
  @move_on(giving_up_upset)
}

pub spec fn is_guess_of(move: Move, thing: Thing) -> Bool {
  move == :offer(thing)
    or (move is :say(word) and (word == thing.name or find_thing(word) == thing))
}

// Whether a move that she doesn't refuse gives the player this hint, while she's asking for `want`.
spec fn Trip.gives_hint(self, move: Move, want: Thing, hint: Hint) -> Bool {
  match hint {
    :is_not(thing) => is_guess_of(move, thing) and thing != want
    :answer(feature, is_yes) => move == :ask(feature) and is_yes == want.features.has(feature)
    :thumped(beats) => move is :say(word)
      and not is_guess_of(move, want)
      and word == @lexicon().term(want).name
      and not @wait.was_heard
      and beats == @lexicon().term(want).beats
  }
}

pub fn Trip.play(edit self, move: Move) -> Reply {
  spec want = (old @stops)[old @at].want

  // A refused move changes nothing.
  claim if fails { identical(self, old self) }

  // A trip that has ended stays ended, and tiredness is never calmed.
  claim if (old self).is_over() { fails }
  claim @mood.tiredness >= (old @mood).tiredness

  // While she's asking, she's understood exactly when the player names or offers what she wants.
  claim if old @phase is :asking and want is some(thing) {
    is_guess_of(move, thing) == (succeeds and result == :understood(thing))
  }

  claim if succeeds and result is :understood(thing) { old @phase is :asking and want == thing }
  claim if succeeds { (result is :understood(_)) == (@phase is :understood) }

  // That calms her. The player can then always say no, and neither answer takes any calm back.
  claim if succeeds and result is :understood(_) { @fuss() < (old self).fuss() }
  claim if old @phase is :understood {
    @fuss() <= (old self).fuss() and @phase is not :tantrum and if move is :say_no { succeeds }
  }

  // The first time that her word is said back, it soothes her and starts her waiting afresh.
  claim if move is :say(word) and (old self).request() == word and not (old @wait).was_heard {
    succeeds
      and @mood.upset <= max((old @mood).upset - 2, 0)
      and (@phase is :understood or @wait.turns == 0)
  }

  // She has only "already agreed" to her own word, once she has heard it, or to a stretched word,
  // once she has been half understood. A made-up name has parts, so any of it may be new to her.
  claim if fails :already_said {
    move is :say(word)
      and want is some(thing)
      and if word == @lexicon().term(thing).name {
        @wait.was_heard
      } else {
        @wait.was_half_understood and word == @lexicon().term(thing).meant and not word.has(' ')
      }
  }

  // She answers every question about what she wants, and truthfully.
  claim if old @phase is :asking and want is some(thing) and move is :ask(feature) {
    succeeds and result == :answered(feature, thing.features.has(feature))
  }

  // Her hints are just those that this request's moves gave, and each request starts with none.
  claim if succeeds and old @phase is :asking and @at == old @at and want is some(thing) {
    every hint: Hint {
      @wait.hints.has(hint)
        == ((old @wait).hints.has(hint) or (old self).gives_hint(move, thing, hint))
    }
  }

  claim if old @phase is not :asking and @phase is :asking { @at != old @at }
  claim if @at != old @at { @wait.hints.is_empty() }

  // No move gives a hint against what she wants, for a player who knows the word that she means.
  claim if want is some(thing) {
    every hint in @wait.hints {
      (old @wait).hints.has(hint) or not hint.rules_out(thing, @lexicon().term(thing).beats)
    }
  }

  if @is_over() { fail Refusal.trip_is_over }
  match move {
    :point(thing) => @point(thing)
    :ask(feature) => @ask(feature)
    :offer(thing) => @offer(thing)
    :say(word) => @say(word)
    :say_yes => @say_yes()
    :say_no => @say_no()
    :go_on => @go_on()
    :give_up => @give_up()
  }
}

fn Trip.with_hints(self, take hints: List<Hint>) -> Trip {
  Trip { ..self, wait: Wait { ..@wait, hints } }
}

// Her reply to a move, unless it's refused, and all that it leaves of the trip but her hints.
fn Trip.outcome_of(self, move: Move) -> (Reply?, Trip) {
  var after = copy self
  reply: Reply? = after.play(move) catch _ { none }
  (reply, after.with_hints([]))
}

// Her hints have no effect on what a move costs, how she replies, or anything else in the trip.
pub proof fn hints_change_nothing_else(trip: Trip, hints: List<Hint>, move: Move) {
  claim if trip.outcome_of(move) returns ours
      and trip.with_hints(hints).outcome_of(move) returns theirs {
    ours == theirs
  }
}
