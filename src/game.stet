// The whole story, from her second birthday to her third. It takes a line and returns lines.
import json { Json }
import random
import ./child { Child, TripIndex, age_in_months, trip_count }
import ./commands { Command }
import ./fairness
import ./glossary { Entry, Glossary, Note }
import ./help
import ./narration
import ./notebook { Clues }
import ./quirks { Mark, Quirk }
import ./theory { Theory }
import ./things { Thing }
import ./trip { Move, Reply, Trip, is_guess_of }

pub data Outcome { understood: List<Thing>, had_tantrum: Bool }

// `outcomes` has the trips before the current one, or all of them once the story has ended.
// `shown` has what was shown on the way home from each of those trips.
pub type Game {
  pub readonly seed: u32,
  child: Child,
  index: TripIndex,
  trip: Trip,
  outcomes: List<Outcome>,
  glossary: Glossary,
  shown: List<Mark> = [],
  theory: Theory = Theory(),
}

pub Game is Json { is_saved = true }

pub data Response { lines: List<Text>, should_quit: Bool = false }

// Each trip has its own stream of random numbers, so that no generator has to be saved.
fn start_trip(seed: u32, child: Child, index: TripIndex, glossary: Glossary) -> Trip {
  var rng = random.stream(seed, index)
  fairness.draw_trip(edit rng, child, index, glossary.outdated(child.stages[index]))
}

pub fn Game.new(seed: u32) -> Game {
  var rng = random.new(seed)
  girl = child.generate(edit rng)
  trip = start_trip(seed, girl, 0, Glossary())
  var game = Game { seed, child: girl, index: 0, trip, outcomes: [], glossary: Glossary() }
  game.record_chatter()
  game
}

fn Game.age(self) -> Int { age_in_months(@index) }

fn Game.record_name(edit self, thing: Thing) {
  @glossary.record(Entry { thing, form: @trip.lexicon().term(thing).name, age_in_months: @age() })
}

fn Game.record_chatter(edit self) {
  for thing in copy @trip.stop().chatter { @record_name(thing) }
}

// A word that she's asking with goes in only once its meaning is known, so as not to give it away.
fn Game.record_words(edit self, reply: Reply) {
  match reply {
    :named(thing) | :pushed_away(thing) | :understood(thing) => @record_name(thing)
    :copied(thing) => {
      form = @trip.lexicon().term(thing).copied
      @glossary.record(Entry { thing, form, age_in_months: @age(), is_copy: true })
    }
    :moved_on => @record_chatter()
    :heard(_) | :half_understood | :heard_and_half_understood(_) => {}
    :answered(_, _) | :given(_) | :denied(_) => {}
  }

  if @trip.is_over() {
    for want in @trip.asked_for() { @record_name(want) }
  }
}

fn Game.has_ended(self) -> Bool { @outcomes.size >= trip_count }

fn Game.heading(self) -> Text { narration.heading(@child, @index) }

fn Game.status(self) -> List<Text> {
  if @has_ended() { [] } else { ["", narration.status(@trip)] }
}

pub fn Game.opening(self) -> List<Text> {
  introduction = narration.premise(@child) + [""] + help.page
  introduction + ["", @heading(), ""] + narration.arrival(@trip) + @status()
}

fn Game.birthday(self) -> List<Text> {
  narration.birthday(
    @child,
    understood: @outcomes.sum(outcome => outcome.understood.size),
    tantrums: @outcomes.count(outcome => outcome.had_tantrum),
  )
}

// What a player sees on coming back to a saved game.
pub fn Game.recap(self) -> List<Text> {
  if @has_ended() { return @birthday() + ["", narration.after_the_story] }

  greeting: List<Text> = [narration.welcome_back, "", @heading(), ""]
  greeting + narration.trip_so_far(@trip, @glossary, @age()) + @status()
}

// What each way home so far has shown, with this trip's once it's over.
fn Game.shown_so_far(self) -> List<Mark> {
  if not @trip.is_over() or @has_ended() { return @shown }
  steps = @trip.asked_for().flat_map(want => @trip.steps_home(want))
  @shown + quirks.shown_by(steps).map(quirk => Mark { quirk, age_in_months: @age() })
}

fn Game.next_trip(edit self) -> List<Text> {
  if @has_ended() { return @birthday() }
  @shown = @shown_so_far()
  @outcomes.push(Outcome { understood: @trip.understood, had_tantrum: @trip.phase is :tantrum })

  @index = TripIndex.of(@index + 1) else return @birthday()
  @trip = start_trip(@seed, @child, @index, @glossary)
  @record_chatter()

  dropped = @theory.drop(@outgrown_by(@index))

  var lines: List<Text> = [
    @heading(),
    "",
    narration.growth(@child.stages[@index - 1], @child.stages[@index]),
  ]
  if not dropped.is_empty() { lines.push(notebook.tell_dropped(dropped)) }
  lines + [""] + narration.arrival(@trip)
}

fn Game.play(edit self, move: Move) -> List<Text> {
  if @trip.is_over() and move is :go_on { return @next_trip() }

  before = copy @trip
  reply = @trip.play(move) catch reason { return [narration.refusal(reason)] }
  @record_words(reply)
  lines = narration.tell(before, reply, @trip, @age())
  if @trip.is_over() { lines + [""] + narration.review(@trip, @glossary) } else { lines }
}

// What this trip began by saying that she had outgrown.
fn Game.outgrown_by(self, index: Int) -> List<Quirk> {
  quirks.outgrown(@child.stages[index - 1], @child.stages[index])
}

fn Game.outgrown_marks(self, index: Int) -> List<Mark> {
  @outgrown_by(index).map(quirk => Mark { quirk, age_in_months: age_in_months(index) })
}

fn Game.outgrown(self) -> List<Mark> {
  List.filled_by(@index, at => @outgrown_marks(at + 1)).flat_map(marks => marks)
}

fn Game.clues(self) -> Clues {
  Clues {
    shown: @shown_so_far(),
    outgrown: @outgrown(),
    words: @glossary.entries.filter(entry => entry.age_in_months == @age()),
    seen: @trip.seen(),
    request: @trip.request(),
    hints: @trip.wait.hints,
  }
}

fn Game.run(edit self, command: Command) -> List<Text> {
  match command {
    :play(move) => @play(move)
    :look => narration.everything_seen(@trip, @glossary, @age())
    :look_at(thing) if @trip.has_seen(thing) => [narration.describe(thing)]
    :look_at(thing) => [narration.refusal(:not_seen(thing))]
    :glossary => narration.glossary_page(@child, @glossary.whole())
    :look_up(lookup) => narration.glossary_page(@child, @glossary.look_up(lookup))
    :note(word, text) => {
      @glossary.add_note(Note { word, text, age_in_months: @age() })
      [narration.noted(word)]
    }
    :inquire(inquiry) => notebook.answer(edit @theory, inquiry, @clues())
    :help => help.page
    :quit => []
  }
}

// The clues are the same in any two games that have shown the player the same, whatever her other
// habits and words are, and whatever she wants.
pub proof fn clues_keep_secrets(one: Game, other: Game) {
  require one.index == other.index, one.has_ended() == other.has_ended()
  require one.glossary == other.glossary, one.shown == other.shown
  require one.trip.at == other.trip.at, one.trip.request() == other.trip.request()
  require one.trip.wait.hints == other.trip.wait.hints
  require every at in 0..=one.trip.at { one.trip.stops[at].things == other.trip.stops[at].things }
  require one.trip.is_over() == other.trip.is_over()
  require if one.trip.is_over() {
    one.trip.asked_for() == other.trip.asked_for() and every want in one.trip.asked_for() {
      one.trip.steps_home(want) == other.trip.steps_home(want)
    }
  }

  require every index in 1..=one.index { one.outgrown_by(index) == other.outgrown_by(index) }

  claim if one.clues() returns ours and other.clues() returns theirs { ours == theirs }

  flat_map_same(
    one.trip.stops_so_far(),
    stop => stop.things,
    other.trip.stops_so_far(),
    stop => stop.things,
  )
  if one.trip.is_over() {
    spec wants = one.trip.asked_for()
    flat_map_same(
      wants,
      want => one.trip.steps_home(want),
      wants,
      want => other.trip.steps_home(want),
    )
  }
}

pub spec fn Game.keeps_glossary_of(self, earlier: Game) -> Bool {
  (every entry in earlier.glossary.entries { @glossary.entries.has(entry) })
    and (every note in earlier.glossary.notes { @glossary.notes.has(note) })
}

// What a line is read as during this trip. It's none if the line is a mistake.
spec fn reading_of(line: Str, trip: Trip) -> Command? {
  if commands.parse(line, trip.request()) returns command { command } else { none }
}

pub fn Game.respond(edit self, line: Str) -> Response {
  spec before = old @trip
  spec typed = reading_of(line, before)

  // No line swaps a trip that's under way for another, or takes anything out of the glossary.
  claim if not before.is_over() {
    @trip.lexicon() == before.lexicon() and @trip.stops == before.stops
  }

  claim @keeps_glossary_of(old self)

  // A note is kept as it was read, under the word that the reply names, and a lookup of that word
  // shows it. The whole glossary is shown when it's asked for.
  claim if typed is some(:note(word, text)) {
    result.lines.first() == "Noted under \"{word}\"."
      and any note in @glossary.notes { note.word == word and note.text == text }
  }

  claim if typed is some(:look_up(lookup)) { @glossary.shows_notes_on(lookup.word, result.lines) }
  claim if typed is some(:glossary) { @glossary.is_shown_in(result.lines) }

  // While she's asking, she's understood exactly when the line is read as the right guess.
  claim if before.phase is :asking and before.stops[before.at].want is some(want) {
    (@trip.phase is :understood) == (typed is some(:play(move)) and is_guess_of(move, want))
  }

  // That calms her, and no line takes any of it back before she has her answer.
  claim if before.phase is :asking and @trip.phase is :understood { @trip.fuss() < before.fuss() }
  claim if before.phase is :understood { @trip.fuss() <= before.fuss() and not @trip.is_over() }

  // Tiredness never falls, and she goes on asking for the same thing until the player moves on.
  claim if not before.is_over() { @trip.mood.tiredness >= before.mood.tiredness }
  claim @trip.at == before.at or typed is some(:play(:go_on | :give_up))

  // Only a move changes the trip, so looking, reading and mistakes are free.
  claim identical(@trip, before) or typed is some(:play(_))

  // The theory's commands change nothing but the theory, and are answered from the clues alone.
  claim if typed is some(:inquire(asked)) {
    identical(self, Game { ..old self, theory: @theory })
      and any notebook.answer(kept, inquiry, clues) returned lines {
        kept == @theory
          and inquiry == asked
          and clues == (old self).clues()
          and result.lines == lines + @status()
      }
  }

  // No other line is answered by the theory, so her own words never come from it.
  claim not notebook.answer called or typed is some(:inquire(_))

  // Only supposing and forgetting change it, and a new trip, which drops what she has outgrown.
  claim if @index == old @index {
    @theory == old @theory or typed is some(:inquire(:suppose(_) | :forget(_)))
  } else {
    @theory.quirks == (old @theory).quirks.filter(quirk => not @outgrown_by(@index).has(quirk))
  }

  // She can always be told no.
  claim if before.phase is :understood and typed is some(:play(:say_no)) { @trip.phase is :settled }

  // Unless the player quits, the last line shows her fuss as it is now.
  claim result.should_quit == (typed is some(:quit))
  claim if not @trip.is_over() and not @has_ended() and not result.should_quit {
    result.lines.last() is some(last) and narration.shows_fuss(last, @trip)
  }

  command = commands.parse(line, @trip.request()) catch mistake {
    return Response { lines: [help.for_mistake(mistake)] + @status() }
  }

  if command is :quit {
    return Response { lines: [narration.goodbye], should_quit: true }
  }

  lines = @run(command)
  Response { lines: lines + @status() }
}
