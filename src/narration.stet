// Tells the story, and what happens on each trip. Whatever she says on a trip is in double quotes,
// and comes from the trip's lexicon. Everything else she does by gesture, so that no other word
// muddies the clues.
import ./child { Child, TripIndex, trip_count }
import ./glossary { Glossary }
import ./quirks
import ./speech { Speech, Step }
import ./things { Feature, Thing }
import ./trip { Refusal, Reply, Trip, fuss_limit }

pub fn capitalized(text: Str) -> Text {
  first = text.first_bytes(1)
  first.upper_ascii() + text.trim_prefix(first)
}

// She shouts when she's close to the edge.
fn exclaim(trip: Trip, word: Str) -> Text {
  if trip.fuss() >= fuss_limit * 3 / 4 {
    "\"{word.upper_ascii()}!\""
  } else {
    "\"{capitalized(word)}!\""
  }
}

fn name_aloud(trip: Trip, thing: Thing) -> Text { exclaim(trip, trip.lexicon().term(thing).name) }

// Takes the choices in turn as the trip goes on.
fn vary(trip: Trip, choices: [Text], offset: Size = 0) -> Text {
  choices[(trip.mood.tiredness + offset) % choices.size]
}

table mood_word(fuss: Int) -> Str {
  0..=4   => "cheerful"
  5..=9   => "restless"
  10..=14 => "whiny"
  15..=19 => "tearful"
  else    => "about to blow"
}

// Whether a line begins with her bar: # for tiredness, ~ for the rest of her fuss, and then dots.
pub spec fn shows_fuss(line: Str, trip: Trip) -> Bool {
  line.size >= fuss_limit + 2
    and line[0] == '['
    and line[fuss_limit + 1] == ']'
    and every at in 0..fuss_limit {
      line[at + 1]
        == if at < trip.mood.tiredness { '#' } else if at < trip.fuss() { '~' } else { '.' }
    }
}

// In the bar, # is tiredness and ~ is what can still be calmed.
pub fn status(trip: Trip) -> Text {
  claim if not trip.is_over() { shows_fuss(result, trip) }

  bar = "#".repeat(trip.mood.tiredness) + "~".repeat(trip.fuss() - trip.mood.tiredness)
  next = match trip.phase {
    :asking => "She wants: {trip.request() else panic("she's asking")}"
    :understood => "Yes or no?"
    :settled => "Enter to go on"
    :checked_out | :tantrum => return "Enter to go on"
  }

  "[{bar.pad_end(fuss_limit, '.')}] {mood_word(trip.fuss())} | ${trip.dollars} | {next}"
}

pub fn list_things(things: [Thing]) -> Text { things.map(thing => thing.name).join(", ") }

fn price_tag(thing: Thing) -> Text {
  match thing.price {
    :dollars(price) => "It costs ${price}."
    :not_for_sale => "It isn't for sale."
    :not_for_children => "It's no thing for a two-year-old."
  }
}

pub fn describe(thing: Thing) -> Text {
  "The {thing.name}: {thing.features.map(feature => feature.phrase).join(", ")}. {price_tag(thing)}"
}

// Beside each thing is her word for it, if the player has heard that today.
pub fn everything_seen(trip: Trip, glossary: Glossary, age_in_months: Int) -> List<Text> {
  trip.stops_so_far().map(stop => {
    labels: List<Text> = stop.things.map(thing => match glossary.latest(thing) {
      some(entry) if entry.age_in_months == age_in_months => "{thing.name} (\"{entry.form}\")"
      else => "{thing.name}"
    })

    "{capitalized(stop.place.title)}: {labels.join(", ")}."
  })
}

// Says what she has grown out of. Anything that she has picked up is left for the player to find.
pub fn growth(before: Speech, now: Speech) -> Text {
  var text = "Six weeks have gone by."
  for quirk in quirks.outgrown(before, now) {
    text += match quirk {
      :habit(habit) => " She no longer {habit.description}."
      :stretch(stretch) => " She has stopped saying {stretch.word.name} for {stretch.scope}."
    }
  }

  if before.nicknamed.is_empty() and not now.nicknamed.is_empty() {
    text += " She has begun to put two words together, to make names of her own."
  }

  text + " But she may have new tricks."
}

pub fn arrival(trip: Trip) -> List<Text> {
  stop = trip.stop()
  var lines: List<Text> = ["{capitalized(stop.place.title)}: {list_things(stop.things)}."]
  for at, thing in stop.chatter {
    gesture = vary(trip, ["points at", "spots", "waves at", "shows you", "leans toward"], at * 2)
    lines.push("  She {gesture} the {thing.name}. {name_aloud(trip, thing)}")
  }

  if stop.want is some(want) {
    lead = vary(trip, [
      "Then she goes very still, and looks you in the eye.",
      "Then she grabs your sleeve with both hands.",
      "Then a thought strikes her, and she kicks the cart.",
      "Then she tries to stand up in her seat.",
    ])
    lines += ["", "{lead} {name_aloud(trip, want)}"]
  }

  lines
}

fn pointing(trip: Trip, thing: Thing) -> Text {
  text = "You point at the {thing.name}. {name_aloud(trip, thing)}"
  is_her_request = trip.request() == trip.lexicon().term(thing).name
  if is_her_request { "{text} That's the word she's been using." } else { text }
}

fn answering(trip: Trip, feature: Feature, is_yes: Bool) -> Text {
  answer = if is_yes {
    vary(trip, ["She nods. Yes.", "A big nod. Yes."])
  } else {
    vary(trip, ["She shakes her head. No.", "She scowls. No."])
  }

  "Is it {feature.phrase}? {answer}"
}

fn pushing_away(trip: Trip, thing: Thing) -> Text {
  name = name_aloud(trip, thing)
  "You try the {thing.name}. She pushes your hand away, and tells you what that is. {name}"
}

fn copying(trip: Trip, thing: Thing) -> Text {
  attempt = exclaim(trip, trip.lexicon().term(thing).copied)
  "{capitalized(thing.name)}? She tries the word herself. {attempt} Then she shakes her head."
}

fn thumping(trip: Trip, want: Thing) -> Text {
  beats = trip.lexicon().term(want).beats.with_noun("beat", "beats")
  "She thumps out the word as it sounds to her: {beats}."
}

// An older child hears the adult's word in her head, and objects to her own version of it.
fn heard(trip: Trip, want: Thing, age_in_months: Int) -> Text {
  term = trip.lexicon().term(want)
  reaction = if age_in_months >= 30 and term.name != term.meant {
    "She giggles, because you've said it wrong, and corrects you."
  } else {
    "She nods hard. At least you're listening."
  }

  "{reaction} {name_aloud(trip, want)} {thumping(trip, want)}"
}

const lighting_up = "She lights up: that's what she's trying to say! But she's using it for something else, and looks at you, waiting."

fn relief(trip: Trip, want: Thing) -> Text {
  reaction = vary(trip, [
    "Her whole face unclenches.",
    "She sags with relief.",
    "She beams. You are a genius.",
  ])
  "The {want.name}! {reaction} {name_aloud(trip, want)}"
}

fn cannot_have(thing: Thing) -> Text { "{price_tag(thing)} The answer will have to be no." }

fn decision(trip: Trip, want: Thing) -> Text {
  if trip.can_give(want) { "{price_tag(want)} Can she have it?" } else { cannot_have(want) }
}

fn denial(trip: Trip, want: Thing) -> Text {
  reaction =
    vary(trip, ["She sighs, but she has been heard.", "She thinks about it, and waves it goodbye."])
  "You tell her that you know she wants the {want.name}, but not today. {reaction}"
}

const giving_up = "You tell her that you just don't know, and push on. She is heartbroken."

fn ending(trip: Trip) -> List<Text> {
  if trip.phase is :checked_out {
    return ["You reach the checkout with everyone still in one piece. She helps with the bags."]
  }

  [
    "Her lip wobbles. Her back arches. The scream can be heard in the parking lot, which is where you carry her, leaving the cart behind.",
  ]
}

// Tells of a move that took the trip from `before` to `trip`.
pub fn tell(before: Trip, reply: Reply, trip: Trip, age_in_months: Int) -> List<Text> {
  var lines: List<Text> = match reply {
    :named(thing) => [pointing(trip, thing)]
    :answered(feature, is_yes) => [answering(trip, feature, is_yes)]
    :pushed_away(thing) => [pushing_away(trip, thing)]
    :copied(thing) => [copying(trip, thing)]
    :heard(want) => [heard(trip, want, age_in_months)]
    :half_understood => [lighting_up]
    :heard_and_half_understood(want) => ["{lighting_up} {thumping(trip, want)}"]
    :understood(want) => [relief(trip, want), decision(trip, want)]
    :given(want) => ["You say yes. She hugs the {want.name}, and hums to herself."]
    :denied(want) => [denial(trip, want)]
    :moved_on if before.phase is :asking => [giving_up, ""]
    :moved_on => []
  }

  if trip.at != before.at { lines += arrival(trip) }
  if trip.is_over() {
    if lines.last() is some(last) and not last.is_empty() { lines.push("") }
    lines += ending(trip)
  }

  lines
}

pub fn refusal(reason: Refusal) -> Text {
  match reason {
    :trip_is_over => "This trip is over."
    :not_seen(thing) => "She hasn't seen any {thing.name} today. Type look for what she has seen."
    :unknown_word => "You can say her word back to her, or the name of a thing."
    :already_said => "She has already agreed to that. Now she's waiting for the rest."
    :part_of_name(word) =>
      "She nods: \"{word}\" is part of her name for it. Now she's waiting for the thing itself."
    :whole_name(word) =>
      "She nods: \"{word}\" is her whole name for it. Now she's waiting for the thing itself."
    :not_asking => "She isn't asking for anything just now."
    :still_asking => "She's still asking. Work out what she means, or give up."
    :needs_answer => "She's waiting for a yes or a no."
    :cannot_have(thing) => cannot_have(thing)
  }
}

pub fn step_line(step: Step) -> Text { "  -> {step.form.pad_end(12)} She {step.reason}." }

// Reveals what she asked for, and how each word came to sound as it did.
pub fn review(trip: Trip, glossary: Glossary) -> List<Text> {
  var lines: List<Text> = ["On the way home, you think it over."]
  for want in trip.asked_for() {
    form = trip.lexicon().term(want).name
    verdict = if trip.understood.has(want) { "as you worked out" } else { "and you never got it" }
    var summary = "\"{capitalized(form)}\" was the {want.name}, {verdict}."
    if glossary.earlier_name(want, form) is some(earlier) {
      summary += " At {earlier.age_in_months} months it was {earlier.form}."
    }

    lines += ["", summary]
    lines += trip.steps_home(want).map(step => step_line(step))
  }

  lines
}

pub const welcome_back = "Welcome back. Type help for the commands."
pub const after_the_story = "You can still read the glossary, or quit."
pub const goodbye = "Bye-bye!"

// Where the trip had got to, for a player who has come back to it.
pub fn trip_so_far(trip: Trip, glossary: Glossary, age_in_months: Int) -> List<Text> {
  var lines = everything_seen(trip, glossary, age_in_months)
  if trip.is_over() {
    lines += [""] + review(trip, glossary)
  } else if trip.phase is :understood and trip.stop().want is some(want) {
    lines += ["", "You've worked out that she wants the {want.name}."]
  }

  lines
}

pub fn premise(girl: Child) -> List<Text> {
  [
    "SHE WANTS THE GAGA",
    "",
    "{girl.name} has just turned two. She has a lot to say, and her own rules for saying it: she drops sounds, repeats them, and makes one word do for many things. But she sticks to her rules, and only ever asks for something that she has seen today, here or further back. Work out what, before she melts down.",
  ]
}

pub fn heading(girl: Child, index: TripIndex) -> Text {
  "=== Trip {index + 1} of {trip_count}: {girl.name} is {child.age_in_months(index)} months old ==="
}

pub fn birthday(girl: Child, understood: Int, tantrums: Int) -> List<Text> {
  were_tantrums: Text = match tantrums {
    0 => "were no tantrums"
    1 => "was just one tantrum"
    else => "were {tantrums} tantrums"
  }

  [
    "=== {girl.name} is three ===",
    "",
    "At bedtime you ask if she remembers the gaga. She gives you a pitying look. \"You mean the {girl.gaga.name},\" she says. \"Gaga is what babies say.\"",
    "",
    "This year you understood her {understood.with_noun("time", "times")}, and there {were_tantrums}. You are the last speaker of her first language.",
  ]
}

pub fn glossary_page(girl: Child, take lines: List<Text>) -> List<Text> {
  if lines.is_empty() { return ["That isn't in your glossary yet."] }
  ["{girl.name}'s words, with her age in months:"] + lines
}

pub fn noted(word: Str) -> Text { "Noted under \"{word}\"." }
