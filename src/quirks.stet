// The things that a player can find out about how she talks, and what the game has said of each.
import ./habits { Habit }
import ./speech { Speech, Step, Stretch }
import ./things { find_thing }

pub type Quirk = habit(Habit) | stretch(Stretch)

// The habits are in the order that they apply.
pub const all_quirks: List<Quirk> =
  Habit.all.map(habit => Quirk.habit(habit)) + Stretch.all.map(stretch => Quirk.stretch(stretch))

// What the player calls it.
pub fn Quirk.label(self) -> Text {
  match self {
    :habit(:no_endings) => "endings"
    :habit(:no_beginning) => "beginnings"
    :habit(habit) => "{habit.name}"
    :stretch(stretch) => "{stretch.word.name}"
  }
}

// A stretched word may be typed as any name for its thing.
pub fn find_quirk(name: Str) -> Quirk? {
  label = find_thing(name)?.name else name
  try all_quirks.first_where(quirk => quirk.label() == label)
}

// This follows "she", and is how a step on the way home gives it as a reason.
pub fn Quirk.description(self) -> Text {
  match self {
    :habit(habit) => "{habit.description}"
    :stretch(stretch) => "uses this word for {stretch.scope}"
  }
}

fn quirks_of(speech: Speech) -> List<Quirk> {
  speech.habits.map(habit => Quirk.habit(habit))
    + speech.stretches.map(stretch => Quirk.stretch(stretch))
}

// What she grew out of between two trips, in the order that the player is told of it.
pub fn outgrown(before: Speech, now: Speech) -> List<Quirk> {
  kept = quirks_of(now)
  quirks_of(before).filter(quirk => not kept.has(quirk))
}

// The quirks that these steps give as their reasons. A saved step has only the words, so a release
// that rewords a description has to match the old words here too.
pub fn shown_by(steps: [Step]) -> List<Quirk> {
  all_quirks.filter(quirk => steps.any(step => step.reason == quirk.description()))
}

// Her age when the player was told something about a quirk.
pub data Mark { quirk: Quirk, age_in_months: Int }

pub fn first_age(marks: [Mark], quirk: Quirk) -> Int? {
  marks.first_where(mark => mark.quirk == quirk)?.age_in_months
}
