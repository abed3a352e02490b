// The player's theory of how she talks.
import json { Json }
import ./child
import ./habits { Habit }
import ./quirks { Quirk }
import ./speech { Speech, Stretch }

pub const max_habits = 4
pub const max_stretches = 2

// `quirks` are in the order that they were supposed.
pub type Theory { pub readonly quirks: List<Quirk> = [] }

pub Theory is Json

pub type Objection =
  | already_supposed
  | not_supposed
  | outgrown
  | clashes_with(Habit)
  | too_many_habits
  | too_many_stretches

pub fn Theory.new() -> Theory { Theory {} }

// In the order that they apply.
pub fn Theory.habits(self) -> List<Habit> { Habit.all.filter(habit => @quirks.has(:habit(habit))) }

pub fn Theory.stretches(self) -> List<Stretch> {
  @quirks.filter_map(quirk => if quirk is :stretch(stretch) { stretch } else { none })
}

// How a child would talk under this release if the theory were true. She makes up no names.
pub fn Theory.speech(self) -> Speech { Speech { habits: @habits(), stretches: @stretches() } }

// `outgrown` is what the player has been told that she has outgrown.
pub fn Theory.suppose(edit self, quirk: Quirk, outgrown: [Quirk]) {
  spec held = old @quirks
  claim @quirks == if succeeds { held + [quirk] } else { held }

  // It's refused for these reasons, and no others.
  claim fails
    == (held.has(quirk) or outgrown.has(quirk) or match quirk {
      :habit(habit) => Habit.all.count(one => held.has(:habit(one))) >= 4
        or any other: Habit { held.has(:habit(other)) and child.clash(habit, other) }
      :stretch(_) => held.count(one => one is :stretch(_)) >= 2
    })

  if @quirks.has(quirk) { fail Objection.already_supposed }
  if outgrown.has(quirk) { fail Objection.outgrown }
  match quirk {
    :habit(habit) => {
      others = @habits()
      if others.first_where(other => child.clash(habit, other)) is some(other) {
        fail Objection.clashes_with(other)
      }

      if others.size >= max_habits { fail Objection.too_many_habits }
    }
    :stretch(_) => if @stretches().size >= max_stretches { fail Objection.too_many_stretches }
  }

  @quirks.push(quirk)
}

pub fn Theory.forget(edit self, quirk: Quirk) {
  claim succeeds == (old @quirks).has(quirk)
  claim @quirks == (old @quirks).filter(held => held != quirk)

  if not @quirks.has(quirk) { fail Objection.not_supposed }
  @quirks.retain(held => held != quirk)
}

// Returns what it dropped.
pub fn Theory.drop(edit self, outgrown: [Quirk]) -> List<Quirk> {
  dropped = @quirks.filter(quirk => outgrown.has(quirk))
  @quirks.retain(quirk => not outgrown.has(quirk))
  dropped
}
