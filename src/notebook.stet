// Answers the commands for working out how she talks. Nothing here is given the child or the trip,
// so that no answer can depend on what the player hasn't been shown.
import ./quirks { Mark, Quirk, all_quirks, first_age }

// All that the answers may go by. The game has already told the player each of these.
pub data Clues { shown: List<Mark>, outgrown: List<Mark> }

pub type Inquiry = habits

fn entry_for(quirk: Quirk, clues: Clues) -> List<Text> {
  var marks = List<Text>()
  if first_age(clues.shown, quirk) is some(age) { marks.push("shown at {age} months") }
  if first_age(clues.outgrown, quirk) is some(age) { marks.push("outgrown at {age} months") }

  var lines: List<Text> = ["  {quirk.label().pad_end(12)} She {quirk.description()}."]
  if not marks.is_empty() { lines.push("  {"".pad_end(12)} ({marks.join(", ")})") }
  lines
}

fn list_quirks(clues: Clues) -> List<Text> {
  var lines: List<Text> = ["The habits that a child may have, in the order that they apply:"]
  for quirk in all_quirks.filter(quirk => quirk is :habit(_)) { lines += entry_for(quirk, clues) }

  lines += ["", "The words that a child may stretch:"]
  for quirk in all_quirks.filter(quirk => quirk is :stretch(_)) { lines += entry_for(quirk, clues) }
  lines
}

pub fn answer(inquiry: Inquiry, clues: Clues) -> List<Text> {
  match inquiry {
    :habits => list_quirks(clues)
  }
}
