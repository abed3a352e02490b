// What she tells the player about the thing that she's asking for.
import ./things { Thing }

pub type Hint = is_not(Thing)

pub fn Hint.rules_out(self, thing: Thing) -> Bool {
  match self {
    :is_not(wrong) => thing == wrong
  }
}
