// What she tells the player about the thing that she's asking for.
import ./things { Feature, Thing }

pub type Hint = is_not(Thing) | answer(feature: Feature, is_yes: Bool)

pub fn Hint.rules_out(self, thing: Thing) -> Bool {
  match self {
    :is_not(wrong) => thing == wrong
    :answer(feature, is_yes) => thing.has(feature) != is_yes
  }
}
