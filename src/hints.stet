// What she tells the player about the thing that she's asking for.
import ./things { Feature, Thing }

pub type Hint = is_not(Thing) | answer(feature: Feature, is_yes: Bool) | thumped(beats: Int)

// `beats` are those of the word that she would be trying to say for `thing`.
pub fn Hint.rules_out(self, thing: Thing, beats: Int) -> Bool {
  match self {
    :is_not(wrong) => thing == wrong
    :answer(feature, is_yes) => thing.has(feature) != is_yes
    :thumped(count) => beats != count
  }
}
