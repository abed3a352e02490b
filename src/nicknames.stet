// The names that an older toddler makes up from two words that she knows.
import ./things { Thing }

pub table for_thing(thing: Thing) -> Str? {
  :airplane   => "sky bus"
  :helicopter => "spin bird"
  :motorcycle => "loud bike"
  :puddle     => "floor water"
  :squirrel   => "tree cat"
  :moon       => "night ball"
  :broccoli   => "baby tree"
  :cabbage    => "leaf ball"
  :grapes     => "baby ball"
  :onion      => "cry apple"
  :carrot     => "rabbit stick"
  :banana     => "monkey food"
  :cucumber   => "green banana"
  :coffee     => "daddy juice"
  :donut      => "hole cake"
  :honey      => "bee juice"
  :lollipop   => "stick candy"
  :spaghetti  => "worm food"
  :milk       => "moo juice"
  :egg        => "bird ball"
  :popsicle   => "cold stick"
  :soda       => "spicy water"
  :waffle     => "hole bread"
  :cheese     => "mouse food"
  :balloon    => "sky ball"
  :bubbles    => "soap ball"
  :zebra      => "stripe horse"
  :giraffe    => "neck horse"
  :dragon     => "fire bird"
  :elephant   => "nose dog"
  :boots      => "puddle shoe"
  :glasses    => "eye window"
  :helmet     => "bike hat"
  :mitten     => "hand hat"
  :umbrella   => "rain hat"
  :scarf      => "neck blanket"
  :slippers   => "night shoe"
  :cactus     => "ouch tree"
  :candle     => "fire stick"
  :broom      => "floor brush"
  :vacuum     => "loud broom"
  :bucket     => "big cup"
  :sponge     => "water bread"
  else        => none
}

// Only a name that she has made up has two words, both as she means it and as she says it. So the
// player can hear which those are.
pub fn is_made_up(name: Str) -> Bool { name.has(' ') }

// The sounds of those words that aren't the names of things.
pub const sounds: Map<Text, Text> = Map.of_pairs([
  ("baby", "bay-bee"),
  ("bee", "bee"),
  ("big", "big"),
  ("brush", "brush"),
  ("cold", "kohld"),
  ("cry", "krai"),
  ("daddy", "da-dee"),
  ("eye", "ai"),
  ("fire", "fai-er"),
  ("floor", "flor"),
  ("food", "food"),
  ("green", "green"),
  ("hand", "hand"),
  ("hole", "hohl"),
  ("horse", "hors"),
  ("leaf", "leef"),
  ("loud", "lowd"),
  ("moo", "moo"),
  ("mouse", "mows"),
  ("neck", "nek"),
  ("night", "nait"),
  ("nose", "nohz"),
  ("ouch", "owch"),
  ("rain", "rayn"),
  ("sky", "skai"),
  ("spicy", "spai-see"),
  ("spin", "spin"),
  ("stick", "stik"),
  ("stripe", "straip"),
  ("tree", "tree"),
  ("window", "win-doh"),
  ("worm", "werm"),
])
