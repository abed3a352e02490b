// Everything that she might see on a trip, and what each thing is like.

pub table Place | title: Str {
  outside       | "the parking lot"
  produce       | "the fruit and vegetables"
  snacks        | "the snack aisle"
  fridges       | "the fridges"
  toys          | "the toy aisle"
  clothes       | "the clothes racks"
  home          | "the housewares"
}

// `phrase` completes "Is it …?".
pub table Feature | phrase: Str = name {
  food
  drink           | "a drink"
  sweet
  cold
  round
  long
  soft
  noisy
  animal          | "an animal"
  wheels          | "on wheels"
  flies           | "something that flies"
  wear            | "something to wear"
  red
  orange
  yellow
  green
  blue
  pink
  brown
  gray
  white
}

// The feature that a player means by a word.
pub table feature_named(word: Str) -> Feature? {
  "fly"  => :flies
  "grey" => :gray
  else   => Feature.from_name(word)
}

pub type Price = dollars(u8) | not_for_sale | not_for_children

// `sounds` is in the notation that sounds.parse reads.
pub table Thing | place: Place | sounds: Str        | price: Price      | features: List<Feature> {
  airplane      | :outside     | "air-playn"        | :not_for_sale     | [:flies, :noisy, :white]
  bike          | :outside     | "baik"             | :not_for_sale     | [:wheels, :red]
  bird          | :outside     | "berd"             | :not_for_sale     | [:animal, :flies, :noisy, :brown]
  bus           | :outside     | "bus"              | :not_for_sale     | [:wheels, :long, :noisy, :yellow]
  butterfly     | :outside     | "bu-ter-flai"      | :not_for_sale     | [:animal, :flies, :orange]
  car           | :outside     | "kar"              | :not_for_sale     | [:wheels, :noisy, :blue]
  cat           | :outside     | "kat"              | :not_for_sale     | [:animal, :soft, :gray]
  dog           | :outside     | "dog"              | :not_for_sale     | [:animal, :soft, :noisy, :brown]
  helicopter    | :outside     | "he-luh-kop-ter"   | :not_for_sale     | [:flies, :noisy, :red]
  ladybug       | :outside     | "lay-dee-bug"      | :not_for_sale     | [:animal, :flies, :round, :red]
  moon          | :outside     | "moon"             | :not_for_sale     | [:round, :white]
  motorcycle    | :outside     | "moh-ter-sai-kuhl" | :not_for_sale     | [:wheels, :noisy, :gray]
  puddle        | :outside     | "pu-duhl"          | :not_for_sale     | [:cold, :round, :brown]
  squirrel      | :outside     | "skwer-uhl"        | :not_for_sale     | [:animal, :soft, :gray]
  stroller      | :outside     | "stroh-ler"        | :not_for_sale     | [:wheels, :green]
  taxi          | :outside     | "tak-see"          | :not_for_sale     | [:wheels, :noisy, :yellow]
  truck         | :outside     | "truk"             | :not_for_sale     | [:wheels, :long, :noisy, :white]

  apple         | :produce     | "a-puhl"           | :dollars(1)       | [:food, :sweet, :round, :red]
  avocado       | :produce     | "a-vuh-'ko-doh"    | :dollars(2)       | [:food, :soft, :green]
  banana        | :produce     | "buh-'na-nuh"      | :dollars(1)       | [:food, :sweet, :long, :soft, :yellow]
  broccoli      | :produce     | "bro-kuh-lee"      | :dollars(2)       | [:food, :green]
  cabbage       | :produce     | "ka-bij"           | :dollars(2)       | [:food, :round, :green]
  carrot        | :produce     | "ka-ruht"          | :dollars(1)       | [:food, :long, :orange]
  cucumber      | :produce     | "kyoo-kum-ber"     | :dollars(1)       | [:food, :long, :green]
  grapes        | :produce     | "grayps"           | :dollars(3)       | [:food, :sweet, :round, :green]
  lemon         | :produce     | "le-muhn"          | :dollars(1)       | [:food, :yellow]
  melon         | :produce     | "me-luhn"          | :dollars(4)       | [:food, :sweet, :round, :green]
  onion         | :produce     | "un-yuhn"          | :dollars(1)       | [:food, :round, :white]
  orange        | :produce     | "o-rinj"           | :dollars(1)       | [:food, :sweet, :round, :orange]
  pepper        | :produce     | "pe-per"           | :dollars(1)       | [:food, :red]
  pineapple     | :produce     | "pai-na-puhl"      | :dollars(4)       | [:food, :sweet, :yellow]
  potato        | :produce     | "puh-'tay-toh"     | :dollars(1)       | [:food, :brown]
  strawberry    | :produce     | "straw-be-ree"     | :dollars(3)       | [:food, :sweet, :soft, :red]
  tomato        | :produce     | "tuh-'may-toh"     | :dollars(1)       | [:food, :round, :soft, :red]

  bagel         | :snacks      | "bay-guhl"         | :dollars(1)       | [:food, :round, :brown]
  bread         | :snacks      | "bred"             | :dollars(2)       | [:food, :long, :soft, :brown]
  cake          | :snacks      | "kayk"             | :dollars(6)       | [:food, :sweet, :round, :soft, :pink]
  candy         | :snacks      | "kan-dee"          | :dollars(1)       | [:food, :sweet, :red]
  cereal        | :snacks      | "see-ree-uhl"      | :dollars(4)       | [:food, :sweet, :yellow]
  chocolate     | :snacks      | "chok-luht"        | :dollars(2)       | [:food, :sweet, :brown]
  coffee        | :snacks      | "ko-fee"           | :not_for_children | [:drink, :brown]
  cookie        | :snacks      | "koo-kee"          | :dollars(1)       | [:food, :sweet, :round, :brown]
  cracker       | :snacks      | "kra-ker"          | :dollars(2)       | [:food, :orange]
  donut         | :snacks      | "doh-nut"          | :dollars(1)       | [:food, :sweet, :round, :soft, :pink]
  honey         | :snacks      | "hu-nee"           | :dollars(5)       | [:food, :sweet, :yellow]
  lollipop      | :snacks      | "lo-lee-pop"       | :dollars(1)       | [:food, :sweet, :round, :red]
  muffin        | :snacks      | "mu-fin"           | :dollars(2)       | [:food, :sweet, :soft, :brown]
  popcorn       | :snacks      | "pop-korn"         | :dollars(2)       | [:food, :white]
  pretzel       | :snacks      | "pret-suhl"        | :dollars(2)       | [:food, :brown]
  raisins       | :snacks      | "ray-zinz"         | :dollars(2)       | [:food, :sweet, :brown]
  spaghetti     | :snacks      | "spuh-'ge-tee"     | :dollars(2)       | [:food, :long, :yellow]

  butter        | :fridges     | "bu-ter"           | :dollars(3)       | [:food, :cold, :soft, :yellow]
  cheese        | :fridges     | "cheez"            | :dollars(3)       | [:food, :cold, :yellow]
  egg           | :fridges     | "eg"               | :dollars(3)       | [:food, :cold, :round, :white]
  fish          | :fridges     | "fish"             | :dollars(6)       | [:food, :animal, :cold, :gray]
  juice         | :fridges     | "joos"             | :dollars(2)       | [:drink, :sweet, :cold, :orange]
  lemonade      | :fridges     | "le-muh-'nayd"     | :dollars(2)       | [:drink, :sweet, :cold, :yellow]
  milk          | :fridges     | "milk"             | :dollars(2)       | [:drink, :cold, :white]
  pickle        | :fridges     | "pi-kuhl"          | :dollars(3)       | [:food, :cold, :long, :green]
  pizza         | :fridges     | "peet-suh"         | :dollars(5)       | [:food, :cold, :round, :red]
  popsicle      | :fridges     | "pop-si-kuhl"      | :dollars(2)       | [:food, :sweet, :cold, :long, :blue]
  sausage       | :fridges     | "saw-sij"          | :dollars(4)       | [:food, :cold, :long, :pink]
  smoothie      | :fridges     | "smoo-thee"        | :dollars(3)       | [:drink, :sweet, :cold, :pink]
  soda          | :fridges     | "soh-duh"          | :not_for_children | [:drink, :sweet, :cold, :brown]
  waffle        | :fridges     | "wo-fuhl"          | :dollars(3)       | [:food, :sweet, :cold, :round, :yellow]
  water         | :fridges     | "waw-ter"          | :dollars(1)       | [:drink, :cold, :blue]
  yogurt        | :fridges     | "yoh-gert"         | :dollars(1)       | [:food, :sweet, :cold, :soft, :white]

  ball          | :toys        | "bawl"             | :dollars(2)       | [:round, :red]
  balloon       | :toys        | "buh-'loon"        | :dollars(2)       | [:round, :flies, :blue]
  bubbles       | :toys        | "bu-buhlz"         | :dollars(1)       | [:round, :flies, :white]
  crayon        | :toys        | "kray-on"          | :dollars(1)       | [:long, :blue]
  dinosaur      | :toys        | "dai-nuh-sor"      | :dollars(5)       | [:animal, :green]
  dragon        | :toys        | "dra-guhn"         | :dollars(6)       | [:animal, :flies, :red]
  drum          | :toys        | "drum"             | :dollars(7)       | [:round, :noisy, :blue]
  elephant      | :toys        | "e-luh-fuhnt"      | :dollars(6)       | [:animal, :soft, :gray]
  giraffe       | :toys        | "jer-'af"          | :dollars(5)       | [:animal, :long, :yellow]
  guitar        | :toys        | "gi-'tar"          | :dollars(9)       | [:long, :noisy, :brown]
  monkey        | :toys        | "mung-kee"         | :dollars(5)       | [:animal, :soft, :brown]
  rabbit        | :toys        | "ra-bit"           | :dollars(4)       | [:animal, :soft, :white]
  rocket        | :toys        | "ro-kuht"          | :dollars(4)       | [:flies, :long, :red]
  teddy         | :toys        | "te-dee"           | :dollars(5)       | [:animal, :soft, :brown]
  train         | :toys        | "trayn"            | :dollars(6)       | [:wheels, :long, :noisy, :green]
  wagon         | :toys        | "wa-guhn"          | :dollars(9)       | [:wheels, :red]
  whistle       | :toys        | "wi-suhl"          | :dollars(1)       | [:noisy, :yellow]
  zebra         | :toys        | "zee-bruh"         | :dollars(4)       | [:animal, :white]

  backpack      | :clothes     | "bak-pak"          | :dollars(8)       | [:wear, :green]
  blanket       | :clothes     | "blang-kuht"       | :dollars(7)       | [:soft, :blue]
  boots         | :clothes     | "boots"            | :dollars(8)       | [:wear, :yellow]
  button        | :clothes     | "bu-tuhn"          | :dollars(1)       | [:round, :pink]
  diaper        | :clothes     | "dai-per"          | :dollars(6)       | [:wear, :soft, :white]
  glasses       | :clothes     | "gla-siz"          | :dollars(4)       | [:wear, :pink]
  hat           | :clothes     | "hat"              | :dollars(4)       | [:wear, :soft, :red]
  helmet        | :clothes     | "hel-muht"         | :dollars(9)       | [:wear, :round, :blue]
  jacket        | :clothes     | "ja-kuht"          | :dollars(9)       | [:wear, :orange]
  mitten        | :clothes     | "mi-tuhn"          | :dollars(3)       | [:wear, :soft, :green]
  necklace      | :clothes     | "nek-luhs"         | :dollars(3)       | [:wear, :long, :gray]
  pajamas       | :clothes     | "puh-'ja-muhz"     | :dollars(7)       | [:wear, :soft, :blue]
  scarf         | :clothes     | "skarf"            | :dollars(4)       | [:wear, :long, :soft, :red]
  shoe          | :clothes     | "shoo"             | :dollars(7)       | [:wear, :brown]
  slippers      | :clothes     | "sli-perz"         | :dollars(5)       | [:wear, :soft, :pink]
  sweater       | :clothes     | "swe-ter"          | :dollars(8)       | [:wear, :soft, :gray]
  umbrella      | :clothes     | "um-'bre-luh"      | :dollars(5)       | [:long, :yellow]

  bottle        | :home        | "bo-tuhl"          | :dollars(2)       | [:long, :blue]
  broom         | :home        | "broom"            | :dollars(5)       | [:long, :yellow]
  bucket        | :home        | "bu-kuht"          | :dollars(3)       | [:round, :red]
  cactus        | :home        | "kak-tuhs"         | :not_for_children | [:green]
  candle        | :home        | "kan-duhl"         | :not_for_children | [:long, :white]
  cup           | :home        | "kup"              | :dollars(1)       | [:round, :green]
  flashlight    | :home        | "flash-lait"       | :dollars(4)       | [:long, :gray]
  flower        | :home        | "flow-er"          | :dollars(3)       | [:soft, :pink]
  hammer        | :home        | "ha-mer"           | :not_for_children | [:long, :noisy, :gray]
  ladder        | :home        | "la-der"           | :not_for_children | [:long, :orange]
  pillow        | :home        | "pi-loh"           | :dollars(6)       | [:soft, :white]
  plate         | :home        | "playt"            | :dollars(2)       | [:round, :white]
  scissors      | :home        | "si-zerz"          | :not_for_children | [:orange]
  soap          | :home        | "sohp"             | :dollars(1)       | [:pink]
  sponge        | :home        | "spunj"            | :dollars(1)       | [:soft, :yellow]
  spoon         | :home        | "spoon"            | :dollars(1)       | [:long, :gray]
  toothbrush    | :home        | "tooth-brush"      | :dollars(2)       | [:long, :blue]
  vacuum        | :home        | "va-kyoom"         | :not_for_children | [:wheels, :noisy, :red]
}

pub fn Thing.has(self, feature: Feature) -> Bool { @features.has(feature) }

pub fn Place.things(self) -> List<Thing> { Thing.all.filter(thing => thing.place == self) }

const other_names: Map<Text, Thing> = Map.of_pairs([
  ("bear", Thing.teddy),
  ("teddy bear", Thing.teddy),
  ("bunny", Thing.rabbit),
  ("bicycle", Thing.bike),
  ("doughnut", Thing.donut),
  ("plane", Thing.airplane),
])

// The plurals that aren't a name with an s or an es.
const other_plurals: Map<Text, Thing> = Map.of_pairs([
  ("bunnies", Thing.rabbit),
  ("busses", Thing.bus),
  ("butterflies", Thing.butterfly),
  ("cacti", Thing.cactus),
  ("candies", Thing.candy),
  ("scarves", Thing.scarf),
  ("strawberries", Thing.strawberry),
  ("teddies", Thing.teddy),
])

// The thing that a player means by a name. It accepts a plural for a singular, and the other way
// around.
pub fn find_thing(name: Str) -> Thing? {
  claim every thing: Thing {
    if name == thing.name { result == thing }
  }

  if Thing.from_name(name) is some(thing) { return thing }
  Thing.from_name("{name}s")
    else Thing.from_name(name.trim_suffix("s"))
    else Thing.from_name(name.trim_suffix("es"))
    else other_names.get(name.trim_suffix("s"))
    else try other_plurals.get(name)
}
