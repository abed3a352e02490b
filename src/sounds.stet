// Words as sounds: reading them from the dictionary's notation, and spelling them the way that a
// parent would write them down.

// Each is named by its usual letters.
pub type Consonant =
  | b
  | ch
  | d
  | f
  | g
  | h
  | j
  | k
  | l
  | m
  | n
  | ng
  | p
  | r
  | s
  | sh
  | t
  | th
  | v
  | w
  | y
  | z

// `inside` is a vowel's spelling before a consonant, and `at_end` is its spelling at the end of a
// word. `before_e` is for those that English spells with a silent e, as in "cake".
pub table Vowel | notation: Str = name | is_short: Bool | inside: Str = name | at_end: Str = name
    | before_e: Str? = none {
  a   | _    | true                       // cat
  e   | _    | true  | _    | "eh"        // egg
  i   | _    | true  | _    | "ih"        // fish
  o   | _    | true  | _    | "ah"        // dog
  u   | _    | true  | _    | "uh"        // cup
  uh  | _    | false | "a"  | "a"         // sofa
  ay  | _    | false | _    | _    | "a"  // cake
  ai  | _    | false | "y"  | "ye" | "i"  // kite
  oh  | _    | false | "o"  | "o"  | "o"  // soap
  ee  | _    | false
  oo  | _    | false
  ow  | _    | false
  oy  | _    | false
  aw  | _    | false
  ar  | _    | false
  er  | _    | false
  air | _    | false
  ore | "or" | false | "or" | "ore"
}

// The onset is the consonants before the vowel, and the coda is those after it.
pub data Syllable {
  onset: List<Consonant>,
  vowel: Vowel,
  coda: List<Consonant> = [],
  is_stressed: Bool = false,
}

pub type Word = List<Syllable> where it.size > 0

fn parse_consonants(letters: Str) -> List<Consonant>? {
  var consonants = List<Consonant>(), at = 0
  while at < letters.size {
    single = try letters.slice(at, at + 1)
    pair = letters.slice(at, at + 2) else ""
    consonant = try (Consonant.from_name(pair) else Consonant.from_name(single))
    consonants.push(consonant)
    at += consonant.name.size
  }

  consonants
}

fn parse_syllable(text: Str, is_stressed: Bool) -> Syllable? {
  start = try text.bytes.find_where(letter => "aeiou".has(letter))
  vowel = try Vowel.all
    .filter(vowel => text[start..].starts_with(vowel.notation))
    .max_by(vowel => vowel.notation.size)
  onset = try parse_consonants(text[..start])
  coda = try parse_consonants(text[start + vowel.notation.size..])
  Syllable { onset, vowel, coda, is_stressed }
}

// Reads a word such as "buh-'na-nuh". The stress is on the syllable with an apostrophe, or else on
// the first.
pub fn parse(notation: Str) -> Word? {
  var syllables = List<Syllable>()
  for part in notation.split('-') {
    is_stressed = if notation.has('\'') { part.starts_with("'") } else { syllables.is_empty() }
    syllables.push(try parse_syllable(part.trim_prefix("'"), is_stressed))
  }

  Word.of(syllables)
}

fn letters(consonants: [Consonant]) -> Text { consonants.map(consonant => consonant.name).join("") }

// The spelling that shows that the vowel before it is short, as in "rabbit" and "jacket".
fn Consonant.doubled(self) -> Text {
  match self {
    :k => "ck"
    :ch => "tch"
    :h | :j | :ng | :sh | :th | :v | :w | :y => "{@name}"
    else => @name.repeat(2)
  }
}

// Spells the vowel and the coda of a word's last syllable.
fn spell_ending(last: Syllable, is_alone: Bool) -> Text {
  vowel = last.vowel
  match last.coda {
    [] if vowel is :ee and not is_alone and not last.is_stressed => "ie"
    [] => "{vowel.at_end}"
    [:l] if vowel is :uh => "le"
    [:s] if vowel is :ay | :ai | :oh | :ee | :oo => "{vowel.before_e else vowel.inside}ce"
    [only] if vowel.before_e is some(letter) => "{letter}{only.name}e"
    [:l] if vowel is :aw => "all"
    [only] if vowel.is_short and only is :k | :ch | :s | :f | :l => "{vowel.inside}{only.doubled()}"
    else => "{vowel.inside}{letters(last.coda)}"
  }
}

// Spells a word that's one syllable said twice, so that it looks like one: "gaga", and not "gagga".
fn spell_repeat(word: Word) -> Text? {
  [first, second] = word else return none
  is_same_vowel = first.vowel == second.vowel or (first.vowel is :a and second.vowel is :uh)
  if not is_same_vowel or first.onset != second.onset { return none }
  if not first.coda.is_empty() or not second.coda.is_empty() { return none }
  vowel = if first.vowel is :ai { first.vowel.at_end } else { first.vowel.inside }
  "{letters(first.onset)}{vowel}".repeat(2)
}

pub fn spell(word: Word) -> Text {
  if spell_repeat(word) is some(repeated) { return repeated }

  var text = "", follows_short_vowel = false
  for at, syllable in word {
    text.add(match syllable.onset {
      [only] if follows_short_vowel => only.doubled()
      else => letters(syllable.onset)
    })

    text.add(
      if at == word.size - 1 {
        spell_ending(syllable, is_alone: at == 0)
      } else {
        "{syllable.vowel.inside}{letters(syllable.coda)}"
      }
    )

    follows_short_vowel =
      syllable.is_stressed and syllable.vowel.is_short and syllable.coda.is_empty()
  }

  text.replace("ngk", "nk")
}
