// The regular ways in which small children change the sounds of words.
import ./sounds { Consonant, Syllable, Word }

// A child's habits apply in this order, each to what the one before has left. `description`
// follows "she".
pub table Habit | description: Str {
  shortening    | "skips the quiet syllables"
  diminutive    | "cuts a word short and adds -ie"
  simplifying   | "says just one consonant of a cluster"
  swapping      | "swaps two consonants around"
  harmony       | "lets a later k, g, p, b or m take over the start"
  doubling      | "says a long word's loudest syllable twice"
  no_endings    | "drops the ends of syllables"
  no_beginning  | "drops the start of a word"
  stopping      | "turns hissing sounds into t, d, p or b"
  lisping       | "turns s, z and sh into th"
  fronting      | "turns k and g into t and d"
  backing       | "turns t and d into k and g before a vowel"
  voicing       | "turns p, t and k into b, d and g before a vowel"
  gliding       | "turns r and l into w or a vowel"
}

fn stress_at(word: Word) -> Int { word.find_where(syllable => syllable.is_stressed) else 0 }

// Keeps the stressed syllable and the last one: "elephant" becomes "ephant".
fn shorten(word: Word) -> Word {
  at = stress_at(word)
  if at == word.size - 1 { [word[at]] } else { [word[at], word[word.size - 1]] }
}

// The consonants between the stressed vowel and the next one, or the end of the word.
fn after_stress(word: Word) -> List<Consonant> {
  at = stress_at(word)
  if at == word.size - 1 { word[at].coda } else { word[at].coda + word[at + 1].onset }
}

fn add_ie(word: Word) -> Word {
  between = after_stress(word)
  split = max(between.size - 1, 0)
  [
    Syllable { ..word[stress_at(word)], coda: between[..split] },
    Syllable { onset: between[split..], vowel: :ee },
  ]
}

// Keeps the firmest consonant, which is a stop if there is one.
fn simplify(cluster: [Consonant]) -> List<Consonant> {
  kept = cluster.first_where(sound => sound is :p | :b | :t | :d | :k | :g | :j | :f)
    else cluster.first_where(sound => sound is not :s)
    else return cluster
  [kept]
}

// Swaps the consonants on either side of the stressed vowel: "cup" becomes "puck".
fn swap_around_stress(edit word: Word) {
  at = stress_at(word)
  before = copy word[at].onset
  if before.is_empty() { return }
  if at < word.size - 1 {
    if word[at + 1].onset.is_empty() { return }
    word[at].onset = replace(edit word[at + 1].onset, before)
  } else if before.size == 1 and word[at].coda.size == 1 {
    // No English syllable ends with one of these, or begins with ng.
    if before[0] is :h | :r | :w | :y or word[at].coda[0] is :ng { return }
    word[at].onset = replace(edit word[at].coda, before)
  }
}

// "Duck" becomes "kuck", and "cup" becomes "pup". A sound that's made with the lips is left alone.
fn harmonize(edit word: Word) {
  leader = after_stress(word).first_where(sound => sound is :k | :g | :p | :b | :m) else return
  edit onset = word[stress_at(word)].onset
  if onset.any(sound => sound is :p | :b | :m | :f | :v) { return }
  onset = [leader]
}

fn double(word: Word) -> Word {
  if word.size == 1 { return word }
  stressed = word[stress_at(word)]
  half = Syllable {
    onset: if stressed.onset.is_empty() { simplify(after_stress(word)) } else { stressed.onset },
    vowel: if stressed.vowel is :o | :aw | :ar { :a } else { stressed.vowel },
  }

  [Syllable { ..half, is_stressed: true }, half]
}

fn drop_r(edit syllable: Syllable) {
  syllable.vowel = match syllable.vowel {
    :er => if syllable.is_stressed { :u } else { :uh }
    :ar => :o
    :ore => :aw
    :air => :e
    else => syllable.vowel
  }
}

table stopped(sound: Consonant) -> Consonant {
  :s or :sh or :ch or :th => :t
  :z or :j                => :d
  :f                      => :p
  :v                      => :b
  else                    => sound
}

// An s or a z beside another consonant is lost, since nobody could say the "tp" of "tpoon".
fn stop_all(cluster: [Consonant]) -> List<Consonant> {
  cluster.filter(sound => cluster.size == 1 or sound is not :s | :z).map(stopped)
}

fn lisped(sound: Consonant) -> Consonant {
  if sound is :s | :z | :sh { :th } else { sound }
}

table fronted(sound: Consonant) -> Consonant {
  :k   => :t
  :g   => :d
  :ng  => :n
  else => sound
}

table backed(sound: Consonant) -> Consonant {
  :t   => :k
  :d   => :g
  else => sound
}

table voiced(sound: Consonant) -> Consonant {
  :p   => :b
  :t   => :d
  :k   => :g
  else => sound
}

fn glide(edit syllable: Syllable) {
  drop_r(edit syllable)
  syllable.onset = syllable.onset.map(sound => if sound is :r | :l { Consonant.w } else { sound })
  if syllable.coda.has(:l) {
    syllable.coda.retain(sound => sound is not :l)
    if syllable.vowel is :uh { syllable.vowel = :oh }
  }
}

pub fn Habit.apply(self, edit word: Word) {
  match self {
    :shortening => word = shorten(word)
    :diminutive => word = add_ie(word)
    :simplifying => for edit syllable in word {
      syllable.onset = simplify(syllable.onset)
      syllable.coda = simplify(syllable.coda)
    }
    :swapping => swap_around_stress(edit word)
    :harmony => harmonize(edit word)
    :doubling => word = double(word)
    :no_endings => for edit syllable in word {
      syllable.coda.clear()
      drop_r(edit syllable)
    }
    :no_beginning => word[0].onset.clear()
    :stopping => for edit syllable in word {
      syllable.onset = stop_all(syllable.onset)
      syllable.coda = stop_all(syllable.coda)
    }
    :lisping => for edit syllable in word {
      syllable.onset = syllable.onset.map(lisped)
      syllable.coda = syllable.coda.map(lisped)
    }
    :fronting => for edit syllable in word {
      syllable.onset = syllable.onset.map(fronted)
      syllable.coda = syllable.coda.map(fronted)
    }
    :backing => for edit syllable in word { syllable.onset = syllable.onset.map(backed) }
    :voicing => for edit syllable in word {
      if not syllable.onset.has(:s) { syllable.onset = syllable.onset.map(voiced) }
    }
    :gliding => for edit syllable in word { glide(edit syllable) }
  }
}
