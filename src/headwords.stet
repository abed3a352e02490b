// Reads notes and lookups. A headword is the word, or the two-word name, that a note is filed
// under.
part of commands

// These are trimmed from a headword, in a note and in a lookup alike. They're a command's
// `punctuation`, and the single and curly quotes that a player may also put around her words.
const marks_around_word: List<Char> = "?!.,\"'“”‘’".char_list()

// These are skipped to find a closing quote, as in `'gaga':`, so no quote is among them.
const marks_after_quote = ascii_set("?!.,:")

// The words come out as a terminal shows them, so that one which a reply has named can be typed
// back.
fn bare_words(parts: [Str]) -> List<Text> {
  parts
    .map(part => unicode.trim_where(part, mark => marks_around_word.has(mark)))
    .filter(word => not word.is_empty())
    .map(word => printf.replace_control_chars(word.lower_ascii()))
}

// A colon may set a note's word off from its text. A lookup has no text, so it keeps its colons.
fn headword(parts: [Str]) -> Text {
  bare_words(parts.map(part => part.trim_suffix(":"))).join(" ")
}

fn with_straight_quotes(part: Str) -> Text {
  part.replace("“", "\"").replace("”", "\"").replace("‘", "'").replace("’", "'")
}

// Inside a word, as in "it's", that mark is an apostrophe.
fn ends_single_quote(part: Str) -> Bool { part.trim_chars(marks_after_quote).ends_with("'") }

fn is_quoted_pair(first: Str, second: Str) -> Bool {
  if first.strip_prefix("'") is some(rest) {
    return not ends_single_quote(rest) and ends_single_quote(second)
  }

  first.starts_with("\"") and first.count("\"") == 1 and second.has('"')
}

// A note begins with a two-word name if that's in quotes, or she's asking with it.
fn headword_size(parts: [Str], request: Str?) -> Size {
  [first, second, ..] = parts else return 1
  is_quoted = is_quoted_pair(with_straight_quotes(first), with_straight_quotes(second))
  is_hers = request is some(hers) and is_made_up(hers) and hers == headword(parts[..2])
  if is_quoted or is_hers { 2 } else { 1 }
}

// Reads "note WORD TEXT", and keeps the text as it was typed. It skips a "the" before the word, but
// not an "a", which can be her word for a giraffe.
fn read_note(line: Str, request: Str?) -> Command {
  typed = line.words().list()
  has_the = typed.get(1) is some(next) and next.equals_no_case_ascii("the")
  parts = typed[if has_the { 2 } else { 1 }..]
  size = headword_size(parts, request)
  if parts.size <= size { fail Mistake.incomplete_note }
  :note(headword(parts[..size]), parts[size..].join(" "))
}

fn without_article(words: [Text]) -> Text {
  if words is [first, _, ..] and articles.has(first) {
    words[1..].join(" ")
  } else {
    words.join(" ")
  }
}

// Reads the words after "glossary", which have already lost their `punctuation`.
fn read_lookup(words: [Text]) -> Command {
  bare = bare_words(words.map(word => word[..]))
  if bare.is_empty() { return :glossary }
  :look_up(Lookup { word: without_article(bare), old_spelling: without_article(words) })
}
