test "a new trip has the words that her speech gives" (speech: Speech, thing: Thing) {
  words = Lexicon(speech)
  expect words.word_for(thing) == speech.word_for(thing)
  expect words.name_for(thing) == speech.name_for(thing)
  expect words.explain(thing) == speech.explain(thing)
  expect words.copy_of(thing) == speech.pronounce(thing.name)
}
