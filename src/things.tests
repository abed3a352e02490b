import ./sounds

test "every thing's name has sounds, with one stressed syllable" {
  word = sounds.parse(each(Thing.all).sounds) else panic("bad notation")
  expect word.count(syllable => syllable.is_stressed) == 1
}

test "every thing has just one color" {
  colors: List<Feature> = [:red, :orange, :yellow, :green, :blue, :pink, :brown, :gray, :white]
  thing = each(Thing.all)
  expect colors.count(color => thing.has(color)) == 1
}

test "only what's outside the shop isn't for sale" {
  thing = each(Thing.all)
  expect (thing.price is :not_for_sale) == (thing.place is :outside)
}
