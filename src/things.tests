import ./sounds

test "every thing's name has sounds, with one stressed syllable" {
  word = sounds.parse(each(Thing.all).sounds) else panic("bad notation")
  expect word.count(syllable => syllable.is_stressed) == 1
}

test "every thing has just one color" {
  colors: List<Feature> = [:red, :orange, :yellow, :green, :blue, :pink, :brown, :gray, :white]
  thing = each(Thing.all)
  expect colors.count(color => thing.has(color)) == 1
}

test "only what's outside the shop isn't for sale" {
  thing = each(Thing.all)
  expect (thing.price is :not_for_sale) == (thing.place is :outside)
}

// A name's plurals, by the rules of English and not by what the game accepts. A name that's plural
// already has none.
pub fn plurals_of(name: Str) -> List<Text> {
  if name.strip_suffix("us") is some(stem) {
    return ["{name}es", if stem.size > 1 { "{stem}i" } else { "{name}ses" }]
  }

  if name.ends_with("s") { return [] }
  if name.ends_with("sh") or name.ends_with("ch") or name.ends_with("x") { return ["{name}es"] }
  if name.ends_with("o") { return ["{name}s", "{name}es"] }
  if name.strip_suffix("f") is some(stem) { return ["{name}s", "{stem}ves"] }
  if name.strip_suffix("y") is some(stem) and not "aeiou".has(stem[stem.size - 1]) {
    return ["{stem}ies"]
  }

  ["{name}s"]
}

// Its own name, and the others that the game has for it, but no plurals of those.
pub fn names_of(thing: Thing) -> List<Text> {
  names = ["{thing.name}"] + other_names.keys().filter(name => other_names[name] == thing)
  names.filter(name => not names.any(other => plurals_of(other).has(name)))
}

test "every plural of every name for a thing is known as that thing" {
  unknown = Thing.all.flat_map(thing => {
    names_of(thing).flat_map(name => plurals_of(name)).filter(plural => find_thing(plural) != thing)
  })

  expect unknown == []
}
