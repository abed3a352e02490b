import random
import ./child
import ./speech { Speech }

// She wants the orange, which she calls "baw", and then the dog from the parking lot.
fn sample_trip() -> Trip {
  Trip(Lexicon(Speech { habits: [:no_endings], stretches: [:ball] }), [
    Stop { place: :outside, things: [:dog, :moon], chatter: [:moon], want: none },
    Stop { place: :produce, things: [:apple, :orange, :carrot], chatter: [], want: :orange },
    Stop { place: :toys, things: [:guitar], chatter: [], want: :dog },
  ])
}

fn trip_after(moves: [Move]) -> Trip {
  var trip = sample_trip()
  for move in moves { _ = trip.play(move) }
  trip
}

test "she starts asking at the first stop with a want" {
  expect sample_trip().request() is none
  trip = trip_after([:go_on])
  expect trip.request() == "baw" and trip.fuss() == 3
}

test "each way of finding out has its reply and its cost" {
  (move, reply, cost) = each(
    (Move.point(:moon), Reply.named(:moon), 1),
    (Move.point(:orange), Reply.named(:orange), 1),
    (Move.ask(:round), Reply.answered(:round, true), 2),
    (Move.ask(:red), Reply.answered(:red, false), 2),
    (Move.offer(:apple), Reply.pushed_away(:apple), 3),
    (Move.say("zebra"), Reply.copied(:zebra), 3),
  )
  var trip = trip_after([:go_on])
  expect trip.play(move) == reply
  expect trip.fuss() == 3 + cost and trip.phase == :asking
}

test "a move that makes no sense is refused, and costs nothing" {
  (move, refusal) = each(
    (Move.point(:guitar), Refusal.not_seen(:guitar)),
    (Move.offer(:guitar), Refusal.not_seen(:guitar)),
    (Move.say("xyzzy"), Refusal.unknown_word),
    (Move.say_yes, Refusal.still_asking),
    (Move.go_on, Refusal.still_asking),
  )
  var trip = trip_after([:go_on])
  _ = trip.play(move) catch e {
    expect e == refusal and trip == trip_after([:go_on])
    return
  }

  expect false
}

test "she grows impatient, until her word is said back to her" {
  var trip = trip_after([:go_on]), fusses = List<Int>()
  look = Move.point(:dog)
  for move in [look, look, look, look, look, :say("baw"), look] {
    _ = trip.play(move)
    fusses.push(trip.fuss())
  }

  expect fusses == [4, 5, 7, 9, 12, 10, 11]
  expect trip.play(:say("baw")) fails :already_said
}

test "the word that she has stretched is half of the answer, once" {
  var trip = trip_after([:go_on, :offer(:apple)])
  expect trip.play(:say("ball")) == :half_understood
  expect trip.fuss() == 4 and trip.phase == :asking
  expect trip.play(:say("ball")) fails :already_said
}

test "a name that she has made up, or a part of it, is half of the answer" {
  var trip = Trip(Lexicon(Speech { habits: [:no_endings], nicknamed: [:milk] }), [
    Stop { place: :outside, things: [], chatter: [], want: none },
    Stop { place: :fridges, things: [:milk, :juice], chatter: [], want: :milk },
  ])
  _ = trip.play(:go_on)
  expect trip.request() == "moo joo"
  expect trip.play(:say(each("moo juice", "juice"))) == :half_understood
}

test "repeating a stretched word that she says properly starts her waiting afresh" {
  var trip = Trip(Lexicon(Speech { stretches: [:ball] }), sample_trip().stops)
  _ = trip.play(:go_on)
  for _ in 0..5 { _ = trip.play(:point(:dog)) }
  expect trip.play(:say("ball")) == :heard_and_half_understood(:orange)

  fuss = trip.fuss()
  _ = trip.play(:point(:dog))
  expect trip.fuss() == fuss + 1
}

test "her own word is the right guess if it's also a name for the thing" {
  var trip = Trip(Lexicon(Speech { habits: [:simplifying] }), [
    Stop { place: :outside, things: [], chatter: [], want: none },
    Stop { place: :clothes, things: [:boots], chatter: [], want: :boots },
  ])
  _ = trip.play(:go_on)
  expect trip.request() == "boot"
  expect trip.play(:say("boot")) == :understood(:boots)
}

test "being understood calms her, a no takes none of that back, and a yes adds to it" {
  var trip = trip_after([:go_on, :offer(:apple), :offer(:moon), :offer(:dog)])
  expect trip.fuss() == 13
  expect trip.play(each(Move.offer(:orange), Move.say("orange"))) == :understood(:orange)
  expect trip.fuss() == 9
  expect trip.play(:go_on) fails :needs_answer

  (answer, fuss, dollars) = each((Move.say_no, 9, 6), (Move.say_yes, 6, 5))
  _ = trip.play(answer)
  expect trip.fuss() == fuss and trip.dollars == dollars
}

test "she can't have what isn't for sale, but the trip still ends well" {
  var trip = trip_after([:go_on, :say("orange"), :say_no, :go_on, :say("dog")])
  expect trip.play(:say_yes) fails :cannot_have(:dog)
  expect trip.play(:say_no) == :denied(:dog)
  _ = trip.play(:go_on)
  expect trip.phase == :checked_out and trip.understood == [:orange, :dog]
}

test "giving up moves on, and upsets her" {
  trip = trip_after([:go_on, :give_up])
  expect trip.request() == "dah" and trip.fuss() == 11 and trip.understood == []
}

test "too many wrong guesses end in a tantrum, but the right one saves it at the last moment" {
  wrong = Move.offer(:apple)
  var trip = trip_after([:go_on, wrong, wrong, wrong, wrong, wrong])
  expect trip.fuss() == 22
  (move, phase) = each((wrong, Phase.tantrum), (Move.offer(:orange), Phase.understood))
  _ = trip.play(move)
  expect trip.phase == phase
}

// Simulated players, which check that listening to her is what wins the game.
type Player =
  | listener    // knows how she talks, and asks a question only if her word fits several things
  | questioner  // ignores her word, and asks the best question each time
  | pointer     // points at one thing after another until she uses the same word
  | guesser     // offers one thing after another

fn best_question(suspects: [Thing]) -> Feature? {
  try Feature.all
    .filter(feature => 0 < suspects.count(thing => thing.has(feature)) < suspects.size)
    .min_by(feature => (2 * suspects.count(thing => thing.has(feature)) - suspects.size).abs())
}

fn work_it_out(edit trip: Trip, player: Player, edit rng: random.Rng) {
  word = trip.request() else return
  var suspects = Thing.all.filter(thing => trip.has_seen(thing) and not trip.understood.has(thing))
  if player is :listener {
    suspects.retain(thing => trip.lexicon().term(thing).name == word)
  }

  rng.shuffle(edit suspects)

  while trip.phase is :asking {
    if trip.wait.turns == 3 and not trip.wait.was_heard {
      _ = trip.play(:say(word))
    } else if player is :listener | :questioner
        and suspects.size > 2
        and best_question(suspects) is some(feature) {
      :answered(_, answer) = trip.play(:ask(feature)) else panic("she answers questions")
      suspects.retain(thing => thing.has(feature) == answer)
    } else {
      thing = suspects.remove(0)
      if player is :pointer { _ = trip.play(:point(thing)) }
      is_worth_offering = player is not :pointer or trip.lexicon().term(thing).name == word
      if is_worth_offering and trip.phase is :asking { _ = trip.play(:offer(thing)) }
    }
  }
}

fn gets_through(player: Player, seed: u32, index: child.TripIndex) -> Bool {
  var rng = random.new(seed)
  girl = child.generate(edit rng)
  var trip = Trip(Lexicon(girl.stages[index]), route.plan(edit rng, girl, index, []))
  while not trip.is_over() {
    if trip.phase is :understood {
      _ = trip.play(:say_yes) catch _ { trip.play(:say_no) }
    } else if trip.phase is :asking {
      work_it_out(edit trip, player, edit rng)
    } else {
      _ = trip.play(:go_on)
    }
  }

  trip.phase is :checked_out
}

test "a player who knows how she talks gets through" (seed: u32, index: child.TripIndex) {
  expect gets_through(:listener, seed, index)
}

fn wins_in_80(player: Player) -> Int {
  var wins = 0
  for seed in 0..80 {
    if gets_through(player, u32(seed), seed % child.trip_count) { wins += 1 }
  }

  wins
}

test "ignoring her words is a gamble, and trying everything rarely works" {
  expect 30 <= wins_in_80(:questioner) <= 60
  expect wins_in_80(each(:pointer, :guesser)) <= 12
}

test "a stretched word that she says properly gives its beats, and rules out its own thing" {
  var trip = Trip(Lexicon(Speech { stretches: [:ball] }), sample_trip().stops)
  for move in [Move.go_on, :say("ball")] { _ = trip.play(move) }
  expect trip.wait.hints == [:thumped(1), :is_not(:ball)]
}
