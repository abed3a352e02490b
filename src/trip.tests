// She wants the orange, which she calls "baw", and then the dog from the parking lot.
fn sample_trip() -> Trip {
  Trip(Speech { habits: [:no_endings], stretches: [:ball] }, [
    Stop { place: :outside, things: [:dog, :moon], chatter: [:moon], want: none },
    Stop { place: :produce, things: [:apple, :orange, :carrot], chatter: [], want: :orange },
    Stop { place: :toys, things: [:guitar], chatter: [], want: :dog },
  ])
}

fn trip_after(moves: [Move]) -> Trip {
  var trip = sample_trip()
  for move in moves { _ = trip.play(move) }
  trip
}

test "she starts asking at the first stop with a want" {
  expect sample_trip().request() is none
  trip = trip_after([:go_on])
  expect trip.request() == "baw" and trip.fuss() == 3
}

test "each way of finding out has its reply and its cost" {
  (move, reply, cost) = each(
    (Move.point(:moon), Reply.named(:moon), 1),
    (Move.point(:orange), Reply.named(:orange), 1),
    (Move.ask(:round), Reply.answered(:round, true), 2),
    (Move.ask(:red), Reply.answered(:red, false), 2),
    (Move.offer(:apple), Reply.pushed_away(:apple), 3),
    (Move.say("zebra"), Reply.copied(:zebra), 3),
  )
  var trip = trip_after([:go_on])
  expect trip.play(move) == reply
  expect trip.fuss() == 3 + cost and trip.phase == :asking
}

test "a move that makes no sense is refused, and costs nothing" {
  (move, refusal) = each(
    (Move.point(:guitar), Refusal.not_seen(:guitar)),
    (Move.offer(:guitar), Refusal.not_seen(:guitar)),
    (Move.say("xyzzy"), Refusal.unknown_word),
    (Move.say_yes, Refusal.still_asking),
    (Move.go_on, Refusal.still_asking),
  )
  var trip = trip_after([:go_on])
  _ = trip.play(move) catch e {
    expect e == refusal and trip == trip_after([:go_on])
    return
  }

  expect false
}

test "she grows impatient, until her word is said back to her" {
  var trip = trip_after([:go_on]), fusses = List<Int>()
  look = Move.point(:dog)
  for move in [look, look, look, look, look, :say("baw"), look] {
    _ = trip.play(move)
    fusses.push(trip.fuss())
  }

  expect fusses == [4, 5, 7, 9, 12, 10, 11]
  expect trip.play(:say("baw")) fails :already_said
}

test "the word that she has stretched is half of the answer, once" {
  var trip = trip_after([:go_on, :offer(:apple)])
  expect trip.play(:say("ball")) == :half_understood
  expect trip.fuss() == 4 and trip.phase == :asking
  expect trip.play(:say("ball")) fails :already_said
}

test "being understood calms her, a no takes none of that back, and a yes adds to it" {
  var trip = trip_after([:go_on, :offer(:apple), :offer(:moon), :offer(:dog)])
  expect trip.fuss() == 13
  expect trip.play(each(Move.offer(:orange), Move.say("orange"))) == :understood(:orange)
  expect trip.fuss() == 9
  expect trip.play(:go_on) fails :needs_answer

  (answer, fuss, dollars) = each((Move.say_no, 9, 6), (Move.say_yes, 6, 5))
  _ = trip.play(answer)
  expect trip.fuss() == fuss and trip.dollars == dollars
}

test "she can't have what isn't for sale, but the trip still ends well" {
  var trip = trip_after([:go_on, :say("orange"), :say_no, :go_on, :say("dog")])
  expect trip.play(:say_yes) fails :cannot_have(:dog)
  expect trip.play(:say_no) == :denied(:dog)
  _ = trip.play(:go_on)
  expect trip.phase == :checked_out and trip.understood == [:orange, :dog]
}

test "giving up moves on, and upsets her" {
  trip = trip_after([:go_on, :give_up])
  expect trip.request() == "dah" and trip.fuss() == 9 and trip.understood == []
}

test "too many wrong guesses end in a tantrum, but the right one saves it at the last moment" {
  wrong = Move.offer(:apple)
  var trip = trip_after([:go_on, wrong, wrong, wrong, wrong])
  expect trip.fuss() == 17
  (move, phase) = each((wrong, Phase.tantrum), (Move.offer(:orange), Phase.understood))
  _ = trip.play(move)
  expect trip.phase == phase
}
