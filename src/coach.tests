import random
import ./course { lay_out }
import ./helpers { course_of }

test "the coach talks the player over a wide gap" {
  var performance = Performance.new(:player, course_of("=-"), level: 1, applause: 0, now: 0s)
  expect hint_for(performance, :head) == :long and hint_for(performance, :tail) == :short
  expect advice(performance).starts_with("Wide gap!")

  performance.tap(:head, :long, 0s)
  expect advice(performance).starts_with("Now the tail")
  expect hint_for(performance, :head) is none

  performance.tap(:tail, :short, 625ms)
  expect hint_for(performance, :head) is none and hint_for(performance, :tail) is none
  expect advice(performance).contains("When both keys light, tap them at once")

  performance.advance_to(940ms)
  expect hint_for(performance, :head) == :short and hint_for(performance, :tail) == :long
}

test "once one hand has tapped, just the other's key is lit" {
  var performance = Performance.new(:player, course_of("---"), level: 1, applause: 0, now: 0s)
  for half in Half.all { performance.tap(half, :short, 0s) }

  // One of these taps is kept for the landing, and the other comes after it.
  first = each(Half.all)
  performance.tap(first, :short, each(600ms, 650ms))
  expect hint_for(performance, first) is none and hint_for(performance, first.other()) == :short
}

test "no key is lit for a dancer whose last leap has begun" {
  var performance = Performance.new(:player, course_of(""), level: 1, applause: 0, now: 0s)
  performance.tap(:head, :long, 0s)
  performance.tap(:tail, :short, 0s)
  expect hint_for(performance, each(Half.all)) is none
}

test "there's no help after the first level" {
  performance = Performance.new(:player, course_of("=-"), level: 2, applause: 0, now: 0s)
  expect hint_for(performance, each(Half.all)) is none and advice(performance) == ""
}

test "the lit keys win, whenever they're pressed and whichever hand is first" (seed: Int) {
  var rng = random.new(seed), now = 0s
  var performance = Performance.new(:player, lay_out(edit rng, 1), level: 1, applause: 0, now: now)

  // Anything from a player who hardly looks up to one who lets every leap end.
  longest_wait_ms = each(30, 700, 1500)
  while performance.lion.outcome is none and now < 2m {
    first = Half.all[rng.below(2)]
    lit = [first, first.other()].map(half => (half, hint_for(performance, half)))
    for (half, hint) in lit {
      now += 1ms * rng.below(60)
      if hint is some(leap) { performance.tap(half, leap, now) }
    }

    now += 1ms * rng.below(longest_wait_ms)
    performance.advance_to(now)
  }

  expect performance.lion.outcome == :won
}

test "the coach doesn't say that the tail has until the head lands" {
  var performance = Performance.new(:player, course_of("=-"), level: 1, applause: 0, now: 0s)
  expect advice(performance) == "Wide gap! Leap long, and bring the tail within a beat."
  performance.tap(:head, :long, 0s)
  expect advice(performance) == "Now the tail, before the cloth tears!"

  performance.tap(:tail, :short, 1s)
  expect performance.lion.head.is_airborne() and performance.lion.outcome == :torn
}
