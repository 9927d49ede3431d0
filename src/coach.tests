import ./helpers { course_of }

test "the coach talks the player over a wide gap" {
  var performance = Performance.new(:player, course_of("=-"), level: 1, applause: 0, now: 0s)
  expect hint_for(performance, :head) == :long and hint_for(performance, :tail) == :short
  expect advice(performance).starts_with("Wide gap!")

  performance.tap(:head, :long, 0s)
  expect advice(performance).starts_with("Now the tail")
  expect hint_for(performance, :head) is none

  performance.tap(:tail, :short, 625ms)
  expect hint_for(performance, :head) == :short and hint_for(performance, :tail) == :long
  expect advice(performance).contains("both hands")
}

test "no key is lit for a dancer whose last leap has begun" {
  var performance = Performance.new(:player, course_of(""), level: 1, applause: 0, now: 0s)
  performance.tap(:head, :long, 0s)
  performance.tap(:tail, :short, 0s)
  expect hint_for(performance, each(Half.all)) is none
}

test "there's no help after the first level" {
  performance = Performance.new(:player, course_of("=-"), level: 2, applause: 0, now: 0s)
  expect hint_for(performance, each(Half.all)) is none and advice(performance) == ""
}
