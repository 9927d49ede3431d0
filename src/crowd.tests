expect timing_at(each(0, 18, 82, 100, 118)) == :on_beat
expect timing_at(each(19, 49)) == :late
expect timing_at(each(50, 81)) == :early

// Returns a crowd that has seen one short leap land on each of these beats.
fn after_beats(count: Size) -> Crowd {
  var crowd = Crowd.new(0)
  for beat in 1..=count { crowd.watch(beat * ticks_per_beat, [:short, none]) }
  crowd
}

test "both dancers are applauded when they land together" {
  var crowd = Crowd.new(0)
  crowd.watch(200, [:long, :short])
  expect crowd.applause == 35 and crowd.streak == 2
}

test "a streak multiplies the applause, up to five times" {
  expect after_beats(6).applause == 60 and after_beats(7).applause == 80
  expect after_beats(41).applause - after_beats(40).applause == 50
}

test "a landing off the beat ends the streak, and takes no applause away" {
  var crowd = after_beats(7)
  crowd.watch(850, [none, :short])
  expect crowd.applause == 80 and crowd.multiplier() == 1
}

test "the streak ends after four beats with no landing" {
  var crowd = after_beats(7)
  crowd.watch(1100, [none, none])
  expect crowd.streak == 7
  crowd.watch(1101, [none, none])
  expect crowd.streak == 0 and crowd.applause == 80
}

test "each landing is counted for its own dancer, by how it was timed" {
  var crowd = after_beats(3)
  crowd.watch(419, [:long, :short])
  crowd.watch(500, [none, none])
  crowd.watch(581, [none, :short])
  crowd.watch(681, [none, :long])
  expect crowd.tally(:head) == Tally { early: 0, on_beat: 3, late: 1 }
  expect crowd.tally(:tail) == Tally { early: 2, on_beat: 0, late: 1 }
}
