import ./helpers { course_of }

// Makes each tap at its tick, and lets the lion come to rest.
fn after(gaps: Str, taps: [(Int, Half, Leap)]) -> Lion {
  var lion = Lion.new(course_of(gaps))
  for tick in 0..10 * ticks_per_beat {
    for (at, half, leap) in taps {
      if at == tick { lion.tap(half, leap) }
    }

    _ = lion.tick()
  }

  lion
}

test "the cloth is slack at one slot, and strained but whole at two" {
  expect after("--", []).strain() == 0
  stretched = after("--", [(0, :head, :short)])
  expect stretched.strain() == 66 and stretched.outcome is none
}

test "taps up to half a beat apart both count, whichever hand is first" {
  lion = after("--", [(100, :head, :short), (100 + each(-50..=50), :tail, :short)])
  expect (lion.head.slot, lion.tail.slot) == (2, 1) and lion.outcome is none
}

test "a wide gap is crossed if the tail takes off while the head is in the air" {
  lion = after("=", [(0, :head, :long), (each(0, 1, 100, 149), :tail, :short)])
  expect (lion.head.slot, lion.tail.slot) == (3, 1) and lion.outcome is none
}

test "the cloth tears if the tail waits at a wide gap" {
  lion = after("=", [(0, :head, :long), (each(150, 200, 900), :tail, :short)])
  expect lion.outcome == :torn and lion.strain() == 100 and lion.tail.slot == 0
}

test "a leap into a gap is a fall" {
  expect after("=", [(0, :head, :short)]).outcome == :missed_pole(:head)
  expect after("=-", [(0, :head, :long), (0, :tail, :long)]).outcome == :missed_pole(:tail)
}

test "an early tap can't leap from thin air" {
  lion = after("=", [(0, :head, :short), (0, :tail, :short), (90, :head, :short)])
  expect lion.outcome == :missed_pole(:head)
}

test "the tail trips if it runs into the head" {
  expect after("--", [(0, :tail, :short)]).outcome == :tripped
}

test "a long leap can skip a pole" {
  lion = after("---", [(0, :head, :long), (0, :tail, :long)])
  expect (lion.head.slot, lion.tail.slot) == (3, 2) and lion.outcome is none
}

test "a long leap from the last pole wins the lettuce, and a short one falls" {
  expect after("", [(0, :head, :long), (each(0, 100, 140), :tail, :short)]).outcome == :won
  expect after("", [(0, :head, :short)]).outcome == :missed_pole(:head)
}

test "one tap too many doesn't lose the lettuce" {
  lion = after("", [(0, :head, :long), (140, :tail, :short), (each(190, 210), :head, :short)])
  expect lion.outcome == :won
}

test "the tail's place is the last pole that it landed on" {
  expect after("--", [(0, :head, :short)]).place == 0
  expect after("---", [(0, :head, :long), (0, :tail, :long)]).place == 2
  expect after("", [(0, :head, :long), (100, :tail, :short)]).place == 1

  // This tail takes off again as it lands, and trips in the air.
  expect after("--", [(0, :head, :short), (0, :tail, :short), (90, :tail, :short)]).place == 1
}

test "the tail's place doesn't move for a missed pole, or at the moment that the head falls" {
  expect after("=-", [(0, :head, :long), (0, :tail, :long)]).place == 0
  expect after("=", [(0, :head, :short), (0, :tail, :short)]).place == 0
}

test "a lion can begin on a later pole, even astride a wide gap" {
  (mark, head, strain) = each((1, 2, 0), (2, 4, 66), (4, 5, 0))
  lion = Lion.new(course_of("-=-"), mark)
  expect (lion.tail.slot, lion.place, lion.head.slot) == (mark, mark, head)
  expect lion.strain() == strain and lion.outcome is none
}
