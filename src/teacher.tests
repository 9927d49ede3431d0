import random
import ./course { Level, lay_out }
import ./dancer { Leap, ticks_per_beat }
import ./helpers { course_of }

expect cross(course_of(each("", "-", "=", "===", "-=-==--"))).outcome == :won

expect cross(course_of("-=-==--"), mark: each(0, 1, 2, 4, 5, 7, 9, 10)).outcome == :won

test "a player who taps up to a fifth of a beat off can cross without stopping" (
  seed: Int,
  level: Level,
) {
  var rng = random.new(seed)
  course = lay_out(edit rng, level)

  // Each hand aims to tap on the beat that its dancer lands on, so about half the taps are early.
  var taps = Map<(Int, Half), Leap>(), slot = 0
  while slot < course.lettuce() {
    leap = course.leap_from(slot)
    if slot > 0 {
      taps[(slot * ticks_per_beat + rng.between(-20, 20), :head)] = leap
    }

    if slot < course.last_pole() {
      taps[((slot + 1) * ticks_per_beat + rng.between(-20, 20), :tail)] = leap
    }

    slot += leap.slots
  }

  var lion = Lion.new(course)
  for tick in 0..(slot + 1) * ticks_per_beat {
    for half in Half.all {
      if taps.get((tick, half)) is some(leap) { lion.tap(half, leap) }
    }

    _ = lion.tick()
  }

  expect lion.outcome == :won
}
