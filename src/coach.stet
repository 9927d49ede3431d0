// The help that a player gets on the first level.
import ./dancer { Leap }
import ./lion { Half }
import ./performance { Performance }
import ./teacher { leap_from }

// Returns the leap that would take this dancer on to the next pole, or none if there's no help.
pub fn hint_for(performance: Performance, half: Half) -> Leap? {
  // A lit key counts, however soon or late it's pressed.
  claim if result is not none {
    every now: Duration { performance.is_ready(half, now) }
  }

  lion = performance.lion
  if performance.level > 1 or lion.outcome is not none { return none }

  // Once the head is a pole ahead of the tail's next one, going on alone would tear the cloth.
  tail_next = lion.tail.slot + leap_from(lion.course, lion.tail.slot).slots
  if half is :head and lion.head.slot > tail_next { return none }

  slot = lion.dancer(half).slot
  goal = if half is :head { lion.course.lettuce() } else { lion.course.last_pole() }
  if slot < goal { leap_from(lion.course, slot) } else { none }
}

pub fn advice(performance: Performance) -> Str {
  lion = performance.lion
  head_leap = hint_for(performance, :head)
  tail_leap = hint_for(performance, :tail) else return ""
  if lion.head.slot - lion.tail.slot > 2 { return "Now the tail, before the head lands!" }
  if tail_leap is :long {
    return "The tail has a wide gap to cross. Leap with both hands at once."
  }

  if lion.head.slot - lion.tail.slot == 2 { return "Bring the tail up." }
  if head_leap == :long {
    return "Wide gap! Leap long, and bring the tail while the head is in the air."
  }

  "Tap the lit keys on the drumbeat, together or the head first."
}
