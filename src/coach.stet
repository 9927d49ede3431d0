// The help that a player gets on the first level of a run, and in every rehearsal.
import ./dancer { Leap }
import ./lion { Half, Lion }
import ./performance { Performance }
import ./teacher { leap_from }

// Returns the leap whose key is lit for this dancer, if any.
pub fn hint_for(performance: Performance, half: Half) -> Leap? {
  // A lit key counts, however soon or late it's pressed.
  claim if result is not none {
    every now: Duration { performance.is_ready(half, now) }
  }

  if is_due(performance.lion, half) { next_leap(performance, half) } else { none }
}

// A dancer who has been left behind goes alone. Otherwise they go together, since one who leapt
// while the other couldn't would trip or tear.
fn is_due(lion: Lion, half: Half) -> Bool {
  if not lion.dancer(half).is_ready() { return false }
  tail_next = lion.tail.slot + leap_from(lion.course, lion.tail.slot).slots
  if lion.head.slot > tail_next { return half is :tail }
  if lion.head.slot < tail_next { return half is :head }

  other = lion.dancer(half.other())
  other.is_ready() or other.early_tap is not none
}

// Returns the leap that would take this dancer on to the next pole, or none if there's no help.
fn next_leap(performance: Performance, half: Half) -> Leap? {
  lion = performance.lion
  is_coached = performance.level == 1 or performance.rehearsal is not none
  if not is_coached or lion.outcome is not none { return none }

  slot = lion.dancer(half).slot
  goal = if half is :head { lion.course.lettuce() } else { lion.course.last_pole() }
  if slot < goal { leap_from(lion.course, slot) } else { none }
}

const tail_call = "Bring the tail up."
const urgent_tail_call = "Now the tail, before the cloth tears!"

pub fn advice(performance: Performance) -> Str {
  // The tail is called for only if its tap would count, and the taps so far leave it behind.
  claim if result == tail_call or result == urgent_tail_call {
    is_tail_left_behind(performance.lion)
      and every now: Duration { performance.is_ready(:tail, now) }
  }

  lion = performance.lion
  head_leap = next_leap(performance, :head)
  tail_leap = next_leap(performance, :tail) else return ""
  if lion.head.slot - lion.tail.slot > 2 { return urgent_tail_call }
  if tail_leap is :long {
    return "The tail has a wide gap to cross. When both keys light, tap them at once."
  }

  if lion.head.slot - lion.tail.slot == 2 { return tail_call }
  if head_leap == :long {
    return "Wide gap! Leap long, and bring the tail within a beat."
  }

  "Tap the lit keys on the drumbeat, together or the head first."
}

// With no more taps, the head will stop beyond the tail's next pole.
spec fn is_tail_left_behind(lion: Lion) -> Bool {
  tail = lion.tail.destination()
  lion.head.destination() > tail + if lion.course.has_pole(tail + 1) { 1 } else { 2 }
}
