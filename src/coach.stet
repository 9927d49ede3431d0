// The help that a player gets on the first level of a run, and in every rehearsal.
import ./course { pole_after }
import ./dancer { Leap }
import ./lion { Half, Lion }
import ./performance { Performance }

// Returns the leap whose key is lit for this dancer, if any.
pub fn hint_for(performance: Performance, half: Half) -> Leap? {
  // A lit key counts, however soon or late it's pressed.
  claim if result is not none {
    every now: Duration { performance.is_ready(half, now) }
  }

  if is_due(performance.lion, half) { next_leap(performance, half) } else { none }
}

// A dancer who has been left behind goes alone. Otherwise they go together, since one who leapt
// while the other couldn't would trip or tear.
//
// A lit key may be pressed this instant, so this goes by `slot`, which has only the leaps that have
// begun. A tap that's waiting hasn't closed any distance yet, and the other dancer mustn't leap as
// if it had.
fn is_due(lion: Lion, half: Half) -> Bool {
  if not lion.dancer(half).is_ready() { return false }
  tail_next = lion.course.next_pole(lion.tail.slot)
  if lion.head.slot > tail_next { return half is :tail }
  if lion.head.slot < tail_next { return half is :head }

  other = lion.dancer(half.other())
  other.is_ready() or other.early_tap is not none
}

fn is_coached(performance: Performance) -> Bool {
  performance.lion.outcome is none and (performance.level == 1 or performance.rehearsal is not none)
}

// Returns the leap that would take this dancer on to the next pole, or none if there's no help.
fn next_leap(performance: Performance, half: Half) -> Leap? {
  lion = performance.lion
  if not is_coached(performance) { return none }

  slot = lion.dancer(half).slot
  goal = if half is :head { lion.course.lettuce() } else { lion.course.last_pole() }
  if slot < goal { lion.course.leap_from(slot) } else { none }
}

// The dancers can stand this many slots apart. The cloth tears at two and a half, so a head that's
// bound any further ahead tears it unless the tail follows.
const longest_stand = 2

table Advice     | words: Str {
  nothing        | ""
  keep_time      | "Tap the lit keys on the drumbeat, together or the head first."
  wait_for_tail  | "Wait for the tail's key to light, then tap it."
  bring_tail     | "Bring the tail up."
  hurry_tail     | "Now the tail, before the cloth tears!"
  head_alone     | "Wide gap! Leap long with the head."
  head_then_tail | "Wide gap! Leap long, and bring the tail within a beat."
  head_with_tail | "Wide gap! Leap long when both keys light, and tap them at once."
  both_when_lit  | "The tail has a wide gap to cross. When both keys light, tap them at once."
  let_both_land  | "The tail has a wide gap to cross. Let both land, then tap both keys at once."
}

// Returns the coach's line, which is empty if there's nothing to say.
pub fn advice(performance: Performance) -> Str {
  // The tail is called for only if its tap would count, and the taps so far leave it behind.
  claim if result == Advice.bring_tail.words or result == Advice.hurry_tail.words {
    is_tail_left_behind(performance.lion)
      and every now: Duration { performance.is_ready(:tail, now) }
  }

  choose_advice(performance).words
}

// Advice is about the next tap, which may be some way off. So unlike `is_due`, this goes by where
// the dancers are bound for, and never asks again for a tap that's waiting.
fn choose_advice(performance: Performance) -> Advice {
  lion = performance.lion
  course = lion.course
  (head, tail) = (lion.head.bound_for(), lion.tail.bound_for())
  if not is_coached(performance) or tail >= course.last_pole() { return :nothing }

  is_tail_lit = hint_for(performance, :tail) is not none
  if head > course.next_pole(tail) {
    if not is_tail_lit { return :wait_for_tail }
    will_tear = head - tail > longest_stand
    return if will_tear and not tears_in_hurry(lion) { :hurry_tail } else { :bring_tail }
  }

  if course.leap_from(tail) is :long {
    if head == tail { return :head_alone }
    return if lights_too_soon(lion) { :let_both_land } else { :both_when_lit }
  }

  if course.leap_from(head) is :long {
    // A tail that's bound for an empty slot is a short leap from a pole too. But it's about to
    // fall, so it can't be promised a beat.
    has_beat_to_follow = is_tail_lit and course.has_pole(tail)
    return if has_beat_to_follow { :head_then_tail } else { :head_with_tail }
  }

  :keep_time
}

// A head that was tapped early hurries to make up the time, and no tail can keep up with it. This
// says whether the cloth would tear meanwhile, in which case the tail doesn't have until the tear.
fn tears_in_hurry(take lion: Lion) -> Bool {
  while lion.outcome is none and (lion.head.lag > 0 or (lion.head.early_tap?.lag else 0) > 0) {
    _ = lion.tick()
  }

  lion.outcome == :torn
}

// Says whether a head that's tapped as both keys light would tear the cloth before the tail lands.
fn lights_too_soon(take lion: Lion) -> Bool {
  while lion.outcome is none and not (lion.head.is_ready() and lion.tail.is_ready()) {
    _ = lion.tick()
  }

  lion.tap(:head, lion.course.leap_from(lion.head.slot))
  while lion.outcome is none and lion.tail.is_airborne() { _ = lion.tick() }
  lion.outcome == :torn
}

// With no more taps, the head will stop beyond the tail's next pole.
spec fn is_tail_left_behind(lion: Lion) -> Bool {
  lion.head.destination() > pole_after(lion.course, lion.tail.destination())
}
