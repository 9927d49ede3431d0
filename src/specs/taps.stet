// What claims say about a tap: when it counts, what it pairs with, and what it does to the dancers.
part of performance

// Time has passed until `now`, and then this tap was made. It adds one leap to its own dancer if it
// counts, and one to the other if it brings its partner along, and never moves them otherwise. If
// it's ignored, its hand is told so.
pub spec fn has_tapped(
  before: Performance,
  after: Performance,
  half: Half,
  leap: Leap,
  now: Duration,
) -> Bool {
  is_dancing = after.lion.outcome is none
  verdict = before.verdict_at(half, now)
  partner = before.partner_for(half, now)
  tap = Tap { half, leap, at: now, verdict }
  counts = is_dancing and verdict is :counts
  is_later(before, after)
    and after.tick == max(before.tick, before.tick_at(now))
    and is_fairly_applauded(before, after)
    and is_fairly_counted(before, after)
    and if is_dancing {
      after.lone_tap == if partner is none { some(tap) } else { none }
    }
    and if counts {
      after.lion.dancer(half).destination() == before.lion.dancer(half).destination() + leap.slots
        and after.lion.dancer(half).ticks_to_stop() == leap.ticks()
        and if not before.lion.dancer(half).is_airborne() { is_unhurried(after.lion.dancer(half)) }
    } else if is_dancing and verdict is :too_soon and partner?.verdict == :counts {
      has_added_leap(before, after, half, leap)
    } else {
      has_carried_on(before, after, half)
        and if is_dancing {
          after.says_too_soon(half) != after.lion.is_bound_for_lettuce(half)
        }
    }
    and if counts and partner is some(first) and first.verdict is :too_soon {
      has_added_leap(before, after, half.other(), first.leap)
    } else {
      has_carried_on(before, after, half.other())
    }
}

// By `now`, this dancer will have stopped or be within half a beat of it, and has somewhere to go.
// It doesn't depend on the other dancer.
pub spec fn Performance.is_ready(self, half: Half, now: Duration) -> Bool {
  dancer = @lion.dancer(half)
  dancer.ticks_to_stop() - max(@tick_at(now) - @tick, 0) <= ticks_per_beat / 2
    and not (half is :head and dancer.destination() == @lion.course.lettuce())
}

// By `now`, this dancer will have no tap waiting, and has somewhere to go.
pub spec fn Performance.is_free(self, half: Half, now: Duration) -> Bool {
  dancer = @lion.dancer(half)
  dancer.ticks_to_wait() <= max(@tick_at(now) - @tick, 0)
    and not (half is :head and dancer.destination() == @lion.course.lettuce())
}

spec fn Performance.verdict_at(self, half: Half, now: Duration) -> Verdict {
  if @is_ready(half, now) { :counts } else if @is_free(half, now) { :too_soon } else { :refused }
}

// The last tap, if this hand's tap at `now` would make a pair with it.
pub spec fn Performance.partner_for(self, half: Half, now: Duration) -> Tap? {
  if @lone_tap is some(tap) and tap.half != half and now - tap.at <= 190ms { tap } else { none }
}

// This dancer has one more leap, which takes its full time once the others have landed. Its tap
// isn't called too soon.
spec fn has_added_leap(before: Performance, after: Performance, half: Half, leap: Leap) -> Bool {
  (was, dancer) = (before.lion.dancer(half), after.lion.dancer(half))
  dancer.destination() == was.destination() + leap.slots
    and dancer.ticks_to_stop()
      == max(was.ticks_to_stop() - (after.tick - before.tick), 0) + leap.ticks()
    and not after.says_too_soon(half)
}
