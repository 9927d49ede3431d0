// What claims say about how a performance begins, and what the passing of time does to it.
part of performance

// The tick that the drum has reached at this time.
pub spec fn Performance.tick_at(self, now: Duration) -> Int {
  (now - @start).ms() * @beats_per_minute() * ticks_per_beat / 60_000
}

// The drum goes on after the dance has ended, but this count stops.
pub spec fn Performance.ticks_danced(self) -> Int { @tick - @ticks_since_end }

// The player's dance is on beat 0, with the tail on the mark and the head on the next pole. Nothing
// is left over from an earlier one, but for a run's applause.
pub spec fn Performance.has_just_begun(self) -> Bool {
  @performer is :player
    and @tick == 0
    and @lion.outcome is none
    and is_poised(@lion)
    and @lion.tail.slot == @mark()
    and @lion.place == @mark()
    and @lone_tap is none
    and @crowd.streak == 0
    and @crowd.tallies == [Tally {}, Tally {}]
    and if @rehearsal is not none { @crowd.applause == 0 }
}

// Both are the same performance, and if it had ended, its end still stands.
pub spec fn is_later(before: Performance, after: Performance) -> Bool {
  (after.performer, after.level, after.start) == (before.performer, before.level, before.start)
    and after.rehearsal == before.rehearsal
    and identical(after.lion.course, before.lion.course)
    and 0 <= after.ticks_danced() - before.ticks_danced() <= after.tick - before.tick
    and if before.lion.outcome is not none {
      identical(after.lion, before.lion)
        and after.crowd.applause == before.crowd.applause
        and after.ticks_danced() == before.ticks_danced()
    }
}

// Time has passed until `now`, and nothing else has happened.
pub spec fn has_waited(before: Performance, after: Performance, now: Duration) -> Bool {
  is_later(before, after)
    and after.tick == max(before.tick, before.tick_at(now))
    and after.lone_tap == before.lone_tap
    and after.ignored_ticks == before.ignored_ticks
    and if before.performer is :player { has_danced_on(before, after) }
}

spec fn has_danced_on(before: Performance, after: Performance) -> Bool {
  has_carried_on(before, after, :head)
    and has_carried_on(before, after, :tail)
    and is_fairly_applauded(before, after)
    and is_fairly_counted(before, after)
}

// For as long as the dance lasted, this dancer went on with the leaps that were already tapped for.
spec fn has_carried_on(before: Performance, after: Performance, half: Half) -> Bool {
  ticks = after.ticks_danced() - before.ticks_danced()
  (was, dancer) = (before.lion.dancer(half), after.lion.dancer(half))
  has_flown(was, dancer, ticks)
    and if after.lion.outcome is none {
      dancer.ticks_to_wait() == max(was.ticks_to_wait() - ticks, 0)
    }
}
