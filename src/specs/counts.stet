// What claims say about each hand's counts of early, on the beat and late landings.
part of performance

// Each safe landing has been added to one count, that of its dancer and its timing, and nothing
// else has been.
spec fn is_fairly_counted(before: Performance, after: Performance) -> Bool {
  safe_ticks = safe_ticks_between(before, after)
  every half: Half {
    every timing: Timing {
      after.crowd.tally(half).count(timing)
        == before.crowd.tally(half).count(timing) + before.landings(half, timing, safe_ticks)
    }
  }
}

// How many of this dancer's landings to come have this timing, within so many ticks.
spec fn Performance.landings(self, half: Half, timing: Timing, ticks: Int) -> Int {
  dancer = @lion.dancer(half)
  @landings_at(dancer.ticks_to_land, timing, ticks)
    + if dancer.early_tap is none { 0 } else { @landings_at(dancer.ticks_to_stop(), timing, ticks) }
}

spec fn Performance.landings_at(self, ahead: Int, timing: Timing, ticks: Int) -> Int {
  if 0 < ahead <= ticks and timing_of(@tick + ahead) == timing { 1 } else { 0 }
}
