// What claims say about which landings earn applause, and which win earns the envelope.
part of performance

// The applause has risen if a dancer has landed safely on the beat, and otherwise it's the same.
spec fn is_fairly_applauded(before: Performance, after: Performance) -> Bool {
  safe_ticks = safe_ticks_between(before, after)
  if before.lands_on_beat(:head, safe_ticks) or before.lands_on_beat(:tail, safe_ticks) {
    after.crowd.applause > before.crowd.applause
  } else {
    after.crowd.applause == before.crowd.applause
  }
}

// The ticks in which a landing would have been safe. That of a tear or a fall isn't one.
spec fn safe_ticks_between(before: Performance, after: Performance) -> Int {
  after.ticks_danced() - before.ticks_danced() - if after.lion.has_lost() { 1 } else { 0 }
}

// With no more taps a dancer has at most two landings to come: this leap's, and a kept tap's. This
// says whether one of them is on a beat within so many ticks.
spec fn Performance.lands_on_beat(self, half: Half, ticks: Int) -> Bool {
  dancer = @lion.dancer(half)
  (0 < dancer.ticks_to_land <= ticks and is_on_beat(@tick + dancer.ticks_to_land))
    or (0 < dancer.ticks_to_stop() <= ticks and is_on_beat(@tick + dancer.ticks_to_stop()))
}

spec fn Performance.is_won_on_beat(self) -> Bool {
  @performer is :player and @lion.outcome == :won and is_on_beat(@ticks_danced())
}
