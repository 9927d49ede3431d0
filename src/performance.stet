// One lion on one course, in time with the drum and in front of the crowd. This is where real time
// becomes ticks, so the dance doesn't depend on how often the screen is drawn. Taps are paired
// here too, since a pair is measured in real time.
import ./course { Course, Level }
import ./crowd { Crowd, Tally, Timing, is_on_beat, timing_at, timing_of }
import ./dancer { Leap, has_flown, is_unhurried, ticks_per_beat }
import ./lion { Half, Lion, Verdict }
import ./rehearsal { Rehearsal, Speed }
import ./teacher { is_poised }

pub type Performer = player | teacher

// Two taps in a row from different hands are a pair if they're this close, at any tempo.
const pair_window = 190ms

const envelope_per_level = 100

pub data Tap { half: Half, leap: Leap, at: Duration, verdict: Verdict }

pub type Performance {
  pub readonly performer: Performer,
  pub readonly level: Level,
  // This is none in a run, and in the demonstration.
  pub readonly rehearsal: Rehearsal?,
  pub readonly lion: Lion,
  pub readonly crowd: Crowd,
  // How long the program had been running at the first drumbeat.
  pub readonly start: Duration,
  pub readonly tick: Size = 0,
  pub readonly ticks_since_end: Size = 0,
  // The last tap, unless it's in a pair.
  pub readonly lone_tap: Tap? = none,
  // The tick of the head's last ignored tap, and of the tail's.
  pub readonly ignored_ticks: [Size?; 2] = [none, none],
}
  claim if @lion.outcome is none { @ticks_since_end == 0 }
  claim @lion.course.can_begin_at(mark_of(@rehearsal))
  // A tap that was too soon can still be made to count.
  claim if @performer is :player and @lone_tap is some(tap) and tap.verdict is :too_soon {
    @lion.dancer(tap.half).early_tap is none and not @lion.is_bound_for_lettuce(tap.half)
  }

  // The player has an envelope just if the dance was won on the beat. It goes by the level alone.
  claim @crowd.envelope == if @is_won_on_beat() { some(100 * @level) } else { none }

  // Once the dance is over, its outcome, its applause, its envelope and its counts are final.
  claim every method {
    if old @lion.outcome is not none {
      identical(@lion, old @lion)
        and @crowd.applause == old @crowd.applause
        and @crowd.envelope == old @crowd.envelope
        and @crowd.tallies == old @crowd.tallies
    }
  }

pub fn Performance.new(
  performer: Performer,
  take course: Course,
  level: Level,
  applause: Size,
  now: Duration,
  rehearsal: Rehearsal? = none,
) -> Performance {
  proved require course.can_begin_at(mark_of(rehearsal))

  lion = Lion.new(course, mark_of(rehearsal))
  Performance { performer, level, rehearsal, lion, crowd: Crowd.new(applause), start: now }
}

// Outside a rehearsal, the tail always begins on the first pole.
fn mark_of(rehearsal: Rehearsal?) -> Size { rehearsal?.mark else 0 }

pub fn Performance.mark(self) -> Size { mark_of(@rehearsal) }

pub fn Performance.speed(self) -> Speed { @rehearsal?.speed else Speed.full }

// Every tempo is a multiple of four, so no speed rounds it.
pub fn Performance.beats_per_minute(self) -> Int {
  claim if @rehearsal is none { result == 88 + 8 * @level }

  (88 + 8 * @level) * @speed().percent / 100
}

pub fn Performance.advance_to(edit self, now: Duration) {
  claim has_waited(old self, self, now)

  due = (now - @start).ms() * @beats_per_minute() * ticks_per_beat / 1m.ms()
  while @tick < due {
    invariant if @performer is :player { has_danced_on(old self, self) }

    @step()
  }
}

fn Performance.step(edit self) {
  claim @tick == old @tick + 1 and is_later(old self, self)
  claim if @performer is :player { has_danced_on(old self, self) }

  if @performer is :teacher { teacher.lead(edit @lion) }
  if @lion.outcome is not none { @ticks_since_end += 1 }
  @tick += 1
  @crowd.watch(@tick, @lion.tick())

  // The envelope is applause, and only a landing on the beat earns that.
  has_just_won = @lion.outcome == :won and @ticks_since_end == 0
  if has_just_won and @performer is :player and timing_at(@tick) is :on_beat {
    @crowd.give_envelope(envelope_per_level * @level)
  }
}

pub fn Performance.tap(edit self, half: Half, leap: Leap, now: Duration) {
  claim if @performer is :player { has_tapped(old self, self, half, leap, now) }

  @advance_to(now)
  if @lion.outcome is not none { return }
  tap = Tap { half, leap, at: now, verdict: @lion.verdict(half) }
  @lion.tap(half, leap)
  if tap.verdict is not :counts { @ignored_ticks[Int(half)] = @tick }
  if @lone_tap is some(first) and first.half != half and now - first.at <= pair_window {
    @lone_tap = none
    if brought_along(first, tap) is some(kept) {
      @lion.tap(kept.half, kept.leap, timed_from: :landing)
      @ignored_ticks[Int(kept.half)] = none
    }
  } else {
    @lone_tap = tap
  }
}

// Returns the tap of this pair that was too soon, if its partner counts.
fn brought_along(first: Tap, second: Tap) -> Tap? {
  match (first.verdict, second.verdict) {
    (:too_soon, :counts) => first
    (:counts, :too_soon) => second
    else => none
  }
}

// Says whether this hand should be told that a tap was ignored.
pub fn Performance.says_too_soon(self, half: Half) -> Bool {
  ignored = @ignored_ticks[Int(half)] else return false
  @tick - ignored < ticks_per_beat and not @lion.is_bound_for_lettuce(half)
}

// The tick that the drum has reached at this time.
pub spec fn Performance.tick_at(self, now: Duration) -> Int {
  (now - @start).ms() * @beats_per_minute() * ticks_per_beat / 60_000
}

// The player's dance is on beat 0, with the tail on the mark and the head on the next pole. Nothing
// is left over from an earlier one, but for a run's applause.
pub spec fn Performance.has_just_begun(self) -> Bool {
  @performer is :player
    and @tick == 0
    and @lion.outcome is none
    and is_poised(@lion)
    and @lion.tail.slot == @mark()
    and @lion.place == @mark()
    and @lone_tap is none
    and @crowd.streak == 0
    and @crowd.tallies == [Tally {}, Tally {}]
    and if @rehearsal is not none { @crowd.applause == 0 }
}

// The drum goes on after the dance has ended, but this count stops.
pub spec fn Performance.ticks_danced(self) -> Int { @tick - @ticks_since_end }

spec fn Performance.is_won_on_beat(self) -> Bool {
  @performer is :player and @lion.outcome == :won and is_on_beat(@ticks_danced())
}

// Time has passed until `now`, and nothing else has happened.
pub spec fn has_waited(before: Performance, after: Performance, now: Duration) -> Bool {
  is_later(before, after)
    and after.tick == max(before.tick, before.tick_at(now))
    and after.lone_tap == before.lone_tap
    and after.ignored_ticks == before.ignored_ticks
    and if before.performer is :player { has_danced_on(before, after) }
}

// Time has passed until `now`, and then this tap was made. It adds one leap to its own dancer if it
// counts, and one to the other if it brings its partner along, and never moves them otherwise. If
// it's ignored, its hand is told so.
pub spec fn has_tapped(
  before: Performance,
  after: Performance,
  half: Half,
  leap: Leap,
  now: Duration,
) -> Bool {
  is_dancing = after.lion.outcome is none
  verdict = before.verdict_at(half, now)
  partner = before.partner_for(half, now)
  tap = Tap { half, leap, at: now, verdict }
  counts = is_dancing and verdict is :counts
  is_later(before, after)
    and after.tick == max(before.tick, before.tick_at(now))
    and is_fairly_applauded(before, after)
    and is_fairly_counted(before, after)
    and if is_dancing {
      after.lone_tap == if partner is none { some(tap) } else { none }
    }
    and if counts {
      after.lion.dancer(half).destination() == before.lion.dancer(half).destination() + leap.slots
        and after.lion.dancer(half).ticks_to_stop() == leap.ticks()
        and if not before.lion.dancer(half).is_airborne() { is_unhurried(after.lion.dancer(half)) }
    } else if is_dancing and verdict is :too_soon and partner?.verdict == :counts {
      has_added_leap(before, after, half, leap)
    } else {
      has_carried_on(before, after, half)
        and if is_dancing {
          after.says_too_soon(half) != after.lion.is_bound_for_lettuce(half)
        }
    }
    and if counts and partner is some(first) and first.verdict is :too_soon {
      has_added_leap(before, after, half.other(), first.leap)
    } else {
      has_carried_on(before, after, half.other())
    }
}

// By `now`, this dancer will have stopped or be within half a beat of it, and has somewhere to go.
// It doesn't depend on the other dancer.
pub spec fn Performance.is_ready(self, half: Half, now: Duration) -> Bool {
  dancer = @lion.dancer(half)
  dancer.ticks_to_stop() - max(@tick_at(now) - @tick, 0) <= ticks_per_beat / 2
    and not (half is :head and dancer.destination() == @lion.course.lettuce())
}

// By `now`, this dancer will have no tap waiting, and has somewhere to go.
pub spec fn Performance.is_free(self, half: Half, now: Duration) -> Bool {
  dancer = @lion.dancer(half)
  dancer.ticks_to_wait() <= max(@tick_at(now) - @tick, 0)
    and not (half is :head and dancer.destination() == @lion.course.lettuce())
}

spec fn Performance.verdict_at(self, half: Half, now: Duration) -> Verdict {
  if @is_ready(half, now) { :counts } else if @is_free(half, now) { :too_soon } else { :refused }
}

// The last tap, if this hand's tap at `now` would make a pair with it.
pub spec fn Performance.partner_for(self, half: Half, now: Duration) -> Tap? {
  if @lone_tap is some(tap) and tap.half != half and now - tap.at <= 190ms { tap } else { none }
}

// Both are the same performance, and if it had ended, its end still stands.
pub spec fn is_later(before: Performance, after: Performance) -> Bool {
  (after.performer, after.level, after.start) == (before.performer, before.level, before.start)
    and after.rehearsal == before.rehearsal
    and identical(after.lion.course, before.lion.course)
    and 0 <= after.ticks_danced() - before.ticks_danced() <= after.tick - before.tick
    and if before.lion.outcome is not none {
      identical(after.lion, before.lion)
        and after.crowd.applause == before.crowd.applause
        and after.ticks_danced() == before.ticks_danced()
    }
}

// For as long as the dance lasted, this dancer went on with the leaps that were already tapped for.
spec fn has_carried_on(before: Performance, after: Performance, half: Half) -> Bool {
  ticks = after.ticks_danced() - before.ticks_danced()
  (was, dancer) = (before.lion.dancer(half), after.lion.dancer(half))
  has_flown(was, dancer, ticks)
    and if after.lion.outcome is none {
      dancer.ticks_to_wait() == max(was.ticks_to_wait() - ticks, 0)
    }
}

// This dancer has one more leap, which takes its full time once the others have landed. Its tap
// isn't called too soon.
spec fn has_added_leap(before: Performance, after: Performance, half: Half, leap: Leap) -> Bool {
  (was, dancer) = (before.lion.dancer(half), after.lion.dancer(half))
  dancer.destination() == was.destination() + leap.slots
    and dancer.ticks_to_stop()
      == max(was.ticks_to_stop() - (after.tick - before.tick), 0) + leap.ticks()
    and not after.says_too_soon(half)
}

spec fn has_danced_on(before: Performance, after: Performance) -> Bool {
  has_carried_on(before, after, :head)
    and has_carried_on(before, after, :tail)
    and is_fairly_applauded(before, after)
    and is_fairly_counted(before, after)
}

// The ticks in which a landing would have been safe. That of a tear or a fall isn't one.
spec fn safe_ticks_between(before: Performance, after: Performance) -> Int {
  after.ticks_danced() - before.ticks_danced() - if after.lion.has_lost() { 1 } else { 0 }
}

// The applause has risen if a dancer has landed safely on the beat, and otherwise it's the same.
spec fn is_fairly_applauded(before: Performance, after: Performance) -> Bool {
  safe_ticks = safe_ticks_between(before, after)
  if before.lands_on_beat(:head, safe_ticks) or before.lands_on_beat(:tail, safe_ticks) {
    after.crowd.applause > before.crowd.applause
  } else {
    after.crowd.applause == before.crowd.applause
  }
}

// With no more taps a dancer has at most two landings to come: this leap's, and a kept tap's. This
// says whether one of them is on a beat within so many ticks.
spec fn Performance.lands_on_beat(self, half: Half, ticks: Int) -> Bool {
  dancer = @lion.dancer(half)
  (0 < dancer.ticks_to_land <= ticks and is_on_beat(@tick + dancer.ticks_to_land))
    or (0 < dancer.ticks_to_stop() <= ticks and is_on_beat(@tick + dancer.ticks_to_stop()))
}

// Each safe landing has been added to one count, that of its dancer and its timing, and nothing
// else has been.
spec fn is_fairly_counted(before: Performance, after: Performance) -> Bool {
  safe_ticks = safe_ticks_between(before, after)
  every half: Half {
    every timing: Timing {
      after.crowd.tally(half).count(timing)
        == before.crowd.tally(half).count(timing) + before.landings(half, timing, safe_ticks)
    }
  }
}

// How many of this dancer's landings to come have this timing, within so many ticks.
spec fn Performance.landings(self, half: Half, timing: Timing, ticks: Int) -> Int {
  dancer = @lion.dancer(half)
  @landings_at(dancer.ticks_to_land, timing, ticks)
    + if dancer.early_tap is none { 0 } else { @landings_at(dancer.ticks_to_stop(), timing, ticks) }
}

spec fn Performance.landings_at(self, ahead: Int, timing: Timing, ticks: Int) -> Int {
  if 0 < ahead <= ticks and timing_of(@tick + ahead) == timing { 1 } else { 0 }
}
