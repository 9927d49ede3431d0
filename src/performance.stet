// One lion on one course, in time with the drum and in front of the crowd. This is where real time
// becomes ticks, so the dance doesn't depend on how often the screen is drawn. Taps are paired
// here too, since a pair is measured in real time.
//
// The parts have the spec functions that the claims are written in, about time, taps, applause and
// counts. They never run, and they restate the rules so that they share no mistake with this file.
part specs/time, specs/taps, specs/applause, specs/counts

import ./course { Course, Level }
import ./crowd { Crowd, Tally, Timing, is_on_beat, timing_at, timing_of }
import ./dancer { Leap, has_flown, is_unhurried, ticks_per_beat }
import ./lion { Half, Lion, Verdict }
import ./rehearsal { Rehearsal, Speed }
import ./teacher { is_poised }

pub type Performer = player | teacher

// Two taps in a row from different hands are a pair if they're this close, at any tempo.
const pair_window = 190ms

const envelope_per_level = 100

pub data Tap { half: Half, leap: Leap, at: Duration, verdict: Verdict }

pub type Performance {
  pub readonly performer: Performer,
  pub readonly level: Level,
  // This is none in a run, and in the demonstration.
  pub readonly rehearsal: Rehearsal?,
  pub readonly lion: Lion,
  pub readonly crowd: Crowd,
  // How long the program had been running at the first drumbeat.
  pub readonly start: Duration,
  pub readonly tick: Size = 0,
  pub readonly ticks_since_end: Size = 0,
  // The last tap, unless it's in a pair.
  pub readonly lone_tap: Tap? = none,
  // The tick of the head's last ignored tap, and of the tail's.
  pub readonly ignored_ticks: [Size?; 2] = [none, none],
}
  claim if @lion.outcome is none { @ticks_since_end == 0 }
  claim @lion.course.can_begin_at(mark_of(@rehearsal))
  // A tap that was too soon can still be made to count.
  claim if @performer is :player and @lone_tap is some(tap) and tap.verdict is :too_soon {
    @lion.dancer(tap.half).early_tap is none and not @lion.is_bound_for_lettuce(tap.half)
  }

  // The player has an envelope just if the dance was won on the beat. It goes by the level alone.
  claim @crowd.envelope == if @is_won_on_beat() { some(100 * @level) } else { none }

  // Once the dance is over, its outcome, its applause, its envelope and its counts are final.
  claim every method {
    if old @lion.outcome is not none {
      identical(@lion, old @lion)
        and @crowd.applause == old @crowd.applause
        and @crowd.envelope == old @crowd.envelope
        and @crowd.tallies == old @crowd.tallies
    }
  }

pub fn Performance.new(
  performer: Performer,
  take course: Course,
  level: Level,
  applause: Size,
  now: Duration,
  rehearsal: Rehearsal? = none,
) -> Performance {
  proved require course.can_begin_at(mark_of(rehearsal))

  lion = Lion.new(course, mark_of(rehearsal))
  Performance { performer, level, rehearsal, lion, crowd: Crowd.new(applause), start: now }
}

// Outside a rehearsal, the tail always begins on the first pole.
fn mark_of(rehearsal: Rehearsal?) -> Size { rehearsal?.mark else 0 }

pub fn Performance.mark(self) -> Size { mark_of(@rehearsal) }

pub fn Performance.speed(self) -> Speed { @rehearsal?.speed else Speed.full }

// Every tempo is a multiple of four, so no speed rounds it.
pub fn Performance.beats_per_minute(self) -> Int {
  claim if @rehearsal is none { result == 88 + 8 * @level }

  (88 + 8 * @level) * @speed().percent / 100
}

pub fn Performance.advance_to(edit self, now: Duration) {
  claim has_waited(old self, self, now)

  due = (now - @start).ms() * @beats_per_minute() * ticks_per_beat / 1m.ms()
  while @tick < due {
    invariant if @performer is :player { has_danced_on(old self, self) }

    @step()
  }
}

fn Performance.step(edit self) {
  claim @tick == old @tick + 1 and is_later(old self, self)
  claim if @performer is :player { has_danced_on(old self, self) }

  if @performer is :teacher { teacher.lead(edit @lion) }
  if @lion.outcome is not none { @ticks_since_end += 1 }
  @tick += 1
  @crowd.watch(@tick, @lion.tick())

  // The envelope is applause, and only a landing on the beat earns that.
  has_just_won = @lion.outcome == :won and @ticks_since_end == 0
  if has_just_won and @performer is :player and timing_at(@tick) is :on_beat {
    @crowd.give_envelope(envelope_per_level * @level)
  }
}

pub fn Performance.tap(edit self, half: Half, leap: Leap, now: Duration) {
  claim if @performer is :player { has_tapped(old self, self, half, leap, now) }

  @advance_to(now)
  if @lion.outcome is not none { return }
  tap = Tap { half, leap, at: now, verdict: @lion.verdict(half) }
  kept = if pair_up(edit @lone_tap, tap) is some(first) { brought_along(first, tap) } else { none }
  move_dancers(edit @lion, tap, kept)
  note_ignored(edit @ignored_ticks, @tick, tap, kept)
}

// Returns the tap that this one makes a pair with. If there's none, this one waits for a partner.
fn pair_up(edit lone_tap: Tap?, tap: Tap) -> Tap? {
  first = try replace(edit lone_tap, tap)
  if first.half == tap.half or tap.at - first.at > pair_window { return none }
  lone_tap = none
  first
}

// Returns the tap of this pair that was too soon, if its partner counts.
fn brought_along(first: Tap, second: Tap) -> Tap? {
  match (first.verdict, second.verdict) {
    (:too_soon, :counts) => first
    (:counts, :too_soon) => second
    else => none
  }
}

// `kept` is a tap that was too soon and now counts. It may be this tap, or its partner.
fn move_dancers(edit lion: Lion, tap: Tap, kept: Tap?) {
  lion.tap(tap.half, tap.leap)
  if kept is some(Tap { half, leap, .. }) { lion.tap(half, leap, timed_from: :landing) }
}

// A tap that doesn't count is called too soon, until its partner makes it count.
fn note_ignored(edit ignored_ticks: [Size?; 2], tick: Size, tap: Tap, kept: Tap?) {
  if tap.verdict is not :counts { ignored_ticks[Int(tap.half)] = tick }
  if kept is some(Tap { half, .. }) { ignored_ticks[Int(half)] = none }
}

// Says whether this hand should be told that a tap was ignored.
pub fn Performance.says_too_soon(self, half: Half) -> Bool {
  ignored = @ignored_ticks[Int(half)] else return false
  @tick - ignored < ticks_per_beat and not @lion.is_bound_for_lettuce(half)
}
