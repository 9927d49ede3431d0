// One lion on one course, in time with the drum and in front of the crowd. This is where real time
// becomes ticks, so the dance doesn't depend on how often the screen is drawn.
import ./course { Course, Level }
import ./crowd { Crowd }
import ./dancer { Leap, ticks_per_beat }
import ./lion { Half, Lion }
import ./teacher

pub type Performer = player | teacher

pub type Performance {
  pub readonly performer: Performer,
  pub readonly level: Level,
  pub readonly lion: Lion,
  pub readonly crowd: Crowd,
  // How long the program had been running at the first drumbeat.
  start: Duration,
  pub readonly tick: Size = 0,
  pub readonly ticks_since_end: Size = 0,
}

pub fn Performance.new(
  performer: Performer,
  take course: Course,
  level: Level,
  applause: Size,
  now: Duration,
) -> Performance {
  Performance { performer, level, lion: Lion.new(course), crowd: Crowd.new(applause), start: now }
}

pub fn Performance.beats_per_minute(self) -> Int { 88 + 8 * @level }

pub fn Performance.advance_to(edit self, now: Duration) {
  due = (now - @start).ms() * @beats_per_minute() * ticks_per_beat / 1m.ms()
  while @tick < due { @step() }
}

fn Performance.step(edit self) {
  // Once the dance is over, its outcome and its applause are final.
  claim if old @lion.outcome is not none {
    identical(@lion, old @lion) and @crowd.applause == old @crowd.applause
  }

  if @performer is :teacher { teacher.lead(edit @lion) }
  if @lion.outcome is not none { @ticks_since_end += 1 }
  @tick += 1
  @crowd.watch(@tick, @lion.tick())
}

pub fn Performance.tap(edit self, half: Half, leap: Leap, now: Duration) {
  @advance_to(now)
  @lion.tap(half, leap)
}
