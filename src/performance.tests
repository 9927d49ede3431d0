import random
import ./helpers { course_of }

// At level 4 a beat is half a second.
fn started(performer: Performer) -> Performance {
  Performance.new(performer, course_of("--=-"), level: 4, applause: 0, now: 10s)
}

test "a tap on the drumbeat is applauded when it lands, and one between beats isn't" {
  (delay, applause) = each((0ms, 10), (90ms, 10), (95ms, 0), (250ms, 0), (410ms, 10))
  var performance = started(:player)
  performance.tap(:head, :short, 11s + delay)
  performance.advance_to(11499ms + delay)
  expect performance.crowd.applause == 0
  performance.advance_to(11500ms + delay)
  expect performance.crowd.applause == applause
}

test "a fall on the beat isn't applauded" {
  var performance = Performance.new(:player, course_of("="), level: 4, applause: 0, now: 0s)
  performance.tap(:head, :short, 0s)
  performance.advance_to(1s)
  expect performance.crowd.applause == 0 and performance.ticks_since_end == 100
}

test "a safe landing isn't applauded if the other dancer falls at the same moment" {
  var performance = Performance.new(:player, course_of("="), level: 4, applause: 0, now: 0s)
  performance.tap(:head, :short, 0s)
  performance.tap(:tail, :short, 0s)
  performance.advance_to(1s)
  expect performance.lion.outcome == :missed_pole(:head) and performance.crowd.applause == 0
}

test "the leap that wins the lettuce is applauded, and brings the level's envelope" {
  var performance = Performance.new(:player, course_of(""), level: 4, applause: 0, now: 0s)
  performance.tap(:head, :long, 0s)
  performance.tap(:tail, :short, 0s)
  performance.advance_to(5s)
  expect performance.lion.outcome == :won and performance.crowd.applause == 10 + 25 + 400
  expect performance.crowd.envelope == 400
}

test "it's the later landing that has to be on the beat for an envelope, and a tie pays once" {
  // The head lands two beats after its tap, and the tail one.
  (head_ms, tail_ms, landings, envelope) = each(
    (0, 500, 35, 400),
    (0, 590, 35, 400),
    (0, 595, 25, 0),
    (90, 250, 25, 400),
    (95, 500, 10, 0),
    (405, 500, 10, 0),
    (405, 950, 10, 400),
    (250, 750, 0, 0),
  )

  var performance = Performance.new(:player, course_of(""), level: 4, applause: 0, now: 0s)
  performance.tap(:head, :long, 1ms * head_ms)
  performance.tap(:tail, :short, 1ms * tail_ms)
  performance.advance_to(5s)
  expect performance.lion.outcome == :won and performance.crowd.applause == landings + envelope
  expect (performance.crowd.envelope else 0) == envelope
}

test "the envelope adds nothing to the streak or the counts" {
  var performance = Performance.new(:player, course_of(""), level: 4, applause: 0, now: 0s)
  performance.tap(:head, :long, 0s)
  performance.tap(:tail, :short, 0s)
  performance.advance_to(1s)
  expect performance.crowd.envelope == 400 and performance.crowd.streak == 2
  expect performance.crowd.tallies == [Tally { on_beat: 1 }, Tally { on_beat: 1 }]
}

test "the frame rate makes no difference" (frames: List<u8>) {
  var smooth = started(:teacher), jerky = started(:teacher), now = 10s
  for frame in frames {
    now += Duration.from_ms(frame)
    smooth.advance_to(now)
  }

  jerky.advance_to(now)
  expect smooth.tick == jerky.tick and smooth.crowd.applause == jerky.crowd.applause
  expect smooth.lion.head.position() == jerky.lion.head.position()
}

test "the teacher lands every leap on the beat" {
  var performance = started(:teacher)
  performance.advance_to(14s)
  expect performance.lion.outcome == :won and performance.crowd.streak == 10
  expect performance.crowd.envelope is none
}

test "a hurried pair counts when only one dancer is within half a beat of landing" {
  // At level 1 these are beats 1, 1.15 and 1.58.
  var performance = Performance.new(:player, course_of("---"), level: 1, applause: 0, now: 0s)
  performance.tap(:head, :short, 625ms)
  performance.tap(:tail, :short, 719ms)
  first = each(Half.all)
  for half in [first, first.other()] { performance.tap(half, :short, 988ms) }

  var landings = List<(Half, Int)>()
  for ms in 988..3000 {
    before = performance.lion
    performance.advance_to(1ms * ms)
    for half in Half.all {
      if before.dancer(half).ticks_to_land == 1
          and performance.lion.dancer(half).ticks_to_land != 1 {
        landings.push((half, performance.tick))
      }
    }
  }

  expect landings == [(Half.head, 200), (Half.tail, 215), (Half.head, 258), (Half.tail, 315)]
  expect performance.lion.outcome is none and performance.crowd.applause == 30
}

test "a tap pairs with the one before it, even if the one after it is nearer" {
  var performance = Performance.new(:player, course_of("---"), level: 1, applause: 0, now: 0s)
  performance.tap(:head, :long, 0s)
  performance.tap(:tail, :short, 0s)
  performance.tap(:tail, :short, 250ms)
  for half in Half.all { performance.tap(half, :short, 375ms) }
  expect performance.says_too_soon(:head)
  performance.advance_to(3s)
  expect (performance.lion.head.slot, performance.lion.tail.slot) == (3, 2)
}

// The rest is a plain model of README.md's rules for taps, counts, places and applause. It shares
// no code with the dance.

// The last leap that a dancer has been given, and the ticks on which it starts and ends.
data Plan { from: Int, to: Int, takes_off: Int = 0, lands: Int = 0 }

type ModelVerdict = counts | too_soon | refused

data ModelTap { half: Half, slots: Int, ms: Int, verdict: ModelVerdict, is_paired: Bool = false }

type Model {
  lettuce: Int,
  plans: [Plan; 2],
  // Every leap so far, in the order that they were given.
  leaps: List<(Half, Plan)> = [],
  taps: List<ModelTap> = [],
  // Each hand is told "too soon" until this tick.
  told_until: [Int; 2] = [0, 0],
}

fn Model.is_bound_for_lettuce(self, half: Half) -> Bool {
  half is :head and @plans[0].to == @lettuce
}

// The leap is timed from `tick`, and can't start before the last one has landed.
fn Model.add_leap(edit self, tap: ModelTap, tick: Int) {
  last = @plans[Int(tap.half)]
  @plans[Int(tap.half)] = Plan {
    from: last.to,
    to: last.to + tap.slots,
    takes_off: max(tick, last.lands),
    lands: tick + 100 * tap.slots,
  }

  @leaps.push((tap.half, @plans[Int(tap.half)]))
}

fn Model.tap(edit self, half: Half, leap: Leap, ms: Int, tick: Int) {
  plan = @plans[Int(half)]
  verdict: ModelVerdict = if plan.takes_off > tick or @is_bound_for_lettuce(half) {
    :refused
  } else if plan.lands - tick > 50 {
    :too_soon
  } else {
    :counts
  }

  var tap = ModelTap { half, slots: if leap is :short { 1 } else { 2 }, ms, verdict }
  if verdict is :counts { @add_leap(tap, tick) } else { @told_until[Int(half)] = tick + 100 }
  if @taps.last() is some(first) and first.half != half and ms - first.ms <= 190 {
    tap.is_paired = not first.is_paired
    for (one, other) in [(first, tap), (tap, first)] {
      if tap.is_paired and one.verdict is :too_soon and other.verdict is :counts {
        @add_leap(one, @plans[Int(one.half)].lands)
        @told_until[Int(one.half)] = 0
      }
    }
  }

  @taps.push(tap)
}

// Every landing so far is safe, except for those at the moment of a tear or a fall.
fn Model.expect_same_landings(self, performance: Performance) {
  end = performance.tick - performance.ticks_since_end
  last_safe = if performance.lion.outcome is none | some(:won) { end } else { end - 1 }
  for half in Half.all {
    landed = @leaps.filter(((who, plan)) => who == half and plan.lands <= last_safe)
    offsets = landed.map(((_, plan)) => plan.lands % 100)
    tally = performance.crowd.tally(half)
    expect tally.late == offsets.count(offset => offset is 19..=49)
    expect tally.early == offsets.count(offset => offset is 50..=81)
    expect tally.early + tally.on_beat + tally.late == landed.size
    if half is :tail {
      expect performance.lion.place == (landed.last()?.1.to else performance.mark())
    }
  }

  @expect_same_applause(performance, last_safe)
}

// The applause is what each safe landing earned, and one envelope if the last won on the beat.
fn Model.expect_same_applause(self, performance: Performance, last_safe: Int) {
  landed = @leaps.filter(((_, plan)) => plan.lands <= last_safe)
  var earned = 0, streak = 0, last = 0
  for (_, plan) in landed.sorted_by(((who, plan)) => (plan.lands, Int(who))) {
    if plan.lands - last > 400 { streak = 0 }
    last = plan.lands
    if plan.lands % 100 is 19..=81 {
      streak = 0
    } else {
      earned += (if plan.to - plan.from == 1 { 10 } else { 25 }) * min(1 + streak / 6, 5)
      streak += 1
    }
  }

  is_paid = performance.lion.outcome == :won and last % 100 is not 19..=81
  envelope = if is_paid { 100 * performance.level } else { 0 }
  expect (performance.crowd.envelope is not none) == is_paid
  expect (performance.crowd.envelope else 0) == envelope
  expect performance.crowd.applause == earned + envelope
}

fn Model.expect_same(self, performance: Performance) {
  @expect_same_landings(performance)
  if performance.lion.outcome is not none { return }
  tick = performance.tick
  for half in Half.all {
    (plan, dancer) = (@plans[Int(half)], performance.lion.dancer(half))
    expect performance.says_too_soon(half)
      == (tick < @told_until[Int(half)] and not @is_bound_for_lettuce(half))
    expect (dancer.slot, dancer.ticks_to_land)
      == if tick < plan.takes_off {
        (plan.from, plan.takes_off - tick)
      } else {
        (plan.to, max(plan.lands - tick, 0))
      }
  }
}

test "the taps that should count each make one leap, and no other tap does" (
  seed: Int,
  level: Level,
  speed: Speed?,
) {
  var rng = random.new(seed)

  // Random taps soon end a dance, so this takes many.
  for _ in 0..40 {
    course = course_of(["", "-", "=-", "------------"][rng.below(4)])

    // With a speed it's a rehearsal, which may begin on the second pole.
    mark = if speed is none or course.last_pole() == 1 { 0 } else { rng.below(2) }
    head = if course.has_pole(mark + 1) { mark + 1 } else { mark + 2 }
    plans = [Plan { from: head, to: head }, Plan { from: mark, to: mark }]
    var model = Model { lettuce: course.lettuce(), plans }, ms = 0, half = Half.all[rng.below(2)]
    rehearsal = speed.map(chosen => Rehearsal { mark, speed: chosen })
    var performance = Performance.new(:player, course, level, 0, 0s, rehearsal)
    for _ in 0..12 {
      if performance.lion.outcome is not none { break }
      leap = Leap.all[rng.below(2)]
      performance.tap(half, leap, 1ms * ms)
      model.tap(half, leap, ms, performance.tick)
      model.expect_same(performance)

      if rng.below(5) > 0 { half = half.other() }
      ms += [0, rng.below(190), 190, 191, rng.below(700)][rng.below(5)]
      performance.advance_to(1ms * ms)
      model.expect_same(performance)
    }

    for _ in 0..10 {
      ms += 250
      performance.advance_to(1ms * ms)
      model.expect_same(performance)
    }
  }
}
