import random
import ./course { Level, lay_out }
import ./dancer { Dancer }
import ./helpers { course_of }
import ./readme { advised_ticks, readme_allows }
import ./rehearsal { Rehearsal, Speed }

test "the coach talks the player over a wide gap" {
  var performance = Performance.new(:player, course_of("=-"), level: 1, applause: 0, now: 0s)
  expect hint_for(performance, :head) == :long and hint_for(performance, :tail) == :short
  expect advice(performance).starts_with("Wide gap!")

  performance.tap(:head, :long, 0s)
  expect advice(performance).starts_with("Now the tail")
  expect hint_for(performance, :head) is none

  performance.tap(:tail, :short, 625ms)
  expect hint_for(performance, :head) is none and hint_for(performance, :tail) is none
  expect advice(performance).contains("When both keys light, tap them at once")

  performance.advance_to(940ms)
  expect hint_for(performance, :head) == :short and hint_for(performance, :tail) == :long
}

test "once one hand has tapped, just the other's key is lit" {
  var performance = Performance.new(:player, course_of("---"), level: 1, applause: 0, now: 0s)
  for half in Half.all { performance.tap(half, :short, 0s) }

  // One of these taps is kept for the landing, and the other comes after it.
  first = each(Half.all)
  performance.tap(first, :short, each(600ms, 650ms))
  expect hint_for(performance, first) is none and hint_for(performance, first.other()) == :short
}

test "no key is lit for a dancer whose last leap has begun" {
  var performance = Performance.new(:player, course_of(""), level: 1, applause: 0, now: 0s)
  performance.tap(:head, :long, 0s)
  performance.tap(:tail, :short, 0s)
  expect hint_for(performance, each(Half.all)) is none
}

test "there's no help after the first level of a run" {
  performance = Performance.new(:player, course_of("=-"), level: 2, applause: 0, now: 0s)
  expect hint_for(performance, each(Half.all)) is none and advice(performance) == ""
}

// Presses the lit keys until the dance ends, with either hand first and up to 60 ms between them.
fn follow_lit_keys(edit performance: Performance, edit rng: random.Rng) {
  // Anything from a player who hardly looks up to one who lets every leap end.
  longest_wait_ms = each(30, 700, 1500)
  var now = 0s
  while performance.lion.outcome is none and now < 2m * 100 / performance.speed().percent {
    first = Half.all[rng.below(2)]
    lit = [first, first.other()].map(half => (half, hint_for(performance, half)))
    for (half, hint) in lit {
      now += 1ms * rng.below(60)
      if hint is some(leap) { performance.tap(half, leap, now) }
    }

    now += 1ms * rng.below(longest_wait_ms)
    performance.advance_to(now)
  }
}

test "the lit keys win, whenever they're pressed and whichever hand is first" (seed: Int) {
  var rng = random.new(seed)
  var performance = Performance.new(:player, lay_out(edit rng, 1), level: 1, applause: 0, now: 0s)
  follow_lit_keys(edit performance, edit rng)
  expect performance.lion.outcome == :won
}

test "the lit keys win a rehearsal too, from any mark and at any level and speed" (
  seed: Int,
  level: Level,
  speed: Speed,
) {
  var rng = random.new(seed)
  course = lay_out(edit rng, level)
  slot = rng.below(course.last_pole())
  mark = if course.has_pole(slot) { slot } else { slot - 1 }
  var performance = Performance.new(:player, course, level, 0, 0s, Rehearsal { mark, speed })
  follow_lit_keys(edit performance, edit rng)
  expect performance.lion.outcome == :won
}

test "the coach doesn't say that the tail has until the head lands" {
  var performance = Performance.new(:player, course_of("=-"), level: 1, applause: 0, now: 0s)
  expect advice(performance) == "Wide gap! Leap long, and bring the tail within a beat."
  performance.tap(:head, :long, 0s)
  expect advice(performance) == "Now the tail, before the cloth tears!"

  performance.tap(:tail, :short, 1s)
  expect performance.lion.head.is_airborne() and performance.lion.outcome == :torn
}

// How long a player who reads the coach's words would take the tail to have.
type Deadline = within_a_beat | before_the_tear | at_once_when_lit | at_once_when_landed

fn deadline_in(words: Str) -> Deadline? {
  if words.contains("within a beat") { return :within_a_beat }
  if words.contains("before the cloth tears") { return :before_the_tear }
  if not words.contains("at once") { return none }
  if words.contains("land") { :at_once_when_landed } else { :at_once_when_lit }
}

const beat_ticks = 100

// "At once" means as a pair. At the fastest tempo, a pair's taps can be this far apart.
const at_once_ticks = 49

fn is_in_time(deadline: Deadline?, lion: Lion, ticks_since_head: Int) -> Bool {
  match deadline {
    some(:within_a_beat) => ticks_since_head <= beat_ticks
    some(:before_the_tear) => lion.outcome != :torn
    some(:at_once_when_lit | :at_once_when_landed) => ticks_since_head <= at_once_ticks
    // With no deadline, a player would take the head's landing for one.
    none => lion.head.is_airborne()
  }
}

test "a tail that meets the coach's deadline is safe" {
  // The head leaps a wide gap, or leaps on while the tail has one to cross.
  (gaps, is_astride) = each(("=-", false), ("", false), ("=-", true), ("==", true), ("=", true))
  var performance = Performance.new(:player, course_of(gaps), level: 1, applause: 0, now: 0s)
  if is_astride {
    performance.tap(:head, :long, 0s)
    performance.tap(:tail, :short, 0s)
  }

  performance.advance_to(5s)
  before = advice(performance)
  performance.tap(:head, next_leap(performance, :head) else panic("it has no leap"), 5s)
  words = each(before, advice(performance))
  tail_leap = next_leap(performance, :tail) else panic("it has no leap")

  // At level 1 a tick is 6.25 ms, and the extra millisecond makes up for rounding.
  ticks = each(0..200)
  now = 5001ms + 6250us * ticks
  performance.advance_to(now)
  if not is_in_time(deadline_in(words), performance.lion, ticks) { return }
  performance.tap(:tail, tail_leap, now)
  performance.advance_to(10s)
  expect performance.lion.outcome is none | some(:won)
}

test "a rehearsal of any level has the first level's help" {
  rehearsal = Rehearsal { mark: 0, speed: each(Speed.all) }
  performance = Performance.new(:player, course_of("=-"), each(1..=8), 0, 0s, rehearsal)
  expect hint_for(performance, :head) == :long and hint_for(performance, :tail) == :short
  expect advice(performance).starts_with("Wide gap!")
}

// Returns the slot where the dancer comes to rest with no more taps.
fn resting_slot(take dancer: Dancer) -> Int {
  while dancer.is_airborne() {
    _ = dancer.fly()
    dancer.take_off()
  }

  dancer.slot
}

fn right_leap(lion: Lion, half: Half) -> Leap {
  lion.course.leap_from(resting_slot(lion.dancer(half)))
}

// Returns moments from a dance by a player who picks the right leaps, but at any time and with
// either hand or both. When it ends, it's taken up again from an earlier moment.
fn clumsy_moments(seed: Int, level: Level, speed: Speed) -> List<Performance> {
  var rng = random.new(seed)
  course = lay_out(edit rng, level)
  var moments: List<(Performance, Duration)> = [
    (Performance.new(:player, course, level, 0, 0s, Rehearsal { mark: 3, speed }), 0s),
  ]

  var from = 0
  for _ in 0..300 {
    var next = moments[from].0
    now = moments[from].1 + 1ms * rng.below(40_000 / next.beats_per_minute())
    next.advance_to(now)
    first = Half.all[rng.below(2)]
    for half in [first, first.other()].first_items(rng.below(3)) {
      next.tap(half, right_leap(next.lion, half), now)
    }

    if next.lion.outcome is none {
      from = moments.size
      moments.push((next, now))
    } else {
      from = rng.below(moments.size)
    }
  }

  moments.map(moment => moment.0)
}

test "a tail that must go next is called for while its key is lit, and told to wait until then" (
  seed: Int,
  level: Level,
  speed: Speed,
) {
  for performance in clumsy_moments(seed, level, speed) {
    (lion, words) = (performance.lion, advice(performance))
    must_go = resting_slot(lion.head) > resting_slot(lion.tail) + right_leap(lion, :tail).slots
    is_lit = hint_for(performance, :tail) is not none
    is_call = words.starts_with("Now the tail") or words.starts_with("Bring the tail up")
    expect is_call == (must_go and is_lit)
    expect words.starts_with("Wait for the tail's key")
      == (must_go and lion.verdict(:tail) is not :counts)
    expect words.size <= 80
  }
}

fn Lion.wait(edit self, ticks: Int) {
  for _ in 0..ticks { _ = @tick() }
}

// Stops early if the dance ends.
fn Lion.wait_for_both(edit self, test: fn(Dancer) -> Bool) {
  while @outcome is none and not (test(@head) and test(@tail)) { _ = @tick() }
}

// Returns the lion at rest, after the head has leapt and the tail has followed this much later.
fn after_both_leap(take lion: Lion, delay: Int) -> Lion {
  lion.tap(:head, right_leap(lion, :head))
  lion.wait(delay)
  lion.tap(:tail, right_leap(lion, :tail))
  lion.wait(400)
  lion
}

// Returns the lion at rest, after the tail has left each of its leaps until the cloth's last tick.
fn after_tail_dawdles(take lion: Lion) -> Lion {
  for _ in 0..600 {
    var ahead = copy lion
    ahead.wait(1)
    if ahead.outcome == :torn { lion.tap(:tail, right_leap(lion, :tail)) }
    lion.wait(1)
  }

  lion
}

// Waits until both dancers are as the coach said, and then taps both hands at once.
fn expect_whole_at_once(take lion: Lion, may_go: fn(Dancer) -> Bool) {
  lion.wait_for_both(may_go)

  // The taps so far may end the dance before the moment that the coach named.
  if lion.outcome is not none { return }
  for delay in [0, at_once_ticks] { expect after_both_leap(lion, delay).outcome != :torn }
}

test "whenever the coach gives a deadline, meeting it keeps the cloth whole" (
  seed: Int,
  level: Level,
  speed: Speed,
) {
  set_time_limit(120s)
  for performance in clumsy_moments(seed, level, speed) {
    lion = performance.lion
    deadline = deadline_in(advice(performance)) else continue
    match deadline {
      :within_a_beat => for delay in 0..=beat_ticks by 25 {
        after = after_both_leap(lion, delay)
        expect after.outcome is none | some(:won) and after.place == resting_slot(lion.head)
      }
      :before_the_tear => expect after_tail_dawdles(lion).outcome != :torn
      :at_once_when_lit => expect_whole_at_once(lion, dancer => dancer.is_ready())
      :at_once_when_landed => expect_whole_at_once(lion, dancer => not dancer.is_airborne())
    }
  }
}

// Returns a lion at level 1 whose head leapt a wide gap at 0s, and whose tail followed at `now`.
fn astride(now: Duration) -> Performance {
  var performance = Performance.new(:player, course_of("=--"), level: 1, applause: 0, now: 0s)
  performance.tap(:head, :long, 0s)
  performance.tap(:tail, :short, now)
  performance
}

test "the tail isn't given until the tear while a hurrying head can outrun it" {
  var performance = astride(0s)
  performance.tap(:head, :short, 1s)
  performance.advance_to(1350ms)
  expect advice(performance) == "Bring the tail up."
  performance.tap(:tail, :long, 1350ms)
  performance.advance_to(5s)
  expect performance.lion.outcome == :torn
}

test "both dancers are told to land first if tapping as their keys light would tear the cloth" {
  var performance = astride(850ms)
  performance.advance_to(1163ms)
  expect advice(performance).ends_with("Let both land, then tap both keys at once.")
  expect hint_for(performance, :head) == :short and hint_for(performance, :tail) == :long
  expect after_both_leap(performance.lion, 0).outcome == :torn
}

test "README.md's advice crosses every wide gap, whatever came before it" (
  seed: Int,
  level: Level,
  speed: Speed,
) {
  set_time_limit(120s)
  for performance in clumsy_moments(seed, level, speed) {
    lion = performance.lion
    (head, tail) = (resting_slot(lion.head), resting_slot(lion.tail))
    are_neighbors = head == tail + right_leap(lion, :tail).slots and lion.course.has_pole(head)
    if not are_neighbors or Half.all.all(half => right_leap(lion, half) is :short) { continue }
    for delay in [0, 25, advised_ticks, 75, 100].filter(ticks => readme_allows(lion, ticks)) {
      after = after_both_leap(lion, delay)
      expect after.outcome is none | some(:won) and after.place == head
    }
  }
}
