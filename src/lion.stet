// Two dancers in one costume, on a course. This module decides every tear, fall and win.
import ./course { Course }
import ./dancer { Dancer, Leap, ticks_per_beat, units_per_slot }

pub type Half = head | tail

pub fn Half.other(self) -> Half {
  if self is :head { :tail } else { :head }
}

// `tripped` is a fall in which the tail ran into the head.
pub type Outcome = torn | missed_pole(Half) | tripped | won

// These are distances from the tail to the head. The lion can stand one or two slots long, and has
// half a slot to spare either way, which is half a beat between the hands.
const tripping_span = units_per_slot / 2
const slack_span = units_per_slot
const tearing_span = units_per_slot * 5 / 2

// A percentage of what the cloth can take.
pub type Strain = Int where 0 <= it <= 100

pub const tearing_strain = 100

fn strain_at(span: Int) -> Strain {
  claim (result == tearing_strain) == (span >= tearing_span)

  (span.clamp(slack_span, tearing_span) - slack_span) * tearing_strain / (tearing_span - slack_span)
}

pub type Lion {
  pub readonly course: Course,
  pub readonly head: Dancer,
  pub readonly tail: Dancer,
  // The slot of the last pole that the tail safely landed on, or began on.
  pub readonly place: Size,
  // This is none while the dance goes on.
  pub readonly outcome: Outcome? = none,
}
  // The lion's fate always follows from where its dancers are.
  claim @outcome == judge(@course, @head, @tail)
  claim @course.has_pole(@place)
  // A tap that was kept is used as soon as its dancer lands.
  claim if @outcome is none and @head.early_tap is not none { @head.is_airborne() }
  claim if @outcome is none and @tail.early_tap is not none { @tail.is_airborne() }

// The tail stands in the slot `mark`, and the head on the next pole, even across a wide gap.
pub fn Lion.new(take course: Course, mark: Size = 0) -> Lion {
  proved require course.can_begin_at(mark)
  claim result.outcome is none

  head = Dancer.new(course.next_pole(mark))
  Lion { course, head, tail: Dancer.new(mark), place: mark }
}

pub fn Lion.dancer(self, half: Half) -> Dancer {
  match half {
    :head => @head
    :tail => @tail
  }
}

pub fn Lion.span(self) -> Int { @head.position() - @tail.position() }

pub fn Lion.strain(self) -> Strain {
  claim (result == tearing_strain) == (@outcome == :torn)

  strain_at(@span())
}

pub spec fn Lion.has_lost(self) -> Bool { @outcome is some(:torn | :tripped | :missed_pole(_)) }

fn judge(course: Course, head: Dancer, tail: Dancer) -> Outcome? {
  span = head.position() - tail.position()
  if strain_at(span) == tearing_strain { return :torn }
  if span < tripping_span { return :tripped }

  // The head can hang from the lettuce while the tail comes down.
  has_lettuce = head.slot == course.lettuce() and not head.is_airborne()
  if has_missed(course, head) and not has_lettuce { return :missed_pole(:head) }
  if has_missed(course, tail) { return :missed_pole(:tail) }
  if has_lettuce and not tail.is_airborne() { :won } else { none }
}

fn has_missed(course: Course, dancer: Dancer) -> Bool {
  not dancer.is_airborne() and not course.has_pole(dancer.slot)
}

// There's nowhere to go from the lettuce, so an eager tap doesn't throw the win away.
pub fn Lion.is_bound_for_lettuce(self, half: Half) -> Bool {
  claim result == (half is :head and @head.destination() == @course.lettuce())

  half is :head and @head.bound_for() == @course.lettuce()
}

// What a tap does by itself. One that's too soon can still count with a partner.
pub type Verdict = counts | too_soon | refused

pub fn Lion.verdict(self, half: Half) -> Verdict {
  if @is_bound_for_lettuce(half) or @dancer(half).early_tap is not none { return :refused }
  if @dancer(half).is_ready() { :counts } else { :too_soon }
}

// A leap is timed from its tap, unless that was too soon and its partner has made it count. Then
// it's timed from the dancer's landing.
pub type TimedFrom = tap | landing

pub fn Lion.tap(edit self, half: Half, leap: Leap, timed_from: TimedFrom = :tap) {
  claim if old @outcome is not none { identical(self, old self) }

  // A tap leaves the other dancer alone, and nothing stretches or ends until time passes.
  claim @dancer(half.other()) == (old self).dancer(half.other())
  claim @span() == (old self).span() and @outcome == old @outcome

  if @outcome is not none or @is_bound_for_lettuce(half) { return }
  edit tapped = if half is :head { @head } else { @tail }
  match timed_from {
    :tap => tapped.tap(leap)
    :landing => tapped.tap_on_landing(leap)
  }

  @outcome = judge(@course, @head, @tail)
}

// Moves on by one tick, and returns the leaps that the head and the tail have just landed safely.
pub fn Lion.tick(edit self) -> [Leap?; 2] {
  claim if old @outcome is not none { identical(self, old self) }

  // A leap is reported just if it ended in this tick, and nothing tore and nobody fell.
  claim every half: Half {
    dancer = (old self).dancer(half)
    has_landed = dancer.ticks_to_land == 1 and not @has_lost()
    if has_landed { result[Int(half)] == dancer.leap } else { result[Int(half)] is none }
  }

  // So nobody is applauded for landing on thin air.
  claim if result[0] is not none {
    @course.has_pole(old @head.slot) or old @head.slot == @course.lettuce()
  }

  claim if result[1] is not none { @course.has_pole(old @tail.slot) }

  // The tail's place moves with each of its safe landings, and with nothing else.
  claim @place == if result[1] is not none { old @tail.slot } else { old @place }

  if @outcome is not none { return [none, none] }
  landings = [@head.fly(), @tail.fly()]

  // This comes before the next take-off, so that nobody leaps from thin air.
  @outcome = judge(@course, @head, @tail)
  if @outcome is not none and @outcome != :won { return [none, none] }
  if landings[1] is not none { @place = @tail.slot }
  if @outcome is none {
    @head.take_off()
    @tail.take_off()
  }

  landings
}

// When the head lands a long leap with the cloth whole, the tail has already left every pole behind
// the one that the head leapt from.
pub proof fn tail_cannot_wait(lion: Lion) {
  require lion.outcome != :torn
  require lion.head.leap is :long and not lion.head.is_airborne()

  claim lion.tail.slot >= lion.head.slot - Leap.long.slots
}

// These are the distances that README.md gives: a tear at two and a half gaps, and a trip at under
// half of one.
pub proof fn distance_decides(lion: Lion) {
  claim (lion.outcome == :torn) == (2 * lion.span() >= 5 * units_per_slot)
  claim (lion.outcome == :tripped) == (2 * lion.span() < units_per_slot)
}

// The strain is a fair warning. It's nothing up to one gap, and then it's the share of the other
// one and a half that has been used, rounded down.
pub proof fn strain_rises_evenly(lion: Lion) {
  spec stretch = lion.span() - units_per_slot
  claim if stretch <= 0 { lion.strain() == 0 }
  claim if stretch > 0 and lion.outcome != :torn {
    3 * lion.strain() <= 2 * stretch < 3 * (lion.strain() + 1)
  }
}

// Nobody stands on thin air while the dance goes on, and it's won only from the last pole.
pub proof fn feet_are_on_poles(lion: Lion) {
  claim if lion.outcome is none and not lion.tail.is_airborne() {
    lion.course.has_pole(lion.tail.slot)
  }

  claim if lion.outcome is none and not lion.head.is_airborne() {
    lion.course.has_pole(lion.head.slot) or lion.head.slot == lion.course.lettuce()
  }

  claim if lion.outcome == :won {
    lion.head.slot == lion.course.lettuce() and lion.tail.slot == lion.course.last_pole()
  }
}
