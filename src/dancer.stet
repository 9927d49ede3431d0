// One half of the lion. Time is counted in ticks, and distance in units. A dancer in the air covers
// one unit in a tick and one slot in a beat, so a tap on the beat lands on the beat.

pub const ticks_per_beat = 100
pub const units_per_slot = ticks_per_beat

// A tap this close to landing is kept for the next leap. Without that, a player who taps on every
// beat would lose each tap that came a little early.
pub const early_tap_ticks = ticks_per_beat / 2

pub table Leap | slots: Int {
  short        | 1
  long         | 2
}

pub fn Leap.ticks(self) -> Int { @slots * ticks_per_beat }

// A tap that waits for its dancer to land. Its leap is timed from `lag` ticks before that landing.
pub data EarlyTap { leap: Leap, lag: Int }

pub type Dancer {
  // The slot that the dancer stands on, or will land on.
  pub readonly slot: Size,
  // The leap that leads there.
  pub readonly leap: Leap = :short,
  pub readonly ticks_to_land: Int = 0,
  pub readonly early_tap: EarlyTap? = none,
  // A leap from an early tap starts this many units behind, and makes them up in the air.
  pub readonly lag: Int = 0,
}
  claim 0 <= @lag <= @ticks_to_land and @lag + @ticks_to_land <= @leap.ticks()
  claim if @early_tap is some(tap) { 0 <= tap.lag <= early_tap_ticks }

pub fn Dancer.new(slot: Size) -> Dancer { Dancer { slot } }

pub fn Dancer.is_airborne(self) -> Bool { @ticks_to_land > 0 }

pub fn Dancer.units_to_go(self) -> Int { @ticks_to_land + @lag }

pub fn Dancer.position(self) -> Int { @slot * units_per_slot - @units_to_go() }

// Returns the slot where the dancer will stop. That's past `slot` if a tap is waiting.
pub fn Dancer.bound_for(self) -> Int { @slot + (@early_tap?.leap.slots else 0) }

// Says whether a tap would count now, with no partner.
pub fn Dancer.is_ready(self) -> Bool { @ticks_to_land <= early_tap_ticks and @early_tap is none }

pub fn Dancer.tap(edit self, leap: Leap) {
  // A dancer who is standing takes off at once.
  claim if old @early_tap is none and old @ticks_to_land == 0 {
    @slot == old @slot + leap.slots and @ticks_to_land == leap.ticks()
  }

  // One who is about to land keeps the tap, and its leap is timed from now.
  claim if old @early_tap is none and 0 < old @ticks_to_land <= early_tap_ticks {
    @early_tap == EarlyTap { leap, lag: @ticks_to_land }
  }

  claim @position() == (old self).position()

  if not @is_ready() { return }
  @early_tap = EarlyTap { leap, lag: @ticks_to_land }
  @take_off()
}

// Keeps a tap however far off the landing is. Its leap takes its full time from then.
pub fn Dancer.tap_on_landing(edit self, leap: Leap) {
  if @early_tap is not none { return }
  @early_tap = EarlyTap { leap, lag: 0 }
  @take_off()
}

// Starts the leap that was tapped for, once the dancer is standing.
pub fn Dancer.take_off(edit self) {
  // The leap lands just as long after the tick that it's timed from as any other does.
  claim if old @ticks_to_land == 0 and old @early_tap is some(tap) {
    @slot == old @slot + tap.leap.slots and tap.lag + @ticks_to_land == tap.leap.ticks()
  }

  if @is_airborne() { return }
  EarlyTap { leap, lag } = @early_tap else return
  self = Dancer { slot: @slot + leap.slots, leap, ticks_to_land: leap.ticks() - lag, lag }
}

// Moves on by one tick, and returns the leap that has just landed, if any.
pub fn Dancer.fly(edit self) -> Leap? {
  // A leap carries on to its slot with no more input.
  claim @slot == old @slot and @ticks_to_land == max(old @ticks_to_land - 1, 0)
  claim (result is not none) == (old @ticks_to_land == 1)

  if not @is_airborne() { return none }
  @ticks_to_land -= 1
  if @lag > 0 { @lag -= 1 }
  if @is_airborne() { none } else { @leap }
}

// The slot where the dancer will stop if there are no more taps. A tap counts if it moves this.
// Claims use it in place of `bound_for`, so that they share no mistake with that.
pub spec fn Dancer.destination(self) -> Int {
  if @early_tap is some(tap) { @slot + tap.leap.slots } else { @slot }
}

// The ticks until the dancer lands there.
pub spec fn Dancer.ticks_to_stop(self) -> Int {
  if @early_tap is some(tap) { @ticks_to_land + tap.leap.ticks() - tap.lag } else { @ticks_to_land }
}

// The ticks until the dancer has no tap waiting.
pub spec fn Dancer.ticks_to_wait(self) -> Int {
  if @early_tap is none { 0 } else { @ticks_to_land }
}

// The dancer is this many ticks further on, and has neither gained nor lost a leap.
pub spec fn has_flown(before: Dancer, after: Dancer, ticks: Int) -> Bool {
  after.destination() == before.destination()
    and after.ticks_to_stop() == max(before.ticks_to_stop() - ticks, 0)
    and if is_unhurried(before) { is_unhurried(after) }
}

// The dancer has no early tap to use, and none to make up for.
pub spec fn is_unhurried(dancer: Dancer) -> Bool { dancer.early_tap is none and dancer.lag == 0 }
