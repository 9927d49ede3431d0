// The crowd applauds each landing that falls on a drumbeat. The drum sounds at tick 0, and then
// once in every `ticks_per_beat`.
import ./dancer { Leap, ticks_per_beat }
import ./lion { Half }

// A landing counts as on the beat if it's no more than this early or late.
pub const beat_window_ticks = 18

// A streak ends if nobody lands for this long.
const patience_ticks = 4 * ticks_per_beat

const landings_per_multiplier = 6
pub const max_multiplier = 5

pub type Timing = early | on_beat | late

// Within 18% of a beat, either way.
pub spec fn is_on_beat(tick: Int) -> Bool {
  percent = tick % ticks_per_beat * 100 / ticks_per_beat
  percent <= 18 or percent >= 82
}

// A landing that's off the beat is late if the last beat is nearer than the next.
pub spec fn timing_of(tick: Int) -> Timing {
  if is_on_beat(tick) { :on_beat } else if tick % ticks_per_beat < 50 { :late } else { :early }
}

pub fn timing_at(tick: Size) -> Timing {
  claim (result is :on_beat) == is_on_beat(tick)
  claim result == timing_of(tick)

  since_beat = tick % ticks_per_beat
  if min(since_beat, ticks_per_beat - since_beat) <= beat_window_ticks { return :on_beat }
  if since_beat < ticks_per_beat / 2 { :late } else { :early }
}

// A long leap earns more than the two short ones that it could replace.
table applause_for(leap: Leap) -> Int {
  :short => 10
  :long  => 25
}

// How many of one dancer's safe landings had each timing.
pub data Tally { early: Size = 0, on_beat: Size = 0, late: Size = 0 }

pub spec fn Tally.count(self, timing: Timing) -> Int {
  match timing {
    :early => @early
    :on_beat => @on_beat
    :late => @late
  }
}

pub type Crowd {
  pub readonly applause: Size,
  // How many landings in a row were on the beat.
  pub readonly streak: Size = 0,
  pub readonly last_landing_tick: Size? = none,
  // The head's, and then the tail's.
  pub readonly tallies: [Tally; 2] = [Tally {}, Tally {}],
  // How much of the applause came in this dance's red envelope, once that has been given.
  pub readonly envelope: Size? = none,
}

pub fn Crowd.new(applause: Size) -> Crowd { Crowd { applause } }

pub fn Crowd.multiplier(self) -> Int { min(1 + @streak / landings_per_multiplier, max_multiplier) }

pub fn Crowd.tally(self, half: Half) -> Tally { @tallies[Int(half)] }

// Call this at every tick, with the leaps that landed in it.
pub fn Crowd.watch(edit self, tick: Size, landings: [Leap?; 2]) {
  claim @applause >= old @applause and @envelope == old @envelope
  claim (@applause > old @applause)
    == (timing_at(tick) is :on_beat and (landings[0] is not none or landings[1] is not none))

  if @last_landing_tick is some(last) and tick - last > patience_ticks { @streak = 0 }
  if landings[0] is some(leap) { @see_landing(tick, :head, leap) }
  if landings[1] is some(leap) { @see_landing(tick, :tail, leap) }
}

pub fn Crowd.give_envelope(edit self, amount: Size) {
  // There's never a second one.
  proved require @envelope is none

  // The amount that's kept is the amount that's added, and the streak and the counts are left
  // alone.
  claim identical(self, Crowd { ..old self, applause: old @applause + amount, envelope: amount })

  @envelope = amount
  @applause += amount
}

fn Crowd.see_landing(edit self, tick: Size, half: Half, leap: Leap) {
  // A landing is called "on the beat" just if it earns applause.
  claim (@tally(half).on_beat > (old self).tally(half).on_beat) == (@applause > old @applause)

  @last_landing_tick = tick
  timing = timing_at(tick)
  edit tally = @tallies[Int(half)]
  match timing {
    :early => tally.early += 1
    :on_beat => tally.on_beat += 1
    :late => tally.late += 1
  }

  if timing is :on_beat {
    @applause += applause_for(leap) * @multiplier()
    @streak += 1
  } else {
    @streak = 0
  }
}
