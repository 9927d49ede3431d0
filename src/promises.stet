// What a player can rely on over several calls. Each function makes the calls that the keys and the
// frames make, and is proved for all of its inputs. The program never runs them.
part of game

// One tap and enough time take a dancer all the way to the slot, unless the dance ends first.
pub fn one_tap_is_a_whole_move(
  edit game: Game,
  half: Half,
  leap: Leap,
  now: Duration,
  later: Duration,
) {
  proved require game.performance.performer is :player and game.performance.is_ready(half, now)
  proved require game.performance.tick <= game.performance.tick_at(now)
  proved require game.performance.tick_at(later) >= game.performance.tick_at(now) + leap.ticks()
  claim if game.performance.lion.outcome is none {
    game.performance.lion.dancer(half).slot == (old game).destination(half) + leap.slots
      and game.performance.lion.dancer(half).ticks_to_land == 0
  }

  game.tap(half, leap, now)
  game.advance_to(later)
}

// Two taps that would each count alone both count, whichever hand is first, however close together
// they are, and whether or not a frame is drawn between them. Only the dance's end can stop that.
pub fn both_hands_count(edit game: Game, taps: Taps, first_leap: Leap, second_leap: Leap) {
  proved require game.performance.performer is :player
  proved require game.performance.is_ready(taps.first, taps.first_at)
  proved require game.performance.is_ready(taps.first.other(), taps.second_at)
  claim if game.performance.lion.outcome is none {
    game.destination(taps.first) == (old game).destination(taps.first) + first_leap.slots
      and game.destination(taps.first.other())
        == (old game).destination(taps.first.other()) + second_leap.slots
  }

  game.tap(taps.first, first_leap, taps.first_at)
  game.advance_to(taps.frame_at)
  game.tap(taps.first.other(), second_leap, taps.second_at)
}

// When each hand taps, and when a frame is drawn.
pub data Taps { first: Half, first_at: Duration, frame_at: Duration, second_at: Duration }
  where first_at <= frame_at <= second_at

spec fn Game.destination(self, half: Half) -> Int { @performance.lion.dancer(half).destination() }
