// What a player can rely on over several calls. Each function makes the calls that the keys and the
// frames make, and is proved for all of its inputs. The program never runs them.
part of game

// One tap and enough time take a dancer all the way to the slot, unless the dance ends first.
pub fn one_tap_is_a_whole_move(
  edit game: Game,
  half: Half,
  leap: Leap,
  now: Duration,
  later: Duration,
) {
  proved require game.performance.performer is :player and game.performance.is_ready(half, now)
  proved require game.performance.tick <= game.performance.tick_at(now)
  proved require game.performance.tick_at(later) >= game.performance.tick_at(now) + leap.ticks()
  claim if game.performance.lion.outcome is none {
    game.performance.lion.dancer(half).slot == (old game).destination(half) + leap.slots
      and game.performance.lion.dancer(half).ticks_to_land == 0
  }

  game.tap(half, leap, now)
  game.advance_to(later)
}

// Two taps that would each count alone both count, whichever hand is first, however close together
// they are, and whether or not a frame is drawn between them. Only the dance's end can stop that.
pub fn both_hands_count(edit game: Game, taps: Taps, first_leap: Leap, second_leap: Leap) {
  proved require game.performance.performer is :player
  proved require game.performance.is_ready(taps.first, taps.first_at)
  proved require game.performance.is_ready(taps.first.other(), taps.second_at)

  // Otherwise the first would bring that earlier tap along, and the second could find it waiting.
  proved require game.performance.partner_for(taps.first, taps.first_at)?.verdict != :too_soon
  claim if game.performance.lion.outcome is none {
    game.destination(taps.first) == (old game).destination(taps.first) + first_leap.slots
      and game.destination(taps.first.other())
        == (old game).destination(taps.first.other()) + second_leap.slots
  }

  game.tap(taps.first, first_leap, taps.first_at)
  game.advance_to(taps.frame_at)
  game.tap(taps.first.other(), second_leap, taps.second_at)
}

// If one tap of a pair counts then so does the other, whichever is first, unless its dancer has a
// tap waiting or is bound for the lettuce. With no more input, each lands one leap further on.
pub fn a_pair_is_never_split(
  edit game: Game,
  taps: Taps,
  first_leap: Leap,
  second_leap: Leap,
  later: Duration,
) {
  spec begun = old game.performance
  spec first = taps.first
  spec second = taps.first.other()
  proved require begun.performer is :player and begun.tick <= begun.tick_at(taps.first_at)
  proved require taps.second_at - taps.first_at <= 190ms
  proved require begun.partner_for(first, taps.first_at) is none
  proved require begun.is_ready(first, taps.first_at) or begun.is_ready(second, taps.second_at)

  // That's time enough for one long leap to end, and then another.
  proved require begun.tick_at(later) >= begun.tick_at(taps.second_at) + 2 * Leap.long.ticks()
  claim if game.performance.lion.outcome is none and begun.is_free(first, taps.first_at) {
    game.stands_on(first, (old game).destination(first) + first_leap.slots)
  }

  claim if game.performance.lion.outcome is none and begun.is_free(second, taps.second_at) {
    game.stands_on(second, (old game).destination(second) + second_leap.slots)
  }

  game.tap(taps.first, first_leap, taps.first_at)
  game.advance_to(taps.frame_at)
  game.tap(taps.first.other(), second_leap, taps.second_at)
  game.advance_to(later)
}

// If a tap is still called too soon after the other hand's next, it hasn't moved its dancer. Nor
// can it later, since no tap can make a pair with it any more.
pub fn too_soon_never_moves(edit game: Game, taps: Taps, first_leap: Leap, second_leap: Leap) {
  proved require game.performance.performer is :player
  proved require not game.performance.is_ready(taps.first, taps.first_at)
  claim if game.performance.says_too_soon(taps.first) {
    game.destination(taps.first) == (old game).destination(taps.first)
  }

  claim if game.performance.lion.outcome is none { game.performance.lone_tap?.half != taps.first }

  game.tap(taps.first, first_leap, taps.first_at)
  game.advance_to(taps.frame_at)
  game.tap(taps.first.other(), second_leap, taps.second_at)
}

// When each hand taps, and when a frame is drawn.
pub data Taps { first: Half, first_at: Duration, frame_at: Duration, second_at: Duration }
  where first_at <= frame_at <= second_at

spec fn Game.destination(self, half: Half) -> Int { @performance.lion.dancer(half).destination() }

spec fn Game.stands_on(self, half: Half, slot: Int) -> Bool {
  dancer = @performance.lion.dancer(half)
  dancer.slot == slot and not dancer.is_airborne()
}

// Both hands tap within 190 ms, which is just under half a beat at the fastest tempo. Then they
// wait for 1250 ms or more, which is a long leap at the slowest tempo of a run.
pub data Move { taps: Taps, rests_until: Duration }
  where taps.second_at - taps.first_at <= 190ms and rests_until - taps.second_at >= 1250ms

// The moves follow each other from `start` on.
pub spec fn are_in_order(start: Duration, moves: [Move]) -> Bool {
  start >= 0s
    and (every move in moves { start <= move.taps.first_at })
    and every i in 1..moves.size { moves[i - 1].rests_until <= moves[i].taps.first_at }
}

// A rehearsal's drum can be half as fast, so there the wait is twice as long.
pub spec fn Move.suits_any_speed(self) -> Bool { @rests_until - @taps.second_at >= 2500ms }

// The moves never lose the dance, and enough of them win it.
pub spec fn is_crossed_by(lion: Lion, moves: [Move]) -> Bool {
  lion.outcome is none | some(:won)
    and if moves.size >= lion.course.slots.size { lion.outcome == :won }
}

// Whatever course or attempt Space starts next, any such moves win it, on the beat or off it.
pub fn uneven_hands_can_cross(edit game: Game, start: Duration, moves: [Move]) {
  proved require game.is_demonstration() or game.performance.lion.outcome is not none
  proved require are_in_order(start, moves)
  proved require if game.is_rehearsal() {
    every move in moves { move.suits_any_speed() }
  }

  claim is_crossed_by(game.performance.lion, moves)

  game.go_on(start)
  make_moves(edit game, moves)
}

// They also win any attempt that a rehearsal key begins, whatever its mark, level and speed.
pub fn every_attempt_can_be_danced(
  edit game: Game,
  request: Request,
  start: Duration,
  moves: [Move],
) {
  proved require game.allows(request) and request != :leave
  proved require are_in_order(start, moves) and every move in moves { move.suits_any_speed() }
  claim game.is_rehearsal() and is_crossed_by(game.performance.lion, moves)

  game.obey(request, start)
  make_moves(edit game, moves)
}

fn make_moves(edit game: Game, moves: [Move]) {
  spec started = old game.performance
  proved require started.has_just_begun() and are_in_order(started.start, moves)
  proved require if game.is_rehearsal() {
    every move in moves { move.suits_any_speed() }
  }

  claim is_later(started, game.performance) and is_crossed_by(game.performance.lion, moves)

  for made, move in moves {
    invariant is_later(started, game.performance)
    invariant is_poised(game.performance.lion) and game.performance.lion.tail.slot >= made
    invariant game.performance.tick
      == started.tick_at(if made == 0 { started.start } else { moves[made - 1].rests_until })

    make_move(edit game, move)
    if game.performance.lion.outcome == :won { return }
  }
}

fn make_move(edit game: Game, move: Move) {
  proved require game.performance.performer is :player and game.performance.lion.outcome is none
  proved require is_poised(game.performance.lion) and game.performance.lone_tap is none
  proved require 0s <= game.performance.start <= move.taps.first_at
  proved require game.performance.tick <= game.performance.tick_at(move.taps.first_at)
  proved require if game.is_rehearsal() { move.suits_any_speed() }
  claim is_later(old game.performance, game.performance) and is_poised(game.performance.lion)
  claim game.performance.lion.tail.slot == old game.performance.lion.head.slot
  claim game.performance.tick == game.performance.tick_at(move.rests_until)
  claim game.performance.lone_tap is none

  taps = move.taps
  spec begun = game.performance
  spec first = begun.tick_at(taps.first_at)
  spec second = begun.tick_at(taps.second_at)

  // At every tempo, the taps are under half a beat apart, which is what the cloth has to spare.
  prove first <= begun.tick_at(taps.frame_at) <= second < first + ticks_per_beat / 2 by {
    cases begun.level
    cases begun.speed()
  }

  // And the wait outlasts a long leap.
  prove begun.tick_at(move.rests_until) >= second + Leap.long.ticks() by {
    cases begun.level
    cases begun.speed()
  }

  game.tap(taps.first, game.next_leap(taps.first), taps.first_at)
  game.advance_to(taps.frame_at)
  prove game.performance.lion.outcome is none
  game.tap(taps.first.other(), game.next_leap(taps.first.other()), taps.second_at)
  prove game.performance.lion.outcome is none
  game.advance_to(move.rests_until)
}

fn Game.next_leap(self, half: Half) -> Leap {
  @performance.lion.course.leap_from(@performance.lion.dancer(half).slot)
}
