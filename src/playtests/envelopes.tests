// A win on the beat brings one red envelope, and the screen announces it.
import ../keys
import ./player { Player }
import ./script { beat, first_course }

// Starts the first run, and stops on beat 19, with the head on the last pole.
fn Player.reach_last_pole(edit self) {
  @press(" ")
  @dance(first_course, until: 18.0)
  @wait_until(19.0)
  @expect_shown(["Applause 1010"])
}

// The head reaches the lettuce, and then the tail leaps where there's no pole.
fn Player.fall_at_lettuce(edit self) {
  @reach_last_pole()
  @dance("19:d 19.3:k", until: 22.3)
}

// Leaps both dancers to their next poles on a beat, as soon as both have landed, until the dance
// ends. Returns the applause that those landings earn by themselves.
fn Player.dance_nonstop(edit self) -> Int {
  tempo = @game.performance.beats_per_minute()
  var beats = 0, now = 0s, landings = 0, earned = 0
  while @game.performance.lion.outcome is none {
    @expect_no_envelope()
    lion = @game.performance.lion
    (head, tail) = (lion.course.leap_from(lion.head.slot), lion.course.leap_from(lion.tail.slot))
    for slots in [min(head.slots, tail.slots), max(head.slots, tail.slots)] {
      earned += (if slots == 1 { 10 } else { 25 }) * min(1 + landings / 6, 5)
      landings += 1
    }

    // This is the first frame after the later landing.
    beats += max(head.slots, tail.slots)
    due = 1ms * (60_000 * beats / tempo + 25).round_up(25)
    @press("{keys.key_for(:head, head)}{keys.key_for(:tail, tail)}", then: due - now)
    now = due
  }

  earned
}

fn Player.expect_no_envelope(edit self) { expect not @frame().text().contains("envelope") }

test "the winning landing brings one red envelope, which is announced until the player moves on" {
  var player = Player()
  player.reach_last_pole()
  player.press("dj", then: beat)
  player.expect_shown(["Applause 1060"])
  player.expect_no_envelope()
  player.wait(beat)
  for typed in ["fj", "d", "dk", ""] {
    player.expect_shown(["Applause 1285", "Best 1285"])
    expect player.message() == "The lion has the lettuce! Red envelope: +100  Space: next course"
    expect player.counts() == [0, 15, 0, 0, 15, 0]
    player.press(typed, then: 10 * beat)
  }
}

test "the envelope needs no streak" {
  var player = Player()
  player.reach_last_pole()
  player.wait(6 * beat)
  expect player.game.performance.crowd.streak == 0
  player.press("dj", then: 2 * beat)
  player.expect_shown(["Applause 1145", "Red envelope: +100"])
}

test "a head that hangs from the lettuce has no envelope until the tail lands" {
  var player = Player()
  player.reach_last_pole()
  player.press("d", then: beat * 11 / 10)
  player.press("j", then: beat * 9 / 10)
  player.expect_shown(["Applause 1135"])
  player.expect_no_envelope()

  // The first frame after beat 21.1.
  player.wait(75ms)
  player.expect_shown(["Applause 1285", "Red envelope: +100"])
}

test "a win that lands off the beat has no envelope, and says none" {
  var player = Player()
  player.reach_last_pole()
  player.dance(each("19:d 20.2:j", "19:d 20.4:j"), until: 22.4)
  player.expect_shown(["Applause 1135", "Best 1135"])
  expect player.message() == "The lion has the lettuce! Good fortune to all!  Space: next course"
}

test "a course that's lost with the head on the lettuce pays no envelope" {
  var player = Player()
  player.fall_at_lettuce()
  player.expect_shown(["The tail leapt where there's no pole!", "Applause 1135", "Best 1135"])
  player.expect_no_envelope()
}

test "the envelope carries over to the next course, which has a larger one of its own" {
  var player = Player()
  player.reach_last_pole()
  player.press("dj", then: 2 * beat)
  player.press(" ")
  player.expect_shown(["Level 2", "Applause 1285"])
  total = 1285 + player.dance_nonstop() + 200
  player.expect_shown(["Red envelope: +200", "Applause {total}", "Best {total}"])
}

test "a slow attempt from a late mark has the whole envelope, which doesn't reach Best" {
  var player = Player()
  player.fall_at_lettuce()
  player.press("r")
  player.expect_shown(["Pole 13 of 16"])
  player.press("--")
  player.dance("1:fk 3:fj 4:dj", until: 6.0)
  player.expect_shown(["Applause 190", "Red envelope: +100  Space: another attempt"])
  player.press(" ")
  player.expect_shown(["Pole 1 of 16", "Applause 0"])
  player.expect_no_envelope()
  player.press("\x1b")
  player.expect_shown(["Best 1135"])
}

test "the longest announcement fits in 80 columns, and the demonstration makes none" {
  var player = Player()
  player.press("8")
  expect player.dance_nonstop() == 6855 - 800
  player.expect_shown(["Applause 6855"])
  expect player.message() == "The lion has the lettuce! Red envelope: +800  Space: another attempt"

  player.press("\x1b", then: 17s)
  expect player.game.performance.lion.outcome == :won
  expect player.message() == "Lion Dance on Poles  Space: start  1-8: rehearse a level"
  player.expect_shown(["Best 0"])
  player.expect_no_envelope()
}
