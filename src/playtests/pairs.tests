// Taps that are made together count together, and a tap that's ignored is called "too soon".
import ../lion { Half }
import ./player { Player }
import ./script { beat, first_course }

// Starts the first run, and stops on beat 6, as the head leaps the first wide gap.
fn Player.approach(edit self) {
  @press(" ")
  @dance(first_course, until: 6.0)
}

// Expects that the lion has just landed past the first wide gap, with every landing applauded.
fn Player.expect_crossed(edit self) {
  lion = @game.performance.lion
  expect lion.outcome is none and (lion.head.position(), lion.tail.position()) == (900, 800)
  expect @game.performance.crowd.last_landing_tick == 900
  screen = @frame().text()
  expect screen.contains("Applause 315 ") and screen.contains(" 0%")
}

test "both hands count when their keys arrive together, or within one frame" {
  (first, second) = each(("fj", ""), ("jf", ""), ("f", "j"), ("j", "f"), ("F", "J"))
  var player = Player()
  player.press(" ", then: 1s)
  player.press(first, then: 3ms)
  player.press(second, then: 2s)
  expect player.slots() == (2, 1) and player.game.performance.lion.outcome is none
}

test "both hands count on the beat after the head leaps a wide gap" {
  var player = Player()
  player.approach()
  player.wait(beat)
  player.press(each("fk", "kf"), then: 2 * beat)
  player.expect_crossed()
}

test "the hands can be 100 ms apart there, in either order" {
  (wait, first, second) = each((beat - 100ms, "f", "k"), (beat, "k", "f"))
  var player = Player()
  player.approach()
  player.wait(wait)
  player.press(first, then: 100ms)
  expect player.told_too_soon() == if first == "f" { [Half.head] } else { [] }
  player.press(second)
  expect player.told_too_soon() == []
  player.wait(beat * 3 / 2 - wait - 100ms)
  expect player.told_too_soon() == []
  player.wait(beat * 3 / 2)
  player.expect_crossed()
}

test "taps that are half a beat apart aren't a pair" {
  var player = Player()
  player.approach()
  player.wait(beat / 2)
  player.press("f", then: beat / 2)
  player.press("k")
  expect player.told_too_soon() == [Half.head]
  player.wait(2 * beat)
  screen = player.frame().text()
  expect screen.contains("The tail ran into the head") and screen.contains("Applause 210 ")
}

test "a tap that the course needed can take the partner of the next, as README.md says" {
  var player = Player()
  player.press(" ")
  player.dance("1:f 1.8:j 2:f 2.05:j", until: 2.05)
  expect player.told_too_soon() == [Half.tail]
  player.wait(2 * beat)
  expect player.slots() == (3, 1)
}

test "a dancer who has a tap waiting ignores another" {
  var player = Player()
  player.approach()
  player.wait(beat)
  player.press("fk", then: beat * 9 / 10)
  player.press("f")
  expect player.told_too_soon() == [Half.head]
  player.wait(beat * 11 / 10)
  player.expect_crossed()
}

test "a spare tap is forgiven if it has no partner that counts" {
  (wait, spare, hands) = each((100ms, "f", 1), (219ms, "fj", 2))
  var player = Player()
  player.press(" ", then: beat)
  player.press("fj", then: wait)
  player.press(spare)
  expect player.told_too_soon() == Half.all.first_items(hands)
  player.wait(3 * beat)
  expect player.slots() == (2, 1) and player.frame().text().contains("Applause 20 ")
  expect player.game.performance.crowd.streak == 2
}

test "an ignored tap is called too soon for a beat, on its own side of any wide screen" {
  (key, half) = each(("f", Half.head), ("j", Half.tail))
  var player = Player(each((40, 12), (80, 24), (161, 47)))
  player.press(" fj", then: 200ms)
  player.press(key, then: beat - 25ms)
  expect player.told_too_soon() == [half]
  player.wait(25ms)
  expect player.told_too_soon() == []
}

test "too soon is shown after the first level, but not for the lettuce or between dances" {
  var player = Player()
  player.press("ff")
  expect player.told_too_soon() == []

  player.press(" ")
  for _ in 0..14 { player.press(player.lit_keys(), then: 2 * beat) }
  player.press(player.lit_keys(), then: 200ms)
  player.press("f")
  expect player.game.performance.lion.is_bound_for_lettuce(:head) and player.told_too_soon() == []

  player.wait(2 * beat)
  player.press("jj")
  expect player.game.performance.lion.outcome == :won and player.told_too_soon() == []

  player.press(" ff")
  expect player.game.performance.level == 2 and player.told_too_soon() == [Half.head]
}
