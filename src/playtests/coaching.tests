// The lit keys and the coach's words, as they reach the screen. coach.tests tries them on random
// dances.
import ../readme { readme_allows }
import ./player { Player }

// On the first rehearsal of level 3, the head lands before a wide gap on beat 15. The tail is in
// the air over another until beat 16.
const to_second_wide_gap = "1-4:fj 5:dj 7:fk 9-11:fj 12:dj 14:fk"

const astride_words = "The tail has a wide gap to cross. When both keys light, tap them at once."

fn rehearsed(taps: Str, until: F64, start: Str = "3") -> Player {
  var player = Player()
  player.press(start)
  player.dance("{to_second_wide_gap} {taps}", until)
  player
}

test "a player who just presses the lit keys wins the first course" {
  var player = Player()
  player.press(" ")
  for _ in 0..15 { player.press(player.lit_keys(), then: 1250ms) }
  expect player.frame().text().contains("The lion has the lettuce!")
}

test "the lit keys are safe to press on the beat after the head leaps a wide gap" {
  var player = Player()
  player.press(" ")
  while player.lit_keys() == "FJ" { player.press("fj", then: 625ms) }
  player.press("dj", then: 625ms)

  // The tail has landed, and the head has a beat still to fly.
  player.press(player.lit_keys(), then: 3s)
  expect player.game.performance.lion.outcome is none
  expect player.lit_keys() == "FK"
}

test "the coach says to bring the tail up, unless its tap is waiting" {
  var waiting = Player(), behind = Player()
  waiting.press(" ")
  waiting.dance("1:f 1.2:j 1.6:fj", until: 2.1)
  expect waiting.game.performance.lion.tail.early_tap is not none
  expect waiting.message().starts_with("Tap the lit keys")

  behind.press(" ")
  behind.dance("1:f", until: 2.1)
  expect behind.message() == "Bring the tail up." and behind.lit_keys() == "J"
}

test "the coach says to wait for a tail that's high over a wide gap, and then calls for it" {
  (until, lit, words) = each(
    (14.9, "", "Wide gap! Leap long when both keys light, and tap them at once."),
    (15.1, "", "Wait for the tail's key to light, then tap it."),
    (15.4, "", "Wait for the tail's key to light, then tap it."),
    (15.6, "J", "Now the tail, before the cloth tears!"),
    (15.85, "", astride_words),
  )

  var player = rehearsed("15:d 15.7:j", until, each("3", "3--"))
  expect player.message() == words and player.lit_keys() == lit
}

test "the coach doesn't call for a tail whose tap has counted with the head's" {
  var player = rehearsed("15:dj", until: 15.0)
  while player.game.performance.tick <= 1600 {
    expect player.message() == astride_words
    player.wait(25ms)
  }
}

test "a tail that waits for its key crosses, and so does one that goes with the head" {
  (tail_at, applause) = each((15.7, 725), (15.0, 840))
  var player = rehearsed("15:d {tail_at}:j", until: 18.0)
  expect player.game.performance.lion.outcome is none
  player.expect_shown(["Pole 13 of 24", "Applause {applause}"])
}

test "a tail that's astride a wide gap crosses if it follows within half a beat" {
  var player = rehearsed("16:dj 18:d 18.4:k", until: 21.0)
  expect player.game.performance.lion.outcome is none
  player.expect_shown(["Pole 14 of 24"])
}

test "README.md's advice allows neither a tail that's too late astride, nor one that's too soon" {
  (earlier, head_at, delay, tail_key, place) =
    each(("16:dj", 18.0, 60, "k", "Pole 13 of 24"), ("", 15.0, 42, "j", "Pole 12 of 24"))

  taps = "{earlier} {head_at}:d {head_at + F64(delay) / 100.0}:{tail_key}"
  var player = rehearsed(taps, until: 21.0)
  player.expect_shown(["The cloth tore!", place])
  expect not readme_allows(rehearsed(earlier, head_at).game.performance.lion, delay)
}
