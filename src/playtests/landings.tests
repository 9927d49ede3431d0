// What the screen makes of each landing: its timing, the applause, the tail's place and the counts.
import ./player { Player }
import ./script { beat }

test "each landing says how it was timed" {
  (delay, word) = each((0ms, "on the beat"), (200ms, "late"), (450ms, "early"))
  var player = Player()
  player.press(" ", then: delay)
  player.press("f", then: 700ms)
  expect player.frame().text().contains(word)
}

test "the word on a landing goes within a beat, and the keys' labels stay where they are" {
  (until, keys) = each(
    (2.6, "HEAD  D  long  F  short  on the beat   J  short  K  long TAIL   Q quit"),
    (2.9, "HEAD  D  long  F  short                J  short  K  long TAIL   Q quit"),
  )

  var player = Player()
  player.press(" ")
  player.dance("1:fj", until)
  expect player.frame().text().lines()[23] == " ".repeat(9) + keys
}

test "a landing on the beat shows as applause" {
  var player = Player()
  player.press(" fj", then: 1s)
  expect player.frame().text().contains("Applause 20 ×1")
}

test "the multiplier rises after six landings, and drops after four beats with none" {
  (until, score) = each((3.5, "40 ×1"), (4.5, "60 ×2"), (7.5, "60 ×2"), (8.5, "60 ×1"))
  var player = Player()
  player.press(" ")
  player.dance("1-3:fj", until)
  expect player.frame().text().lines()[0].contains("Applause {score}")
}

test "the best applause stays on the screen in the next run" {
  var player = Player()
  player.press(" fj", then: 1s)
  player.press("j", then: 1s)
  player.press(" ")
  screen = player.frame().text()
  expect screen.contains("Level 1  Best 20 ") and screen.contains("Applause 0 ")
}

test "the tail's place is shown from the start, and moves as the tail lands" {
  var player = Player()
  player.press(" fj", then: beat - 25ms)
  player.expect_shown(["Pole 1 of 16"])
  player.wait(25ms)
  player.expect_shown(["Pole 2 of 16"])
}

test "the tail's place and the counts stay on the screen after a tear, until the player moves on" {
  var player = Player()
  player.lose_run()
  player.expect_shown(["The cloth tore!", "Applause 140", "Pole 6 of 16"])
  player.press("fj", then: 1m)
  expect player.counts() == [0, 5, 0, 0, 5, 0]
  player.press(" ")
  expect player.counts() == []
}

test "each hand's landings are counted as early, on the beat or late" {
  var player = Player()
  player.press(" ")
  player.dance("1:f 1.3:j 2.7:f 3:j 5:j", until: 7.0)
  player.expect_shown(["The tail ran into the head,", "Applause 20", "Pole 3 of 16"])
  expect player.counts() == [1, 1, 0, 0, 1, 1]
}

test "a missed pole isn't counted, and nor is the landing that's made with it" {
  var player = Player()
  player.press(" ")
  for _ in 0..6 { player.press("fj", then: beat) }
  player.expect_shown(["The head leapt where", "Pole 6 of 16"])
  expect player.counts() == [0, 5, 0, 0, 5, 0]
}

test "the counts are of one course alone" {
  var player = Player()
  player.press(" ")
  player.follow_lit_keys()
  expect player.counts() == [0, 15, 0, 0, 15, 0]
  player.press(" j", then: 1s)
  expect player.game.performance.level == 2 and player.counts() == [0, 0, 0, 0, 0, 0]
}
