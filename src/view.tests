// The keys reach the game, and the game reaches the screen. playtests/ has a file for each of the
// other things that a player sees.
import ./helpers { pixels_of }
import ./playtests/player { Player }

test "each key launches its own dancer, and no other key does" {
  (typed, slots) = each(("f", (2, 0)), ("d", (3, 0)), ("j", (1, 1)), ("k", (1, 2)), ("x", (1, 0)))
  var player = Player()
  player.press(" " + typed)
  expect player.slots() == slots
}

test "Enter starts as Space does, and a capital Q quits" {
  var player = Player()
  player.press("\r")
  expect not player.game.is_demonstration() and not player.session.has_quit()
  player.press("Q")
  expect player.session.has_quit()
}

test "each key is labeled with its dancer and its leap" {
  var player = Player()
  screen = player.frame().text()
  expect screen.contains("HEAD  D  long  F  short") and screen.contains("J  short  K  long TAIL")
}

test "the first screen says how to play" {
  var player = Player()
  screen = player.frame().text()
  expect screen.contains("Your left hand is the head") and screen.contains("Space: start")
  expect screen.contains("Q quit")
}

test "the title screen doesn't show the demonstration's level and applause as the player's" {
  var player = Player()
  player.wait(5s)
  screen = player.frame().text()
  expect player.game.performance.crowd.applause > 0
  expect screen.contains("Demonstration") and screen.contains("Best 0")
  expect not screen.contains("Level") and not screen.contains("Applause")
  expect not screen.contains("Pole 1") and not screen.contains(" of 20")
}

test "the screen catches up with the drum every 25 ms" {
  var player = Player()
  player.press(" ")
  for frame in 1..=25 {
    player.wait(25ms)
    expect player.game.performance.tick == 4 * frame
  }
}

// stage.tests checks what's on the stage, and this that it reaches the screen.
test "the stage on the screen is that of the dance as it is now" {
  var player = Player()
  for typed in [" ", "f", "", "j", "", "d", "", ""] {
    player.press(typed, then: 330ms)
    var frame = tui.Frame.new((80, 21))
    stage.draw(edit frame, player.game.performance, palette_for(:ansi256))
    (screen, scene) = (pixels_of(player.frame()), pixels_of(frame))

    // The corner has the tail's place, and after a loss, the counts and the keys that rehearse.
    has_ended = player.game.performance.lion.outcome is not none
    (text_width, text_height) = if has_ended { (32, 12) } else { (14, 2) }
    for y in 0..scene.height {
      for x in 0..scene.width {
        if x >= text_width or y >= text_height { expect screen.at(x, y + 4) == scene.at(x, y) }
      }
    }
  }
}

test "the meter shows the lion's own strain, and is full just when the cloth tears" {
  var player = Player()
  player.press(" d")
  for _ in 0..60 {
    player.wait(25ms)
    screen = player.frame().text()
    lion = player.game.performance.lion
    expect screen.contains(" {lion.strain()}%")
    expect screen.lines()[0].count("█") == lion.strain() * 16 / 100
    expect screen.contains("100%") == (lion.outcome == :torn)
    expect screen.contains("░") == (lion.outcome != :torn)
    expect screen.contains("The cloth tore") == (lion.outcome == :torn)
  }

  expect player.game.performance.lion.outcome == :torn
}

test "a fall is explained, and Space starts again" {
  var player = Player()
  player.press(" j", then: 1s)
  expect player.frame().text().contains("The tail ran into the head")
  player.press(" ")
  expect player.slots() == (1, 0) and not player.frame().text().contains("The tail ran")
}

test "a leap into a gap is blamed on the dancer who made it" {
  (typed, news) = each(("fj", "The head leapt where"), ("dk", "The tail leapt where"))
  var player = Player()
  player.press(" ")
  while player.lit_keys() == "FJ" { player.press("fj", then: 625ms) }
  player.press(typed, then: 2s)
  expect player.frame().text().contains(news)
}
