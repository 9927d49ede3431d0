// The text fits and hides nothing at 80 by 24, and no size of screen crashes the game.
import extra/tui
import ../helpers { pixels_of }
import ../lion { Half }
import ../palette { palette_for }
import ../picture { Paint }
import ../stage
import ./player { Player }
import ./script { beat }

// No text may hide these paints: the lion, the poles' tops, the drum's skin and the sparks.
const unhidden_paints: [Paint] = [220, 214, 208, 202, 196, 172, 160, 231, 29, 153, 180, 227]

const keys_to_try: [Str] = [" ", "d", "f", "j", "k", "fj", "dj", "r", "1", "8", "-", "+", "\x1b"]

fn Player.expect_nothing_hidden(edit self) {
  var frame = tui.Frame.new((80, 21))
  stage.draw(edit frame, @game.performance, palette_for(:ansi256))
  (screen, scene) = (pixels_of(@frame()), pixels_of(frame))
  for y in 0..scene.height {
    for x in 0..scene.width {
      if scene.at(x, y) is some(paint) and unhidden_paints.has(paint) {
        expect screen.at(x, y + 4) == paint
      }
    }
  }

  performance = @game.performance
  @expect_shown(["Level {performance.level}", "Applause {performance.crowd.applause}"])
  @expect_shown(["HEAD  D  long  F  short", "J  short  K  long TAIL   Q quit"])
  if performance.lion.outcome != :won { @expect_shown(["Strain", "{performance.lion.strain()}%"]) }
}

test "at 80 by 24, no text hides the dance, from the first leap to the end of a fall" {
  var player = Player()
  player.press(each(" ", "3-", "8"))
  for _ in 0..each(0, 3, 7) { player.press(player.lit_keys(), then: 2 * beat) }
  player.press(each("d", "k"))
  for _ in 0..8 {
    player.expect_nothing_hidden()
    player.wait(400ms)
  }
}

test "the longest course can be rehearsed to the lettuce at any speed, with nothing hidden" {
  var player = Player()
  player.press(each("8", "8-", "8--"))
  for _ in 1..=43 {
    player.expect_nothing_hidden()
    player.press(player.lit_keys(), then: 2m / player.game.performance.beats_per_minute() + 5ms)
  }

  // This is after the head has sprung back, and before the confetti.
  player.wait(800ms)
  player.expect_nothing_hidden()
  player.expect_shown(["The lion has the lettuce!", "Pole 44 of 44"])
  counts = player.counts()
  expect counts[..3].sum() == 43 and counts[3..].sum() == 43
}

test "too soon hides neither the keys, the meter nor the word on the last landing" {
  var player = Player()
  player.press(" fj", then: beat)
  player.press("fj", then: 200ms)
  player.press("fj")
  expect player.told_too_soon() == [Half.head, Half.tail]
  lines = player.frame().text().lines().map(line => "{line}")
  expect lines[0].contains("Strain ░░░░░░░░░░░░░░░░   0%")
  expect lines[23].contains(
    "HEAD  D  long  F  short  on the beat   J  short  K  long TAIL   Q quit"
  )
}

test "a Best of five digits still fits on the title screen" {
  var player = Player(), now = 0s
  for _ in 0..8 {
    player.game.go_on(now)
    for _ in 0..44 {
      lion = player.game.performance.lion
      for half in Half.all {
        player.game.tap(half, lion.course.leap_from(lion.dancer(half).slot), now)
      }

      now += 2m / player.game.performance.beats_per_minute()
      player.game.advance_to(now + 5ms)
    }
  }

  best = player.game.best()
  player.game.go_on(now)
  player.game.tap(:tail, :short, now)
  player.game.advance_to(now + 1s)
  player.press("1\x1b")
  expect best >= 10_000
  player.expect_shown(["Demonstration", "Strain", "Best {best}"])
}

test "a narrow top line has only the meter, and the rest comes back when there's room" {
  var player = Player((60, 20))
  player.press(" ")
  player.dance("1:f", until: 3.0)
  meter = "Strain ██████████░░░░░░  66%"
  expect player.frame().text().lines()[0].trim() == meter
  player.expect_shown(["Bring the tail up.", "Pole 1 of 16"])

  player.session.resize((80, 24))
  screen = player.frame().text()
  for shown in ["Level 1  Best 10", meter, "Applause 10 ×1"] {
    expect screen.lines()[0].contains(shown)
  }

  player.expect_shown(["Bring the tail up.", "Pole 1 of 16"])
}

test "any keys can be pressed on a screen of any size" (
  columns: u8,
  rows: u8,
  steps: List<(u8, u8)>,
) {
  var player = Player((Int(columns), rows / 4))
  for (key, wait) in steps.first_items(12) {
    player.press(keys_to_try[Int(key) % keys_to_try.size], then: 10ms * Int(wait))
  }
}

test "the whole demonstration can be drawn, from its first leap to its feast" {
  var player = Player(each((1, 1), (20, 6), (80, 24), (161, 47)))
  for _ in 0..60 { player.wait(370ms) }
  expect player.game.is_demonstration()
}
