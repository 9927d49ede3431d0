import ./course { Height }
import ./helpers { pixels_of, readme_allows }
import ./lion { Half }
import ./picture { Paint }
import ./playtests/player { Player }
import ./playtests/script { beat, first_course }
import ./teacher { leap_from }

test "each key launches its own dancer, and no other key does" {
  (typed, slots) = each(("f", (2, 0)), ("d", (3, 0)), ("j", (1, 1)), ("k", (1, 2)), ("x", (1, 0)))
  var player = Player()
  player.press(" " + typed)
  expect player.slots() == slots
}

test "both hands count when their keys arrive together, or within one frame" {
  (first, second) = each(("fj", ""), ("jf", ""), ("f", "j"), ("j", "f"), ("F", "J"))
  var player = Player()
  player.press(" ", then: 1s)
  player.press(first, then: 3ms)
  player.press(second, then: 2s)
  expect player.slots() == (2, 1) and player.game.performance.lion.outcome is none
}

const keys_to_try: [Str] = [" ", "d", "f", "j", "k", "fj", "dj", "r", "1", "8", "-", "+", "\x1b"]

test "any keys can be pressed on a screen of any size" (
  columns: u8,
  rows: u8,
  steps: List<(u8, u8)>,
) {
  var player = Player((Int(columns), rows / 4))
  for (key, wait) in steps.first_items(12) {
    player.press(keys_to_try[Int(key) % keys_to_try.size], then: 10ms * Int(wait))
  }
}

test "the meter shows the lion's own strain, and is full just when the cloth tears" {
  var player = Player()
  player.press(" d")
  for _ in 0..60 {
    player.wait(25ms)
    screen = player.frame().text()
    lion = player.game.performance.lion
    expect screen.contains(" {lion.strain()}%")
    expect screen.lines()[0].count("█") == lion.strain() * 16 / 100
    expect screen.contains("100%") == (lion.outcome == :torn)
    expect screen.contains("░") == (lion.outcome != :torn)
    expect screen.contains("The cloth tore") == (lion.outcome == :torn)
  }

  expect player.game.performance.lion.outcome == :torn
}

// stage.tests checks what's on the stage, and this that it reaches the screen.
test "the stage on the screen is that of the dance as it is now" {
  var player = Player()
  for typed in [" ", "f", "", "j", "", "d", "", ""] {
    player.press(typed, then: 330ms)
    var frame = tui.Frame.new((80, 21))
    stage.draw(edit frame, player.game.performance, :ansi256)
    (screen, scene) = (pixels_of(player.frame()), pixels_of(frame))

    // The corner has the tail's place, and after a loss, the counts and the keys that rehearse.
    has_ended = player.game.performance.lion.outcome is not none
    (text_width, text_height) = if has_ended { (32, 12) } else { (14, 2) }
    for y in 0..scene.height {
      for x in 0..scene.width {
        if x >= text_width or y >= text_height { expect screen.at(x, y + 4) == scene.at(x, y) }
      }
    }
  }
}

test "a landing on the beat shows as applause" {
  var player = Player()
  player.press(" fj", then: 1s)
  expect player.frame().text().contains("Applause 20 ×1")
}

test "a fall is explained, and Space starts again" {
  var player = Player()
  player.press(" j", then: 1s)
  expect player.frame().text().contains("The tail ran into the head")
  player.press(" ")
  expect player.slots() == (1, 0) and not player.frame().text().contains("The tail ran")
}

test "a leap into a gap is blamed on the dancer who made it" {
  (typed, news) = each(("fj", "The head leapt where"), ("dk", "The tail leapt where"))
  var player = Player()
  player.press(" ")
  while player.lit_keys() == "FJ" { player.press("fj", then: 625ms) }
  player.press(typed, then: 2s)
  expect player.frame().text().contains(news)
}

test "the best applause stays on the screen in the next run" {
  var player = Player()
  player.press(" fj", then: 1s)
  player.press("j", then: 1s)
  player.press(" ")
  screen = player.frame().text()
  expect screen.contains("Level 1  Best 20 ") and screen.contains("Applause 0 ")
}

test "Enter starts as Space does, and a capital Q quits" {
  var player = Player()
  player.press("\r")
  expect not player.game.is_demonstration() and not player.session.has_quit()
  player.press("Q")
  expect player.session.has_quit()
}

test "each key is labeled with its dancer and its leap" {
  var player = Player()
  screen = player.frame().text()
  expect screen.contains("HEAD  D  long  F  short") and screen.contains("J  short  K  long TAIL")
}

test "a player who just presses the lit keys wins the first course" {
  var player = Player()
  player.press(" ")
  for _ in 0..15 { player.press(player.lit_keys(), then: 1250ms) }
  expect player.frame().text().contains("The lion has the lettuce!")
}

test "the lit keys are safe to press on the beat after the head leaps a wide gap" {
  var player = Player()
  player.press(" ")
  while player.lit_keys() == "FJ" { player.press("fj", then: 625ms) }
  player.press("dj", then: 625ms)

  // The tail has landed, and the head has a beat still to fly.
  player.press(player.lit_keys(), then: 3s)
  expect player.game.performance.lion.outcome is none
  expect player.lit_keys() == "FK"
}

test "the screen catches up with the drum every 25 ms" {
  var player = Player()
  player.press(" ")
  for frame in 1..=25 {
    player.wait(25ms)
    expect player.game.performance.tick == 4 * frame
  }
}

test "the first screen says how to play" {
  var player = Player()
  screen = player.frame().text()
  expect screen.contains("Your left hand is the head") and screen.contains("Space: start")
  expect screen.contains("Q quit")
}

test "the title screen doesn't show the demonstration's level and applause as the player's" {
  var player = Player()
  player.wait(5s)
  screen = player.frame().text()
  expect player.game.performance.crowd.applause > 0
  expect screen.contains("Demonstration") and screen.contains("Best 0")
  expect not screen.contains("Level") and not screen.contains("Applause")
  expect not screen.contains("Pole 1") and not screen.contains(" of 20")
}

test "each landing says how it was timed" {
  (delay, word) = each((0ms, "on the beat"), (200ms, "late"), (450ms, "early"))
  var player = Player()
  player.press(" ", then: delay)
  player.press("f", then: 700ms)
  expect player.frame().text().contains(word)
}

test "the whole demonstration can be drawn, from its first leap to its feast" {
  var player = Player(each((1, 1), (20, 6), (80, 24), (161, 47)))
  for _ in 0..60 { player.wait(370ms) }
  expect player.game.is_demonstration()
}

// Starts the first run, and stops on beat 6, as the head leaps the first wide gap.
fn Player.approach(edit self) {
  @press(" ")
  @dance(first_course, until: 6.0)
}

// Expects that the lion has just landed past the first wide gap, with every landing applauded.
fn Player.expect_crossed(edit self) {
  lion = @game.performance.lion
  expect lion.outcome is none and (lion.head.position(), lion.tail.position()) == (900, 800)
  expect @game.performance.crowd.last_landing_tick == 900
  screen = @frame().text()
  expect screen.contains("Applause 315 ") and screen.contains(" 0%")
}

test "both hands count on the beat after the head leaps a wide gap" {
  var player = Player()
  player.approach()
  player.wait(beat)
  player.press(each("fk", "kf"), then: 2 * beat)
  player.expect_crossed()
}

test "the hands can be 100 ms apart there, in either order" {
  (wait, first, second) = each((beat - 100ms, "f", "k"), (beat, "k", "f"))
  var player = Player()
  player.approach()
  player.wait(wait)
  player.press(first, then: 100ms)
  expect player.told_too_soon() == if first == "f" { [Half.head] } else { [] }
  player.press(second)
  expect player.told_too_soon() == []
  player.wait(beat * 3 / 2 - wait - 100ms)
  expect player.told_too_soon() == []
  player.wait(beat * 3 / 2)
  player.expect_crossed()
}

test "taps that are half a beat apart aren't a pair" {
  var player = Player()
  player.approach()
  player.wait(beat / 2)
  player.press("f", then: beat / 2)
  player.press("k")
  expect player.told_too_soon() == [Half.head]
  player.wait(2 * beat)
  screen = player.frame().text()
  expect screen.contains("The tail ran into the head") and screen.contains("Applause 210 ")
}

test "a dancer who has a tap waiting ignores another" {
  var player = Player()
  player.approach()
  player.wait(beat)
  player.press("fk", then: beat * 9 / 10)
  player.press("f")
  expect player.told_too_soon() == [Half.head]
  player.wait(beat * 11 / 10)
  player.expect_crossed()
}

test "a spare tap is forgiven if it has no partner that counts" {
  (wait, spare, hands) = each((100ms, "f", 1), (219ms, "fj", 2))
  var player = Player()
  player.press(" ", then: beat)
  player.press("fj", then: wait)
  player.press(spare)
  expect player.told_too_soon() == Half.all.first_items(hands)
  player.wait(3 * beat)
  expect player.slots() == (2, 1) and player.frame().text().contains("Applause 20 ")
  expect player.game.performance.crowd.streak == 2
}

test "a tap that the course needed can take the partner of the next, as README.md says" {
  var player = Player()
  player.press(" ")
  player.dance("1:f 1.8:j 2:f 2.05:j", until: 2.05)
  expect player.told_too_soon() == [Half.tail]
  player.wait(2 * beat)
  expect player.slots() == (3, 1)
}

test "an ignored tap is called too soon for a beat, on its own side of any wide screen" {
  (key, half) = each(("f", Half.head), ("j", Half.tail))
  var player = Player(each((40, 12), (80, 24), (161, 47)))
  player.press(" fj", then: 200ms)
  player.press(key, then: beat - 25ms)
  expect player.told_too_soon() == [half]
  player.wait(25ms)
  expect player.told_too_soon() == []
}

test "too soon hides neither the keys, the meter nor the word on the last landing" {
  var player = Player()
  player.press(" fj", then: beat)
  player.press("fj", then: 200ms)
  player.press("fj")
  expect player.told_too_soon() == [Half.head, Half.tail]
  lines = player.frame().text().lines().map(line => "{line}")
  expect lines[0].contains("Strain ░░░░░░░░░░░░░░░░   0%")
  expect lines[23].contains(
    "HEAD  D  long  F  short  on the beat   J  short  K  long TAIL   Q quit"
  )
}

test "too soon is shown after the first level, but not for the lettuce or between dances" {
  var player = Player()
  player.press("ff")
  expect player.told_too_soon() == []

  player.press(" ")
  for _ in 0..14 { player.press(player.lit_keys(), then: 2 * beat) }
  player.press(player.lit_keys(), then: 200ms)
  player.press("f")
  expect player.game.performance.lion.is_bound_for_lettuce(:head) and player.told_too_soon() == []

  player.wait(2 * beat)
  player.press("jj")
  expect player.game.performance.lion.outcome == :won and player.told_too_soon() == []

  player.press(" ff")
  expect player.game.performance.level == 2 and player.told_too_soon() == [Half.head]
}

test "the tail's place is shown from the start, and moves as the tail lands" {
  var player = Player()
  player.press(" fj", then: beat - 25ms)
  player.expect_shown(["Pole 1 of 16"])
  player.wait(25ms)
  player.expect_shown(["Pole 2 of 16"])
}

test "the tail's place and the counts stay on the screen after a tear, until the player moves on" {
  var player = Player()
  player.lose_run()
  player.expect_shown(["The cloth tore!", "Applause 140", "Pole 6 of 16"])
  player.press("fj", then: 1m)
  expect player.counts() == [0, 5, 0, 0, 5, 0]
  player.press(" ")
  expect player.counts() == []
}

test "each hand's landings are counted as early, on the beat or late" {
  var player = Player()
  player.press(" ")
  player.dance("1:f 1.3:j 2.7:f 3:j 5:j", until: 7.0)
  player.expect_shown(["The tail ran into the head,", "Applause 20", "Pole 3 of 16"])
  expect player.counts() == [1, 1, 0, 0, 1, 1]
}

test "a missed pole isn't counted, and nor is the landing that's made with it" {
  var player = Player()
  player.press(" ")
  for _ in 0..6 { player.press("fj", then: beat) }
  player.expect_shown(["The head leapt where", "Pole 6 of 16"])
  expect player.counts() == [0, 5, 0, 0, 5, 0]
}

// Presses the lit keys on every second beat, until the dance ends.
fn Player.follow_lit_keys(edit self) {
  for _ in 0..44 {
    if @game.performance.lion.outcome is not none { return }
    @press(@lit_keys(), then: 1m * 2 / @game.performance.beats_per_minute())
  }
}

test "the counts are of one course alone" {
  var player = Player()
  player.press(" ")
  player.follow_lit_keys()
  expect player.counts() == [0, 15, 0, 0, 15, 0]
  player.press(" j", then: 1s)
  expect player.game.performance.level == 2 and player.counts() == [0, 0, 0, 0, 0, 0]
}

// From the mark that `lose_run` leaves, this goes as far as the head's leap over the wide gap.
const run_up = "1-2:fj 3:dj"

fn Player.course(self) -> List<Height?> { @game.performance.lion.course.slots }

test "R rehearses the lost course, from two poles before the tail's place" {
  var player = Player()
  player.lose_run()
  lost = player.course()
  player.press(each("r", "R"))
  player.expect_shown(["Rehearsal  Level 1", "Speed 100%", "Pole 4 of 16", "Applause 0"])
  expect player.course() == lost and player.lit_keys() == "FJ" and player.counts() == []
}

test "R begins at pole 1 after an early fall" {
  var player = Player()
  player.press(" ")
  player.dance("1:f 1.3:j 2.7:f 3:j 5:j", until: 7.0)
  player.press("r")
  player.expect_shown(["Rehearsal  Level 1", "Pole 1 of 16"])
}

test "R rehearses a later course at its own level, with none of the run's applause" {
  var player = Player()
  player.press(" ")
  player.follow_lit_keys()
  player.press(" j", then: 1s)
  lost = player.course()
  player.press("r")
  player.expect_shown(["Rehearsal  Level 2", "Pole 1 of 20", "Applause 0"])
  expect player.course() == lost and player.lit_keys() == "FJ"
}

test "the lettuce ends an attempt, and leads back to pole 1 of the same course" {
  var player = Player()
  player.lose_run()
  player.press("r")
  course = player.course()
  player.dance("{run_up} 5:fk 7-10:fj 11:dj 13:fk 15:fj 16:dj", until: 18.0)
  player.expect_shown(["The lion has the lettuce!", "Applause 910", "Pole 16 of 16"])
  expect player.counts() == [0, 12, 0, 0, 12, 0]
  player.press(each(" ", "\r"))
  player.expect_shown(["Rehearsal  Level 1", "Pole 1 of 16", "Applause 0"])
  expect player.course() == course
  player.press("\x1b")
  player.expect_shown(["Demonstration", "Best 140"])
}

test "a fall moves the mark on, even to a wide gap, and never back" {
  var player = Player()
  player.lose_run()
  player.press("r")
  player.dance("{run_up} 5:fk 7:fj 9:j", until: 11.0)
  player.expect_shown(["The tail ran into the head,", "Applause 185", "Pole 9 of 16"])
  player.press(" ")
  player.expect_shown(["Pole 7 of 16", "66%"])
  expect player.lit_keys() == "FK"

  player.dance("1:f", until: 3.0)
  player.expect_shown(["The cloth tore!"])
  expect player.counts() == [0, 0, 0, 0, 0, 0]
  player.press(" ")
  player.expect_shown(["Pole 7 of 16"])
  player.dance("1:fk", until: 3.0)
  player.expect_shown(["Applause 35", "Pole 8 of 16", "0%"])
}

test "Space and Enter do nothing in mid-attempt" {
  var player = Player()
  player.press("1fj", then: beat)
  player.press(" \r")
  player.expect_shown(["Pole 2 of 16", "Applause 20"])
}

test "1 to 8 rehearse a level, from the title screen, a lost run or a rehearsal" {
  (level, before) = (each(1..=8), each("", " j", "3", "3j"))
  var player = Player()
  player.press(before, then: 1s)
  player.press("{level}")
  player.expect_shown(["Rehearsal  Level {level}", "Pole 1 of {12 + 4 * level}"])
  expect player.lit_keys() == "FJ" and player.frame().text().contains("Tap the lit keys")
}

test "Esc leaves a rehearsal at any moment" {
  var player = Player()
  player.press(each("2", "2fj", "2j"), then: each(200ms, 2s))
  player.press("\x1b")
  player.expect_shown(["Demonstration", "Best 0", "Space: start"])
}

// Expects that these keys leave the screen and the dance as they would have been.
fn Player.expect_ignored(edit self, typed: Str) {
  for key in typed.chars {
    (screen, start) = (@frame().text(), @game.performance.start)
    @press("{key}")
    expect @frame().text() == screen and @game.performance.start == start
  }
}

test "the rehearsal keys do nothing during a run, or between its courses" {
  var player = Player()
  player.press(" fj", then: 2 * beat)
  player.expect_ignored("3r-+\x1b")
  player.follow_lit_keys()
  player.expect_ignored("3r-+\x1b")
  applause = player.game.performance.crowd.applause
  player.press(" ")
  player.expect_shown(["Level 2", "Applause {applause}", "Pole 1 of 20"])
  expect applause > 0 and player.counts() == []
}

test "a rehearsal key does nothing where it has no job" {
  (before, typed) = each(("", "r-+\x1b09"), (" j", "-+\x1b09"), ("2", "r+=09"), ("2--j", "r-09"))
  var player = Player()
  player.press(before, then: 1s)
  player.expect_ignored(typed)
}

// Returns the keys that the screen names, other than those that dance or quit.
fn Player.named_keys(edit self) -> Text {
  screen = @frame().text()
  ["Space", "1-8", "R", "-", "+", "Esc"].filter(key => screen.contains(" {key}: ")).join(" ")
}

test "the screen names the keys that work" {
  (typed, named) = each(
    ("", "Space 1-8"),
    (" ", ""),
    (" j", "Space 1-8 R"),
    ("4", "1-8 - Esc"),
    ("4-", "1-8 - + Esc"),
    ("4--", "1-8 + Esc"),
    ("4j", "Space 1-8 - Esc"),
  )

  var player = Player()
  player.press(typed, then: 1s)
  expect player.named_keys() == named
}

test "only Space is named between the courses of a run" {
  var player = Player()
  player.press(" ")
  player.follow_lit_keys()
  expect player.named_keys() == "Space"
}

const slow_beat = 1250ms

// Dances the run-up at half speed, and then taps K on beat 4, with F this long before it.
fn Player.hurry_head(edit self, ahead: Duration) {
  @dance(run_up, until: 3.0)
  @wait(slow_beat - ahead)
  @press("f", then: ahead)
  @press("k")
}

test "a slower drum has longer beats, but a pair is still 190 ms" {
  var player = Player()
  player.lose_run()
  player.press("r---")
  player.expect_shown(["Speed 50%"])
  player.hurry_head(150ms)
  expect player.told_too_soon() == []
  player.wait(2 * slow_beat - 25ms)
  player.expect_shown(["Applause 75"])
  player.wait(25ms)
  player.expect_shown(["Applause 145"])

  player.press("+-")
  player.expect_shown(["Speed 50%", "Pole 4 of 16", "Applause 0"])
  player.hurry_head(250ms)
  expect player.told_too_soon() == [Half.head]
  player.wait(2 * slow_beat)
  player.expect_shown(["The tail ran into the head,", "Applause 75"])
  player.press(" ")
  player.expect_shown(["Speed 50%", "Pole 5 of 16"])
}

test "a change of speed after a fall or a win begins at the mark that it left" {
  var player = Player()
  player.lose_run()
  player.press("r")
  player.dance("{run_up} 5:fk 7:fj 9:j", until: 11.0)
  player.press("-")
  player.expect_shown(["Speed 75%", "Pole 7 of 16"])
  player.follow_lit_keys()
  player.press(each("+", "="))
  player.expect_shown(["Speed 100%", "Pole 1 of 16"])
}

// Listens to the drum for a minute, and returns how many beats it made.
fn Player.tempo(edit self) -> Int {
  before = @game.performance.tick
  @wait(1m)
  (@game.performance.tick - before) / 100
}

test "the speed is kept for later rehearsals, and runs are at full tempo" {
  var player = Player(), unrehearsed = Player()
  player.press("8")
  player.expect_shown(["Rehearsal  Level 8", "Pole 1 of 44"])
  player.press("-")
  expect player.tempo() == 114
  player.press("3")
  player.expect_shown(["Pole 1 of 24", "Speed 75%"])
  expect player.tempo() == 84

  player.press("\x1b ")
  unrehearsed.press(" ")
  player.expect_shown(["Level 1  Best 0", "Pole 1 of 16"])
  expect player.course() == unrehearsed.course() and player.tempo() == 96
  player.press("j", then: 1s)
  player.press("r")
  expect player.tempo() == 72
}

test "the next run is the same whether or not the player rehearses first" {
  var player = Player(), unrehearsed = Player()
  player.lose_run()
  player.press("r")
  player.follow_lit_keys()
  for typed in [" j", " d", "5", "-", "\x1b"] { player.press(typed, then: 2s) }
  player.press(" ")

  unrehearsed.lose_run()
  unrehearsed.press(" ")
  player.expect_shown(["Level 1  Best 140", "Applause 0"])
  expect player.course() == unrehearsed.course() and player.tempo() == 96
}

// The paints of the lion, the poles' tops, the drum's skin and the sparks.
const dance_paints: [Paint] = [220, 214, 208, 202, 196, 172, 160, 231, 29, 153, 180, 227]

fn Player.expect_nothing_hidden(edit self) {
  var frame = tui.Frame.new((80, 21))
  stage.draw(edit frame, @game.performance, :ansi256)
  (screen, scene) = (pixels_of(@frame()), pixels_of(frame))
  for y in 0..scene.height {
    for x in 0..scene.width {
      if scene.at(x, y) is some(paint) and dance_paints.has(paint) {
        expect screen.at(x, y + 4) == paint
      }
    }
  }

  performance = @game.performance
  @expect_shown(["Level {performance.level}", "Applause {performance.crowd.applause}"])
  @expect_shown(["HEAD  D  long  F  short", "J  short  K  long TAIL   Q quit"])
  if performance.lion.outcome != :won { @expect_shown(["Strain", "{performance.lion.strain()}%"]) }
}

test "at 80 by 24, no text hides the dance, from the first leap to the end of a fall" {
  var player = Player()
  player.press(each(" ", "3-", "8"))
  for _ in 0..each(0, 3, 7) { player.press(player.lit_keys(), then: 2 * beat) }
  player.press(each("d", "k"))
  for _ in 0..8 {
    player.expect_nothing_hidden()
    player.wait(400ms)
  }
}

test "the longest course can be rehearsed to the lettuce at any speed, with nothing hidden" {
  var player = Player()
  player.press(each("8", "8-", "8--"))
  for _ in 1..=43 {
    player.expect_nothing_hidden()
    player.press(player.lit_keys(), then: 2m / player.game.performance.beats_per_minute() + 5ms)
  }

  // This is after the head has sprung back, and before the confetti.
  player.wait(800ms)
  player.expect_nothing_hidden()
  player.expect_shown(["The lion has the lettuce!", "Pole 44 of 44"])
  counts = player.counts()
  expect counts[..3].sum() == 43 and counts[3..].sum() == 43
}

test "a Best of five digits still fits on the title screen" {
  var player = Player(), now = 0s
  for _ in 0..8 {
    player.game.go_on(now)
    for _ in 0..44 {
      lion = player.game.performance.lion
      for half in Half.all {
        player.game.tap(half, leap_from(lion.course, lion.dancer(half).slot), now)
      }

      now += 2m / player.game.performance.beats_per_minute()
      player.game.advance_to(now + 5ms)
    }
  }

  best = player.game.best()
  player.game.go_on(now)
  player.game.tap(:tail, :short, now)
  player.game.advance_to(now + 1s)
  player.press("1\x1b")
  expect best >= 10_000
  player.expect_shown(["Demonstration", "Strain", "Best {best}"])
}

// Starts the first run, and stops on beat 19, with the head on the last pole.
fn Player.reach_last_pole(edit self) {
  @press(" ")
  @dance(first_course, until: 18.0)
  @wait_until(19.0)
  @expect_shown(["Applause 1010"])
}

fn Player.expect_no_envelope(edit self) { expect not @frame().text().contains("envelope") }

test "the winning landing brings one red envelope, which is announced until the player moves on" {
  var player = Player()
  player.reach_last_pole()
  player.press("dj", then: beat)
  player.expect_shown(["Applause 1060"])
  player.expect_no_envelope()
  player.wait(beat)
  for typed in ["fj", "d", "dk", ""] {
    player.expect_shown(["Applause 1285", "Best 1285"])
    expect player.message() == "The lion has the lettuce! Red envelope: +100  Space: next course"
    expect player.counts() == [0, 15, 0, 0, 15, 0]
    player.press(typed, then: 10 * beat)
  }
}

// Leaps both dancers to their next poles on a beat, as soon as both have landed, until the dance
// ends. Returns the applause that those landings earn by themselves.
fn Player.dance_nonstop(edit self) -> Int {
  tempo = @game.performance.beats_per_minute()
  var beats = 0, now = 0s, landings = 0, earned = 0
  while @game.performance.lion.outcome is none {
    @expect_no_envelope()
    lion = @game.performance.lion
    (head, tail) = (leap_from(lion.course, lion.head.slot), leap_from(lion.course, lion.tail.slot))
    for slots in [min(head.slots, tail.slots), max(head.slots, tail.slots)] {
      earned += (if slots == 1 { 10 } else { 25 }) * min(1 + landings / 6, 5)
      landings += 1
    }

    // This is the first frame after the later landing.
    beats += max(head.slots, tail.slots)
    due = 1ms * (60_000 * beats / tempo + 25).round_up(25)
    @press("{keys.key_for(:head, head)}{keys.key_for(:tail, tail)}", then: due - now)
    now = due
  }

  earned
}

test "the envelope carries over to the next course, which has a larger one of its own" {
  var player = Player()
  player.reach_last_pole()
  player.press("dj", then: 2 * beat)
  player.press(" ")
  player.expect_shown(["Level 2", "Applause 1285"])
  total = 1285 + player.dance_nonstop() + 200
  player.expect_shown(["Red envelope: +200", "Applause {total}", "Best {total}"])
}

test "the envelope needs no streak" {
  var player = Player()
  player.reach_last_pole()
  player.wait(6 * beat)
  expect player.game.performance.crowd.streak == 0
  player.press("dj", then: 2 * beat)
  player.expect_shown(["Applause 1145", "Red envelope: +100"])
}

test "a head that hangs from the lettuce has no envelope until the tail lands" {
  var player = Player()
  player.reach_last_pole()
  player.press("d", then: beat * 11 / 10)
  player.press("j", then: beat * 9 / 10)
  player.expect_shown(["Applause 1135"])
  player.expect_no_envelope()

  // The first frame after beat 21.1.
  player.wait(75ms)
  player.expect_shown(["Applause 1285", "Red envelope: +100"])
}

test "a win that lands off the beat has no envelope, and says none" {
  var player = Player()
  player.reach_last_pole()
  player.dance(each("19:d 20.2:j", "19:d 20.4:j"), until: 22.4)
  player.expect_shown(["Applause 1135", "Best 1135"])
  expect player.message() == "The lion has the lettuce! Good fortune to all!  Space: next course"
}

// The head reaches the lettuce, and then the tail leaps where there's no pole.
fn Player.fall_at_lettuce(edit self) {
  @reach_last_pole()
  @dance("19:d 19.3:k", until: 22.3)
}

test "a course that's lost with the head on the lettuce pays no envelope" {
  var player = Player()
  player.fall_at_lettuce()
  player.expect_shown(["The tail leapt where there's no pole!", "Applause 1135", "Best 1135"])
  player.expect_no_envelope()
}

test "a slow attempt from a late mark has the whole envelope, which doesn't reach Best" {
  var player = Player()
  player.fall_at_lettuce()
  player.press("r")
  player.expect_shown(["Pole 13 of 16"])
  player.press("--")
  player.dance("1:fk 3:fj 4:dj", until: 6.0)
  player.expect_shown(["Applause 190", "Red envelope: +100  Space: another attempt"])
  player.press(" ")
  player.expect_shown(["Pole 1 of 16", "Applause 0"])
  player.expect_no_envelope()
  player.press("\x1b")
  player.expect_shown(["Best 1135"])
}

test "the longest announcement fits in 80 columns, and the demonstration makes none" {
  var player = Player()
  player.press("8")
  expect player.dance_nonstop() == 6855 - 800
  player.expect_shown(["Applause 6855"])
  expect player.message() == "The lion has the lettuce! Red envelope: +800  Space: another attempt"

  player.press("\x1b", then: 17s)
  expect player.game.performance.lion.outcome == :won
  expect player.message() == "Lion Dance on Poles  Space: start  1-8: rehearse a level"
  player.expect_shown(["Best 0"])
  player.expect_no_envelope()
}

// On the first rehearsal of level 3, the head lands before a wide gap on beat 15. The tail is in
// the air over another until beat 16.
const to_second_wide_gap = "1-4:fj 5:dj 7:fk 9-11:fj 12:dj 14:fk"

fn rehearsed(taps: Str, until: F64, start: Str = "3") -> Player {
  var player = Player()
  player.press(start)
  player.dance("{to_second_wide_gap} {taps}", until)
  player
}

const astride_words = "The tail has a wide gap to cross. When both keys light, tap them at once."

test "the coach says to wait for a tail that's high over a wide gap, and then calls for it" {
  (until, lit, words) = each(
    (14.9, "", "Wide gap! Leap long when both keys light, and tap them at once."),
    (15.1, "", "Wait for the tail's key to light, then tap it."),
    (15.4, "", "Wait for the tail's key to light, then tap it."),
    (15.6, "J", "Now the tail, before the cloth tears!"),
    (15.85, "", astride_words),
  )

  var player = rehearsed("15:d 15.7:j", until, each("3", "3--"))
  expect player.message() == words and player.lit_keys() == lit
}

test "a tail that waits for its key crosses, and so does one that goes with the head" {
  (tail_at, applause) = each((15.7, 725), (15.0, 840))
  var player = rehearsed("15:d {tail_at}:j", until: 18.0)
  expect player.game.performance.lion.outcome is none
  player.expect_shown(["Pole 13 of 24", "Applause {applause}"])
}

test "the coach doesn't call for a tail whose tap has counted with the head's" {
  var player = rehearsed("15:dj", until: 15.0)
  while player.game.performance.tick <= 1600 {
    expect player.message() == astride_words
    player.wait(25ms)
  }
}

test "the coach says to bring the tail up, unless its tap is waiting" {
  var waiting = Player(), behind = Player()
  waiting.press(" ")
  waiting.dance("1:f 1.2:j 1.6:fj", until: 2.1)
  expect waiting.game.performance.lion.tail.early_tap is not none
  expect waiting.message().starts_with("Tap the lit keys")

  behind.press(" ")
  behind.dance("1:f", until: 2.1)
  expect behind.message() == "Bring the tail up." and behind.lit_keys() == "J"
}

test "a tail that's astride a wide gap crosses if it follows within half a beat" {
  var player = rehearsed("16:dj 18:d 18.4:k", until: 21.0)
  expect player.game.performance.lion.outcome is none
  player.expect_shown(["Pole 14 of 24"])
}

test "README.md's advice allows neither a tail that's too late astride, nor one that's too soon" {
  (earlier, head_at, delay, tail_key, place) =
    each(("16:dj", 18.0, 60, "k", "Pole 13 of 24"), ("", 15.0, 42, "j", "Pole 12 of 24"))

  taps = "{earlier} {head_at}:d {head_at + F64(delay) / 100.0}:{tail_key}"
  var player = rehearsed(taps, until: 21.0)
  player.expect_shown(["The cloth tore!", place])
  expect not readme_allows(rehearsed(earlier, head_at).game.performance.lion, delay)
}
