// Where each rehearsal key works, how the mark and the speed change, and that runs are left alone.
import ../course { Height }
import ../lion { Half }
import ./player { Player }
import ./script { beat }

// From the mark that `lose_run` leaves, this goes as far as the head's leap over the wide gap.
const run_up = "1-2:fj 3:dj"

const slow_beat = 1250ms

// Dances the run-up at half speed, and then taps K on beat 4, with F this long before it.
fn Player.hurry_head(edit self, ahead: Duration) {
  @dance(run_up, until: 3.0)
  @wait(slow_beat - ahead)
  @press("f", then: ahead)
  @press("k")
}

fn Player.course(self) -> List<Height?> { @game.performance.lion.course.slots }

// Listens to the drum for a minute, and returns how many beats it made.
fn Player.tempo(edit self) -> Int {
  before = @game.performance.tick
  @wait(1m)
  (@game.performance.tick - before) / 100
}

// Returns the keys that the screen names, other than those that dance or quit.
fn Player.named_keys(edit self) -> Text {
  screen = @frame().text()
  ["Space", "1-8", "R", "-", "+", "Esc"].filter(key => screen.contains(" {key}: ")).join(" ")
}

// Expects that these keys leave the screen and the dance as they would have been.
fn Player.expect_ignored(edit self, typed: Str) {
  for key in typed.chars {
    (screen, start) = (@frame().text(), @game.performance.start)
    @press("{key}")
    expect @frame().text() == screen and @game.performance.start == start
  }
}

// The keys.

test "1 to 8 rehearse a level, from the title screen, a lost run or a rehearsal" {
  (level, before) = (each(1..=8), each("", " j", "3", "3j"))
  var player = Player()
  player.press(before, then: 1s)
  player.press("{level}")
  player.expect_shown(["Rehearsal  Level {level}", "Pole 1 of {12 + 4 * level}"])
  expect player.lit_keys() == "FJ" and player.frame().text().contains("Tap the lit keys")
}

test "R rehearses the lost course, from two poles before the tail's place" {
  var player = Player()
  player.lose_run()
  lost = player.course()
  player.press(each("r", "R"))
  player.expect_shown(["Rehearsal  Level 1", "Speed 100%", "Pole 4 of 16", "Applause 0"])
  expect player.course() == lost and player.lit_keys() == "FJ" and player.counts() == []
}

test "R rehearses a later course at its own level, with none of the run's applause" {
  var player = Player()
  player.press(" ")
  player.follow_lit_keys()
  player.press(" j", then: 1s)
  lost = player.course()
  player.press("r")
  player.expect_shown(["Rehearsal  Level 2", "Pole 1 of 20", "Applause 0"])
  expect player.course() == lost and player.lit_keys() == "FJ"
}

test "Esc leaves a rehearsal at any moment" {
  var player = Player()
  player.press(each("2", "2fj", "2j"), then: each(200ms, 2s))
  player.press("\x1b")
  player.expect_shown(["Demonstration", "Best 0", "Space: start"])
}

test "Space and Enter do nothing in mid-attempt" {
  var player = Player()
  player.press("1fj", then: beat)
  player.press(" \r")
  player.expect_shown(["Pole 2 of 16", "Applause 20"])
}

test "the rehearsal keys do nothing during a run, or between its courses" {
  var player = Player()
  player.press(" fj", then: 2 * beat)
  player.expect_ignored("3r-+\x1b")
  player.follow_lit_keys()
  player.expect_ignored("3r-+\x1b")
  applause = player.game.performance.crowd.applause
  player.press(" ")
  player.expect_shown(["Level 2", "Applause {applause}", "Pole 1 of 20"])
  expect applause > 0 and player.counts() == []
}

test "a rehearsal key does nothing where it has no job" {
  (before, typed) = each(("", "r-+\x1b09"), (" j", "-+\x1b09"), ("2", "r+=09"), ("2--j", "r-09"))
  var player = Player()
  player.press(before, then: 1s)
  player.expect_ignored(typed)
}

test "the screen names the keys that work" {
  (typed, named) = each(
    ("", "Space 1-8"),
    (" ", ""),
    (" j", "Space 1-8 R"),
    ("4", "1-8 - Esc"),
    ("4-", "1-8 - + Esc"),
    ("4--", "1-8 + Esc"),
    ("4j", "Space 1-8 - Esc"),
  )

  var player = Player()
  player.press(typed, then: 1s)
  expect player.named_keys() == named
}

test "only Space is named between the courses of a run" {
  var player = Player()
  player.press(" ")
  player.follow_lit_keys()
  expect player.named_keys() == "Space"
}

// The mark.

test "R begins at pole 1 after an early fall" {
  var player = Player()
  player.press(" ")
  player.dance("1:f 1.3:j 2.7:f 3:j 5:j", until: 7.0)
  player.press("r")
  player.expect_shown(["Rehearsal  Level 1", "Pole 1 of 16"])
}

test "a fall moves the mark on, even to a wide gap, and never back" {
  var player = Player()
  player.lose_run()
  player.press("r")
  player.dance("{run_up} 5:fk 7:fj 9:j", until: 11.0)
  player.expect_shown(["The tail ran into the head,", "Applause 185", "Pole 9 of 16"])
  player.press(" ")
  player.expect_shown(["Pole 7 of 16", "66%"])
  expect player.lit_keys() == "FK"

  player.dance("1:f", until: 3.0)
  player.expect_shown(["The cloth tore!"])
  expect player.counts() == [0, 0, 0, 0, 0, 0]
  player.press(" ")
  player.expect_shown(["Pole 7 of 16"])
  player.dance("1:fk", until: 3.0)
  player.expect_shown(["Applause 35", "Pole 8 of 16", "0%"])
}

test "the lettuce ends an attempt, and leads back to pole 1 of the same course" {
  var player = Player()
  player.lose_run()
  player.press("r")
  course = player.course()
  player.dance("{run_up} 5:fk 7-10:fj 11:dj 13:fk 15:fj 16:dj", until: 18.0)
  player.expect_shown(["The lion has the lettuce!", "Applause 910", "Pole 16 of 16"])
  expect player.counts() == [0, 12, 0, 0, 12, 0]
  player.press(each(" ", "\r"))
  player.expect_shown(["Rehearsal  Level 1", "Pole 1 of 16", "Applause 0"])
  expect player.course() == course
  player.press("\x1b")
  player.expect_shown(["Demonstration", "Best 140"])
}

test "a change of speed after a fall or a win begins at the mark that it left" {
  var player = Player()
  player.lose_run()
  player.press("r")
  player.dance("{run_up} 5:fk 7:fj 9:j", until: 11.0)
  player.press("-")
  player.expect_shown(["Speed 75%", "Pole 7 of 16"])
  player.follow_lit_keys()
  player.press(each("+", "="))
  player.expect_shown(["Speed 100%", "Pole 1 of 16"])
}

// The speed, and later runs.

test "a slower drum has longer beats, but a pair is still 190 ms" {
  var player = Player()
  player.lose_run()
  player.press("r---")
  player.expect_shown(["Speed 50%"])
  player.hurry_head(150ms)
  expect player.told_too_soon() == []
  player.wait(2 * slow_beat - 25ms)
  player.expect_shown(["Applause 75"])
  player.wait(25ms)
  player.expect_shown(["Applause 145"])

  player.press("+-")
  player.expect_shown(["Speed 50%", "Pole 4 of 16", "Applause 0"])
  player.hurry_head(250ms)
  expect player.told_too_soon() == [Half.head]
  player.wait(2 * slow_beat)
  player.expect_shown(["The tail ran into the head,", "Applause 75"])
  player.press(" ")
  player.expect_shown(["Speed 50%", "Pole 5 of 16"])
}

test "the speed is kept for later rehearsals, and runs are at full tempo" {
  var player = Player(), unrehearsed = Player()
  player.press("8")
  player.expect_shown(["Rehearsal  Level 8", "Pole 1 of 44"])
  player.press("-")
  expect player.tempo() == 114
  player.press("3")
  player.expect_shown(["Pole 1 of 24", "Speed 75%"])
  expect player.tempo() == 84

  player.press("\x1b ")
  unrehearsed.press(" ")
  player.expect_shown(["Level 1  Best 0", "Pole 1 of 16"])
  expect player.course() == unrehearsed.course() and player.tempo() == 96
  player.press("j", then: 1s)
  player.press("r")
  expect player.tempo() == 72
}

test "the next run is the same whether or not the player rehearses first" {
  var player = Player(), unrehearsed = Player()
  player.lose_run()
  player.press("r")
  player.follow_lit_keys()
  for typed in [" j", " d", "5", "-", "\x1b"] { player.press(typed, then: 2s) }
  player.press(" ")

  unrehearsed.lose_run()
  unrehearsed.press(" ")
  player.expect_shown(["Level 1  Best 140", "Applause 0"])
  expect player.course() == unrehearsed.course() and player.tempo() == 96
}
