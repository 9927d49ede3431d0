// A player for the tests, who presses keys and reads the screen of a game with seed 7. A Session
// runs the view with no terminal.
import extra/term_ui as ui
import extra/tui { Frame }
import ../game { Game }
import ../lion { Half }
import ../view
import ./script { first_course, taps_in, time_of }

pub type Player { pub game: Game, pub session: ui.Session, now: Duration = 0s }

pub fn Player.new(size: (Int, Int) = (80, 24)) -> Player {
  var player = Player { game: Game.new(7), session: ui.Session.new(size) }
  _ = player.frame()
  player
}

pub fn Player.frame(edit self) -> Frame {
  edit game = @game
  @session.render((edit provider) => with ui.View = edit provider {
    view.play(edit game)
    view.draw(game, :ansi256)
  })
}

pub fn Player.wait(edit self, time: Duration) {
  require time >= 0s

  @now += time
  @session.advance(time)
  _ = @frame()
}

// Types the keys all at once, and lets time pass.
pub fn Player.press(edit self, typed: Str, then: Duration = 0s) {
  @session.send_keys(typed, uses_alt: false)
  _ = @frame()
  @wait(then)
}

// Waits for this beat of the dance that's on the stage.
pub fn Player.wait_until(edit self, beats: F64) {
  @wait(@game.performance.start + time_of(beats, @game.performance.beats_per_minute()) - @now)
}

// Follows a script, as script.tests describes one, and stops on the beat `until`.
pub fn Player.dance(edit self, steps: Str, until: F64) {
  for (beats, typed) in taps_in(steps, until) {
    @wait_until(beats)
    @press(typed)
  }

  @wait_until(until)
}

// Starts the first run, and loses it when the head leaps the first wide gap alone.
pub fn Player.lose_run(edit self) {
  @press(" ")
  @dance(first_course, until: 5.0)
  @dance("6:d", until: 8.0)
}

// Presses the lit keys on every second beat, until the dance ends.
pub fn Player.follow_lit_keys(edit self) {
  for _ in 0..44 {
    if @game.performance.lion.outcome is not none { return }
    @press(@lit_keys(), then: 1m * 2 / @game.performance.beats_per_minute())
  }
}

pub fn Player.slots(self) -> (Int, Int) {
  (@game.performance.lion.head.slot, @game.performance.lion.tail.slot)
}

// Expects each of these somewhere in the frame, as whole words.
pub fn expect_shown(frame: Frame, phrases: [Str]) {
  screen = frame.text().replace("\n", " ") + " "
  for phrase in phrases { expect screen.contains(" {phrase} ") }
}

pub fn Player.expect_shown(edit self, phrases: [Str]) { expect_shown(@frame(), phrases) }

// Returns the line under the meter.
pub fn Player.message(edit self) -> Text {
  screen = @frame().text()
  screen.lines()[1].trim()
}

// Returns the keys in the bottom row that are on gold.
pub fn Player.lit_keys(edit self) -> Text {
  rows = @frame().runs()
  rows[rows.size - 1]
    .filter(run => run.style.background == :numbered(220))
    .map(run => "{run.text.trim()}")
    .join("")
}

// Returns the hands on whose side of the screen it says "too soon".
pub fn Player.told_too_soon(edit self) -> List<Half> {
  frame = @frame()
  Half.all.filter(half => frame.text().lines().any(line => {
    cells = line.char_list()
    side = if half is :head {
      cells.first_items(frame.columns / 2)
    } else {
      cells[min(frame.columns / 2, cells.size)..]
    }

    side.map(cell => "{cell}").join("").contains("too soon")
  }))
}

// Returns the early, on the beat and late counts on the screen, for the head and then the tail.
pub fn Player.counts(edit self) -> List<Int> {
  screen = @frame().text()
  lines = screen.lines()
  top = lines.find_where(line => line.contains("early  on the beat  late")) else return []
  expect lines[top + 1].starts_with(" Head ") and lines[top + 2].starts_with(" Tail ")
  lines[top + 1..top + 3].flat_map(line => line.words().filter_map(word => word.to_int()))
}
