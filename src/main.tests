// These tests run the real main on a fake terminal. Time is simulated, so waiting takes no time.
import sim
import sockets { FakeSignals }
import system { FakeEnv, FakeLog, FakeStdin, FakeStdout }
import tasks
import unix { FakeTerminal }
import extra/tui
import ./helpers { contrasting_paints, pixels_of, stands_out }
import ./keys { key_for }
import ./playtests/player { Player, expect_shown }
import ./playtests/script { beat, first_course, taps_in, time_of }

with Env = FakeEnv.new(),
  Log = FakeLog.new(),
  Signals = FakeSignals.new(),
  Stdin = FakeStdin { input: [], stays_open: true },
  Stdout, Console = FakeStdout.new(),
  Terminal = FakeTerminal.new()

// Returns what the screen showed just before the program last gave the terminal back.
fn last_frame() -> tui.Frame {
  output = Stdout.out.utf8_lossy()
  visits = output.split_text("\x1b[?1049l").list()
  var pane = tui.Pane.new(80, 24, 0)
  _ = pane.push(visits[visits.size - 2])
  pane.frame(0)
}

fn last_screen() -> Text { last_frame().text() }

test "q quits, and the terminal is put back" {
  // If the q were lost, the program would rightly keep running.
  run_as_written()
  Stdin.after(2s, "q")
  expect main() == 0 and Terminal.mode is :normal
  expect last_screen().contains("Lion Dance")
}

test "a whole course is danced to the lettuce, with the hands a little apart" {
  set_time_limit(120s)
  run_as_written()
  Env.arguments = ["--seed", "7"]
  var same_game = Game.new(7)
  same_game.go_on(0s)
  course = same_game.performance.lion.course

  // Both hands tap on every second beat. A beat at level 1 is 625 ms.
  Stdin.after(1s, " ")
  var now = 1s, tail = 0, head = 1
  head_delay = each(0ms, 10ms, 40ms)
  while head < course.lettuce() {
    now += 1250ms
    (head_leap, tail_leap) = (course.leap_from(head), course.leap_from(tail))
    Stdin.after(now + head_delay, "{key_for(:head, head_leap)}")
    Stdin.after(now + 10ms, "{key_for(:tail, tail_leap)}")
    (head, tail) = (head + head_leap.slots, head)
  }

  Stdin.after(now + 5s, "q")
  expect main() == 0
  expect last_screen().contains("The lion has the lettuce!")
  expect not last_screen().contains("Applause 0")
}

test "a stray Esc doesn't swallow the next tap" {
  run_as_written()
  Stdin.after(1s, " \x1bf")
  Stdin.after(2s, "q")
  expect main() == 0 and last_screen().contains("66%")
}

test "Esc by itself leaves a rehearsal" {
  run_as_written()
  Stdin.after(1s, "8-")
  Stdin.after(2s, "\x1b")
  Stdin.after(3s, "q")
  expect main() == 0 and last_screen().contains("Demonstration")
}

test "an arrow key, which begins with Esc, doesn't leave a rehearsal" {
  run_as_written()
  Stdin.after(1s, "8-")
  Stdin.after(2s, "\x1b[A")
  Stdin.after(3s, "q")
  expect main() == 0 and last_screen().contains("Speed 75%")
}

test "Alt with a dancing key leaves a rehearsal" {
  frame = seen_with(:full, [(0s, "1"), (beat, "fj"), (2 * beat, "\x1bf")], until: 3 * beat)
  expect_shown(frame, ["Demonstration", "Space: start"])
}

test "in a run, Alt with a dancing key is just that key's tap" {
  frame = seen_with(:full, [(0s, " "), (beat, "\x1bf")], until: 3 * beat)
  expect_shown(frame, ["66%", "Applause 10", "Bring the tail up."])
}

test "Ctrl-C isn't a success" {
  run_as_written()
  Stdin.after(1s, "\x03")
  expect main() == 130
}

test "the terminal is put back after SIGTERM" {
  run_as_written()  // If the signal were lost, the program would rightly keep running.
  Signals.after(1s, :term)
  _ = main()
  expect Terminal.mode is :normal and Signals.exit_signal == :term
}

test "it says so if there's no terminal" {
  Terminal.attached = false
  expect main() == 1 and Log.lines.any(line => line.contains("can't use the terminal"))
}

test "a seed that isn't an integer is refused, and the game doesn't start" {
  Env.arguments = ["--seed", "lion"]
  expect main() == 2 and Stdout.out.is_empty()
  expect Log.lines == ["liondance: --seed has to be an integer (see --help)"]
}

// A terminal that takes no output during its stall, and has a limited speed until it recovers.
// Its times are counted from `start`.
type SlowTerminal {
  start: MonotonicTime,
  stall: (Duration, Duration),
  bytes_per_second: Int?,
  recovers_at: Duration,
}

SlowTerminal is Stdout {
  forward write, flush

  fn write_unbuffered(self, data: [u8], more_ms: Int) -> Stdout.write_unbuffered {
    now = Clock.monotonic() - @start
    var delay = if @stall.0 <= now < @stall.1 { @stall.1 - now } else { 0s }
    if @bytes_per_second is some(rate) and now < @recovers_at { delay += 1s * data.size / rate }
    if delay > 0s and tasks.sleep(delay) is not :woke { return :canceled }
    Stdout.write_unbuffered(data, more_ms)
  }
}

// Runs the game with seed 7 on such a terminal, and returns its exit code.
fn run_slowly(
  stall: (Duration, Duration) = (0s, 0s),
  bytes_per_second: Int? = none,
  recovers_at: Duration = forever,
) -> u8 {
  run_as_written()
  sim.set_max_delay(0ms)
  Env.arguments = ["--seed", "7"]
  Env.vars["TERM"] = "xterm-256color"
  start = Clock.monotonic()
  with Stdout = SlowTerminal { start, stall, bytes_per_second, recovers_at } { main() }
}

// Starts a run as the program starts, and follows a script up to the beat `until`.
fn dance(steps: Str, until: F64) {
  Stdin.after(0s, " ")
  for (beats, typed) in taps_in(steps, until) {
    Stdin.after(time_of(beats, beats_per_minute: 96), typed)
  }
}

test "two taps that are made together during a stall cross a wide gap" {
  dance(first_course, until: 6.0)
  Stdin.after(8 * beat, "f")
  Stdin.after(8 * beat + 60ms, "k")
  Stdin.after(11 * beat, "q")
  expect run_slowly(stall: (8 * beat - 150ms, 8 * beat + 460ms)) == 0
  expect_shown(last_frame(), ["Pole 8 of 16", "Applause 315", "Tap the lit keys"])
}

test "a course is won on a terminal that takes 30 KB a second" {
  set_time_limit(120s)
  dance(first_course, until: 19.0)
  Stdin.after(23 * beat, "q")
  expect run_slowly(bytes_per_second: 30_000) == 0
  expect_shown(last_frame(), ["Applause 1285", "+100"])
}

test "a course is won during a stall, and the win is shown within a second of its end" {
  set_time_limit(120s)
  dance(first_course, until: 19.0)
  Stdin.after(23 * beat + 1s, "q")
  expect run_slowly(stall: (beat / 2, 23 * beat), bytes_per_second: each(none, some(30_000))) == 0
  expect_shown(last_frame(), ["Applause 1285", "+100"])
}

// What a player can do at any moment. A digit begins a new dance, and Ctrl-L asks for a redraw.
table Act    | keys: Str {
  both_hands | "fj"
  head       | "f"
  tail       | "j"
  head_long  | "d"
  rehearse   | "8"
  redraw     | "\x0c"
}

test "the same keys at the same times end in the same screen, however slow the terminal" (
  acts: [(u8, Act); 5],
  stall_from: u8,
  stall_for: u8,
  extra_speed: u8?,
) {
  set_time_limit(120s)

  // A small screen keeps this quick. The Player has no terminal to wait for.
  (Terminal.columns, Terminal.rows) = (40, 9)
  var player = Player((40, 9)), now = 0s
  for index, (wait, act) in acts {
    keys = if index == 0 { "8" + act.keys } else { "{act.keys}" }
    now += 1ms * Int(wait)
    Stdin.after(now, keys)
    player.wait(1ms * Int(wait))
    player.press(keys)
  }

  // The dance is shown as it is now, and not as it was when the terminal fell behind.
  Stdin.after(1610ms, "q")
  player.wait(1600ms - now)
  stall = (2ms * Int(stall_from), 2ms * Int(stall_from) + 3ms * Int(stall_for))
  speed = extra_speed.map(extra => 30_000 + 500 * Int(extra))
  expect run_slowly(stall, speed, recovers_at: 1300ms) == 0
  expect last_screen().trim_end() == player.frame().text().trim_end()
}

test "nothing piles up for a stalled terminal, however often it has to be redrawn" {
  set_time_limit(120s)
  for step in 1..=100 {
    Stdin.after(50ms * step, "\x0c")
    Terminal.after(50ms * step + 10ms, 80, 24 - step % 2)
    Signals.after(50ms * step + 10ms, :winch)
  }

  Stdin.after(5500ms, " ")
  Stdin.after(6040ms, "q")
  expect run_slowly(stall: (10ms, 6s)) == 0
  expect_shown(last_frame(), ["Pole 1 of 16", "Q quit"])

  // The screen is cleared for the first frame, and at most twice to catch up.
  expect Stdout.out.size < 40_000 and Stdout.out.utf8_lossy().count("\x1b[2J") <= 3
}

test "Ctrl-Z stops the drum at once, even if the terminal is stalled" {
  Stdin.after(0s, " d")
  Stdin.after(100ms, "\x1a")
  Stdin.after(4210ms, "q")
  expect run_slowly(stall: (10ms, 3s)) == 0

  // The fake job is resumed a second after the stall. So the head has flown for 300 ms in all.
  expect_shown(last_frame(), ["32%", "Q quit"])
}

test "Q, Ctrl-C and SIGTERM each put a stalled terminal back" {
  (typed, exit_code) = each(("q", u8(0)), ("\x03", u8(130)), ("", u8(130)))
  if typed.is_empty() { Signals.after(1s, :term) } else { Stdin.after(1s, typed) }
  expect run_slowly(stall: (10ms, 3s)) == exit_code and Terminal.mode is :normal
  expect (Signals.exit_signal == :term) == typed.is_empty()
}

table Colors | term: Str        | no_color: Str {
  full       | "xterm-256color" | ""
  sixteen    | "xterm"          | ""
  unwanted   | "xterm-256color" | "1"
  dumb       | "dumb"           | ""
}

// Types the keys at their times, and returns what a terminal with these colors shows at `until`.
fn seen_with(colors: Colors, typed: [(Duration, Str)], until: Duration) -> tui.Frame {
  run_as_written()
  sim.set_max_delay(0ms)
  Env.arguments = ["--seed", "7"]
  Env.vars["TERM"] = colors.term
  Env.vars["NO_COLOR"] = colors.no_color
  for (time, keys) in typed.filter(step => step.1 != "") { Stdin.after(time, keys) }
  Stdin.after(until + 1ms, "q")
  expect main() == 0
  last_frame()
}

fn meter_shows(frame: tui.Frame, strain: Str, paint: u8) -> Bool {
  frame.runs()[0].any(run => run.text.contains(strain) and run.style.color == :numbered(paint))
}

test "with 16 colors, a pole differs from the sky beside it" {
  screen = each("", "1", "2", "3", "4", "5", "6", "7", "8")
  picture = pixels_of(seen_with(:sixteen, [(0s, screen)], until: 0s))

  // This is the third pole's shaft, below the lowest that its top can be.
  for y in 33..38 {
    expect picture.at(31, y) != picture.at(30, y) and picture.at(32, y) != picture.at(33, y)
  }
}

test "with 16 colors, the cloth and the meter are yellow at 0%, and red at 66%" {
  (until, strain, paint) = each((0s, " 0%", u8(11)), (beat * 5 / 2, " 66%", u8(9)))
  level = "{each(1..=8)}"
  frame = seen_with(:sixteen, [(0s, level), (beat, "f")], until)
  picture = pixels_of(frame)
  expect meter_shows(frame, strain, paint)

  // Nothing but the cloth is in this column, between the lanterns and the poles.
  expect List.filled_by(18, y => picture.at(50, 12 + y)).has(paint)
}

test "with 16 colors, the meter is yellow at 44%, and red at 45%" {
  (until, strain, paint) = each((2075ms, " 44%", u8(11)), (2100ms, " 45%", u8(9)))

  // At half speed, this tap is on beat 1.
  frame = seen_with(:sixteen, [(0s, "1--"), (2 * beat, "f")], until)
  expect meter_shows(frame, strain, paint)
}

// Returns each cell's character and style, row by row.
fn cells_of(frame: tui.Frame) -> List<List<(Char, tui.Style)>> {
  frame.runs().map(runs => {
    var cells = runs.flat_map(run => run.text.char_list().map(glyph => (glyph, run.style)))
    cells.grow_to(frame.columns, (' ', tui.Style {}))
    cells
  })
}

// Returns the frame that the view asks for in 256 colors, this long after the keys.
fn asked_for(keys: Str, until: Duration) -> tui.Frame {
  var player = Player()
  player.press(keys, then: until)
  player.frame()
}

test "in any colors, the poles, the cloth and the sparks stand out from the scenery beside them" {
  set_time_limit(120s)
  colors = each(Colors.all)
  (keys, until) = each(
    ("", 0s),
    ("1d", 900ms),
    ("2d", 0s),
    ("3d", 200ms),
    ("4d", 0s),
    ("5d", 400ms),
    ("6d", 0s),
    ("7d", 100ms),
    ("8d", 450ms),
  )

  (asked, frame) = (pixels_of(asked_for(keys, until)), seen_with(colors, [(0s, keys)], until))
  cells = cells_of(frame)
  seen = if colors is :full | :sixteen { some(pixels_of(frame)) } else { none }
  for y in 4..46 {
    for x in 1..79 {
      if not (asked.at(x, y) is some(wanted) and contrasting_paints.has(wanted)) { continue }

      // The scenery is made of blank cells, so with no color, anything else shows against it.
      expect cells[y / 2][x].0 != ' '
      picture = seen else continue
      for beside in [x - 1, x + 1].filter(column => cells[y / 2][column].0 == ' ') {
        expect (picture.at(x, y), picture.at(beside, y)) is (some(paint), some(background))
          and stands_out(paint, background)
      }
    }
  }
}

test "with NO_COLOR, the lit keys are in brackets, and no color is sent" {
  (until, keys) = each(
    (0s, "HEAD  D  long [F] short               [J] short  K  long TAIL   Q quit"),
    (beat * 5 / 2, "HEAD  D  long  F  short  on the beat  [J] short  K  long TAIL   Q quit"),
  )

  frame = seen_with(:unwanted, [(0s, " "), (beat, "f")], until)
  expect frame.text().lines()[23] == " ".repeat(9) + keys
  for runs in frame.runs() { expect runs.all(run => run.style == tui.Style {}) }
}

test "with NO_COLOR, the second level has no advice, and no key in brackets" {
  set_time_limit(120s)
  dance(first_course, until: 19.0)
  frame = seen_with(:unwanted, [(22 * beat, " ")], until: 22 * beat)
  expect_shown(frame, ["Level 2  Best 1285", "Applause 1285 ×1", "Pole 1 of 20"])
  screen = frame.text()
  expect screen.lines()[1].is_blank() and not screen.contains("[")
}

test "in any colors, two keys look alike just if both are lit or neither is" {
  colors = each(Colors.all)
  (steps, last_beat, lit) =
    each(("", 1, "FJ"), ("1:f", 1, "J"), (first_course, 5, "DJ"), (first_course, 7, "FK"))

  // Only the keys' row matters, and a low screen keeps this quick.
  Terminal.rows = 3
  dance(steps, until: F64(last_beat))
  row = cells_of(seen_with(colors, [], until: beat * (last_beat + 1)))[2]
  looks = "DFJK".char_list().map(key => {
    // HEAD has a D too, but further left.
    at = row.find_last_where(cell => cell.0 == key) else panic("{key} isn't on the screen")
    (lit.contains("{key}"), (row[at - 1], row[at].1, row[at + 1]))
  })

  for (is_lit, look) in looks {
    for (is_other_lit, other) in looks { expect (look == other) == (is_lit == is_other_lit) }
  }
}
