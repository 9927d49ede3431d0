// These tests run the real main on a fake terminal. Time is simulated, so waiting takes no time.
import sockets { FakeSignals }
import system { FakeEnv, FakeLog, FakeStdin, FakeStdout }
import unix { FakeTerminal }
import extra/tui
import ./keys { key_for }
import ./teacher { leap_from }

with Env = FakeEnv.new(),
  Log = FakeLog.new(),
  Signals = FakeSignals.new(),
  Stdin = FakeStdin { input: [], stays_open: true },
  Stdout, Console = FakeStdout.new(),
  Terminal = FakeTerminal.new()

// Returns what the screen showed just before the program gave the terminal back.
fn last_screen() -> Text {
  (drawn, _) = Stdout.out.cut_bytes("\x1b[?1049l")
  var pane = tui.Pane.new(80, 24, 0)
  _ = pane.push(drawn)
  pane.frame(0).text()
}

test "q quits, and the terminal is put back" {
  // If the q were lost, the program would rightly keep running.
  run_as_written()
  Stdin.after(2s, "q")
  expect main() == 0 and Terminal.mode is :normal
  expect last_screen().contains("Lion Dance")
}

test "a whole course is danced to the lettuce, with the hands a little apart" {
  set_time_limit(120s)
  run_as_written()
  Env.arguments = ["--seed", "7"]
  var same_game = Game.new(7)
  same_game.go_on(0s)
  course = same_game.performance.lion.course

  // Both hands tap on every second beat. A beat at level 1 is 625 ms.
  Stdin.after(1s, " ")
  var now = 1s, tail = 0, head = 1
  head_delay = each(0ms, 10ms, 40ms)
  while head < course.lettuce() {
    now += 1250ms
    (head_leap, tail_leap) = (leap_from(course, head), leap_from(course, tail))
    Stdin.after(now + head_delay, "{key_for(:head, head_leap)}")
    Stdin.after(now + 10ms, "{key_for(:tail, tail_leap)}")
    (head, tail) = (head + head_leap.slots, head)
  }

  Stdin.after(now + 5s, "q")
  expect main() == 0
  expect last_screen().contains("The lion has the lettuce!")
  expect not last_screen().contains("Applause 0")
}

test "a stray Esc doesn't swallow the next tap" {
  run_as_written()
  Stdin.after(1s, " \x1bf")
  Stdin.after(2s, "q")
  expect main() == 0 and last_screen().contains("66%")
}

test "Esc by itself leaves a rehearsal" {
  run_as_written()
  Stdin.after(1s, "8-")
  Stdin.after(2s, "\x1b")
  Stdin.after(3s, "q")
  expect main() == 0 and last_screen().contains("Demonstration")
}

test "an arrow key, which begins with Esc, doesn't leave a rehearsal" {
  run_as_written()
  Stdin.after(1s, "8-")
  Stdin.after(2s, "\x1b[A")
  Stdin.after(3s, "q")
  expect main() == 0 and last_screen().contains("Speed 75%")
}

test "Ctrl-C isn't a success" {
  run_as_written()
  Stdin.after(1s, "\x03")
  expect main() == 130
}

test "the terminal is put back after SIGTERM" {
  run_as_written()  // If the signal were lost, the program would rightly keep running.
  Signals.after(1s, :term)
  _ = main()
  expect Terminal.mode is :normal and Signals.exit_signal == :term
}

test "it says so if there's no terminal" {
  Terminal.attached = false
  expect main() == 1 and Log.lines.any(line => line.contains("can't use the terminal"))
}
