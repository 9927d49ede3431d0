// Types into the built program, PROGRAM, on a terminal of its own, and checks what it draws.
import exec
import net
import settings
import tasks
import extra/tui

// Plays the program's output on `screen`, which is a terminal emulator, until that shows `text`.
fn wait_for(terminal: net.Conn, edit screen: tui.Pane, text: Str) {
  // The drum never stops, so there's always more output, even if the text never comes.
  start = Clock.monotonic()
  while not screen.frame(0).text().contains(text) {
    if Clock.monotonic() - start > 20s {
      panic("it didn't show {text}, but {screen.frame(0).text()}")
    }

    output = tasks.limit_waits(10s, () => terminal.next()) catch _ { none }
    _ = screen.push(output else panic("it didn't show {text}, but {screen.frame(0).text()}"))
  }
}

fn main() {
  program = settings.program("PROGRAM") else panic("PROGRAM isn't set")
  options = exec.Start {
    input: :terminal,
    output: :terminal,
    rows: 24,
    columns: 80,
    input_permit: exec.any_input(),
  }

  :started(child) = exec.start(program, options) else panic("it didn't start")
  terminal = Exec.stream(child, :input) else panic("it has no terminal")
  var screen = tui.Pane.new(80, 24, 0)
  wait_for(terminal, edit screen, "Lion Dance")

  // Each of these screens stays up until the next key, so a slow machine can't miss one.
  terminal.add(" f".bytes)
  wait_for(terminal, edit screen, " 66%")
  terminal.add("j".bytes)
  wait_for(terminal, edit screen, "  0%")
  terminal.add("d".bytes)
  wait_for(terminal, edit screen, "The cloth tore!")
  wait_for(terminal, edit screen, "100%")
  terminal.add("r".bytes)
  wait_for(terminal, edit screen, "Rehearsal  Level 1")
  terminal.add("8-".bytes)
  wait_for(terminal, edit screen, "Pole 1 of 44   Speed 75%")
  terminal.add("\x1b".bytes)
  wait_for(terminal, edit screen, "Demonstration")

  // Nobody reads the terminal during these taps, and Ctrl-L gives the program more to draw. If they
  // had to wait for the terminal, they'd be read together, and only the first pair would count.
  terminal.add("1".bytes)
  for _ in 0..3 {
    _ = tasks.sleep(1500ms)
    terminal.add("\x0cfj".bytes)
  }

  wait_for(terminal, edit screen, "Pole 4 of 16")
  terminal.add("q".bytes)

  // Read to the end, since it can't end while the terminal's buffer is full.
  while tasks.limit_waits(10s, () => terminal.next()) is not none {}
  if not exec.wait_for_end(child) is :exited(0) { panic("it didn't end cleanly") }
}
