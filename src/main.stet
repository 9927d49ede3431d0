// liondance
//
// Takes over the terminal, and runs the game until the player quits.
import cli
import io
import screen_io { ScreenIo }
import terminal
import extra/term_ui as ui
import ./game { Game }
import ./outbox { Backlog, Outbox, ThroughOutbox }
import ./view

// Dance both halves of a lion across a course of tall poles.
data Options {
  seed: Int?,  // lay out the same courses each time
}

Options is cli.Cli { seed as "--seed N" }

// How long the program has to finish after a signal such as SIGTERM.
const time_to_stop = 5s

// With `uses_alt`, a tap just after a stray Esc would be read as Alt and a letter, and lost.
const screen_options = ui.Options { uses_mouse: false, uses_alt: false }

// `pictured` is the game as it was when the terminal was last ready for a frame.
type State { game: Game, pictured: Game }

// While the terminal is behind, the game goes on and the picture stands still. The next frame then
// skips to the present.
fn show(edit state: State) {
  view.play(edit state.game)
  if Outbox.is_empty() { state.pictured = state.game }
  view.draw(state.pictured, ScreenIo.palette())
}

fn run_view(game: Game) -> ui.Ending {
  var state = State { game, pictured: game }
  with Outbox = Backlog.new() {
    outbox.send_during(() => with ScreenIo = ThroughOutbox {} {
      ui.run(edit state, screen_options, (edit draft, edit provider) => {
        with ui.View = edit provider { show(edit draft) }
      })
    })
  }
}

// Takes over the terminal, runs the view until it ends, and then puts the terminal back.
fn run_on_screen(game: Game) -> ui.Ending {
  (ending, received) =
    terminal.full_screen(time_to_stop, screen => with ScreenIo = screen.io() { run_view(game) })

  // If a signal stopped the program, it exits by that signal once main has returned.
  if received is some(signal) { Signals.exit_with_signal(signal) }
  ending
}

fn main() -> u8 {
  options = cli.read<Options>("liondance") catch e { return cli.report(e) }
  game = Game.new(options.seed else Random.below(Int.max_value()))
  ending = run_on_screen(game) catch e {
    return io.report(1, "liondance: can't use the terminal: {e}")
  }

  match ending {
    :quit => 0
    :interrupted => 130  // as a shell reports Ctrl-C
  }
}
