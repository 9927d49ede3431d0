// What the screen shows, and what each key does.
import colors { ColorSupport }
import extra/term_ui as ui
import extra/tui
import ./captions
import ./game { Game }
import ./keys
import ./overlays
import ./palette { palette_for }
import ./stage

const frame_interval = 25ms

// This runs again after every key and every frame. Each key is its own event, and is timed when
// it's read, so two that arrive within one frame both count.
pub fn play(edit game: Game) {
  if ui.every("frame", frame_interval) { game.advance_to(ui.elapsed()) }
  ui.on_event(event => handle(edit game, event))
}

pub fn draw(game: Game, support: ColorSupport) {
  palette = palette_for(support)
  ui.canvas(height: :fixed(1), (edit frame) => captions.draw_status(edit frame, game, palette))
  ui.canvas(height: :fixed(1), (edit frame) => captions.draw_message(edit frame, game))
  ui.canvas((edit frame) => {
    stage.draw(edit frame, game.performance, palette)
    overlays.draw(edit frame, game)
  })

  ui.canvas(
    height: :fixed(1),
    (edit frame) => captions.draw_keys(edit frame, game.performance, palette),
  )
}

// Returns false if the game has no use for the event.
fn handle(edit game: Game, event: tui.Event) -> Bool {
  // Each press of a dancing key is one tap, of that key's dancer and leap, timed as it's read.
  spec move = if event is :key(:char(pressed), :plain) { keys.move_for(pressed) } else { none }
  claim Game.tap.calls.size == if move is none { 0 } else { 1 }
  claim before Game.tap(_, tapped_half, tapped_leap, now) {
    move == (tapped_half, tapped_leap) and last ui.elapsed returned now
  }

  // Only Space, Enter or a rehearsal key moves on, so a tap that comes too late can't wipe out how
  // a dance ended.
  claim before Game.go_on(_, _) { event is :key(:char(' ') | :enter, :plain) }
  claim before Game.obey(_, obeyed, _) {
    move is none and event is :key(asked, :plain) and keys.request_for(asked) == obeyed
  }

  :key(key, :plain) = event else return false
  match key {
    :char('q' | 'Q') => ui.quit()
    :char(' ') | :enter => game.go_on(ui.elapsed())
    :char(letter) if keys.move_for(letter) is some((half, leap)) =>
      game.tap(half, leap, ui.elapsed())
    _ if keys.request_for(key) is some(request) => game.obey(request, ui.elapsed())
    else => return false
  }

  true
}
