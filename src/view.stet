// What the screen shows, and what each key does.
import extra/term_ui as ui

pub fn show() {
  ui.label("Lion Dance on Poles")
  if ui.is_pressed(:char('q'), help: "quit") { ui.quit() }
  ui.key_help()
}
