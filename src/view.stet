// The whole screen.
import extra/term_ui as ui
import ./app { App }
import ./game_view

// This runs again after every key or timer, so change the state only inside a handler, such as
// `if ui.is_pressed(…)` or `if ui.every(…)`.
pub fn show(edit app: App) {
  game_view.show(edit app.game)
  if ui.is_pressed(:char('q')) { ui.quit() }
}
