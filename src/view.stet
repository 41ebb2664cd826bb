// The whole screen.
import extra/term_ui as ui
import ./app { App }
import ./game_view
import ./key_bar

// This runs again after every key or timer, so change the state only inside a handler, such as
// `if ui.is_pressed(…)` or `if ui.every(…)`.
pub fn show(edit app: App) {
  game_view.show(edit app.game, edit app.notice)
  if ui.is_pressed(:char('q')) { ui.quit() }
  notice_dialog(edit app)
}

fn notice_dialog(edit app: App) {
  notice = app.notice else return
  ui.dialog("notice", notice.title, width: :fixed(76), () => {
    ui.column(padding: (1, 0), () => ui.text(notice.text))
    key_bar.show([("Enter", "close")])
    if ui.is_pressed(:enter) or ui.is_pressed(:escape) { app.notice = none }
    if ui.is_pressed(:char('q')) { ui.quit() }
  })
}
