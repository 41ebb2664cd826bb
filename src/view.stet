// The whole screen.
import extra/term_ui as ui
import ./app { App, Notice }
import ./game_view
import ./key_bar
import ./menu_view

const min_columns = 80
const min_rows = 24

pub const help = """
  ↑ ↓ step a line, ← → a second, Home and End jump, and Space plays.
  1 to 5 follow a flight: • is where it was sent, and ━ where it went.
  Enter begins your one call. It and its readback must fit the gap.
  In a replay, [ and ] move it a second earlier or later in that gap.

  The tower's words in [brackets], and ▒▒▒▒, were talked over, so no
  crew heard them. A readback is exactly what its crew will do. A crew
  that has asked to taxi, and has no route yet, takes one meant for a
  similar call sign.

  taxi to        8 s, and 2 s a taxiway. The crew fills in any that
                 you leave out, using as few taxiways as it can.
  give way      10 s. Waits at a taxiway until that traffic goes by.
  hold short     8 s. Waits at a taxiway for another call.
  hold position  6 s. Stops at once, and waits for another call.
  continue taxi  6 s. Ends a hold.

  After your call, the tower says what it said the first time.
  """

// This runs again after every key or timer, so change the state only inside a handler, such as
// `if ui.is_pressed(…)` or `if ui.every(…)`.
pub fn show(edit app: App) {
  ui.with_size((columns, rows) => show_at_size(edit app, columns, rows))
}

fn show_at_size(edit app: App, columns: Size, rows: Size) {
  is_too_small = columns < min_columns or rows < min_rows
  if is_too_small {
    ui.text("Make the terminal at least {min_columns} by {min_rows}, or press q to quit.")
  } else {
    menu_or_game(edit app, columns, rows)
  }

  if ui.is_pressed(:char('?')) { app.notice = Notice { title: "How to play", text: help } }
  can_quit = app.can_quit(is_too_small)
  notice_dialog(edit app, () => if can_quit and ui.is_pressed(:char('q')) { ui.quit() })
}

fn menu_or_game(edit app: App, columns: Size, rows: Size) {
  edit game = app.game else return menu_view.show(edit app)
  game_view.show(edit game, edit app.notice, columns, rows)
  if (game.is_won() and ui.is_pressed(:enter)) or ui.is_pressed(:escape) { app.return_to_menu() }
}

// `global_keys` work whether or not there's a notice, though a dialog shuts out all others.
fn notice_dialog(edit app: App, global_keys: fn()) {
  notice = app.notice else return global_keys()
  ui.dialog("notice", notice.title, width: :fixed(76), () => {
    ui.column(padding: (1, 0), () => ui.text(notice.text))
    key_bar.show([("Enter", "close")])
    if ui.is_pressed(:enter) or ui.is_pressed(:escape) { app.notice = none }
    global_keys()
  })
}
