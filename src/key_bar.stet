// A row that lists keys, each with what it does.
import extra/term_ui as ui
import extra/tui { Run }
import ./palette

pub fn show(keys: [(Str, Str)]) {
  var runs = List<Run>()
  for (key, action) in keys {
    runs.push(Run { text: " {key}", style: palette.strong })
    runs.push(Run { text: " {action} ", style: palette.faint })
  }

  ui.styled_text(runs, wraps: false)
}
