// The list of scenarios.
import extra/term_ui as ui
import ./app { App }
import ./key_bar
import ./palette
import ./scenarios

const banner = [
  "┏━┓┏━┓╻ ╻   ┏━┓┏━╸┏━┓╻┏┓╻     ╺┳╸┏━┓╻ ╻┏━╸┏━┓",
  "┗━┓┣━┫┗┳┛   ┣━┫┃╺┓┣━┫┃┃┗┫      ┃ ┃ ┃┃╻┃┣╸ ┣┳┛   ───────1►◄2───────",
  "┗━┛╹ ╹ ╹    ╹ ╹┗━┛╹ ╹╹╹ ╹ ┛    ╹ ┗━┛┗┻┛┗━╸╹┗╸",
]

const premise = "It's always foggy at Marrow Fen Airport, so the tower works by ear. Two aircraft have ended up nose to nose. Rewind the tape, find out who misheard what, and put it right with one call."

pub fn show(edit app: App) {
  ui.column(height: :fill, gap: 1, padding: (3, 1), () => {
    ui.column(() => for row in banner { ui.label(row, style: palette.flight(0)) })
    ui.text(premise)
    count = scenarios.all.size
    app.selected = ui.list(
      "scenarios",
      count,
      app.selected,
      width: :fixed(38),
      height: :fixed(count),
      index => {
        scenario = scenarios.all[index]
        mark = if app.solved.has(index) { "✓" } else { " " }
        ui.label(" {mark} {scenario.title.pad_end(22)} {scenario.script.flights.size} aircraft")
      },
    )

    if app.solved.size == count {
      ui.text(
        "Every morning is mended. The tug driver has gone back to bed.",
        style: palette.success,
      )
    } else {
      ui.text(scenarios.all[app.selected].briefing)
    }
  })

  key_bar.show([("↑↓", "choose"), ("Enter", "open"), ("?", "help"), ("q", "quit")])
  if ui.is_pressed(:enter) { app.open_selected() }
}
