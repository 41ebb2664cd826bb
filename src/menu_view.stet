// The list of scenarios.
import extra/term_ui as ui
import ./app { App, numbered_row }
import ./key_bar
import ./numbered
import ./palette
import ./scenarios
import ./traffic

const banner = [
  "┏━┓┏━┓╻ ╻   ┏━┓┏━╸┏━┓╻┏┓╻     ╺┳╸┏━┓╻ ╻┏━╸┏━┓",
  "┗━┓┣━┫┗┳┛   ┣━┫┃╺┓┣━┫┃┃┗┫      ┃ ┃ ┃┃╻┃┣╸ ┣┳┛   ───────1►◄2───────",
  "┗━┛╹ ╹ ╹    ╹ ╹┗━┛╹ ╹╹╹ ╹ ┛    ╹ ┗━┛┗┻┛┗━╸╹┗╸",
]

const premise = "It's always foggy at Marrow Fen Airport, so the tower works by ear. Two aircraft have ended up nose to nose. Rewind the tape, find out who misheard what, and put it right with one call."

pub fn show(edit app: App) {
  ui.column(height: :fill, gap: 1, padding: (3, 1), () => {
    ui.column(() => for row in banner { ui.label(row, style: palette.flight(0)) })
    ui.text(premise)
    app.select(
      ui.list(
        "scenarios",
        numbered_row + 1,
        app.selected,
        width: :fixed(66),
        height: :fixed(numbered_row + 1),
        index => ui.label("{if index == app.selected { "►" } else { " " }} {row_text(app, index)}"),
      )
    )

    if app.solved.size == scenarios.all.size {
      ui.text(
        "Every morning is mended. The tug driver has gone back to bed.",
        style: palette.success,
      )
    } else if app.selected == numbered_row {
      ui.text(numbered.briefing)
    } else {
      ui.text(scenarios.all[app.selected].briefing)
    }
  })

  key_bar.show([("↑↓", "choose"), ("Enter", "open"), ("?", "help"), ("q", "quit")])
  if app.selected == numbered_row { number_keys(edit app) }
  if ui.is_pressed(:enter) { app.open_selected() }
}

fn row_text(app: App, index: Size) -> Text {
  if index < numbered_row {
    scenario = scenarios.all[index]
    return entry(app.solved.has(index), scenario.title, scenario.script.flights.size)
  }

  chosen = match app.number {
    some(number) =>
      entry(app.solved_numbers.has(number), numbered.title(number), traffic.aircraft_in(number))
    none => "  Morning"
  }

  "{chosen.pad_end(38)}type a number, 1 to {traffic.last_number}"
}

fn entry(is_solved: Bool, title: Str, aircraft: Size) -> Text {
  "{if is_solved { "✓" } else { " " }} {title.pad_end(22)} {aircraft} aircraft"
}

fn number_keys(edit app: App) {
  for digit in 0..=9 {
    if ui.is_pressed(:char(Char(u8('0' + digit)))) { app.type_digit(digit) }
  }

  if ui.is_pressed(:backspace) { app.remove_digit() }
}
