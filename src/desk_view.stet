// The flight strips beside the map, and the desk below it.
import extra/term_ui as ui
import extra/tui { Run, Style }
import ./comparison
import ./game { Game }
import ./palette
import ./radio_view
import ./transcript { Piece }

const desk_rows = 3

pub fn flight_strips(game: Game) {
  morning = game.morning()
  for index, flight in morning.script.flights {
    color = palette.flight(index)
    cursor = if index == game.followed { "►" } else { " " }
    ui.styled_text(
      runs: [
        Run { text: "{cursor}{index + 1} {flight.call_sign}".pad_end(14), style: color },
        Run { text: "for {flight.to.title}" },
      ],
      wraps: false,
    )

    status = comparison.status(morning, index, game.now)
    if morning.has_arrived(index, game.now) {
      ui.label(" ✓ {status}", style: palette.success)
    } else if morning.moments[game.now].aircraft[index].phase is :nose_to_nose(_, _) {
      ui.label(" ! {status}", style: palette.alarm)
    } else {
      ui.label("   {status}", style: palette.faint)
    }
  }
}

// The desk is always the same height, so that the transcript below it doesn't jump.
fn desk(title: Str, style: Style, children: fn()) {
  ui.canvas(height: :fixed(1), (edit frame) => {
    frame.put(0, 0, "─".repeat(frame.columns), palette.faint)
    frame.put(1, 0, " {title} ", style)
  })

  ui.column(height: :fixed(desk_rows), padding: (1, 0), children: children)
}

pub fn comparison_desk(game: Game) {
  compared = comparison.compare(game.morning(), game.followed, game.now)
  desk(
    "{game.scenario.script.flights[game.followed].call_sign}",
    palette.flight(game.followed),
    () => {
      labeled_row(game, "• Ordered", compared.ordered)
      labeled_row(game, "  Read back", compared.read_back)
      labeled_row(game, "━ Went", [Piece { text: compared.went }])
    },
  )
}

fn labeled_row(game: Game, label: Str, pieces: [Piece]) {
  var runs: List<Run> = [Run { text: label.pad_end(13), style: palette.faint }]
  if pieces.is_empty() { runs.push(Run { text: "nothing", style: palette.faint }) }
  ui.styled_text(runs + radio_view.runs_of(game, pieces), wraps: false)
}
