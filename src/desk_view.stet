// The flight strips beside the map, and the desk below it.
import extra/term_ui as ui
import extra/tui { Run, Style }
import ./comparison
import ./correction { Refusal }
import ./draft { Draft }
import ./game { Game }
import ./palette
import ./radio_view
import ./status
import ./transcript { Piece }
import ./warning { Warning }
import ./wrapping

const desk_rows = 5
const margin = 1
const label_columns = 13

pub fn flight_strips(game: Game) {
  morning = game.morning()
  for index, flight in morning.script.flights {
    color = palette.flight(index)
    cursor = if index == game.followed { "►" } else { " " }
    ui.styled_text(
      runs: [
        Run { text: "{cursor}{index + 1} {flight.call_sign}".pad_end(14), style: color },
        Run { text: "for {flight.to.title}" },
      ],
      wraps: false,
    )

    doing = status.of_flight(morning, index, game.now)
    if morning.has_arrived(index, game.now) {
      ui.label(" ✓ {doing}", style: palette.success)
    } else if morning.moments[game.now].aircraft[index].phase is :nose_to_nose(_, _) {
      ui.label(" ! {doing}", style: palette.alarm)
    } else {
      ui.label("   {doing}", style: palette.faint)
    }
  }
}

// The desk keeps its height while the clock can move, so that the transcript below it doesn't jump.
fn desk(title: Str, style: Style, rows: Size, children: fn()) {
  ui.canvas(height: :fixed(1), (edit frame) => {
    frame.put(0, 0, "─".repeat(frame.columns), palette.faint)
    frame.put(1, 0, " {title} ", style)
  })

  ui.column(height: :fixed(rows), padding: (margin, 0), children: children)
}

pub fn comparison_desk(game: Game, columns: Size) {
  compared = comparison.compare(game.morning(), game.followed, game.now)

  // Two rows hold any route that a crew can follow. The order may use all but one of the rest.
  read_back = labeled_rows(game, "  Read back", compared.read_back, columns, 2)
  left = desk_rows - read_back.size
  ordered = labeled_rows(game, "• Ordered", compared.ordered, columns, left - 1)
  went = labeled_rows(game, "━ Went", [Piece { text: compared.went }], columns, left - ordered.size)
  title = "{game.scenario.script.flights[game.followed].call_sign}"
  desk(title, palette.flight(game.followed), desk_rows, () => {
    for row in ordered + read_back + went { ui.styled_text(row, wraps: false) }
  })
}

fn labeled_rows(
  game: Game,
  label: Str,
  pieces: [Piece],
  columns: Size,
  max_rows: Size,
) -> List<List<Run>> {
  var runs = radio_view.runs_of(game, pieces)
  if pieces.is_empty() { runs.push(Run { text: "nothing", style: palette.faint }) }
  var rows = wrapping.fit(runs, columns - 2 * margin - label_columns, max_rows)
  for index in 0..rows.size {
    heading = if index == 0 { label } else { "" }
    rows[index].insert(0, Run { text: heading.pad_end(label_columns), style: palette.faint })
  }

  rows
}

// The clock stands still during a draft, so a long one may grow the desk, up to `max_rows`.
pub fn draft_desk(game: Game, current: Draft, columns: Size, max_rows: Size) {
  rows_below = 2  // for the keys on offer, and the prompt
  quoted = Run { text: "“{current.words()}”", style: palette.strong }
  words = wrapping.fit([quoted], columns - 2 * margin, max_rows - rows_below)
  title = "Your call, at {transcript.clock(game.now)}"
  desk(title, palette.strong, max(desk_rows, words.size + rows_below), () => {
    for row in words { ui.styled_text(row, wraps: false) }
    var offered = List<Run>()
    if current is :route(_, _, _) { offered.push(Run { text: "via  ", style: palette.faint }) }
    for choice in game.choices() {
      offered.push(Run { text: "{choice.key}", style: palette.reversed(palette.strong) })
      offered.push(Run { text: " {choice.label}  " })
    }

    ui.column(height: :fixed(1), () => ui.styled_text(offered, wraps: false))
    call = game.drafted() else return ui.label(current.prompt())
    if warning.about(call, game.morning()) is some(reason) {
      return ui.label(wording_of(reason), style: palette.alarm)
    }

    ui.label(
      "It fits: {call.seconds_needed()} s with the readback. {current.prompt()}",
      style: palette.success,
    )
  })
}

fn wording_of(reason: Warning) -> Text {
  match reason {
    :refused(refusal) => explanation(refusal)
    :off_frequency(called) => "{called} won't be on this frequency."
    :impossible_route => "They can't get there that way, from where they'll be."
    :never_joins(taxiway) => "Their route won't join {taxiway.title}, from where they'll be."
  }
}

pub fn explanation(refusal: Refusal) -> Text {
  match refusal {
    :frequency_busy => "Someone is talking. Step to a quiet moment to make your call."
    :too_late => "It's too late now. Rewind to a quiet moment to make your call."
    :too_long(needed, free) =>
      "Too long: {needed} s with the readback, and this gap has {free} s left."
  }
}

pub fn verdict_desk(game: Game) {
  morning = game.morning()
  if morning.ends_well() {
    return desk(
      "Everyone got there",
      palette.success,
      desk_rows,
      () => ui.text(game.scenario.findings),
    )
  }

  sentences = morning.stranded().map(flight => {
    "{morning.script.flights[flight].call_sign} is {status.of_flight(morning, flight, game.now)}."
  })

  desk("That didn't do it", palette.alarm, desk_rows, () => ui.text(sentences.join(" ")))
}
