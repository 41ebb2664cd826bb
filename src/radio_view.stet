// Draws the radio, as a strip of who's talking each second, and as a transcript.
import extra/term_ui as ui
import extra/tui { Frame, Run, Style }
import ./game { Game }
import ./palette
import ./radio { Transmission }
import ./transcript { Line, Piece }

const strip_label = " Radio "

// Where a line's words begin, after the cursor, the time and the voice.
const words_column = 14

pub fn show(game: Game) {
  ui.canvas(height: :fixed(1), (edit frame) => draw_strip(edit frame, game))
  ui.canvas((edit frame) => draw_transcript(edit frame, game))
}

// Where a window onto `total` items begins, to have `center` as near its middle as can be.
fn window_start(center: Int, size: Int, total: Int) -> Int {
  (center - size / 2).clamp(0, max(total - size, 0))
}

// A replay shows no call before it has begun.
fn last_shown_second(game: Game) -> Size {
  if game.mode is :replaying(_, _) { game.now } else { game.morning().last_second() }
}

fn draw_strip(edit frame: Frame, game: Game) {
  morning = game.morning()
  width = frame.columns - strip_label.size

  // A replay scrolls as if it would never end, so as not to give away when it will.
  length = if game.mode is :replaying(_, _) { game.now + width } else { morning.moments.size }
  first = window_start(game.now, width, length)
  frame.put(0, 0, strip_label, palette.strong)
  for second in first..=last_shown_second(game) {
    (mark, style) = if second == game.now {
      ("┃", palette.strong)
    } else if game.drafted() is some(call) and call.span().has(second) {
      (
        "█",
        if morning.busy_spans().any(span => span.has(second)) {
          palette.alarm
        } else {
          palette.success
        },
      )
    } else {
      activity(morning.air, second)
    }

    frame.put(strip_label.size + second - first, 0, mark, style)
  }
}

fn activity(air: [Transmission], second: Int) -> (Str, Style) {
  match air.filter(call => call.span().has(second)).map(call => call.speaker) {
    [] => ("·", palette.success)
    [:tower] => ("▆", palette.faint)
    [_] => ("▃", palette.faint)
    else => ("▒", palette.alarm)
  }
}

fn draw_transcript(edit frame: Frame, game: Game) {
  lines = game.lines().filter(line => line.known_from() <= last_shown_second(game))
  current = transcript.line_at(lines, game.now)
  var rows = List<List<Run>>(), current_row = 0
  for index, line in lines {
    if index == current { current_row = rows.size }
    rows.append(rows_of(game, line, index == current, frame.columns))
  }

  first = window_start(current_row, frame.rows, rows.size)
  for index, row in rows { frame.put_row(0, index - first, row) }
}

fn rows_of(game: Game, line: Line, is_current: Bool, columns: Size) -> List<List<Run>> {
  words: List<Run> = if line.speaker is none {
    [Run { text: "· · · {line.text()} · · ·", style: palette.success }]
  } else {
    runs_of(game, line.pieces)
  }

  (cursor, style) = if is_current {
    ("►", palette.reversed(palette.strong))
  } else {
    (" ", palette.faint)
  }

  is_players = game.mode is :replaying(sent, _) and sent.start == line.span.start
  voice = if is_players { "YOU" } else { line.voice() }
  heading = Run { text: "{cursor} {transcript.clock(line.span.start)} {voice.pad_end(5)} ", style }

  var rows = tui.wrap(words, max(columns - words_column, 1))
  for index in 0..rows.size {
    rows[index].insert(0, Run { text: " ".repeat(if index == 0 { 1 } else { words_column }) })
    if index == 0 { rows[index].insert(0, heading) }
  }

  rows
}

pub fn runs_of(game: Game, pieces: [Piece]) -> List<Run> {
  pieces.map(piece => {
    style = match piece.call_sign {
      some(named) => palette.flight(game.flight_called(named))
      none => if piece.is_stepped_on { palette.alarm } else { palette.plain }
    }

    Run { text: piece.text, style }
  })
}
