// The screen on which a scenario is played, and its keys.
import extra/term_ui as ui
import ./airport { Cell }
import ./app { Notice }
import ./comparison
import ./desk_view
import ./draft
import ./game { Game }
import ./key_bar
import ./map_view
import ./palette
import ./radio_view
import ./transcript

// How long a second of the morning takes to play.
const playback_second = 125ms

const min_transcript_rows = 5

// The title bar, the desk's title, the radio strip and the key bar.
const bar_rows = 4

// A key may set `notice`, for the caller to show in a dialog.
pub fn show(edit game: Game, edit notice: Notice?, columns: Size, rows: Size) {
  title_bar(game)
  ui.row(height: :fixed(map_view.rows), () => {
    ui.canvas(width: :fixed(map_view.columns), (edit frame) => {
      map_view.draw(edit frame, game.morning(), game.now, game.followed, dotted_route(game) else [])
    })

    ui.column(width: :fill, () => desk_view.flight_strips(game))
  })

  if game.mode is :drafting(current, _) {
    max_rows = rows - map_view.rows - bar_rows - min_transcript_rows
    desk_view.draft_desk(game, current, columns, max_rows)
  } else if game.has_verdict() {
    desk_view.verdict_desk(game)
  } else {
    desk_view.comparison_desk(game, columns)
  }

  radio_view.show(game)
  if game.is_playing and notice is none and ui.every("playback", playback_second) {
    game.play_one_second()
  }

  match game.mode {
    :investigating => investigating_keys(edit game, edit notice)
    :drafting(_, _) => drafting_keys(edit game)
    :replaying(_, _) => replaying_keys(edit game)
  }
}

// A route that's being drafted takes the place of the one that the tower gave.
fn dotted_route(game: Game) -> List<Cell>? {
  if game.drafted() is some(call) and game.mode is :drafting(:route(_, _, _), _) {
    comparison.route_given(game.morning(), game.followed, call.transmission())
  } else {
    comparison.ordered_route(game.morning(), game.followed, game.now)
  }
}

fn title_bar(game: Game) {
  style = palette.reversed(palette.strong)
  state = "{if game.is_playing { "► " } else { "" }}{transcript.clock(game.now)} "
  ui.canvas(height: :fixed(1), (edit frame) => {
    frame.put(0, 0, " Marrow Fen Airport: {game.scenario.title}".pad_end(frame.columns), style)
    frame.put(frame.columns - state.char_count(), 0, state, style)
  })
}

fn investigating_keys(edit game: Game, edit notice: Notice?) {
  key_bar.show([
    ("↑↓", "line"),
    ("←→", "second"),
    ("Space", "play"),
    ("Enter", "call"),
    ("h", "hint"),
    ("?", "help"),
    ("Esc", "menu"),
    ("q", "quit"),
  ])
  stepping_keys(edit game)
  if ui.is_pressed(:char('h')) {
    notice = Notice { title: "Hints", text: game.ask_for_hint() }
  }

  if ui.is_pressed(:enter) {
    game.begin_call() catch refusal {
      notice = Notice { title: "Not now", text: desk_view.explanation(refusal) }
    }
  }
}

fn drafting_keys(edit game: Game) {
  key_bar.show([("Enter", "transmit"), ("Backspace", "undo"), ("Esc", "cancel")])
  for choice in game.choices() {
    if ui.is_pressed(:char(choice.key)) { game.choose(choice) }
  }

  if ui.is_pressed(:enter) { game.send_call() }
  if ui.is_pressed(:backspace) { game.undo_choice() }
  if ui.is_pressed(:escape) { game.take_back_call() }
}

fn replaying_keys(edit game: Game) {
  var keys: List<(Str, Str)> = [
    ("r", "retry"),
    (
      "[ ]",
      nudge_label(game.nudged_call(:earlier) is not none, game.nudged_call(:later) is not none),
    ),
    ("Space", "play"),
    ("↑↓←→", "step"),
    ("Esc", "menu"),
    ("q", "quit"),
  ]
  if game.is_won() { keys.insert(0, ("Enter", "next")) }
  if not game.has_verdict() { keys.insert(0, ("End", "skip")) }
  key_bar.show(keys)
  stepping_keys(edit game)
  if ui.is_pressed(:char('r')) { game.take_back_call() }
  if ui.is_pressed(:char('[')) { game.nudge_call(:earlier) }
  if ui.is_pressed(:char(']')) { game.nudge_call(:later) }
}

// A nudge that wouldn't fit does nothing, so the label says which way there's room.
table nudge_label(fits_earlier: Bool, fits_later: Bool) -> Str {
  true  | true  => "nudge"
  true  | false => "nudge sooner"
  false | true  => "nudge later"
  false | false => "no room"
}

fn stepping_keys(edit game: Game) {
  if ui.is_pressed(:up) { game.go_to_previous_line() }
  if ui.is_pressed(:down) { game.go_to_next_line() }
  if ui.is_pressed(:left) { game.go_to(game.now - 1) }
  if ui.is_pressed(:right) { game.go_to(game.now + 1) }
  if ui.is_pressed(:home) { game.go_to(0) }
  if ui.is_pressed(:end) { game.go_to(game.morning().last_second()) }
  if ui.is_pressed(:char(' ')) { game.play_or_pause() }
  for flight in 0..game.scenario.script.flights.size {
    if ui.is_pressed(:char(draft.flight_key(flight))) { game.follow(flight) }
  }
}
