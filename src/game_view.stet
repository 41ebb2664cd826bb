// The screen on which a scenario is played, and its keys.
import extra/term_ui as ui
import ./comparison
import ./desk_view
import ./game { Game }
import ./map_view
import ./palette
import ./radio_view
import ./transcript

// How long a second of the morning takes to play.
const playback_second = 125ms

pub fn show(edit game: Game) {
  title_bar(game)
  ui.row(height: :fixed(map_view.rows), () => {
    ui.canvas(width: :fixed(map_view.columns), (edit frame) => {
      sent_along = comparison.ordered_route(game.morning(), game.followed, game.now) else []
      map_view.draw(edit frame, game.morning(), game.now, game.followed, sent_along)
    })

    ui.column(width: :fill, () => desk_view.flight_strips(game))
  })

  desk_view.comparison_desk(game)
  radio_view.show(game)
  stepping_keys(edit game)
}

fn title_bar(game: Game) {
  style = palette.reversed(palette.strong)
  state = "{if game.is_playing { "► " } else { "" }}{transcript.clock(game.now)} "
  ui.canvas(height: :fixed(1), (edit frame) => {
    frame.put(0, 0, " Marrow Fen Airport: {game.scenario.title}".pad_end(frame.columns), style)
    frame.put(frame.columns - state.char_count(), 0, state, style)
  })
}

fn stepping_keys(edit game: Game) {
  if ui.is_pressed(:up) { game.go_to_previous_line() }
  if ui.is_pressed(:down) { game.go_to_next_line() }
  if ui.is_pressed(:left) { game.go_to(game.now - 1) }
  if ui.is_pressed(:right) { game.go_to(game.now + 1) }
  if ui.is_pressed(:home) { game.go_to(0) }
  if ui.is_pressed(:end) { game.go_to(game.morning().last_second()) }
  if ui.is_pressed(:char(' ')) { game.play_or_pause() }
  if game.is_playing and ui.every("playback", playback_second) { game.play_one_second() }
  for flight in 0..game.scenario.script.flights.size {
    if ui.is_pressed(:char(Char(u8('1' + flight)))) { game.follow(flight) }
  }
}
