// Helpers that play the game by its keys, with no terminal. screens.tests reads what they return.
import extra/term_ui as ui
import ./app { App }
import ./draft { Draft }
import ./phrases { CallSign }
import ./screens { answer_on }
import ./transcript
import ./view

pub const up = "\x1b[A"
pub const down = "\x1b[B"
pub const right = "\x1b[C"
pub const left = "\x1b[D"
pub const home = "\x1b[H"
pub const enter = "\r"
pub const escape = "\x1b"
pub const backspace = "\x7f"
pub const end = "\x1b[F"

pub data Player { app: App, session: ui.Session }

pub fn Player.new() -> Player { Player { app: App.new(), session: ui.Session.new((80, 24)) } }

pub fn Player.in_first_scenario() -> Player {
  var player = Player.new()
  _ = player.press(enter)
  player
}

pub fn Player.in_rush_hour() -> Player {
  var player = Player.new()
  _ = player.press(down.repeat(5) + enter)
  player
}

pub fn Player.in_morning(number: Int) -> Player {
  var player = Player.new()
  _ = player.press("{down.repeat(6)}{number}{enter}")
  player
}

// Returns the text on the screen after these keys.
pub fn Player.press(edit self, keys: Str) -> Text {
  @session.send_keys(keys, uses_alt: false)
  edit app = @app
  @session.render((edit provider) => with ui.View = edit provider { view.show(edit app) }).text()
}

pub fn Player.watch(edit self, beats: Size) -> Text {
  for _ in 0..beats {
    @session.advance(125ms)
    _ = @press("")
  }

  @press("")
}

pub fn second_of(time: Str) -> Int {
  [some(minutes), some(seconds)] = time.split(':').map(part => part.to_int()) else {
    panic("{time} isn't a time")
  }

  60 * minutes + seconds
}

pub fn Player.step_to(edit self, time: Str) -> Text { @press(home + right.repeat(second_of(time))) }

pub fn Player.draft_at(edit self, time: Str, keys: Str) -> Text {
  _ = @step_to(time)
  @press(enter + keys)
}

// Steps the recording to that second, and sends the call that these keys spell.
pub fn Player.send(edit self, time: Str, keys: Str) -> Text {
  @press(home + right.repeat(second_of(time)) + enter + keys + enter)
}

// The keys that spell out a call, which are found by trying those on offer.
pub fn keys_for(words: Str, so_far: Draft, flights: [CallSign]) -> Text? {
  if so_far.words() == words { return "" }
  if not words.starts_with(so_far.words().trim_suffix("…")) { return none }
  for choice in so_far.choices(flights) {
    if keys_for(words, choice.next, flights) is some(rest) { return "{choice.key}{rest}" }
  }

  none
}

// Returns the screen once the replay is over.
pub fn Player.win(edit self) -> Text {
  scenario = @app.game?.scenario else panic("no morning is open")
  words = transcript.text_of(transcript.recorded([scenario.solution.transmission()], 0))
  flights = scenario.script.flights.map(flight => flight.call_sign)
  keys = keys_for(words, :crew, flights) else panic("“{words}” can't be typed")
  screen = @press(home + right.repeat(scenario.solution.start) + enter + keys + enter + end)
  expect screen.contains("Everyone got there")
  screen
}

// Reads the hints, and makes the third one's call `delay` seconds late. Returns the last screen.
pub fn Player.follow_hints(edit self, delay: Int) -> Text {
  scenario = @app.game?.scenario else panic("no morning is open")
  hints = @press("h" + enter + "h" + enter + "h")
  expect scenario.hints.all(hint => hints.contains(hint))
  (time, words) = answer_on(hints)
  expect hints.contains("The crew to call is {words.cut(',').0}.")

  flights = scenario.script.flights.map(flight => flight.call_sign)
  keys = keys_for(words, :crew, flights) else panic("“{words}” can't be typed")
  if edit @app.game is some(game) { game.go_to(second_of(time) + delay) }
  expect @press(enter + enter + keys).contains("It fits")
  @press(enter + end)
}
