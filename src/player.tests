// Helpers that play the game by its keys, with no terminal. screens.tests reads what they return.
import extra/term_ui as ui
import ./app { App }
import ./draft { Draft }
import ./game { Game }
import ./phrases { CallSign }
import ./scenarios
import ./screens { answer_on }
import ./transcript
import ./view

pub const up = "\x1b[A"
pub const down = "\x1b[B"
pub const right = "\x1b[C"
pub const left = "\x1b[D"
pub const home = "\x1b[H"
pub const enter = "\r"
pub const escape = "\x1b"
pub const backspace = "\x7f"
pub const end = "\x1b[F"

pub data Player { app: App, session: ui.Session }

pub fn Player.new(take app: App = App.new()) -> Player {
  Player { app, session: ui.Session.new((80, 24)) }
}

// Opens one of the six written mornings from the menu.
pub fn Player.in_scenario(title: Str) -> Player {
  row = scenarios.all.find_where(one => one.title == title) else panic("there's no {title}")
  var player = Player.new()
  _ = player.press(down.repeat(row) + enter)
  player
}

pub fn Player.in_morning(number: Int) -> Player {
  var player = Player.new()
  _ = player.press("{down.repeat(6)}{number}{enter}")
  player
}

pub fn Player.game(self) -> read Game { @app.game else panic("no morning is open") }

// Returns the text on the screen after these keys.
pub fn Player.press(edit self, keys: Str) -> Text {
  @session.send_keys(keys, uses_alt: false)
  edit app = @app
  @session.render((edit provider) => with ui.View = edit provider { view.show(edit app) }).text()
}

// Waits for as long as that many of the morning's seconds take to play.
pub fn Player.watch(edit self, seconds: Size) -> Text {
  for _ in 0..seconds {
    @session.advance(125ms)
    _ = @press("")
  }

  @press("")
}

pub fn second_of(time: Str) -> Int {
  [some(minutes), some(seconds)] = time.split(':').map(part => part.to_int()) else {
    panic("{time} isn't a time")
  }

  60 * minutes + seconds
}

pub fn Player.step_to(edit self, time: Str) -> Text { @press(home + right.repeat(second_of(time))) }

// Steps the recording to that time, and spells a call with these keys.
pub fn Player.draft_at(edit self, time: Str, keys: Str) -> Text {
  _ = @step_to(time)
  @press(enter + keys)
}

pub fn Player.send(edit self, time: Str, keys: Str) -> Text {
  _ = @draft_at(time, keys)
  @press(enter)
}

// The keys that spell out a call, which are found by trying those on offer.
pub fn Player.keys_for(self, words: Str) -> Text {
  flights = @game().scenario.script.flights.map(flight => flight.call_sign)
  keys_to_finish(words, :crew, flights) else panic("“{words}” can't be typed")
}

fn keys_to_finish(words: Str, so_far: Draft, flights: [CallSign]) -> Text? {
  if so_far.words() == words { return "" }
  if not words.starts_with(so_far.words().trim_suffix("…")) { return none }
  for choice in so_far.choices(flights) {
    if keys_to_finish(words, choice.next, flights) is some(rest) { return "{choice.key}{rest}" }
  }

  none
}

pub fn Player.send_solution(edit self) {
  solution = @game().scenario.solution
  _ = @send(transcript.clock(solution.start), @keys_for(solution.transmission().words()))
}

// Sends the solution, and skips to its verdict.
pub fn Player.win(edit self) {
  @send_solution()
  expect @press(end).contains("Everyone got there")
}

// The hints are left open.
pub fn Player.read_all_hints(edit self) -> Text { @press("h" + enter + "h" + enter + "h") }

// Reads a numbered morning's hints, and makes the third one's call `delay` seconds late. Returns
// the verdict's screen.
pub fn Player.follow_hints(edit self, delay: Int = 0) -> Text {
  hints = @read_all_hints()
  expect @game().scenario.hints.all(hint => hints.contains(hint))
  (time, words) = answer_on(hints)
  expect hints.contains("The crew to call is {words.cut(',').0}.")

  // This runs in all 999 mornings, where `step_to` would press too many keys.
  if edit @app.game is some(game) { game.go_to(second_of(time) + delay) }
  expect @press(enter + enter + @keys_for(words)).contains("It fits")
  @press(enter + end)
}
