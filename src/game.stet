// One scenario being played. It knows nothing about the screen or the keys.
import ./morning { Morning }
import ./phrases { CallSign }
import ./scenarios { Scenario }
import ./transcript

pub type Game {
  pub readonly scenario: Frozen<Scenario>,
  original: Frozen<Morning>,
  pub readonly now: Size = 0,
  // The flight whose trail is on the map.
  pub readonly followed: Size = 0,
  pub readonly is_playing: Bool = false,
}

// It begins at the last call on the recording, which reports the standoff.
pub fn Game.new(scenario: Scenario) -> Game {
  var game = Game {
    scenario: Frozen.of(scenario),
    original: Frozen.of(Morning.new(scenario.script)),
  }

  game.go_to_line(game.lines().last() else panic("a scenario has no calls"))
  game
}

pub fn Game.morning(self) -> Frozen<Morning> { @original }

pub fn Game.lines(self) -> List<transcript.Line> { transcript.lines(@morning().air) }

pub fn Game.flight_called(self, call_sign: CallSign) -> Size {
  @scenario.script.flights.find_where(flight => flight.call_sign == call_sign)
    else panic("a scenario names a flight that it doesn't have")
}

pub fn Game.follow(edit self, flight: Size) {
  require flight < @scenario.script.flights.size

  @followed = flight
}

// Moves to that second, or to the nearer end of the morning.
pub fn Game.go_to(edit self, second: Int) {
  @now = second.clamp(0, @morning().last_second())
  @is_playing = false
}

pub fn Game.go_to_next_line(edit self) {
  if @lines().first_where(line => line.span.start > @now) is some(next) { @go_to_line(next) }
}

pub fn Game.go_to_previous_line(edit self) {
  if @lines().last_where(line => line.span.start < @now) is some(previous) { @go_to_line(previous) }
}

// The map follows the flight that the line names, unless its name was lost in noise.
fn Game.go_to_line(edit self, line: transcript.Line) {
  @go_to(line.span.start)
  if line.pieces.filter_map(piece => piece.call_sign).first() is some(named) {
    @followed = @flight_called(named)
  }
}

pub fn Game.is_at_end(self) -> Bool { @now == @morning().last_second() }

pub fn Game.play_or_pause(edit self) {
  if @is_at_end() { @now = 0 }
  @is_playing = not @is_playing
}

pub fn Game.play_one_second(edit self) {
  @go_to(@now + 1)
  @is_playing = not @is_at_end()
}
