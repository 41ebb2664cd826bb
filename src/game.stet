// One scenario being played. It knows nothing about the screen or the keys.
import ./correction { Correction, Refusal }
import ./draft { Choice, Draft }
import ./morning { Morning }
import ./phrases { CallSign }
import ./scenarios { Scenario }
import ./transcript

pub type Mode =
  | investigating
  | drafting(draft: Draft, earlier: List<Draft>)  // the clock stands still until it's sent
  | replaying(sent: Correction, morning: Frozen<Morning>)

pub table Nudge | seconds: Int {
  earlier       | -1
  later         | 1
}

pub type Game {
  pub readonly scenario: Frozen<Scenario>,
  // Every correction is made to this, so a replay never has more than one.
  original: Frozen<Morning>,
  pub readonly mode: Mode = :investigating,
  pub readonly now: Size = 0,
  // The flight whose trail is on the map.
  pub readonly followed: Size = 0,
  pub readonly is_playing: Bool = false,
  // Whether any call so far has got everyone there, even one that was taken back.
  pub readonly was_ever_won: Bool = false,
  hints_given: Size = 0,
}
  claim @original.script == @scenario.script
  // A replay is the scenario with just one call added, which fits a gap in the recording.
  claim if @mode is :replaying(sent, replayed) {
    sent.is_only_change(@scenario.script, replayed.script) and sent.fits(@original.air)
  }
  // It depends on nothing else, so it's the same whether the call was typed there or moved there.
  claim if @mode is :replaying(_, replayed) { replayed == Frozen.of(Morning.new(replayed.script)) }
  // A win is never forgotten, and a replay that gets everyone there counts as one.
  claim every method {
    if old @was_ever_won { @was_ever_won }
  }
  claim if @mode is :replaying(_, replayed) and replayed.ends_well() { @was_ever_won }
  // Nothing else counts as one.
  claim every method {
    if @was_ever_won and not old @was_ever_won {
      @mode is :replaying(_, replayed) and replayed.ends_well()
    }
  }

// It begins at the last call on the recording, which reports the standoff.
pub fn Game.new(scenario: Scenario) -> Game {
  claim not result.was_ever_won

  var game = Game {
    scenario: Frozen.of(scenario),
    original: Frozen.of(Morning.new(scenario.script)),
  }

  game.go_to_line(game.lines().last() else panic("a scenario has no calls"))
  game
}

pub fn Game.morning(self) -> Frozen<Morning> {
  if @mode is :replaying(_, replayed) { replayed } else { @original }
}

pub fn Game.lines(self) -> List<transcript.Line> { transcript.lines(@morning().air) }

pub fn Game.flight_called(self, call_sign: CallSign) -> Size {
  @scenario.script.flight_called(call_sign)
}

pub fn Game.follow(edit self, flight: Size) {
  require flight < @scenario.script.flights.size

  @followed = flight
}

// Moves to that second, or to the nearer end of the morning.
pub fn Game.go_to(edit self, second: Int) {
  @now = second.clamp(0, @morning().last_second())
  @is_playing = false
}

// The lines that the player steps through. Stopping at a replay's quiet would give away that a call
// is still to come.
fn Game.stops(self) -> List<transcript.Line> {
  @lines().filter(line => line.speaker is not none or @mode is not :replaying(_, _))
}

pub fn Game.go_to_next_line(edit self) {
  if @stops().first_where(line => line.span.start > @now) is some(next) { @go_to_line(next) }
}

pub fn Game.go_to_previous_line(edit self) {
  if @stops().last_where(line => line.span.start < @now) is some(previous) { @go_to_line(previous) }
}

// The map follows the flight that the line names, unless its name was lost in noise.
fn Game.go_to_line(edit self, line: transcript.Line) {
  @go_to(line.span.start)
  if line.pieces.filter_map(piece => piece.call_sign).first() is some(named) {
    @followed = @flight_called(named)
  }
}

pub fn Game.is_at_end(self) -> Bool { @now == @morning().last_second() }

pub fn Game.play_or_pause(edit self) {
  if @is_at_end() { @now = 0 }
  @is_playing = not @is_playing
}

pub fn Game.play_one_second(edit self) {
  @go_to(@now + 1)
  @is_playing = not @is_at_end()
}

// Fails with a Refusal unless this second is in a gap.
pub fn Game.begin_call(edit self) {
  @is_playing = false
  if correction.refusal(@original.busy_spans(), @now, 1) is some(reason) { fail reason }
  @mode = :drafting(:crew, [])
}

pub fn Game.choices(self) -> List<Choice> {
  :drafting(current, _) = @mode else return []
  current.choices(@scenario.script.flights.map(flight => flight.call_sign))
}

pub fn Game.choose(edit self, choice: Choice) {
  :drafting(current, earlier) = @mode else return
  @mode = :drafting(choice.next, earlier + [current])
  if choice.next is :instruction(called) { @followed = @flight_called(called) }
}

pub fn Game.undo_choice(edit self) {
  :drafting(_, earlier) = @mode else return
  previous = earlier.last() else return @take_back_call()
  @mode = :drafting(copy previous, copy earlier[..earlier.size - 1])
}

// The call that's being drafted, once it's a whole one.
pub fn Game.drafted(self) -> Correction? {
  if @mode is :drafting(current, _) { current.correction(@now) } else { none }
}

// A call that's unfinished or doesn't fit stays a draft.
pub fn Game.send_call(edit self) {
  call = @drafted() else return
  @replay(call) catch Refusal(_) { return }
}

// Plays on from the start of this call. Fails with a Refusal if it doesn't fit.
fn Game.replay(edit self, call: Correction) {
  replayed = correction.replay(@original, call)
  if replayed.ends_well() { @was_ever_won = true }
  @mode = :replaying(call, Frozen.of(replayed))
  @now = call.start
  @is_playing = true
}

// The replay's call, moved by a second, or none if it wouldn't fit there.
pub fn Game.nudged_call(self, nudge: Nudge) -> Correction? {
  :replaying(sent, _) = @mode else return none
  moved = Correction { ..sent, start: try Size.of(sent.start + nudge.seconds) }
  if moved.refusal_in(@original) is none { moved } else { none }
}

// A call that wouldn't fit stays where it is, and so does the clock.
pub fn Game.nudge_call(edit self, nudge: Nudge) {
  // The player never loses her call, or gets other words or another crew.
  claim if old @mode is :replaying(before, _) {
    @mode is :replaying(after, _)
      and after.to == before.to
      and after.instructions == before.instructions
  }

  // It moves just when it fits, and the recording's last call is still to come.
  claim if old @mode is :replaying(before, _)
      and Size.of(before.start + if nudge is :earlier { -1 } else { 1 }) is some(start)
      and (Correction { ..before, start }).fits(@original.air)
      and @original.air.any(other => start < other.start) {
    @mode is :replaying(after, _)
      and after.start == start
      and if old @has_verdict() {
        @has_verdict() and not @is_playing
      } else {
        @now == start and @is_playing
      }
  } else {
    identical(self, old self)
  }

  moved = @nudged_call(nudge) else return
  had_verdict = @has_verdict()
  @replay(moved) catch Refusal(_) { panic("a call that fits was refused") }
  if had_verdict { @go_to(@morning().last_second()) }
}

// Goes back to the recording, at the second of the call, whether or not that was sent.
pub fn Game.take_back_call(edit self) {
  if @mode is :replaying(sent, _) { @go_to(sent.start) }
  @mode = :investigating
}

pub fn Game.has_verdict(self) -> Bool { @mode is :replaying(_, _) and @is_at_end() }

pub fn Game.is_won(self) -> Bool { @has_verdict() and @morning().ends_well() }

// Returns the hints so far, with one more. The last is a call that works.
pub fn Game.ask_for_hint(edit self) -> Text {
  solution = @scenario.solution
  words = solution.transmission().words()
  hints = @scenario.hints + ["At {transcript.clock(solution.start)}, say “{words}”."]
  @hints_given = min(@hints_given + 1, hints.size)
  hints[..@hints_given].join("\n\n")
}
