// Plays a script out second by second. The script has only what the tower says and what others say
// unprompted. Readbacks, misunderstandings and wrong turns all follow from that.
import ./airport { Place }
import ./ground { Ground, seconds_per_cell }
import ./phrases { CallSign, Phrase }
import ./radio { Fade, Span, Transmission }

// `to` is where the flight ought to go. Its crew has only the radio to go by.
pub data Flight { call_sign: CallSign, from: Place, to: Place, appears_at: Size = 0 }

pub data Script { flights: List<Flight>, calls: List<Transmission>, fades: List<Fade> = [] }

pub type Morning {
  pub readonly script: Script,
  // Everything that was said, in order.
  pub readonly air: List<Transmission>,
  // One for each second. Its aircraft are in the same order as the script's flights.
  pub readonly moments: List<Ground>,
}

// A crew that takes someone else's call is slow to answer, so the end of its readback, which is its
// call sign, outlasts the right crew's and gets onto the recording.
const hesitation = 2

pub fn Morning.new(script: Script) -> Morning {
  var air = copy script.calls, moments = List<Ground>(), field = Ground.new()
  for flight in script.flights { field.add(flight.call_sign, flight.from, flight.appears_at) }

  while not has_settled(script.flights, air, moments) {
    now = moments.size
    field.advance_to(now)
    for index, call in script.calls {
      if call.end() == now { air.append(deliver(edit field, air, index, script.fades)) }
    }

    moments.push(field)
  }

  if standoff_report(field, quiet_from(air)) is some(report) { air.push(report) }
  moments.grow_to(quiet_from(air) + 1, field)
  air.sort_by(call => call.start)
  Morning { script, air, moments }
}

fn quiet_from(air: [Transmission]) -> Size { air.map(call => call.end()).max() else 0 }

// Nothing more can happen once every aircraft has had a turn to move, and hasn't, since the last
// call and the last landing.
fn has_settled(flights: [Flight], air: [Transmission], moments: [Ground]) -> Bool {
  turn_ago = moments.size - 1 - seconds_per_cell
  quiet_from(air) <= turn_ago
    and flights.all(flight => flight.appears_at <= turn_ago)
    and moments[turn_ago] == moments[moments.size - 1]
}

// Has the crews act on air[index], which has just ended, and returns their answers.
fn deliver(
  edit field: Ground,
  air: [Transmission],
  index: Size,
  fades: [Fade],
) -> List<Transmission> {
  call = air[index]
  var answers = List<Transmission>()
  for listener in 0..field.aircraft.size {
    own = field.aircraft[listener].crew.call_sign
    if call.speaker == :crew(own) and call.phrases.has(:request_taxi) {
      field.request_taxi(listener)
    }

    if call.speaker is not :tower { continue }

    reply = field.hear(listener, radio.heard_by(own, air, index, fades)) else continue
    delay = if call.addressee() == own { 0 } else { hesitation }
    answers.push(Transmission {
      start: call.end() + delay,
      speaker: :crew(own),
      phrases: reply.phrases(own),
    })
  }

  answers
}

// The first crew that got stuck tells the tower, once the frequency is quiet for good.
fn standoff_report(field: Ground, quiet: Size) -> Transmission? {
  standoffs = field.aircraft.filter_map(aircraft => {
    :nose_to_nose(other, since) = aircraft.phase else return none
    (since, aircraft.crew.call_sign, other)
  })

  (since, own, other) = try standoffs.min_by(standoff => standoff.0)
  said: List<Phrase> = [:call_sign(own), :remark("we're nose to nose with {other}!")]
  Transmission { start: max(since, quiet), speaker: :crew(own), phrases: said }
}

pub fn Morning.last_second(self) -> Size { @moments.size - 1 }

pub fn Morning.busy_spans(self) -> List<Span> { @air.map(call => call.span()) }

pub fn Morning.has_arrived(self, flight: Size, second: Size) -> Bool {
  aircraft = @moments[second].aircraft[flight]
  aircraft.position.cell == @script.flights[flight].to.cell
    and aircraft.phase is :on_ground | :departed(_)
}

// Whether every aircraft ends up at its destination.
pub fn Morning.ends_well(self) -> Bool {
  for flight in 0..@script.flights.size {
    if not @has_arrived(flight, @last_second()) { return false }
  }

  true
}

// The cells that a flight has been on up to this second, in order.
pub fn Morning.trail(self, flight: Size, second: Size) -> List<airport.Cell> {
  var cells = @moments[..second + 1].map(moment => moment.aircraft[flight].position.cell)
  cells.dedup()
  cells
}
