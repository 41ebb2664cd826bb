// Plays a script out second by second. The script has only what the tower says and what others say
// unprompted. Readbacks, misunderstandings and wrong turns all follow from that.
import ./airport { Place }
import ./crew { Reaction }
import ./ground { Aircraft, Ground, seconds_per_cell }
import ./phrases { CallSign, Phrase }
import ./radio { Fade, Span, Transmission }

// `to` is where the flight ought to go. Its crew has only the radio to go by.
pub data Flight { call_sign: CallSign, from: Place, to: Place, appears_at: Size = 0 }

pub data Script { flights: List<Flight>, calls: List<Transmission>, fades: List<Fade> = [] }

pub fn Script.flight_called(self, call_sign: CallSign) -> Size {
  @flights.find_where(flight => flight.call_sign == call_sign)
    else panic("a script names a flight that it doesn't have")
}

pub type Morning {
  pub readonly script: Script,
  // Everything that was said, in order.
  pub readonly air: List<Transmission>,
  // One for each second. Its aircraft are in the same order as the script's flights.
  pub readonly moments: List<Ground>,
}
  claim are_safe_steps(@moments)

spec fn are_safe_steps(moments: [Ground]) -> Bool {
  every second in 1..moments.size {
    ground.is_safe_step(moments[second - 1].aircraft, moments[second].aircraft)
  }
}

// A crew that takes someone else's call is slow to answer, so the end of its readback, which is its
// call sign, outlasts the right crew's and gets onto the recording.
pub const hesitation = 2

pub fn Morning.new(script: Script) -> Morning {
  claim result.script == script

  // A call reaches the crews only through the radio, as it ends, with every fade and scripted call
  // in its way.
  claim never uses crew.Crew.hear except [deliver]
  claim before deliver(_, past, on_air, index, fades) {
    fades == script.fades
      and script.calls.is_prefix_of(on_air)
      and index < script.calls.size
      and past.size == script.calls[index].end()
  }

  var air = copy script.calls, moments = List<Ground>(), field = Ground.new()
  for flight in script.flights { field.add(flight.call_sign, flight.from, flight.appears_at) }

  while not has_settled(script.flights, air, moments) {
    invariant script.calls.is_prefix_of(air)

    invariant are_safe_steps(moments) and (moments.is_empty() or moments.last() == field)

    now = moments.size
    field.advance_to(now)
    for index, call in script.calls {
      invariant script.calls.is_prefix_of(air)
      invariant if moments.last() is some(last) {
        ground.is_safe_step(last.aircraft, field.aircraft)
      }

      if call.end() == now {
        air.append(deliver(edit field, moments, air, index, script.fades))
      }
    }

    moments.push(field)
  }

  if standoff_report(field, quiet_from(air)) is some(report) { air.push(report) }
  moments.grow_to(quiet_from(air) + 1, field)
  air.sort_by(call => call.start)
  Morning { script, air, moments }
}

fn quiet_from(air: [Transmission]) -> Size { air.map(call => call.end()).max() else 0 }

// Nothing more can happen once every aircraft has had a turn to move, and hasn't, since the last
// call and the last landing.
fn has_settled(flights: [Flight], air: [Transmission], moments: [Ground]) -> Bool {
  turn_ago = moments.size - 1 - seconds_per_cell
  quiet_from(air) <= turn_ago
    and flights.all(flight => flight.appears_at <= turn_ago)
    and moments[turn_ago] == moments[moments.size - 1]
}

// What a crew is to make of air[index]. It goes by what gets through to it, and only from the
// tower, and only if it was on the frequency from the start of the call to its end.
spec fn reaction(
  to: Aircraft,
  past: [Ground],
  air: [Transmission],
  index: Size,
  fades: [Fade],
) -> Reaction {
  caught_the_start = air.get(index) is some(call)
    and call.speaker is :tower
    and past.get(call.start) is some(began)
    and began.is_on_frequency(to.crew.call_sign)

  if not caught_the_start or to.phase is :landing(_) | :departed(_) {
    return Reaction { reply: none, crew: to.crew }
  }

  to.crew.reaction_to(radio.what_gets_through(to.crew.call_sign, air, index, fades), to.position)
}

// A crew's own request for a route sets it listening for one, unless it has one.
spec fn has_acted(after: Aircraft, before: Aircraft, call: Transmission, due: Reaction) -> Bool {
  has_asked = call.speaker == :crew(before.crew.call_sign) and call.phrases.has(:request_taxi)
  after == Aircraft { ..before, crew: after.crew }
    and after.crew.call_sign == before.crew.call_sign
    and after.crew.plan == due.crew.plan
    and after.crew.is_expecting_route
      == (due.crew.is_expecting_route or (has_asked and due.crew.plan.destination is none))
}

spec fn are_answers(answers: [Transmission], call: Transmission, reactions: [Reaction]) -> Bool {
  replies = reactions.filter(due => due.reply is not none)
  answers.size == replies.size and every at, due in replies { is_answer(answers[at], call, due) }
}

// Whether `answer` is that crew's reply, as the call ends, or 2 s late if it was someone else's.
spec fn is_answer(answer: Transmission, call: Transmission, due: Reaction) -> Bool {
  own = due.crew.call_sign
  delay = if call.phrases.first() == Phrase.call_sign(own) { 0 } else { 2 }
  answer.speaker == :crew(own)
    and answer.start == radio.begins(call, call.phrases.size) + delay
    and due.reply is some(reply)
    and answer.phrases == reply.phrases(own)
}

// Has the crews act on air[index], which has just ended, and returns their answers. `past` has the
// ground at each second before this one.
fn deliver(
  edit field: Ground,
  past: [Ground],
  air: [Transmission],
  index: Size,
  fades: [Fade],
) -> List<Transmission> {
  // Each crew acts on just what got through to it, and nothing else about its aircraft changes.
  claim field.aircraft.size == old field.aircraft.size
  claim every listener, before in old field.aircraft {
    has_acted(
      field.aircraft[listener],
      before,
      air[index],
      reaction(before, past, air, index, fades),
    )
  }

  // Each crew that has a reply gives it once, and nobody else speaks.
  claim are_answers(
    result,
    air[index],
    old field.aircraft.map(before => reaction(before, past, air, index, fades)),
  )

  call = air[index]
  var answers = List<Transmission>()
  for listener in 0..field.aircraft.size {
    invariant every done in 0..listener {
      before = old field.aircraft[done]
      has_acted(field.aircraft[done], before, call, reaction(before, past, air, index, fades))
    }

    // What one crew does never changes what the next one hears.
    invariant every left in listener..field.aircraft.size {
      field.aircraft[left] == old field.aircraft[left]
    }

    // The answers so far are those of the crews that have had their turn.
    invariant are_answers(
      answers,
      call,
      (old field.aircraft)[..listener].map(before => reaction(before, past, air, index, fades)),
    )

    own = field.aircraft[listener].crew.call_sign
    if call.speaker == :crew(own) and call.phrases.has(:request_taxi) {
      field.request_taxi(listener)
    }

    if call.speaker is not :tower { continue }

    // A crew that has landed since the call began has missed its call sign.
    if not past[call.start].is_on_frequency(own) { continue }

    reply = field.hear(listener, radio.heard_by(own, air, index, fades)) else continue
    delay = if call.addressee() == own { 0 } else { hesitation }
    answers.push(Transmission {
      start: call.end() + delay,
      speaker: :crew(own),
      phrases: reply.phrases(own),
    })
  }

  answers
}

// The first crew that got stuck tells the tower, once the frequency is quiet for good.
fn standoff_report(field: Ground, quiet: Size) -> Transmission? {
  standoffs = field.aircraft.filter_map(aircraft => {
    :nose_to_nose(other, since) = aircraft.phase else return none
    (since, aircraft.crew.call_sign, other)
  })

  (since, own, other) = try standoffs.min_by(standoff => standoff.0)
  said: List<Phrase> = [:call_sign(own), :remark("we're nose to nose with {other}!")]
  Transmission { start: max(since, quiet), speaker: :crew(own), phrases: said }
}

pub fn Morning.last_second(self) -> Size { @moments.size - 1 }

// The aircraft as the morning leaves them.
pub fn Morning.final_aircraft(self) -> [Aircraft] { @moments[@last_second()].aircraft }

pub fn Morning.busy_spans(self) -> List<Span> { @air.map(call => call.span()) }

pub fn Morning.has_arrived(self, flight: Size, second: Size) -> Bool {
  aircraft = @moments[second].aircraft[flight]
  aircraft.position.cell == @script.flights[flight].to.cell
    and aircraft.phase is :on_ground | :departed(_)
}

// Whether every aircraft ends up at its destination.
pub fn Morning.ends_well(self) -> Bool {
  claim result == every index, flight in @script.flights {
    @moments.last() is some(ending)
      and ending.aircraft.get(index) is some(aircraft)
      and aircraft.position.cell == flight.to.cell
      and aircraft.phase is not :landing(_) | :nose_to_nose(_, _)
  }

  for flight in 0..@script.flights.size {
    if not @has_arrived(flight, @last_second()) { return false }
  }

  true
}

// The flights that don't end up at their destinations.
pub fn Morning.stranded(self) -> List<Size> {
  var flights = List<Size>()
  for flight in 0..@script.flights.size {
    if not @has_arrived(flight, @last_second()) { flights.push(flight) }
  }

  flights
}

// The flights that end up facing another.
pub fn Morning.nose_to_nose(self) -> List<Size> {
  var flights = List<Size>()
  for index, aircraft in @final_aircraft() {
    if aircraft.phase is :nose_to_nose(_, _) { flights.push(index) }
  }

  flights
}

// The cells that a flight has been on up to this second, in order.
pub fn Morning.trail(self, flight: Size, second: Size) -> List<airport.Cell> {
  var cells = @moments[..second + 1].map(moment => moment.aircraft[flight].position.cell)
  cells.dedup()
  cells
}
