// The game's rules, tried on generated mornings that are far messier than the scenarios.
import ./airport { Place, Taxiway }
import ./correction { Correction, Refusal }
import ./ground { Ground }
import ./mishearing { looks_clean }
import ./morning { Flight, Morning, Script }
import ./phrases { CallSign, Instruction, Phrase }
import ./radio { Fade, Span, Transmission }
import ./samples { cough, each_of_six, heron, twin }
import ./status
import ./transcript

// The first three sound alike.
const flights = [
  Flight { call_sign: heron, from: :gate_1, to: :runway },
  Flight { call_sign: twin, from: :cargo, to: :runway },
  Flight {
    call_sign: CallSign { airline: :otter, number: 421 },
    from: :mid_exit,
    to: :gate_2,
    appears_at: 15,
  },
  Flight { call_sign: CallSign { airline: :badger, number: 7 }, from: :gate_3, to: :cargo },
]

type Who = Size where it < 4
type Seconds = Size where it <= 24

type Order =
  | taxi(Place, Taxiway?, Taxiway?, short_of: Taxiway?)
  | hold_position
  | hold_short(Taxiway)
  | give_way(Who, Taxiway)
  | resume

type Event = tower(Who, Order) | request(Who) | fade(Who) | chatter

fn Order.instructions(self) -> List<Instruction> {
  match self {
    :taxi(place, first, second, short_of) => {
      var given = phrases.taxi(place, [first, second].filter_map(via => via))
      if short_of is some(taxiway) { given.push(:hold(:short_of(taxiway))) }
      given
    }
    :hold_position => [:hold(:position)]
    :hold_short(taxiway) => [:hold(:short_of(taxiway))]
    :give_way(who, taxiway) => [:hold(:give_way(flights[who].call_sign, taxiway))]
    :resume => [:resume]
  }
}

// Each event begins some seconds after the one before it began, so many of them overlap.
fn morning_of(events: [(Seconds, Event)]) -> Morning {
  var script = Script { flights: copy flights[..], calls: [] }, start: Size = 0
  for (wait, event) in events {
    start += wait
    match event {
      :tower(who, order) =>
        script.calls.push(radio.order(start, flights[who].call_sign, order.instructions()))
      :request(who) => script.calls.push(Transmission {
        start,
        speaker: :crew(flights[who].call_sign),
        phrases: [:request_taxi],
      })
      :fade(who) => script.fades.push(Fade {
        crew: flights[who].call_sign,
        span: Span { start, end: start + 1 },
      })
      :chatter => script.calls.push(cough(start))
    }
  }

  Morning.new(script)
}

fn is_on_frequency(morning: Morning, listener: CallSign, second: Size) -> Bool {
  morning.moments[second].aircraft.any(one => {
    one.crew.call_sign == listener and one.phase is not :landing(_) | :departed(_)
  })
}

// What a crew heard of a call, worked out a second at a time from the finished recording.
fn heard_on_recording(morning: Morning, call: Transmission, listener: CallSign) -> List<Phrase> {
  var heard = List<Phrase>(), second = call.start
  for phrase in call.phrases {
    var is_lost = false
    for _ in 0..phrase.seconds() {
      talking = morning.air.count(other => other.start <= second < other.end())
      is_fading = morning.script.fades.any(fade => fade.crew == listener and fade.span.has(second))
      is_tuned_in = is_on_frequency(morning, listener, second)
      if talking > 1 or is_fading or not is_tuned_in { is_lost = true }
      second += 1
    }

    if not is_lost { heard.push(phrase) }
  }

  heard
}

// The morning is played again from its recording, where readbacks can step on calls too. That goes
// on for a minute more, in case the morning was cut short.
test "crews act on what the recording let through, and on nothing else" (
  events: [(Seconds, Event); 12],
) {
  morning = morning_of(events)
  var field = Ground.new(), said = copy morning.script.calls
  for flight in flights { field.add(flight.call_sign, flight.from, flight.appears_at) }

  for now in 0..morning.last_second() + 60 {
    field.advance_to(now)
    for call in morning.script.calls.filter(call => call.end() == now) {
      for index, flight in flights {
        own = flight.call_sign
        if call.speaker == :crew(own) { field.request_taxi(index) }
        if call.speaker is not :tower { continue }
        reply = field.hear(index, heard_on_recording(morning, call, own)) else continue
        start = if call.phrases[0] == :call_sign(own) { now } else { now + 2 }
        said.push(Transmission { start, speaker: :crew(own), phrases: reply.phrases(own) })
      }
    }

    expect field == morning.moments[min(now, morning.last_second())]
  }

  has_report = field.aircraft.any(aircraft => aircraft.phase is :nose_to_nose(_, _))
  expect morning.air.size == said.size + if has_report { 1 } else { 0 }
  expect morning.air[..said.size] == said.sorted_by(call => call.start)
}

// Whether, as the call ended, the crew that it was for took all of it up, and no other crew any.
fn was_understood(morning: Morning, call: Transmission) -> Bool {
  for index, aircraft in morning.moments[call.end()].aircraft {
    (before, after) =
      (morning.moments[call.end() - 1].aircraft[index].crew.plan, aircraft.crew.plan)
    if call.addressee() != aircraft.crew.call_sign {
      is_same_route = before.route.last_items(after.route.size) == after.route
      is_same_hold = after.hold is none or after.hold == before.hold
      if after.destination != before.destination or not is_same_route or not is_same_hold {
        return false
      }

      continue
    }

    var path: List<airport.Cell> = [aircraft.position.behind(), aircraft.position.cell]
    path.extend(after.route)
    is_followed = call.phrases.all(phrase => match phrase {
      :instruction(:taxi_to(place)) => path.last() == place.cell
      :instruction(:via(taxiway)) => airport.taxiways_along(path).has(taxiway)
      :instruction(:hold(hold)) => after.hold == hold
      :instruction(:resume) => after.hold is none
      else => true
    })

    if not is_followed { return false }
  }

  true
}

test "every misunderstanding leaves a clue in the transcript" (events: [(Seconds, Event); 12]) {
  morning = morning_of(events)
  lines = transcript.lines(morning.air)
  for call in morning.air {
    if call.speaker is :tower and not was_understood(morning, call) {
      expect not looks_clean(lines, call)
    }
  }
}

test "an order that nothing disturbs is understood, and looks it" (who: Who, place: Place) {
  morning = morning_of([(20, :tower(who, :taxi(place, none, none, :bravo)))])
  expect was_understood(morning, morning.air[0])
  expect looks_clean(transcript.lines(morning.air), morning.air[0])
  expect morning.air[1].start == morning.air[0].end()
}

test "aircraft stay on the pavement, and never reverse, jump or swap" (
  events: [(Seconds, Event); 12],
) {
  morning = morning_of(events)
  for second in 1..=morning.last_second() {
    (before, after) = (morning.moments[second - 1].aircraft, morning.moments[second].aircraft)
    for index in 0..flights.size {
      (from, to) = (before[index].position.cell, after[index].position.cell)
      expect airport.is_paved(to) and (to.x - from.x).abs() + (to.y - from.y).abs() <= 1
      for other in 0..index {
        expect from == to or not (before[other].is_at(to) and after[other].is_at(from))
      }
    }
  }

  for index in 0..flights.size {
    trail = morning.trail(index, morning.last_second())
    for step in 2..trail.size { expect trail[step] != trail[step - 2] }
  }
}

// The refusal that a call should get, worked out a second at a time.
fn due_refusal(original: Morning, fix: Correction) -> Refusal? {
  needed = 2 * fix.transmission().seconds()
  for second in fix.start..=original.last_second() {
    if original.air.any(call => call.start <= second < call.end()) {
      free = second - fix.start
      return if free == 0 {
        :frequency_busy
      } else if free < needed {
        :too_long(needed, free)
      } else {
        none
      }
    }
  }

  :too_late
}

// Tries the call, and checks everything that a replay promises. Returns whether any crew but the
// one that was called answered it.
fn check_correction(original: Morning, fix: Correction) -> Bool {
  if due_refusal(original, fix) is some(due) {
    refused: Refusal? = {
      _ = correction.replay(original, fix)
      none
    } catch Refusal(reason) {
      reason
    }

    expect refused == due
    return false
  }

  (replayed, call) = (correction.replay(original, fix), fix.transmission())

  // Nothing changes until the call has ended, and the tower then says what it said before.
  expect replayed.moments[..call.end()] == original.moments[..call.end()]
  earlier = original.air.filter(other => other.start < fix.start)
  expect replayed.air[..earlier.size + 1] == earlier + [call]
  expect replayed.air.filter(other => other.speaker is :tower and other != call)
    == original.air.filter(other => other.speaker is :tower)
  expect not radio.is_stepped_on(replayed.air, earlier.size, call.span())

  // A status looks up to 4 s ahead, but none from before the call can see what the call does.
  for second in max(fix.start - 4, 0)..fix.start {
    for flight in 0..original.script.flights.size {
      expect status.of_flight(replayed, flight, second)
        == status.of_flight(original, flight, second)
    }
  }

  // Nobody else talks in the time that's kept for the readback, unless they mistook the call.
  answers = replayed.air.filter(other => other != call and other.span().overlaps(fix.span()))
  (own, mistaken) = (
    answers.filter(answer => answer.speaker == :crew(fix.to)),
    answers.filter(answer => answer.speaker != :crew(fix.to)),
  )
  for answer in mistaken {
    expect answer.start == call.end() + 2
    expect original.moments[call.end()].aircraft.any(other => {
      answer.speaker == :crew(other.crew.call_sign)
        and other.crew.is_expecting_route
        and other.crew.call_sign.sounds_like(fix.to)
    })
  }

  expect own.size <= 1
  expect own.all(answer => answer.start == call.end() and answer.end() <= fix.span().end)
  if mistaken.is_empty() { check_readback(replayed, fix) }
  not mistaken.is_empty()
}

// The transcript has the crew's answer with no noise in it. That's the call word for word, unless
// the crew couldn't hear all of it or can't get there.
fn check_readback(replayed: Morning, fix: Correction) {
  call = fix.transmission()
  lines = transcript.lines(replayed.air)
  answers = lines.filter(line => line.span.start == call.end() and line.voice() == "pilot")
  expect answers.all(line => line.pieces.all(piece => not piece.is_stepped_on))

  called = replayed.moments[call.end()].aircraft.first_where(one => one.crew.call_sign == fix.to)
    else panic("there's no such flight")
  if not [call.start, call.end()].all(second => is_on_frequency(replayed, fix.to, second)) {
    expect answers.is_empty()
    return
  }

  if replayed.script.fades.any(fade => fade.crew == fix.to and fade.span.overlaps(call.span())) {
    return
  }

  via = phrases.taxiways_in(fix.instructions)
  if fix.instructions[0] is :taxi_to(place) and airport.route(called.position, place, via) is none {
    expect answers.map(line => line.text()) == ["unable, {fix.to}"]
  } else {
    expect looks_clean(lines, call) and was_understood(replayed, call)
  }
}

test "at any second, a correction that fits leaves the past alone, and is read back clear" (
  events: [(Seconds, Event); 12],
  who: Who,
  order: Order,
) {
  original = morning_of(events)
  for start in 0..=original.last_second() + 1 {
    fix = Correction { start, to: flights[who].call_sign, instructions: order.instructions() }
    _ = check_correction(original, fix)
  }
}

// Every call that a player can make, but for routes that name more than one taxiway.
fn short_calls(traffic: [Flight]) -> List<List<Instruction>> {
  var calls: List<List<Instruction>> = [[:resume], [:hold(:position)]]
  for place in Place.all { calls.push([:taxi_to(place)]) }
  for taxiway in Taxiway.all {
    calls.push([:hold(:short_of(taxiway))])
    for place in Place.all { calls.push(phrases.taxi(place, [taxiway])) }
    for flight in traffic { calls.push([:hold(:give_way(flight.call_sign, taxiway))]) }
  }

  calls
}

test "in the six mornings, that holds for every short call, and no other crew mistakes one" {
  script = each_of_six().script
  to = script.flights[each(0..script.flights.size)].call_sign
  original = Morning.new(script)
  for instructions in short_calls(script.flights) {
    for start in 0..=original.last_second() + 1 {
      expect not check_correction(original, Correction { start, to, instructions })
    }
  }
}

test "a crew that's waiting for a route can mistake my call too, and step on the readback" {
  original = morning_of([(0, :request(1)), (24, :chatter)])
  fix = Correction { start: 16, to: flights[0].call_sign, instructions: [:taxi_to(:runway)] }
  expect check_correction(original, fix)
  expect not looks_clean(transcript.lines(correction.replay(original, fix).air), fix.transmission())
}

// Heron 412 and Badger 7 meet on Alpha, and later the other two meet by way of Charlie.
fn two_standoffs() -> Morning {
  morning_of([
    (0, :tower(1, :taxi(:gate_2, :alpha, none, none))),
    (10, :tower(3, :taxi(:cargo, :alpha, none, none))),
    (10, :tower(0, :taxi(:cargo, :charlie, none, none))),
    (10, :tower(2, :taxi(:gate_1, :charlie, none, none))),
  ])
}

test "the first standoff is the one that's reported, as soon as the last readback has ended" {
  morning = two_standoffs()
  ending = morning.final_aircraft()
  expect ending[1].phase == :nose_to_nose(flights[3].call_sign, 28)
  expect ending[0].phase == :nose_to_nose(flights[2].call_sign, 72)
  expect transcript.lines(morning.air).last_items(2).map(line => (line.span.start, line.text()))
    == [
      (35, "taxi to Gate 1 via Charlie, Otter 421"),
      (40, "Heron 412, we're nose to nose with Badger 7!"),
    ]
}

// A call in the gap between two reports would have pushed the first one later, changing the past.
test "there's no gap to call in after a standoff has been reported" {
  morning = two_standoffs()
  expect morning.final_aircraft().all(stuck => stuck.phase is :nose_to_nose(_, _))
  lines = transcript.lines(morning.air)
  expect lines.find_where(line => line.text().contains("nose to nose")) == lines.size - 1
}
