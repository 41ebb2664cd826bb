// There are only 999 numbered mornings, so every rule for them is tried on every one.
import codec
import sha256
import ./airport { Place }
import ./correction { Correction, Refusal }
import ./game { Game }
import ./mishearing { Mishearing }
import ./mix_up { Kind }
import ./morning { Morning, Script }
import ./phrases
import ./radio
import ./status

fn check_flights(number: Number, script: Script) {
  flights = script.flights[..]
  expect flights.size == if number < 300 { 3 } else if number < 600 { 4 } else { 5 }
  for flight in flights {
    expect flights.count(other => other.call_sign == flight.call_sign) == 1
  }

  for stand in [Place.gate_1, :gate_2, :gate_3, :cargo] {
    expect flights.count(flight => flight.from == stand) <= 1
    expect flights.count(flight => flight.to == stand) <= 1
  }
}

fn check_manners(played: Morning) {
  for call in played.air {
    if call.speaker is :crew(own) {
      expect played.moments[call.start..=call.end()].all(moment => moment.is_on_frequency(own))
    }
  }

  for order in played.script.calls {
    called = order.as_order()?.to else continue
    expect played.air.any(call => {
      call.speaker == :crew(called)
        and call.phrases.has(:request_taxi)
        and call.end() <= order.start
    })
  }
}

// An aircraft whose crew wants to go on is held up just when another is in its way, and it's on the
// same spot 4 s later. Otherwise it's taxiing.
fn check_delays(played: Morning) {
  for now, moment in played.moments {
    later = played.moments[min(now + 4, played.last_second())]
    for flight, aircraft in moment.aircraft {
      (here, shown) = (aircraft.position.cell, status.of_flight(played, flight, now))
      if aircraft.phase is :on_ground and aircraft.crew.next_cell(here) is some(next) {
        if moment.aircraft.first_where(other => other.is_at(next)) is some(ahead)
            and later.aircraft[flight].is_at(here) {
          expect shown == "held up by {ahead.crew.call_sign}"
        } else {
          expect shown == "taxiing"
        }
      } else {
        expect not shown.starts_with("held up") and shown != "taxiing"
      }
    }
  }
}

fn stuck_in(played: Morning) -> List<(phrases.CallSign, airport.Cell)> {
  played.final_aircraft()
    .filter(aircraft => aircraft.phase is :nose_to_nose(_, _))
    .map(aircraft => (aircraft.crew.call_sign, aircraft.position.cell))
}

fn check_standoff(original: Morning) {
  expect stuck_in(original).size == 2
  report = transcript.lines(original.air).last() else panic("nobody speaks")
  expect report.text().contains("we're nose to nose") and report.span.end <= 180

  orders = original.script.calls.filter(call => call.speaker is :tower)
  expect Morning.new(Script { flights: original.script.flights, calls: orders }).ends_well()
}

// Returns the cause.
fn check_mishearings(number: Number, original: Morning) -> Mishearing {
  all = mishearing.all_in(original)
  expect all.size == if number < 600 { 1 } else { 2 }
  causes = all.filter(one => one.undone_in(original.script).ends_well())
  expect causes.size == 1
  for harmless in all.filter(one => one != causes[0]) {
    expect harmless.order != causes[0].order
    expect stuck_in(harmless.undone_in(copy original.script)) == stuck_in(original)
  }

  // Each leaves a clue, and nothing else looks like one.
  lines = transcript.lines(original.air)
  for order in original.script.calls.filter(call => call.as_order() is not none) {
    is_misheard = all.any(one => one.order == order)
    expect mishearing.looks_clean(lines, order) == not is_misheard
  }

  for line in lines {
    if line.pieces.any(piece => piece.is_stepped_on) {
      expect all.any(one => -1 <= line.span.start - one.order.start <= one.order.seconds() + 2)
    }
  }

  causes[0]
}

fn check_solution(original: Morning, cause: Mishearing, solution: Correction) {
  expect solution.start > cause.order.start
  for start in solution.start..solution.start + 3 {
    mended = correction.replay(original, Correction { ..copy solution, start })
    expect mended.ends_well()
    check_manners(mended)
    check_delays(mended)
  }
}

fn check_hints(scenario: Scenario, cause: Mishearing) {
  expect scenario.hints == [
    "The order that went wrong is at {transcript.clock(cause.order.start)}.",
    "The crew to call is {scenario.solution.to}.",
  ]
}

// The findings tell of the cause, and then of any other mishearing, which they call harmless.
fn check_findings(findings: Str, original: Morning, cause: Mishearing) {
  (first, rest) = findings.cut_text("The other mix-up was harmless.")
  check_account(first, cause)
  others = mishearing.all_in(original).filter(one => one != cause)
  expect (rest is none) == others.is_empty()
  if rest is some(second) { check_account(second, others[0]) }
}

fn check_account(account: Str, one: Mishearing) {
  expect account.contains("the order at {transcript.clock(one.order.start)},")
  expect one.phrases.size == 1
  words = one.phrases[0].words(none).trim_prefix("via ")
  expect account.replace("“via ", "“").contains(match one.kind {
    :fade => ", {one.crew}'s receiver faded, and its crew lost “{words}”."
    :words_talked_over => "talked over the tower, and {one.crew} lost “{words}”."
    :call_sign_talked_over => "talked over the call sign “{words}”, so {one.crew} missed"
    :similar_call_sign => ", {one.crew} was waiting for a route, and took the one for “{words}”."
  })
}

fn can_be_repeated(original: Morning, order: radio.Transmission) -> Bool {
  to = order.addressee() else panic("an order is for nobody")
  for start in 0..=original.last_second() {
    again = Correction { start, to, instructions: phrases.instructions_in(order.phrases) }
    expect again.transmission().phrases == order.phrases
    replayed = correction.replay(original, again) catch Refusal(_) { continue }
    if replayed.ends_well() { return true }
  }

  false
}

// Where each aircraft is at each second, which way it faces, and whether it's stuck or gone.
fn moves_in(played: Morning) -> Text {
  played.moments
    .map(moment => "{moment.aircraft.map(aircraft => (aircraft.position, aircraft.phase))}")
    .join("\n")
}

fn all_hints(found: Scenario) -> Text {
  var game = Game.new(found)
  for _ in 0..2 { _ = game.ask_for_hint() }
  game.ask_for_hint()
}

fn digest_of(texts: [Text]) -> Text {
  var hash = sha256.Sha256.new()
  for text in texts { hash.add("{text}\n\n") }
  codec.hex(hash.digest()[..8])
}

// What the rules about the whole collection need to know of one morning.
data Summary {
  cause: Kind,
  has_similar_call_signs: Bool,
  can_be_repeated: Bool,
  journeys: List<(Int, Int)>,
  transcript: Text,
  moves_digest: Text,
  hints: Text,
  findings: Text,
}

fn checked(number: Number) -> Summary {
  found = scenario(number)
  original = Morning.new(found.script)
  check_flights(number, original.script)
  check_manners(original)
  check_delays(original)
  check_standoff(original)
  cause = check_mishearings(number, original)
  check_solution(original, cause, found.solution)
  check_hints(found, cause)
  check_findings(found.findings, original, cause)
  expect found.title == "Morning {number}" and found.briefing == briefing

  flights = original.script.flights[..]
  Summary {
    cause: cause.kind,
    has_similar_call_signs: flights.any(flight => {
      flights.count(other => other.call_sign.sounds_like(flight.call_sign)) > 1
    }),
    can_be_repeated: can_be_repeated(original, cause.order),
    journeys: flights.map(flight => (Int(flight.from), Int(flight.to))).sorted(),
    transcript: transcript.lines(original.air)
      .map(line => "{line.span.start} {line.text()}")
      .join("\n"),
    moves_digest: digest_of([moves_in(original)]),
    hints: all_hints(found),
    findings: found.findings,
  }
}

test "all 999 mornings keep the rules, each by itself and as a collection" {
  set_time_limit(20m)
  all = List.filled_by(999, index => checked(index + 1))

  for kind in Kind.all { expect all.count(one => one.cause == kind) >= 150 }
  expect all.count(one => one.has_similar_call_signs and one.cause is not :similar_call_sign) >= 100
  expect all.count(one => not one.can_be_repeated) >= 500

  // Two mornings with different journeys differ in more than call signs, chatter and timing.
  expect Set.of(all.map(one => one.journeys)).size == 999

  // In a fixed rotation, a cause would tell you the one that comes some mornings later.
  for period in 1..=500 {
    var matches = 0
    for index in period..999 {
      if all[index].cause == all[index - period].cause { matches += 1 }
    }

    expect matches < (999 - period) / 2
  }

  // Players pass numbers around. If this changes, theirs no longer give the mornings that they did.
  expect digest_of(all.map(one => one.transcript)) == "0d2c26dcddf2ee9c"
  expect digest_of(all.map(one => one.moves_digest)) == "cd725814af320ddc"
  expect digest_of(all.map(one => one.hints)) == "74f520bb42d9f4a4"
  expect digest_of(all.map(one => one.findings)) == "4d1329756fd8e5a5"
}
