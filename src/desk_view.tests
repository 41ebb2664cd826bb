import ./airport { Taxiway }
import ./ground { Aircraft }
import ./morning
import ./numbered
import ./radio
import ./scenarios

test "a draft warns that a crew is off the frequency just when it won't answer" {
  game = Game.new(scenarios.all[each(0..scenarios.all.size)])
  original = game.morning()
  to = original.script.flights[each(0..original.script.flights.size)].call_sign
  given = each(phrases.Instruction.resume, phrases.Instruction.taxi_to(:cargo))
  for start in 0..=original.last_second() {
    call = Correction { start, to, instructions: [given] }
    replayed = correction.replay(original, call) catch Refusal(_) { continue }
    is_answered = replayed.air.any(answer => {
      answer.speaker == :crew(to) and answer.start == call.transmission().end()
    })

    expect (warning(game, call) == "{to} won't be on this frequency.") == not is_answered
  }
}

// The landing is at 0:20. The departure is at 0:56, the soonest that any flight can reach the
// runway.
test "the warning goes by both the first and the last second of the call" {
  arrival = phrases.CallSign { airline: :heron, number: 421 }
  departure = phrases.CallSign { airline: :otter, number: 8 }
  script = morning.Script {
    flights: [
      morning.Flight { call_sign: arrival, from: :east_exit, to: :gate_1, appears_at: 20 },
      morning.Flight { call_sign: departure, from: :gate_1, to: :runway },
    ],
    calls: [
      radio.order(0, departure, [:taxi_to(:runway)]),
      radio.Transmission { start: 90, speaker: :vehicle, phrases: [:remark("ahem")] },
    ],
  }

  game = Game.new(scenarios.Scenario { ..scenarios.all[0], script })
  expect game.morning().moments[56].aircraft[1].phase == :departed(56)

  (to, start, is_off) =
    each((arrival, 19, true), (arrival, 20, false), (departure, 52, false), (departure, 53, true))

  call = Correction { start, to, instructions: [:hold(:position)] }
  expect call.transmission().seconds() == 3
  expect warning(game, call) == if is_off { "{to} won't be on this frequency." } else { none }
}

// Whether its hold would stop it short of its destination, if it had the field to itself.
fn would_stop(aircraft: Aircraft) -> Bool {
  var crew = copy aircraft.crew, here = aircraft.position.cell
  while crew.next_cell(here) is some(next) {
    crew.reach_next_cell()
    here = next
  }

  not crew.plan.route.is_empty()
}

test "a draft warns of a hold just when it would never stop the crew" {
  game = Game.new(
    if each(false, true) {
      numbered.scenario(each(1, 417, 600))
    } else {
      scenarios.all[each(0..scenarios.all.size)]
    }
  )

  flights = game.scenario.script.flights[..]
  for flight, called in flights {
    traffic = flights[(flight + 1) % flights.size].call_sign
    for taxiway in Taxiway.all {
      for hold in [phrases.Hold.short_of(taxiway), :give_way(traffic, taxiway)] {
        for start in 0..=game.morning().last_second() {
          check_hold_warning(
            game,
            Correction { start, to: called.call_sign, instructions: [:hold(hold)] },
            taxiway,
          )
        }
      }
    }
  }
}

fn check_hold_warning(game: Game, call: Correction, taxiway: Taxiway) {
  replayed = correction.replay(game.morning(), call) catch Refusal(refusal) {
    expect warning(game, call) == explanation(refusal)
    return
  }

  ends = call.transmission().end()
  if not replayed.air.any(answer => answer.speaker == :crew(call.to) and answer.start == ends) {
    expect warning(game, call) == "{call.to} won't be on this frequency."
  } else if would_stop(replayed.moments[ends].aircraft[game.flight_called(call.to)]) {
    expect warning(game, call) is none
  } else {
    expect warning(game, call) == "Their route won't join {taxiway.title}, from where they'll be."
  }
}
