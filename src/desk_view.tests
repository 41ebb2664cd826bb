import ./morning
import ./radio
import ./scenarios

test "a draft warns that a crew is off the frequency just when it won't answer" {
  game = Game.new(scenarios.all[each(0..scenarios.all.size)])
  original = game.morning()
  to = original.script.flights[each(0..original.script.flights.size)].call_sign
  given = each(phrases.Instruction.resume, phrases.Instruction.taxi_to(:cargo))
  for start in 0..=original.last_second() {
    call = Correction { start, to, instructions: [given] }
    replayed = correction.replay(original, call) catch Refusal(_) { continue }
    is_answered = replayed.air.any(answer => {
      answer.speaker == :crew(to) and answer.start == call.transmission().end()
    })

    expect (warning(game, call) == "{to} won't be on this frequency.") == not is_answered
  }
}

// The landing is at 0:20. The departure is at 0:56, the soonest that any flight can reach the
// runway.
test "the warning goes by both the first and the last second of the call" {
  arrival = phrases.CallSign { airline: :heron, number: 421 }
  departure = phrases.CallSign { airline: :otter, number: 8 }
  script = morning.Script {
    flights: [
      morning.Flight { call_sign: arrival, from: :east_exit, to: :gate_1, appears_at: 20 },
      morning.Flight { call_sign: departure, from: :gate_1, to: :runway },
    ],
    calls: [
      radio.order(0, departure, [:taxi_to(:runway)]),
      radio.Transmission { start: 90, speaker: :vehicle, phrases: [:remark("ahem")] },
    ],
  }

  game = Game.new(scenarios.Scenario { ..scenarios.all[0], script })
  expect game.morning().moments[56].aircraft[1].phase == :departed(56)

  (to, start, is_off) =
    each((arrival, 19, true), (arrival, 20, false), (departure, 52, false), (departure, 53, true))

  call = Correction { start, to, instructions: [:hold(:position)] }
  expect call.transmission().seconds() == 3
  expect warning(game, call) == if is_off { "{to} won't be on this frequency." } else { none }
}
