import ./morning { Flight, Script }
import ./radio
import ./samples { each_of_nine, heron }
import ./spelling { sent_at }

// Sends the call at every second, and nudges it each way, from a pause and from the verdict.
// Returns the seconds at which it could be sent.
fn check_nudges(scenario: Scenario, keys: Str) -> List<Int> {
  recording = Game.new(scenario)
  var seconds = List<Int>()
  for second in 0..=recording.morning().last_second() {
    var sent = sent_at(recording, second, keys) else continue
    seconds.push(second)
    for (nudge, wanted) in [(Nudge.earlier, second - 1), (Nudge.later, second + 1)] {
      for clock in [second + 2, sent.morning().last_second()] {
        sent.go_to(clock)
        var moved = copy sent
        moved.nudge_call(nudge)
        var typed = sent_at(recording, wanted, keys) else {
          expect moved == sent
          continue
        }

        if sent.has_verdict() { typed.go_to(typed.morning().last_second()) }
        expect moved == Game { ..typed, was_ever_won: typed.was_ever_won or sent.was_ever_won }
      }
    }
  }

  seconds
}

test "at every second, a nudged call is the same as one typed there, or stays if that's refused" {
  scenario = each_of_nine()

  // Two Herons has no gap for the longer two.
  expect not check_nudges(scenario, "2p").is_empty()
  for keys in ["1g2d", "2trc"] {
    expect check_nudges(scenario, keys).is_empty() == (scenario.title == "Two Herons")
  }
}

// Its one crew says nothing until 2:00.
fn late_request() -> Scenario {
  script = Script {
    flights: [Flight { call_sign: heron, from: :gate_1, to: :runway }],
    calls: [radio.request(120, heron, "Gate 1")],
  }

  Scenario { ..scenarios.all[0], script }
}

test "a call can be nudged to the morning's first second, and no further" {
  expect check_nudges(late_request(), "1p").first() == 0
}

test "a crew that my call has sent to the runway early still makes its request" {
  game = sent_at(Game.new(late_request()), 0, "1tr") else panic("the call was refused")
  expect game.morning().moments[120].aircraft[0].phase is :departed(_)
  expect game.morning().air.last() == game.scenario.script.calls[0]
}
