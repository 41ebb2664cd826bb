import ./correction { Correction }
import ./scenarios

fn picture_of(morning: Morning, now: Size, followed: Size = 0, sent_along: [Cell] = []) -> Text {
  var frame = Frame.new((columns, rows))
  draw(edit frame, morning, now, followed, sent_along)
  frame.text()
}

fn picture(scenario: Size, now: Size, followed: Size, sent_along: [Cell] = []) -> Text {
  picture_of(Morning.new(scenarios.all[scenario].script), now, followed, sent_along)
}

test "the map shows where a flight was sent, where it went, and who it met" {
  sent_along = airport.route(Place.gate_3.start(), :runway, [:charlie]) else panic("no route")
  expect picture(0, 72, 1, sent_along).lines() == [
    "       □ Gate 1    □ Gate 2  □ Gate 3    □ Cargo",
    "       │           │         ┃           │",
    " •─•─•─•─•─•─•─┏━━━━━━━━━━━━━┛───┬───────┴─────╮",
    " • Charlie     ▼2    Alpha       │             │",
    " •       Delta ▲1          Echo  │     Foxtrot │",
    " •             │     Bravo       │             │",
    " •─•─•─────────┴─────────┬───────┴───────┬─────╯",
    "     •                   │               │",
    " ════•═══════════════════╧═══════════════╧═══════",
    " Runway 9            Mid exit        East exit",
  ]
}

test "an aircraft rolls along the runway as it lands or takes off, and is out of sight otherwise" {
  expect picture(5, 26, 0).contains("═3►═") and picture(5, 74, 0).contains("═2►═")
  expect not picture(5, 0, 0).contains("3►") and not picture(5, 90, 0).contains("2►")
}

// Sent to the runway in Say Again, Tower, Badger 7 takes off at 1:04. Puffin 60 lands at 1:14.
test "a landing aircraft isn't drawn on top of one that's taking off" {
  script = scenarios.all[4].script
  call = Correction {
    start: 38,
    to: script.flights[0].call_sign,
    instructions: [:taxi_to(:runway)],
  }

  replayed = correction.replay(Morning.new(script), call)
  expect picture_of(replayed, each(64..=74)).lines()[runway_row].contains("1►")
}
