import ./scenarios

fn picture(scenario: Size, now: Size, followed: Size, sent_along: [Cell] = []) -> Text {
  var frame = Frame.new((columns, rows))
  draw(edit frame, Morning.new(scenarios.all[scenario].script), now, followed, sent_along)
  frame.text()
}

test "the map shows where a flight was sent, where it went, and who it met" {
  sent_along = airport.route(Place.gate_3.start(), :runway, [:charlie]) else panic("no route")
  expect picture(0, 72, 1, sent_along).lines() == [
    "       □ Gate 1    □ Gate 2  □ Gate 3    □ Cargo",
    "       │           │         ┃           │",
    " •─•─•─•─•─•─•─┏━━━━━━━━━━━━━┛───┬───────┴─────╮",
    " • Charlie     ▼2    Alpha       │             │",
    " •       Delta ▲1          Echo  │     Foxtrot │",
    " •             │     Bravo       │             │",
    " •─•─•─────────┴─────────┬───────┴───────┬─────╯",
    "     •                   │               │",
    " ════•═══════════════════╧═══════════════╧═══════",
    " Runway 9            Mid exit        East exit",
  ]
}

test "an aircraft rolls along the runway as it lands or takes off, and is out of sight otherwise" {
  expect picture(5, 26, 0).contains("═3►═") and picture(5, 74, 0).contains("═2►═")
  expect not picture(5, 0, 0).contains("3►") and not picture(5, 90, 0).contains("2►")
}
