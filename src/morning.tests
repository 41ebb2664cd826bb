import ./phrases { taxi }
import ./radio { order }
import ./samples { cough, heron, twin }

// Two flights swap ends of the field, and the tower keeps them apart. "Delta" is said at second 4.
fn swap_ends() -> Script {
  Script {
    flights: [
      Flight { call_sign: heron, from: :gate_1, to: :cargo },
      Flight { call_sign: twin, from: :cargo, to: :gate_2 },
    ],
    calls: [order(0, heron, taxi(:cargo, [:delta])), order(10, twin, taxi(:gate_2, [:alpha]))],
  }
}

test "orders that are heard in full are read back at once, and everyone arrives" {
  morning = Morning.new(swap_ends())
  expect morning.ends_well()
  expect morning.air.map(call => call.start) == [0, 5, 10, 15]
  expect morning.air[1].phrases
    == [:instruction(:taxi_to(:cargo)), :instruction(:via(:delta)), :call_sign(heron)]
  expect airport.taxiways_along(morning.trail(0, morning.last_second()))
    == [:alpha, :delta, :bravo, :echo, :alpha]
}

test "one lost word leaves two aircraft nose to nose, which one of them reports" {
  var script = swap_ends()
  if each(true, false) {
    script.fades.push(Fade { crew: heron, span: Span { start: 4, end: 5 } })
  } else {
    script.calls.push(cough(4))
  }

  morning = Morning.new(script)
  from_crews = morning.air.filter(call => call.speaker is :crew(_))
  expect not morning.ends_well() and from_crews.size == 3
  expect from_crews[0].phrases == [:instruction(:taxi_to(:cargo)), :call_sign(heron)]
  expect from_crews[2].phrases == [:call_sign(heron), :remark("we're nose to nose with Heron 412!")]
  expect from_crews[2].end() <= morning.last_second()
}

test "a crew that takes a similar call sign's order answers late, so its name gets through" {
  var script = swap_ends()
  script.calls[0] = Transmission { start: 0, speaker: :crew(heron), phrases: [:request_taxi] }
  morning = Morning.new(script)
  expect morning.air[2].speaker == :crew(twin) and morning.air[3].speaker == :crew(heron)
  expect radio.heard_by(twin, morning.air, 3, []) == [:call_sign(heron)]
  expect morning.moments[15].aircraft.all(both => both.crew.plan.destination == :gate_2)
}

test "a flight that hasn't landed doesn't hear its order, and the morning waits for it" {
  var script = swap_ends()
  script.flights[1].from = :east_exit
  script.flights[1].appears_at = 500
  morning = Morning.new(script)
  expect morning.air.size == 3 and not morning.ends_well()
  expect morning.moments[500].aircraft[1].is_at(Place.east_exit.cell)
}

test "a morning with nothing in it ends" {
  expect Morning.new(Script { flights: [], calls: [] }).air.is_empty()
}
