import ./morning { Flight, Script }
import ./radio { order }
import ./samples { heron, twin }
import ./scenarios

fn recording(scenario: Size) -> Morning { Morning.new(scenarios.all[scenario].script) }

fn rows(scenario: Size, flight: Size, now: Size) -> List<Text> {
  compared = compare(recording(scenario), flight, now)
  [transcript.text_of(compared.ordered), transcript.text_of(compared.read_back), compared.went]
}

test "a dropped word shows in all three rows" {
  expect rows(0, 1, 72) == [
    "taxi to Runway 9 via Alpha, Charlie, Bravo",
    "taxi to Runway 9 via Alpha, Bravo, Otter 8",
    "from Gate 3 via Alpha, Delta",
  ]
  sent_along = ordered_route(recording(0), 1, 72) else panic("no route")
  expect airport.taxiways_along(sent_along) == [:alpha, :charlie, :bravo]
}

test "there's nothing to compare until the order begins" {
  expect rows(0, 1, 22) == ["", "", "nowhere yet"]
  expect ordered_route(recording(0), 1, 22) is none
  expect rows(0, 1, 23)[..2] == rows(0, 1, 72)[..2]
}

test "a crew can have a readback with no order, or an order with no readback" {
  expect rows(2, 1, 50) == ["", "▒▒▒▒▒▒▒▒ ▒▒▒▒ ▒▒▒▒ ▒▒▒▒ Heron 412", "from Mid exit via Bravo"]
  expect rows(3, 1, 50) == ["taxi to Cargo via Delta, Foxtrot", "", "from Gate 1 via Alpha"]
}

test "a new route takes the place of the last, though the crew never heard it" {
  morning = recording(3)
  expect [16, 17].map(now => airport.taxiways_along(ordered_route(morning, 1, now) else []))
    == [[:alpha], [:alpha, :delta, :bravo, :foxtrot, :alpha]]
}

test "the readback is the crew's latest, even if that answers someone else's order" {
  morning = Morning.new(Script {
    flights: [Flight { call_sign: heron, from: :gate_1, to: :cargo }],
    calls: [
      Transmission { start: 0, speaker: :crew(heron), phrases: [:request_taxi] },
      order(1, heron, [:hold(:position)]),
      order(10, twin, [:taxi_to(:runway)]),
    ],
  })

  expect [15, 16].map(now => transcript.text_of(compare(morning, 0, now).read_back))
    == ["hold position, Heron 421", "taxi to Runway 9, Heron 421"]
}

// Otter 8's order ends at second 30, so it first moves at 32, and is on Alpha from 36.
test "where a flight went is up to the second" {
  expect [31, 32, 39, 40].map(now => rows(0, 1, now)[2])
    == ["nowhere yet", "from Gate 3", "from Gate 3", "from Gate 3 via Alpha"]
}
