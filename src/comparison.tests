import ./scenarios

fn recording(scenario: Size) -> Morning { Morning.new(scenarios.all[scenario].script) }

fn rows(scenario: Size, flight: Size, now: Size) -> List<Text> {
  compared = compare(recording(scenario), flight, now)
  [transcript.text_of(compared.ordered), transcript.text_of(compared.read_back), compared.went]
}

test "a dropped word shows in all three rows" {
  expect rows(0, 1, 72) == [
    "taxi to Runway 9 via Alpha, Charlie, Bravo",
    "taxi to Runway 9 via Alpha, Bravo, Otter 8",
    "from Gate 3 via Alpha, Delta",
  ]
  sent_along = ordered_route(recording(0), 1, 72) else panic("no route")
  expect airport.taxiways_along(sent_along) == [:alpha, :charlie, :bravo]
}

test "there's nothing to compare until the order begins" {
  expect rows(0, 1, 22) == ["", "", "nowhere yet"]
  expect ordered_route(recording(0), 1, 22) is none
  expect rows(0, 1, 23)[..2] == rows(0, 1, 72)[..2]
}

test "a crew can have a readback with no order, or an order with no readback" {
  expect rows(2, 1, 50) == ["", "▒▒▒▒▒▒▒▒ ▒▒▒▒ ▒▒▒▒ ▒▒▒▒ Heron 412", "from Mid exit via Bravo"]
  expect rows(3, 1, 50) == ["taxi to Cargo via Delta, Foxtrot", "", "from Gate 1 via Alpha"]
}

test "the status follows a flight through its morning" {
  morning = recording(1)
  expect [0, 45, 70, morning.last_second()].map(now => status(morning, 2, now))
    == ["landing", "waiting for a route", "taxiing", "parked at Gate 1"]
  expect status(morning, 0, 70) == "facing Petrel 305"
}
