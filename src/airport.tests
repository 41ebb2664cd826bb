fn taxiways_taken(from: Place, to: Place, via: [Taxiway]) -> List<Taxiway> {
  taxiways_along(route(from.start(), to, via) else panic("there's no route"))
}

test "a route that's spelled out is followed, even the long way around" {
  via: List<Taxiway> = [:alpha, :foxtrot, :bravo]
  expect taxiways_taken(:gate_1, :runway, via) == via
}

test "a crew fills in the taxiways that weren't named" {
  expect taxiways_taken(:gate_1, :runway, [:echo]) == [:alpha, :echo, :bravo]
  expect taxiways_taken(:gate_1, :runway, [:alpha, :bravo]) == [:alpha, :charlie, :bravo]
  expect taxiways_taken(:gate_1, :cargo, []) == [:alpha]
}

test "an aircraft that has passed its gate goes around the block" {
  past_gate = Position { cell: cell(10, 2), heading: :east }
  way = route(past_gate, :gate_2, []) else panic("there's no route")
  expect taxiways_along(way) == [:alpha, :echo, :bravo, :delta, :alpha]
}

test "there's no route out of a dead end, or by taxiways in an impossible order" {
  expect route(Position { cell: cell(3, 1), heading: :north }, :runway, []) is none
  expect route(Place.gate_1.start(), :runway, [:charlie, :foxtrot]) is none
}

test "every place can be reached from every other" {
  expect route(each(Place.all).start(), each(Place.all), []) is not none
}

test "a route is paved, unbroken, and ends at its destination" {
  (from, to, via) = (each(Place.all), each(Place.all), each(Taxiway.all))
  way = route(from.start(), to, [via]) else return
  var here = from.cell
  for next in way {
    expect is_paved(next) and (next.x - here.x).abs() + (next.y - here.y).abs() == 1
    here = next
  }

  expect here == to.cell and way.count(spot => via.has(spot)) >= 2
}
