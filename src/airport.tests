import sim

fn taxiways_taken(from: Place, to: Place, via: [Taxiway]) -> List<Taxiway> {
  taxiways_along(route(from.start(), to, via) else panic("there's no route"))
}

test "a route that's spelled out is followed, even the long way around" {
  via: List<Taxiway> = [:alpha, :foxtrot, :bravo]
  expect taxiways_taken(:gate_1, :runway, via) == via
}

test "a crew fills in the taxiways that weren't named" {
  expect taxiways_taken(:gate_1, :runway, [:echo]) == [:alpha, :echo, :bravo]
  expect taxiways_taken(:gate_1, :runway, [:alpha, :bravo]) == [:alpha, :charlie, :bravo]
  expect taxiways_taken(:gate_1, :cargo, []) == [:alpha]
}

test "an aircraft that has passed its gate goes around the block" {
  past_gate = Position { cell: cell(10, 2), heading: :east }
  way = route(past_gate, :gate_2, []) else panic("there's no route")
  expect taxiways_along(way) == [:alpha, :echo, :bravo, :delta, :alpha]
}

test "there's no route out of a dead end, or by taxiways in an impossible order" {
  expect route(Position { cell: cell(3, 1), heading: :north }, :runway, []) is none
  expect route(Place.gate_1.start(), :runway, [:charlie, :foxtrot]) is none
}

test "every place can be reached from every other" {
  expect route(each(Place.all).start(), each(Place.all), []) is not none
}

test "a route is paved, unbroken, and ends at its destination" {
  (from, to, via) = (each(Place.all), each(Place.all), each(Taxiway.all))
  way = route(from.start(), to, [via]) else return
  var here = from.cell
  for next in way {
    expect is_paved(next) and (next.x - here.x).abs() + (next.y - here.y).abs() == 1
    here = next
  }

  expect here == to.cell and way.count(spot => via.has(spot)) >= 2
}

// The rest is a slow model of choosing a route, which is written from NOTES.md.

fn neighbors(spot: Cell) -> List<Cell> {
  [(1, 0), (-1, 0), (0, 1), (0, -1)]
    .map(((dx, dy)) => cell(spot.x + dx, spot.y + dy))
    .filter(is_paved)
}

// Each way begins with the cell behind the aircraft, and is on no cell twice after that.
fn every_way(from: Position, to: Place) -> List<List<Cell>> {
  var unfinished: List<List<Cell>> = [[from.behind(), from.cell]], finished = List<List<Cell>>()
  while unfinished.pop() is some(way) {
    if way.last() == to.cell { finished.push(way) }
    for next in neighbors(way[way.size - 1]) {
      if next != way[way.size - 2] and not way[1..].has(next) { unfinished.push(way + [next]) }
    }
  }

  finished
}

// A letter for each taxiway that the way takes, as in "adb".
fn spelling(way: [Cell]) -> List<Char> {
  var letters = List<Char>()
  for step in 1..way.size {
    taxiway = Taxiway.all.first_where(both => both.has(way[step - 1]) and both.has(way[step]))
    if taxiway is some(taken) { letters.push(taken.letter) }
  }

  letters.dedup()
  letters
}

fn spells_out(letters: [Char], via: [Taxiway]) -> Bool {
  first = via.first() else return true
  at = letters.find(first.letter) else return false
  spells_out(letters[at + 1..], via[1..])
}

// Every place's start, and each way that an aircraft can face once it has moved.
fn every_position() -> List<Position> {
  var positions = Place.all.map(place => place.start())
  for x in 0..=23 {
    for y in 0..=8 {
      if not is_paved(cell(x, y)) { continue }
      for behind in neighbors(cell(x, y)) {
        positions.push(Position { cell: cell(x, y), heading: behind.heading_to(cell(x, y)) })
      }
    }
  }

  positions
}

const all_positions = every_position()

type FewTaxiways = List<Taxiway> where it.size <= 4

test "a crew picks the fewest taxiways, and then the shortest way, if there's any" (
  place: Place,
  via: FewTaxiways,
) {
  from = sim.one_of(all_positions)
  ways = every_way(from, place).filter(way => spells_out(spelling(way), via))
  chosen = route(from, place, via)
  expect (chosen is none) == ways.is_empty()

  var path: List<Cell> = [from.behind(), from.cell]
  path.append(chosen else return)
  expect ways.has(path)
  expect ways.all(way => (spelling(path).size, path.size) <= (spelling(way).size, way.size))
}
