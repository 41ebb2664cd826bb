// The layout of Marrow Fen, and the way that a crew finds across it.

// A patch of ground that holds one aircraft. x grows to the east, and y to the south.
pub data Cell { x: Int, y: Int }

pub table Heading | dx: Int | dy: Int {
  west            | -1      | 0
  east            | 1       | 0
  north           | 0       | -1
  south           | 0       | 1
}

pub fn Cell.toward(self, heading: Heading) -> Cell { cell(@x + heading.dx, @y + heading.dy) }

pub fn Cell.heading_to(self, neighbor: Cell) -> Heading {
  Heading.all.first_where(heading => @toward(heading) == neighbor)
    else panic("the cells don't touch")
}

pub fn cell(x: Int, y: Int) -> Cell { Cell { x, y } }

pub data Position { cell: Cell, heading: Heading }

pub fn Position.behind(self) -> Cell { cell(@cell.x - @heading.dx, @cell.y - @heading.dy) }

// Each taxiway is straight. `from` is its north or west end.
pub table Taxiway | title: Str | letter: Char | from: Cell  | to: Cell {
  alpha           | "Alpha"    | 'a'          | cell(0, 2)  | cell(23, 2)
  bravo           | "Bravo"    | 'b'          | cell(0, 6)  | cell(23, 6)
  charlie         | "Charlie"  | 'c'          | cell(0, 2)  | cell(0, 6)
  delta           | "Delta"    | 'd'          | cell(7, 2)  | cell(7, 6)
  echo            | "Echo"     | 'e'          | cell(16, 2) | cell(16, 6)
  foxtrot         | "Foxtrot"  | 'f'          | cell(23, 2) | cell(23, 6)
}

// The taxiways between Alpha and Bravo.
pub const links: [Taxiway; 4] = [:charlie, :delta, :echo, :foxtrot]

// A junction belongs to both of its taxiways.
pub fn Taxiway.has(self, spot: Cell) -> Bool { is_between(spot, @from, @to) }

// Where a journey starts or ends. A short lane with no name leads from each place to a taxiway.
pub table Place | title: Str  | cell: Cell  | joins: Taxiway | way_out: Heading {
  gate_1        | "Gate 1"    | cell(3, 0)  | :alpha         | :south
  gate_2        | "Gate 2"    | cell(9, 0)  | :alpha         | :south
  gate_3        | "Gate 3"    | cell(14, 0) | :alpha         | :south
  cargo         | "Cargo"     | cell(20, 0) | :alpha         | :south
  runway        | "Runway 9"  | cell(2, 8)  | :bravo         | :north
  mid_exit      | "Mid exit"  | cell(12, 7) | :bravo         | :north
  east_exit     | "East exit" | cell(20, 7) | :bravo         | :north
}

// Whether an aircraft can park there.
pub fn Place.is_stand(self) -> Bool { self is :gate_1 | :gate_2 | :gate_3 | :cargo }

pub fn Place.start(self) -> Position { Position { cell: @cell, heading: @way_out } }

fn Place.lane_has(self, spot: Cell) -> Bool {
  is_between(spot, @cell, cell(@cell.x, @joins.from.y))
}

fn is_between(spot: Cell, a: Cell, b: Cell) -> Bool {
  min(a.x, b.x) <= spot.x <= max(a.x, b.x) and min(a.y, b.y) <= spot.y <= max(a.y, b.y)
}

pub fn is_paved(spot: Cell) -> Bool {
  Taxiway.all.any(taxiway => taxiway.has(spot)) or Place.all.any(place => place.lane_has(spot))
}

// Whether each step of the path is onto a paved cell next to the last, and none doubles back.
spec fn is_taxiable(path: [Cell]) -> Bool {
  every step in 2..path.size {
    (from, to) = (path[step - 1], path[step])
    is_paved(to) and (to.x - from.x).abs() + (to.y - from.y).abs() == 1 and to != path[step - 2]
  }
}

// The route with the aircraft's last step in front, since that says which way it's facing.
spec fn Position.path(self, way: [Cell]) -> [Cell] { [@behind(), @cell] + way }

pub spec fn Position.can_follow(self, way: [Cell]) -> Bool { is_taxiable(@path(way)) }

// Whether the path runs along these taxiways in this order, with any others between them.
spec fn runs_along(path: [Cell], via: [Taxiway]) -> Bool {
  decreases path.size + via.size

  last = via.last() else return true
  if path.size < 2 { return false }
  ends_on_it = last.has(path[path.size - 2]) and last.has(path[path.size - 1])
  (ends_on_it and runs_along(path, via[..via.size - 1])) or runs_along(path[..path.size - 1], via)
}

// Whether an aircraft can follow `way`, and if it does, gets to the place by those taxiways.
pub spec fn leads_to(way: [Cell], from: Position, to: Place, via: [Taxiway]) -> Bool {
  from.can_follow(way) and from.path(way).last() == to.cell and runs_along(from.path(way), via)
}

// The taxiways that a path runs along, in order. Just crossing one doesn't count.
pub fn taxiways_along(path: [Cell]) -> List<Taxiway> {
  claim runs_along(path, result)

  var taxiways = List<Taxiway>()
  for i in 1..path.size {
    for taxiway in Taxiway.all {
      is_on_it = taxiway.has(path[i - 1]) and taxiway.has(path[i])
      if is_on_it and taxiways.last() != taxiway { taxiways.push(taxiway) }
    }
  }

  taxiways
}

// The cells that a crew will cross to reach `to`, or none if it can't get there by way of `via`.
//
// `via` needn't name every taxiway. Of the ways that take those in order, the crew picks the one
// with the fewest taxiways, and then the shortest. That's how a lost word becomes a wrong turn.
pub fn route(from: Position, to: Place, via: [Taxiway]) -> List<Cell>? {
  claim if result is some(way) { leads_to(way, from, to, via) }

  var path: List<Cell> = [from.behind(), from.cell], ways = List<List<Cell>>()
  collect_ways(edit path, to.cell, edit ways)
  ways.retain(way => has_in_order(taxiways_along(way), via))
  best = try ways.min_by(way => (taxiways_along(way).size, way.size))
  proof runs_along_fewer(best, taxiways_along(best), via)
  copy best[2..]
}

// Finds every way to extend `path` to `goal` without crossing itself. The path starts with the cell
// behind the aircraft, which it can't reverse into, but may reach by going around the block.
fn collect_ways(edit path: List<Cell>, goal: Cell, edit ways: List<List<Cell>>) {
  proved require path.size >= 2 and is_taxiable(path)
  claim path == old path
  claim every way in ways {
    (old ways).has(way) or (path.is_prefix_of(way) and is_taxiable(way) and way.last() == goal)
  }

  (behind, here) = (path[path.size - 2], path[path.size - 1])
  if here == goal { return ways.push(path) }

  for heading in Heading.all {
    invariant path == old path

    next = here.toward(heading)
    if next == behind or not is_paved(next) or path[1..].has(next) { continue }
    path.push(next)
    collect_ways(edit path, goal, edit ways)
    _ = path.pop()
  }
}

fn has_in_order(taken: [Taxiway], wanted: [Taxiway]) -> Bool {
  claim if result { is_subsequence(wanted, taken) }

  var found = 0
  for at, taxiway in taken {
    invariant 0 <= found <= wanted.size and is_subsequence(wanted[..found], taken[..at])

    if wanted.get(found) == taxiway { found += 1 }
  }

  found == wanted.size
}

spec fn is_subsequence(part: [Taxiway], whole: [Taxiway]) -> Bool {
  if part.is_empty() { return true }
  if whole.is_empty() { return false }
  earlier = whole[..whole.size - 1]
  is_subsequence(part, earlier)
    or (part.last() == whole.last() and is_subsequence(part[..part.size - 1], earlier))
}

proof fn runs_along_fewer(path: [Cell], taken: [Taxiway], via: [Taxiway]) {
  require runs_along(path, taken), is_subsequence(via, taken)
  claim runs_along(path, via)
  decreases path.size + taken.size

  if via.is_empty() { return }
  earlier = taken[..taken.size - 1]
  if runs_along(path[..path.size - 1], taken) {
    runs_along_fewer(path[..path.size - 1], taken, via)
  } else if is_subsequence(via, earlier) {
    runs_along_fewer(path, earlier, via)
  } else {
    runs_along_fewer(path, earlier, via[..via.size - 1])
  }
}
