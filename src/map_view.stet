// Draws the ground map. A cell is two columns wide, so that it's about square.
import extra/tui { Frame, Style }
import ./airport { Cell, Heading, Place, Taxiway, cell }
import ./ground { Aircraft }
import ./morning { Morning }
import ./palette

pub const columns = 51
pub const rows = 10

const runway_row = Place.runway.cell.y
const east_edge = Taxiway.foxtrot.from.x

// The followed flight leaves a heavy line where it went, and has dots on the rest of `sent_along`.
pub fn draw(edit frame: Frame, morning: Morning, now: Size, followed: Size, sent_along: [Cell]) {
  draw_pavement(edit frame)
  for spot in sent_along { put(edit frame, spot, "•", palette.flight(followed)) }
  draw_trail(edit frame, morning.trail(followed, now), palette.flight(followed))

  // Nothing keeps aircraft apart on the runway, so a landing is shown only while it's alone there.
  all = morning.moments[now].aircraft
  is_runway_shared = all.count(aircraft => runway_cell(aircraft, now) is not none) > 1
  for index, aircraft in all {
    if is_runway_shared and aircraft.phase is :landing(_) { continue }
    draw_aircraft(edit frame, aircraft, index, now)
  }
}

fn column_of(spot: Cell) -> Int { 1 + 2 * spot.x }

fn put(edit frame: Frame, spot: Cell, text: Str, style: Style) {
  frame.put(column_of(spot), spot.y, text, style)
}

// Returns the light line and the heavy line that join these sides of a cell.
table line_joining(west: Bool, east: Bool, north: Bool, south: Bool) -> (Str, Str) {
  true  | true  | true | _    => ("┴─", "┻━")
  true  | true  | _    | true => ("┬─", "┳━")
  false | true  | true | _    => ("╰─", "┗━")
  false | true  | _    | true => ("╭─", "┏━")
  true  | false | true | _    => ("╯", "┛")
  true  | false | _    | true => ("╮", "┓")
  _     | true  | _    | _    => ("──", "━━")
  true  | _     | _    | _    => ("─", "━")
  _     | _     | _    | _    => ("│", "┃")
}

fn line_at(spot: Cell, is_joined: fn(Cell) -> Bool) -> (Str, Str) {
  line_joining(
    is_joined(spot.toward(:west)),
    is_joined(spot.toward(:east)),
    is_joined(spot.toward(:north)),
    is_joined(spot.toward(:south)),
  )
}

table label_cell(taxiway: Taxiway) -> Cell {
  :alpha   => cell(10, 3)
  :bravo   => cell(10, 5)
  :charlie => cell(1, 3)
  :delta   => cell(4, 4)
  :echo    => cell(13, 4)
  :foxtrot => cell(19, 4)
}

fn draw_pavement(edit frame: Frame) {
  for y in 0..runway_row {
    for x in 0..=east_edge {
      if not airport.is_paved(cell(x, y)) { continue }
      (light, _) = line_at(cell(x, y), airport.is_paved)
      put(edit frame, cell(x, y), light, palette.faint)
    }
  }

  put(edit frame, cell(0, runway_row), "══".repeat(east_edge + 1), palette.plain)
  for taxiway in Taxiway.all {
    put(edit frame, label_cell(taxiway), taxiway.title, palette.plain)
  }

  for place in Place.all {
    if place.way_out is :south {
      put(edit frame, place.cell, "□ {place.title}", palette.plain)
    } else {
      put(edit frame, cell(place.cell.x, runway_row), "╧", palette.plain)
      put(edit frame, cell(place.cell.x - 2, runway_row + 1), place.title, palette.plain)
    }
  }
}

fn draw_trail(edit frame: Frame, trail: [Cell], style: Style) {
  for step, spot in trail {
    (_, heavy) = line_at(spot, side => trail.get(step - 1) == side or trail.get(step + 1) == side)
    if step > 0 { put(edit frame, spot, heavy, style) }
  }
}

fn draw_aircraft(edit frame: Frame, aircraft: Aircraft, index: Size, now: Size) {
  color = if aircraft.phase is :nose_to_nose(_, _) { palette.alarm } else { palette.flight(index) }
  style = palette.reversed(color)
  if aircraft.is_present() {
    put(edit frame, aircraft.position.cell, marker(index, aircraft.position.heading), style)
  } else if runway_cell(aircraft, now) is some(spot) {
    put(edit frame, spot, marker(index, :east), style)
  }
}

// Where the aircraft is in its landing or takeoff roll, if that's on the map. It's only for show.
fn runway_cell(aircraft: Aircraft, now: Size) -> Cell? {
  roll = match aircraft.phase {
    :on_ground | :nose_to_nose(_, _) => return none
    :landing(due) => -cells_rolled(max(due - now, 0))
    :departed(since) => cells_rolled(now - since)
  }

  x = aircraft.position.cell.x + roll
  if 0 <= x <= east_edge { cell(x, runway_row) } else { none }
}

fn cells_rolled(seconds: Int) -> Int { seconds * seconds / 6 }

fn marker(index: Size, heading: Heading) -> Text {
  match heading {
    :west => "◄{index + 1}"
    :east => "{index + 1}►"
    :north => "▲{index + 1}"
    :south => "▼{index + 1}"
  }
}
