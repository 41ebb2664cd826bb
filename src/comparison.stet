// What one flight was ordered to do, what its crew read back, and where it went.
import ./airport { Cell, Place }
import ./ground { Aircraft, seconds_per_cell }
import ./morning { Morning }
import ./phrases { CallSign }
import ./radio { Order, Transmission }
import ./transcript { Piece }

pub data Comparison { ordered: List<Piece>, read_back: List<Piece>, went: Text }

// Compares the flight's latest order. Its readback is included from the moment the order begins.
pub fn compare(morning: Morning, flight: Size, now: Size) -> Comparison {
  (air, call_sign) = (morning.air[..], morning.script.flights[flight].call_sign)
  order = air.find_last_where(call => order_so_far(call, call_sign, now) is not none)
  due = if order is some(index) { air[index].end() } else { 0 }
  answer = air.find_last_where(call => {
    call.speaker == :crew(call_sign)
      and call.phrases.last() is some(:call_sign(_))
      and due <= call.start <= max(due, now)
  })

  Comparison {
    // The call sign and its comma are left off, so that the words line up with the readback's.
    ordered: if order is some(index) { copy transcript.recorded(air, index)[2..] } else { [] },
    read_back: if answer is some(index) { transcript.recorded(air, index) } else { [] },
    went: journey(morning.trail(flight, now)),
  }
}

// The call's order, if it's for that crew and has begun by now.
fn order_so_far(call: Transmission, to: CallSign, now: Size) -> Order? {
  if call.start <= now and call.addressee() == to { call.as_order() } else { none }
}

fn place_at(spot: Cell) -> Place? { Place.all.first_where(place => place.cell == spot) }

fn journey(trail: [Cell]) -> Text {
  if trail.size < 2 { return "nowhere yet" }
  origin = place_at(trail[0]) else panic("a flight began at no place")
  var text = "from {origin.title}"
  taxiways = airport.taxiways_along(trail).map(taxiway => taxiway.title)
  if not taxiways.is_empty() { text += " via {taxiways.join(", ")}" }
  if place_at(trail[trail.size - 1]) is some(place) { text += " to {place.title}" }
  text
}

// The way that the flight's latest route would have taken it, if every word had been heard.
pub fn ordered_route(morning: Morning, flight: Size, now: Size) -> List<Cell>? {
  call_sign = morning.script.flights[flight].call_sign
  latest = try morning.air.last_where(call => {
    order_so_far(call, call_sign, now) is some(order) and order.destination() is not none
  })

  route_given(morning, flight, latest)
}

// The route in this call, from where the flight is as it ends. It's none if it can't be followed.
pub fn route_given(morning: Morning, flight: Size, call: Transmission) -> List<Cell>? {
  order = try call.as_order()
  called = morning.moments[min(call.end(), morning.last_second())].aircraft[flight]
  order.route_from(called.position)
}

// What the flight is doing, in a few words.
pub fn status(morning: Morning, flight: Size, now: Size) -> Text {
  // One that's said to be held up is still on its spot after its next turn to move.
  claim every turn in now + 1..min(now + 5, morning.moments.size) {
    if turn % 4 == 0 and result.starts_with("held up") {
      morning.moments[turn].aircraft.get(flight) is some(later)
        and later.position.cell == morning.moments[now].aircraft[flight].position.cell
    }
  }

  all = morning.moments[now].aircraft
  match all[flight].phase {
    :landing(_) => "landing"
    :departed(_) => "departed"
    :nose_to_nose(other, _) => "facing {other}"
    :on_ground => taxiing_status(all[flight], all, makes_next_move(morning, flight, now))
  }
}

// Whether the flight moves on at the next second at which aircraft do. None does after the end.
fn makes_next_move(morning: Morning, flight: Size, now: Size) -> Bool {
  later = morning.moments.get((now + 1).round_up(seconds_per_cell)) else return false
  later.aircraft[flight].position.cell != morning.moments[now].aircraft[flight].position.cell
}

fn taxiing_status(aircraft: Aircraft, all: [Aircraft], will_move: Bool) -> Text {
  plan = aircraft.crew.plan
  destination = plan.destination else return "waiting for a route"
  if plan.route.is_empty() { return "parked at {destination.title}" }
  if aircraft.crew.next_cell(aircraft.position.cell) is some(next) {
    if will_move { return "taxiing" }
    ahead = all.first_where(other => other.is_at(next)) else return "taxiing"
    return "held up by {ahead.crew.call_sign}"
  }

  match plan.hold else panic("a crew with a route has stopped without a hold") {
    :position => "holding position"
    :short_of(taxiway) => "holding short of {taxiway.title}"
    :give_way(traffic, _) => "waiting for {traffic}"
  }
}
