// What one flight was ordered to do, what its crew read back, and where it went.
import ./airport { Cell, Place }
import ./morning { Morning }
import ./phrases { CallSign }
import ./radio { Order, Transmission }
import ./transcript { Piece }

pub data Comparison { ordered: List<Piece>, read_back: List<Piece>, went: Text }

// Compares the flight's latest order. Its readback is included from the moment the order begins.
pub fn compare(morning: Morning, flight: Size, now: Size) -> Comparison {
  (air, call_sign) = (morning.air[..], morning.script.flights[flight].call_sign)
  order = air.find_last_where(call => order_so_far(call, call_sign, now) is not none)
  due = if order is some(index) { air[index].end() } else { 0 }
  answer = air.find_last_where(call => {
    call.speaker == :crew(call_sign)
      and call.phrases.last() is some(:call_sign(_))
      and due <= call.start <= max(due, now)
  })

  Comparison {
    // The call sign and its comma are left off, so that the words line up with the readback's.
    ordered: if order is some(index) { copy transcript.recorded(air, index)[2..] } else { [] },
    read_back: if answer is some(index) { transcript.recorded(air, index) } else { [] },
    went: journey(morning.trail(flight, now)),
  }
}

// The call's order, if it's for that crew and has begun by now.
fn order_so_far(call: Transmission, to: CallSign, now: Size) -> Order? {
  if call.start <= now and call.addressee() == to { call.as_order() } else { none }
}

fn place_at(spot: Cell) -> Place? { Place.all.first_where(place => place.cell == spot) }

fn journey(trail: [Cell]) -> Text {
  if trail.size < 2 { return "nowhere yet" }
  origin = place_at(trail[0]) else panic("a flight began at no place")
  var text = "from {origin.title}"
  taxiways = airport.taxiways_along(trail).map(taxiway => taxiway.title)
  if not taxiways.is_empty() { text += " via {taxiways.join(", ")}" }
  if place_at(trail[trail.size - 1]) is some(place) { text += " to {place.title}" }
  text
}

// The way that the flight's latest route would have taken it, if every word had been heard.
pub fn ordered_route(morning: Morning, flight: Size, now: Size) -> List<Cell>? {
  call_sign = morning.script.flights[flight].call_sign
  latest = try morning.air.last_where(call => {
    order_so_far(call, call_sign, now) is some(order) and order.destination() is not none
  })

  route_given(morning, flight, latest)
}

// The route in this call, from where the flight is as it ends. It's none if it can't be followed.
pub fn route_given(morning: Morning, flight: Size, call: Transmission) -> List<Cell>? {
  order = try call.as_order()
  called = morning.moments[min(call.end(), morning.last_second())].aircraft[flight]
  order.route_from(called.position)
}
