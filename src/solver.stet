// Looks for calls that mend a morning.
import ./airport
import ./correction { Correction, Refusal }
import ./ground { Aircraft }
import ./morning { Morning }
import ./phrases { Instruction, taxi }
import ./radio { Order }

// A call has to win at this many seconds running, so that it doesn't hang on one.
const leeway = 3

// A short call that begins after `after`, and wins with no close shave at its own second and the
// next two. It tries only the start of each gap, and only the crews that end nose to nose, so it
// may miss one.
pub fn winning_call(original: Morning, after: Size) -> Correction? {
  stuck = original.nose_to_nose()
  for start in original.air.map(call => call.end()).filter(end => end > after) {
    for flight in stuck {
      for instructions in worth_trying(original, flight, stuck, start) {
        call = Correction { start, to: original.script.flights[flight].call_sign, instructions }
        if wins_with_room_to_spare(original, call) { return call }
      }
    }
  }

  none
}

// The flight might stop, give way on a taxiway that's ahead of it, or go by another.
fn worth_trying(
  original: Morning,
  flight: Size,
  stuck: [Size],
  now: Size,
) -> List<List<Instruction>> {
  (flights, aircraft) = (original.script.flights[..], original.moments[now].aircraft[flight])
  if aircraft.phase is not :on_ground or aircraft.crew.plan.destination is none { return [] }

  ahead = airport.taxiways_along(aircraft.crew.plan.route)
  var calls: List<List<Instruction>> = [[:hold(:position)]]
  for other in stuck.filter(other => other != flight) {
    for taxiway in ahead {
      calls.push([:hold(:give_way(flights[other].call_sign, taxiway))])
    }
  }

  for link in airport.links { calls.push(taxi(flights[flight].to, [link])) }
  calls
}

// The replay, or none if the call is refused or leaves anyone stranded.
fn winning_replay(original: Morning, call: Correction) -> Morning? {
  replayed = correction.replay(original, call) catch Refusal(_) { return none }
  if replayed.ends_well() { replayed } else { none }
}

// Whether the call wins at each second of its leeway, and never by a close shave. The last second
// is tried first, since a call that's too long or too late fails there.
fn wins_with_room_to_spare(original: Morning, call: Correction) -> Bool {
  for delay in reverse 0..leeway {
    later = Correction { ..copy call, start: call.start + delay }
    won = winning_replay(original, later) else return false
    if won.moments.any(moment => has_close_shave(moment.aircraft)) { return false }
  }

  true
}

// Whether two aircraft are each bound for the other's spot, while one of them holds position. A
// player can still win from there, but the search passes over such a call. Counting it would give
// number 449 another morning.
fn has_close_shave(all: [Aircraft]) -> Bool {
  all.any(holding => {
    holding.crew.plan.hold is some(:position)
      and all.any(
        other => holding.is_bound_for(other.position.cell)
          and other.is_bound_for(holding.position.cell)
      )
  })
}

// Whether saying the order again, word for word, wins at any second, even one before the order.
// A close shave counts here, as it would for a player.
pub fn can_just_repeat(original: Morning, order: Order) -> Bool {
  for start in 0..original.last_second() {
    again = Correction { start, to: order.to, instructions: copy order.instructions }
    if winning_replay(original, again) is not none { return true }
  }

  false
}
