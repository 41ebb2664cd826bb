// What a flight is doing, in the few words that its strip and the verdict have for it.
import ./ground { Aircraft, seconds_per_cell }
import ./morning { Morning }

pub fn of_flight(morning: Morning, flight: Size, now: Size) -> Text {
  // One that's said to be held up is still on its spot after its next turn to move.
  claim every turn in now + 1..min(now + 5, morning.moments.size) {
    if turn % 4 == 0 and result.starts_with("held up") {
      morning.moments[turn].aircraft.get(flight) is some(later)
        and later.position.cell == morning.moments[now].aircraft[flight].position.cell
    }
  }

  all = morning.moments[now].aircraft
  match all[flight].phase {
    :landing(_) => "landing"
    :departed(_) => "departed"
    :nose_to_nose(other, _) => "facing {other}"
    :on_ground => taxiing_status(all[flight], all, makes_next_move(morning, flight, now))
  }
}

// Whether the flight moves on at the next second at which aircraft do. None does after the end.
fn makes_next_move(morning: Morning, flight: Size, now: Size) -> Bool {
  later = morning.moments.get((now + 1).round_up(seconds_per_cell)) else return false
  later.aircraft[flight].position.cell != morning.moments[now].aircraft[flight].position.cell
}

fn taxiing_status(aircraft: Aircraft, all: [Aircraft], will_move: Bool) -> Text {
  plan = aircraft.crew.plan
  destination = plan.destination else return "waiting for a route"
  if plan.route.is_empty() { return "parked at {destination.title}" }
  if aircraft.crew.next_cell(aircraft.position.cell) is some(next) {
    if will_move { return "taxiing" }
    ahead = all.first_where(other => other.is_at(next)) else return "taxiing"
    return "held up by {ahead.crew.call_sign}"
  }

  match plan.hold else panic("a crew with a route has stopped without a hold") {
    :position => "holding position"
    :short_of(taxiway) => "holding short of {taxiway.title}"
    :give_way(traffic, _) => "waiting for {traffic}"
  }
}
