// Makes up a morning that goes well on a clear radio. The tower hands out routes by lot, and if two
// aircraft would meet head on, changes an order. So some of its words matter, and can be lost.
import random { Rng }
import ./airport { Taxiway, links }
import ./morning { Flight, Morning, Script }
import ./phrases { CallSign, Instruction, taxi }
import ./radio { Transmission }
import ./traffic { Journey }

// The tower sends nobody further than this, in cells.
const longest_route = 42

// How many changes the tower tries before it gives a morning up.
const patience = 6

const small_talk: [Str; 8] = [
  "there's a swan on the grass again",
  "is it always this foggy?",
  "tug's kettle is on",
  "I can't see my own bumper",
  "who left a ladder by the fence?",
  "going for diesel",
  "radio check",
  "that's not a cone, it's a heron",
]

type Words = request(Size) | stand_by(Size) | order(Size, List<Instruction>) | chatter(Text)

// One call, after some seconds of quiet. Its flight is given by its position in the schedule.
data Turn { pause: Size, words: Words }

data Schedule { flights: List<Flight>, turns: List<Turn> }

// A morning in which everyone gets there, or none if this try came to nothing.
pub fn draw(edit rng: Rng, journeys: [Journey], call_signs: [CallSign]) -> Morning? {
  var flights = List.filled_by(journeys.size, index => {
    Flight { call_sign: call_signs[index], from: journeys[index].from, to: journeys[index].to }
  })

  rng.shuffle(edit flights)
  schedule = Schedule { flights, turns: first_turns(edit rng, flights) }
  played = Morning.new(schedule.script())
  if played.ends_well() { return played }

  // It's quicker to start again than to untangle more than two.
  var stuck = played.nose_to_nose()
  if stuck.size != 2 or played.stranded().size > 2 { return none }
  ending = played.final_aircraft()
  met_on = airport.taxiways_along(stuck.map(flight => ending[flight].position.cell)).first()
  for _ in 0..patience {
    rng.shuffle(edit stuck)
    changed = Morning.new(schedule.keeping_apart(edit rng, stuck[0], stuck[1], met_on).script())
    if changed.ends_well() { return changed }
  }

  none
}

// Each crew asks to taxi, and gets a route at once, or after it has stood by for a while.
fn first_turns(edit rng: Rng, flights: [Flight]) -> List<Turn> {
  var turns = List<Turn>(), waiting: Size? = none
  for index, flight in flights {
    turns.push(Turn { pause: if index == 0 { 0 } else { pause(edit rng) }, words: :request(index) })
    if waiting is none and index + 1 < flights.size and rng.below(2) == 0 {
      turns.push(Turn { pause: 0, words: :stand_by(index) })
      waiting = index
      continue
    }

    turns.push(Turn { pause: rng.below(2), words: :order(index, any_route(edit rng, flight)) })
    if rng.below(6) == 0 {
      remark = small_talk[rng.below(small_talk.size)]
      turns.push(Turn { pause: pause(edit rng), words: :chatter(remark) })
    }

    if waiting is some(held) and (index + 1 == flights.size or rng.below(3) > 0) {
      turns.push(Turn {
        pause: pause(edit rng),
        words: :order(held, any_route(edit rng, flights[held])),
      })

      waiting = none
    }
  }

  turns
}

// Even a short pause leaves room for a readback that's 2 s late. A long one has room for a call.
fn pause(edit rng: Rng) -> Size {
  if rng.below(3) == 0 { 8 + rng.below(8) } else { 3 + rng.below(2) }
}

// One of the ways that the tower would send this flight.
fn any_route(edit rng: Rng, flight: Flight) -> List<Instruction> {
  loop {
    (link, second_link) = (links[rng.below(links.size)], links[rng.below(links.size)])
    via: List<Taxiway> = if flight.to is :runway {
      [:alpha, link, :bravo]
    } else if not flight.from.is_stand() {
      [:bravo, link, :alpha]
    } else if link == second_link {
      [:alpha]
    } else {
      [link, :bravo, second_link]
    }

    way = airport.route(flight.from.start(), flight.to, via) else continue
    if way.size <= longest_route { return taxi(flight.to, via) }
  }
}

// Has the flight take another route, or give way to `other`. That's either part of its first order,
// or a later call.
fn Schedule.keeping_apart(
  self,
  edit rng: Rng,
  flight: Size,
  other: Size,
  met_on: Taxiway?,
) -> Schedule {
  at = @turns.find_last_where(turn => turn.words is :order(called, _) and called == flight)
    else panic("a flight has no order")
  :order(_, given) = @turns[at].words else panic("that turn is no order")
  change: List<Instruction> = if met_on is some(taxiway) and rng.below(2) == 0 {
    [:hold(:give_way(@flights[other].call_sign, taxiway))]
  } else {
    any_route(edit rng, @flights[flight])
  }

  var turns = copy @turns
  if rng.below(3) == 0 {
    turns[at].words = :order(flight, if change[0] is :hold(_) { given + change } else { change })
  } else {
    // It waits for the end of an exchange, so it never comes between a request and its answer.
    var later = at + 1 + rng.below(turns.size - at)
    if turns[later - 1].words is :request(_) { later += 1 }
    turns.insert(later, Turn { pause: pause(edit rng), words: :order(flight, change) })
  }

  Schedule { flights: @flights, turns }
}

// Gives each call its time, with room after an order for its readback.
fn Schedule.script(self) -> Script {
  var script = Script { flights: @flights, calls: [] }, quiet_from = 0
  for turn in @turns {
    start = quiet_from + turn.pause
    call = @transmission(turn.words, start)
    quiet_from = call.end() + if turn.words is :order(_, _) { call.seconds() } else { 0 }
    script.calls.push(call)
    if turn.words is :request(flight) and not @flights[flight].from.is_stand() {
      script.flights[flight].appears_at = start
    }
  }

  script
}

fn Schedule.transmission(self, words: Words, start: Size) -> Transmission {
  match words {
    :request(flight) =>
      radio.request(start, @flights[flight].call_sign, @flights[flight].from.title)
    :stand_by(flight) => radio.stand_by(start, @flights[flight].call_sign)
    :order(flight, instructions) => radio.order(start, @flights[flight].call_sign, instructions)
    :chatter(remark) => radio.chatter(start, :vehicle, remark)
  }
}
