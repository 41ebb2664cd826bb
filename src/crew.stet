// A crew, and the plan that it makes from what it hears. It's never given a transmission, only the
// phrases that got through, so it can't act on what the tower meant.
import ./airport { Cell, Place, Position, Taxiway }
import ./phrases { CallSign, Hold, Instruction, Phrase }

pub data Plan {
  destination: Place? = none,
  route: List<Cell> = [],  // the cells that are still ahead
  hold: Hold? = none,
}

pub type Crew {
  pub readonly call_sign: CallSign,
  pub readonly plan: Plan = Plan {},
  // It has asked to taxi, and has had no route yet.
  pub readonly is_expecting_route: Bool = false,
}
  claim if @is_expecting_route { @plan.destination is none }

pub type Reply = readback(List<Instruction>) | say_again | unable

pub fn Crew.new(call_sign: CallSign) -> Crew { Crew { call_sign } }

pub fn Crew.request_taxi(edit self) { @is_expecting_route = @plan.destination is none }

pub spec data Reaction { reply: Reply?, crew: Crew }

// What the rules ask of a crew that has heard this much of a call: its answer, and its new state.
pub spec fn Crew.reaction_to(self, heard: [Phrase], at: Position) -> Reaction {
  given = phrases.instructions_in(heard)
  (destination, via) = (phrases.destination_in(given), phrases.taxiways_in(given))
  is_expected = @is_expecting_route and destination is not none
  is_addressed = heard.first() is some(:call_sign(called))
    and (called == @call_sign or (is_expected and called.sounds_like(@call_sign)))

  if not is_addressed or (given.is_empty() and heard.size > 1) {
    Reaction { reply: none, crew: self }
  } else if destination is some(place) {
    route = airport.route(at, place, via) else return Reaction { reply: :unable, crew: self }
    plan = Plan { destination, route, hold: phrases.hold_in(given) }
    Reaction { reply: :readback(given), crew: Crew { call_sign: @call_sign, plan } }
  } else if given.is_empty() or not via.is_empty() {
    Reaction { reply: :say_again, crew: self }
  } else {
    hold = phrases.hold_in(given) else (if given.has(:resume) { none } else { @plan.hold })
    Reaction { reply: :readback(given), crew: Crew { ..self, plan: Plan { ..@plan, hold } } }
  }
}

// A crew that reads its whole order back has the plan that it would have had on a clear radio. So
// if it has any other, the readback is wrong or missing.
pub proof fn true_readback_means_true_plan(
  crew: Crew,
  order: [Phrase],
  heard: [Phrase],
  at: Position,
) {
  require order.first() == Phrase.call_sign(crew.call_sign)
  claim if crew.reaction_to(heard, at).reply == :readback(phrases.instructions_in(order)) {
    crew.reaction_to(heard, at) == crew.reaction_to(order, at)
  }
}

// Acts on what was heard of one call from the tower. Returns none if the crew doesn't answer.
pub fn Crew.hear(edit self, heard: [Phrase], at: Position) -> Reply? {
  // The rule: the crew does just what `reaction_to` says.
  claim Reaction { reply: result, crew: self } == (old self).reaction_to(heard, at)

  // The other claims guard against a slip in `reaction_to`, which is as intricate as the code. Each
  // rules out one harm without using it.

  // A crew never changes its plan without reading back just the instructions that it heard.
  claim if result is some(:readback(said)) {
    said == phrases.instructions_in(heard)
  } else {
    @plan == old @plan
  }

  // It never heads for a place, or stops for a hold, that it didn't hear.
  claim @plan.destination == old @plan.destination
    or (@plan.destination is some(place) and heard.has(:instruction(:taxi_to(place))))
  claim if @plan.hold is some(hold) and @plan.hold != old @plan.hold {
    heard.has(:instruction(:hold(hold)))
  }

  // Any new route goes where it heard, by the taxiways that it heard. This adds what makes a route
  // right, where the rule says only that it's the one that `airport.route` finds.
  claim @plan.route == old @plan.route
    or (@plan.destination is some(place)
      and heard.has(:instruction(:taxi_to(place)))
      and airport.leads_to(
        @plan.route,
        at,
        place,
        phrases.taxiways_in(phrases.instructions_in(heard)),
      ))

  // It doesn't drop a hold unless it heard that it may go on.
  claim if old @plan.hold is not none and @plan.hold is none {
    heard.any(phrase => phrase is :instruction(:taxi_to(_) | :resume))
  }

  // It doesn't read a hold back, and then go without one.
  claim if result is some(:readback(said)) and said.any(given => given is :hold(_)) {
    @plan.hold is some(hold) and said.has(:hold(hold))
  }

  // It ignores a call unless it heard its own call sign, or one that sounds like it.
  claim if result is not none {
    heard.first() is some(:call_sign(called))
      and (called == @call_sign or called.sounds_like(@call_sign))
  }

  // It always answers instructions that came with its own call sign.
  claim if heard.first() == Phrase.call_sign(@call_sign)
      and phrases.instructions_in(heard).size > 0 {
    result is not none
  }

  if not @takes_as_its_own(heard) { return none }
  instructions = phrases.instructions_in(heard)
  if instructions.is_empty() {
    return if heard.size == 1 { :say_again } else { none }
  }

  via = phrases.taxiways_in(instructions)
  if phrases.destination_in(instructions) is some(place) {
    route = airport.route(at, place, via) else return :unable
    @plan = Plan { destination: place, route }
    @is_expecting_route = false
  } else if not via.is_empty() {
    return :say_again
  }

  if instructions.has(:resume) { @plan.hold = none }
  if phrases.hold_in(instructions) is some(hold) { @plan.hold = hold }
  :readback(instructions)
}

// A crew that's waiting for a route hears what it expects to, if the call sign is close enough.
fn Crew.takes_as_its_own(self, heard: [Phrase]) -> Bool {
  [:call_sign(called), ..] = heard else return false
  if called == @call_sign { return true }
  @is_expecting_route
    and called.sounds_like(@call_sign)
    and heard.any(phrase => phrase is :instruction(:taxi_to(_)))
}

// The cell that the crew wants to move to now, or none if it's holding or has nowhere to go.
pub fn Crew.next_cell(self, here: Cell) -> Cell? {
  // It keeps to its route, and goes on unless a hold keeps it off the next cell.
  claim if @plan.route.first() is some(next) and not is_kept_off(next, here, @plan.hold) {
    result == next
  } else {
    result is none
  }

  next = try @plan.route.first()
  is_holding = match @plan.hold {
    none => false
    some(:position) => true
    some(:short_of(taxiway) | :give_way(_, taxiway)) => taxiway.has(next) and not taxiway.has(here)
  }

  if is_holding { none } else { next }
}

// Whether the hold forbids a move from `here` to `next`.
pub spec fn is_kept_off(next: Cell, here: Cell, hold: Hold?) -> Bool {
  if hold is some(:short_of(taxiway) | :give_way(_, taxiway)) {
    joins(taxiway, here, next)
  } else {
    hold is not none
  }
}

spec fn joins(taxiway: Taxiway, from: Cell, to: Cell) -> Bool {
  taxiway.has(to) and not taxiway.has(from)
}

pub fn Crew.reach_next_cell(edit self) { _ = @plan.route.remove(0) }

// A crew that's giving way watches the junction where it will join the taxiway. It doesn't know
// who went by before it was told to.
pub fn Crew.watch(edit self, here: Cell, traffic: CallSign, traffic_at: Cell) {
  // Only the traffic that was named ends the hold, by being on that junction. Nothing else changes.
  claim if old @plan.hold is some(:give_way(named, taxiway))
      and traffic == named
      and is_junction_ahead(traffic_at, taxiway, [here] + @plan.route) {
    self == Crew { ..old self, plan: Plan { ..old @plan, hold: none } }
  } else {
    self == old self
  }

  some(:give_way(awaited, taxiway)) = @plan.hold else return
  if traffic == awaited and first_entry(taxiway, here, @plan.route) == traffic_at {
    @plan.hold = none
  }
}

// Whether the rest of its route comes onto the taxiway from off it.
pub fn Crew.will_join(self, taxiway: Taxiway, here: Cell) -> Bool {
  first_entry(taxiway, here, @plan.route) is not none
}

// Whether `spot` is where the path first joins the taxiway.
pub spec fn is_junction_ahead(spot: Cell, taxiway: Taxiway, path: [Cell]) -> Bool {
  any step in 1..path.size {
    path[step] == spot
      and joins(taxiway, path[step - 1], spot)
      and every earlier in 1..step { not joins(taxiway, path[earlier - 1], path[earlier]) }
  }
}

fn first_entry(taxiway: Taxiway, from: Cell, route: [Cell]) -> Cell? {
  claim every spot: Cell {
    (result == spot) == is_junction_ahead(spot, taxiway, [from] + route)
  }

  spec path = [from] + route
  var previous = from
  for at, next in route {
    invariant previous == path[at]
    invariant every step in 1..=at { not joins(taxiway, path[step - 1], path[step]) }

    if taxiway.has(next) and not taxiway.has(previous) { return next }
    previous = next
  }

  none
}

// A crew puts its call sign last.
pub fn Reply.phrases(self, from: CallSign) -> List<Phrase> {
  claim result.last() == Phrase.call_sign(from)
  claim match self {
    :readback(given) => result[..result.size - 1] == given.map(next => Phrase.instruction(next))
    :say_again => result.size == 2 and result[0] is :say_again
    :unable => result.size == 2 and result[0] is :unable
  }

  var said: List<Phrase> = match self {
    :readback(instructions) => instructions.map(given => Phrase.instruction(given))
    :say_again => [:say_again]
    :unable => [:unable]
  }

  said.push(:call_sign(from))
  said
}
