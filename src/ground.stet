// Where the aircraft are, and how they move. It knows the crews' plans, and not the tower's.
import ./airport { Cell, Place, Position }
import ./crew { Crew, Reply }
import ./phrases { CallSign, Phrase }

pub const seconds_per_cell = 4

pub type Phase =
  | landing(clears_runway_at: Size)
  | on_ground
  | nose_to_nose(other: CallSign, since: Size)  // only a tug can end this
  | departed(since: Size)

pub data Aircraft { crew: Crew, position: Position, phase: Phase }

// Whether it takes up a cell. Its crew is on the frequency for just as long.
pub fn Aircraft.is_present(self) -> Bool { @phase is :on_ground | :nose_to_nose(_, _) }

pub fn Aircraft.is_at(self, spot: Cell) -> Bool {
  // The claims that keep aircraft apart go by this too, so it mustn't overlook one.
  claim result == (@position.cell == spot and @phase is not :landing(_) | :departed(_))

  @is_present() and @position.cell == spot
}

// Whether that's the next cell of its route, even if a hold keeps it back for now.
pub fn Aircraft.is_bound_for(self, spot: Cell) -> Bool { @crew.plan.route.first() == spot }

pub type Ground { pub readonly aircraft: List<Aircraft> = [] }
  // No two aircraft are ever in the same place.
  claim every i in 0..@aircraft.size {
    every j in 0..@aircraft.size {
      if i != j and @aircraft[i].is_present() { not @aircraft[j].is_at(@aircraft[i].position.cell) }
    }
  }

  // Each is on the pavement, and can follow the rest of its route unless it's stuck.
  claim every one in @aircraft {
    airport.is_paved(one.position.cell)
      and (one.phase is :nose_to_nose(_, _) or one.position.can_follow(one.crew.plan.route))
  }

// Whether no aircraft reverses, jumps, passes through another or stirs while it's holding position,
// from one second to the next.
pub spec fn is_safe_step(before: [Aircraft], after: [Aircraft]) -> Bool {
  after.size == before.size
    and (every i in 0..before.size { stays_or_rolls_forward(before[i], after[i]) })
    and every i in 0..before.size {
      every j in 0..before.size {
        i == j
          or not (before[j].is_at(after[i].position.cell)
            and before[i].is_at(after[j].position.cell))
      }
    }
}

// An aircraft that's stuck or gone stays so, and one that's holding position neither moves nor
// turns. Any other turns on the spot only as it gets stuck.
spec fn stays_or_rolls_forward(before: Aircraft, after: Aircraft) -> Bool {
  (from, to) = (before.position, after.position)
  is_stuck = after.phase is :nose_to_nose(_, _)
  if before.phase is :nose_to_nose(_, _) | :departed(_) {
    to == from and after.phase == before.phase
  } else if before.crew.plan.hold is some(:position) {
    to == from
  } else if to.cell == from.cell {
    to == from or is_stuck
  } else {
    from.can_follow([to.cell]) and (to.behind() == from.cell or is_stuck)
  }
}

pub fn Ground.new() -> Ground { Ground {} }

// The aircraft appears at that second, or as soon afterward as its place is free.
pub fn Ground.add(edit self, call_sign: CallSign, place: Place, second: Size) {
  @aircraft.push(Aircraft {
    crew: Crew.new(call_sign),
    position: place.start(),
    phase: :landing(second),
  })
}

pub fn Ground.is_on_frequency(self, call_sign: CallSign) -> Bool {
  claim result == any one in @aircraft {
    one.crew.call_sign == call_sign and one.phase is not :landing(_) | :departed(_)
  }

  @aircraft.any(one => one.crew.call_sign == call_sign and one.is_present())
}

pub fn Ground.request_taxi(edit self, index: Size) { @aircraft[index].crew.request_taxi() }

pub fn Ground.hear(edit self, index: Size, heard: [Phrase]) -> Reply? {
  // A crew isn't on the frequency before it has landed, or after it has reached the runway.
  claim if old @aircraft[index].phase is :landing(_) | :departed(_) {
    result is none and self == old self
  } else {
    before = old @aircraft[index]
    reaction = before.crew.reaction_to(heard, before.position)
    result == reaction.reply
      and @aircraft
        == (old @aircraft).with_item_at(index, Aircraft { ..before, crew: reaction.crew })
  }

  edit listener = @aircraft[index]
  if not listener.is_present() { return none }
  listener.crew.hear(heard, listener.position)
}

// Whether the crew has the plan that it had, less a cell if it was free to move onto that, and less
// its hold if the traffic that it was giving way to has reached the junction.
spec fn keeps_to_plan(before: Aircraft, after: Aircraft, traffic: [Aircraft]) -> Bool {
  (plan, from, to) = (before.crew.plan, before.position.cell, after.position.cell)
  after.crew.call_sign == before.crew.call_sign
    and after.crew.is_expecting_route == before.crew.is_expecting_route
    and after.crew.plan.destination == plan.destination
    and plan.route == (if to == from { [] } else { [to] }) + after.crew.plan.route
    and (to == from or not crew.is_kept_off(to, from, after.crew.plan.hold))
    and (after.crew.plan.hold == plan.hold
      or (after.crew.plan.hold is none and any other in traffic { releases(other, before) }))
}

// Whether `other` is the traffic that the crew is giving way to, and is on the junction ahead.
spec fn releases(other: Aircraft, waiting: Aircraft) -> Bool {
  some(:give_way(named, taxiway)) = waiting.crew.plan.hold else return false
  path = [waiting.position.cell] + waiting.crew.plan.route
  other.crew.call_sign == named
    and other.is_present()
    and crew.is_junction_ahead(other.position.cell, taxiway, path)
}

pub fn Ground.advance_to(edit self, now: Size) {
  claim is_safe_step(old @aircraft, @aircraft)

  // Between calls, a crew does only what it had planned.
  claim every at, before in old @aircraft { keeps_to_plan(before, @aircraft[at], old @aircraft) }

  // A crew that's giving way never misses its traffic, however briefly that's on the junction.
  claim every at, before in old @aircraft {
    every other, traffic in old @aircraft {
      if other != at and releases(traffic, before) { @aircraft[at].crew.plan.hold is none }
    }
  }

  // The crews look before anyone moves, since a call may just have told one what to look for.
  for index in 0..@aircraft.size {
    invariant @aircraft.size == old @aircraft.size
    invariant every at, before in old @aircraft {
      after = @aircraft[at]
      after == Aircraft { ..before, crew: after.crew }
        and keeps_to_plan(before, after, old @aircraft)
    }

    invariant every at, before in old @aircraft {
      every other in 0..index {
        if other != at and releases(old @aircraft[other], before) {
          @aircraft[at].crew.plan.hold is none
        }
      }
    }

    @show_to_other_crews(index)
  }

  spec looked = @aircraft
  for index in 0..@aircraft.size {
    invariant @aircraft.size == old @aircraft.size
    invariant every at, before in old @aircraft { stays_or_rolls_forward(before, @aircraft[at]) }
    invariant every left in index..@aircraft.size {
      is_in_place(old @aircraft[left], @aircraft[left])
    }

    invariant every at, before in looked { keeps_to_plan(before, @aircraft[at], []) }

    // Aircraft take turns, so the first of two to swap would have to move onto the second.
    invariant every first in 0..index {
      every second in first + 1..@aircraft.size {
        if old @aircraft[first].is_present() {
          not (old @aircraft[second]).is_at(@aircraft[first].position.cell)
        }
      }
    }

    @appear_if_due(index, now)
    if now % seconds_per_cell == 0 { @taxi(index, now) }
  }
}

fn Ground.occupant(self, spot: Cell) -> Size? { @aircraft.find_where(other => other.is_at(spot)) }

fn Ground.appear_if_due(edit self, index: Size, now: Size) {
  :landing(due) = @aircraft[index].phase else return
  if due <= now and @occupant(@aircraft[index].position.cell) is none {
    @aircraft[index].phase = :on_ground
  }
}

// Whether the aircraft is just where it was, though it may have got stuck there.
spec fn is_in_place(before: Aircraft, after: Aircraft) -> Bool {
  after.position.cell == before.position.cell
    and ((after.position == before.position and after.phase == before.phase)
      or (before.phase is :on_ground and after.phase is :nose_to_nose(_, _)))
}

fn Ground.taxi(edit self, index: Size, now: Size) {
  claim @aircraft.size == old @aircraft.size
  claim every at, before in old @aircraft {
    after = @aircraft[at]
    is_in_place(before, after)
      or (at == index
        and before.phase is :on_ground
        and before.position.can_follow([after.position.cell])
        and after.position.behind() == before.position.cell
        and not (old @aircraft).any(other => other.is_at(after.position.cell)))
  }

  claim every at, before in old @aircraft { keeps_to_plan(before, @aircraft[at], []) }

  if @aircraft[index].phase is not :on_ground { return }
  here = @aircraft[index].position.cell
  next = @aircraft[index].crew.next_cell(here) else return

  if @occupant(next) is some(other) {
    if @aircraft[other].meets_head_on(here) {
      @aircraft[index].stop_facing(@aircraft[other], now)
      @aircraft[other].stop_facing(@aircraft[index], now)
    }

    return
  }

  @aircraft[index].position = Position { cell: next, heading: here.heading_to(next) }
  @aircraft[index].crew.reach_next_cell()
  if next == Place.runway.cell { @aircraft[index].phase = :departed(now) }
}

// Whether it's bound for the spot from which another is coming, and faces that or can turn to.
fn Aircraft.meets_head_on(self, from: Cell) -> Bool {
  @phase is :on_ground
    and @is_bound_for(from)
    and (@crew.plan.hold is not some(:position) or @position.cell.toward(@position.heading) == from)
}

fn Aircraft.stop_facing(edit self, other: Aircraft, now: Size) {
  @position.heading = @position.cell.heading_to(other.position.cell)
  @phase = :nose_to_nose(other.crew.call_sign, now)
}

fn Ground.show_to_other_crews(edit self, index: Size) {
  claim @aircraft.size == old @aircraft.size
  claim every at, before in old @aircraft {
    after = @aircraft[at]
    is_released = at != index and releases(old @aircraft[index], before)
    after == Aircraft { ..before, crew: after.crew }
      and keeps_to_plan(before, after, [old @aircraft[index]])
      and after.crew.plan.hold == if is_released { none } else { before.crew.plan.hold }
  }

  if not @aircraft[index].is_present() { return }
  (call_sign, spot) = (@aircraft[index].crew.call_sign, @aircraft[index].position.cell)
  for other in 0..@aircraft.size {
    edit watcher = @aircraft[other]
    if other != index { watcher.crew.watch(watcher.position.cell, call_sign, spot) }
  }
}
