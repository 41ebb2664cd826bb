import ./airport { cell }
import ./phrases { Instruction, taxi }
import ./samples { heron, otter, twin }

fn two_aircraft(herons: Place, otters: Place) -> Ground {
  var ground = Ground.new()
  ground.add(heron, herons, 0)
  ground.add(otter, otters, 0)
  ground.advance_to(0)
  ground
}

fn Ground.tell(edit self, index: Size, instructions: [Instruction]) {
  var heard: List<Phrase> = [:call_sign(@aircraft[index].crew.call_sign)]
  for given in instructions { heard.push(:instruction(given)) }
  _ = @hear(index, heard)
}

fn Ground.run_for(edit self, seconds: Size) {
  for now in 1..=seconds { @advance_to(now) }
}

fn Ground.cells(self) -> List<Cell> { @aircraft.map(each_one => each_one.position.cell) }

test "an aircraft moves a cell every four seconds, and only once it's told to" {
  var ground = two_aircraft(:gate_1, :cargo)
  ground.tell(0, taxi(:runway, []))
  ground.run_for(12)
  expect ground.cells() == [cell(2, 2), Place.cargo.cell]
}

test "aircraft that meet head on stop nose to nose, for good" {
  var ground = two_aircraft(:gate_1, :cargo)
  ground.tell(0, taxi(:gate_3, []))
  ground.tell(1, taxi(:gate_2, []))
  ground.run_for(100)
  expect ground.aircraft[0].phase == :nose_to_nose(otter, 44)
  expect ground.aircraft[1].phase == :nose_to_nose(heron, 44)

  ground.tell(0, taxi(:runway, []))
  ground.run_for(100)
  expect ground.cells() == [cell(11, 2), cell(12, 2)]
}

// One aircraft holds position on the junction below Gate 3, facing south and bound west. The other
// comes up to its west side, bound east. Either may be the first to take its turn.
fn held_at_junction(holding: Size) -> Ground {
  var ground = if holding == 0 {
    two_aircraft(:gate_3, :gate_1)
  } else {
    two_aircraft(:gate_1, :gate_3)
  }

  ground.tell(holding, taxi(:gate_2, []))
  ground.tell(1 - holding, taxi(:cargo, []))
  ground.run_for(8)
  ground.tell(holding, [:hold(:position)])
  ground.run_for(100)
  ground
}

test "a crew that's holding position doesn't turn to an aircraft at its side" {
  holding = each(0, 1)
  ground = held_at_junction(holding)
  expect ground.aircraft[holding].position == Position { cell: cell(14, 2), heading: :south }
  expect ground.aircraft[1 - holding].position == Position { cell: cell(13, 2), heading: :east }
  expect ground.aircraft.all(both => both.phase is :on_ground)
}

test "once it stops holding position, they're stuck only if each still wants the other's spot" {
  holding = each(0, 1)
  var ground = held_at_junction(holding)
  if each(true, false) {
    ground.tell(holding, [
      each(Instruction.resume, Instruction.taxi_to(:gate_1), Instruction.hold(:short_of(:bravo))),
    ])
    ground.run_for(4)
    expect ground.aircraft.all(both => both.phase is :nose_to_nose(_, 4))
    expect ground.aircraft[holding].position == Position { cell: cell(14, 2), heading: :west }
  } else {
    ground.tell(holding, taxi(:runway, [:echo]))
    ground.run_for(200)
    expect ground.aircraft[holding].phase is :departed(_)
    expect ground.aircraft[1 - holding].is_at(Place.cargo.cell)
  }
}

test "an aircraft queues behind one that's holding short, and both then take off" {
  var ground = two_aircraft(:gate_1, :gate_2)
  ground.tell(0, taxi(:runway, [:charlie]) + [:hold(:short_of(:bravo))])
  ground.tell(1, taxi(:runway, [:charlie]))
  ground.run_for(100)
  expect ground.cells() == [cell(0, 5), cell(0, 4)]

  ground.tell(0, [:resume])
  ground.run_for(100)
  expect ground.aircraft.all(gone => gone.phase is :departed(_))
}

test "a crew that gives way goes on once the traffic has passed" {
  var ground = two_aircraft(:gate_1, :gate_3)
  ground.tell(1, taxi(:gate_2, []) + [:hold(:give_way(heron, :alpha))])
  ground.tell(0, taxi(:cargo, []))
  ground.run_for(200)
  expect ground.cells() == [Place.cargo.cell, Place.gate_2.cell]
}

// Heron 421 is on the junction below Gate 3 from second 52, and leaves it at 56.
test "a crew that's told to give way to traffic on the junction goes on once it has passed" {
  var ground = two_aircraft(:gate_1, :gate_3)
  ground.tell(0, taxi(:cargo, []))
  told_at = each(52..56)
  ground.run_for(told_at)
  expect ground.aircraft[0].is_at(cell(14, 2))

  ground.tell(1, taxi(:gate_2, []) + [:hold(:give_way(heron, :alpha))])
  for now in told_at + 1..200 { ground.advance_to(now) }
  expect ground.cells() == [Place.cargo.cell, Place.gate_2.cell]
}

test "a crew that gives way to traffic that never comes keeps waiting" {
  var ground = two_aircraft(:gate_1, :gate_3)
  ground.tell(1, taxi(:gate_2, []) + [:hold(:give_way(heron, :alpha))])
  ground.tell(0, taxi(:runway, []))
  ground.run_for(200)
  expect ground.aircraft[1].is_at(cell(14, 1))
}

test "an arrival waits for its exit to be free" {
  var ground = two_aircraft(:mid_exit, :mid_exit)
  expect not ground.aircraft[1].is_present()
  ground.tell(0, taxi(:cargo, []))
  ground.run_for(4)
  expect ground.aircraft[1].is_at(Place.mid_exit.cell)
}

test "a crew is on the frequency from its landing until it reaches the runway" {
  var ground = Ground.new()
  ground.add(heron, :mid_exit, 1)
  order: List<Phrase> = [:call_sign(heron), :instruction(:taxi_to(:runway))]
  expect ground.hear(0, order) is none

  ground.advance_to(1)
  expect ground.hear(0, order) == :readback([:taxi_to(:runway)])

  // The runway is 13 cells away, so it gets there at second 52.
  ground.run_for(51)
  expect ground.hear(0, order) == :readback([:taxi_to(:runway)])
  ground.advance_to(52)
  expect ground.aircraft[0].phase == :departed(52) and ground.hear(0, order) is none
}

test "a crew that gives way lets a similar call sign go by, and keeps waiting" {
  var ground = two_aircraft(:gate_1, :gate_3)
  ground.tell(1, taxi(:gate_2, []) + [:hold(:give_way(twin, :alpha))])
  ground.tell(0, taxi(:cargo, []))
  ground.run_for(200)
  expect ground.cells() == [Place.cargo.cell, cell(14, 1)]
}
