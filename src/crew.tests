import ./samples { heron, otter, twin }

fn Crew.is_told(edit self, called: CallSign, instructions: [Instruction]) -> Reply? {
  var heard: List<Phrase> = [:call_sign(called)]
  for given in instructions { heard.push(:instruction(given)) }
  @hear(heard, Place.gate_1.start())
}

test "a crew follows and reads back its own order" {
  var crew = Crew.new(heron)
  order = phrases.taxi(:runway, [:delta]) + [:hold(:short_of(:bravo))]
  expect crew.is_told(heron, order) == :readback(order)
  expect crew.plan.destination == :runway and crew.plan.hold == :short_of(:bravo)
  expect airport.taxiways_along(crew.plan.route) == [:alpha, :delta, :bravo]
}

test "a crew takes a similar call sign's route only while it's waiting for one" {
  var crew = Crew.new(heron)
  expect crew.is_told(twin, [:taxi_to(:cargo)]) is none
  crew.request_taxi()
  expect crew.is_told(otter, [:taxi_to(:cargo)]) is none
  expect crew.is_told(twin, [:hold(:position)]) is none
  expect crew.is_told(twin, [:taxi_to(:cargo)]) == :readback([:taxi_to(:cargo)])
  expect crew.is_told(twin, [:taxi_to(:runway)]) is none
  expect crew.plan.destination == :cargo
}

test "a crew that was given its route before it asked isn't waiting for one" {
  var crew = Crew.new(heron)
  _ = crew.is_told(heron, [:taxi_to(:cargo)])
  crew.request_taxi()
  expect crew.is_told(twin, [:taxi_to(:runway)]) is none
  expect crew.plan.destination == :cargo
}

test "a crew asks again if it heard no instruction, or a route to nowhere" {
  var crew = Crew.new(heron)
  expect crew.is_told(heron, []) == :say_again
  expect crew.is_told(heron, [:via(:alpha), :hold(:position)]) == :say_again
  expect crew.plan == Plan {}
}

test "a crew doesn't answer a remark, or a call whose call sign was lost" {
  var crew = Crew.new(heron)
  expect crew.hear([:call_sign(heron), :remark("stand by")], Place.gate_1.start()) is none
  expect crew.hear([:instruction(:taxi_to(:runway))], Place.gate_1.start()) is none
  expect crew.hear([], Place.gate_1.start()) is none
}

test "a crew keeps its plan if the new route is impossible" {
  var crew = Crew.new(heron)
  _ = crew.is_told(heron, [:taxi_to(:cargo)])
  expect crew.is_told(heron, phrases.taxi(:runway, [:charlie, :foxtrot])) == :unable
  expect crew.plan.destination == :cargo
}

test "a hold keeps the route, and ends with a new route or with continue taxi" {
  var crew = Crew.new(heron)
  _ = crew.is_told(heron, [:taxi_to(:cargo)])
  moving = crew.plan
  _ = crew.is_told(heron, [:hold(:position)])
  expect crew.plan == Plan { ..moving, hold: :position }
  _ = crew.is_told(heron, [each(Instruction.resume, Instruction.taxi_to(:cargo))])
  expect crew.plan == moving
}

test "a new hold replaces the old" {
  holds = [Hold.position, :short_of(:bravo), :short_of(:delta), :give_way(otter, :alpha)]
  (first, second) = (each(holds), each(holds))
  var crew = Crew.new(heron)
  _ = crew.is_told(heron, [:taxi_to(:runway), :hold(first)])
  before = crew.plan
  _ = crew.is_told(heron, [:hold(second)])
  expect crew.plan == Plan { ..before, hold: second }
}

test "a crew gives way to the traffic that was named, and not to one that sounds like it" {
  var crew = Crew.new(otter)
  _ = crew.is_told(otter, [:taxi_to(:cargo), :hold(:give_way(heron, :alpha))])
  (gate, junction) = (Place.gate_1.cell, airport.cell(3, 2))
  crew.watch(gate, each(twin, CallSign { ..heron, airline: :puffin }), junction)
  crew.watch(gate, heron, airport.cell(each(2, 4), 2))
  expect crew.plan.hold == :give_way(heron, :alpha)
  crew.watch(gate, heron, junction)
  expect crew.plan.hold is none
}

test "call signs sound alike only if they have the same digits, each as often" {
  number = each(0..1000)
  expect heron.sounds_like(CallSign { ..otter, number })
    == [124, 142, 214, 241, 412, 421].has(number)
  expect CallSign { ..heron, number: 110 }.sounds_like(CallSign { ..otter, number })
    == [101, 110].has(number)
}
