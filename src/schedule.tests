fn drawn(number: traffic.Number, seed: u32) -> Morning? {
  var rng = random.new(seed)
  journeys = traffic.line_ups_for(number)[0]
  call_signs = traffic.call_signs(edit rng, journeys.size)
  draw(edit rng, journeys, call_signs)
}

test "in a drawn morning everyone gets there, and nobody talks over anyone" (
  number: traffic.Number,
  seed: u32,
) {
  played = drawn(number, seed) else return
  expect played.ends_well() and played.script.fades.is_empty()
  for next in 1..played.air.size { expect played.air[next - 1].end() <= played.air[next].start }
}

test "each crew asks to taxi before its first order, which is a route to its destination" (
  number: traffic.Number,
  seed: u32,
) {
  played = drawn(number, seed) else return
  for flight in played.script.flights {
    asked = played.air.first_where(call => call.speaker == :crew(flight.call_sign))
      else panic("a crew never speaks")
    order = played.air.first_where(call => {
      call.addressee() == flight.call_sign and call.phrases[1] is :instruction(_)
    }) else panic("a crew gets no order")

    expect asked.phrases.has(:request_taxi) and asked.end() <= order.start
    expect order.phrases[1] == :instruction(:taxi_to(flight.to))
  }
}

test "the tower has crews stand by, give way and change their routes" {
  calls = List
    .filled_by(60, seed => drawn(300 + seed, u32(seed)))
    .filter_map(played => played?.script)
    .map(script => script.calls)

  expect calls.any(said => said.any(call => call.phrases.has(:remark("stand by"))))
  expect calls.any(said => said.any(call => call.phrases.last() is some(:instruction(:hold(_)))))
  expect calls.any(
    said => said.count(call => call.phrases.get(1) is some(:instruction(:taxi_to(_)))) > 4
  )
}
