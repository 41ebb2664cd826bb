test aircraft_in {
  1   => 3
  299 => 3
  300 => 4
  599 => 4
  600 => 5
  999 => 5
}

test "every number is dealt line-ups of its size, and no other number gets any of them" {
  set_time_limit(120s)
  band = each(Band.all)
  var dealt = Set<List<Journey>>()
  for number in band.first..=band.last {
    hand = line_ups_for(number)
    expect not hand.is_empty()
    for line_up in hand {
      in_order = line_up.sorted_by(journey => (Int(journey.from), Int(journey.to)))
      expect line_up.size == aircraft_in(number) and not dealt.has(in_order)
      dealt.add(in_order)
    }
  }
}

test "no two call signs sound alike, until one is made to" (seed: u32) {
  var rng = random.new(seed)
  names = call_signs(edit rng, 5)
  for name in names { expect names.count(other => other.sounds_like(name)) == 1 }

  twin = sound_alike(names[0], names[1].airline)
  expect not names.has(twin) and names.filter(name => name.sounds_like(twin)) == [names[0]]
}

test "a similar call sign has its digits swapped, or else another airline" {
  (number, alike) = each(
    (421, "Heron 412"),
    (305, "Heron 350"),
    (12, "Heron 21"),
    (60, "Otter 60"),
    (7, "Otter 7"),
    (433, "Otter 433"),
  )

  expect "{sound_alike(CallSign { airline: :heron, number }, :otter)}" == alike
}
