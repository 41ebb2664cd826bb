import ./samples { cough, heron, otter }

// The call sign takes seconds 10 and 11, the destination 12 and 13, Alpha 14 and Delta 15.
fn taxi_order() -> Transmission { order(10, heron, phrases.taxi(:runway, [:alpha, :delta])) }

test "a call is heard in full if others only touch its ends" {
  expect taxi_order().span() == Span { start: 10, end: 16 }
  expect heard_by(heron, [cough(9), taxi_order(), cough(16)], 1, []) == taxi_order().phrases
}

test "an overlap takes the whole of the phrase that it touches, from everyone" {
  heard = heard_by(each(heron, otter), [taxi_order(), cough(each(12, 13))], 0, [])
  expect heard == [:call_sign(heron), :instruction(:via(:alpha)), :instruction(:via(:delta))]
}

test "a fade takes a word from just one crew" {
  fades = [Fade { crew: heron, span: Span { start: 15, end: 16 } }]
  expect heard_by(heron, [taxi_order()], 0, fades) == taxi_order().phrases[..3]
  expect heard_by(otter, [taxi_order()], 0, fades) == taxi_order().phrases
}
