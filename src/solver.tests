import ./samples { script_of }

test "the call that's found comes after the order, and wins at three seconds running" {
  (title, order) = each(("First Light", 23), ("Two Herons", 30))
  original = Morning.new(script_of(title))
  call = winning_call(original, order) else panic("no call was found")
  expect call.start > order
  for start in call.start..call.start + 3 {
    expect correction.replay(original, Correction { ..call, start }).ends_well()
  }
}

test "no call is found once it's too late" {
  expect winning_call(Morning.new(script_of("First Light")), 40) is none
}

test "First Light's order can just be said again, and No Answer's can't" {
  (title, second, can) = each(("First Light", 23, true), ("No Answer", 17, false))
  original = Morning.new(script_of(title))
  said = original.air.first_where(call => call.start == second) else panic("no such call")
  order = said.as_order() else panic("that call is no order")
  expect can_just_repeat(original, order) == can
}
