// Moving a replay's call with [ and ]. game.tests tries that at every second, with no screen.
import ./player { Player, backspace, down, end, enter, escape, home, right, up }
import ./screens { clock_on, key_bar_on, my_calls_on, numbered_row_of, selected_row }

test "a nudge at the verdict shows the new one at once, and a win that it finds counts" {
  var player = Player.in_scenario("First Light")
  _ = player.send("1:00", "1g2d")
  for (key, time, verdict, clock) in [
    (end, "1:00", "That didn't do it", "1:17"),
    ("[", "0:59", "That didn't do it", "1:17"),
    ("[", "0:58", "Everyone got there", "2:04"),
    ("]", "0:59", "That didn't do it", "1:17"),
  ] {
    screen = player.press(key)
    expect my_calls_on(screen) == ["{time} YOU Heron 421, give way to Otter 8 at Delta"]
    expect screen.contains(verdict) and clock_on(screen) == clock
  }

  recording = player.press("r")
  expect clock_on(recording) == "0:59" and my_calls_on(recording).is_empty()
  expect player.press(escape).contains("✓ First Light")
}

test "a nudge before the verdict plays on from the call's new second, even after a pause" {
  var player = Player.in_scenario("First Light")
  _ = player.send("0:40", "2trc")
  _ = player.press(" ")
  expect clock_on(player.step_to("0:55")) == "0:55"
  moved = player.press("]")
  expect my_calls_on(moved) == ["0:41 YOU Otter 8, taxi to Runway 9 via Charlie"]
  expect clock_on(moved) == "► 0:41" and clock_on(player.watch(3)) == "► 0:44"

  ending = player.press("]][" + end)
  expect my_calls_on(ending) == ["0:42 YOU Otter 8, taxi to Runway 9 via Charlie"]
  expect ending.contains("Everyone got there") and clock_on(ending) == "2:08"

  // The clock may be before the call too, and the map on another flight.
  rewound = player.press(home + "1[")
  expect clock_on(rewound) == "► 0:41" and rewound.contains("►1 Heron 421")
  expect my_calls_on(rewound) == my_calls_on(moved)
}

test "a numbered morning that's won by a nudge moves the number on, and has its check mark" {
  var player = Player.in_morning(417)
  _ = player.send("2:14", "4t1e")
  lost = player.press(end)
  expect lost.contains("Heron 707 is facing Petrel 6.") and clock_on(lost) == "2:53"
  won = player.press("]")
  expect won.contains("Everyone got there") and clock_on(won) == "5:08"
  for (keys, row) in [
    (enter, "Morning 418 4 aircraft"),
    (backspace, "Morning 41 3 aircraft"),
    ("7", "✓ Morning 417 4 aircraft"),
    (up + down + "9", "Morning 9 3 aircraft"),
  ] {
    expect selected_row(player.press(keys)) == numbered_row_of(row)
  }
}

test "the nudge keys do nothing in the menu, the recording, a draft or a dialog" {
  key = each("[", "]")
  var player = Player.new()
  menu = player.press("")
  expect menu.contains("Rush Hour") and player.press(key) == menu

  _ = player.press(enter)
  _ = player.step_to("0:45")
  for (keys, shown) in [
    ("", "quiet for 36 s"),
    (enter + "2trc", "Your call, at 0:45"),
    (enter + end + "?", "How to play"),
  ] {
    screen = player.press(keys)
    expect screen.contains(shown) and player.press(key) == screen
  }

  expect my_calls_on(player.press(enter)) == ["0:45 YOU Otter 8, taxi to Runway 9 via Charlie"]
}

// The gap is from 0:36 to 1:12, and the call takes 10 s with its readback.
test "a nudge past either end of the gap changes nothing, and the other key still works" {
  (time, outward, inward, next) = each(("0:36", "[", "]", "0:37"), ("1:02", "]", "[", "1:01"))
  var player = Player.in_scenario("First Light")
  _ = player.send(time, "2trc")
  screen = player.press(each("", right.repeat(3), end))
  expect player.press(outward.repeat(each(1, 40))) == screen
  expect my_calls_on(player.press(inward)) == ["{next} YOU Otter 8, taxi to Runway 9 via Charlie"]
}

// The third is the widest that the bar gets, and the last call fills its gap.
test "the replay's key bar is whole, and says which way there's room to nudge" {
  (time, keys, then, start) = each(
    ("0:58", "1g2d", end, "Enter next  r retry  [ ] nudge"),
    ("0:59", "1g2d", end, "r retry  [ ] nudge"),
    ("1:02", "2trc", end, "Enter next  r retry  [ ] nudge sooner"),
    ("1:02", "2trc", "", "End skip  r retry  [ ] nudge sooner"),
    ("0:36", "2trc", "", "End skip  r retry  [ ] nudge later"),
    ("0:36", "1trcfcfcfcfcfcfcf", "", "End skip  r retry  [ ] no room"),
  )

  var player = Player.in_scenario("First Light")
  _ = player.send(time, keys)
  expect key_bar_on(player.press(then)) == "{start}  Space play  ↑↓←→ step  Esc menu  q quit"
}
