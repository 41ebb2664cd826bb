// Stepping through the recording, and then making a call.
import ./player { Player, backspace, down, end, enter, home, left, right, up }
import ./screens { clock_on, key_bar_on }

test "a scenario opens at the standoff" {
  var player = Player.in_scenario("First Light")
  screen = player.press("")
  expect screen.contains("► 1:12 pilot  Heron 421, we're nose to nose with Otter 8!")
  expect screen.contains("▼2") and screen.contains("▲1")
}

test "the arrows step by a line or a second, and stop at the ends" {
  var player = Player.in_scenario("First Light")
  expect player.press(up).contains("► 0:36        · · · quiet for 36 s")
  expect player.press(up + up).contains("► 0:23 TOWER  Otter 8, taxi")
  expect clock_on(player.press(down + right + right + left)) == "0:31"
  expect clock_on(player.press(home + left + up)) == "0:00"
  expect clock_on(player.press(end + right + down)) == "1:17"
}

test "space plays and pauses, and playing stops at the end" {
  var player = Player.in_scenario("First Light")
  _ = player.press(end + " ")
  expect clock_on(player.watch(8)) == "► 0:08"
  _ = player.press(" ")
  expect clock_on(player.watch(8)) == "0:08"
  _ = player.press(" ")
  expect clock_on(player.watch(100)) == "1:17"
}

test "a call can't begin while someone is talking, or after the standoff's report" {
  var player = Player.in_scenario("First Light")
  expect player.press(enter).contains("Someone is talking.")
  expect player.press(enter + end + enter).contains("It's too late now.")
}

test "a good call replays the rest of the morning, and then the findings are shown" {
  var player = Player.in_scenario("First Light")
  expect player.draft_at("0:36", "2trc").contains("It fits: 10 s with the readback.")
  screen = player.press(enter)
  expect screen.contains("► 0:36 YOU    Otter 8, taxi to Runway 9 via Charlie")
  expect not screen.contains("0:41") and not screen.contains("Everyone got there")
  expect player.watch(5).contains("► 0:41 pilot  taxi to Runway 9 via Charlie, Otter 8")
  ending = player.watch(100)
  expect ending.contains("Everyone got there") and ending.contains("dropped the word Charlie")
}

test "a call that's too long for its gap isn't sent, until it's shortened" {
  var player = Player.in_scenario("First Light")
  screen = player.send("1:01", "2trcb")
  expect screen.contains("Too long: 12 s with the readback, and this gap has 11 s left.")
  expect player.press(backspace + enter + end).contains("Everyone got there")
}

test "a bad call says who's stranded, and the next call replaces it" {
  var player = Player.in_scenario("First Light")
  _ = player.send("0:36", "2p")
  expect player.press(end).contains("Otter 8 is holding position.")
  expect player.press("r").contains("► 0:36        · · · quiet for 36 s")

  // If the hold were still there, releasing it this late would keep the two apart.
  _ = player.send("1:06", "2c")
  screen = player.press(end)
  expect screen.contains("Heron 421 is facing Otter 8.") and not screen.contains("hold position")
}

test "at a verdict, Space plays the replay from its start, and r goes back to the recording" {
  var player = Player.in_scenario("First Light")
  _ = player.send("0:36", "2trcf")
  expect player.press(end).contains("That didn't do it")
  replay = player.press(" ")
  expect clock_on(replay) == "► 0:00" and key_bar_on(replay).contains("r retry")

  recording = player.press("r")
  expect clock_on(recording) == "0:36" and recording.contains("► 0:36        · · · quiet for 36 s")
  expect player.watch(8) == recording
}
