// A draft's warnings, and what comes of sending the call anyway.
import ./player { Player, backspace, end, enter, escape, second_of }
import ./screens {
  clock_on, dots_on, my_calls_on, read_back_on, status_on, stranded_on, transcript_on,
}

test "a draft warns that a crew hasn't landed yet" {
  var player = Player.in_scenario("Stepped On")
  expect player.draft_at("0:35", "3p").contains("Puffin 60 won't be on this frequency.")
}

// Puffin 60 lands at 0:42. The first call is over by then, and the second has just a word to go.
test "a crew doesn't answer a call that began before it landed, as the draft warns" {
  (time, keys) = each(("0:38", "3t1"), ("0:40", "3p"))
  var player = Player.in_scenario("Stepped On")
  desk = player.draft_at(time, keys)
  _ = player.press(enter)
  expect player.watch(45 - second_of(time)).contains("Read back  nothing")
  expect desk.contains("Puffin 60 won't be on this frequency.")
}

test "a crew that has reached the runway doesn't answer, as the draft warns" {
  var player = Player.in_scenario("Rush Hour")
  expect player.draft_at("1:17", "2p").contains("Puffin 60 won't be on this frequency.")
  _ = player.press(enter)
  screen = player.watch(11)
  expect screen.contains("1:17 YOU    Puffin 60, hold position")
  expect screen.contains("1:20        · · · quiet for 8 s")
}

test "a draft warns of an impossible route, and can be undone or canceled" {
  var player = Player.in_scenario("First Light")
  expect player.draft_at("0:36", "2trcf").contains("They can't get there that way")
  expect player.press(backspace.repeat(3)).contains("“Otter 8, taxi to …”")
  expect not player.press(each(backspace.repeat(3), escape)).contains("Your call")
}

test "an impossible route can still be sent, and the crew says that it's unable" {
  var player = Player.in_scenario("First Light")
  expect player.draft_at("0:36", "2trcf").contains("They can't get there that way")
  expect my_calls_on(player.press(enter))
    == ["0:36 YOU Otter 8, taxi to Runway 9 via Charlie, Foxtrot"]

  answered = player.step_to("0:42")
  expect transcript_on(answered).last() == "► 0:42 pilot  unable, Otter 8"
  expect dots_on(answered).is_empty()

  ending = player.press(end)
  expect clock_on(ending) == "1:17"
  expect stranded_on(ending) == "Heron 421 is facing Otter 8. Otter 8 is facing Heron 421."
}

test "a draft of hold short warns if the route won't join that taxiway, after other warnings" {
  (time, keys, said) = each(
    ("1:19", "4sd", "It fits"),
    ("1:20", "4sd", "Their route won't join Delta, from where they'll be."),
    ("1:20", "4sa", "It fits"),
    ("1:17", "1sf", "Their route won't join Foxtrot, from where they'll be."),
    ("1:17", "5sa", "Their route won't join Alpha, from where they'll be."),
    ("1:17", "2sd", "Puffin 60 won't be on this frequency."),
    ("1:21", "4sd", "Too long"),
  )

  var player = Player.in_scenario("Rush Hour")
  expect player.draft_at(time, keys).contains(said)
}

test "a draft of give way warns once the route won't join that taxiway" {
  (time, said) =
    each(("0:58", "It fits"), ("0:59", "Their route won't join Delta, from where they'll be."))
  var player = Player.in_scenario("First Light")
  expect player.draft_at(time, "1g2d").contains(said)
}

test "a hold is sent and read back even if the route won't join its taxiway" {
  (time, ends, status) =
    each(("1:19", "1:23", "holding short of Delta"), ("1:20", "1:24", "taxiing"))
  var player = Player.in_scenario("Rush Hour")
  expect my_calls_on(player.send(time, "4sd")) == ["{time} YOU Otter 8, hold short of Delta"]
  screen = player.step_to(ends)
  expect read_back_on(screen) == "hold short of Delta, Otter 8"
  expect status_on(screen, "Otter 8") == status
}

test "in Morning 35, a call that fits is mistaken, and the late readback talks over the tower" {
  var player = Player.in_morning(35)
  expect player.draft_at("0:37", "3t3").contains("It fits")
  _ = player.press(enter)
  lines = transcript_on(player.step_to("0:46"))
  [own, mistaken, next] = lines.last_items(3) else panic("the transcript is too short")
  expect own == "  0:41 pilot  taxi to Gate 3 ▒▒▒▒▒▒▒▒"
  expect mistaken == "  0:43 pilot  ▒▒▒▒▒▒▒▒ ▒▒▒▒▒▒▒▒"
  expect next.starts_with("► 0:46 TOWER  [Heron 1]")

  ending = player.press(end)
  expect clock_on(ending) == "2:00"
  expect stranded_on(ending) == "Heron 1 is facing Otter 1. Otter 1 is facing Heron 1."
}
