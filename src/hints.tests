// The hints, and the findings that a player gets by following them.
import ./player { Player, end, enter, escape, second_of }
import ./samples { each_of_six }
import ./screens { answer_on, findings_on, selected_row, transcript_on }

// Whether each of First Light's three hints is showing.
fn first_light_hints_on(screen: Str) -> List<Bool> {
  ["word by word", "its route again", "At 0:36"].map(words => screen.contains(words))
}

test "hints come one at a time, and end with the answer" {
  var player = Player.in_scenario("First Light")
  first = player.press("h")
  expect first.contains("word by word") and not first.contains("its route again")
  expect not player.press(enter + "h").contains("At 0:36")
  expect player.press(enter + "h").contains("At 0:36, say “Otter 8, taxi to Runway 9 via Charlie”.")
  expect player.press(enter + "h").contains("At 0:36")
}

test "h works only in the recording, and the hints start again when the morning is opened again" {
  var player = Player.in_scenario("First Light")
  expect first_light_hints_on(player.press("h")) == [true, false, false]
  _ = player.press(enter)
  _ = player.send("0:36", "2p")
  verdict = player.press(end)
  expect player.press("h") == verdict
  expect first_light_hints_on(player.press("rh")) == [true, true, false]

  expect selected_row(player.press(enter + escape)) == "First Light 2 aircraft"
  expect first_light_hints_on(player.press(enter + "h")) == [true, false, false]
}

test "in every morning, a player who does just what the third hint says wins" {
  scenario = each_of_six()
  var player = Player.in_scenario(scenario.title)
  (time, words) = answer_on(player.read_all_hints())
  expect second_of(time) == scenario.solution.start

  _ = player.press(enter)
  desk = player.draft_at(time, player.keys_for(words))
  expect desk.contains("Your call, at {time}") and desk.contains("It fits")
  expect player.press(enter + end).contains("Everyone got there")
}

test "in all 999 mornings, typing the third hint wins, and the hints and findings are shown whole" {
  set_time_limit(5m)
  first = 1 + 37 * each(0..27)
  for number in first..first + 37 {
    var player = Player.in_morning(number)
    expect findings_on(player.follow_hints()) == player.game().scenario.findings
  }
}

test "Morning 417's hints point to a spoiled order, and its call wins up to 2 s late" {
  var player = Player.in_morning(417)
  expect player.press("h").contains("The order that went wrong is at 1:47.")
  _ = player.press(enter)
  expect transcript_on(player.step_to("1:47")).last_items(3) == [
    "► 1:47 TOWER  Petrel 6, taxi to Gate 1 via Bravo, [Charlie], Alpha",
    "  1:52 truck  ▒▒▒▒",
    "  1:54 pilot  taxi to Gate 1 via Bravo, Alpha, Petrel 6",
  ]

  expect findings_on(player.follow_hints(each(0..3)))
    == "In the order at 1:47, a truck talked over the tower, and Petrel 6 lost “Charlie”."
}

test "Morning 449 keeps its flights, its standoff and its third hint" {
  var player = Player.in_morning(449)
  screen = player.press("")
  expect ["Otter 3", "Badger 3", "Petrel 85", "Puffin 29"].all(name => screen.contains(name))
  expect transcript_on(screen).last() == "► 1:56 pilot  Otter 3, we're nose to nose with Puffin 29!"
  expect player.read_all_hints().contains("At 0:31, say “Otter 3, hold position”.")
  _ = player.press(enter)
  expect player.follow_hints().contains("Everyone got there")
}

test "Morning 600's findings name the cause and the harmless mix-up" {
  var player = Player.in_morning(600)
  expect findings_on(player.follow_hints())
    == [
      "In the order at 0:21, Puffin 7 was waiting for a route, and took the one for “Heron 7”.",
      "That was the cause. The other mix-up was harmless.",
      "In the order at 1:40, Petrel 10's receiver faded, and its crew lost “via Bravo”.",
    ].join(" ")
}
