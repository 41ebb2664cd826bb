// What a flight is said to be doing.
import ./morning { Flight, Script }
import ./phrases { taxi }
import ./player { Player, end, right, second_of }
import ./radio { order }
import ./samples { heron, otter }
import ./scenarios
import ./screens { clock_on, status_on, stranded_on }

test "the status follows a flight through its morning" {
  morning = Morning.new(scenarios.all[1].script)
  expect [0, 45, 70, morning.last_second()].map(now => of_flight(morning, 2, now))
    == ["landing", "waiting for a route", "taxiing", "parked at Gate 1"]
  expect of_flight(morning, 0, 70) == "facing Petrel 305"
}

test "the status says what a flight is waiting for" {
  (hold, due) = each(
    (phrases.Hold.position, "holding position"),
    (phrases.Hold.short_of(:bravo), "holding short of Bravo"),
    (phrases.Hold.give_way(otter, :bravo), "waiting for Otter 8"),
  )

  morning = Morning.new(Script {
    flights: [
      Flight { call_sign: heron, from: :gate_1, to: :runway },
      Flight { call_sign: otter, from: :gate_2, to: :runway },
    ],
    calls: [
      order(0, heron, taxi(:runway, [:charlie])),
      order(10, otter, taxi(:runway, [:charlie])),
      order(20, heron, [:hold(hold)]),
    ],
  })

  expect [0, 1].map(flight => of_flight(morning, flight, morning.last_second()))
    == [due, "held up by Heron 421"]
}

test "in Morning 801, a crew that's holding position keeps still with another at its side" {
  var player = Player.in_morning(801)
  _ = player.send("1:57", "3p")
  _ = player.step_to("1:59")
  for _ in second_of("2:00")..=second_of("2:15") {
    screen = player.press(right)
    expect screen.contains("5►▼3")
    expect status_on(screen, "Otter 650") == "holding position"
    expect status_on(screen, "Petrel 77") == "held up by Otter 650"
  }

  freed = player.press(right)
  expect clock_on(freed) == "2:16"
  expect status_on(freed, "Otter 650") == "taxiing" and status_on(freed, "Petrel 77") == "taxiing"
  ending = player.press(end)
  expect ending.contains("Everyone got there") and clock_on(ending) == "4:52"
}

test "an aircraft at the side of one that's holding position is held up, and reports nothing" {
  var player = Player.in_scenario("First Light")
  _ = player.send("1:01", "2p")
  screen = player.press(end)
  expect clock_on(screen) == "1:20" and not screen.contains("nose to nose")
  expect screen.lines()[3..5].map(row => copy row.char_list()[15..17]) == [['◄', '2'], ['▲', '1']]
  expect screen.contains("That didn't do it")
  expect screen.contains("Heron 421 is held up by Otter 8. Otter 8 is holding position.")
}

test "an aircraft that comes up to the nose of one that's holding position is stuck" {
  var player = Player.in_scenario("First Light")
  _ = player.send("0:53", "2p")
  expect not player.step_to("1:27").contains("facing")
  screen = player.press(right)
  expect status_on(screen, "Heron 421") == "! facing Otter 8"
  expect status_on(screen, "Otter 8") == "! facing Heron 421"
}

test "an aircraft that follows another at full speed isn't held up" {
  var player = Player.in_morning(840)
  _ = player.step_to("0:47")
  for _ in second_of("0:48")..=second_of("2:23") {
    expect status_on(player.press(right), "Otter 932") == "taxiing"
  }
}

test "two that face each other are only held up, if one is waiting to turn away" {
  var player = Player.in_morning(631)
  screen = player.press(end)
  expect screen.contains("4►◄5")
  expect status_on(screen, "Puffin 647") == "held up by Heron 694"
  expect status_on(screen, "Heron 694") == "held up by Badger 3"
}

test "a new hold sets a crew moving that was holding position" {
  var player = Player.in_scenario("Rush Hour")
  _ = player.send("1:17", "1sf")
  expect status_on(player.step_to("1:20"), "Petrel 60") == "holding position"
  expect status_on(player.step_to("1:21"), "Petrel 60") == "taxiing"
}

test "in Morning 509, an arrival whose exit stays blocked is still landing at the verdict" {
  var player = Player.in_morning(509)
  _ = player.send("0:53", "1p")
  ending = player.press(end)
  expect clock_on(ending) == "2:00"
  expect stranded_on(ending)
    == "Petrel 8 is holding position. Otter 1 is held up by Petrel 8. Heron 634 is landing."
}
