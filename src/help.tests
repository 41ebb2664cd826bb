// The help, and that what it says is true of the game.
import ./morning { Flight, Morning, Script }
import ./phrases { CallSign }
import ./player { Player, down, end, home }
import ./radio
import ./screens { clock_on, status_on }
import ./view { help }

// The help's sentence about similar call signs, however it's wrapped.
fn similar_call_sign_rule() -> Text {
  sentences = help.words().list().join(" ").split_text(". ").map(sentence => "{sentence}")
  sentences.first_where(sentence => sentence.contains("similar call sign"))
    else panic("the help has no such rule")
}

test "the help fits the screen, and the clock waits for it" {
  var player = Player.in_scenario("First Light")
  screen = player.press(home + " ?")
  expect help.lines().all(line => screen.contains(line))
  expect clock_on(player.watch(8)) == "► 0:00"
}

test "the help says how long each kind of call takes" {
  (keys, row, seconds) = each(
    ("2tr", "taxi to", 8),
    ("2g1d", "give way", 10),
    ("2sd", "hold short", 8),
    ("2p", "hold position", 6),
    ("2c", "continue taxi", 6),
  )

  var player = Player.in_scenario("First Light")
  expect player.draft_at("0:36", keys).contains("It fits: {seconds} s with the readback.")
  expect help.lines().any(line => line.starts_with(row) and line.contains(" {seconds} s"))
  if row == "taxi to" {
    expect player.press("c").contains("It fits: 10 s") and help.contains("2 s a taxiway")
  }
}

test "the help tells of the nudge keys" {
  var player = Player.in_scenario("First Light")
  _ = player.send("0:45", "2trc")
  expect player.press(end + "?").contains("[ and ] move it a second earlier or later")
}

test "the help says why Morning 23's Badger 9 ignores a similar call sign's route" {
  var player = Player.in_morning(23)
  screen = player.step_to("0:04")
  expect screen.contains("► 0:04 TOWER  Otter 9, taxi to")
  expect status_on(screen, "Badger 9") == "waiting for a route"
  expect status_on(player.press(down), "Badger 9") == "waiting for a route"

  shown = player.press("?")
  expect help.lines().all(line => shown.contains(line)) and shown.contains("Enter close")
  expect similar_call_sign_rule().contains("has asked to taxi")
}

test "whatever was said before, a crew takes a similar call sign's route just when the help says" {
  (own, twin) = (CallSign { airline: :badger, number: 9 }, CallSign { airline: :otter, number: 9 })
  var calls = List<radio.Transmission>()
  for start in [0, 10, 20] {
    calls.push(
      each(
        radio.request(start, own, "Gate 1"),
        radio.stand_by(start, own),
        radio.order(start, own, [:hold(:position)]),
        radio.order(start, own, [:taxi_to(:cargo)]),
      )
    )
  }

  conditions = [
    ("has asked to taxi", calls.any(call => call.phrases.has(:request_taxi))),
    ("has no route yet", not calls.any(call => call.phrases.has(:instruction(:taxi_to(:cargo))))),
  ]
  played = Morning.new(Script {
    flights: [Flight { call_sign: own, from: :gate_1, to: :cargo }],
    calls: calls + [radio.order(30, twin, [:taxi_to(:runway)])],
  })

  has_taken_it = played.final_aircraft()[0].crew.plan.destination == :runway
  rule = similar_call_sign_rule()
  expect has_taken_it == conditions.all(((words, is_met)) => is_met or not rule.contains(words))
}
