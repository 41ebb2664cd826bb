// A draft's warnings, and what comes of sending the call anyway.
import ./ground { Aircraft }
import ./player { Player, backspace, end, enter, escape, second_of }
import ./radio
import ./samples { cough, each_of_nine, each_of_six, heron, otter }
import ./screens {
  clock_on, dots_on, my_calls_on, read_back_on, status_on, stranded_on, transcript_on,
}

// Whether its hold would stop it short of its destination, if it had the field to itself.
fn would_stop(aircraft: Aircraft) -> Bool {
  var crew = copy aircraft.crew, here = aircraft.position.cell
  while crew.next_cell(here) is some(next) {
    crew.reach_next_cell()
    here = next
  }

  not crew.plan.route.is_empty()
}

fn check_hold_warning(original: Morning, call: Correction, taxiway: Taxiway) {
  replayed = correction.replay(original, call) catch Refusal(refusal) {
    expect about(call, original) == :refused(refusal)
    return
  }

  ends = call.transmission().end()
  if not replayed.air.any(answer => answer.speaker == :crew(call.to) and answer.start == ends) {
    expect about(call, original) == :off_frequency(call.to)
  } else if would_stop(replayed.moments[ends].aircraft[original.script.flight_called(call.to)]) {
    expect about(call, original) is none
  } else {
    expect about(call, original) == :never_joins(taxiway)
  }
}

test "a draft warns that a crew hasn't landed yet" {
  var player = Player.in_scenario("Stepped On")
  expect player.draft_at("0:35", "3p").contains("Puffin 60 won't be on this frequency.")
}

// Puffin 60 lands at 0:42. The first call is over by then, and the second has just a word to go.
test "a crew doesn't answer a call that began before it landed, as the draft warns" {
  (time, keys) = each(("0:38", "3t1"), ("0:40", "3p"))
  var player = Player.in_scenario("Stepped On")
  desk = player.draft_at(time, keys)
  _ = player.press(enter)
  expect player.watch(45 - second_of(time)).contains("Read back  nothing")
  expect desk.contains("Puffin 60 won't be on this frequency.")
}

test "a crew that has reached the runway doesn't answer, as the draft warns" {
  var player = Player.in_scenario("Rush Hour")
  expect player.draft_at("1:17", "2p").contains("Puffin 60 won't be on this frequency.")
  _ = player.press(enter)
  screen = player.watch(11)
  expect screen.contains("1:17 YOU    Puffin 60, hold position")
  expect screen.contains("1:20        · · · quiet for 8 s")
}

test "a draft warns that a crew is off the frequency just when it won't answer" {
  original = Morning.new(each_of_six().script)
  to = original.script.flights[each(0..original.script.flights.size)].call_sign
  given = each(phrases.Instruction.resume, phrases.Instruction.taxi_to(:cargo))
  for start in 0..=original.last_second() {
    call = Correction { start, to, instructions: [given] }
    replayed = correction.replay(original, call) catch Refusal(_) { continue }
    is_answered = replayed.air.any(answer => {
      answer.speaker == :crew(to) and answer.start == call.transmission().end()
    })

    expect (about(call, original) == :off_frequency(to)) == not is_answered
  }
}

// The landing is at 0:20. The departure is at 0:56, the soonest that any flight can reach the
// runway.
test "the warning goes by both the first and the last second of the call" {
  (arrival, departure) = (heron, otter)
  script = morning.Script {
    flights: [
      morning.Flight { call_sign: arrival, from: :east_exit, to: :gate_1, appears_at: 20 },
      morning.Flight { call_sign: departure, from: :gate_1, to: :runway },
    ],
    calls: [radio.order(0, departure, [:taxi_to(:runway)]), cough(90)],
  }

  original = Morning.new(script)
  expect original.moments[56].aircraft[1].phase == :departed(56)

  (to, start, is_off) =
    each((arrival, 19, true), (arrival, 20, false), (departure, 52, false), (departure, 53, true))

  call = Correction { start, to, instructions: [:hold(:position)] }
  expect call.transmission().seconds() == 3
  expect about(call, original) == if is_off { :off_frequency(to) } else { none }
}

test "a draft warns of an impossible route, and can be undone or canceled" {
  var player = Player.in_scenario("First Light")
  expect player.draft_at("0:36", "2trcf").contains("They can't get there that way")
  expect player.press(backspace.repeat(3)).contains("“Otter 8, taxi to …”")
  expect not player.press(each(backspace.repeat(3), escape)).contains("Your call")
}

test "an impossible route can still be sent, and the crew says that it's unable" {
  var player = Player.in_scenario("First Light")
  expect player.draft_at("0:36", "2trcf").contains("They can't get there that way")
  expect my_calls_on(player.press(enter))
    == ["0:36 YOU Otter 8, taxi to Runway 9 via Charlie, Foxtrot"]

  answered = player.step_to("0:42")
  expect transcript_on(answered).last() == "► 0:42 pilot  unable, Otter 8"
  expect dots_on(answered).is_empty()

  ending = player.press(end)
  expect clock_on(ending) == "1:17"
  expect stranded_on(ending) == "Heron 421 is facing Otter 8. Otter 8 is facing Heron 421."
}

test "a draft of hold short warns if the route won't join that taxiway, after other warnings" {
  (time, keys, said) = each(
    ("1:19", "4sd", "It fits"),
    ("1:20", "4sd", "Their route won't join Delta, from where they'll be."),
    ("1:20", "4sa", "It fits"),
    ("1:17", "1sf", "Their route won't join Foxtrot, from where they'll be."),
    ("1:17", "5sa", "Their route won't join Alpha, from where they'll be."),
    ("1:17", "2sd", "Puffin 60 won't be on this frequency."),
    ("1:21", "4sd", "Too long"),
  )

  var player = Player.in_scenario("Rush Hour")
  expect player.draft_at(time, keys).contains(said)
}

test "a draft of give way warns once the route won't join that taxiway" {
  (time, said) =
    each(("0:58", "It fits"), ("0:59", "Their route won't join Delta, from where they'll be."))
  var player = Player.in_scenario("First Light")
  expect player.draft_at(time, "1g2d").contains(said)
}

test "a draft warns of a hold just when it would never stop the crew" {
  scenario = each_of_nine()
  original = Morning.new(scenario.script)
  flights = original.script.flights[..]
  for flight, called in flights {
    traffic = flights[(flight + 1) % flights.size].call_sign
    for taxiway in Taxiway.all {
      for hold in [phrases.Hold.short_of(taxiway), :give_way(traffic, taxiway)] {
        for start in 0..=original.last_second() {
          check_hold_warning(
            original,
            Correction { start, to: called.call_sign, instructions: [:hold(hold)] },
            taxiway,
          )
        }
      }
    }
  }
}

test "a hold is sent and read back even if the route won't join its taxiway" {
  (time, ends, status) =
    each(("1:19", "1:23", "holding short of Delta"), ("1:20", "1:24", "taxiing"))
  var player = Player.in_scenario("Rush Hour")
  expect my_calls_on(player.send(time, "4sd")) == ["{time} YOU Otter 8, hold short of Delta"]
  screen = player.step_to(ends)
  expect read_back_on(screen) == "hold short of Delta, Otter 8"
  expect status_on(screen, "Otter 8") == status
}

test "in Morning 35, a call that fits is mistaken, and the late readback talks over the tower" {
  var player = Player.in_morning(35)
  expect player.draft_at("0:37", "3t3").contains("It fits")
  _ = player.press(enter)
  lines = transcript_on(player.step_to("0:46"))
  [own, mistaken, next] = lines.last_items(3) else panic("the transcript is too short")
  expect own == "  0:41 pilot  taxi to Gate 3 ▒▒▒▒▒▒▒▒"
  expect mistaken == "  0:43 pilot  ▒▒▒▒▒▒▒▒ ▒▒▒▒▒▒▒▒"
  expect next.starts_with("► 0:46 TOWER  [Heron 1]")

  ending = player.press(end)
  expect clock_on(ending) == "2:00"
  expect stranded_on(ending) == "Heron 1 is facing Otter 1. Otter 1 is facing Heron 1."
}
