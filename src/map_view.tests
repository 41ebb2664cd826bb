import ./correction { Correction }
import ./morning { Flight, Script }
import ./phrases { CallSign }
import ./player { Player, backspace }
import ./radio
import ./scenarios
import ./screens { dots_on, draft_on }

fn picture_of(morning: Morning, now: Size, followed: Size = 0, sent_along: [Cell] = []) -> Text {
  var frame = Frame.new((columns, rows))
  draw(edit frame, morning, now, followed, sent_along)
  frame.text()
}

fn picture(scenario: Size, now: Size, followed: Size, sent_along: [Cell] = []) -> Text {
  picture_of(Morning.new(scenarios.all[scenario].script), now, followed, sent_along)
}

// The numbers of the flights that are drawn on the runway, from west to east.
fn on_runway(morning: Morning, now: Size) -> List<Int> {
  row = picture_of(morning, now).lines()[runway_row]
  row.char_list().filter_map(mark => mark.to_digit(10)).map(digit => Int(digit))
}

fn otter(number: Size) -> CallSign { CallSign { airline: :otter, number } }

// How many of a taxiway's three cells between Alpha and Bravo have a dot.
fn dots_along(taxiway: Taxiway, screen: Str) -> Size {
  dots_on(screen).count(dot => taxiway.has(dot) and dot != taxiway.from and dot != taxiway.to)
}

test "the map shows where a flight was sent, where it went, and who it met" {
  sent_along = airport.route(Place.gate_3.start(), :runway, [:charlie]) else panic("no route")
  expect picture(0, 72, 1, sent_along).lines() == [
    "       □ Gate 1    □ Gate 2  □ Gate 3    □ Cargo",
    "       │           │         ┃           │",
    " •─•─•─•─•─•─•─┏━━━━━━━━━━━━━┛───┬───────┴─────╮",
    " • Charlie     ▼2    Alpha       │             │",
    " •       Delta ▲1          Echo  │     Foxtrot │",
    " •             │     Bravo       │             │",
    " •─•─•─────────┴─────────┬───────┴───────┬─────╯",
    "     •                   │               │",
    " ════•═══════════════════╧═══════════════╧═══════",
    " Runway 9            Mid exit        East exit",
  ]
}

test "the map follows the flight that I'm calling, and dots the route that I've drafted so far" {
  var player = Player.in_scenario("First Light")
  _ = player.press(each("1", "2"))
  screen = player.draft_at("0:36", "1t2c")
  expect screen.contains("►1 Heron 421")
  expect dots_along(:charlie, screen) == 3 and dots_along(:delta, screen) == 0

  undone = player.press(backspace)
  expect draft_on(undone) == "Heron 421, taxi to Gate 2"
  expect dots_along(:charlie, undone) == 0 and dots_along(:delta, undone) == 3
}

test "an aircraft rolls along the runway as it lands or takes off, and is out of sight otherwise" {
  expect picture(5, 26, 0).contains("═3►═") and picture(5, 74, 0).contains("═2►═")
  expect not picture(5, 0, 0).contains("3►") and not picture(5, 90, 0).contains("2►")
}

// Sent to the runway in Say Again, Tower, Badger 7 takes off at 1:04. Puffin 60 lands at 1:14.
test "a landing aircraft isn't drawn on top of one that's taking off" {
  script = scenarios.all[4].script
  call = Correction {
    start: 38,
    to: script.flights[0].call_sign,
    instructions: [:taxi_to(:runway)],
  }

  replayed = correction.replay(Morning.new(script), call)
  expect picture_of(replayed, each(64..=74)).lines()[runway_row].contains("1►")
}

// Flight 1 takes off at second 56, and two more land at around that time, one at each exit.
test "whenever flights land, none on the runway covers a takeoff or passes through another" {
  (first, delay) = (each(48..=74), each(0, 3, 30))
  (one_exit, other_exit) =
    each((Place.mid_exit, Place.east_exit), (Place.east_exit, Place.mid_exit))
  morning = Morning.new(Script {
    flights: [
      Flight { call_sign: otter(1), from: :gate_1, to: :runway },
      Flight { call_sign: otter(2), from: one_exit, to: :cargo, appears_at: first },
      Flight { call_sign: otter(3), from: other_exit, to: :cargo, appears_at: first + delay },
    ],
    calls: [radio.order(0, otter(1), [:taxi_to(:runway)])],
  })

  var before = List<Int>()
  for now in 0..=morning.last_second() {
    shown = on_runway(morning, now)
    expect before.filter(flight => shown.has(flight)) == shown.filter(flight => before.has(flight))
    if 56 <= now <= 66 { expect shown.has(1) }
    before = shown
  }
}
