import ./player { Player, down, right, up }
import ./samples { cough, each_of_six }
import ./scenarios { Scenario }
import ./screens { clock_on, strip_on, transcript_on }
import ./spelling { sent_at }

// The replay of the call that these keys spell, at the second of the scenario's solution.
fn replay_of(scenario: Scenario, keys: Str) -> Game {
  sent_at(Game.new(scenario), scenario.solution.start, keys) else panic("the call was refused")
}

// Tells any one of the crews to hold position, or to continue. Some of those calls win.
fn each_short_call(scenario: Scenario) -> Text {
  "{each(1..=scenario.script.flights.size)}{each("p", "c")}"
}

fn drawn_strip(game: Game) -> Text {
  var frame = Frame.new((80, 1))
  draw_strip(edit frame, game)
  frame.text().trim()
}

// The frame has room for every line, on a row of its own.
fn drawn_transcript(game: Game) -> List<Text> {
  var frame = Frame.new((100, 40))
  draw_transcript(edit frame, game)
  frame.text().lines().filter(row => not row.is_blank()).map(row => "{row}")
}

test "a replay shows just the calls that have begun, and the quiets between those" {
  scenario = each_of_six()
  var game = replay_of(scenario, each_short_call(scenario))
  for now in 0..=game.morning().last_second() {
    game.go_to(now)
    begun = game.morning().air.filter(call => call.start <= now)
    var due = List<(Text, Bool)>()
    for index, call in begun {
      quiet_since = begun[..index].map(earlier => earlier.end()).max() else 0
      if call.start - quiet_since >= 6 { due.push((transcript.clock(quiet_since), true)) }
      due.push((transcript.clock(call.start), false))
    }

    shown = drawn_transcript(game).map(row => {
      ("{row.trim_prefix("►").trim_start().cut(' ').0}", row.contains("quiet for"))
    })

    expect shown == due
    expect drawn_strip(game).ends_with("┃")
  }
}

// A late word from the truck makes the morning last longer, and puts off any standoff's report.
test "a replay's radio looks the same, whatever is still to come" {
  scenario = each_of_six()
  var longer = copy scenario
  longer.script.calls.push(cough(300))

  keys = each_short_call(scenario)
  var game = replay_of(scenario, keys), other = replay_of(longer, keys)
  for now in 0..=game.morning().last_second() {
    // The two may differ once the standoff has been reported in one of them.
    if game.morning().air.any(call => call.start == now and not other.morning().air.has(call)) {
      break
    }

    game.go_to(now)
    other.go_to(now)
    expect drawn_strip(game) == drawn_strip(other)
    expect drawn_transcript(game) == drawn_transcript(other)
  }
}

test "a replay lists a quiet only once the call that ends it has begun" {
  var player = Player.in_scenario("First Light")
  _ = player.send("0:36", "2c")
  _ = player.step_to("0:41")
  for second in 42..=71 {
    screen = player.press(right)
    expect clock_on(screen) == transcript.clock(second)
    expect transcript_on(screen).last() == "► 0:39 pilot  continue taxi, Otter 8"
    expect not screen.contains("quiet")
  }

  expect transcript_on(player.press(right)).last_items(2) == [
    "  0:42        · · · quiet for 30 s · · ·",
    "► 1:12 pilot  Heron 421, we're nose to nose with Otter 8!",
  ]
}

test "a replay shows nothing of a call in the second before it begins" {
  var player = Player.in_scenario("First Light")
  _ = player.send("0:36", "2c")
  screen = player.step_to("1:11")
  expect clock_on(screen) == "1:11"
  expect not transcript_on(screen).any(row => row.contains("nose to nose"))
  expect strip_on(screen).ends_with("┃")
}

test "a replay that loses has scrolled as far as one that wins, and neither lists a quiet" {
  screens = ["2c", "2trc"].map(keys => {
    var player = Player.in_scenario("First Light")
    _ = player.send("0:36", keys)
    player.step_to("0:55")
  })

  expect screens.all(screen => clock_on(screen) == "0:55")
  columns = screens.map(screen => strip_on(screen).char_list().find('┃'))
  expect columns[0] is not none and columns[0] == columns[1]
  expect screens.all(screen => not screen.contains("quiet"))
}

test "in a replay, the arrows stop at every transmission and nowhere else" {
  scenario = each_of_six()
  var game = replay_of(scenario, each_short_call(scenario))
  starts = game.morning().air.map(call => call.start)
  for now in 0..=game.morning().last_second() {
    game.go_to(now)
    game.go_to_next_line()
    expect game.now == (starts.filter(start => start > now).min() else now)

    game.go_to(now)
    game.go_to_previous_line()
    expect game.now == (starts.filter(start => start < now).max() else now)
  }
}

test "the arrows skip a replay's quiets, and stop on the recording's" {
  var player = Player.in_scenario("First Light")
  _ = player.send("0:36", "2c")
  expect player.press(down).contains("► 0:39 pilot")
  expect player.press(down).contains("► 1:12 pilot")
  expect clock_on(player.press(up)) == "0:39"

  expect player.press("r" + up + down).contains("► 0:36        · · · quiet for 36 s")
  expect player.press(down + up).contains("► 0:36        · · · quiet for 36 s")
}
