import ./scenarios { Scenario }

// The replay of the call that these keys spell, at the second of the scenario's solution.
fn replay_of(scenario: Scenario, keys: Str) -> Game {
  var game = Game.new(scenario)
  game.go_to(scenario.solution.start)
  game.begin_call() catch _ { panic("the solution isn't in a gap") }
  for key in keys.chars {
    game.choose(game.choices().first_where(choice => choice.key == key) else panic("no such key"))
  }

  game.send_call()
  expect game.mode is :replaying(_, _)
  game
}

// Tells any one of the crews to hold position, or to continue. Some of those calls win.
fn each_short_call(scenario: Scenario) -> Text {
  "{each(1..=scenario.script.flights.size)}{each("p", "c")}"
}

fn strip_of(game: Game) -> Text {
  var frame = Frame.new((80, 1))
  draw_strip(edit frame, game)
  frame.text().trim()
}

// The frame has room for every line, on a row of its own.
fn transcript_of(game: Game) -> List<Text> {
  var frame = Frame.new((100, 40))
  draw_transcript(edit frame, game)
  frame.text().lines().filter(row => not row.is_blank()).map(row => "{row}")
}

test "a replay shows just the calls that have begun, and the quiets between those" {
  scenario = scenarios.all[each(0..scenarios.all.size)]
  var game = replay_of(scenario, each_short_call(scenario))
  for now in 0..=game.morning().last_second() {
    game.go_to(now)
    begun = game.morning().air.filter(call => call.start <= now)
    var due = List<(Text, Bool)>()
    for index, call in begun {
      quiet_since = begun[..index].map(earlier => earlier.end()).max() else 0
      if call.start - quiet_since >= 6 { due.push((transcript.clock(quiet_since), true)) }
      due.push((transcript.clock(call.start), false))
    }

    shown = transcript_of(game).map(row => {
      ("{row.trim_prefix("►").trim_start().cut(' ').0}", row.contains("quiet for"))
    })

    expect shown == due
    expect strip_of(game).ends_with("┃")
  }
}

// A late word from the truck makes the morning last longer, and puts off any standoff's report.
test "a replay's radio looks the same, whatever is still to come" {
  scenario = scenarios.all[each(0..scenarios.all.size)]
  var longer = copy scenario
  longer.script.calls.push(Transmission {
    start: 300,
    speaker: :vehicle,
    phrases: [:remark("bye")],
  })

  keys = each_short_call(scenario)
  var game = replay_of(scenario, keys), other = replay_of(longer, keys)
  for now in 0..=game.morning().last_second() {
    // The two may differ once the standoff has been reported in one of them.
    if game.morning().air.any(call => call.start == now and not other.morning().air.has(call)) {
      break
    }

    game.go_to(now)
    other.go_to(now)
    expect strip_of(game) == strip_of(other)
    expect transcript_of(game) == transcript_of(other)
  }
}

test "in a replay, the arrows stop at every transmission and nowhere else" {
  scenario = scenarios.all[each(0..scenarios.all.size)]
  var game = replay_of(scenario, each_short_call(scenario))
  starts = game.morning().air.map(call => call.start)
  for now in 0..=game.morning().last_second() {
    game.go_to(now)
    game.go_to_next_line()
    expect game.now == (starts.filter(start => start > now).min() else now)

    game.go_to(now)
    game.go_to_previous_line()
    expect game.now == (starts.filter(start => start < now).max() else now)
  }
}
