// What holds across the screens: quitting, stray keys and the terminal's size.
import ./player { Player, down, end, enter, escape, home, left, right, up }
import ./scenarios
import ./screens { draft_on }

test "q does nothing in a draft, even under the help, and quits once the draft is canceled" {
  var player = Player.in_scenario("First Light")
  screen = player.draft_at("0:36", "2tqrc")
  expect not player.session.has_quit()
  expect draft_on(screen) == "Otter 8, taxi to Runway 9 via Charlie"
  expect player.press("?q").contains("How to play")
  expect player.press(enter) == screen and not player.session.has_quit()
  _ = player.press(escape + "q")
  expect player.session.has_quit()
}

test "q quits on every other screen, with or without the help" {
  (keys, shown) = each(
    ("", "Rush Hour"),
    (enter, "Read back"),
    (enter + "h", "Hints"),
    (enter + enter, "Not now"),
    (enter + up + enter + "2trc" + enter, "End skip"),
    (enter + up + enter + "2trc" + enter + end, "Everyone got there"),
  )

  var player = Player.new()
  expect player.press(keys).contains(shown)
  _ = player.press(each("q", "?q"))
  expect player.session.has_quit()
}

test "q quits on a terminal that's too small, even with a draft begun" {
  var player = Player.in_scenario("First Light")
  _ = player.draft_at("0:36", each("2t", "2t?"))
  player.session.resize(each((79, 24), (80, 23), (1, 1)))
  _ = player.press("")
  _ = player.press("q")
  expect player.session.has_quit()
}

test "at each stage of a draft, a key that isn't on offer does nothing, even under the help" {
  var player = Player.in_scenario("First Light")
  _ = player.draft_at("0:36", each("", "2", "2t", "2trc", "2s", "2g", "2g1", "2p"))
  offered = player.game().choices().map(choice => "{choice.key}") + ["?"]
  var keys: List<Text> = [up, down, left, right, home, end, "\t"]
  for code in 32..127 { keys.push("{Char(u8(code))}") }

  screen = player.press(each("", "?"))
  for key in keys.filter(key => not offered.has(key)) {
    expect player.press(key) == screen
    expect not player.session.has_quit()
  }
}

test "a screen of any size can be drawn, and a small one says so" (columns: u8, rows: u8) {
  var player = Player.in_scenario("First Light")
  player.session.resize((Int(columns), Int(rows)))
  _ = player.press("")
  player.session.resize((79, 24))
  expect player.press("").contains("at least 80 by 24")
}

test "no keys break the game, or get two calls into a replay" (
  scenario: u8,
  second: u8,
  keys: [u8; 40],
) {
  set_time_limit(120s)  // The keys may open numbered mornings, which take a while to find.
  var player = Player.new()
  _ = player.press(down.repeat(scenario % (scenarios.all.size + 1)) + enter)
  if edit player.app.game is some(game) { game.go_to(second / 2) }
  _ = player.press(enter)
  for key in keys {
    events = player.session.active_events().filter(event => event is not :key(:char('q'), _))
    player.session.send_event(events[key % events.size])
    _ = player.watch(1)
    game = player.app.game else continue
    added = game.morning().script.calls.size - game.scenario.script.calls.size
    expect added == if game.mode is :replaying(_, _) { 1 } else { 0 }
  }
}
