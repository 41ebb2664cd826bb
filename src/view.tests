// These tests play the game by its keys, with no terminal.

const up = "\x1b[A"
const down = "\x1b[B"
const right = "\x1b[C"
const left = "\x1b[D"
const home = "\x1b[H"
const end = "\x1b[F"

type Player { app: App, session: ui.Session }

fn Player.new() -> Player { Player { app: App.new(), session: ui.Session.new((80, 24)) } }

// Returns the text on the screen after these keys.
fn Player.press(edit self, keys: Str) -> Text {
  @session.send_keys(keys)
  edit app = @app
  @session.render((edit provider) => with ui.View = edit provider { show(edit app) }).text()
}

fn Player.watch(edit self, beats: Size) -> Text {
  for _ in 0..beats {
    @session.advance(125ms)
    _ = @press("")
  }

  @press("")
}

test "a scenario opens at the standoff" {
  var player = Player.new()
  screen = player.press("")
  expect screen.contains("► 1:12 pilot  Heron 421, we're nose to nose with Otter 8!")
  expect screen.contains("▼2") and screen.contains("▲1")
}

test "the arrows step by a line or a second, and stop at the ends" {
  var player = Player.new()
  expect player.press(up).contains("► 0:36        · · · quiet for 36 s")
  expect player.press(up + up).contains("► 0:23 TOWER  Otter 8, taxi")
  expect player.press(down + right + right + left).lines()[0].ends_with("0:31")
  expect player.press(home + left + up).lines()[0].ends_with("0:00")
  expect player.press(end + right + down).lines()[0].ends_with("1:17")
}

test "space plays and pauses, and playing stops at the end" {
  var player = Player.new()
  _ = player.press(end + " ")
  expect player.watch(8).lines()[0].ends_with("► 0:08")
  _ = player.press(" ")
  expect player.watch(8).lines()[0].ends_with("  0:08")
  _ = player.press(" ")
  expect player.watch(100).lines()[0].ends_with("  1:17")
}

test "the desk compares the flight that a line names, or the one that's picked by number" {
  var player = Player.new()
  expect player.press("").contains("Went       from East exit via Bravo, Delta")
  expect player.press(up + up).contains("Read back  taxi to Runway 9 via Alpha, Bravo, Otter 8")
  expect player.press("1").contains("►1 Heron 421  for Gate 2")
  expect player.press("3").contains("►1 Heron 421  for Gate 2")
}
