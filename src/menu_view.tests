// The menu: its check marks first, and then its numbered row.
import ./player { Player, backspace, down, end, enter, escape, home, up }
import ./screens { clock_on, numbered_row_of, selected_row, transcript_on }

test "Esc cancels a draft before it leaves, and leaving isn't solving" {
  var player = Player.in_scenario("First Light")
  _ = player.draft_at("0:36", "")
  expect player.press(escape).contains("quiet for 36 s")
  expect player.press(enter + "2p" + enter + end + enter).contains("That didn't do it")
  expect not player.press(escape).contains("✓") and player.app.game is none
}

test "a win counts even if I leave before its verdict shows" {
  var player = Player.in_scenario("First Light")
  expect not player.send("0:36", "2trc").contains("Everyone got there")
  menu = player.press(escape)
  expect menu.contains("✓ First Light") and selected_row(menu) == "Stepped On 3 aircraft"
}

test "a morning that was won keeps its check mark, though a later try fails" {
  var player = Player.in_scenario("First Light")
  _ = player.send("0:36", "2trc")
  expect player.press(end).contains("Everyone got there")

  // She takes the call back, or leaves and opens the morning again.
  _ = player.press(each("r", escape + up + enter + up))
  expect player.press(enter + "2p" + enter + end).contains("That didn't do it")
  menu = player.press(escape)
  expect menu.contains("✓ First Light") and menu.count("✓") == 1
}

test "the whole game can be won from the keyboard" {
  var player = Player.new()
  for (time, keys) in [
    ("0:36", "2trc"),
    ("0:35", "2g1d"),
    ("0:46", "2p"),
    ("0:41", "1t2c"),
    ("1:38", "1tcf"),
    ("1:17", "4g3d"),
  ] {
    _ = player.press(enter)
    _ = player.send(time, keys)
    screen = player.press(end)
    expect screen.contains("Everyone got there") and not screen.contains("…")
    _ = player.press(enter)
  }

  menu = player.press("")
  expect menu.contains("Every morning is mended.") and selected_row(menu).starts_with("Morning 1 ")
}

test "numbered mornings don't count toward the closing line" {
  var player = Player.new()
  _ = player.press(down)
  for _ in 0..6 {
    _ = player.press(enter)
    player.win()
    _ = player.press(enter)
  }

  menu = player.press("1")
  expect menu.count("✓") == 6 and not menu.contains("Every morning is mended")
  _ = player.press(up.repeat(6) + enter)
  player.win()
  expect player.press(enter).contains("Every morning is mended")
}

test "a win moves the number on, and only that number has a check mark" {
  var player = Player.in_morning(417)
  player.win()
  menu = player.press(enter)
  expect selected_row(menu) == numbered_row_of("Morning 418 4 aircraft") and not menu.contains("✓")
  expect selected_row(player.press(enter + escape)) == numbered_row_of("Morning 418 4 aircraft")
  expect selected_row(player.press("417")) == numbered_row_of("✓ Morning 417 4 aircraft")
  expect selected_row(player.press(enter + escape)) == numbered_row_of("✓ Morning 417 4 aircraft")

  _ = player.press("999" + enter)
  player.win()
  expect selected_row(player.press(escape)) == numbered_row_of("✓ Morning 999 5 aircraft")
}

test "digits and Backspace change the numbered row, and only while it's selected" {
  var player = Player.new()
  expect selected_row(player.press("")) == "First Light 2 aircraft"
  for (keys, row) in [
    (down.repeat(6), "Morning 1 3 aircraft"),
    ("0", "Morning 1 3 aircraft"),
    ("4175", "Morning 417 4 aircraft"),
    (backspace, "Morning 41 3 aircraft"),
    (backspace + backspace + enter, "Morning"),
    (backspace + "0", "Morning"),
    ("600", "Morning 600 5 aircraft"),
    (up + down + "9", "Morning 9 3 aircraft"),
    (down + "8", "Morning 98 3 aircraft"),
    (up + "12" + backspace + down, "Morning 98 3 aircraft"),
    (backspace + "7", "Morning 97 3 aircraft"),
    (up + down + backspace + "0", "Morning 90 3 aircraft"),
  ] {
    expect selected_row(player.press(keys)) == numbered_row_of(row)
  }

  before = player.press(up)
  expect player.press("45" + backspace) == before
}

test "the numbered row takes a typed number, and not a pasted one" {
  var player = Player.new()
  menu = player.press(down.repeat(6))
  expect player.press("\x1b[200~417\x1b[201~") == menu
  expect selected_row(player.press("417")) == numbered_row_of("Morning 417 4 aircraft")
}

test "a numbered morning opens at its standoff, with as many flights as the menu says" {
  (number, count) = each((1, 3), (299, 3), (300, 4), (599, 4), (600, 5), (999, 5))
  var player = Player.new()
  menu = player.press("{down.repeat(6)}{number}")
  expect selected_row(menu) == numbered_row_of("Morning {number} {count} aircraft")

  screen = player.press(enter)
  expect screen.starts_with(" Marrow Fen Airport: Morning {number} ")
  expect clock_on(screen) <= "3:00"
  expect screen.lines()[1..11].count(row => row.contains(" for ") and not row.contains("waiting"))
    == count
  expect screen.count("facing") == 2
  last = transcript_on(screen).last() else panic("there's no transcript")
  expect last.starts_with("►") and last.contains("we're nose to nose with")
}

test "a morning is the same whether I start in it, or come to it after others" {
  var started = Player.new(App.in_morning(417))
  var came = Player.in_scenario("First Light")
  came.win()
  _ = came.press(enter + down.repeat(5) + "5" + enter + escape + "417" + enter)

  expect started.press("").contains("Marrow Fen Airport: Morning 417")
  expect started.press("") == came.press("")
  expect started.read_all_hints() == came.read_all_hints()
  expect started.press(enter + home) == came.press(enter + home)
  for _ in 0..25 { expect started.press(down) == came.press(down) }
  expect selected_row(started.press(escape)) == numbered_row_of("Morning 417 4 aircraft")
}
