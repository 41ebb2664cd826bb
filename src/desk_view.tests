import ./player { Player, backspace, end, enter, home, right, up }
import ./samples { each_of_six }
import ./screens { desk_between, draft_on, ordered_on, read_back_on, strip_row, transcript_height }

// Whether `shown` is the start and the end of `whole`, with a mark for the words in between.
fn is_shortened(shown: Str, whole: Str) -> Bool {
  (start, some(ending)) = shown.cut_text(" … ") else return false
  whole.starts_with("{start} ") and whole[start.size..].ends_with(" {ending}")
}

// Steps through the whole morning, following one flight.
fn Player.check_desk(edit self, flight: Size) {
  opening = @press("{home}{flight + 1}")
  morning = @game().morning()
  for now in 0..morning.last_second() {
    screen = @press(if now == 0 { "" } else { right })
    due = comparison.compare(morning, flight, now)
    for (shown, pieces) in [
      (ordered_on(screen), due.ordered),
      (read_back_on(screen), due.read_back),
    ] {
      expect shown == if pieces.is_empty() { "nothing" } else { transcript.text_of(pieces) }
    }

    went = desk_between(screen, "━ Went", "Radio")
    expect went == due.went or is_shortened(went, due.went)
    expect strip_row(screen) == strip_row(opening) and transcript_height(screen) >= 5
  }

  expect strip_row(@press(end)) == strip_row(opening)
}

fn Player.drafted_words(self) -> Text {
  :drafting(current, _) = @game().mode else panic("there's no draft")
  current.words()
}

fn Player.offered(self, pick: u8) -> draft.Choice {
  choices = @game().choices()
  choices[pick % choices.size]
}

test "the desk compares the flight that a line names, or the one that's picked by number" {
  var player = Player.in_scenario("First Light")
  expect player.press("").contains("Went       from East exit via Bravo, Delta")
  expect player.press(up + up).contains("Read back  taxi to Runway 9 via Alpha, Bravo, Otter 8")
  expect player.press("1").contains("►1 Heron 421  for Gate 2")
  expect player.press("3").contains("►1 Heron 421  for Gate 2")
}

test "the desk shows a long readback's call sign, and the transcript stays where it is" {
  var player = Player.in_scenario("Two Herons")
  _ = player.send("0:46", "2p")
  early = player.step_to("0:10")
  _ = player.step_to("1:20")
  screen = player.press("2")
  expect read_back_on(screen)
    == "taxi to Gate 2 via Bravo, Delta, give way to Otter 8 at Delta, Heron 412"
  expect strip_row(screen) == strip_row(early)
}

test "all through the six mornings, mended or not, the desk shows whole orders and readbacks" {
  scenario = each_of_six()
  var player = Player.in_scenario(scenario.title)
  if each(false, true) { player.send_solution() }
  player.check_desk(each(0..scenario.script.flights.size))
}

test "a long call is shown whole, as a draft and once it's sent" {
  var player = Player.in_scenario("First Light")
  route = "taxi to Cargo via Bravo, Delta, Alpha, Echo, Bravo, Foxtrot, Alpha"
  drafted = player.draft_at("0:36", "1tcbdaebfa")
  expect draft_on(drafted) == "Heron 421, {route}" and drafted.contains("It fits: 22 s")
  _ = player.press(enter)
  sent = player.step_to("0:47")
  expect ordered_on(sent) == route and read_back_on(sent) == "{route}, Heron 421"
}

test "the wordiest call that fits is shown whole" {
  var player = Player.in_scenario("First Light")
  screen = player.draft_at("0:36", "1tr" + "cf".repeat(7))
  expect draft_on(screen) == player.drafted_words()
  expect player.press("c").contains("Too long")
  expect player.press(backspace + enter).contains("YOU")
  player.check_desk(0)
}

// First Light has the longest gap. Unless `may_be_unable`, the crew can follow the route.
test "the desk shows all of any call that fits, and of its readback" (
  is_heron: Bool,
  to_cargo: Bool,
  picks: [u8; 24],
  may_be_unable: Bool,
  extra_columns: u8,
) {
  var player = Player.in_scenario("First Light")
  player.session.resize((80 + extra_columns % 20, 24))
  flight = if is_heron { 0 } else { 1 }
  _ = player.draft_at("0:36", "{flight + 1}t{if to_cargo { "c" } else { "r" }}")
  for pick in picks {
    screen = player.press("{player.offered(pick).key}")
    expect draft_on(screen) == player.drafted_words()
    if screen.contains("Too long") or (screen.contains("can't get there") and not may_be_unable) {
      _ = player.press(backspace)
    }
  }

  expect player.press(enter).contains("YOU")
  player.check_desk(flight)
}

test "a draft that's too long for the desk loses its middle" {
  var player = Player.in_scenario("First Light")
  screen = player.draft_at("0:36", "2tr" + "ab".repeat(30) + "f")
  shown = draft_on(screen)
  expect shown.starts_with("Otter 8, taxi to Runway 9") and shown.contains(" … ")
  expect shown.ends_with("Alpha, Bravo, Foxtrot")
  expect screen.contains("Too long: 130 s with the readback, and this gap has 36 s left.")
  expect player.press(enter) == screen
}

test "on any screen, a draft shows what I last typed, and loses words only for lack of room" (
  picks: [u8; 80],
  extra_columns: u8,
  extra_rows: u8,
) {
  var player = Player.in_scenario("First Light")
  columns = 80 + extra_columns % 40
  player.session.resize((columns, 24 + extra_rows % 4))
  _ = player.draft_at("0:36", "2tr")
  for pick in picks {
    choice = player.offered(pick)
    screen = player.press("{choice.key}")
    (shown, whole) = (draft_on(screen), player.drafted_words())
    expect shown.ends_with(choice.label) and transcript_height(screen) >= 5
    expect ["It fits", "Too long", "can't get there"].any(status => screen.contains(status))
    if shown != whole {
      expect is_shortened(shown, whole)
      expect transcript_height(screen) == 5 and shown.size > 2 * columns
    }
  }
}
