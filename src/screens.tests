// Helpers that read the parts of a screen from its text, from the top down.
import ./airport { Cell }
import ./map_view

// The clock at the end of the title bar, which has "► " before it while it's running.
pub fn clock_on(screen: Str) -> Text {
  clock = screen.lines()[0].split_text("  ").last() else panic("there's no title bar in {screen}")
  clock.trim()
}

// The cells of the map that have a dot. The map is below the title bar, with two columns to a cell.
pub fn dots_on(screen: Str) -> List<Cell> {
  var dots = List<Cell>()
  for y, row in screen.lines()[1..=map_view.rows] {
    for column, mark in row.char_list() {
      if mark == '•' { dots.push(Cell { x: column / 2, y }) }
    }
  }

  dots
}

// What the strip by the map says that this flight is doing.
pub fn status_on(screen: Str, call_sign: Str) -> Text {
  rows = screen.lines()[..=map_view.rows]
  at = rows.find_where(row => row.contains(" {call_sign.pad_end(10)} for "))
    else panic("{call_sign} has no strip in {screen}")
  rows[at + 1].char_list()[map_view.columns..].map(letter => "{letter}").join("").trim()
}

// The words on the desk between these two, however they're wrapped.
pub fn desk_between(screen: Str, before: Str, after: Str) -> Text {
  rows = screen.lines()[..strip_row(screen)]
  words = rows.flat_map(row => row.words().list()).join(" ")
  (_, some(rest)) = words.cut_text(before) else panic("there's no {before} in {screen}")
  (between, _) = rest.cut_text(after)
  between.trim()
}

pub fn ordered_on(screen: Str) -> Text { desk_between(screen, "• Ordered", "Read back") }

pub fn read_back_on(screen: Str) -> Text { desk_between(screen, "Read back", "━ Went") }

pub fn draft_on(screen: Str) -> Text { desk_between(screen, "“", "”") }

fn verdict_under(title: Str, screen: Str) -> Text {
  desk_between(screen, "{title} ", "Radio").replace("─", "").trim()
}

pub fn findings_on(screen: Str) -> Text { verdict_under("Everyone got there", screen) }

pub fn stranded_on(screen: Str) -> Text { verdict_under("That didn't do it", screen) }

// The position of the radio strip among the screen's rows. The transcript is right below it.
pub fn strip_row(screen: Str) -> Size {
  screen.lines().find_where(row => row.starts_with(" Radio ")) else panic("there's no strip")
}

pub fn strip_on(screen: Str) -> Text { screen.lines()[strip_row(screen)] }

// The rows of the transcript that have anything on them. The screen's last row lists the keys.
pub fn transcript_on(screen: Str) -> List<Text> {
  rows = screen.lines()
  rows[strip_row(screen) + 1..rows.size - 1].filter(row => not row.is_blank()).map(row => "{row}")
}

// The strip and the row of keys aren't part of it.
pub fn transcript_height(screen: Str) -> Int { screen.lines().size - strip_row(screen) - 2 }

// The transcript's YOU lines, without the cursor.
pub fn my_calls_on(screen: Str) -> List<Text> {
  rows = transcript_on(screen).filter(row => row.contains(" YOU "))
  rows.map(row => row.trim_prefix("►").words().list().join(" "))
}

pub fn key_bar_on(screen: Str) -> Text { screen.lines()[23].trim() }

// The time and the words of the third hint's call.
pub fn answer_on(screen: Str) -> (Text, Text) {
  (before, some(after)) = screen.cut_text(", say “") else panic("there's no answer in {screen}")
  (words, some(_)) = after.cut_text("”.") else panic("the answer is cut off in {screen}")
  (before.last_bytes(4), words)
}

// The words of the menu's selected row, after its "►".
pub fn selected_row(menu: Str) -> Text {
  [row] = menu.lines().filter(line => line.trim().starts_with("►")) else {
    panic("there isn't just one row selected in {menu}")
  }

  row.words().list()[1..].join(" ")
}

pub fn numbered_row_of(words: Str) -> Text { "{words} type a number, 1 to 999" }
