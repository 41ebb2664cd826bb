// Wraps words into a limited space, without ever losing how they end.
import extra/tui { Run }

// If the runs need more than `max_rows`, as few words as possible go from their middle.
pub fn fit(runs: [Run], columns: Size, max_rows: Size) -> List<List<Run>> {
  var rows = tui.wrap(runs, columns)
  if rows.size > max_rows {
    words = words_of(runs)
    dropped = List.filled_by(words.size, count => count).partition_point(count => {
      tui.wrap(without_middle(words, count), columns).size > max_rows
    })

    rows = tui.wrap(without_middle(words, dropped), columns)
  }

  for edit row in rows { tui.trim_row_end(edit row) }
  rows
}

// A word may have several runs, as a call sign's number and its comma do.
fn words_of(runs: [Run]) -> List<List<Run>> {
  var words: List<List<Run>> = [[]]
  for run in runs {
    for index, part in run.text.split(' ').list() {
      if index > 0 { words.push([]) }
      words[words.size - 1].push(Run { text: part, style: run.style })
    }
  }

  words
}

fn without_middle(words: [List<Run>], count: Size) -> List<Run> {
  first = (words.size - count) / 2
  mark: List<Run> = [Run { text: "…" }]
  (words[..first] + [mark] + words[first + count..]).join([Run { text: " " }])
}
