import ./palette

fn fitted(columns: Size, max_rows: Size) -> List<Text> {
  runs = [
    Run { text: "taxi to Cargo via Alpha" },
    Run { text: ", " },
    Run { text: "Otter 8", style: palette.strong },
  ]

  fit(runs, columns, max_rows).map(row => row.map(run => run.text).join(""))
}

test "words are wrapped if they can be, and otherwise go from the middle" {
  expect fitted(32, 1) == ["taxi to Cargo via Alpha, Otter 8"]
  expect fitted(24, 2) == ["taxi to Cargo via Alpha,", "Otter 8"]
  expect fitted(31, 1) == ["taxi to Cargo … Alpha, Otter 8"]
  expect fitted(24, 1) == ["taxi to … Alpha, Otter 8"]
  expect fitted(10, 2) == ["taxi to …", "Otter 8"]
}

test "the words that are left keep their colors" {
  rows = fit([Run { text: "one two three " }, Run { text: "four", style: palette.strong }], 10, 1)
  expect rows[0].last() == Run { text: "four", style: palette.strong }
}
