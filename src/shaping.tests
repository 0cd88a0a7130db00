import ./samples { sleeve_with }

test "the spare rows are shared out along the arm" {
  expect intervals(sleeve_with(pairs: 6, rows: 30)) == [4, 6, 4, 6, 4, 6]
  expect intervals(sleeve_with(pairs: 7, rows: 48)) == [6, 6, 8, 6, 8, 6, 8]
}

test "increases that divide evenly have one interval" {
  expect intervals(sleeve_with(pairs: 4, rows: 24)) == [6, 6, 6, 6]
  expect intervals(sleeve_with(pairs: 3, rows: 6)) == [2, 2, 2]
  expect intervals(sleeve_with(pairs: 1, rows: 10)) == [10]
}

test "increase rows are numbered from 1" {
  expect increase_rows(sleeve_with(pairs: 6, rows: 30)) == [1, 5, 11, 15, 21, 25]
  expect increase_rows(sleeve_with(pairs: 0, rows: 30)).is_empty()
}

test "stitches are counted row by row" {
  expect stitch_counts(sleeve_with(pairs: 2, rows: 6)) == [40, 42, 42, 44, 44, 44, 44]
  expect stitch_counts(sleeve_with(pairs: 0, rows: 2)) == [40, 40, 40]
}

test "every small sleeve stays within a pair of stitches above a perfect taper" {
  for rows in 2..=120 by 2 {
    for pairs in 0..=rows / 2 {
      counts = stitch_counts(sleeve_with(pairs, rows))
      for row in 0..=rows by 2 { expect counts[row] == 40 + 2 * (row * pairs).ceil_div(rows) }
    }
  }
}

test "with a band, rows are still numbered from the cuff" {
  expect increase_rows(sleeve_with(pairs: 6, rows: 40, asked_band: each(9, 10)))
    == [11, 15, 21, 25, 31, 35]
  expect stitch_counts(sleeve_with(pairs: 2, rows: 8, asked_band: 2))
    == [40, 40, 40, 42, 42, 44, 44, 44, 44]
}
