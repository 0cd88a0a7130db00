import ./samples { sleeve_with }

test "the real Python module agrees on every sleeve of up to 200 rows" {
  for rows in 2..=200 by 2 {
    for pairs in 0..=rows / 2 {
      Comparison { old_counts, new_counts } = compare(sleeve_with(pairs, rows))
      expect old_counts[0] == 40 and new_counts[0] == 40
      expect old_counts[rows] == 40 + 2 * pairs and new_counts[rows] == 40 + 2 * pairs
      if pairs == 0 or rows % (2 * pairs) == 0 { expect old_counts == new_counts }

      for row in 1..=rows {
        added = old_counts[row] - old_counts[row - 1]
        expect added == 0 or (added == 2 and row % 2 == 1)
      }
    }
  }
}

test "old and new match on longer sleeves that divide evenly" (pairs: u8, spare_rows: u8) {
  increases = Int(pairs) + 1
  longest_interval = 5_000 / increases
  rows = 2 * increases * (Int(spare_rows) % longest_interval + 1)
  compared = compare(sleeve_with(increases, rows))
  expect compared.old_counts == compared.new_counts
}

fn compare_with_old(
  take old_counts: List<Int>,
  planned: Sleeve = sleeve_with(pairs: 1, rows: 4),
) -> Comparison {
  OldCalculator.stitch_counts.answer_next(old_counts)
  compare(planned)
}

test "an old shaping that breaks the agreement is reported" {
  expect compare_with_old([]) fails :different_rows
  expect compare_with_old([40, 42, 42, 42]) fails :different_rows
  expect compare_with_old([38, 42, 42, 42, 42]) fails :different_ends
  expect compare_with_old([40, 42, 42, 44, 44]) fails :different_ends
  expect compare_with_old([40, 40, 40, 42, 42]) fails :different_though_even
}

test "with no increases, the old shaping has to be straight on every row" {
  OldCalculator.stitch_counts.answer_next([40, 42, 42, 40, 40])
  expect compare(sleeve_with(pairs: 0, rows: 4)) fails :different_though_even
}

test "when the increases don't divide evenly, only the ends have to agree" {
  OldCalculator.stitch_counts.answer_next([40, 42, 42, 42, 42, 44, 44])
  expect compare(sleeve_with(pairs: 2, rows: 6)).old_counts == [40, 42, 42, 42, 42, 44, 44]
  OldCalculator.stitch_counts.answer_next([40, 42, 42, 42, 42, 42, 42])
  expect compare(sleeve_with(pairs: 2, rows: 6)) fails :different_ends
}

test "with a band, both stay on the cast-on, and then are as for a sleeve that much shorter" {
  asked_band = each(1, 2, 7, 20)
  band = asked_band.round_up(2)
  for rows in 2..=40 by 2 {
    for pairs in 1..=rows / 2 {
      banded = compare(sleeve_with(pairs, band + rows, asked_band))
      shorter = compare(sleeve_with(pairs, rows))
      expect banded.old_counts == List.filled(band, 40) + shorter.old_counts
      expect banded.new_counts == List.filled(band, 40) + shorter.new_counts
      expect_true_table(banded, band + rows)
    }
  }
}

test "a band hides no disagreement" {
  banded = sleeve_with(pairs: 2, rows: 6, asked_band: 2)
  expect compare_with_old([], banded) fails :different_rows
  expect compare_with_old([40, 40, 40, 42, 42, 44, 44], banded) fails :different_rows
  expect compare_with_old([38, 42, 42, 44, 44], banded) fails :different_ends
  expect compare_with_old([40, 42, 42, 42, 42], banded) fails :different_ends
  expect compare_with_old([40, 42, 44, 44, 44], banded) fails :different_though_even
}

test "counts that match are shown with no marks" {
  expect compare(sleeve_with(pairs: 1, rows: 2)).side_by_side() == """
      Row  Side  Old  New
    Start         40   40
        1  RS     42   42
        2  WS     42   42
    Old and new match on every row.

    """
}

test "the table shows both counts for every row, and marks just those that differ" {
  for rows in 2..=40 by 2 {
    for pairs in 0..=rows / 2 { expect_true_table(compare(sleeve_with(pairs, rows)), rows) }
  }
}

fn expect_true_table(compared: Comparison, rows: Int) {
  lines = compared.side_by_side().lines().map(line => line.words().list().join(" "))
  expect lines.size == rows + 3
  expect lines[0] == "Row Side Old New" and lines[1] == "Start 40 40"

  for row in 1..=rows {
    (before, now) = (compared.old_counts[row], compared.new_counts[row])
    side = ["WS", "RS"][row % 2]
    mark = if before == now { "" } else { " *" }
    expect lines[row + 1] == "{row} {side} {before} {now}{mark}"
  }

  expect lines[rows + 2] == match lines.count(line => line.ends_with(" *")) {
    0 => "Old and new match on every row."
    marked => "Old and new differ on {marked} of {rows} rows, marked *."
  }
}
