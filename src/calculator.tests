// These tests call the real Python module.

const worsted = Gauge { stitches: 20, rows: 28, over: 10 }

test "measurements become counts, in cm or inches" {
  in_cm = Measurements { cuff: 22, upper_arm: 34, length: 40 }
  expect OldCalculator.size_sleeve(worsted, in_cm) == Counts { cast_on: 44, top: 68, rows: 112 }

  in_inches = Measurements { cuff: 8.625, upper_arm: 13.25, length: 16.5 }
  expect OldCalculator.size_sleeve(Gauge { stitches: 22, rows: 30, over: 4 }, in_inches)
    == Counts { cast_on: 47, top: 73, rows: 124 }
}

test "a tie rounds up, to a stitch, a pair of stitches or a pair of rows" {
  // These come to exactly 44.5 stitches, 68 stitches and 105 rows.
  ties = Measurements { cuff: 22.25, upper_arm: 34, length: 37.5 }
  expect OldCalculator.size_sleeve(worsted, ties) == Counts { cast_on: 45, top: 69, rows: 106 }
}

test "the old shaping is regular when the increases divide evenly" {
  expect OldCalculator.stitch_counts(Counts { cast_on: 10, top: 14, rows: 8 })
    == [10, 12, 12, 12, 12, 14, 14, 14, 14]
  expect OldCalculator.stitch_counts(Counts { cast_on: 10, top: 10, rows: 2 }) == [10, 10, 10]
}

test "the old shaping bunches its leftover increases at the cuff" {
  counts = OldCalculator.stitch_counts(Counts { cast_on: 40, top: 54, rows: 30 })
  rows = List.filled_by(30, index => index + 1)
  increase_rows = rows.filter(row => counts[row] > counts[row - 1])
  expect increase_rows == [1, 3, 5, 7, 13, 19, 25]
}

test "the old shaping refuses counts that can't be knitted" {
  counts = each(Counts { cast_on: 10, top: 16, rows: 4 }, Counts { cast_on: 10, top: 8, rows: 4 })
  expect OldCalculator.stitch_counts(counts) fails glue.LibraryError { .. }
}
