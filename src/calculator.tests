// These tests call the real Python module.
import ./measurements { Measure, Number }
import ./samples { worsted }

test "measurements become counts, in cm or inches" {
  in_cm = Measurements { cuff: 22, upper_arm: 34, length: 40 }
  expect OldCalculator.size_sleeve(worsted, in_cm) == Counts { cast_on: 44, top: 68, rows: 112 }

  in_inches = Measurements { cuff: 8.625, upper_arm: 13.25, length: 16.5 }
  expect OldCalculator.size_sleeve(Gauge { stitches: 22, rows: 30, over: 4 }, in_inches)
    == Counts { cast_on: 47, top: 73, rows: 124 }
}

test "a tie rounds up, to a stitch, a pair of stitches or a pair of rows" {
  // These come to exactly 44.5 stitches, 68 stitches and 105 rows.
  ties = Measurements { cuff: 22.25, upper_arm: 34, length: 37.5 }
  expect OldCalculator.size_sleeve(worsted, ties) == Counts { cast_on: 45, top: 69, rows: 106 }
}

test "the old shaping is regular when the increases divide evenly" {
  expect OldCalculator.stitch_counts(Counts { cast_on: 10, top: 14, rows: 8 })
    == [10, 12, 12, 12, 12, 14, 14, 14, 14]
  expect OldCalculator.stitch_counts(Counts { cast_on: 10, top: 10, rows: 2 }) == [10, 10, 10]
}

test "the old shaping bunches its leftover increases at the cuff" {
  counts = OldCalculator.stitch_counts(Counts { cast_on: 40, top: 54, rows: 30 })
  rows = List.filled_by(30, index => index + 1)
  increase_rows = rows.filter(row => counts[row] > counts[row - 1])
  expect increase_rows == [1, 3, 5, 7, 13, 19, 25]
}

test "the old shaping refuses counts that can't be knitted" {
  counts = each(Counts { cast_on: 10, top: 16, rows: 4 }, Counts { cast_on: 10, top: 8, rows: 4 })
  expect OldCalculator.stitch_counts(counts) fails glue.LibraryError { .. }
}

type Tenths = Int where 1 <= it <= 1_000

// Says that `count` is nearer to exact / per than count - step or count + step is, or is the higher
// of two that tie.
fn is_nearest(count: Int, step: Int, exact: Int, per: Int) -> Bool {
  -step * per < 2 * (count * per - exact) <= step * per
}

// The program's own check allows any count within one, so it wouldn't notice a change in rounding.
test "the old sizing rounds every count to the nearest" (
  stitches: Tenths,
  rows: Tenths,
  cuff: Tenths,
  upper_arm: Tenths,
  length: Tenths,
) {
  over = each(4, 10)
  counts = OldCalculator.size_sleeve(
    Gauge { stitches: tenths(stitches), rows: tenths(rows), over: tenths(10 * over) },
    Measurements { cuff: tenths(cuff), upper_arm: tenths(upper_arm), length: tenths(length) },
  )

  per = 100 * over
  expect is_nearest(counts.cast_on, 1, cuff * stitches, per)
  expect is_nearest(counts.top, 2, upper_arm * stitches, per)
    and (counts.top - counts.cast_on) % 2 == 0
  expect is_nearest(counts.rows, 2, length * rows, per) and counts.rows % 2 == 0

  // Rounding alone must never make a sleeve narrow, and so cost it its instructions.
  if upper_arm >= cuff { expect counts.top >= counts.cast_on }
}

fn tenths(count: Int) -> Measure { Number.units(count * 1_000) }
