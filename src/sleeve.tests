// Unlike sleeve_with in samples.tests, this takes any counts, such as a top that isn't in pairs.
fn from_counts(cast_on: Int, top: Int, rows: Int, asked_band: AskedBand = 0) -> Sleeve {
  Sleeve(Counts { cast_on, top, rows }, asked_band)
}

test "every right-side row can increase, but no more" {
  expect from_counts(40, 60, 20).pairs() == 10
  expect from_counts(40, 62, 20) fails :too_few_rows(11, 20, 0)
  expect from_counts(40, 42, 0) fails :too_few_rows(1, 0, 0)
}

test "a narrow cuff is reported before too few rows" {
  expect from_counts(2, 62, 20) fails :cuff_too_narrow(2)
}

test "a sleeve may have 10,000 rows, but no more" {
  expect from_counts(40, 10_040, 10_000).pairs() == 5_000
  expect from_counts(40, 40, 10_002) fails :too_long(10_002)
  expect from_counts(40, 10_042, 10_002) fails :too_long(10_002)
}

test "a sleeve is called too long only if nothing else is wrong with it" {
  expect from_counts(2, 10, 10_002) fails :cuff_too_narrow(2)
  expect from_counts(40, 38, 10_002) fails :narrows(40, 38)
  expect from_counts(40, 43, 10_002) fails :unpaired(3)
  expect from_counts(40, 44, 10_001) fails :odd_rows(10_001)
  expect from_counts(40, 10_044, 10_002) fails :too_few_rows(5_002, 10_002, 0)
}

test "a sleeve needs no increases" { expect from_counts(3, 3, 2).pairs() == 0 }

test "counts that can't be knitted are refused, each with its reason" {
  expect from_counts(2, 10, 20) fails :cuff_too_narrow(2)
  expect from_counts(40, 38, 20) fails :narrows(40, 38)
  expect from_counts(40, 43, 20) fails :unpaired(3)
  expect from_counts(40, 44, 21) fails :odd_rows(21)
  expect from_counts(40, 40, 0) fails :no_rows
}

expect "{Unknittable.too_few_rows(11, 20, 0)}"
  == "too few rows: adding 22 stitches in pairs on right-side rows takes 22 rows, and this size has 20"

test "every right-side row above the band can increase, but no more" {
  expect from_counts(40, 50, 20, asked_band: 10).band == 10
  expect from_counts(40, 52, 20, asked_band: 10) fails :too_few_rows(6, 20, 10)
}

test "an odd number of straight rows takes the wrong-side row after them too" {
  expect from_counts(40, 50, 20, asked_band: 1).band == 2
  expect from_counts(40, 50, 20, asked_band: 9).band == 10
  expect from_counts(40, 50, 20, asked_band: 11) fails :too_few_rows(5, 20, 11)
}

test "a sleeve with no increases has no band" {
  asked_band = each(1, 6, 7, 10_000)
  expect from_counts(40, 40, 6, asked_band) == from_counts(40, 40, 6)
  expect from_counts(40, 40, 0, asked_band) fails :no_rows
}

test "the rows before the increases are the band, or the whole of a sleeve that has none" {
  expect from_counts(40, 50, 20).rows_before_increases() == 0
  expect from_counts(40, 50, 20, asked_band: 9).rows_before_increases() == 10
  expect from_counts(40, 40, 20, asked_band: 9).rows_before_increases() == 20
}

test "with a band, the reasons keep their order, and its rows count toward the limit" {
  expect from_counts(2, 62, 20, asked_band: 30) fails :cuff_too_narrow(2)
  expect from_counts(40, 38, 20, asked_band: 30) fails :narrows(40, 38)
  expect from_counts(40, 42, 0, asked_band: 30) fails :too_few_rows(1, 0, 30)
  expect from_counts(40, 44, 10_002, asked_band: 10_000) fails :too_few_rows(2, 10_002, 10_000)
  expect from_counts(40, 42, 10_002, asked_band: 10_000) fails :too_long(10_002)
}

test "too few rows are counted after the straight rows, and never below 0" {
  (asked_band, left) = each((10, 10), (9, 11), (19, 1), (20, 0), (21, 0), (10_000, 0))
  expect "{Unknittable.too_few_rows(6, 20, asked_band)}"
    == "too few rows: adding 12 stitches in pairs on right-side rows takes 12 rows, and this size "
      + "has {left} after its straight rows"
}
