import ./instructions
import ./knitter { Mistake, knit, knit_listed }
import ./samples { Pairs, RightSideRows, sleeve_with }
import ./sleeve { AskedBand }

test "a sleeve with no increase rows, or one, is listed in its own words" {
  expect write(sleeve_with(pairs: 0, rows: 42)) == "no increases"
  expect write(sleeve_with(pairs: 1, rows: 42)) == "row 1 [42 sts]"
}

test "it takes four rows that are equally far apart to be given by their gap" {
  expect write(sleeve_with(pairs: 2, rows: 42)) == "rows 1, 21 [44 sts]"
  expect write(sleeve_with(pairs: 3, rows: 42)) == "rows 1, 15, 29 [46 sts]"
  expect write(sleeve_with(pairs: 4, rows: 40))
    == "row 1, then every 10 rows, the last on row 31 [48 sts]"
  expect write(sleeve_with(pairs: 21, rows: 42))
    == "row 1, then every 2 rows, the last on row 41 [82 sts]"
}

test "only the gaps between increases count, and not the rows after the last" {
  expect write(sleeve_with(pairs: 4, rows: 42))
    == "row 1, then every 10 rows, the last on row 31 [48 sts]"
  expect write(sleeve_with(pairs: 4, rows: 44)) == "rows 1, 11, 23, 33 [48 sts]"
}

test "the stitches are given after every tenth row, and once after the last" {
  expect write(sleeve_with(pairs: 10, rows: 24))
    == "rows 1, 3, 5, 7, 9, 13, 15, 17, 19, 21 [60 sts]"
  expect write(sleeve_with(pairs: 11, rows: 42))
    == "rows 1, 3, 7, 11, 15, 19, 23, 27, 31, 35 [60 sts]; 39 [62 sts]"
}

fn expect_same_sleeve(pairs: Int, rows: Int, asked_band: AskedBand = 0) {
  planned = sleeve_with(pairs, rows, asked_band)
  expect knit_listed(instructions.row_key, 40, rows, write(planned))
    == knit(instructions.key, instructions.write(planned))
}

test "the list and the instructions make the same sleeve, for every one of up to 200 rows" {
  for rows in 2..=200 by 2 {
    for pairs in 0..=rows / 2 { expect_same_sleeve(pairs, rows) }
  }
}

test "the list and the instructions make the same sleeve, for generated ones of any length" (
  pairs: Pairs,
  right_side_rows: RightSideRows,
) {
  expect_same_sleeve(pairs % (right_side_rows + 1), 2 * right_side_rows)
}

test "the list and the instructions make the same sleeve of 10,000 rows" {
  expect_same_sleeve(each(0, 1, 3_089, 4_999, 5_000), 10_000)
}

test "the list and the instructions make the same sleeve, for every band in up to 60 rows" {
  for rows in 2..=60 by 2 {
    for asked_band in 1..=rows {
      for pairs in 0..=(rows - asked_band) / 2 { expect_same_sleeve(pairs, rows, asked_band) }
    }
  }
}

// These show that the tests above would notice such a slip.
test "a knitter who is given a wrong list goes wrong" {
  listing = each(
    "rows 1, 5 [46 sts]",
    "rows 1, 4 [44 sts]",
    "rows 5, 1 [44 sts]",
    "rows 1, 21 [44 sts]",
    "rows 1, 3 [42 sts]; 5 [46 sts]",
    "row 1, then every 4 rows, the last on row 15 [50 sts]",
  )
  expect knit_listed(instructions.row_key, 40, 20, listing) fails Mistake { .. }
}
