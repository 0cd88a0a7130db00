fn sleeve(cast_on: Int, top: Int, rows: Int) -> Sleeve { Sleeve(Counts { cast_on, top, rows }) }

test "every right-side row can increase, but no more" {
  expect sleeve(40, 60, 20).pairs() == 10
  expect sleeve(40, 62, 20) fails :too_few_rows(11, 20)
  expect sleeve(40, 42, 0) fails :too_few_rows(1, 0)
}

test "a narrow cuff is reported before too few rows" {
  expect sleeve(2, 62, 20) fails :cuff_too_narrow(2)
}

test "a sleeve may have 10,000 rows, but no more" {
  expect sleeve(40, 10_040, 10_000).pairs() == 5_000
  expect sleeve(40, 40, 10_002) fails :too_long(10_002)
  expect sleeve(40, 10_042, 10_002) fails :too_long(10_002)
}

test "every other reason is reported before too long" {
  expect sleeve(2, 10, 10_002) fails :cuff_too_narrow(2)
  expect sleeve(40, 38, 10_002) fails :narrows(40, 38)
  expect sleeve(40, 43, 10_002) fails :unpaired(3)
  expect sleeve(40, 44, 10_001) fails :odd_rows(10_001)
  expect sleeve(40, 10_044, 10_002) fails :too_few_rows(5_002, 10_002)
}

test "a sleeve needs no increases" { expect sleeve(3, 3, 2).pairs() == 0 }

test "other counts that can't be knitted are refused, each with its reason" {
  expect sleeve(2, 10, 20) fails :cuff_too_narrow(2)
  expect sleeve(40, 38, 20) fails :narrows(40, 38)
  expect sleeve(40, 43, 20) fails :unpaired(3)
  expect sleeve(40, 44, 21) fails :odd_rows(21)
  expect sleeve(40, 40, 0) fails :no_rows
}

expect "{Unknittable.too_few_rows(11, 20)}"
  == "too few rows: adding 22 stitches in pairs on right-side rows takes 22 rows, and this size has 20"
