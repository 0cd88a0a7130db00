import ./calculator { Counts }
import ./knitter { Mistake, knit }
import ./shaping

fn sleeve(cast_on: Int, pairs: Int, rows: Int) -> Sleeve {
  Sleeve(Counts { cast_on, top: cast_on + 2 * pairs, rows })
}

test "a sleeve's words" {
  expect write(sleeve(40, 5, 16)) == """
    Cast on 40 sts and work the cuff, ending with a WS row.
    Rows 1-12: [Inc row, 1 row straight, Inc row, 3 rows straight] 2 times. (48 sts)
    Rows 13-16: Inc row, 3 rows straight. (50 sts)
    You have 50 sts at the underarm, 16 rows above the cuff.

    """
}

test "a sleeve with no increases is worked straight" {
  expect write(sleeve(40, 0, 16)).lines()[1] == "Rows 1-16: 16 rows straight. (40 sts)"
}

fn expect_words_to_make(cast_on: Int, pairs: Int, rows: Int) {
  planned = sleeve(cast_on, pairs, rows)
  knitted = knit(key, write(planned))
  expect (knitted[0], knitted.last(), knitted.size - 1) == (cast_on, cast_on + 2 * pairs, rows)
  expect knitted == shaping.stitch_counts(planned)
}

test "a knitter who follows the words makes every sleeve of up to 200 rows" {
  for rows in 2..=200 by 2 {
    for pairs in 0..=rows / 2 { expect_words_to_make(41, pairs, rows) }
  }
}

type Pairs = Int where 0 <= it <= 5_000
type RightSideRows = Int where 1 <= it <= 5_000

test "and longer ones" (extra_stitches: u16, pairs: Pairs, right_side_rows: RightSideRows) {
  expect_words_to_make(3 + Int(extra_stitches), pairs % (right_side_rows + 1), 2 * right_side_rows)
}

test "and the longest" {
  expect_words_to_make(41, each(0, 1, 3_089, 4_999, 5_000), 10_000)
}

test "the narrowest cuff has room for the key's increase row" { expect_words_to_make(3, 2, 4) }

// These show that the tests above would notice such a slip in the key.
test "a knitter who is given a wrong key goes wrong" {
  (right, wrong) = each(
    ("M1R, ", ""),
    ("M1R, k1. (2", "k1. (1"),
    ("M1R, k1", "M1R"),
    ("K1, M1L", "M1L"),
    ("K1, M1L", "K1, k1, M1L"),
    ("2 sts added", "4 sts added"),
    ("Inc row (RS)", "Inc row (WS)"),
    ("Inc row", "Dec row"),
    ("right-side (RS)", "wrong-side (WS)"),
    ("wrong-side (WS)", "right-side (RS)"),
    ("Work in pattern, with no increases", "K1, M1L, work in pattern"),
    ("3 times in all", "3 more times"),
    ("3 times in all", "2 times in all"),
    ("Work flat", "Work in the round"),
  )
  expect key.contains(right)
  expect knit(key.replace(right, wrong), write(sleeve(40, 5, 16))) fails Mistake { .. }
}
