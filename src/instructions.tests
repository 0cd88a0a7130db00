import ./calculator { Counts }
import ./knitter { knit }
import ./shaping

fn sleeve(cast_on: Int, pairs: Int, rows: Int) -> Sleeve {
  Sleeve(Counts { cast_on, top: cast_on + 2 * pairs, rows })
}

test "a sleeve's words" {
  expect write(sleeve(40, 5, 16)) == """
    Cast on 40 sts and work the cuff, ending with a WS row.
    Rows 1-12: [Inc row, 1 row straight, Inc row, 3 rows straight] 2 times. (48 sts)
    Rows 13-16: Inc row, 3 rows straight. (50 sts)
    You have 50 sts at the underarm, 16 rows above the cuff.

    """
}

test "a sleeve with no increases is worked straight" {
  expect write(sleeve(40, 0, 16)).lines()[1] == "Rows 1-16: 16 rows straight. (40 sts)"
}

fn expect_words_to_make(cast_on: Int, pairs: Int, rows: Int) {
  planned = sleeve(cast_on, pairs, rows)
  knitted = knit(write(planned))
  expect (knitted[0], knitted.last(), knitted.size - 1) == (cast_on, cast_on + 2 * pairs, rows)
  expect knitted == shaping.stitch_counts(planned)
}

test "a knitter who follows the words makes every sleeve of up to 200 rows" {
  for rows in 2..=200 by 2 {
    for pairs in 0..=rows / 2 { expect_words_to_make(41, pairs, rows) }
  }
}

test "and longer ones" (extra_stitches: u16, pairs: u8, spare_rows: u16) {
  expect_words_to_make(3 + Int(extra_stitches), pairs, 2 * (Int(pairs) + spare_rows + 1))
}
