import ./knitter { Mistake, knit }
import ./samples { Pairs, RightSideRows, sleeve_with }
import ./shaping
import ./sleeve { AskedBand }

test "a sleeve's words give its cast-on, each repeat and its final count" {
  expect write(sleeve_with(pairs: 5, rows: 16)) == """
    Cast on 40 sts and work the cuff, ending with a WS row.
    Rows 1-12: [Inc row, 1 row straight, Inc row, 3 rows straight] 2 times. (48 sts)
    Rows 13-16: Inc row, 3 rows straight. (50 sts)
    You have 50 sts at the underarm, 16 rows above the cuff.

    """
}

test "a sleeve with no increases is worked straight" {
  expect write(sleeve_with(pairs: 0, rows: 16)).lines()[1]
    == "Rows 1-16: 16 rows straight. (40 sts)"
}

fn expect_words_to_make(cast_on: Int, pairs: Int, rows: Int) {
  planned = sleeve_with(pairs, rows, cast_on: cast_on)
  knitted = knit(key, write(planned))
  expect (knitted[0], knitted.last(), knitted.size - 1) == (cast_on, cast_on + 2 * pairs, rows)
  expect knitted == shaping.stitch_counts(planned)
}

test "a knitter who follows the words makes every sleeve of up to 200 rows" {
  for rows in 2..=200 by 2 {
    for pairs in 0..=rows / 2 { expect_words_to_make(41, pairs, rows) }
  }
}

test "a knitter who follows the words makes generated sleeves of any length" (
  extra_stitches: u16,
  pairs: Pairs,
  right_side_rows: RightSideRows,
) {
  expect_words_to_make(3 + Int(extra_stitches), pairs % (right_side_rows + 1), 2 * right_side_rows)
}

test "a knitter who follows the words makes sleeves of 10,000 rows" {
  expect_words_to_make(41, each(0, 1, 3_089, 4_999, 5_000), 10_000)
}

test "a band has a line of its own" {
  expect write(sleeve_with(pairs: 5, rows: 20, asked_band: each(3, 4))) == """
    Cast on 40 sts and work the cuff, ending with a WS row.
    Rows 1-4: 4 rows straight. (40 sts)
    Rows 5-16: [Inc row, 1 row straight, Inc row, 3 rows straight] 2 times. (48 sts)
    Rows 17-20: Inc row, 3 rows straight. (50 sts)
    You have 50 sts at the underarm, 20 rows above the cuff.

    """
}

// What each "Rows" line says after its row numbers.
fn work_in(words: Str) -> List<Text> {
  words.lines().filter(text => text.starts_with("Rows ")).map(text => "{text.cut(':').1 else ""}")
}

fn expect_band_then_shorter_sleeve(pairs: Int, rows: Int, asked_band: AskedBand) {
  planned = sleeve_with(pairs, rows, asked_band, cast_on: 41)
  words = write(planned)
  knitted = knit(key, words)
  expect (knitted[0], knitted.last(), knitted.size - 1) == (41, 41 + 2 * pairs, rows)
  expect knitted[..asked_band + 1].all(stitches => stitches == 41)
  expect knitted == shaping.stitch_counts(planned)

  band = asked_band.round_up(2)
  shorter = write(sleeve_with(pairs, rows - band, cast_on: 41))
  expect knitted[band..] == knit(key, shorter)
  expect work_in(words)[1..] == work_in(shorter)
}

test "above any band, a sleeve of up to 60 rows is worded and knitted as one that much shorter" {
  for rows in 4..=60 by 2 {
    for asked_band in 1..=rows - 2 {
      for pairs in 1..=(rows - asked_band) / 2 {
        expect_band_then_shorter_sleeve(pairs, rows, asked_band)
      }
    }
  }
}

test "above a band, a sleeve of 10,000 rows is worded and knitted as one that much shorter" {
  (pairs, asked_band) = each((4_999, 1), (3_089, 20), (7, 4_321), (1, 9_997), (1, 9_998))
  expect_band_then_shorter_sleeve(pairs, 10_000, asked_band)
}

test "the narrowest cuff has room for the key's increase row" { expect_words_to_make(3, 2, 4) }

// These show that the tests above would notice such a slip in the key.
test "a knitter who is given a wrong key goes wrong" {
  (right, wrong) = each(
    ("M1R, ", ""),
    ("M1R, k1. (2", "k1. (1"),
    ("M1R, k1", "M1R"),
    ("K1, M1L", "M1L"),
    ("K1, M1L", "K1, k1, M1L"),
    ("2 sts added", "4 sts added"),
    ("Inc row (RS)", "Inc row (WS)"),
    ("Inc row", "Dec row"),
    ("right-side (RS)", "wrong-side (WS)"),
    ("wrong-side (WS)", "right-side (RS)"),
    ("Work in pattern, with no increases", "K1, M1L, work in pattern"),
    ("3 times in all", "3 more times"),
    ("3 times in all", "2 times in all"),
    ("Work flat", "Work in the round"),
  )
  expect key.contains(right)
  words = write(sleeve_with(pairs: 5, rows: 16))
  expect knit(key.replace(right, wrong), words) fails Mistake { .. }
}
