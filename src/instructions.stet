// Puts a sleeve's shaping into a knitter's words.
import ./sleeve { Sleeve }
import ./steps { Repeat, steps }

// A published pattern has no repeats in brackets, so this is the whole of its key.
pub const row_key = """
  Work flat, from the cuff up. Odd rows are right-side (RS) rows, and even rows are wrong-side (WS).
  Inc row (RS): K1, M1L, work to the last st, M1R, k1. (2 sts added)
  Straight rows: Work in pattern, with no increases.

  """

// A pattern says this once, above all of its sizes.
pub const key = row_key + "[...] 3 times: Work what's in the brackets 3 times in all.\n"

// This begins a size's own part of the pattern, in either layout.
pub fn size_heading(name: Str) -> Text { "\nSize {name}\n" }

// `stitches` is one size's count, or every size's, as in "44 (48, 51)".
pub fn cast_on_line(stitches: Str) -> Text {
  "Cast on {stitches} sts and work the cuff, ending with a WS row.\n"
}

pub fn write(sleeve: Sleeve) -> Text {
  var text = cast_on_line("{sleeve.cast_on}")
  rows = sleeve.rows_before_increases()
  if rows > 0 {
    text.add(line(1, rows, straight_words(rows), sleeve.cast_on))
  }

  for step in steps(sleeve) {
    text.add(line(step.first_row, step.last_row, words_for(step.repeat), step.stitches))
  }

  text + "You have {sleeve.top} sts at the underarm, {sleeve.rows} rows above the cuff.\n"
}

fn line(first_row: Int, last_row: Int, work: Str, stitches: Int) -> Text {
  "Rows {first_row}-{last_row}: {work}. ({stitches} sts)\n"
}

fn words_for(repeat: Repeat) -> Text {
  once = repeat.intervals.map(interval => "Inc row, {straight_words(interval - 1)}").join(", ")
  if repeat.times == 1 { once } else { "[{once}] {repeat.times} times" }
}

fn straight_words(rows: Int) -> Text {
  if rows == 1 { "1 row straight" } else { "{rows} rows straight" }
}
