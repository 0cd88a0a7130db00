import glue
import ./calculator { Counts, OldCalculator }
import ./instructions
import ./knitter { knit }
import ./measurements { Measure, Measurements, Number }
import ./ordinary { size_text }
import ./samples { square, worsted }
import ./size_chart { heading }

const medium = size_chart.read(heading + "M,22,34,40")[0]

fn as_printed(section: Section) -> (Name, Text, Text?) {
  (section.name, size_text(section), section.problem())
}

test "wrong counts from Python withhold the instructions" {
  OldCalculator.size_sleeve.answer_next(Counts { cast_on: 44, top: 88, rows: 112 })
  message = "No instructions: the old calculator's counts (44 to 88 sts over 112 rows) don't fit "
    + "the measurements."
  expect plan(worsted, [medium], with_comparison: true, asked_band: 0).map(as_printed)
    == [(medium.name, "{message}\n", message)]
}

test "a wrong old shaping withholds only the comparison" {
  plain = plan(worsted, [medium], with_comparison: false, asked_band: 0)
  OldCalculator.stitch_counts.answer_next([44, 68])
  message = "No comparison: the old shaping has a different number of rows."
  expect plan(worsted, [medium], with_comparison: true, asked_band: 0).map(as_printed)
    == [(medium.name, "{size_text(plain[0])}\n{message}\n", message)]
}

test "Python's message can't pass for a part of the pattern" {
  error = glue.LibraryError { message: "bad\n\nSize L\nCast on 9 sts\u{1b}[2J" }
  shown = "the old calculator failed: bad\u{fffd}\u{fffd}Size L\u{fffd}Cast on 9 sts\u{fffd}[2J.\n"
  words = size_text(plan(worsted, [medium], with_comparison: false, asked_band: 0)[0])

  OldCalculator.size_sleeve.answer_next(error)
  expect size_text(plan(worsted, [medium], with_comparison: true, asked_band: 0)[0])
    == "No instructions: {shown}"
  OldCalculator.stitch_counts.answer_next(error)
  expect size_text(plan(worsted, [medium], with_comparison: true, asked_band: 0)[0])
    == "{words}\nNo comparison: {shown}"
}

test "no measurements cost another size its section" (mistyped: Measurements, compare: Bool) {
  alone = plan(worsted, [medium], compare, asked_band: 0)[0]
  sizes = [SleeveSize { ..medium, measurements: mistyped }, medium]
  sections = plan(worsted, sizes, compare, asked_band: 0)
  expect sections[1] == alone and alone.problem() is none
}

fn half_centimeters(count: Int) -> Measure { Number.units(count * 5_000) }

// At the square gauge, half a centimeter is one stitch or one row.
test "the printed words and table describe one sleeve" (cuff: u8, pairs: u8, half_rows: u8) {
  cast_on = Int(cuff) + 3
  top = cast_on + 2 * Int(pairs)
  rows = 2 * (Int(half_rows) + 1)
  measurements = Measurements {
    cuff: half_centimeters(cast_on),
    upper_arm: half_centimeters(top),
    length: half_centimeters(rows),
  }

  size = SleeveSize { ..medium, measurements }
  section = plan(square, [size], with_comparison: true, asked_band: 0)[0]
  parts = size_text(section).split_text("\n\n").list()
  words = parts[0]
  if top - cast_on > rows {
    expect words.starts_with("No instructions: too few rows") and words.lines().size == 1
    expect parts.size == 1 and section.problem() is not none
    return
  }

  knitted = knit(instructions.key, words)
  expect (knitted[0], knitted.last(), knitted.size - 1) == (cast_on, top, rows)
  expect section.problem() is none
  table_lines = parts[1].lines()
  for row, stitches in knitted {
    expect table_lines[row + 1].trim_suffix("*").words().last() == "{stitches}"
  }
}
