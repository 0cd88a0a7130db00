// Each size gets its instructions, or the reason why it has none.
import glue
import server/scenarios { CommandResult }
import ../calculator { Counts, OldCalculator }
import ../instructions
import ../main { at_dk, at_one_per_cm, at_square, at_worsted, run_sleeves }
import ../size_chart { heading }

const small = """

  Size S
  Cast on 40 sts and work the cuff, ending with a WS row.
  Rows 1-120: [Inc row, 11 rows straight] 10 times. (60 sts)
  You have 60 sts at the underarm, 120 rows above the cuff.

  """

const medium = """

  Size M
  Cast on 44 sts and work the cuff, ending with a WS row.
  Rows 1-112: [Inc row, 7 rows straight, Inc row, 9 rows straight, Inc row, 9 rows straight] 4 times. (68 sts)
  You have 68 sts at the underarm, 112 rows above the cuff.

  """

test "every size gets its instructions" with scenarios {
  chart = heading + "S,20,30,43\nM,22,34,40\n"
  expect run_sleeves("{at_worsted} chart.csv", chart)
    == CommandResult { stdout: "{instructions.key}{small}{medium}" }
}

test "a size whose counts all tie is rounded up" with scenarios {
  chart = heading + "Ties,22.25,34,37.5\n"
  expect run_sleeves("{at_worsted} chart.csv", chart) == CommandResult {
    stdout: instructions.key + """

      Size Ties
      Cast on 45 sts and work the cuff, ending with a WS row.
      Rows 1-16: [Inc row, 7 rows straight] 2 times. (49 sts)
      Rows 17-52: [Inc row, 9 rows straight, Inc row, 7 rows straight] 2 times. (57 sts)
      Rows 53-106: [Inc row, 7 rows straight, Inc row, 9 rows straight] 3 times. (69 sts)
      You have 69 sts at the underarm, 106 rows above the cuff.

      """,
  }
}

test "no size is too wide" with scenarios {
  chart = heading + "Wide,50000,50010,50\n"
  expect run_sleeves("{at_square} chart.csv", chart) == CommandResult {
    stdout: instructions.key + """

      Size Wide
      Cast on 100000 sts and work the cuff, ending with a WS row.
      Rows 1-100: [Inc row, 9 rows straight] 10 times. (100020 sts)
      You have 100020 sts at the underarm, 100 rows above the cuff.

      """,
  }
}

test "a size with too few rows is withheld, and the others aren't" with scenarios {
  message = "No instructions: too few rows: adding 24 stitches in pairs on right-side rows takes "
    + "24 rows, and this size has 22.\n"
  chart = heading + "S,20,30,43\nShort,22,34,8\nM,22,34,40\n"
  expect run_sleeves("{at_worsted} chart.csv", chart) == CommandResult {
    exit_code: 1,
    stdout: "{instructions.key}{small}\nSize Short\n{message}{medium}",
    stderr: "sleeves: size Short: {message}",
  }
}

test "a size that narrows is withheld" with scenarios {
  message = "No instructions: the upper arm (40 sts) is narrower than the cuff (60 sts).\n"
  chart = heading + "Bell,30,20,43\n"
  expect run_sleeves("{at_worsted} chart.csv", chart) == CommandResult {
    exit_code: 1,
    stdout: "{instructions.key}\nSize Bell\n{message}",
    stderr: "sleeves: size Bell: {message}",
  }
}

test "whether a size narrows goes by its rounded cast-on" with scenarios {
  // Both cuffs get 50 sts. Level narrows by 1.4 sts to 49, and Less by only 0.6, but to 48.9.
  chart = heading + "Level,50.4,49,20\nLess,49.5,48.9,20\n"
  result = run_sleeves("{at_one_per_cm} chart.csv", chart)
  expect result.exit_code == 1
  expect result.stdout == instructions.key + """

    Size Level
    Cast on 50 sts and work the cuff, ending with a WS row.
    Rows 1-20: 20 rows straight. (50 sts)
    You have 50 sts at the underarm, 20 rows above the cuff.

    Size Less
    No instructions: the upper arm (48 sts) is narrower than the cuff (50 sts).

    """
}

test "a chart in inches can have a size that narrows, one that's straight and one with no rows"
    with scenarios {
  narrows = "No instructions: the upper arm (48 sts) is narrower than the cuff (50 sts).\n"
  no_rows = "No instructions: the sleeve is too short to have any rows.\n"
  chart = heading + "S,11,10.875,17\nM,11.125,11,17\nStub,11,11,0.1\n"
  result = run_sleeves("--stitches 18 --rows 24 --over 4 chart.csv", chart)
  expect result.exit_code == 1
  expect result.stderr == "sleeves: size S: {narrows}sleeves: size Stub: {no_rows}"
  expect result.stdout == instructions.key + """

    Size S
    {narrows}
    Size M
    Cast on 50 sts and work the cuff, ending with a WS row.
    Rows 1-102: 102 rows straight. (50 sts)
    You have 50 sts at the underarm, 102 rows above the cuff.

    Size Stub
    {no_rows}
    """
}

test "every size that's withheld is named on standard error" with scenarios {
  chart = heading + "Flat,20,20,0.1\nS,20,30,43\nThin,1,30,43\n"
  result = run_sleeves("{at_worsted} chart.csv", chart)
  expect result.exit_code == 1 and result.stdout.contains(small)
  expect result.stderr.lines() == [
    "sleeves: size Flat: No instructions: the sleeve is too short to have any rows.",
    "sleeves: size Thin: No instructions: the cuff is too narrow: it needs at least 3 stitches, and has 2.",
  ]
}

test "if the old sizing fails, only that size is withheld" with scenarios {
  message = "No instructions: the old calculator failed: out of yarn.\n"
  chart = heading + "S,20,30,43\nBad,21,32,43\nM,22,34,40\n"
  OldCalculator.size_sleeve.answer_next(Counts { cast_on: 40, top: 60, rows: 120 })
  OldCalculator.size_sleeve.answer_next(glue.LibraryError { message: "out of yarn" })
  expect run_sleeves("{at_worsted} chart.csv", chart) == CommandResult {
    exit_code: 1,
    stdout: "{instructions.key}{small}\nSize Bad\n{message}{medium}",
    stderr: "sleeves: size Bad: {message}",
  }
}

test "if the old shaping fails, only that size's table is withheld" with scenarios {
  message = "No comparison: the old calculator failed: out of yarn.\n"
  chart = heading + "S,20,30,43\nM,22,34,40\n"
  usual = run_sleeves("{at_worsted} --compare chart.csv", chart).stdout
  (_, some(medium_table)) = usual.cut_text(medium) else panic("size M is missing")
  expect medium_table.contains("Old and new differ")

  OldCalculator.stitch_counts.answer_next(glue.LibraryError { message: "out of yarn" })
  expect run_sleeves("{at_worsted} --compare chart.csv", chart) == CommandResult {
    exit_code: 1,
    stdout: "{instructions.key}{small}\n{message}{medium}{medium_table}",
    stderr: "sleeves: size S: {message}",
  }
}

fn too_long(rows: Int) -> Text {
  "No instructions: the sleeve is too long: it may have at most 10000 rows, and has {rows}.\n"
}

test "a size that rounds to 10,000 rows gets its instructions" with scenarios {
  chart = heading + "Longest,20,30,5000.4\n"
  expect run_sleeves("{at_square} chart.csv", chart) == CommandResult {
    stdout: instructions.key + """

      Size Longest
      Cast on 40 sts and work the cuff, ending with a WS row.
      Rows 1-10000: [Inc row, 999 rows straight] 10 times. (60 sts)
      You have 60 sts at the underarm, 10000 rows above the cuff.

      """,
  }
}

test "a size of over 10,000 rows is withheld, and has no table" with scenarios {
  compare = each("", "--compare ")
  message = too_long(10_002)
  chart = heading + "Tapered,20,30,5000.5\nStraight,20,20,5000.5\n"
  expect run_sleeves("{at_square} {compare}chart.csv", chart) == CommandResult {
    exit_code: 1,
    stdout: "{instructions.key}\nSize Tapered\n{message}\nSize Straight\n{message}",
    stderr: "sleeves: size Tapered: {message}sleeves: size Straight: {message}",
  }
}

test "a long size with something else wrong is told that" with scenarios {
  (size, reason) = each(
    (
      "20,7000,6000",
      "too few rows: adding 13960 stitches in pairs on right-side rows takes 13960 rows, and this size has 12000",
    ),
    ("1,30,6000", "the cuff is too narrow: it needs at least 3 stitches, and has 2"),
    ("30,20,6000", "the upper arm (40 sts) is narrower than the cuff (60 sts)"),
  )
  chart = heading + "M,{size}\n"
  expect run_sleeves("{at_square} chart.csv", chart) == CommandResult {
    exit_code: 1,
    stdout: "{instructions.key}\nSize M\nNo instructions: {reason}.\n",
    stderr: "sleeves: size M: No instructions: {reason}.\n",
  }
}

test "a barcode in one size costs no other size its instructions" with scenarios {
  compare = each("", "--compare ")
  upper_arm = each("34", "5012345678900")
  message = too_long(15_037_037_036_700)
  command = "{at_dk} {compare}chart.csv"
  usual = run_sleeves(command, heading + "S,20,30,43\nDoll,2,3,1.3\n")
  expect usual.exit_code == 0 and usual.stdout.count("\nCast on") == 2

  mistyped = heading + "S,20,30,43\nM,22,{upper_arm},5012345678900\nDoll,2,3,1.3\n"
  expect run_sleeves(command, mistyped) == CommandResult {
    exit_code: 1,
    stdout: usual.stdout.replace("\nSize Doll", "\nSize M\n{message}\nSize Doll"),
    stderr: "sleeves: size M: {message}",
  }
}
