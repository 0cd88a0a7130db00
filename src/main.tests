// These tests run the real main, and the real Python module, on a simulated machine.
import glue
import server/scenarios { CommandResult, run_command }
import ./calculator { Counts, OldCalculator }
import ./instructions
import ./knitter { knit }
import ./size_chart { heading }

// Gauges, as options. At the last two, a centimeter is two stitches or rows, or one.
const at_dk = "--stitches 22 --rows 30 --over 10"
const at_worsted = "--stitches 20 --rows 28 --over 10"
const at_square = "--stitches 20 --rows 20 --over 10"
const at_one_per_cm = "--stitches 10 --rows 10 --over 10"

// Runs the program on a new machine, whose only file is the chart.
fn run_sleeves(arguments: Str, chart: Str, saved_as: Str = "chart.csv") -> CommandResult {
  var result = CommandResult {}
  scenarios.run(main, autostart: false, files: [(saved_as, chart)], () => {
    result = run_command(arguments)
  })

  result
}

// A run that gives no pattern, and just this message.
fn refused(message: Str) -> CommandResult {
  CommandResult { exit_code: 2, stderr: "sleeves: {message}\n" }
}

const small = """

  Size S
  Cast on 40 sts and work the cuff, ending with a WS row.
  Rows 1-120: [Inc row, 11 rows straight] 10 times. (60 sts)
  You have 60 sts at the underarm, 120 rows above the cuff.

  """

const medium = """

  Size M
  Cast on 44 sts and work the cuff, ending with a WS row.
  Rows 1-112: [Inc row, 7 rows straight, Inc row, 9 rows straight, Inc row, 9 rows straight] 4 times. (68 sts)
  You have 68 sts at the underarm, 112 rows above the cuff.

  """

test "every size gets its instructions" with scenarios {
  chart = heading + "S,20,30,43\nM,22,34,40\n"
  expect run_sleeves("{at_worsted} chart.csv", chart)
    == CommandResult { stdout: "{instructions.key}{small}{medium}" }
}

test "a size with too few rows is withheld, and the others aren't" with scenarios {
  message = "No instructions: too few rows: adding 24 stitches in pairs on right-side rows takes "
    + "24 rows, and this size has 22.\n"
  chart = heading + "S,20,30,43\nShort,22,34,8\nM,22,34,40\n"
  expect run_sleeves("{at_worsted} chart.csv", chart) == CommandResult {
    exit_code: 1,
    stdout: "{instructions.key}{small}\nSize Short\n{message}{medium}",
    stderr: "sleeves: size Short: {message}",
  }
}

test "a size that narrows is withheld" with scenarios {
  message = "No instructions: the upper arm (40 sts) is narrower than the cuff (60 sts).\n"
  chart = heading + "Bell,30,20,43\n"
  expect run_sleeves("{at_worsted} chart.csv", chart) == CommandResult {
    exit_code: 1,
    stdout: "{instructions.key}\nSize Bell\n{message}",
    stderr: "sleeves: size Bell: {message}",
  }
}

test "whether a size narrows goes by its rounded cast-on" with scenarios {
  // Both cuffs get 50 sts. Level narrows by 1.4 sts to 49, and Less by only 0.6, but to 48.9.
  chart = heading + "Level,50.4,49,20\nLess,49.5,48.9,20\n"
  result = run_sleeves("{at_one_per_cm} chart.csv", chart)
  expect result.exit_code == 1
  expect result.stdout == instructions.key + """

    Size Level
    Cast on 50 sts and work the cuff, ending with a WS row.
    Rows 1-20: 20 rows straight. (50 sts)
    You have 50 sts at the underarm, 20 rows above the cuff.

    Size Less
    No instructions: the upper arm (48 sts) is narrower than the cuff (50 sts).

    """
}

fn too_long(rows: Int) -> Text {
  "No instructions: the sleeve is too long: it may have at most 10000 rows, and has {rows}.\n"
}

test "a size that rounds to 10,000 rows gets its instructions" with scenarios {
  chart = heading + "Longest,20,30,5000.4\n"
  expect run_sleeves("{at_square} chart.csv", chart) == CommandResult {
    stdout: instructions.key + """

      Size Longest
      Cast on 40 sts and work the cuff, ending with a WS row.
      Rows 1-10000: [Inc row, 999 rows straight] 10 times. (60 sts)
      You have 60 sts at the underarm, 10000 rows above the cuff.

      """,
  }
}

test "a longer size is withheld, and has no table" with scenarios {
  compare = each("", "--compare ")
  message = too_long(10_002)
  chart = heading + "Tapered,20,30,5000.5\nStraight,20,20,5000.5\n"
  expect run_sleeves("{at_square} {compare}chart.csv", chart) == CommandResult {
    exit_code: 1,
    stdout: "{instructions.key}\nSize Tapered\n{message}\nSize Straight\n{message}",
    stderr: "sleeves: size Tapered: {message}sleeves: size Straight: {message}",
  }
}

test "a barcode in one size costs no other size its instructions" with scenarios {
  compare = each("", "--compare ")
  upper_arm = each("34", "5012345678900")
  message = too_long(15_037_037_036_700)
  command = "{at_dk} {compare}chart.csv"
  usual = run_sleeves(command, heading + "S,20,30,43\nDoll,2,3,1.3\n")
  expect usual.exit_code == 0 and usual.stdout.count("\nCast on") == 2

  mistyped = heading + "S,20,30,43\nM,22,{upper_arm},5012345678900\nDoll,2,3,1.3\n"
  expect run_sleeves(command, mistyped) == CommandResult {
    exit_code: 1,
    stdout: usual.stdout.replace("\nSize Doll", "\nSize M\n{message}\nSize Doll"),
    stderr: "sleeves: size M: {message}",
  }
}

test "a long size with something else wrong is told that" with scenarios {
  (size, reason) = each(
    (
      "20,7000,6000",
      "too few rows: adding 13960 stitches in pairs on right-side rows takes 13960 rows, and this size has 12000",
    ),
    ("1,30,6000", "the cuff is too narrow: it needs at least 3 stitches, and has 2"),
    ("30,20,6000", "the upper arm (40 sts) is narrower than the cuff (60 sts)"),
  )
  chart = heading + "M,{size}\n"
  expect run_sleeves("{at_square} chart.csv", chart) == CommandResult {
    exit_code: 1,
    stdout: "{instructions.key}\nSize M\nNo instructions: {reason}.\n",
    stderr: "sleeves: size M: No instructions: {reason}.\n",
  }
}

test "no size is too wide" with scenarios {
  chart = heading + "Wide,50000,50010,50\n"
  expect run_sleeves("{at_square} chart.csv", chart) == CommandResult {
    stdout: instructions.key + """

      Size Wide
      Cast on 100000 sts and work the cuff, ending with a WS row.
      Rows 1-100: [Inc row, 9 rows straight] 10 times. (100020 sts)
      You have 100020 sts at the underarm, 100 rows above the cuff.

      """,
  }
}

test "if the old sizing fails, only that size is withheld" with scenarios {
  message = "No instructions: the old calculator failed: out of yarn.\n"
  chart = heading + "S,20,30,43\nBad,21,32,43\nM,22,34,40\n"
  OldCalculator.size_sleeve.answer_next(Counts { cast_on: 40, top: 60, rows: 120 })
  OldCalculator.size_sleeve.answer_next(glue.LibraryError { message: "out of yarn" })
  expect run_sleeves("{at_worsted} chart.csv", chart) == CommandResult {
    exit_code: 1,
    stdout: "{instructions.key}{small}\nSize Bad\n{message}{medium}",
    stderr: "sleeves: size Bad: {message}",
  }
}

test "if the old shaping fails, only that size's table is withheld" with scenarios {
  message = "No comparison: the old calculator failed: out of yarn.\n"
  chart = heading + "S,20,30,43\nM,22,34,40\n"
  usual = run_sleeves("{at_worsted} --compare chart.csv", chart).stdout
  (_, some(medium_table)) = usual.cut_text(medium) else panic("size M is missing")
  expect medium_table.contains("Old and new differ")

  OldCalculator.stitch_counts.answer_next(glue.LibraryError { message: "out of yarn" })
  expect run_sleeves("{at_worsted} --compare chart.csv", chart) == CommandResult {
    exit_code: 1,
    stdout: "{instructions.key}{small}\n{message}{medium}{medium_table}",
    stderr: "sleeves: size S: {message}",
  }
}

test "every size that's withheld is named on standard error" with scenarios {
  chart = heading + "Flat,20,20,0.1\nS,20,30,43\nThin,1,30,43\n"
  result = run_sleeves("{at_worsted} chart.csv", chart)
  expect result.exit_code == 1 and result.stdout.contains(small)
  expect result.stderr.lines() == [
    "sleeves: size Flat: No instructions: the sleeve is too short to have any rows.",
    "sleeves: size Thin: No instructions: the cuff is too narrow: it needs at least 3 stitches, and has 2.",
  ]
}

test "a mistake in the input gives no instructions at all" with scenarios {
  chart = heading + "S,20,30,43\nM,0,34,40\n"
  expect run_sleeves("{at_worsted} chart.csv", chart) == refused("cuff: must be above 0, on line 3")
  expect run_sleeves("{at_worsted} x", chart) == refused("\"x\": no such file or folder")
}

test "ditto marks can't join two sizes' rows" with scenarios {
  chart = each(
    "size,yarn,cuff,upper_arm,length\nS,merino,20,30,43\nM,\",22,34,43\nL,\",23,38,44\n",
    "size,cuff,upper_arm,length,yarn\nS,20,30,43,merino\nM,22,34,43,\"\nL,23,38,44,\"\n",
  )
  expect run_sleeves("{at_dk} chart.csv", chart) == refused(
    "a cell has both a line break and a comma, as when a stray quote joins two rows, on line 3"
  )
}

test "a note may have a line break or a comma" with scenarios {
  chart = "size,cuff,upper_arm,length,notes\nS,20,30,43,\"merino\nheld double\"\n"
    + "M\u{3001}L,22,34,43,\"merino, held double\"\n"
  expect run_sleeves("{at_dk} chart.csv", chart) == CommandResult {
    stdout: instructions.key + """

      Size S
      Cast on 44 sts and work the cuff, ending with a WS row.
      Rows 1-10: Inc row, 9 rows straight. (46 sts)
      Rows 11-130: [Inc row, 11 rows straight] 10 times. (66 sts)
      You have 66 sts at the underarm, 130 rows above the cuff.

      Size M\u{3001}L
      Cast on 48 sts and work the cuff, ending with a WS row.
      Rows 1-130: [Inc row, 9 rows straight] 13 times. (74 sts)
      You have 74 sts at the underarm, 130 rows above the cuff.

      """,
  }
}

test "a chart saved with semicolons is told to use commas" with scenarios {
  chart = "size;cuff;upper_arm;length\nS;20;30;43,5\n"
  expect run_sleeves("{at_dk} chart.csv", chart) == refused(
    "size: there's no column with this name, on line 1 (cells must be separated by commas)"
  )
}

test "a barcode pasted twice is too large, or below 0" with scenarios {
  (sizes, message) = each(
    ("S,20,30,43\nM,22,34,50123456789005012345678900\n", "length: is too large, on line 3"),
    ("S,20,-50123456789005012345678900,43\n", "upper_arm: must be above 0, on line 2"),
  )
  chart = heading + sizes
  expect run_sleeves("{at_dk} chart.csv", chart) == refused(message)
}

test "a name can't clear the screen" with scenarios {
  chart = heading + "S\u{1b}[2J,20,30,43\n"
  expect run_sleeves("{at_dk} chart.csv", chart)
    == refused("size: has a character that can't be printed (U+001B), on line 2")
}

test "a blank braille cell is no name" with scenarios {
  chart = heading + "S,20,30,43\n\u{2800},22,34,43\n"
  expect run_sleeves("{at_dk} chart.csv", chart) == refused("size: is blank, on line 3")
}

test "a direction mark in a name is pointed out" with scenarios {
  chart = heading + "S\u{200e},20,30,43\n"
  expect run_sleeves("{at_dk} chart.csv", chart)
    == refused("size: has a character that can't be printed (U+200E), on line 2")
}

test "every part of the gauge has to be given, and above 0" with scenarios {
  chart = heading + "S,20,30,43\n"
  for gauge in ["--stitches 20 --rows 28", "--stitches 20 --rows 28 --over 0"] {
    result = run_sleeves("{gauge} chart.csv", chart)
    expect result.exit_code == 2 and result.stdout == "" and result.stderr.contains("--over")
  }
}

test "--compare shows both counts for each size that has instructions" with scenarios {
  chart = heading + "Doll,5,9,4.3\nShort,22,34,8\n"
  result = run_sleeves("{at_worsted} --compare chart.csv", chart)
  expect result.exit_code == 1
  expect result.stdout == instructions.key + """

    Size Doll
    Cast on 10 sts and work the cuff, ending with a WS row.
    Rows 1-12: [Inc row, 1 row straight, Inc row, 3 rows straight] 2 times. (18 sts)
    You have 18 sts at the underarm, 12 rows above the cuff.

      Row  Side  Old  New
    Start         10   10
        1  RS     12   12
        2  WS     12   12
        3  RS     14   14
        4  WS     14   14
        5  RS     16   14  *
        6  WS     16   14  *
        7  RS     16   16
        8  WS     16   16
        9  RS     18   18
       10  WS     18   18
       11  RS     18   18
       12  WS     18   18
    Old and new differ on 2 of 12 rows, marked *.

    Size Short
    No instructions: too few rows: adding 24 stitches in pairs on right-side rows takes 24 rows, and this size has 22.

    """
}

test "--publish prints one text for all sizes" with scenarios {
  chart = heading + "S,20,30,43\nM,22,34,43\nL,23,38,44\n"
  result = run_sleeves("{at_dk} --publish cm chart.csv", chart)
  expect result.exit_code == 0 and result.stderr == ""
  expect result.stdout == """
    Sizes: S (M, L)
    Gauge: 22 sts and 30 rows to 10 cm
    Cuff: 20 (22, 23) cm / 7.75 (8.5, 9.25) in
    Upper arm: 30 (33.5, 37.5) cm / 11.75 (13.25, 14.75) in
    Length above the cuff: 43.5 (43.5, 44) cm / 17 (17, 17.25) in

    Work flat, from the cuff up. Odd rows are right-side (RS) rows, and even rows are wrong-side (WS).
    Inc row (RS): K1, M1L, work to the last st, M1R, k1. (2 sts added)
    Straight rows: Work in pattern, with no increases.

    Cast on 44 (48, 51) sts and work the cuff, ending with a WS row.
    Work 130 (130, 132) rows: the Inc row where listed for your size, and all others straight.
    Size S: rows 1, 11, 23, 35, 47, 59, 71, 83, 95, 107 [64 sts]; 119 [66 sts].
    Size M: row 1, then every 10 rows, the last on row 121 [74 sts].
    Size L: rows 1, 9, 17, 25, 33, 41, 49, 57, 67, 75 [71 sts]; 83, 91, 99, 107, 115, 123 [83 sts].
    You have 66 (74, 83) sts at the underarm.

    """
}

test "a chart in inches is published with inches first" with scenarios {
  chart = heading + "XS,7.5,11.5,16.5\nXL,9,15.5,17.5\n5X,11,21.5,18.5\n"
  result = run_sleeves("--stitches 28 --rows 36 --over 4 --publish in chart.csv", chart)
  expect result.exit_code == 0 and result.stderr == ""
  expect result.stdout == """
    Sizes: XS (XL, 5X)
    Gauge: 28 sts and 36 rows to 4 in
    Cuff: 7.5 (9, 11) in / 19 (23, 28) cm
    Upper arm: 11.5 (15.5, 21.5) in / 29.5 (39.5, 55) cm
    Length above the cuff: 16.5 (17.5, 18.5) in / 42 (44.5, 47) cm

    {instructions.row_key}
    Cast on 53 (63, 77) sts and work the cuff, ending with a WS row.
    Work 148 (158, 166) rows: the Inc row where listed for your size, and all others straight.
    Size XS: rows 1, 11, 21, 31, 43, 53, 63, 75, 85, 95 [73 sts]; 105, 117, 127, 137 [81 sts].
    Size XL: rows 1, 7, 13, 21, 27, 35, 41, 49, 55, 61 [83 sts]; 69, 75, 83, 89, 97, 103, 109, 117, 123, 131 [103 sts]; 137, 145, 151 [109 sts].
    Size 5X: rows 1, 5, 9, 13, 17, 23, 27, 31, 35, 41 [97 sts]; 45, 49, 53, 59, 63, 67, 71, 77, 81, 85 [117 sts]; 89, 95, 99, 103, 107, 113, 117, 121, 125, 131 [137 sts]; 135, 139, 143, 149, 153, 157, 161 [151 sts].
    You have 81 (109, 151) sts at the underarm.

    """
}

test "each size's increases are published in the form that suits them" with scenarios {
  chart = heading + "A,20,20,21\nB,20,21,21\nC,20,23,21\nD,20,24,21\nE,20,36,21\nF,20,31,21\n"
  result = run_sleeves("--stitches 20.0 --rows 20 --over 10.00 --publish cm chart.csv", chart)
  expect result.exit_code == 0 and result.stderr == ""
  expect result.stdout == """
    Sizes: A (B, C, D, E, F)
    Gauge: 20 sts and 20 rows to 10 cm
    Cuff: 20 cm / 7.75 in
    Upper arm: 20 (21, 23, 24, 36, 31) cm / 7.75 (8.25, 9, 9.5, 14.25, 12.25) in
    Length above the cuff: 21 cm / 8.25 in

    {instructions.row_key}
    Cast on 40 sts and work the cuff, ending with a WS row.
    Work 42 rows: the Inc row where listed for your size, and all others straight.
    Size A: no increases.
    Size B: row 1 [42 sts].
    Size C: rows 1, 15, 29 [46 sts].
    Size D: row 1, then every 10 rows, the last on row 31 [48 sts].
    Size E: rows 1, 3, 5, 7, 11, 13, 15, 19, 21, 23 [60 sts]; 27, 29, 31, 35, 37, 39 [72 sts].
    Size F: rows 1, 3, 7, 11, 15, 19, 23, 27, 31, 35 [60 sts]; 39 [62 sts].
    You have 40 (42, 46, 48, 72, 62) sts at the underarm.

    """
}

test "a single size is published with no brackets" with scenarios {
  chart = heading + "One,7.125,12.125,12.5\n"
  result = run_sleeves("--stitches 32 --rows 22.50 --over 4 --publish in chart.csv", chart)
  expect result.exit_code == 0 and result.stderr == ""
  expect result.stdout == """
    Sizes: One
    Gauge: 32 sts and 22.5 rows to 4 in
    Cuff: 7.25 in / 18 cm
    Upper arm: 12.25 in / 31 cm
    Length above the cuff: 12.5 in / 31.5 cm

    {instructions.row_key}
    Cast on 57 sts and work the cuff, ending with a WS row.
    Work 70 rows: the Inc row where listed for your size, and all others straight.
    Size One: rows 1, 3, 7, 11, 15, 17, 21, 25, 29, 31 [77 sts]; 35, 39, 43, 45, 49, 53, 57, 59, 63, 67 [97 sts].
    You have 97 sts at the underarm.

    """
}

test "a published pattern is followed by the tables of the sizes that aren't withheld"
    with scenarios {
  chart = heading + "Stub,2,9,3\nDoll,2,5,4\nElf,2,3,2\n"
  result = run_sleeves("{at_square} --publish cm --compare chart.csv", chart)
  expect result.exit_code == 1
  expect result.stderr.lines() == [
    "sleeves: size Stub: No instructions: too few rows: adding 14 stitches in pairs on right-side rows takes 14 rows, and this size has 6.",
  ]

  expect result.stdout == """
    Sizes: Stub (Doll, Elf)
    Gauge: 20 sts and 20 rows to 10 cm
    Cuff: - (2, 2) cm / - (0.75, 0.75) in
    Upper arm: - (5, 3) cm / - (2, 1.25) in
    Length above the cuff: - (4, 2) cm / - (1.5, 0.75) in

    {instructions.row_key}
    Cast on - (4, 4) sts and work the cuff, ending with a WS row.
    Work - (8, 4) rows: the Inc row where listed for your size, and all others straight.
    Size Stub: No instructions: too few rows: adding 14 stitches in pairs on right-side rows takes 14 rows, and this size has 6.
    Size Doll: rows 1, 3, 5 [10 sts].
    Size Elf: row 1 [6 sts].
    You have - (10, 6) sts at the underarm.

    Size Doll
      Row  Side  Old  New
    Start          4    4
        1  RS      6    6
        2  WS      6    6
        3  RS      8    8
        4  WS      8    8
        5  RS     10   10
        6  WS     10   10
        7  RS     10   10
        8  WS     10   10
    Old and new match on every row.

    Size Elf
      Row  Side  Old  New
    Start          4    4
        1  RS      6    6
        2  WS      6    6
        3  RS      6    6
        4  WS      6    6
    Old and new match on every row.

    """
}

test "if every size is withheld, only their reasons are published" with scenarios {
  chart = heading + "Thin,1,30,40\nLong,20,30,6000\n"
  result = run_sleeves("{at_square} --publish cm chart.csv", chart)
  expect result.exit_code == 1
  expect result.stderr.lines() == [
    "sleeves: size Thin: No instructions: the cuff is too narrow: it needs at least 3 stitches, and has 2.",
    "sleeves: size Long: No instructions: the sleeve is too long: it may have at most 10000 rows, and has 12000.",
  ]

  expect result.stdout == """
    Size Thin: No instructions: the cuff is too narrow: it needs at least 3 stitches, and has 2.
    Size Long: No instructions: the sleeve is too long: it may have at most 10000 rows, and has 12000.

    """
}

test "a name with a round bracket stops only a published pattern" with scenarios {
  chart = heading + "S,20,30,43\nM (tall),22,34,47\n"
  expect run_sleeves("{at_dk} chart.csv", chart).exit_code == 0
  expect run_sleeves("{at_dk} --publish cm chart.csv", chart)
    == refused("size: a published name can't have a comma or a round bracket, on line 3")
}

test "a name with an ideographic comma isn't published" with scenarios {
  chart = heading + "S\u{3001}M,20,30,43\nL,23,38,44\n"
  expect run_sleeves("{at_dk} --publish cm chart.csv", chart)
    == refused("size: a published name can't have a comma or a round bracket, on line 2")
}

test "a pattern can be published in no other unit" with scenarios {
  unit = each("mm", "inch", "CM", "")
  chart = heading + "S,200,300,430\n"
  result = run_sleeves("--stitches 22 --rows 30 --over 100 --publish={unit} chart.csv", chart)
  expect result.exit_code == 2 and result.stdout == "" and result.stderr.contains("--publish")
}

test "--straight leaves room for a band in every size" with scenarios {
  chart = heading + "S,20,30,43\nM,22,34,43\nL,23,38,44\n"
  result = run_sleeves("{at_dk} --straight 20 chart.csv", chart)
  expect result.exit_code == 0 and result.stderr == ""
  expect result.stdout == instructions.key + """

    Size S
    Cast on 44 sts and work the cuff, ending with a WS row.
    Rows 1-20: 20 rows straight. (44 sts)
    Rows 21-130: [Inc row, 9 rows straight] 11 times. (66 sts)
    You have 66 sts at the underarm, 130 rows above the cuff.

    Size M
    Cast on 48 sts and work the cuff, ending with a WS row.
    Rows 1-20: 20 rows straight. (48 sts)
    Rows 21-52: [Inc row, 7 rows straight] 4 times. (56 sts)
    Rows 53-62: Inc row, 9 rows straight. (58 sts)
    Rows 63-86: [Inc row, 7 rows straight] 3 times. (64 sts)
    Rows 87-96: Inc row, 9 rows straight. (66 sts)
    Rows 97-120: [Inc row, 7 rows straight] 3 times. (72 sts)
    Rows 121-130: Inc row, 9 rows straight. (74 sts)
    You have 74 sts at the underarm, 130 rows above the cuff.

    Size L
    Cast on 51 sts and work the cuff, ending with a WS row.
    Rows 1-20: 20 rows straight. (51 sts)
    Rows 21-132: [Inc row, 5 rows straight, Inc row, 7 rows straight] 8 times. (83 sts)
    You have 83 sts at the underarm, 132 rows above the cuff.

    """
}

test "a band changes only the sizes' own lines in a published pattern" with scenarios {
  chart = heading + "S,20,30,43\nM,22,34,43\nL,23,38,44\n"
  result = run_sleeves("{at_dk} --straight 20 --publish cm chart.csv", chart)
  expect result.exit_code == 0 and result.stderr == ""
  expect result.stdout == """
    Sizes: S (M, L)
    Gauge: 22 sts and 30 rows to 10 cm
    Cuff: 20 (22, 23) cm / 7.75 (8.5, 9.25) in
    Upper arm: 30 (33.5, 37.5) cm / 11.75 (13.25, 14.75) in
    Length above the cuff: 43.5 (43.5, 44) cm / 17 (17, 17.25) in

    {instructions.row_key}
    Cast on 44 (48, 51) sts and work the cuff, ending with a WS row.
    Work 130 (130, 132) rows: the Inc row where listed for your size, and all others straight.
    Size S: row 21, then every 10 rows, the last on row 121 [66 sts].
    Size M: rows 21, 29, 37, 45, 53, 63, 71, 79, 87, 97 [68 sts]; 105, 113, 121 [74 sts].
    Size L: rows 21, 27, 35, 41, 49, 55, 63, 69, 77, 83 [71 sts]; 91, 97, 105, 111, 119, 125 [83 sts].
    You have 66 (74, 83) sts at the underarm.

    """
}

test "a size with too few rows above its band is withheld" with scenarios {
  chart = heading + "Exact,20,30,20\nTight,20,32,20\nShort,20,22,8\nTube,20,20,6\n"
  result = run_sleeves("{at_one_per_cm} --straight 10 chart.csv", chart)
  expect result.exit_code == 1
  expect result.stderr.lines() == [
    "sleeves: size Tight: No instructions: too few rows: adding 12 stitches in pairs on right-side rows takes 12 rows, and this size has 10 after its straight rows.",
    "sleeves: size Short: No instructions: too few rows: adding 2 stitches in pairs on right-side rows takes 2 rows, and this size has 0 after its straight rows.",
  ]

  expect result.stdout == instructions.key + """

    Size Exact
    Cast on 20 sts and work the cuff, ending with a WS row.
    Rows 1-10: 10 rows straight. (20 sts)
    Rows 11-20: [Inc row, 1 row straight] 5 times. (30 sts)
    You have 30 sts at the underarm, 20 rows above the cuff.

    Size Tight
    No instructions: too few rows: adding 12 stitches in pairs on right-side rows takes 12 rows, and this size has 10 after its straight rows.

    Size Short
    No instructions: too few rows: adding 2 stitches in pairs on right-side rows takes 2 rows, and this size has 0 after its straight rows.

    Size Tube
    Cast on 20 sts and work the cuff, ending with a WS row.
    Rows 1-6: 6 rows straight. (20 sts)
    You have 20 sts at the underarm, 6 rows above the cuff.

    """
}

test "a size with too few rows above its band is published with dashes" with scenarios {
  chart = heading + "One,40,42,30\nTight,40,50,20\nTube,40,40,12\nThree,40,46,30\n"
  result = run_sleeves("{at_one_per_cm} --straight 12 --publish cm chart.csv", chart)
  expect result.exit_code == 1
  expect result.stderr.lines() == [
    "sleeves: size Tight: No instructions: too few rows: adding 10 stitches in pairs on right-side rows takes 10 rows, and this size has 8 after its straight rows.",
  ]

  expect result.stdout == """
    Sizes: One (Tight, Tube, Three)
    Gauge: 10 sts and 10 rows to 10 cm
    Cuff: 40 (-, 40, 40) cm / 15.75 (-, 15.75, 15.75) in
    Upper arm: 42 (-, 40, 46) cm / 16.5 (-, 15.75, 18) in
    Length above the cuff: 30 (-, 12, 30) cm / 11.75 (-, 4.75, 11.75) in

    {instructions.row_key}
    Cast on 40 (-, 40, 40) sts and work the cuff, ending with a WS row.
    Work 30 (-, 12, 30) rows: the Inc row where listed for your size, and all others straight.
    Size One: row 13 [42 sts].
    Size Tight: No instructions: too few rows: adding 10 stitches in pairs on right-side rows takes 10 rows, and this size has 8 after its straight rows.
    Size Tube: no increases.
    Size Three: rows 13, 19, 25 [46 sts].
    You have 42 (-, 40, 46) sts at the underarm.

    """
}

test "--straight 0 leaves every size as it was" with scenarios {
  chart = heading + "Fits,20,26,14\nTight,20,32,10\n"
  result = run_sleeves("{at_one_per_cm} --straight 0 chart.csv", chart)
  expect result.exit_code == 1
  expect result.stderr.lines() == [
    "sleeves: size Tight: No instructions: too few rows: adding 12 stitches in pairs on right-side rows takes 12 rows, and this size has 10.",
  ]

  expect result.stdout == instructions.key + """

    Size Fits
    Cast on 20 sts and work the cuff, ending with a WS row.
    Rows 1-8: [Inc row, 3 rows straight] 2 times. (24 sts)
    Rows 9-14: Inc row, 5 rows straight. (26 sts)
    You have 26 sts at the underarm, 14 rows above the cuff.

    Size Tight
    No instructions: too few rows: adding 12 stitches in pairs on right-side rows takes 12 rows, and this size has 10.

    """
}

test "the longest band withholds only sizes with increases" with scenarios {
  chart = heading + "Tube,20,20,40\nShaped,20,30,40\nNarrow,2,30,40\n"
  result = run_sleeves("{at_one_per_cm} --straight 10000 chart.csv", chart)
  expect result.exit_code == 1
  expect result.stderr.lines() == [
    "sleeves: size Shaped: No instructions: too few rows: adding 10 stitches in pairs on right-side rows takes 10 rows, and this size has 0 after its straight rows.",
    "sleeves: size Narrow: No instructions: the cuff is too narrow: it needs at least 3 stitches, and has 2.",
  ]

  expect result.stdout == instructions.key + """

    Size Tube
    Cast on 20 sts and work the cuff, ending with a WS row.
    Rows 1-40: 40 rows straight. (20 sts)
    You have 20 sts at the underarm, 40 rows above the cuff.

    Size Shaped
    No instructions: too few rows: adding 10 stitches in pairs on right-side rows takes 10 rows, and this size has 0 after its straight rows.

    Size Narrow
    No instructions: the cuff is too narrow: it needs at least 3 stitches, and has 2.

    """
}

test "--straight takes only a whole number from 0 to 10,000" with scenarios {
  rows =
    each("2.5", "10001", "10002", "-1", "-2", "ten", "1e3", "1,000", "99999999999999999999", "")
  joiner = each(" ", "=")
  chart = heading + "S,20,30,43\n"
  result = run_sleeves("{at_dk} chart.csv --straight{joiner}{rows}", chart)
  expect result.exit_code == 2 and result.stdout == "" and result.stderr.contains("--straight")
}

test "an odd band keeps the increases on the right side, in the words and the table"
    with scenarios {
  chart = heading + "Doll,5,9,8\nTight,5,11,8\n"
  result = run_sleeves("{at_one_per_cm} --straight 3 --compare chart.csv", chart)
  expect result.exit_code == 1
  expect result.stdout == instructions.key + """

    Size Doll
    Cast on 5 sts and work the cuff, ending with a WS row.
    Rows 1-4: 4 rows straight. (5 sts)
    Rows 5-8: [Inc row, 1 row straight] 2 times. (9 sts)
    You have 9 sts at the underarm, 8 rows above the cuff.

      Row  Side  Old  New
    Start          5    5
        1  RS      5    5
        2  WS      5    5
        3  RS      5    5
        4  WS      5    5
        5  RS      7    7
        6  WS      7    7
        7  RS      9    9
        8  WS      9    9
    Old and new match on every row.

    Size Tight
    No instructions: too few rows: adding 6 stitches in pairs on right-side rows takes 6 rows, and this size has 5 after its straight rows.

    """
}

test "a chart in inches can have a size that narrows, one that's straight and one with no rows"
    with scenarios {
  narrows = "No instructions: the upper arm (48 sts) is narrower than the cuff (50 sts).\n"
  no_rows = "No instructions: the sleeve is too short to have any rows.\n"
  chart = heading + "S,11,10.875,17\nM,11.125,11,17\nStub,11,11,0.1\n"
  result = run_sleeves("--stitches 18 --rows 24 --over 4 chart.csv", chart)
  expect result.exit_code == 1
  expect result.stderr == "sleeves: size S: {narrows}sleeves: size Stub: {no_rows}"
  expect result.stdout == instructions.key + """

    Size S
    {narrows}
    Size M
    Cast on 50 sts and work the cuff, ending with a WS row.
    Rows 1-102: 102 rows straight. (50 sts)
    You have 50 sts at the underarm, 102 rows above the cuff.

    Size Stub
    {no_rows}
    """
}

test "above an odd band, the table marks where old and new differ" with scenarios {
  message = "No instructions: too few rows: adding 14 stitches in pairs on right-side rows takes "
    + "14 rows, and this size has 13 after its straight rows.\n"
  chart = heading + "Doll,5,13,16\nTight,5,19,16\n"
  result = run_sleeves("{at_one_per_cm} --straight 3 --compare chart.csv", chart)
  expect result.exit_code == 1 and result.stderr == "sleeves: size Tight: {message}"
  expect result.stdout == instructions.key + """

    Size Doll
    Cast on 5 sts and work the cuff, ending with a WS row.
    Rows 1-4: 4 rows straight. (5 sts)
    Rows 5-16: [Inc row, 1 row straight, Inc row, 3 rows straight] 2 times. (13 sts)
    You have 13 sts at the underarm, 16 rows above the cuff.

      Row  Side  Old  New
    Start          5    5
        1  RS      5    5
        2  WS      5    5
        3  RS      5    5
        4  WS      5    5
        5  RS      7    7
        6  WS      7    7
        7  RS      9    9
        8  WS      9    9
        9  RS     11    9  *
       10  WS     11    9  *
       11  RS     11   11
       12  WS     11   11
       13  RS     13   13
       14  WS     13   13
       15  RS     13   13
       16  WS     13   13
    Old and new differ on 2 of 16 rows, marked *.

    Size Tight
    {message}
    """
}

test "a size whose counts all tie is rounded up" with scenarios {
  chart = heading + "Ties,22.25,34,37.5\n"
  expect run_sleeves("{at_worsted} chart.csv", chart) == CommandResult {
    stdout: instructions.key + """

      Size Ties
      Cast on 45 sts and work the cuff, ending with a WS row.
      Rows 1-16: [Inc row, 7 rows straight] 2 times. (49 sts)
      Rows 17-52: [Inc row, 9 rows straight, Inc row, 7 rows straight] 2 times. (57 sts)
      Rows 53-106: [Inc row, 7 rows straight, Inc row, 9 rows straight] 3 times. (69 sts)
      You have 69 sts at the underarm, 106 rows above the cuff.

      """,
  }
}

test "a spreadsheet's untidy chart is read, and 6m and 6M are two sizes" with scenarios {
  chart = ",,,,\r\nLength, Upper Arm,Notes,CUFF,Size\r\n,,all in cm,,\r\n"
    + "43.000000, 34 ,snug,+22, 6m\r\n\r\n43,34,,22,6M\r\n"
  words = """
    Cast on 48 sts and work the cuff, ending with a WS row.
    Rows 1-130: [Inc row, 9 rows straight] 13 times. (74 sts)
    You have 74 sts at the underarm, 130 rows above the cuff.

    """
  expect run_sleeves("{at_dk} chart.csv", chart)
    == CommandResult { stdout: "{instructions.key}\nSize 6m\n{words}\nSize 6M\n{words}" }
}

test "a name with its accents and its space stored differently is a repeat" with scenarios {
  pasted = "Be\u{301}be\u{301}\u{a0}2"
  chart = heading + "B\u{e9}b\u{e9} 2,20,30,43\n{pasted},22,34,43\n"
  expect run_sleeves("{at_dk} chart.csv", chart)
    == refused("size: {pasted} is listed twice, on line 3")
}

test "a short row's line number counts both lines of a note above it" with scenarios {
  chart = "size,cuff,upper_arm,length,notes\nS,20,30,43,\"held\ndouble\"\nM,22,34,43\n"
  expect run_sleeves("{at_dk} chart.csv", chart)
    == refused("a row has a different number of cells than the header, on line 4")
}

test "a badly written measurement is reported before its sign or a repeated name" with scenarios {
  chart = heading + "S,20,30,43\nS,22,34,-43.00001\n"
  expect run_sleeves("{at_dk} chart.csv", chart)
    == refused("length: must be a number with at most 4 decimal places, on line 3")
}

test "a chart with only a note has no sizes" with scenarios {
  chart = "size,cuff,upper_arm,length,notes\n,,,,sizes to come\n"
  expect run_sleeves("{at_dk} chart.csv", chart) == refused("the chart has no sizes")
}

const readme: Str = embed "../README.md"
const pullover: Str = embed "../examples/pullover.csv"

// Returns the README's indented blocks, without that indent.
fn readme_examples() -> List<Text> {
  blocks = readme.split_text("\n\n").filter(block => block.starts_with("    "))
  blocks.map(block => block.lines().map(line => "{line[4..]}\n").join(""))
}

test "the README's example does what it shows" with scenarios {
  examples = readme_examples()
  [chart, command, size_s, table_excerpt, band_command, banded_s] =
    examples[..6] else panic("expected six blocks before publishing")
  [publish_command, measurements, key, work] = examples[6..] else panic("expected four more blocks")
  expect chart == pullover

  arguments = command.trim().strip_prefix("tmp/main ") else panic("expected a command")
  plain = run_sleeves(arguments, pullover, "examples/pullover.csv")
  expect plain.exit_code == 0 and plain.stderr == ""
  expect plain.stdout.starts_with("{instructions.key}\n{size_s}\n")

  // A knitter who has only this printout can make every size.
  parts = plain.stdout.split_text("\n\nSize ").list()
  knitted = parts[1..].map(part => knit(parts[0], part.cut('\n').1 else ""))
  expect knitted.map(counts => (counts[0], counts[counts.size - 1], counts.size - 1))
    == [(44, 66, 130), (48, 74, 130), (51, 83, 132)]

  compared = run_sleeves("--compare {arguments}", pullover, "examples/pullover.csv")
  expect compared.exit_code == 0 and compared.stderr == ""
  (first_size, _) = compared.stdout.cut_text("\nSize M\n")
  (table_start, some(later_row)) = table_excerpt.cut_text("...\n") else panic("expected a gap")
  expect first_size.starts_with("{instructions.key}\n{size_s}\n{table_start}")
  expect first_size.contains("\n{later_row}")

  banded =
    run_sleeves(band_command.trim().trim_prefix("tmp/main "), pullover, "examples/pullover.csv")
  expect banded.exit_code == 0 and banded.stderr == ""
  expect banded.stdout.starts_with("{instructions.key}\n{banded_s}\n")

  expect run_sleeves(
    publish_command.trim().trim_prefix("tmp/main "),
    pullover,
    "examples/pullover.csv",
  ) == CommandResult { stdout: "{measurements}\n{key}\n{work}" }
}
