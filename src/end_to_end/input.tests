// What the chart and the options may hold, and what stops the run.
import server/scenarios { CommandResult }
import ../instructions
import ../main { at_dk, at_worsted, refused, run_sleeves }
import ../size_chart { heading }

test "a spreadsheet's untidy chart is read, and 6m and 6M are two sizes" with scenarios {
  chart = ",,,,\r\nLength, Upper Arm,Notes,CUFF,Size\r\n,,all in cm,,\r\n"
    + "43.000000, 34 ,snug,+22, 6m\r\n\r\n43,34,,22,6M\r\n"
  words = """
    Cast on 48 sts and work the cuff, ending with a WS row.
    Rows 1-130: [Inc row, 9 rows straight] 13 times. (74 sts)
    You have 74 sts at the underarm, 130 rows above the cuff.

    """
  expect run_sleeves("{at_dk} chart.csv", chart)
    == CommandResult { stdout: "{instructions.key}\nSize 6m\n{words}\nSize 6M\n{words}" }
}

test "a note may have a line break or a comma" with scenarios {
  chart = "size,cuff,upper_arm,length,notes\nS,20,30,43,\"merino\nheld double\"\n"
    + "M\u{3001}L,22,34,43,\"merino, held double\"\n"
  expect run_sleeves("{at_dk} chart.csv", chart) == CommandResult {
    stdout: instructions.key + """

      Size S
      Cast on 44 sts and work the cuff, ending with a WS row.
      Rows 1-10: Inc row, 9 rows straight. (46 sts)
      Rows 11-130: [Inc row, 11 rows straight] 10 times. (66 sts)
      You have 66 sts at the underarm, 130 rows above the cuff.

      Size M\u{3001}L
      Cast on 48 sts and work the cuff, ending with a WS row.
      Rows 1-130: [Inc row, 9 rows straight] 13 times. (74 sts)
      You have 74 sts at the underarm, 130 rows above the cuff.

      """,
  }
}

test "a mistake in the input gives no instructions at all" with scenarios {
  chart = heading + "S,20,30,43\nM,0,34,40\n"
  expect run_sleeves("{at_worsted} chart.csv", chart) == refused("cuff: must be above 0, on line 3")
  expect run_sleeves("{at_worsted} x", chart) == refused("\"x\": no such file or folder")
}

test "a chart with only a note has no sizes" with scenarios {
  chart = "size,cuff,upper_arm,length,notes\n,,,,sizes to come\n"
  expect run_sleeves("{at_dk} chart.csv", chart) == refused("the chart has no sizes")
}

test "a chart saved with semicolons is told to use commas" with scenarios {
  chart = "size;cuff;upper_arm;length\nS;20;30;43,5\n"
  expect run_sleeves("{at_dk} chart.csv", chart) == refused(
    "size: there's no column with this name, on line 1 (cells must be separated by commas)"
  )
}

test "ditto marks can't join two sizes' rows" with scenarios {
  chart = each(
    "size,yarn,cuff,upper_arm,length\nS,merino,20,30,43\nM,\",22,34,43\nL,\",23,38,44\n",
    "size,cuff,upper_arm,length,yarn\nS,20,30,43,merino\nM,22,34,43,\"\nL,23,38,44,\"\n",
  )
  expect run_sleeves("{at_dk} chart.csv", chart) == refused(
    "a cell has both a line break and a comma, as when a stray quote joins two rows, on line 3"
  )
}

test "a short row's line number counts both lines of a note above it" with scenarios {
  chart = "size,cuff,upper_arm,length,notes\nS,20,30,43,\"held\ndouble\"\nM,22,34,43\n"
  expect run_sleeves("{at_dk} chart.csv", chart)
    == refused("a row has a different number of cells than the header, on line 4")
}

test "a barcode pasted twice is too large, or below 0" with scenarios {
  (sizes, message) = each(
    ("S,20,30,43\nM,22,34,50123456789005012345678900\n", "length: is too large, on line 3"),
    ("S,20,-50123456789005012345678900,43\n", "upper_arm: must be above 0, on line 2"),
  )
  chart = heading + sizes
  expect run_sleeves("{at_dk} chart.csv", chart) == refused(message)
}

test "a badly written measurement is reported before its sign or a repeated name" with scenarios {
  chart = heading + "S,20,30,43\nS,22,34,-43.00001\n"
  expect run_sleeves("{at_dk} chart.csv", chart)
    == refused("length: must be a number with at most 4 decimal places, on line 3")
}

test "a name can't clear the screen" with scenarios {
  chart = heading + "S\u{1b}[2J,20,30,43\n"
  expect run_sleeves("{at_dk} chart.csv", chart)
    == refused("size: has a character that can't be printed (U+001B), on line 2")
}

test "a blank braille cell is no name" with scenarios {
  chart = heading + "S,20,30,43\n\u{2800},22,34,43\n"
  expect run_sleeves("{at_dk} chart.csv", chart) == refused("size: is blank, on line 3")
}

test "a direction mark in a name is pointed out" with scenarios {
  chart = heading + "S\u{200e},20,30,43\n"
  expect run_sleeves("{at_dk} chart.csv", chart)
    == refused("size: has a character that can't be printed (U+200E), on line 2")
}

test "a name with its accents and its space stored differently is a repeat" with scenarios {
  pasted = "Be\u{301}be\u{301}\u{a0}2"
  chart = heading + "B\u{e9}b\u{e9} 2,20,30,43\n{pasted},22,34,43\n"
  expect run_sleeves("{at_dk} chart.csv", chart)
    == refused("size: {pasted} is listed twice, on line 3")
}

test "a name with a round bracket stops only a published pattern" with scenarios {
  chart = heading + "S,20,30,43\nM (tall),22,34,47\n"
  expect run_sleeves("{at_dk} chart.csv", chart).exit_code == 0
  expect run_sleeves("{at_dk} --publish cm chart.csv", chart)
    == refused("size: a published name can't have a comma or a round bracket, on line 3")
}

test "a name with an ideographic comma isn't published" with scenarios {
  chart = heading + "S\u{3001}M,20,30,43\nL,23,38,44\n"
  expect run_sleeves("{at_dk} --publish cm chart.csv", chart)
    == refused("size: a published name can't have a comma or a round bracket, on line 2")
}

test "every part of the gauge has to be given, and above 0" with scenarios {
  chart = heading + "S,20,30,43\n"
  for gauge in ["--stitches 20 --rows 28", "--stitches 20 --rows 28 --over 0"] {
    result = run_sleeves("{gauge} chart.csv", chart)
    expect result.exit_code == 2 and result.stdout == "" and result.stderr.contains("--over")
  }
}

test "a pattern can be published only in cm or in" with scenarios {
  unit = each("mm", "inch", "CM", "")
  chart = heading + "S,200,300,430\n"
  result = run_sleeves("--stitches 22 --rows 30 --over 100 --publish={unit} chart.csv", chart)
  expect result.exit_code == 2 and result.stdout == "" and result.stderr.contains("--publish")
}

test "--straight takes only a whole number from 0 to 10,000" with scenarios {
  rows =
    each("2.5", "10001", "10002", "-1", "-2", "ten", "1e3", "1,000", "99999999999999999999", "")
  joiner = each(" ", "=")
  chart = heading + "S,20,30,43\n"
  result = run_sleeves("{at_dk} chart.csv --straight{joiner}{rows}", chart)
  expect result.exit_code == 2 and result.stdout == "" and result.stderr.contains("--straight")
}
