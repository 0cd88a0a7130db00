// What --straight does to the instructions and the published text.
import server/scenarios
import ../instructions
import ../main { at_dk, at_one_per_cm, run_sleeves }
import ../size_chart { heading }

test "--straight leaves room for a band in every size" with scenarios {
  chart = heading + "S,20,30,43\nM,22,34,43\nL,23,38,44\n"
  result = run_sleeves("{at_dk} --straight 20 chart.csv", chart)
  expect result.exit_code == 0 and result.stderr == ""
  expect result.stdout == instructions.key + """

    Size S
    Cast on 44 sts and work the cuff, ending with a WS row.
    Rows 1-20: 20 rows straight. (44 sts)
    Rows 21-130: [Inc row, 9 rows straight] 11 times. (66 sts)
    You have 66 sts at the underarm, 130 rows above the cuff.

    Size M
    Cast on 48 sts and work the cuff, ending with a WS row.
    Rows 1-20: 20 rows straight. (48 sts)
    Rows 21-52: [Inc row, 7 rows straight] 4 times. (56 sts)
    Rows 53-62: Inc row, 9 rows straight. (58 sts)
    Rows 63-86: [Inc row, 7 rows straight] 3 times. (64 sts)
    Rows 87-96: Inc row, 9 rows straight. (66 sts)
    Rows 97-120: [Inc row, 7 rows straight] 3 times. (72 sts)
    Rows 121-130: Inc row, 9 rows straight. (74 sts)
    You have 74 sts at the underarm, 130 rows above the cuff.

    Size L
    Cast on 51 sts and work the cuff, ending with a WS row.
    Rows 1-20: 20 rows straight. (51 sts)
    Rows 21-132: [Inc row, 5 rows straight, Inc row, 7 rows straight] 8 times. (83 sts)
    You have 83 sts at the underarm, 132 rows above the cuff.

    """
}

test "--straight 0 leaves every size as it was" with scenarios {
  chart = heading + "Fits,20,26,14\nTight,20,32,10\n"
  result = run_sleeves("{at_one_per_cm} --straight 0 chart.csv", chart)
  expect result.exit_code == 1
  expect result.stderr.lines() == [
    "sleeves: size Tight: No instructions: too few rows: adding 12 stitches in pairs on right-side rows takes 12 rows, and this size has 10.",
  ]

  expect result.stdout == instructions.key + """

    Size Fits
    Cast on 20 sts and work the cuff, ending with a WS row.
    Rows 1-8: [Inc row, 3 rows straight] 2 times. (24 sts)
    Rows 9-14: Inc row, 5 rows straight. (26 sts)
    You have 26 sts at the underarm, 14 rows above the cuff.

    Size Tight
    No instructions: too few rows: adding 12 stitches in pairs on right-side rows takes 12 rows, and this size has 10.

    """
}

test "a size with too few rows above its band is withheld" with scenarios {
  chart = heading + "Exact,20,30,20\nTight,20,32,20\nShort,20,22,8\nTube,20,20,6\n"
  result = run_sleeves("{at_one_per_cm} --straight 10 chart.csv", chart)
  expect result.exit_code == 1
  expect result.stderr.lines() == [
    "sleeves: size Tight: No instructions: too few rows: adding 12 stitches in pairs on right-side rows takes 12 rows, and this size has 10 after its straight rows.",
    "sleeves: size Short: No instructions: too few rows: adding 2 stitches in pairs on right-side rows takes 2 rows, and this size has 0 after its straight rows.",
  ]

  expect result.stdout == instructions.key + """

    Size Exact
    Cast on 20 sts and work the cuff, ending with a WS row.
    Rows 1-10: 10 rows straight. (20 sts)
    Rows 11-20: [Inc row, 1 row straight] 5 times. (30 sts)
    You have 30 sts at the underarm, 20 rows above the cuff.

    Size Tight
    No instructions: too few rows: adding 12 stitches in pairs on right-side rows takes 12 rows, and this size has 10 after its straight rows.

    Size Short
    No instructions: too few rows: adding 2 stitches in pairs on right-side rows takes 2 rows, and this size has 0 after its straight rows.

    Size Tube
    Cast on 20 sts and work the cuff, ending with a WS row.
    Rows 1-6: 6 rows straight. (20 sts)
    You have 20 sts at the underarm, 6 rows above the cuff.

    """
}

test "the longest band withholds only sizes with increases" with scenarios {
  chart = heading + "Tube,20,20,40\nShaped,20,30,40\nNarrow,2,30,40\n"
  result = run_sleeves("{at_one_per_cm} --straight 10000 chart.csv", chart)
  expect result.exit_code == 1
  expect result.stderr.lines() == [
    "sleeves: size Shaped: No instructions: too few rows: adding 10 stitches in pairs on right-side rows takes 10 rows, and this size has 0 after its straight rows.",
    "sleeves: size Narrow: No instructions: the cuff is too narrow: it needs at least 3 stitches, and has 2.",
  ]

  expect result.stdout == instructions.key + """

    Size Tube
    Cast on 20 sts and work the cuff, ending with a WS row.
    Rows 1-40: 40 rows straight. (20 sts)
    You have 20 sts at the underarm, 40 rows above the cuff.

    Size Shaped
    No instructions: too few rows: adding 10 stitches in pairs on right-side rows takes 10 rows, and this size has 0 after its straight rows.

    Size Narrow
    No instructions: the cuff is too narrow: it needs at least 3 stitches, and has 2.

    """
}

test "a band changes only the sizes' own lines in a published pattern" with scenarios {
  chart = heading + "S,20,30,43\nM,22,34,43\nL,23,38,44\n"
  result = run_sleeves("{at_dk} --straight 20 --publish cm chart.csv", chart)
  expect result.exit_code == 0 and result.stderr == ""
  expect result.stdout == """
    Sizes: S (M, L)
    Gauge: 22 sts and 30 rows to 10 cm
    Cuff: 20 (22, 23) cm / 7.75 (8.5, 9.25) in
    Upper arm: 30 (33.5, 37.5) cm / 11.75 (13.25, 14.75) in
    Length above the cuff: 43.5 (43.5, 44) cm / 17 (17, 17.25) in

    {instructions.row_key}
    Cast on 44 (48, 51) sts and work the cuff, ending with a WS row.
    Work 130 (130, 132) rows: the Inc row where listed for your size, and all others straight.
    Size S: row 21, then every 10 rows, the last on row 121 [66 sts].
    Size M: rows 21, 29, 37, 45, 53, 63, 71, 79, 87, 97 [68 sts]; 105, 113, 121 [74 sts].
    Size L: rows 21, 27, 35, 41, 49, 55, 63, 69, 77, 83 [71 sts]; 91, 97, 105, 111, 119, 125 [83 sts].
    You have 66 (74, 83) sts at the underarm.

    """
}

test "a size with too few rows above its band is published with dashes" with scenarios {
  chart = heading + "One,40,42,30\nTight,40,50,20\nTube,40,40,12\nThree,40,46,30\n"
  result = run_sleeves("{at_one_per_cm} --straight 12 --publish cm chart.csv", chart)
  expect result.exit_code == 1
  expect result.stderr.lines() == [
    "sleeves: size Tight: No instructions: too few rows: adding 10 stitches in pairs on right-side rows takes 10 rows, and this size has 8 after its straight rows.",
  ]

  expect result.stdout == """
    Sizes: One (Tight, Tube, Three)
    Gauge: 10 sts and 10 rows to 10 cm
    Cuff: 40 (-, 40, 40) cm / 15.75 (-, 15.75, 15.75) in
    Upper arm: 42 (-, 40, 46) cm / 16.5 (-, 15.75, 18) in
    Length above the cuff: 30 (-, 12, 30) cm / 11.75 (-, 4.75, 11.75) in

    {instructions.row_key}
    Cast on 40 (-, 40, 40) sts and work the cuff, ending with a WS row.
    Work 30 (-, 12, 30) rows: the Inc row where listed for your size, and all others straight.
    Size One: row 13 [42 sts].
    Size Tight: No instructions: too few rows: adding 10 stitches in pairs on right-side rows takes 10 rows, and this size has 8 after its straight rows.
    Size Tube: no increases.
    Size Three: rows 13, 19, 25 [46 sts].
    You have 42 (-, 40, 46) sts at the underarm.

    """
}
