// What --publish prints.
import server/scenarios
import ../instructions
import ../main { at_dk, at_square, run_sleeves }
import ../size_chart { heading }

test "--publish prints one text for all sizes" with scenarios {
  chart = heading + "S,20,30,43\nM,22,34,43\nL,23,38,44\n"
  result = run_sleeves("{at_dk} --publish cm chart.csv", chart)
  expect result.exit_code == 0 and result.stderr == ""
  expect result.stdout == """
    Sizes: S (M, L)
    Gauge: 22 sts and 30 rows to 10 cm
    Cuff: 20 (22, 23) cm / 7.75 (8.5, 9.25) in
    Upper arm: 30 (33.5, 37.5) cm / 11.75 (13.25, 14.75) in
    Length above the cuff: 43.5 (43.5, 44) cm / 17 (17, 17.25) in

    Work flat, from the cuff up. Odd rows are right-side (RS) rows, and even rows are wrong-side (WS).
    Inc row (RS): K1, M1L, work to the last st, M1R, k1. (2 sts added)
    Straight rows: Work in pattern, with no increases.

    Cast on 44 (48, 51) sts and work the cuff, ending with a WS row.
    Work 130 (130, 132) rows: the Inc row where listed for your size, and all others straight.
    Size S: rows 1, 11, 23, 35, 47, 59, 71, 83, 95, 107 [64 sts]; 119 [66 sts].
    Size M: row 1, then every 10 rows, the last on row 121 [74 sts].
    Size L: rows 1, 9, 17, 25, 33, 41, 49, 57, 67, 75 [71 sts]; 83, 91, 99, 107, 115, 123 [83 sts].
    You have 66 (74, 83) sts at the underarm.

    """
}

test "a chart in inches is published with inches first" with scenarios {
  chart = heading + "XS,7.5,11.5,16.5\nXL,9,15.5,17.5\n5X,11,21.5,18.5\n"
  result = run_sleeves("--stitches 28 --rows 36 --over 4 --publish in chart.csv", chart)
  expect result.exit_code == 0 and result.stderr == ""
  expect result.stdout == """
    Sizes: XS (XL, 5X)
    Gauge: 28 sts and 36 rows to 4 in
    Cuff: 7.5 (9, 11) in / 19 (23, 28) cm
    Upper arm: 11.5 (15.5, 21.5) in / 29.5 (39.5, 55) cm
    Length above the cuff: 16.5 (17.5, 18.5) in / 42 (44.5, 47) cm

    {instructions.row_key}
    Cast on 53 (63, 77) sts and work the cuff, ending with a WS row.
    Work 148 (158, 166) rows: the Inc row where listed for your size, and all others straight.
    Size XS: rows 1, 11, 21, 31, 43, 53, 63, 75, 85, 95 [73 sts]; 105, 117, 127, 137 [81 sts].
    Size XL: rows 1, 7, 13, 21, 27, 35, 41, 49, 55, 61 [83 sts]; 69, 75, 83, 89, 97, 103, 109, 117, 123, 131 [103 sts]; 137, 145, 151 [109 sts].
    Size 5X: rows 1, 5, 9, 13, 17, 23, 27, 31, 35, 41 [97 sts]; 45, 49, 53, 59, 63, 67, 71, 77, 81, 85 [117 sts]; 89, 95, 99, 103, 107, 113, 117, 121, 125, 131 [137 sts]; 135, 139, 143, 149, 153, 157, 161 [151 sts].
    You have 81 (109, 151) sts at the underarm.

    """
}

test "each size's increases are published in the form that suits them" with scenarios {
  chart = heading + "A,20,20,21\nB,20,21,21\nC,20,23,21\nD,20,24,21\nE,20,36,21\nF,20,31,21\n"
  result = run_sleeves("--stitches 20.0 --rows 20 --over 10.00 --publish cm chart.csv", chart)
  expect result.exit_code == 0 and result.stderr == ""
  expect result.stdout == """
    Sizes: A (B, C, D, E, F)
    Gauge: 20 sts and 20 rows to 10 cm
    Cuff: 20 cm / 7.75 in
    Upper arm: 20 (21, 23, 24, 36, 31) cm / 7.75 (8.25, 9, 9.5, 14.25, 12.25) in
    Length above the cuff: 21 cm / 8.25 in

    {instructions.row_key}
    Cast on 40 sts and work the cuff, ending with a WS row.
    Work 42 rows: the Inc row where listed for your size, and all others straight.
    Size A: no increases.
    Size B: row 1 [42 sts].
    Size C: rows 1, 15, 29 [46 sts].
    Size D: row 1, then every 10 rows, the last on row 31 [48 sts].
    Size E: rows 1, 3, 5, 7, 11, 13, 15, 19, 21, 23 [60 sts]; 27, 29, 31, 35, 37, 39 [72 sts].
    Size F: rows 1, 3, 7, 11, 15, 19, 23, 27, 31, 35 [60 sts]; 39 [62 sts].
    You have 40 (42, 46, 48, 72, 62) sts at the underarm.

    """
}

test "a single size is published with no brackets" with scenarios {
  chart = heading + "One,7.125,12.125,12.5\n"
  result = run_sleeves("--stitches 32 --rows 22.50 --over 4 --publish in chart.csv", chart)
  expect result.exit_code == 0 and result.stderr == ""
  expect result.stdout == """
    Sizes: One
    Gauge: 32 sts and 22.5 rows to 4 in
    Cuff: 7.25 in / 18 cm
    Upper arm: 12.25 in / 31 cm
    Length above the cuff: 12.5 in / 31.5 cm

    {instructions.row_key}
    Cast on 57 sts and work the cuff, ending with a WS row.
    Work 70 rows: the Inc row where listed for your size, and all others straight.
    Size One: rows 1, 3, 7, 11, 15, 17, 21, 25, 29, 31 [77 sts]; 35, 39, 43, 45, 49, 53, 57, 59, 63, 67 [97 sts].
    You have 97 sts at the underarm.

    """
}

test "if every size is withheld, only their reasons are published" with scenarios {
  chart = heading + "Thin,1,30,40\nLong,20,30,6000\n"
  result = run_sleeves("{at_square} --publish cm chart.csv", chart)
  expect result.exit_code == 1
  expect result.stderr.lines() == [
    "sleeves: size Thin: No instructions: the cuff is too narrow: it needs at least 3 stitches, and has 2.",
    "sleeves: size Long: No instructions: the sleeve is too long: it may have at most 10000 rows, and has 12000.",
  ]

  expect result.stdout == """
    Size Thin: No instructions: the cuff is too narrow: it needs at least 3 stitches, and has 2.
    Size Long: No instructions: the sleeve is too long: it may have at most 10000 rows, and has 12000.

    """
}
