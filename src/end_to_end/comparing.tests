// The tables that --compare adds, in either layout and with a band.
import server/scenarios
import ../instructions
import ../main { at_one_per_cm, at_square, at_worsted, run_sleeves }
import ../size_chart { heading }

test "--compare shows both counts for each size that has instructions" with scenarios {
  chart = heading + "Doll,5,9,4.3\nShort,22,34,8\n"
  result = run_sleeves("{at_worsted} --compare chart.csv", chart)
  expect result.exit_code == 1
  expect result.stdout == instructions.key + """

    Size Doll
    Cast on 10 sts and work the cuff, ending with a WS row.
    Rows 1-12: [Inc row, 1 row straight, Inc row, 3 rows straight] 2 times. (18 sts)
    You have 18 sts at the underarm, 12 rows above the cuff.

      Row  Side  Old  New
    Start         10   10
        1  RS     12   12
        2  WS     12   12
        3  RS     14   14
        4  WS     14   14
        5  RS     16   14  *
        6  WS     16   14  *
        7  RS     16   16
        8  WS     16   16
        9  RS     18   18
       10  WS     18   18
       11  RS     18   18
       12  WS     18   18
    Old and new differ on 2 of 12 rows, marked *.

    Size Short
    No instructions: too few rows: adding 24 stitches in pairs on right-side rows takes 24 rows, and this size has 22.

    """
}

test "a published pattern is followed by the tables of the sizes that aren't withheld"
    with scenarios {
  chart = heading + "Stub,2,9,3\nDoll,2,5,4\nElf,2,3,2\n"
  result = run_sleeves("{at_square} --publish cm --compare chart.csv", chart)
  expect result.exit_code == 1
  expect result.stderr.lines() == [
    "sleeves: size Stub: No instructions: too few rows: adding 14 stitches in pairs on right-side rows takes 14 rows, and this size has 6.",
  ]

  expect result.stdout == """
    Sizes: Stub (Doll, Elf)
    Gauge: 20 sts and 20 rows to 10 cm
    Cuff: - (2, 2) cm / - (0.75, 0.75) in
    Upper arm: - (5, 3) cm / - (2, 1.25) in
    Length above the cuff: - (4, 2) cm / - (1.5, 0.75) in

    {instructions.row_key}
    Cast on - (4, 4) sts and work the cuff, ending with a WS row.
    Work - (8, 4) rows: the Inc row where listed for your size, and all others straight.
    Size Stub: No instructions: too few rows: adding 14 stitches in pairs on right-side rows takes 14 rows, and this size has 6.
    Size Doll: rows 1, 3, 5 [10 sts].
    Size Elf: row 1 [6 sts].
    You have - (10, 6) sts at the underarm.

    Size Doll
      Row  Side  Old  New
    Start          4    4
        1  RS      6    6
        2  WS      6    6
        3  RS      8    8
        4  WS      8    8
        5  RS     10   10
        6  WS     10   10
        7  RS     10   10
        8  WS     10   10
    Old and new match on every row.

    Size Elf
      Row  Side  Old  New
    Start          4    4
        1  RS      6    6
        2  WS      6    6
        3  RS      6    6
        4  WS      6    6
    Old and new match on every row.

    """
}

test "an odd band keeps the increases on the right side, in the words and the table"
    with scenarios {
  chart = heading + "Doll,5,9,8\nTight,5,11,8\n"
  result = run_sleeves("{at_one_per_cm} --straight 3 --compare chart.csv", chart)
  expect result.exit_code == 1
  expect result.stdout == instructions.key + """

    Size Doll
    Cast on 5 sts and work the cuff, ending with a WS row.
    Rows 1-4: 4 rows straight. (5 sts)
    Rows 5-8: [Inc row, 1 row straight] 2 times. (9 sts)
    You have 9 sts at the underarm, 8 rows above the cuff.

      Row  Side  Old  New
    Start          5    5
        1  RS      5    5
        2  WS      5    5
        3  RS      5    5
        4  WS      5    5
        5  RS      7    7
        6  WS      7    7
        7  RS      9    9
        8  WS      9    9
    Old and new match on every row.

    Size Tight
    No instructions: too few rows: adding 6 stitches in pairs on right-side rows takes 6 rows, and this size has 5 after its straight rows.

    """
}

test "above an odd band, the table marks where old and new differ" with scenarios {
  message = "No instructions: too few rows: adding 14 stitches in pairs on right-side rows takes "
    + "14 rows, and this size has 13 after its straight rows.\n"
  chart = heading + "Doll,5,13,16\nTight,5,19,16\n"
  result = run_sleeves("{at_one_per_cm} --straight 3 --compare chart.csv", chart)
  expect result.exit_code == 1 and result.stderr == "sleeves: size Tight: {message}"
  expect result.stdout == instructions.key + """

    Size Doll
    Cast on 5 sts and work the cuff, ending with a WS row.
    Rows 1-4: 4 rows straight. (5 sts)
    Rows 5-16: [Inc row, 1 row straight, Inc row, 3 rows straight] 2 times. (13 sts)
    You have 13 sts at the underarm, 16 rows above the cuff.

      Row  Side  Old  New
    Start          5    5
        1  RS      5    5
        2  WS      5    5
        3  RS      5    5
        4  WS      5    5
        5  RS      7    7
        6  WS      7    7
        7  RS      9    9
        8  WS      9    9
        9  RS     11    9  *
       10  WS     11    9  *
       11  RS     11   11
       12  WS     11   11
       13  RS     13   13
       14  WS     13   13
       15  RS     13   13
       16  WS     13   13
    Old and new differ on 2 of 16 rows, marked *.

    Size Tight
    {message}
    """
}
