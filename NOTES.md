# Notes

## Rules that must always hold
1. If I follow the words, I have the stated stitches after every line, and I finish on the size's
   stitch and row counts.
2. I only ever increase in pairs, one pair to a row, and only on right-side rows.
3. The increases are spread smoothly up the arm, above any band of straight rows, and never bunched
   anywhere along it.
4. The old and new shaping start and finish on the same counts, and match on every row when the
   increases divide evenly.
5. If a size has too few rows for its increases, I'm told so, and get no instructions for it. Every
   size that can be knitted, in at most 10,000 rows, still gets its own.
6. I never get instructions from counts that don't fit my gauge and measurements.
7. However large one size's measurements are, once the chart is read I promptly get the instructions
   for every other size that can be knitted.
8. No name that's printed is blank or has a control character.
9. Taking only my size's figures and line from the published text, I knit row for row the sleeve
   that it gets without `--publish`, and have the stated stitches throughout. A withheld size is
   given no figure.
10. Every published measurement is within a quarter of a centimetre, or an eighth of an inch, of
    what that size's counts make at the gauge.
11. No published name has a comma or a round bracket, which would put me on the wrong figures.
12. With `--straight N`, no increase falls in the first N rows, and the sleeve starts and finishes on
    the same counts as without it.
13. If I get a pattern, every size that I typed on a line of its own is in it, with its instructions
    or its reason, from that line's measurements. The one limit is that two stray quotes with no
    comma between them can still join two short rows.
14. The reason given for refusing a chart is true of that chart.

## Other rules
### Counts and shaping
- The old sizing rounds the cuff to the nearest stitch, the stitches to add to the nearest pair, and
  the rows to the nearest even number. A tie rounds up.
- A sleeve narrows if its upper arm measures more than one stitch less than the rounded cast-on. So
  one that narrows by less than a stitch can be withheld, if its cuff was rounded up. Any other
  sleeve with no increases is worked straight.
- The first increase is on the first right-side row above the cuff and any band, however few
  increases there are.
- A repeat in brackets has at most three increase rows.
- The band's rows count toward the limit of 10,000. An odd N withholds just the sizes that N + 1
  would, but the reason gives their rows less N.

### Reasons for withholding
- A size gets one reason, which is the first of these that applies: the old calculator gave no counts
  that fit, the cuff is too narrow, the sleeve narrows, its stitches or rows aren't in pairs, it has
  too few rows for its increases, it has no rows, it's too long.
- Each reason for withholding something is repeated on standard error, unless the output was lost.
- A reason shows each line break or other control character in Python's message as U+FFFD.

### The comparison
- The old shaping rounds the interval between increases up, and works the increases that no longer
  fit on the first free right-side rows.
- The increases "divide evenly" when their pairs divide the number of right-side rows above any band,
  or there are none.
- A withheld size has no table. If the old shaping breaks rule 4, the reason replaces that size's
  table, and its instructions stay. Otherwise the table shows the old counts as they are, even an
  increase on a wrong-side row.

### The chart
- The headings are on the first row that isn't empty, in any order and any case, and may have a space
  for the underscore. If a column is missing and any heading has a semicolon or a tab, the message
  adds that cells must be separated by commas.
- Empty rows are ignored, and so is a row that has something only in other columns. A chart with no
  sizes is a mistake.
- In the rule that no cell has both a line break and a comma, a line break is an LF or a CR, and a
  comma is only the plain one.
- The gauge has the same limits as a measurement, and zeros at the end aren't decimal places. A
  sleeve's stitches may be as many as a number can hold.
- A measurement that isn't a plain number with at most four decimal places is reported as that, even
  if it's negative or too large as well.
- Spaces and tabs around a name are dropped. It's then a mistake for the first of these that applies,
  though a mistake in its row's measurements is reported before a repeat:
  - It's blank: it has only spaces, blank braille cells (U+2800) and invisible characters, even ones
    that can't be printed. A row with only a braille cell for its name isn't an empty row.
  - It has a character that can't be printed. The message gives the first, as in U+200E.
  - With `--publish`, it has a comma or a round bracket, even if its size would be withheld. Besides
    the plain ones, just these count: the commas U+060C, U+3001, U+FE50, U+FE51, U+FF0C and U+FF64,
    and the brackets U+FE59, U+FE5A, U+FF08 and U+FF09.
  - It's a repeat: it differs from another only in its kind or number of spaces (a blank braille cell
    is one), in invisible characters or in how an accent is stored. Case counts, so "6m" and "6M" are
    two sizes.

### The published text
- An inch is 2.54 cm. Each length is rounded once, from the exact length, and a tie rounds up. The
  gauge isn't rounded.
- Whether a figure is the same for every size goes by the rounded figure, for each unit apart. A
  withheld size's `-` differs from any number, so the others' are then all written out.
- A size's line is never wrapped. Whether its increase rows are equally far apart doesn't depend on
  how many straight rows follow the last.
