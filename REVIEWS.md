# Reviews

## 2027-01-06, after `--straight`
One minor bug. I saw no wrong instruction, count or published figure, and no crash.

### Bug: a sleeve that narrows by less than a stitch can be withheld
- **Input:** `--stitches 18 --rows 24 --over 4`, with the size `S,11,10.875,17`. The cuff measures 49.5
  stitches and the upper arm 48.94, so it narrows by 0.56 of a stitch. Each rounded to the nearest
  stitch, they're 50 and 49.
- **Right answer:** 102 rows straight on 50 sts, and exit code 0. NOTES.md says that a sleeve "that
  narrows by a stitch or less is worked straight".
- **What it did:** "No instructions: the upper arm (48 sts) is narrower than the cuff (50 sts).", and
  exit code 1. Yet `B,20,19.55,43` at `--stitches 22 --rows 30 --over 10`, which narrows by 0.99 of a
  stitch, is worked straight.

It's minor, since the designer is told, and the owner may prefer to change that sentence.

### For the owner to decide
- **Ditto marks can lose a size with no warning.** In a chart typed by hand, with a fifth column for
  notes, the rows `M,22,34,43,"` and `L,23,38,44,"` give a pattern without L, and exit code 0. That's
  valid CSV, in which L's row is a part of M's note.
- **Every size with increases has one on its first row,** or the first above the band, however few
  there are. `One,20,21,43` at 22 sts and 30 rows to 10 cm reads "Inc row, 129 rows straight", so all
  of its shaping is at the cuff. NOTES.md gives this rule, but the spec asks for a smooth spread.
- **The checks would miss some mistakes in a changed Python module.** In a copy that I altered, a
  cast-on of 45 for exactly 44 stitches was printed, and so was an Old count of -7 in the middle of a
  table whose increases don't divide evenly. The committed module made no such mistake.
- **A blank braille cell (U+2800) is accepted as a name,** and prints as a blank one.

### What I tried, on the built program
- 400 random charts (4,961 sizes, 1,329 of them withheld), with odd, even and no bands, against a
  separate model in exact fractions. I followed the words, the published lists and figures, and the
  tables, and checked the exit codes. All agreed.
- 343 gauges with 343 sizes each, from 0.0001 up to the largest number, published. 100,000 sizes take
  7 s, and 100 sizes of 10,000 rows with `--compare` take 1 s.
- `--straight` at its limits, at a size's last possible row, given twice, and with values that aren't
  whole numbers.
- Charts with a byte order mark, other line endings, semicolons, decimal commas, inch marks, Latin-1,
  a second heading row, names that look alike, and a last row cut short.
- A chart through a link or a pipe, the program's own output as its chart, eight runs at once, closed
  standard input and error, an empty environment, and stray Python modules in the working folder.

## 2027-01-06, a second look
One minor bug, in a message. I saw no wrong instruction, count or published figure from a well-formed
chart. The code hasn't changed since the review above, so its findings still stand.

### Bug: a measurement that's too large is blamed on its decimal places
- **Input:** `--stitches 22 --rows 30 --over 10`, with the sizes `S,20,30,43` and
  `M,22,34,50123456789005012345678900`, which is a barcode pasted twice. Any whole number from
  922337203685478 up does the same.
- **Right answer:** a reason that's true. M's length is above 0 and has no decimal places, which is
  all that NOTES.md asks of a measurement. So either S is printed and M is withheld as too long, as
  with the barcode pasted once, or the chart is refused because the number is too large.
- **What it did:** "length: must be a number with at most 4 decimal places, on line 3", no pattern,
  and exit code 2.

It's minor, since the message names the right cell, and rule 7 only holds once the chart is read.

### For the owner to decide
- **Every filled row needs as many cells as the headings,** which neither README.md nor NOTES.md says.
  Under `notes,size,cuff,upper_arm,length`, the line `checked by Ann` stops the run unless four commas
  follow it, though NOTES.md says that a row with something only in other columns is ignored. So does
  a size that leaves off an empty last note. The rule is deliberate, and catches most decimal commas.
- **A decimal comma can still get through, with no warning.** Under `size,cuff,upper_arm,length,notes`,
  `S,8,12,17,5` is valid CSV with a note of 5. At 22 sts and 30 rows to 4 inches, it gets the 128 rows
  of 17 inches, where 17.5 would get 132.
- **A name with a tab or an invisible left-to-right mark (U+200E)** is refused with "must be a name
  with no line breaks". Such a mark can come with text pasted from a web page, and the designer then
  sees nothing wrong with the name.
- **Other scripts' commas are published,** as in "Sizes: S、M (L, XL)", though rule 11 says that no
  published name has a comma. So are the Arabic comma, and the small comma and round brackets.
- **Exit code 2 can also mean that Python couldn't start,** as when main.foreign is missing, the program
  alone is renamed, or the module is cut short. The message says so, but README.md gives 2 only for a
  mistake in the chart or the options.

### What I tried, on the built program
- The 23 given cases, and every sleeve of up to 300 rows with every number of increases, and one too
  many (11,625 sizes). I followed the words, and checked the tables' New counts, marks and totals.
- 100 random charts against a build from before `--straight`, plain, compared and published. The
  output, messages and exit codes were the same. With a band, neither shuffling the sizes nor giving
  them in another unit changed any size.
- Some 30 ways to write a measurement, 35 pairs of odd names, 35 ways to write the options, UTF-16,
  a chart given twice over, and the line numbers in messages after blank lines and notes of several lines.
- The program moved, linked to, found on the PATH, and in folders with odd names. Python's own
  environment variables, other locales, and a rebuild after a change to the old module, which was used.
- Python killed or paused mid-run, the program interrupted, the chart replaced mid-run, and a slow
  reader on a non-blocking pipe. Each gave the whole pattern, or nothing and a failing exit code. So did
  a tiny limit on file size (`ulimit -f 2`), which ends the run with 101 and "too many open files".
