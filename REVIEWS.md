# Reviews

## 2027-01-06, after `--straight`
One minor bug. I saw no wrong instruction, count or published figure, and no crash.

### Bug: a sleeve that narrows by less than a stitch can be withheld
- **Input:** `--stitches 18 --rows 24 --over 4`, with the size `S,11,10.875,17`. The cuff measures 49.5
  stitches and the upper arm 48.94, so it narrows by 0.56 of a stitch. Each rounded to the nearest
  stitch, they're 50 and 49.
- **Right answer:** 102 rows straight on 50 sts, and exit code 0. NOTES.md says that a sleeve "that
  narrows by a stitch or less is worked straight".
- **What it did:** "No instructions: the upper arm (48 sts) is narrower than the cuff (50 sts).", and
  exit code 1. Yet `B,20,19.55,43` at `--stitches 22 --rows 30 --over 10`, which narrows by 0.99 of a
  stitch, is worked straight.

It's minor, since the designer is told, and the owner may prefer to change that sentence.

### For the owner to decide
- **Ditto marks can lose a size with no warning.** In a chart typed by hand, with a fifth column for
  notes, the rows `M,22,34,43,"` and `L,23,38,44,"` give a pattern without L, and exit code 0. That's
  valid CSV, in which L's row is a part of M's note.
- **Every size with increases has one on its first row,** or the first above the band, however few
  there are. `One,20,21,43` at 22 sts and 30 rows to 10 cm reads "Inc row, 129 rows straight", so all
  of its shaping is at the cuff. NOTES.md gives this rule, but the spec asks for a smooth spread.
- **The checks would miss some mistakes in a changed Python module.** In a copy that I altered, a
  cast-on of 45 for exactly 44 stitches was printed, and so was an Old count of -7 in the middle of a
  table whose increases don't divide evenly. The committed module made no such mistake.
- **A blank braille cell (U+2800) is accepted as a name,** and prints as a blank one.

### What I tried, on the built program
- 400 random charts (4,961 sizes, 1,329 of them withheld), with odd, even and no bands, against a
  separate model in exact fractions. I followed the words, the published lists and figures, and the
  tables, and checked the exit codes. All agreed.
- 343 gauges with 343 sizes each, from 0.0001 up to the largest number, published. 100,000 sizes take
  7 s, and 100 sizes of 10,000 rows with `--compare` take 1 s.
- `--straight` at its limits, at a size's last possible row, given twice, and with values that aren't
  whole numbers.
- Charts with a byte order mark, other line endings, semicolons, decimal commas, inch marks, Latin-1,
  a second heading row, names that look alike, and a last row cut short.
- A chart through a link or a pipe, the program's own output as its chart, eight runs at once, closed
  standard input and error, an empty environment, and stray Python modules in the working folder.
