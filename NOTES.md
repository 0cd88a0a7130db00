# Notes

## Open questions
- **How exactly did the old calculator bunch its increases?** The spec only says that the leftovers
  went at the cuff. Ours rounds the interval between increases up, and works the increases that no
  longer fit on the first free right-side rows.
- **Where does the shaping start?** We put the first increase on row 1, just above the cuff, which
  leaves a straight stretch below the underarm. So a size's length doesn't include its cuff.
- **What about a sleeve that narrows toward the top?** The spec has only increases, so such a size
  is withheld, with that reason.

## Rules that must always hold
1. If I follow the words, I have the stated stitches after every line, and I finish on the size's
   stitch and row counts.
2. I only ever increase in pairs, one pair to a row, and only on right-side rows.
3. The increases are spread smoothly up the arm, and never bunched anywhere along it.
4. The old and new shaping start and finish on the same counts, and match on every row when the
   increases divide evenly.
5. If a size has too few rows for its increases, I'm told so, and get no instructions for it. Every
   size that can be knitted still gets its own.
6. I never get instructions from counts that don't fit my gauge and measurements.
