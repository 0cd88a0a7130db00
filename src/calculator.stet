// Calls the old Python calculator in legacy/. calculator.py answers the port.
import glue
import ./measurements { Gauge, Measurements }

// The stitches at the cuff and at the top, and the rows between them. Nothing has checked these.
pub data Counts { cast_on: Int, top: Int, rows: Int }

pub port OldCalculator {
  size_sleeve(gauge: Gauge, measurements: Measurements) readonly -> Counts fails glue.LibraryError

  // Returns the stitches on the needle after each row of the old shaping. Item 0 is the cast-on.
  stitch_counts(counts: Counts) readonly -> List<Int> fails glue.LibraryError
}
