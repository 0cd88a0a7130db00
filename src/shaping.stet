// Spreads a sleeve's increases evenly, in whole-number steps that carry the remainder forward.
import ./sleeve { Sleeve }

// Returns one interval for each increase row: the rows from it up to the next increase row, or to
// the end of the sleeve. The first increase is on the row after the band.
pub fn intervals(sleeve: Sleeve) -> List<Int> {
  spec wanted = (sleeve.top - sleeve.cast_on) / 2
  spec above_band = sleeve.rows - sleeve.band
  claim result.size == wanted
  claim if wanted > 0 { result.sum() == above_band }

  // The first is on a right-side row, so even intervals keep every increase on that side.
  claim every interval in result { interval >= 2 and interval % 2 == 0 }

  // No interval is more than one right-side row longer than another.
  claim every a in result {
    every b in result { a - b <= 2 }
  }

  // Nor do the short ones gather anywhere: each increase is less than two rows from its exact
  // place.
  claim every done in 0..result.size {
    0 <= done * above_band - result[..done].sum() * wanted < 2 * wanted
  }

  pairs = sleeve.pairs()
  if pairs == 0 { return [] }

  step = sleeve.right_side_rows() / pairs
  remainder = sleeve.right_side_rows() % pairs
  var spread = List<Int>(), carry = 0
  for done in 0..pairs {
    invariant spread.size == done and 0 <= carry < pairs

    // The carry is exactly what rounding down has left out so far.
    invariant spread.sum() * pairs + 2 * carry == done * above_band

    // So every increase so far is less than two rows from its exact place.
    invariant every earlier in 0..done {
      0 <= earlier * above_band - spread[..earlier].sum() * pairs < 2 * pairs
    }

    carry += remainder
    if carry >= pairs {
      carry -= pairs
      spread.push(2 * (step + 1))
    } else {
      spread.push(2 * step)
    }
  }

  prove spread.sum() % 2 == 0
  spread
}

// Returns the number of each increase row, in order.
pub fn increase_rows(sleeve: Sleeve) -> List<Int> {
  // These are the very rows on which the row-by-row counts go up, and there are no others.
  spec counts = stitch_counts(sleeve)
  claim sleeve.cast_on + 2 * result.size == sleeve.top
  claim every done, row in result {
    sleeve.band < row <= sleeve.rows
      and row % 2 == 1
      and counts[row - 1] == sleeve.cast_on + 2 * done
      and counts[row] == sleeve.cast_on + 2 * (done + 1)
  }

  var rows = List<Int>(), next = sleeve.band + 1
  spread = intervals(sleeve)
  for done, interval in spread {
    invariant rows.size == done and next == sleeve.band + spread[..done].sum() + 1 and next % 2 == 1

    rows.push(next)
    next += interval
  }

  rows
}

// Returns the stitches on the needle after each row. Item 0 is the cast-on.
pub fn stitch_counts(sleeve: Sleeve) -> List<Int> {
  claim result.size == sleeve.rows + 1
  claim result[0] == sleeve.cast_on and result[sleeve.rows] == sleeve.top
  claim every row in 1..result.size {
    result[row] == result[row - 1] or (row % 2 == 1 and result[row] == result[row - 1] + 2)
  }

  claim every row in 0..=sleeve.band { result[row] == sleeve.cast_on }
  claim every row in sleeve.band..result.size {
    if row % 2 == 0 { follows_taper(sleeve, row, result[row]) }
  }

  // These are the counts of the very intervals that the instructions are written from.
  spec planned = intervals(sleeve)
  claim every done in 0..planned.size {
    every row in planned[..done].sum() + 1..=planned[..done + 1].sum() {
      result.get(sleeve.band + row) == sleeve.cast_on + 2 * (done + 1)
    }
  }

  var counts = List.filled(sleeve.rows_before_increases() + 1, sleeve.cast_on)
  var stitches = sleeve.cast_on
  spread = intervals(sleeve)
  for done, interval in spread {
    invariant stitches == sleeve.cast_on + 2 * done
    invariant if not spread.is_empty() { counts.size == sleeve.band + spread[..done].sum() + 1 }
    invariant counts.size % 2 == 1 and counts[0] == sleeve.cast_on
    invariant counts[counts.size - 1] == stitches

    spec worked = counts.size - 1
    prove (worked - sleeve.band + interval) * spread.size <= (done + 1) * sleeve.shaped_rows()
    stitches += 2
    prove every row in worked + 2..=worked + interval { follows_taper(sleeve, row, stitches) }
    counts.grow_by(interval, stitches)
  }

  counts
}

// Says that the sleeve is as wide after this row as a perfectly straight taper from the band to the
// top would be, and less than a pair of stitches wider.
spec fn follows_taper(sleeve: Sleeve, row: Int, stitches: Int) -> Bool {
  length = sleeve.rows - sleeve.band
  added = sleeve.top - sleeve.cast_on
  excess = (stitches - sleeve.cast_on) * length - added * (row - sleeve.band)
  0 <= excess < 2 * length
}
