// Counts that can be knitted. All shaping starts from a Sleeve, and only this module can make one.
//
// A sleeve is knitted flat, from the cuff up. Odd rows are right-side rows, and an increase row
// adds a pair of stitches, one at each end.
import ./calculator { Counts }

// An increase row has an edge stitch at each end, and needs a stitch between its two increases.
const fewest_stitches = 3

const most_rows = 10_000

// The N of --straight N: the rows above the cuff that the designer wants free of increases. It may
// be odd. A Sleeve's `band` is what's knitted, which is this rounded up to an even number.
pub type AskedBand = Int where 0 <= it <= most_rows

pub type Sleeve {
  pub readonly cast_on: Int,
  pub readonly top: Int,
  pub readonly rows: Int,
  pub readonly band: Int,  // the rows before the first increase, or 0 if there are no increases
}
  claim 3 <= @cast_on <= @top and (@top - @cast_on) % 2 == 0
  claim @rows > 0 and @rows % 2 == 0
  claim @band >= 0 and @band % 2 == 0 and if @top == @cast_on { @band == 0 }
  // There's a right-side row above the band for each pair.
  claim (@top - @cast_on) / 2 <= (@rows - @band) / 2
  // The time and memory that shaping takes grow with the rows, so one size can't starve the others.
  claim @rows <= 10_000

pub type Unknittable =
  | cuff_too_narrow(cast_on: Int)
  | narrows(cast_on: Int, top: Int)
  | unpaired(added: Int)
  | too_few_rows(pairs: Int, rows: Int, asked_band: Int)
  | no_rows
  | odd_rows(rows: Int)
  | too_long(rows: Int)

pub fn Sleeve.new(counts: Counts, asked_band: AskedBand) -> Sleeve {
  claim succeeds == is_knittable(counts, asked_band)
  claim if succeeds { has_counts(result, counts) and has_band(result, asked_band) }
  claim has_too_few_rows(counts, asked_band) == (fails Unknittable.too_few_rows(_, _, _))
  claim if fails Unknittable.too_few_rows(pairs, rows, reported) {
    2 * pairs == counts.top - counts.cast_on and rows == counts.rows and reported == asked_band
  }

  claim is_too_long(counts, asked_band) == (fails Unknittable.too_long(_))
  claim if fails Unknittable.too_long(rows) { rows == counts.rows }

  Counts { cast_on, top, rows } = counts
  if cast_on < fewest_stitches { fail Unknittable.cuff_too_narrow(cast_on) }
  if top < cast_on { fail Unknittable.narrows(cast_on, top) }
  if (top - cast_on) % 2 != 0 { fail Unknittable.unpaired(top - cast_on) }
  if rows % 2 != 0 { fail Unknittable.odd_rows(rows) }

  pairs = (top - cast_on) / 2

  // The first increase needs a right-side row, so the band has to end with a wrong-side one. A
  // sleeve with no increases needs no band, and so may be shorter than the one that was asked for.
  band = if pairs == 0 { 0 } else { asked_band.round_up(2) }
  if pairs > (rows - band) / 2 { fail Unknittable.too_few_rows(pairs, rows, asked_band) }
  if rows == 0 { fail Unknittable.no_rows }
  if rows > most_rows { fail Unknittable.too_long(rows) }
  Sleeve { cast_on, top, rows, band }
}

pub spec fn is_knittable(counts: Counts, asked_band: Int) -> Bool {
  is_in_pairs(counts) and 0 < counts.rows <= 10_000 and has_room(counts, asked_band)
}

pub spec fn has_too_few_rows(counts: Counts, asked_band: Int) -> Bool {
  is_in_pairs(counts) and not has_room(counts, asked_band)
}

// Says that the length is all that's wrong.
pub spec fn is_too_long(counts: Counts, asked_band: Int) -> Bool {
  is_in_pairs(counts) and counts.rows > 10_000 and has_room(counts, asked_band)
}

// Each pair of stitches takes a right-side row and the wrong-side row after it, and none of those
// may be one of the straight rows.
spec fn has_room(counts: Counts, asked_band: Int) -> Bool {
  added = counts.top - counts.cast_on
  if added == 0 { counts.rows >= 0 } else { asked_band + added <= counts.rows }
}

// Says that a wide enough cuff grows by whole pairs of stitches, over whole pairs of rows.
spec fn is_in_pairs(counts: Counts) -> Bool {
  added = counts.top - counts.cast_on
  counts.cast_on >= 3 and added >= 0 and added % 2 == 0 and counts.rows % 2 == 0
}

pub spec fn has_counts(sleeve: Sleeve, counts: Counts) -> Bool {
  sleeve.cast_on == counts.cast_on and sleeve.top == counts.top and sleeve.rows == counts.rows
}

// Says that the increases, if there are any, start on the first right-side row after those that
// were asked for.
pub spec fn has_band(sleeve: Sleeve, asked_band: Int) -> Bool {
  sleeve.top == sleeve.cast_on or asked_band <= sleeve.band <= asked_band + 1
}

// The number of increase rows.
pub fn Sleeve.pairs(self) -> Int { (@top - @cast_on) / 2 }

// The rows that are worked straight from the cuff: the band, or all of them if nothing is added.
pub fn Sleeve.rows_before_increases(self) -> Int {
  if @pairs() == 0 { @rows } else { @band }
}

// The rows above the band, which the increases are spread over.
pub fn Sleeve.shaped_rows(self) -> Int { @rows - @band }

// The right-side rows among those.
pub fn Sleeve.right_side_rows(self) -> Int { @shaped_rows() / 2 }

pub Unknittable is Shown {
  fn text(self) -> Text {
    match self {
      :cuff_too_narrow(cast_on) =>
        "the cuff is too narrow: it needs at least {fewest_stitches} stitches, and has {cast_on}"
      :narrows(cast_on, top) =>
        "the upper arm ({top} sts) is narrower than the cuff ({cast_on} sts)"
      :unpaired(added) => "the stitches to add ({added}) don't come in pairs"
      :too_few_rows(pairs, rows, asked_band) =>
        "too few rows: adding {2 * pairs} stitches in pairs on right-side rows takes "
          + "{2 * pairs} rows, and this size has {rows_left(rows, asked_band)}"
      :no_rows => "the sleeve is too short to have any rows"
      :odd_rows(rows) => "the rows ({rows}) don't end with a wrong-side row"
      :too_long(rows) =>
        "the sleeve is too long: it may have at most {most_rows} rows, and has {rows}"
    }
  }
}

fn rows_left(rows: Int, asked_band: Int) -> Text {
  if asked_band == 0 { "{rows}" } else { "{max(rows - asked_band, 0)} after its straight rows" }
}
