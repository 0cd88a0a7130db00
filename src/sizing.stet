// Asks the old calculator for a size's counts, and checks them before anything relies on them.
import ./calculator { Counts, OldCalculator }
import ./measurements { Gauge, Measure, Measurements, units_per_whole }
import ./sleeve {
  AskedBand, Sleeve, Unknittable, has_band, has_counts, has_too_few_rows, is_knittable, is_too_long,
}

pub type SizingError = too_large | calculator_failed(message: Text) | miscounted(Counts)

pub fn size_sleeve(gauge: Gauge, measurements: Measurements, asked_band: AskedBand) -> Sleeve {
  // Python is asked about this size, unless there's a count that no number could hold.
  claim OldCalculator.size_sleeve.calls.size
    == if is_countable(gauge, measurements) { 1 } else { 0 }
  claim before OldCalculator.size_sleeve(asked_gauge, asked) {
    asked_gauge == gauge and asked == measurements
  }

  claim if succeeds { OldCalculator.size_sleeve returned _ }

  // Whatever Python answers, its counts are kept just when they fit and can be knitted.
  claim every OldCalculator.size_sleeve(_, _) returned counts {
    succeeds == (fits(counts, gauge, measurements) and is_knittable(counts, asked_band))
      and if succeeds { has_counts(result, counts) and has_band(result, asked_band) }
  }

  // Too few rows are called that.
  claim every OldCalculator.size_sleeve(_, _) returned counts {
    if fits(counts, gauge, measurements) and has_too_few_rows(counts, asked_band) {
      fails Unknittable.too_few_rows(pairs, rows, reported)
        and 2 * pairs == counts.top - counts.cast_on
        and rows == counts.rows
        and reported == asked_band
    }
  }

  // So is a sleeve that's too long.
  claim every OldCalculator.size_sleeve(_, _) returned counts {
    if fits(counts, gauge, measurements) and is_too_long(counts, asked_band) {
      fails Unknittable.too_long(rows) and rows == counts.rows
    }
  }

  // These come first, so that Python is never asked for a count that's too large to return.
  cast_on = allowed_counts(measurements.cuff, gauge.stitches, gauge.over)
  top = allowed_counts(measurements.upper_arm, gauge.stitches, gauge.over)
  rows = allowed_counts(measurements.length, gauge.rows, gauge.over)

  counts = OldCalculator.size_sleeve(gauge, measurements) catch e {
    fail SizingError.calculator_failed(e.message)
  }

  if not (cast_on.has(counts.cast_on) and top.has(counts.top) and rows.has(counts.rows)) {
    fail SizingError.miscounted(counts)
  }

  Sleeve(counts, asked_band)
}

// Says that each count is within one of its measurement at this gauge.
pub spec fn fits(counts: Counts, gauge: Gauge, measurements: Measurements) -> Bool {
  is_within_one(counts.cast_on, measurements.cuff, gauge.stitches, gauge.over)
    and is_within_one(counts.top, measurements.upper_arm, gauge.stitches, gauge.over)
    and is_within_one(counts.rows, measurements.length, gauge.rows, gauge.over)
}

pub spec fn is_countable(gauge: Gauge, measurements: Measurements) -> Bool {
  is_below_largest_int(measurements.cuff, gauge.stitches, gauge.over)
    and is_below_largest_int(measurements.upper_arm, gauge.stitches, gauge.over)
    and is_below_largest_int(measurements.length, gauge.rows, gauge.over)
}

spec fn is_below_largest_int(length: Measure, swatch_count: Measure, over: Measure) -> Bool {
  length.units * swatch_count.units < Int.max_value() * over.units * 10_000
}

// Says that count - 1 <= length * swatch_count / over <= count + 1, with no rounding. A Number has
// 10,000 units to the whole.
spec fn is_within_one(count: Int, length: Measure, swatch_count: Measure, over: Measure) -> Bool {
  per_count = over.units * 10_000
  (count - 1) * per_count <= length.units * swatch_count.units <= (count + 1) * per_count
}

data Allowed { fewest: Int, most: Int }

fn Allowed.has(self, count: Int) -> Bool { @fewest <= count <= @most }

// Rounding to a pair of stitches or rows moves a count by as much as one, and no further.
fn allowed_counts(length: Measure, swatch_count: Measure, over: Measure) -> Allowed {
  claim succeeds == is_below_largest_int(length, swatch_count, over)
  claim if succeeds {
    every count: Int {
      result.has(count) == is_within_one(count, length, swatch_count, over)
    }
  }

  exact = i128(length.units) * swatch_count.units
  per_count = i128(over.units) * units_per_whole
  fewest = Int.of((exact + per_count - 1) / per_count - 1) else fail SizingError.too_large
  most = Int.of(exact / per_count + 1) else fail SizingError.too_large
  Allowed { fewest, most }
}

pub SizingError is Shown {
  fn text(self) -> Text {
    match self {
      :too_large => "the measurements are too large to count at this gauge"
      :calculator_failed(message) => "the old calculator failed: {message}"
      :miscounted(counts) =>
        "the old calculator's counts ({counts.cast_on} to {counts.top} sts over {counts.rows} "
          + "rows) don't fit the measurements"
    }
  }
}
