// Measures the knitted sleeve: what its counts make at the gauge, rounded for publishing.
import cli
import ./measurements { Gauge, Measure }
import ./sleeve { Sleeve }

// A length is rounded to a whole number of steps, such as half centimeters.
pub table Unit | symbol: Str | hundredths_of_cm: Int | steps: Int {
  cm           | "cm"        | 100                   | 2
  inch         | "in"        | 254                   | 4
}

pub Unit is cli.Cli { inch as "in" }

pub type Length = Decimal(2)

pub data Lengths { cuff: Length, upper_arm: Length, length: Length }

// The gauge is in `chart_unit`, and the result is in `unit`. The sleeve has to have been sized at
// this gauge, which is what keeps its lengths within a number's range.
pub fn measure(sleeve: Sleeve, gauge: Gauge, chart_unit: Unit, unit: Unit) -> Lengths {
  claim is_rounded(result.cuff, unit, sleeve.cast_on, gauge.stitches, gauge.over, chart_unit)
  claim is_rounded(result.upper_arm, unit, sleeve.top, gauge.stitches, gauge.over, chart_unit)
  claim is_rounded(result.length, unit, sleeve.rows, gauge.rows, gauge.over, chart_unit)

  Lengths {
    cuff: length_of(sleeve.cast_on, gauge.stitches, gauge.over, chart_unit, unit),
    upper_arm: length_of(sleeve.top, gauge.stitches, gauge.over, chart_unit, unit),
    length: length_of(sleeve.rows, gauge.rows, gauge.over, chart_unit, unit),
  }
}

fn length_of(
  count: Int,
  swatch_count: Measure,
  over: Measure,
  chart_unit: Unit,
  unit: Unit,
) -> Length {
  require count > 0
  claim is_rounded(result, unit, count, swatch_count, over, chart_unit)

  // The exact length is this fraction of steps. Adding half a step rounds it to the nearest.
  numerator = i128(count) * over.units * chart_unit.hundredths_of_cm * unit.steps
  denominator = i128(swatch_count.units) * unit.hundredths_of_cm
  steps = Int((2 * numerator + denominator) / (2 * denominator))
  Length.units(steps * (100 / unit.steps))
}

// Says that the length is in half centimeters or quarter inches, and within a quarter of a
// centimeter or an eighth of an inch of count * over / swatch_count. It's only that far off if it's
// above. A Length has 100 units to the whole.
spec fn is_rounded(
  length: Length,
  unit: Unit,
  count: Int,
  swatch_count: Measure,
  over: Measure,
  chart_unit: Unit,
) -> Bool {
  // These are in micrometers, and multiplied by swatch_count so that nothing is divided.
  exact = count * over.units * if chart_unit is :inch { 25_400 } else { 10_000 }
  stated = length.units * swatch_count.units * if unit is :inch { 254 } else { 100 }
  allowed = swatch_count.units * if unit is :inch { 25_400 / 8 } else { 10_000 / 4 }
  step = if unit is :inch { 25 } else { 50 }
  length.units % step == 0 and exact - allowed < stated <= exact + allowed
}
