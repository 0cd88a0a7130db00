import ./measurements { Measurements, Number }
import ./samples { dk, sleeve_with }
import ./sizing

test "a sleeve is measured by its counts, in either unit" {
  large = sleeve_with(pairs: 16, rows: 132, cast_on: 51)
  expect measure(large, dk, :cm, :cm) == Lengths { cuff: 23, upper_arm: 37.5, length: 44 }
  expect measure(large, dk, :cm, :inch) == Lengths { cuff: 9.25, upper_arm: 14.75, length: 17.25 }
}

test "a published length that ties rounds up" {
  expect length_of(81, 40, 10, :cm, :cm) == 20.5     // 20.25 cm
  expect length_of(57, 32, 4, :inch, :inch) == 7.25  // 7.125 in
  expect length_of(100, 32, 4, :inch, :cm) == 32     // 12.5 in, or 31.75 cm
  expect length_of(127, 400, 1, :cm, :inch) == 0.25  // 0.3175 cm, or 0.125 in
}

test "the other unit is rounded from the exact length" {
  // 7.125 in is 18.0975 cm, but the 7.25 in that it's published as would be 18.415.
  expect length_of(57, 32, 4, :inch, :cm) == 18
}

const most = Number.units(Int.max_value())

test "the largest and smallest sizes can be measured" {
  gauge = Gauge {
    stitches: each(0.0001, 1.5, 10_000, most),
    rows: each(0.0001, 1, most),
    over: each(0.0001, 1, most.div(2, :down), most),
  }

  width: Measure = each(0.0001, 1, most)
  length: Measure = each(0.0001, 1, most)
  expect_measured(gauge, Measurements { cuff: width, upper_arm: width, length })
}

// This sleeve is straight, and as long as the gauge square, so that it can usually be knitted.
test "a sleeve of any width can be measured" (stitches: Measure, over: Measure, width: Measure) {
  expect_measured(
    Gauge { stitches, rows: 30, over },
    Measurements { cuff: width, upper_arm: width, length: over },
  )
}

// The claims only cover calls that return, so this is mainly to show that nothing overflows.
fn expect_measured(gauge: Gauge, measurements: Measurements) {
  sized = sizing.size_sleeve(gauge, measurements, asked_band: 0) catch _ { return }
  width = F64(sized.top) * F64(gauge.over.units) / F64(gauge.stitches.units)
  length = F64(sized.rows) * F64(gauge.over.units) / F64(gauge.rows.units)
  for (chart_unit, unit, scale, allowed) in [
    (Unit.cm, Unit.cm, 1.0, 0.25),
    (Unit.cm, Unit.inch, 1.0 / 2.54, 0.125),
    (Unit.inch, Unit.cm, 2.54, 0.25),
    (Unit.inch, Unit.inch, 1.0, 0.125),
  ] {
    lengths = measure(sized, gauge, chart_unit, unit)
    expect is_near(lengths.upper_arm, width * scale, allowed)
    expect is_near(lengths.length, length * scale, allowed)
  }
}

fn is_near(stated: Length, exact: F64, allowed: F64) -> Bool {
  float_error = exact * 1e-14
  (F64(stated.units) / 100.0 - exact).abs() <= allowed + float_error
}
