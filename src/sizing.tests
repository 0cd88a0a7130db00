import ./samples { worsted }
import ./sleeve { Unknittable }

const medium = Measurements { cuff: 22, upper_arm: 34, length: 40 }

test "a size gets the old calculator's counts" {
  sleeve = size_sleeve(worsted, medium, asked_band: 0)
  expect (sleeve.cast_on, sleeve.top, sleeve.rows) == (44, 68, 112)
}

test "a short, wide size has too few rows" {
  short = Measurements { ..medium, length: 8 }
  expect size_sleeve(worsted, short, asked_band: 0) fails Unknittable.too_few_rows(12, 22, 0)
}

test "straight rows change none of a size's counts" {
  sleeve = size_sleeve(worsted, medium, asked_band: 88)
  expect (sleeve.cast_on, sleeve.top, sleeve.rows, sleeve.band) == (44, 68, 112, 88)
  expect size_sleeve(worsted, medium, asked_band: 89) fails Unknittable.too_few_rows(12, 112, 89)
}

test "counts that don't fit the measurements are refused" {
  wrong = each(
    Counts { cast_on: 42, top: 68, rows: 112 },
    Counts { cast_on: 44, top: 70, rows: 112 },
    Counts { cast_on: 44, top: 68, rows: 110 },
  )
  OldCalculator.size_sleeve.answer_next(wrong)
  expect size_sleeve(worsted, medium, asked_band: 0) fails SizingError.miscounted(_)
}

test "counts that are close, but not in pairs, are refused" {
  OldCalculator.size_sleeve.answer_next(Counts { cast_on: 44, top: 69, rows: 112 })
  expect size_sleeve(worsted, medium, asked_band: 0) fails Unknittable.unpaired(25)
}

test "a count too large for a number is refused" {
  gauge = Gauge { ..worsted, over: 0.0001 }
  huge = Measurements { ..medium, length: 900_000_000_000_000 }
  expect size_sleeve(gauge, huge, asked_band: 0) fails SizingError.too_large
}

test "the real calculator always passes the checks" (gauge: Gauge, measurements: Measurements) {
  _ = size_sleeve(gauge, measurements, asked_band: 0) catch e {
    match e {
      SizingError(error) => expect error is :too_large
      Unknittable(reason) => expect reason is not (:unpaired(_) | :odd_rows(_))
    }

    return
  }
}
