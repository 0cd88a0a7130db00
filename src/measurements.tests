// Each measurement is tried in a whole chart, so that its column and line are checked too.
import ./size_chart { heading, refusal }

// The ways to write a number of ten-thousandths that has no sign.
fn spellings(units: i128) -> List<Text> {
  full = "{units / 10_000}.{Int(units % 10_000).zero_pad(4)}"
  padding_zeros = "0".repeat(30)
  [
    full,
    full.without_trailing_zeros(),
    full.trim_chars("0") + "0",
    "{padding_zeros}{full}{padding_zeros}",
  ]
}

test "a measurement is read exactly, or refused for what's wrong with it" (drawn: u64) {
  largest: i128 = 9_223_372_036_854_775_807
  units = each(i128(drawn), i128(drawn) * 1_000_000_000_000, 0, largest, largest + 1, largest + 2)
  sign = each("", "+", "-")
  for digits in spellings(units) {
    chart = "{heading}S,20,30,{sign}{digits}"
    if sign == "-" or units == 0 {
      expect refusal(chart) == "length: must be above 0, on line 2"
    } else if units > largest {
      expect refusal(chart) == "length: is too large, on line 2"
    } else {
      expect size_chart.read(chart)[0].measurements.length.units == Int(units)
    }
  }
}

test "a huge measurement is reported under its own column, however long it is" {
  (sign, problem) = each(("", "is too large"), ("-", "must be above 0"))
  huge = "{sign}{"9".repeat(each(15, 40, 5000))}{each("", ".")}"
  expect refusal("{heading}S,{huge},30,44") == "cuff: {problem}, on line 2"
  expect refusal("{heading}S,20, {huge} ,44") == "upper_arm: {problem}, on line 2"
  expect refusal("{heading}S,20,30,{huge}") == "length: {problem}, on line 2"
}

test "a measurement that isn't properly written is told so, whatever its size" {
  digits = each("", "44", "50123456789005012345678900")
  flawed = each(
    "{digits}.00001",
    "{digits}cm",
    "{digits}.5.5",
    "{digits}.-5",
    "{digits}1e3",
    "{digits}.5E1",
    "{digits}1 000",
    "+-{digits}1",
    "++{digits}1",
    "x{digits}",
    ".",
  )
  expect refusal("{heading}S,20,30,{each("", "+", "-")}{flawed}")
    == "length: must be a number with at most 4 decimal places, on line 2"
}
