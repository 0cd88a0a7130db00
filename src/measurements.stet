// What the designer gives us. Every length is in one unit of her choice, such as cm or inches.

// Four places are enough to write a sixteenth of an inch exactly.
pub type Number = Decimal(4)
pub type Measure = Number where it > 0, "must be above 0"

// A Number is held as a count of its smallest units, and this many of them make 1.
pub const units_per_whole = 10.pow(Number.places)

// The stitches and rows in a square of fabric whose side is `over`.
pub data Gauge { stitches: Measure, rows: Measure, over: Measure }

// The finished circumferences, and the length from the top of the cuff to the underarm.
pub data Measurements { cuff: Measure, upper_arm: Measure, length: Measure }

pub data BadMeasure { problem: Text }

pub fn read_measure(cell: Str) -> Measure {
  wanted = "must be a number with at most {Number.places} decimal places"
  if cell.is_empty() { fail BadMeasure { problem: "is empty, but {wanted}" } }
  if not is_properly_written(cell) { fail BadMeasure { problem: wanted } }

  too_small = "must be above 0"
  if cell.starts_with("-") { fail BadMeasure { problem: too_small } }
  number = Number.read(cell) else fail BadMeasure { problem: "is too large" }
  Measure.of(number) else fail BadMeasure { problem: too_small }
}

// Number.read doesn't say why it refuses a cell, and would take a slip of the finger, such as 4e3,
// for 4,000.
fn is_properly_written(cell: Str) -> Bool {
  unsigned = cell.strip_prefix("-") else cell.trim_prefix("+")
  (whole, after_point) = unsigned.cut('.')
  fraction = after_point else ""
  digits = "{whole}{fraction}"
  not digits.is_empty()
    and digits.bytes.all(byte => byte.is_digit())
    and decimal_places(fraction) <= Number.places
}

// Zeros at the end don't count.
fn decimal_places(fraction: Str) -> Int { fraction.trim_end_chars("0").size }
