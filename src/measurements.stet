// What the designer gives us. Every length is in one unit of her choice, such as cm or inches.

// Four places are enough to write a sixteenth of an inch exactly.
pub type Number = Decimal(4)
pub type Measure = Number where it > 0, "must be above 0"

// The stitches and rows in a square of fabric whose side is `over`.
pub data Gauge { stitches: Measure, rows: Measure, over: Measure }

// The finished circumferences, and the length from the top of the cuff to the underarm.
pub data Measurements { cuff: Measure, upper_arm: Measure, length: Measure }
