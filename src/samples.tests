// The gauges and sleeves that several modules' tests use.
import ./calculator { Counts }
import ./measurements { Gauge }
import ./sleeve { AskedBand, Sleeve }

pub const dk = Gauge { stitches: 22, rows: 30, over: 10 }
pub const worsted = Gauge { stitches: 20, rows: 28, over: 10 }

// At this gauge, a centimeter is two stitches or two rows.
pub const square = Gauge { stitches: 20, rows: 20, over: 10 }

// These go as far as the longest sleeve does.
pub type Pairs = Int where 0 <= it <= 5_000
pub type RightSideRows = Int where 1 <= it <= 5_000

pub fn sleeve_with(pairs: Int, rows: Int, asked_band: AskedBand = 0, cast_on: Int = 40) -> Sleeve {
  Sleeve(Counts { cast_on, top: cast_on + 2 * pairs, rows }, asked_band)
}
