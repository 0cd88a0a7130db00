// sleeves --stitches N --rows N --over LENGTH [--compare] CHART
//
// Prints the sleeve shaping for every size in a chart.
import cli
import io
import system
import ./measurements { Gauge, Measure }
import ./pattern
import ./size_chart

// Writes evenly spread sleeve shaping for each size in CHART, a CSV file with the columns size,
// cuff, upper_arm and length. Give every length in the same unit.
data Options {
  chart: cli.File,
  stitches: Measure,  // the stitches across your gauge square
  rows: Measure,      // the rows up your gauge square
  over: Measure,      // the side of that square, such as 10 for cm or 4 for inches
  compare: Bool,      // also show the old and new stitch counts, row by row
}

Options is cli.Cli { chart as "CHART", over as "--over LENGTH" }

const size_has_problem: u8 = 1
const bad_input: u8 = 2
const output_lost: u8 = 3

// Prints the message on standard error, with any control characters escaped, and returns the code.
fn report(exit_code: u8, message: Str) -> u8 {
  io.report(exit_code, "sleeves: {system.unquoted_line(message)}")
}

fn main() -> u8 {
  options = cli.read<Options>("sleeves") catch e { return cli.report(e) }
  chart = io.read_text(options.chart.path()) catch e { return report(bad_input, "{e}") }
  sizes = size_chart.read(chart) catch e { return report(bad_input, e.message) }

  gauge = Gauge { stitches: options.stitches, rows: options.rows, over: options.over }
  written = pattern.write(gauge, sizes, with_comparison: options.compare)
  io.with_stdout(add => add(written.text)) catch e {
    return report(output_lost, "the output is incomplete: {e}")
  }

  var exit_code: u8 = 0
  for problem in written.problems { exit_code = report(size_has_problem, problem) }
  exit_code
}
