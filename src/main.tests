// The tests in end_to_end/ use these to run the real main, and the real Python module, on a
// simulated machine.
import server/scenarios { CommandResult, run_command }

// Gauges, as options. At the last two, a centimeter is two stitches or rows, or one.
pub const at_dk = "--stitches 22 --rows 30 --over 10"
pub const at_worsted = "--stitches 20 --rows 28 --over 10"
pub const at_square = "--stitches 20 --rows 20 --over 10"
pub const at_one_per_cm = "--stitches 10 --rows 10 --over 10"

// Runs the program on a new machine, whose only file is the chart.
pub fn run_sleeves(arguments: Str, chart: Str, saved_as: Str = "chart.csv") -> CommandResult {
  var result = CommandResult {}
  scenarios.run(main, autostart: false, files: [(saved_as, chart)], () => {
    result = run_command(arguments)
  })

  result
}

// A run that gives no pattern, and just this message.
pub fn refused(message: Str) -> CommandResult {
  CommandResult { exit_code: 2, stderr: "sleeves: {message}\n" }
}
