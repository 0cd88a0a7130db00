// sleeves --stitches N --rows N --over LENGTH [--straight N] [--compare] [--publish cm|in] CHART
//
// Prints the sleeve shaping for every size in a chart.
import cli
import io
import system
import ./finished { Unit }
import ./measurements { Gauge, Measure }
import ./names
import ./ordinary
import ./pattern { Section }
import ./published
import ./size_chart
import ./sleeve { AskedBand }

// Writes evenly spread sleeve shaping for each size in CHART, a CSV file with the columns size,
// cuff, upper_arm and length. Give every length in the same unit.
data Options {
  chart: cli.File,
  stitches: Measure,        // the stitches across your gauge square
  rows: Measure,            // the rows up your gauge square
  over: Measure,            // the side of that square, such as 10 for cm or 4 for inches
  straight: AskedBand = 0,  // keep the first N rows above the cuff free of increases
  compare: Bool,            // also show the old and new stitch counts, row by row
  publish: Unit?,           // print one text for all sizes, from a chart and gauge in this unit
}

Options is cli.Cli {
  chart as "CHART", over as "--over LENGTH", publish as "--publish UNIT"
}

const size_has_problem: u8 = 1
const bad_input: u8 = 2
const output_lost: u8 = 3

// Prints the message on standard error, with any control characters escaped, and returns the code.
fn report(exit_code: u8, message: Str) -> u8 {
  io.report(exit_code, "sleeves: {system.unquoted_line(message)}")
}

fn main() -> u8 {
  // Only --help, or a mistake in the options or the chart, stops the pattern from being written.
  claim pattern.plan returned _
    or cli.read<Options> failed _
    or ((io.read_text failed _ or size_chart.read failed _) and result == 2)

  // Once the chart is read, the pattern is written for all of its sizes, with the options that are
  // given.
  claim after size_chart.read(_, _) returned _ { pattern.plan returned _ }
  claim before pattern.plan(gauge, sizes, with_comparison, asked_band) {
    (any size_chart.read(_, _) returned listed { listed == sizes })
      and any cli.read<Options>(_, _, _, _, _) returned options {
        (gauge.stitches, gauge.rows, gauge.over) == (options.stitches, options.rows, options.over)
          and with_comparison == options.compare
          and asked_band == options.straight
      }
  }

  // Every published name takes just one place in the list of sizes.
  claim before published.write(_, _, sections) {
    every section in sections { names.is_one_item(section.name) }
  }

  // Exactly that pattern is printed, and the exit code says whether anything was withheld.
  claim every pattern.plan(gauge, _, _, _) returned sections {
    every cli.read<Options>(_, _, _, _, _) returned options {
      if io.with_stdout failed _ {
        result == 3
      } else {
        result == exit_code_for(sections) and match options.publish {
          some(unit) => io.printed() == published.write(gauge, unit, sections).bytes
          none => io.printed() == ordinary.full_text(sections)
        }
      }
    }
  }

  options = cli.read<Options>("sleeves") catch e { return cli.report(e) }
  chart = io.read_text(options.chart.path()) catch e { return report(bad_input, "{e}") }
  sizes = size_chart.read(chart, is_for_publishing: options.publish is not none) catch e {
    return report(bad_input, e.message)
  }

  gauge = Gauge { stitches: options.stitches, rows: options.rows, over: options.over }
  sections =
    pattern.plan(gauge, sizes, with_comparison: options.compare, asked_band: options.straight)
  {
    match options.publish {
      some(unit) => print_text(published.write(gauge, unit, sections))
      none => ordinary.print(sections)
    }
  } catch e {
    return report(output_lost, "the output is incomplete: {e}")
  }

  report_problems(sections)
}

fn print_text(text: Str) { io.with_stdout(add => add(text)) }

// Returns the exit code.
fn report_problems(sections: [Section]) -> u8 {
  claim result == exit_code_for(sections)

  var exit_code: u8 = 0
  for section in sections {
    problem = section.problem() else continue
    exit_code = report(size_has_problem, "size {section.name.text}: {problem}")
  }

  exit_code
}

spec fn exit_code_for(sections: [Section]) -> Int {
  if sections.all(section => section.problem() is none) { 0 } else { 1 }
}
