// The README's examples are read from it, and run.
import server/scenarios { CommandResult }
import ../instructions
import ../knitter { knit }
import ../main { run_sleeves }

const readme: Str = embed "../../README.md"
const pullover: Str = embed "../../examples/pullover.csv"

// Returns the README's indented blocks, without that indent.
fn readme_examples() -> List<Text> {
  blocks = readme.split_text("\n\n").filter(block => block.starts_with("    "))
  blocks.map(block => block.lines().map(line => "{line[4..]}\n").join(""))
}

test "the README's example does what it shows" with scenarios {
  examples = readme_examples()
  [chart, command, size_s, table_excerpt, band_command, banded_s] =
    examples[..6] else panic("expected six blocks before publishing")
  [publish_command, measurements, key, work] = examples[6..] else panic("expected four more blocks")
  expect chart == pullover

  arguments = command.trim().strip_prefix("tmp/main ") else panic("expected a command")
  plain = run_sleeves(arguments, pullover, "examples/pullover.csv")
  expect plain.exit_code == 0 and plain.stderr == ""
  expect plain.stdout.starts_with("{instructions.key}\n{size_s}\n")

  // A knitter who has only this printout can make every size.
  parts = plain.stdout.split_text("\n\nSize ").list()
  knitted = parts[1..].map(part => knit(parts[0], part.cut('\n').1 else ""))
  expect knitted.map(counts => (counts[0], counts[counts.size - 1], counts.size - 1))
    == [(44, 66, 130), (48, 74, 130), (51, 83, 132)]

  compared = run_sleeves("--compare {arguments}", pullover, "examples/pullover.csv")
  expect compared.exit_code == 0 and compared.stderr == ""
  (first_size, _) = compared.stdout.cut_text("\nSize M\n")
  (table_start, some(later_row)) = table_excerpt.cut_text("...\n") else panic("expected a gap")
  expect first_size.starts_with("{instructions.key}\n{size_s}\n{table_start}")
  expect first_size.contains("\n{later_row}")

  banded =
    run_sleeves(band_command.trim().trim_prefix("tmp/main "), pullover, "examples/pullover.csv")
  expect banded.exit_code == 0 and banded.stderr == ""
  expect banded.stdout.starts_with("{instructions.key}\n{banded_s}\n")

  expect run_sleeves(
    publish_command.trim().trim_prefix("tmp/main "),
    pullover,
    "examples/pullover.csv",
  ) == CommandResult { stdout: "{measurements}\n{key}\n{work}" }
}
