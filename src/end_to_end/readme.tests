// The README's examples are read from it, and run.
import server/scenarios { CommandResult }
import ../instructions
import ../knitter { knit }
import ../main { run_sleeves }

const readme: Str = embed "../../README.md"
const pullover: Str = embed "../../examples/pullover.csv"

// Each example is an indented block, which is found by its section and its first words.
table Example     | section: Str            | first_words: Str {
  chart           | "Writing the chart"     | "size,"
  command         | "Running it"            | "tmp/main "
  size_s          | "Running it"            | "Size S"
  table_excerpt   | "Comparing old and new" | "  Row "
  band_command    | "A band above the cuff" | "tmp/main "
  banded_s        | "A band above the cuff" | "Size S"
  publish_command | "Publishing"            | "tmp/main "
  published_text  | "Publishing"            | "Sizes: "
}

fn Example.shown(self) -> Text {
  section = readme.split_text("\n## ").first_where(part => part.starts_with("{@section}\n"))
    else panic("the README has no section {@section}")
  examples_in(section).first_where(example => example.starts_with(@first_words))
    else panic("{@section} has no example that begins with {@first_words}")
}

fn Example.run(self, more_options: Str = "") -> CommandResult {
  arguments = @shown().trim().trim_prefix("tmp/main ")
  run_sleeves("{more_options} {arguments}", pullover, saved_as: "examples/pullover.csv")
}

// Returns the indented blocks, without that indent. An empty line doesn't end a block.
fn examples_in(text: Str) -> List<Text> {
  var examples = List<Text>(), is_in_example = false
  for paragraph in text.split_text("\n\n") {
    is_indented = paragraph.starts_with("    ")
    if is_indented {
      lines = paragraph.lines().map(line => "{line[4..]}\n").join("")
      if is_in_example {
        examples[examples.size - 1].add("\n{lines}")
      } else {
        examples.push(lines)
      }
    }

    is_in_example = is_indented
  }

  examples
}

test "the README has no example that these tests leave out" {
  expect examples_in(readme).sorted() == Example.all.map(example => example.shown()).sorted()
}

test "the README's chart is examples/pullover.csv" { expect Example.chart.shown() == pullover }

test "the README's first command prints what it shows, and every size can be knitted"
    with scenarios {
  result = Example.command.run()
  expect result.exit_code == 0 and result.stderr == ""
  expect result.stdout.starts_with("{instructions.key}\n{Example.size_s.shown()}\n")

  // A knitter who has only this printout can make every size.
  parts = result.stdout.split_text("\n\nSize ").list()
  knitted = parts[1..].map(part => knit(parts[0], part.cut('\n').1 else ""))
  expect knitted.map(counts => (counts[0], counts[counts.size - 1], counts.size - 1))
    == [(44, 66, 130), (48, 74, 130), (51, 83, 132)]
}

test "--compare prints the rows of the README's table" with scenarios {
  result = Example.command.run("--compare")
  expect result.exit_code == 0 and result.stderr == ""

  (first_size, _) = result.stdout.cut_text("\nSize M\n")
  excerpt = Example.table_excerpt.shown()
  (table_start, some(later_row)) = excerpt.cut_text("...\n") else panic("expected a gap")
  expect first_size.starts_with("{instructions.key}\n{Example.size_s.shown()}\n{table_start}")
  expect first_size.contains("\n{later_row}")
}

test "the README's command with a band prints what it shows" with scenarios {
  result = Example.band_command.run()
  expect result.exit_code == 0 and result.stderr == ""
  expect result.stdout.starts_with("{instructions.key}\n{Example.banded_s.shown()}\n")
}

test "the README's command for publishing prints what it shows" with scenarios {
  expect Example.publish_command.run() == CommandResult { stdout: Example.published_text.shown() }
}
