// Reads the designer's size chart: a CSV file with the columns size, cuff, upper_arm and length.
import csv
import ./measurements { Measure, Measurements }

pub data SleeveSize { name: Text, measurements: Measurements }

pub data BadChart { message: Text }

type Name = Text
  where not it.is_blank() and not it.chars.any(c => c.is_unsafe_to_print()),
    "must be a name with no line breaks"

data Row { size: Name, cuff: Measure, upper_arm: Measure, length: Measure }

Row is csv.Csv

// Returns the sizes in the chart's order.
pub fn read(text: Str) -> List<SleeveSize> {
  read_sizes(text) catch e {
    fail match e {
      BadChart(problem) => problem
      csv.ParseError(problem) => BadChart { message: "{problem}" }
      csv.RecordError(problem) => BadChart { message: "{problem}" }
    }
  }
}

fn read_sizes(text: Str) -> List<SleeveSize> {
  var reader = csv.named_reader(text, ',')
  reader.rename_columns(heading => heading.trim().lower_ascii().replace(" ", "_"))

  var sizes = List<SleeveSize>(), names = Set<Text>()
  while reader.next() {
    // A spreadsheet saves an empty row as a line of commas.
    if reader.row.all(cell => cell.is_blank()) { continue }

    Row { size, cuff, upper_arm, length } =
      reader.decode<Row>(csv.RecordOptions { trim_cells: true })
    if not names.add(size) {
      fail BadChart { message: "size: {size} is listed twice, on line {reader.line}" }
    }

    sizes.push(SleeveSize { name: size, measurements: Measurements { cuff, upper_arm, length } })
  }

  if sizes.is_empty() { fail BadChart { message: "the chart has no sizes" } }
  sizes
}
