// Reads the designer's size chart: a CSV file with the columns size, cuff, upper_arm and length.
//
// This finds the rows and columns. What a cell may hold is up to names.stet and measurements.stet.
import csv
import ./measurements { Measure, Measurements, read_measure }
import ./names { Name }

pub data SleeveSize { name: Name, measurements: Measurements }

pub data BadChart { message: Text }

// What's wrong with the row that's being read. The hint goes after its line number.
data BadRow { problem: Text, hint: Text = "" }

// Where our four columns are, among the `count` that the chart has.
data Columns { count: Int, size: Int, cuff: Int, upper_arm: Int, length: Int }

const padding = ascii_set(" \t")

// Returns the sizes in the chart's order.
pub fn read(text: Str, is_for_publishing: Bool = false) -> List<SleeveSize> {
  claim if succeeds and is_for_publishing {
    every size in result { names.is_one_item(size.name) }
  }

  var reader = csv.reader(text, ',')
  sizes = read_sizes(edit reader, is_for_publishing) catch e {
    message = match e {
      BadRow(row) => "{row.problem}, on line {reader.line}{row.hint}"
      csv.ParseError(error) => "{error}"
    }

    fail BadChart { message }
  }

  if sizes.is_empty() { fail BadChart { message: "the chart has no sizes" } }
  sizes
}

// This finds its own columns, since csv.named_reader refuses rows and columns that we ignore.
fn read_sizes(edit reader: csv.Reader, is_for_publishing: Bool) -> List<SleeveSize> {
  if not next_filled_row(edit reader) { return [] }
  columns = find_columns(reader.row)

  var sizes = List<SleeveSize>(), listed = names.Listed()
  while next_filled_row(edit reader) {
    row = reader.row
    if row.size != columns.count {
      fail BadRow { problem: "a row has a different number of cells than the header" }
    }

    ours = [columns.size, columns.cuff, columns.upper_arm, columns.length]
    if ours.all(column => row[column].is_blank()) { continue }

    sizes.push(read_size(row, columns, edit listed, is_for_publishing))
  }

  sizes
}

// A mistake in a measurement is reported after one in the name itself, but before a repeat.
fn read_size(
  row: [Text],
  columns: Columns,
  edit listed: names.Listed,
  is_for_publishing: Bool,
) -> SleeveSize {
  name = names.read(cell_at(row, columns.size), is_for_publishing) catch e {
    fail bad_cell("size", e.problem)
  }

  measurements = Measurements {
    cuff: measure_at(row, columns.cuff, "cuff"),
    upper_arm: measure_at(row, columns.upper_arm, "upper_arm"),
    length: measure_at(row, columns.length, "length"),
  }

  listed.add(name) catch e { fail bad_cell("size", e.problem) }
  SleeveSize { name, measurements }
}

fn measure_at(row: [Text], column: Int, heading: Str) -> Measure {
  read_measure(cell_at(row, column)) catch e { fail bad_cell(heading, e.problem) }
}

fn cell_at(row: [Text], column: Int) -> Str { row[column].trim_chars(padding) }

fn bad_cell(heading: Str, problem: Str) -> BadRow { BadRow { problem: "{heading}: {problem}" } }

// A spreadsheet saves an empty row as a line of commas.
fn next_filled_row(edit reader: csv.Reader) -> Bool {
  while reader.next() {
    if reader.row.any(cell => could_hide_a_row(cell)) {
      fail BadRow {
        problem: "a cell has both a line break and a comma, as when a stray quote joins two rows",
      }
    }

    if reader.row.any(cell => not cell.is_blank()) { return true }
  }

  false
}

// To CSV, all that's between two ditto marks is one quoted cell, in whichever column they are.
fn could_hide_a_row(cell: Str) -> Bool { cell.has(',') and (cell.has('\n') or cell.has('\r')) }

fn find_columns(headings: [Text]) -> Columns {
  Columns {
    count: headings.size,
    size: find_column(headings, "size"),
    cuff: find_column(headings, "cuff"),
    upper_arm: find_column(headings, "upper_arm"),
    length: find_column(headings, "length"),
  }
}

fn find_column(headings: [Text], wanted: Str) -> Int {
  tidied = headings.map(heading => heading.trim().lower_ascii().replace(" ", "_"))
  if tidied.count(heading => heading == wanted) > 1 {
    fail bad_cell(wanted, "two columns have this name")
  }

  if tidied.find(wanted) is some(column) { return column }

  has_other_separator = headings.any(heading => heading.has(';') or heading.has('\t'))
  fail BadRow {
    problem: "{wanted}: there's no column with this name",
    hint: if has_other_separator { " (cells must be separated by commas)" } else { "" },
  }
}
