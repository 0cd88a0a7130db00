pub const heading = "size,cuff,upper_arm,length\n"

pub fn refusal(text: Str) -> Text {
  _ = read(text) catch e { return e.message }
  "accepted"
}

// Only the names module can make a Name, so this gives each as its text.
fn sizes_in(text: Str) -> List<(Text, Measurements)> {
  read(text).map(size => (size.name.text, size.measurements))
}

test "sizes are read in order" {
  expect sizes_in(heading + "S,20,30.5,44\n2XL,8.0625,17,18\n") == [
    ("S", Measurements { cuff: 20, upper_arm: 30.5, length: 44 }),
    ("2XL", Measurements { cuff: 8.0625, upper_arm: 17, length: 18 }),
  ]
}

test "a spreadsheet's headings, spaces, empty rows and other columns are accepted" {
  expect read("Length, Upper Arm,Notes,Cuff,Size\r\n,,,,\r\n44, 30 ,snug,20, S\r\n")
    == read(heading + "S,20,30,44")
}

test "an empty row is ignored above the headings, or with too few cells" {
  expect read(",,,\n{heading}S,20,30,44\n") == read(heading + "S,20,30,44")
  expect read(heading + "S,20,30,44\n  \n,,\n") == read(heading + "S,20,30,44")
}

test "other columns may share a heading, or have a note on a row of its own" {
  chart = each(
    "size,cuff,unit,upper_arm,unit,length,unit\nS,20,cm,30,cm,44,cm",
    "size,cuff,upper_arm,length,notes\nS,20,30,44,\n,,,,all in cm",
  )
  expect read(chart) == read(heading + "S,20,30,44")
}

test "a decimal comma spills into a notes column, as the README warns" {
  expect read("size,cuff,upper_arm,length,notes\nS,8,12,17,5") == read(heading + "S,8,12,17")
}

type Place = Int where 0 <= it <= 7
type OtherText = Text where it == "" or it == " " or it == "unit" or it == "Unit" or it == "12"

// The ways to lay a chart out differently, none of which changes what it says.
type Layout =
  | swap_columns(Place, Place)
  | other_column(at: Place, heading: OtherText, cell: OtherText)

data EmptyRow { at: Place, commas: Place, has_space: Bool }

// Lays out three rows: the headings, a size, and one that only other columns can have anything on.
fn lay_out(layouts: [Layout], empty_rows: [EmptyRow], size: [Str]) -> Text {
  var columns = List<List<Text>>()
  for index, name in ["size", "cuff", "upper_arm", "length"] {
    columns.push([name, size[index], ""])
  }

  for layout in layouts {
    match layout {
      :swap_columns(a, b) => columns.swap(a % columns.size, b % columns.size)
      :other_column(at, name, cell) => columns.insert(at % (columns.size + 1), [name, cell, cell])
    }
  }

  var lines = List.filled_by(3, row => columns.map(column => column[row]).join(","))
  for empty in empty_rows {
    cell = if empty.has_space { " " } else { "" }
    lines.insert(empty.at % (lines.size + 1), cell + ",{cell}".repeat(empty.commas))
  }

  lines.join("\n")
}

test "a chart's layout never changes its sizes" (layouts: List<Layout>, rows: List<EmptyRow>) {
  expect sizes_in(lay_out(layouts, rows, ["S", "20", "30.5", "44"]))
    == [("S", Measurements { cuff: 20, upper_arm: 30.5, length: 44 })]
}

test "a chart's layout never hides a half-written size" (
  layouts: List<Layout>,
  rows: List<EmptyRow>,
) {
  no_name = "size: is blank"
  no_number = "is empty, but must be a number with at most 4 decimal places"
  (size, mistake) = each(
    (["S", "", "", ""], "cuff: {no_number}"),
    (["", "20", "", ""], "{no_name}"),
    (["", "", "30", ""], "{no_name}"),
    (["", "", "", "44"], "{no_name}"),
    (["S", "20", "30", ""], "length: {no_number}"),
  )
  chart = lay_out(layouts, rows, size)
  index = chart.lines().find_where(line => line.split(',').any(c => c != "" and size.has(c)))
    else panic("the size is missing")
  expect refusal(chart) == "{mistake}, on line {index + 1}"
}

// What may be typed in a column that we ignore. A slip has a quote that isn't one of a pair.
table Remark | typed: Str                | is_slip: Bool {
  nothing    | ""                        | false
  word       | "merino"                  | false
  with_comma | "\"merino, double\""      | false
  two_lines  | "\"merino\nheld double\"" | false
  ditto      | "\""                      | true
  inches     | "5\""                     | true
  unclosed   | "\"merino"                | true
}

// The headings, a row for a remark alone, and three sizes that share no measurement.
const typed_rows: List<Text> = [
  "size,cuff,upper_arm,length", ",,,", "S,20,30,43", "M,22,34,44", "L,23,38,45",
]

test "a chart that's accepted has every size that was typed, with its own measurements" (
  remarks: [Remark; 5],
) {
  column = each(0..5)
  ending = each("\n", "\r\n", "\r")
  var chart = ""
  for at, row in typed_rows {
    var cells = row.split(',').list()
    cells.insert(column, remarks[at].typed)
    chart.add(cells.join(",") + if remarks[at].is_slip { ending } else { "\n" })
  }

  sizes = sizes_in(chart) catch _ {
    expect remarks.any(remark => remark.is_slip)
    return
  }

  expect sizes == [
    ("S", Measurements { cuff: 20, upper_arm: 30, length: 43 }),
    ("M", Measurements { cuff: 22, upper_arm: 34, length: 44 }),
    ("L", Measurements { cuff: 23, upper_arm: 38, length: 45 }),
  ]
}

test "a cell with a line break and a comma is reported on the line where its row begins" {
  cell = each("\"a,\nb\"", "\"a\r\n,b\"", "\"a\r,b\"")
  noted = "size,cuff,upper_arm,length,notes\nS,20,30,43,\"held\ndouble\"\n\n"
  (chart, line) = each(
    ("\nsize,cuff,upper_arm,length,{cell}\nS,20,30,43,", 2),
    ("{noted}{cell},22,34,43,", 5),
    ("{noted}M,22,{cell},43,", 5),
    ("{noted},,,,{cell}", 5),
    ("{noted}M,\"\n\",{cell}", 5),
  )
  problem = "a cell has both a line break and a comma, as when a stray quote joins two rows"
  expect refusal(chart) == "{problem}, on line {line}"
}

test "a row may have a line break in one cell and a comma in another" {
  expect read("size,cuff,upper_arm,length,yarn,notes\nS,20,30,44,\"a\nb\",\"c, d\"")
    == read(heading + "S,20,30,44")
}

// This is the limit on rule 13 in NOTES.md. Here M's row becomes a part of S's notes.
test "a note may be only a line break, though that lets two stray quotes join two short rows" {
  chart = "yarn,size,cuff,upper_arm,length,a,b,c,d,e\nwool,S,20,30,43,\"\n\",M,22,34,43"
  expect read(chart) == read(heading + "S,20,30,43")
}

test "a missing column is put down to the separator just when a heading has another one" {
  names = ["size", "cuff", "upper_arm", "length", "notes"]
  gaps = List.filled_by(4, _ => each(",", ";", "\t"))
  left_out = each(0..5)
  var line = ""
  for at, name in names {
    line.add((if at == left_out { "other" } else { name }) + (gaps.get(at) else ""))
  }

  // Semicolons and tabs further down say nothing about the headings.
  chart = "\n{line}\nS;M,20,30,44,\tsnug"
  hint = if gaps.all(gap => gap == ",") { "" } else { " (cells must be separated by commas)" }
  if names[..4].first_where(name => not line.split(',').has(name)) is some(missing) {
    expect refusal(chart) == "{missing}: there's no column with this name, on line 2{hint}"
  } else {
    expect read(chart) succeeds
  }
}

test "a heading with a semicolon or a tab is remarked on only if a column is missing" {
  other = each("yarn; needles", "yarn\tneedles", "yarn\t", "\t")
  expect read("size,cuff,upper_arm,length,{other}\nS,20,30,44,") == read(heading + "S,20,30,44")
  expect refusal("size,cuff,cuff,upper_arm,length,{other}")
    == "cuff: two columns have this name, on line 1"
  expect refusal("size,cuff,upper_arm,{other}")
    == "length: there's no column with this name, on line 1 (cells must be separated by commas)"
}

test "a mistake is reported with its place" {
  expect refusal(heading + "S,0,30,44") == "cuff: must be above 0, on line 2"
  expect refusal(heading + "S,20,30cm,44")
    == "upper_arm: must be a number with at most 4 decimal places, on line 2"
  expect refusal(heading + "S,20,30,44.00001")
    == "length: must be a number with at most 4 decimal places, on line 2"
  expect refusal(heading + "S,20,30,{each("4e3", "4E3")}")
    == "length: must be a number with at most 4 decimal places, on line 2"
  expect refusal(heading + "S,20,30")
    == "a row has a different number of cells than the header, on line 2"
  expect refusal(heading + ",20,30,44") == "size: is blank, on line 2"
  expect refusal(heading + "\"S\nM\",20,30,44")
    == "size: has a character that can't be printed (U+000A), on line 2"
  expect refusal("size,cuff,length\nS,20,44")
    == "upper_arm: there's no column with this name, on line 1"
  expect refusal("size,cuff,Cuff,upper_arm,length\nS,20,21,30,44")
    == "cuff: two columns have this name, on line 1"
  expect refusal(heading + "S,20,5,30,44")
    == "a row has a different number of cells than the header, on line 2"
  expect refusal(heading + "S,20,30,44\nS,21,32,44") == "size: S is listed twice, on line 3"
  expect refusal(each("", heading)) == "the chart has no sizes"
}

test "damage to a chart never causes a panic" (position: u8, replacement: Char) {
  chart = heading + "S,20,30.5,44\n\"M\",22,34,45\n"
  at = Int(position) % chart.size
  _ = refusal("{chart[..at]}{replacement}{chart[at + 1..]}")
}
