const heading = "size,cuff,upper_arm,length\n"

fn refusal(text: Str) -> Text {
  _ = read(text) catch e { return e.message }
  "accepted"
}

test "sizes are read in order" {
  expect read(heading + "S,20,30.5,44\n2XL,8.0625,17,18\n") == [
    SleeveSize { name: "S", measurements: Measurements { cuff: 20, upper_arm: 30.5, length: 44 } },
    SleeveSize {
      name: "2XL",
      measurements: Measurements { cuff: 8.0625, upper_arm: 17, length: 18 },
    },
  ]
}

test "a spreadsheet's headings, spaces, empty rows and other columns are accepted" {
  expect read("Length, Upper Arm,Notes,Cuff,Size\r\n,,,,\r\n44, 30 ,snug,20, S\r\n")
    == read(heading + "S,20,30,44")
}

test "an empty row is ignored above the headings, or with too few cells" {
  expect read(",,,\n{heading}S,20,30,44\n") == read(heading + "S,20,30,44")
  expect read(heading + "S,20,30,44\n  \n,,\n") == read(heading + "S,20,30,44")
}

test "other columns may share a heading, or have a note on a row of its own" {
  chart = each(
    "size,cuff,unit,upper_arm,unit,length,unit\nS,20,cm,30,cm,44,cm",
    "size,cuff,upper_arm,length,notes\nS,20,30,44,\n,,,,all in cm",
  )
  expect read(chart) == read(heading + "S,20,30,44")
}

test "a mistake is reported with its place" {
  expect refusal(heading + "S,0,30,44") == "cuff: must be above 0, on line 2"
  expect refusal(heading + "S,20,30cm,44")
    == "upper_arm: must be a number with at most 4 decimal places, on line 2"
  expect refusal(heading + "S,20,30,44.00001")
    == "length: must be a number with at most 4 decimal places, on line 2"
  expect refusal(heading + "S,20,30")
    == "a row has a different number of cells than the header, on line 2"
  expect refusal(heading + ",20,30,44") == "size: must be a name with no line breaks, on line 2"
  expect refusal(heading + "\"S\nM\",20,30,44")
    == "size: must be a name with no line breaks, on line 2"
  expect refusal("size,cuff,length\nS,20,44")
    == "upper_arm: there's no column with this name, on line 2"
  expect refusal(heading + "S,20,30,44\nS,21,32,44") == "size: S is listed twice, on line 3"
  expect refusal(each("", heading)) == "the chart has no sizes"
}

test "damage to a chart never causes a panic" (position: u8, replacement: Char) {
  chart = heading + "S,20,30.5,44\n\"M\",22,34,45\n"
  at = Int(position) % chart.size
  _ = refusal("{chart[..at]}{replacement}{chart[at + 1..]}")
}
