// Each name is tried in a whole chart, so that its column and line are checked too.
import ./size_chart { BadChart, heading, refusal }

test "a name that only looks the same as another is a repeat" {
  expect refusal(heading + "S,20,30,44\nS\u{a0},22,34,44")
    == "size: S\u{a0} is listed twice, on line 3"
  expect refusal(heading + "B\u{e9}b\u{e9},20,30,44\nBe\u{301}be\u{301},22,34,44")
    == "size: Be\u{301}be\u{301} is listed twice, on line 3"
}

// What a reader sees, and two ways that a file can spell it.
table Glyph  | usual: Str | pasted: Str {
  letter_e   | "e"        | "e\u{200b}"
  accented_e | "\u{e9}"   | "e\u{301}"
  capital_e  | "E"        | "\u{ad}E"
  two        | "2"        | "2\u{2060}"
  squared    | "\u{b2}"   | "\u{feff}\u{b2}"
  gap_and_x  | " x"       | "\u{a0}x"
  gap_and_y  | " y"       | " \u{202f}y"
  gap_and_z  | " z"       | "\u{2800}z"
  just_z     | "z"        | "z\u{ad}"
}

type Glyphs = List<Glyph> where it.size <= 3

type Unseen = Text
  where it == ""
    or it == " "
    or it == "\u{a0}"
    or it == "\u{3000}"
    or it == "\u{ad}"
    or it == "\u{2800}"

test "two names are a repeat just when they look the same" (
  first: Glyphs,
  other: Glyphs,
  before: Unseen,
  after: Unseen,
) {
  second = each(first, other)
  typed = "S" + first.map(glyph => glyph.usual).join("")
  pasted = "{before}S{second.map(glyph => glyph.pasted).join("")}{after}"
  chart = "{heading}{typed},20,30,44\n{pasted},22,34,44"
  if first == second {
    expect refusal(chart) == "size: {pasted.trim()} is listed twice, on line 3"
  } else {
    expect size_chart.read(chart).map(size => size.name.text) == [typed, pasted.trim()]
  }
}

test "a name that can't be seen is blank" (before: Unseen, after: Unseen) {
  expect refusal("{heading}{before}{after},20,30,44") == "size: is blank, on line 2"
}

test "a name with a control character anywhere in it is refused" {
  // These are ASCII's and Latin-1's controls, the line and paragraph separators and two that
  // reverse the text.
  code = each(each(0..32), each(127..160), 0x2028, 0x2029, 0x202e, 0x2067)
  control = Char.of(u32(code)) else panic("expected a character")
  name = each("{control}SM", "S{control}M", "SM{control}")
  chart = "{heading}\"{name}\",20,30,44"
  if control == '\t' and name != "S\tM" {
    // A tab around a name is only padding.
    expect size_chart.read(chart) == size_chart.read(heading + "SM,20,30,44")
  } else {
    expect refusal(chart)
      == "size: has a character that can't be printed (U+{code.hex(4).upper_ascii()}), on line 2"
  }
}

// Whether a character leaves a mark, and how it's named if it can't be printed.
table Pasted    | text: Str  | is_blank: Bool | unprintable: Str? {
  letter        | "M"        | false          | none
  braille_dot   | "\u{2801}" | false          | none
  space         | " "        | true           | none
  braille_blank | "\u{2800}" | true           | none
  soft_hyphen   | "\u{ad}"   | true           | none
  tab           | "\t"       | true           | "U+0009"
  line_feed     | "\n"       | true           | "U+000A"
  left_to_right | "\u{200e}" | true           | "U+200E"
  escape        | "\u{1b}"   | false          | "U+001B"
  delete        | "\u{7f}"   | false          | "U+007F"
}

test "a name is refused just when it's blank or can't be printed, and is told which" {
  var parts = List.filled_by(each(0..4), _ => each(Pasted.all))
  name = parts.map(part => part.text).join("")
  chart = "{heading}\"{name}\",20,30,44"

  // Spaces and tabs around a name are only padding.
  while parts.first() is some(:space | :tab) { parts.remove(0) }
  while parts.last() is some(:space | :tab) { parts.pop() }

  if parts.all(part => part.is_blank) {
    expect refusal(chart) == "size: is blank, on line 2"
  } else if parts.filter_map(part => part.unprintable).first() is some(code) {
    expect refusal(chart) == "size: has a character that can't be printed ({code}), on line 2"
  } else {
    expect size_chart.read(chart)[0].name.text == parts.map(part => part.text).join("")
  }
}

test "a name with a comma or a round bracket is a mistake only when publishing" {
  mark = each(
    each(",", "\u{60c}", "\u{3001}", "\u{fe50}", "\u{fe51}", "\u{ff0c}", "\u{ff64}"),
    each("(", ")", "\u{fe59}", "\u{fe5a}", "\u{ff08}", "\u{ff09}"),
  )
  name = each("{mark}M", "M{mark} tall", "M{mark}")
  chart = "{heading}S,20,30,44\n\n\"{name}\",22,34,44"
  expect size_chart.read(chart)[1].name.text == name
  expect size_chart.read(chart, is_for_publishing: true) fails BadChart {
    message: "size: a published name can't have a comma or a round bracket, on line 4",
  }
}

test "a name with other punctuation is published, whatever the other columns hold" {
  chart = "size,cuff,upper_arm,length,notes (any)\nM/L [2-4 y.],20,30,44,\"snug, (new)\""
  expect size_chart.read(chart, is_for_publishing: true) == size_chart.read(chart)
}

test "marks that are only like a comma or a round bracket are published" {
  mark = each("\u{60d}", "\u{201a}", "\u{3002}", "\u{fe10}", "\u{fe52}", "\u{fe5b}", "\u{ff65}")
  expect size_chart.read("{heading}S{mark}M,20,30,44", is_for_publishing: true)[0].name.text
    == "S{mark}M"
}
