// Lays a pattern out as one text for all of its sizes, with figures such as "44 (48, 51)".
import ./finished { Lengths, Unit }
import ./instructions
import ./listing
import ./measurements { Gauge }
import ./pattern { Section }
import ./sleeve { Sleeve }

// The sections have to have been planned at this gauge, which is in `chart_unit`.
pub fn write(gauge: Gauge, chart_unit: Unit, sections: [Section]) -> Text {
  size_lines = sections.map(size_line).join("")
  sleeves = sections.map(section => section.sleeve())
  if sleeves.all(sleeve => sleeve is none) { return size_lines }

  cast_on = figures(sleeves, sleeve => "{sleeve.cast_on}")
  rows = figures(sleeves, sleeve => "{sleeve.rows}")
  top = figures(sleeves, sleeve => "{sleeve.top}")
  "Sizes: {in_brackets(sections.map(section => section.name.text))}\n"
    + "Gauge: {number(gauge.stitches)} sts and {number(gauge.rows)} rows to "
    + "{number(gauge.over)} {chart_unit.symbol}\n"
    + measurement_lines(gauge, chart_unit, sleeves)
    + "\n{instructions.row_key}\n"
    + instructions.cast_on_line(cast_on)
    + "Work {rows} rows: the Inc row where listed for your size, and all others straight.\n"
    + size_lines
    + "You have {top} sts at the underarm.\n"
    + sections.map(comparison_for).join("")
}

fn size_line(section: Section) -> Text {
  match section.outcome {
    :shaped(sleeve, _) => "Size {section.name.text}: {listing.write(sleeve)}.\n"
    :withheld(problem) => "Size {section.name.text}: {problem}\n"
  }
}

fn comparison_for(section: Section) -> Text {
  :shaped(_, some(compared)) = section.outcome else return ""
  instructions.size_heading(section.name.text) + compared.text()
}

fn measurement_lines(gauge: Gauge, chart_unit: Unit, sleeves: [Sleeve?]) -> Text {
  other_unit: Unit = if chart_unit is :cm { :inch } else { :cm }
  first = measured(gauge, chart_unit, sleeves, chart_unit)
  second = measured(gauge, chart_unit, sleeves, other_unit)
  "Cuff: {first.cuff} / {second.cuff}\n"
    + "Upper arm: {first.upper_arm} / {second.upper_arm}\n"
    + "Length above the cuff: {first.length} / {second.length}\n"
}

// Each of these has every size's figure in one unit, as in "20 (22, 23) cm".
data Measured { cuff: Text, upper_arm: Text, length: Text }

fn measured(gauge: Gauge, chart_unit: Unit, sleeves: [Sleeve?], unit: Unit) -> Measured {
  sizes = sleeves.map(size => size.map(sleeve => finished.measure(sleeve, gauge, chart_unit, unit)))
  Measured {
    cuff: "{figures(sizes, lengths => number(lengths.cuff))} {unit.symbol}",
    upper_arm: "{figures(sizes, lengths => number(lengths.upper_arm))} {unit.symbol}",
    length: "{figures(sizes, lengths => number(lengths.length))} {unit.symbol}",
  }
}

// A size that's none was withheld. Its dash is never the same as a number, so it can't be given a
// figure that all of the others share.
fn figures<T>(sizes: [T?], figure: fn(T) -> Text) -> Text {
  written: List<Text> = sizes.map(size => if size is some(shaped) { figure(shaped) } else { "-" })
  if written.all(text => text == written[0]) { written[0] } else { in_brackets(written) }
}

fn in_brackets(items: [Text]) -> Text {
  if items.size == 1 { items[0] } else { "{items[0]} ({items[1..].join(", ")})" }
}

fn number<D: Decimal>(value: D) -> Text { value.text().without_trailing_zeros() }
