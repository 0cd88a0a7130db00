import glue
import ./calculator { OldCalculator }
import ./knitter { her_figure, knit, knit_published }
import ./ordinary { size_text }
import ./samples { dk, square }
import ./size_chart { heading }
import ./sleeve { AskedBand }

fn sections_for(
  gauge: Gauge,
  sizes: Str,
  with_comparison: Bool = false,
  asked_band: AskedBand = 0,
) -> List<Section> {
  pattern.plan(gauge, size_chart.read(heading + sizes), with_comparison, asked_band)
}

fn publish(sizes: Str, gauge: Gauge = square) -> Text {
  write(gauge, :cm, sections_for(gauge, sizes))
}

test "a figure that every size shares is written once, in each unit apart" {
  lines = publish("A,20.5,30.5,40\nB,21,31,40\n").lines()
  expect lines[2] == "Cuff: 20.5 (21) cm / 8 (8.25) in"
  expect lines[4] == "Length above the cuff: 40 cm / 15.75 in"
  expect publish("A,22.5,30,40\nB,22,30,40\n").contains("Cuff: 22.5 (22) cm / 8.75 in\n")
}

test "a withheld size keeps its place, even if the others share a figure" {
  text = publish("S,22,30,40\nM,22,34,4\nL,22,30,40\n")
  expect text.starts_with("Sizes: S (M, L)\n")
  expect text.contains("\nCuff: 22 (-, 22) cm / 8.75 (-, 8.75) in\n")
  expect text.contains("\nCast on 44 (-, 44) sts")
}

test "the gauge isn't rounded, and loses only the zeros after its point" {
  text = publish("S,20,30,40\n", Gauge { stitches: 20.0625, rows: 100, over: 10.1 })
  expect text.lines()[1] == "Gauge: 20.0625 sts and 100 rows to 10.1 cm"
}

test "a size with no table keeps its figures, and is told why after the text" {
  sizes = "S,20,30,40\nThin,1,30,40\n"
  OldCalculator.stitch_counts.answer_next(glue.LibraryError { message: "out of yarn" })
  expect write(square, :cm, sections_for(square, sizes, with_comparison: true))
    == "{publish(sizes)}\nSize S\nNo comparison: the old calculator failed: out of yarn.\n"
}

// Each measurement has few values, so that sizes often share a figure. Some are withheld.
type Choice = Int where 0 <= it <= 3
data Drawn { cuff: Choice, upper_arm: Choice, length: Choice }
type Chart = List<Drawn> where 1 <= it.size <= 9

fn chart_row(name: Str, size: Drawn) -> Text {
  cuff = ["20", "20.4", "23", "0.5"][size.cuff]
  upper_arm = ["30", "23", "24", "51.5"][size.upper_arm]
  length = ["43", "43.6", "21", "9"][size.length]
  "{name},{cuff},{upper_arm},{length}\n"
}

test "every knitter gets her own size, and a withheld one no figure" (chart: Chart) {
  (chart_unit, scale) = each((Unit.cm, 1.0), (Unit.inch, 2.54))
  asked_band: AskedBand = each(0, 21)
  rows = List.filled_by(chart.size, at => chart_row("{at}XL", chart[at]))
  sections = sections_for(dk, rows.join(""), asked_band: asked_band)
  text = write(dk, chart_unit, sections)
  if sections.all(section => section.problem() is not none) {
    expect text == sections.map(part => "Size {part.name.text}: {size_text(part)}").join("")
    return
  }

  for section in sections {
    name = section.name.text
    stated = her_measurements(text, name, chart_unit)
    if section.problem() is not none {
      expect text.contains("\nSize {name}: {size_text(section)}")
      expect stated.all(figures => figures == ("-", "-"))
      expect her_figure(text, name, "\nCast on ", " sts") == "-"
      expect her_figure(text, name, "row.\nWork ", " rows") == "-"
      expect her_figure(text, name, "\nYou have ", " sts") == "-"
      continue
    }

    counts = knit_published(text, name)
    expect counts == knit(instructions.key, size_text(section))
    expect counts.first_items(asked_band + 1).all(stitches => stitches == counts[0])

    last_row = counts.size - 1
    made = [F64(counts[0]) / 2.2, F64(counts[last_row]) / 2.2, F64(last_row) / 3.0]
    for at, (centimeters, inches) in stated {
      expect is_within(centimeters, made[at] * scale, 0.25)
      expect is_within(inches, made[at] * scale / 2.54, 0.125)
    }
  }
}

// Returns her cuff, upper arm and length, each in centimeters and then inches.
fn her_measurements(text: Str, name: Str, chart_unit: Unit) -> List<(Text, Text)> {
  lines = text.lines()
  lines[2..5].map(line => {
    hers = "{lines[0]}\n{line}\n"
    label = "\n{line.cut(':').0}: "
    match chart_unit {
      :cm => (her_figure(hers, name, label, " cm / "), her_figure(hers, name, " / ", " in\n"))
      :inch => (her_figure(hers, name, " / ", " cm\n"), her_figure(hers, name, label, " in / "))
    }
  })
}

fn is_within(figure: Str, exact: F64, allowed: F64) -> Bool {
  figure.to_float() is some(stated) and (stated - exact).abs() <= allowed
}
