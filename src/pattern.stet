// Decides what each size gets: a sleeve and any table, or the reason why it has none.
import printf
import ./calculator { Counts, OldCalculator }
import ./comparison
import ./measurements { Gauge }
import ./names { Name }
import ./size_chart { SleeveSize }
import ./sizing
import ./sleeve {
  AskedBand, Sleeve, has_band, has_counts, has_too_few_rows, is_knittable, is_too_long,
}

// What the pattern has to say about one size, however it's laid out.
pub data Section { name: Name, outcome: Outcome }

pub type Outcome = shaped(sleeve: Sleeve, compared: Compared?) | withheld(problem: Text)

pub type Compared = side_by_side(Text) | no_table(problem: Text)

pub fn plan(
  gauge: Gauge,
  sizes: [SleeveSize],
  with_comparison: Bool,
  asked_band: AskedBand,
) -> List<Section> {
  // Every size has its own section, in the chart's order, whatever becomes of the others.
  claim result.size == sizes.size
  claim every index, size in sizes {
    is_section_for(result[index], gauge, size, with_comparison, asked_band)
  }

  var sections = List<Section>()
  for size in sizes {
    sections.push(plan_size(gauge, size, with_comparison, asked_band))
  }

  sections
}

fn plan_size(
  gauge: Gauge,
  size: SleeveSize,
  with_comparison: Bool,
  asked_band: AskedBand,
) -> Section {
  claim is_section_for(result, gauge, size, with_comparison, asked_band)

  sleeve = sizing.size_sleeve(gauge, size.measurements, asked_band) catch reason {
    problem = "No instructions: {one_line("{reason}")}."
    return Section { name: size.name, outcome: :withheld(problem) }
  }

  compared: Compared? = if with_comparison { compare(sleeve) } else { none }
  Section { name: size.name, outcome: :shaped(sleeve, compared) }
}

fn compare(sleeve: Sleeve) -> Compared {
  claim if result is :no_table(problem) { is_one_line(problem) }

  counts = comparison.compare(sleeve) catch reason {
    return :no_table("No comparison: {one_line("{reason}")}.")
  }

  :side_by_side(counts.side_by_side())
}

// A reason may quote Python, whose line breaks would make it look like a part of the pattern.
fn one_line(reason: Str) -> Text { printf.replace_control_chars(reason) }

pub fn Section.sleeve(self) -> Sleeve? {
  if @outcome is :shaped(sleeve, _) { sleeve } else { none }
}

// Says why the size's instructions or its table were withheld, if either was.
pub fn Section.problem(self) -> Text? {
  // The exit code goes by this, so no withheld size is passed over, and no good one is blamed.
  claim if @outcome is :withheld(problem) { result == problem }
  claim if @outcome is :shaped(_, some(:no_table(problem))) { result == problem }
  claim if @outcome is :shaped(_, none) { result is none }

  match @outcome {
    :withheld(problem) => problem
    :shaped(_, some(:no_table(problem))) => problem
    :shaped(_, none | some(:side_by_side(_))) => none
  }
}

// Both layouts show a comparison in this way.
pub fn Compared.text(self) -> Text {
  match self {
    :side_by_side(lines) => lines
    :no_table(problem) => "{problem}\n"
  }
}

// Says that the section is right for what Python answered when it was asked about this size.
spec fn is_section_for(
  section: Section,
  gauge: Gauge,
  size: SleeveSize,
  with_comparison: Bool,
  asked_band: Int,
) -> Bool {
  follows_answer = any OldCalculator.size_sleeve(asked_gauge, asked) returned counts {
    asked_gauge == gauge
      and asked == size.measurements
      and is_right_for(
        section,
        counts,
        sizing.fits(counts, gauge, asked),
        with_comparison,
        asked_band,
      )
  }

  has_failed = any OldCalculator.size_sleeve(asked_gauge, asked) failed _ {
    asked_gauge == gauge and asked == size.measurements
  }

  has_no_answer = has_failed or not sizing.is_countable(gauge, size.measurements)
  section.name == size.name
    and (follows_answer or (has_no_answer and is_withheld(section)))
    and is_one_line(section.problem() else "")
}

// Says that the text has no line break, escape or other ASCII control character.
spec fn is_one_line(text: Str) -> Bool {
  every byte in text.bytes { byte >= ' ' and byte != 127 }
}

spec fn is_right_for(
  section: Section,
  counts: Counts,
  fits: Bool,
  with_comparison: Bool,
  asked_band: Int,
) -> Bool {
  if fits and is_knittable(counts, asked_band) {
    return has_instructions(section, counts, with_comparison, asked_band)
  }

  if fits and has_too_few_rows(counts, asked_band) {
    return says_too_few_rows(section, counts, asked_band)
  }

  if fits and is_too_long(counts, asked_band) { return says_too_long(section, counts) }
  is_withheld(section)
}

spec fn has_instructions(
  section: Section,
  counts: Counts,
  with_comparison: Bool,
  asked_band: Int,
) -> Bool {
  :shaped(sleeve, compared) = section.outcome else return false
  has_counts(sleeve, counts)
    and has_band(sleeve, asked_band)
    and (compared is not none) == with_comparison
}

// Says that the section has a reason, and nothing else.
spec fn is_withheld(section: Section) -> Bool {
  section.outcome is :withheld(problem) and problem.starts_with("No instructions: ")
}

spec fn says_too_few_rows(section: Section, counts: Counts, asked_band: Int) -> Bool {
  :withheld(problem) = section.outcome else return false
  added = counts.top - counts.cast_on
  reason = "too few rows: adding {added} stitches in pairs on right-side rows takes {added} rows"
  left = if counts.rows > asked_band { counts.rows - asked_band } else { 0 }
  has = if asked_band > 0 { "{left} after its straight rows" } else { "{counts.rows}" }
  is_withheld(section) and problem == "No instructions: {reason}, and this size has {has}."
}

spec fn says_too_long(section: Section, counts: Counts) -> Bool {
  :withheld(problem) = section.outcome else return false

  // The limit is a number here, as in the code, since the prover doesn't work out its digits.
  reason = "the sleeve is too long: it may have at most {10_000} rows"
  is_withheld(section) and problem == "No instructions: {reason}, and has {counts.rows}."
}
