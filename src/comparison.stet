// Sets the old calculator's stitch counts beside the new ones.
import unicode
import ./calculator { Counts, OldCalculator }
import ./shaping
import ./sleeve { Sleeve }

// The stitches on the needle after each row. Item 0 is the cast-on.
pub type Comparison { old_counts: List<Int>, new_counts: List<Int> }
  claim @old_counts.size == @new_counts.size

pub type Disagreement =
  | calculator_failed(message: Text)
  | different_rows
  | different_ends
  | different_though_even

// Python can't be proved to agree with the new shaping, so this checks that it does. It knows of no
// band, so it shapes the rows above that as if they were a whole sleeve.
pub fn compare(sleeve: Sleeve) -> Comparison {
  claim if succeeds {
    result.new_counts == shaping.stitch_counts(sleeve)
      and result.old_counts[0] == sleeve.cast_on
      and result.old_counts[sleeve.rows] == sleeve.top
  }

  claim if succeeds and must_match(sleeve) { result.old_counts == result.new_counts }

  // Nor does the old shaping increase in the band.
  claim if succeeds {
    every row in 0..=sleeve.band { result.old_counts[row] == sleeve.cast_on }
  }

  // Above it, the old counts are Python's own, and are refused only if they disagree.
  spec above_band = sleeve.rows - sleeve.band
  claim OldCalculator.stitch_counts.calls.size == 1
  claim before OldCalculator.stitch_counts(asked) {
    (asked.cast_on, asked.top, asked.rows) == (sleeve.cast_on, sleeve.top, above_band)
  }

  claim if OldCalculator.stitch_counts failed _ { fails Disagreement.calculator_failed(_) }
  claim every OldCalculator.stitch_counts(_) returned answer {
    if answer.size == above_band + 1
        and answer[0] == sleeve.cast_on
        and answer[above_band] == sleeve.top
        and (not must_match(sleeve) or answer == shaping.stitch_counts(sleeve)[sleeve.band..]) {
      succeeds and result.old_counts[sleeve.band..] == answer
    } else {
      fails
    }
  }

  counts = Counts { cast_on: sleeve.cast_on, top: sleeve.top, rows: sleeve.shaped_rows() }
  old_shaping = OldCalculator.stitch_counts(counts) catch e {
    fail Disagreement.calculator_failed(e.message)
  }

  old_counts = List.filled(sleeve.band, sleeve.cast_on) + old_shaping
  new_counts = shaping.stitch_counts(sleeve)
  if old_counts.size != new_counts.size { fail Disagreement.different_rows }
  if old_shaping.first() != new_counts.first() or old_counts.last() != new_counts.last() {
    fail Disagreement.different_ends
  }

  if divides_evenly(sleeve) and old_counts != new_counts { fail Disagreement.different_though_even }
  Comparison { old_counts, new_counts }
}

// Says that the increases divide evenly, as they do when there are none.
spec fn must_match(sleeve: Sleeve) -> Bool {
  added = sleeve.top - sleeve.cast_on
  added == 0 or (sleeve.rows - sleeve.band) % added == 0
}

// Says whether every increase can have the same number of right-side rows to itself.
fn divides_evenly(sleeve: Sleeve) -> Bool {
  claim result == must_match(sleeve)

  sleeve.pairs() == 0 or sleeve.right_side_rows() % sleeve.pairs() == 0
}

pub fn Comparison.side_by_side(self) -> Text {
  var lines: List<List<Text>> = [["Row", "Side", "Old", "New"]], differing = 0
  for row, old_count in @old_counts {
    new_count = @new_counts[row]
    var cells = label(row) + ["{old_count}", "{new_count}"]
    if old_count != new_count {
      cells.push("*")
      differing += 1
    }

    lines.push(cells)
  }

  verdict = if differing == 0 {
    "Old and new match on every row."
  } else {
    "Old and new differ on {differing} of {@new_counts.size - 1} rows, marked *."
  }

  "{unicode.format_table(lines, [:right, :left, :right, :right])}{verdict}\n"
}

fn label(row: Int) -> List<Text> {
  if row == 0 { return ["Start", ""] }
  ["{row}", if row % 2 == 1 { "RS" } else { "WS" }]
}

pub Disagreement is Shown {
  fn text(self) -> Text {
    match self {
      :calculator_failed(message) => "the old calculator failed: {message}"
      :different_rows => "the old shaping has a different number of rows"
      :different_ends => "the old shaping starts or finishes on a different count"
      :different_though_even => "the old shaping differs, though the increases divide evenly"
    }
  }
}
