// A knitter who has only the printed words. She shares no code with the program.

fn number(text: Str) -> Int {
  text.to_int() else panic("expected a number, and got {text}")
}

// Follows one size's instructions, expecting every row number and stitch count that they state to
// be right. Returns the stitches on her needle after each row, with the cast-on as item 0.
pub fn knit(instructions: Str) -> List<Int> {
  lines = instructions.lines()
  cast_on = number(lines[0].words().get(2) else "")
  expect lines[0] == "Cast on {cast_on} sts and work the cuff, ending with a WS row."

  var counts: List<Int> = [cast_on]
  for line in lines[1..lines.size - 1] {
    (_, some(rest)) = line.cut_text(": ") else panic("no row numbers in {line}")
    (work, _) = rest.cut('.')
    first_row = counts.size
    follow(edit counts, work)
    last_row = counts.size - 1
    expect line == "Rows {first_row}-{last_row}: {work}. ({counts[last_row]} sts)"
  }

  rows = counts.size - 1
  expect lines.last() == "You have {counts[rows]} sts at the underarm, {rows} rows above the cuff."
  counts
}

fn follow(edit counts: List<Int>, work: Str) {
  (body, after) = work.trim_prefix("[").cut_text("] ")
  times = if after is some(words) { number(words.trim_suffix(" times")) } else { 1 }
  for _ in 0..times {
    for phrase in body.split_text(", ") {
      stitches = counts[counts.size - 1]
      match phrase.words().list() {
        ["Inc", "row"] => {
          is_right_side = counts.size % 2 == 1
          expect is_right_side
          counts.push(stitches + 2)
        }
        ["1", "row", "straight"] => counts.push(stitches)
        [rows, "rows", "straight"] if number(rows) > 1 => counts.grow_by(number(rows), stitches)
        else => panic("the knitter doesn't understand {phrase}")
      }
    }
  }
}
