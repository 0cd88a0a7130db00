// Lists a sleeve's increase rows on one line, as a published pattern does for each size.
import ./shaping
import ./sleeve { Sleeve }

// A knitter can check her stitches after this many increase rows.
const group_size = 10

// Fewer increase rows than this are listed, even if they're equally far apart.
const fewest_for_a_gap = 4

// `stitches` is what's on the needle after the last of the rows.
data Group { rows: List<Int>, stitches: Int }

pub fn write(sleeve: Sleeve) -> Text {
  rows = shaping.increase_rows(sleeve)
  last = rows.last() else return "no increases"
  if common_gap(rows) is some(gap) {
    return "row {rows[0]}, then every {gap} rows, the last on row {last} [{sleeve.top} sts]"
  }

  noun = if rows.size == 1 { "row" } else { "rows" }
  "{noun} {groups(sleeve.cast_on, rows).map(words_for).join("; ")}"
}

fn words_for(group: Group) -> Text {
  "{group.rows.map(row => "{row}").join(", ")} [{group.stitches} sts]"
}

// Returns how far apart the rows are, if that can stand in for a list of them.
fn common_gap(rows: [Int]) -> Int? {
  // Counting on from the first row gives every one of them.
  claim if result is some(gap) {
    every done, row in rows { row == rows[0] + done * gap }
  }

  claim (result is not none)
    == (rows.size >= 4
      and every at in 1..rows.size { rows[at] - rows[at - 1] == rows[1] - rows[0] })

  if rows.size < fewest_for_a_gap { return none }
  gap = rows[1] - rows[0]
  for at in 1..rows.size {
    if rows[at] - rows[at - 1] != gap { return none }
  }

  gap
}

fn groups(cast_on: Int, rows: [Int]) -> List<Group> {
  // The rows are all there, in tens, and each count is what a knitter has by then.
  claim result.size == (rows.size + 9) / 10
  claim every index, group in result {
    done = min(10 * (index + 1), rows.size)
    group.rows == rows[10 * index..done] and group.stitches == cast_on + 2 * done
  }

  List.filled_by(rows.size.ceil_div(group_size), index => {
    start = index * group_size
    end = min(start + group_size, rows.size)
    Group { rows: copy rows[start..end], stitches: cast_on + 2 * end }
  })
}
