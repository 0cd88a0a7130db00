// Groups a sleeve's increases into repeats, each of which becomes one line of the instructions.
import ./shaping
import ./sleeve { Sleeve }

// A repeat with more increase rows than this is hard to keep in mind while knitting.
const longest_repeat = 3

// Each interval is an increase row and the straight rows after it. The knitter works through all
// of the intervals, `times` times.
pub data Repeat { intervals: List<Int>, times: Int }

// `stitches` is what's on the needle after the last row.
pub data Step { first_row: Int, last_row: Int, repeat: Repeat, stitches: Int }

// The steps start above the band. A sleeve with no increases has none.
pub fn steps(sleeve: Sleeve) -> List<Step> {
  // Grouping neither moves, adds nor loses an increase.
  claim worked(result) == shaping.intervals(sleeve)

  // What each step states is what a knitter has who has worked the band and every step so far.
  claim every index, step in result {
    step.first_row == sleeve.band + worked(result[..index]).sum() + 1
      and step.last_row == sleeve.band + worked(result[..index + 1]).sum()
      and step.stitches == sleeve.cast_on + 2 * worked(result[..index + 1]).size
  }

  // No line is empty, or has too much in its brackets.
  claim every step in result {
    step.repeat.times >= 1 and 1 <= step.repeat.intervals.size <= 3
  }

  claim result.is_empty() == (sleeve.top == sleeve.cast_on)
  claim if result.last() is some(last) {
    last.stitches == sleeve.top and last.last_row == sleeve.rows
  }

  intervals = shaping.intervals(sleeve)
  var grouped = List<Step>(), done = 0, row = sleeve.band
  while done < intervals.size {
    // The steps so far spell out exactly the intervals that are done.
    invariant 0 <= done <= intervals.size and worked(grouped) == intervals[..done]
    invariant row == sleeve.band + intervals[..done].sum()

    repeat = first_repeat(intervals[done..])
    end = done + repeat.increases()
    last_row = row + intervals[done..end].sum()
    grouped.push(Step { first_row: row + 1, last_row, repeat, stitches: sleeve.cast_on + 2 * end })
    done = end
    row = last_row
  }

  grouped
}

fn Repeat.increases(self) -> Int { @intervals.size * @times }

// Returns the repeat that covers the most of the start of `intervals`, and the shortest on a tie.
fn first_repeat(intervals: [Int]) -> Repeat {
  require not intervals.is_empty()
  claim result.times >= 1 and 1 <= result.intervals.size <= longest_repeat
  claim 1 <= result.increases() <= intervals.size
  claim repeated(result.intervals, result.times) == intervals[..result.increases()]

  var best = repeat_of(intervals, 1)
  for length in 2..=min(longest_repeat, intervals.size) {
    other = repeat_of(intervals, length)
    if other.times > 1 and other.increases() > best.increases() { best = other }
  }

  best
}

// Repeats the first `length` intervals for as long as the rest agree.
fn repeat_of(intervals: [Int], length: Int) -> Repeat {
  require 1 <= length <= intervals.size
  claim result.times >= 1 and result.intervals.size == length
  claim 1 <= result.increases() <= intervals.size
  claim repeated(result.intervals, result.times) == intervals[..result.increases()]

  block = intervals[..length]
  var times = 1, end = length
  while end + length <= intervals.size and intervals[end..end + length] == block {
    invariant times >= 1 and end == length * times and length <= end <= intervals.size

    times += 1
    end += length
  }

  Repeat { intervals: copy block, times }
}

// The intervals that a knitter works for these steps, with every repeat written out.
spec fn worked(steps: [Step]) -> [Int] {
  last = steps.last() else return []
  worked(steps[..steps.size - 1]) + repeated(last.repeat.intervals, last.repeat.times)
}

spec fn repeated(intervals: [Int], times: Int) -> [Int] {
  if times <= 0 { [] } else { repeated(intervals, times - 1) + intervals }
}
