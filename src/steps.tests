import ./calculator { Counts }

fn steps_for(pairs: Int, rows: Int) -> List<Step> {
  steps(Sleeve(Counts { cast_on: 40, top: 40 + 2 * pairs, rows }))
}

fn step(first_row: Int, last_row: Int, intervals: [Int], times: Int, stitches: Int) -> Step {
  Step { first_row, last_row, repeat: Repeat { intervals: copy intervals, times }, stitches }
}

test "increases that divide evenly are one step" {
  expect steps_for(12, 72) == [step(1, 72, [6], 12, 64)]
}

test "intervals that take turns are one step" {
  expect steps_for(6, 30) == [step(1, 30, [4, 6], 3, 52)]
  expect steps_for(6, 40) == [step(1, 40, [6, 6, 8], 2, 52)]
}

test "what doesn't repeat gets a step of its own" {
  expect steps_for(9, 56) == [step(1, 48, [6], 8, 56), step(49, 56, [8], 1, 58)]
}

expect steps_for(0, 10).is_empty()
