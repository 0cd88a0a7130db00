import ./samples { sleeve_with }

fn step(first_row: Int, last_row: Int, intervals: [Int], times: Int, stitches: Int) -> Step {
  Step { first_row, last_row, repeat: Repeat { intervals: copy intervals, times }, stitches }
}

test "increases that divide evenly are one step" {
  expect steps(sleeve_with(pairs: 12, rows: 72)) == [step(1, 72, [6], 12, 64)]
}

test "intervals that take turns are one step" {
  expect steps(sleeve_with(pairs: 6, rows: 30)) == [step(1, 30, [4, 6], 3, 52)]
  expect steps(sleeve_with(pairs: 6, rows: 40)) == [step(1, 40, [6, 6, 8], 2, 52)]
}

test "what doesn't repeat gets a step of its own" {
  expect steps(sleeve_with(pairs: 9, rows: 56))
    == [step(1, 48, [6], 8, 56), step(49, 56, [8], 1, 58)]
}

expect steps(sleeve_with(pairs: 0, rows: 10)).is_empty()
