import ../testing/shapes { line_through }

test "a river that flows east has the south on its right" {
  line = line_through([(0, 15_000), (100_000, 15_000)])
  expect share_of_map(line, :right) == 0.75 and share_of_map(line, :left) == 0.25
  expect share_of_map(line.reversed(), :right) == 0.25
}

test "a line can cut off a corner, or come back to the edge that it left" {
  expect share_of_map([Point { x: 0, y: 30_000 }, Point { x: 40_000, y: 0 }], :left) == 0.1
  notch = line_through([(10_000, 60_000), (10_000, 30_000), (50_000, 30_000), (50_000, 60_000)])
  expect share_of_map(notch, :right) == 0.2 and share_of_map(notch, :left) == 0.8
}
