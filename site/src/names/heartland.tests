import ../testing/shapes { line_through }

fn middle_of(corners: [(Int, Int)], bank: Bank) -> Point {
  of(line_through(corners), bank)?.middle else panic("the country has some land")
}

test "each name is on its own side, whichever way the river flows" {
  east = [(0, 30_000), (100_000, 30_000)]
  expect middle_of(east, :left).y < 15_000 and middle_of(east, :right).y > 45_000
  expect middle_of(east.reversed(), :left).y > 45_000
  south = [(30_000, 0), (30_000, 60_000)]
  expect middle_of(south, :right).x < 20_000 and middle_of(south, :left).x > 50_000
}

test "a small country's name fits inside it" {
  notch = line_through([(40_000, 60_000), (40_000, 45_000), (56_000, 45_000), (56_000, 60_000)])
  found = of(notch, :right) else panic("the country has some land")
  expect found.middle.x == 48_000 and found.middle.y > 45_000 and found.half_width <= 8100.0
}

test "a name moves aside for a lake" {
  border = line_through([(0, 30_000), (100_000, 30_000)])
  lake = line_through([(0, 50_000), (60_000, 50_000)])
  expect (of(border, :right, water: lake)?.middle.x else 0) > 70_000
}

test "a country that's only a narrow strip has a heartland too" {
  expect middle_of([(0, 2000), (100_000, 2000)], :left).y == 1000
}
