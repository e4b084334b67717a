import crc
import math { pi }
import random

import ../geometry/point { are_joined }
import ../testing/shapes { line_through }

fn ends_of(corners: [(Int, Int)]) -> List<(Int, Int)> {
  line = line_from(line_through(corners)) else panic("the stroke is long enough")
  [line[0], line[line.size - 1]].map(point => (point.x, point.y))
}

test "a stroke is carried on to the edges, the way that it was heading" {
  expect ends_of([(40_000, 20_000), (60_000, 20_000)]) == [(0, 20_000), (100_000, 20_000)]
  expect ends_of([(30_000, 40_000), (30_000, 20_000)]) == [(30_000, 60_000), (30_000, 0)]
}

test "an end that's heading for the stroke itself goes round it" {
  hook = [(2000, 20_000), (60_000, 20_000), (60_000, 35_000), (45_000, 35_000), (45_000, 25_000)]
  expect ends_of(hook) == [(0, 20_000), (0, 25_000)]
}

test "a tap, a twitch or a stroke along the frame makes no line" {
  expect line_from([]) is none
  expect line_from([Point { x: 9000, y: 9000 }]) is none
  expect line_from(line_through([(9000, 9000), (12_000, 9000)])) is none
  expect line_from(line_through([(0, 500), (100_000, 500)])) is none
}

test "any scribble makes an unbroken line from edge to edge" (stroke: List<Point>) {
  line = line_from(stroke) else return
  for i in 1..line.size { expect are_joined(line[i - 1], line[i]) }
  for end in [line[0], line[line.size - 1]] { expect end.x is 0 | 100_000 or end.y is 0 | 60_000 }
}

test "a quick stroke from one edge to the other isn't too short" {
  flick = [
    Point { x: 500, y: 5000 },
    Point { x: 50_000, y: 30_000 },
    Point { x: 99_500, y: 55_000 },
  ]
  expect line_from(flick) is not none
}

test "a line takes in all that was drawn inland but a slip, however few points there are" (
  a: Point,
  b: Point,
  c: Point,
) {
  doubles_back = (Vector.at(a) - Vector.at(b)).dot(Vector.at(c) - Vector.at(b)) > 0.0
  meant =
    [a, b, c].map(corner => if doubles_back and corner.is_within(2050, b) { b } else { corner })
  passed = line_through(meant.map(point => (point.x, point.y)))
    .filter(point => { 2000 <= point.x <= 98_000 and 2000 <= point.y <= 58_000 })

  line = line_from([a, b, c]) else {
    expect passed.all(point => point.is_within(7000, passed[0]))
    return
  }

  // Smoothing takes up to a kilometer off the tip of a hairpin.
  for point in passed { expect line.any(other => other.is_within(1500, point)) }
}

test "a slip back at either end doesn't send the border to another edge" {
  expect ends_of([(3000, 30_000), (97_000, 30_000), (95_500, 30_000)])[1] == (100_000, 30_000)
  expect ends_of([(4500, 30_000), (3000, 30_000), (97_000, 30_000)])[0] == (0, 30_000)
  expect ends_of([(40_000, 3000), (40_000, 57_000), (40_000, 55_500)])[1] == (40_000, 60_000)
}

test "a turn that's meant is followed" {
  expect ends_of([(3000, 30_000), (70_000, 30_000), (70_000, 10_000)])[1] == (70_000, 0)
  expect ends_of([(20_000, 12_000), (80_000, 12_000)]) == [(0, 12_000), (100_000, 12_000)]
}

fn toward(angle: F64) -> Vector { Vector { x: angle.cos(), y: angle.sin() } }

// A stroke of 15 to 90 km that bends gently, and may run off the map.
fn sweep(edit rng: random.Rng) -> List<Vector> {
  var at = Vector.at(shapes.anywhere(edit rng))
  var angle = (30_000.0 - at.y).atan2(50_000.0 - at.x) + rng.float() - 0.5
  (step, bend) = (100.0 + 2900.0 * rng.float(), (rng.float() - 0.5) / 10_000.0)
  List.filled_by(((15_000.0 + 75_000.0 * rng.float()) / step).to_int_clamped(), _ => {
    angle += bend * step
    at += toward(angle) * step
    at
  })
}

// Goes on for so many meters, after a turn to either side of between `least` degrees and 180.
fn with_tail(stroke: [Vector], meters: F64, least: F64, edit rng: random.Rng) -> List<Vector> {
  [.., before, last] = stroke else panic("a sweep has many points")
  turn = (least + (360.0 - 2.0 * least) * rng.float()) * pi / 180.0
  stroke + [last + toward((last.y - before.y).atan2(last.x - before.x) + turn) * meters]
}

fn line_for(stroke: [Vector]) -> List<Point>? { line_from(stroke.map(Vector.point)) }

fn is_on_map(place: Vector) -> Bool { (Vector.at(place.point()) - place).length() < 1.0 }

test "doubling back by up to 2 km, any way and at either end, leaves the border as it was" (
  seed: u64,
) {
  var rng = random.new(seed)
  for _ in 0..20 {
    meant = sweep(edit rng).filter(is_on_map)
    line = line_for(meant) else continue
    (start, end) =
      (100.0 + 1900.0 * rng.float(), [2000.0, 100.0 + 1900.0 * rng.float()][rng.below(2)])
    late = with_tail(meant, end, 95.0, edit rng)
    early = with_tail(meant.reversed(), start, 95.0, edit rng).reversed()
    for slipped in [late, early, early[..1] + late] {
      if slipped.all(is_on_map) { expect line_for(slipped) == line }
    }
  }
}

// The checksum was taken before slips were left out.
test "a stroke that doesn't double back, or does so by over 2 km, gives the border that it always has" {
  var rng = random.new(1), written = List<u8>()
  for _ in 0..300 {
    meant = sweep(edit rng)
    [.., before, last] = meant else panic("a sweep has many points")
    swerve = (last.y - before.y).atan2(last.x - before.x) + 2.8 * (rng.float() - 0.5)
    for stroke in [
      meant,
      meant + [last + toward(swerve) * 2000.0 * rng.float()],
      with_tail(meant, 2100.0 + 3000.0 * rng.float(), 90.0, edit rng),
    ] {
      if stroke != meant and not stroke.all(is_on_map) { continue }
      for drawn in [stroke, stroke.reversed()] {
        for point in line_for(drawn) else [] { written.put_le32(u32(point.x * 7 + point.y)) }
      }
    }
  }

  expect (written.size, crc.crc32(0, written)) == (910_512, 1589893365)
}

// A real hand gives a point at every pixel or so, shakes, and rounds off its turn.
test "a shaky slip with a rounded turn leaves the ends on their edges" (seed: u64) {
  var rng = random.new(seed)
  for _ in 0..20 {
    y = 5000.0 + 50_000.0 * rng.float()
    var stroke =
      List.filled_by(750 + rng.below(50), i => { Vector { x: 3000.0 + 117.0 * F64(i), y } })
    (turn, steps) = ((0.7 + 0.3 * rng.float()) * pi * [-1.0, 1.0][rng.below(2)], 1 + rng.below(6))
    for i in 1..=steps + 3 + rng.below(7) {
      stroke.push(stroke[stroke.size - 1] + toward(turn * F64(min(i, steps)) / F64(steps)) * 117.0)
    }

    shaken = stroke.map(place => place + toward(2.0 * pi * rng.float()) * 80.0 * rng.float())
    line = line_for(shaken) else panic("the stroke is long enough")
    expect line[0].x == 0 and line[line.size - 1].x == 100_000
  }
}
