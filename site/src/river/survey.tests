import random

import ../geometry/vector { Vector }
import ../testing/maps { played }
import ../testing/shapes { anywhere, coiled_stroke, line_through, shaky_stroke, sites_around }

fn survey_of(corners: [(Int, Int)]) -> Survey { Survey(line_through(corners), 7) }

fn straight() -> Survey { survey_of([(2000, 30_000), (98_000, 30_000)]) }

test "a stroke that's too short, or that leaves a country no land, is refused" {
  expect survey_of([(9000, 9000), (11_000, 9000)]) fails Refusal.too_short
  expect survey_of([(2000, 8000), (8000, 2000)]) fails Refusal.no_land
}

test "a loop that's drawn shut is a lake from the start, and no part of the border" {
  survey = survey_of([
    (2000, 30_000), (60_000, 30_000), (60_000, 10_000), (40_000, 10_000), (40_000, 58_000),
  ])
  expect survey.river().lakes.map(lake => lake.year) == [1400]
  expect survey.border().all(point => point.y >= 29_000)
}

fn arc(middle: Vector, radius: F64, from: F64, sweep: F64) -> List<Point> {
  List.filled_by(100, i => {
    angle = from + sweep * F64(i) / 99.0
    (middle + Vector { x: angle.cos(), y: angle.sin() } * radius).point()
  })
}

test "a stroke in the shape of a C becomes the river, and not a lake" {
  drawn = arc(Vector { x: 50_000.0, y: 30_000.0 }, 18_000.0, 1.4, 5.0)
  expect Survey(drawn, 7).river().lakes.size == 0
}

test "the border follows the whole of any open curve, whichever way it faces" (seed: u64) {
  var rng = random.new(seed)
  middle = Vector { x: 25_000.0 + 50_000.0 * rng.float(), y: 25_000.0 + 10_000.0 * rng.float() }
  drawn = arc(middle, 12_000.0 + 10_000.0 * rng.float(), 6.3 * rng.float(), 2.0 + 3.6 * rng.float())
  river = Survey(drawn, seed).river()
  expect river.lakes.size == 0

  // Smoothing rounds off the corner at each end.
  for point in drawn {
    expect river.points.any(other => other.is_within(1000, point))
  }
}

test "the survey stops at its last year, with the border where it was" {
  var survey = played(straight(), 2000)
  survey.pass_spring()
  expect survey.year == 2000 and survey.is_finished()
  expect survey.border().all(point => point.y == 30_000)
}

test "winding back and playing on gives the same river" {
  var survey = played(straight(), 1430)
  latest = survey.river()
  survey.wind_to(1410)
  expect survey.river().year == 1410 and survey.latest_year() == 1430
  for _ in 0..20 { survey.pass_spring() }
  expect survey.river() == latest
  survey.wind_to(1900)
  expect survey.year == 1430
}

test "rock that's laid in the past replaces the future, but a brush that changes nothing doesn't" {
  var survey = played(straight(), 1430)
  survey.wind_to(1410)
  brush = sites_around(Point { x: 50_000, y: 10_000 }, 2000)
  survey.clear_rock(brush)
  expect survey.latest_year() == 1430
  survey.lay_rock(brush)
  expect survey.latest_year() == 1410
  expect survey.river().rock.has(brush[0]) and not survey.river_in(1409).rock.has(brush[0])
}

test "rock that stays for a new border makes the same map as if it had been painted in 1400" {
  var earlier = played(straight(), 1430)
  earlier.wind_to(1410)
  dab = sites_around(Point { x: 50_000, y: 19_000 }, 3000)
  earlier.lay_rock(dab)
  drawn = line_through([(2000, 15_000), (98_000, 15_000)])
  var painted = Survey(drawn, 8)
  painted.lay_rock(dab)
  expect earlier.with_new_border(drawn, 8) == painted
  expect painted.river().rock.sites() == dab
}

test "rock stays under a loop that's drawn shut, since that's a lake and not the river" {
  var earlier = straight()
  dab = sites_around(Point { x: 50_000, y: 10_000 }, 3000)
  earlier.lay_rock(dab)
  drawn = line_through([
    (2000, 30_000), (60_000, 30_000), (60_000, 10_000), (40_000, 10_000), (40_000, 58_000),
  ])
  river = earlier.with_new_border(drawn, 8).river()
  expect river.lakes.size == 1 and river.rock.sites() == dab
}

test "a river that's drawn between two bands of rock stays between them" {
  set_time_limit(120s)
  var earlier = survey_of([(3000, 55_000), (97_000, 55_000)])
  for y in [25_500.0, 34_500.0] {
    earlier.lay_rock(rock.sites_along(Vector { x: 30_000.0, y }, Vector { x: 70_000.0, y }, 3000))
  }

  drawn = line_through([(3000, 30_000), (97_000, 30_000)])
  var survey = earlier.with_new_border(drawn, u64(each(0..8)))
  while not survey.is_finished() {
    survey.pass_spring()
    stretch = survey.river().points.filter(point => 45_000 <= point.x <= 55_000)
    expect stretch.size > 10 and stretch.all(point => (point.y - 30_000).abs() <= 1000)
  }

  expect survey.river().rock == earlier.river().rock
}

// The checks below are written from the brief, and share no geometry with the river's own rules.

fn side_of(a: Point, b: Point, point: Point) -> Int {
  ((b.x - a.x) * (point.y - a.y) - (b.y - a.y) * (point.x - a.x)).clamp(-1, 1)
}

fn crosses_itself(line: [Point]) -> Bool {
  for i in 1..line.size {
    for j in 1..i - 1 {
      (a, b, c, d) = (line[i - 1], line[i], line[j - 1], line[j])
      if (a.x - c.x).abs() > 2000 { continue }
      if side_of(a, b, c) * side_of(a, b, d) < 0 and side_of(c, d, a) * side_of(c, d, b) < 0 {
        return true
      }
    }
  }

  false
}

// Half of the channel is 450 meters, and a stone's radius is 400.
fn touches_rock(river: River) -> Bool {
  for i in 1..river.points.size {
    (a, b) = (Vector.at(river.points[i - 1]), Vector.at(river.points[i]))
    for site in sites_around(river.points[i], 1800) {
      if river.rock.has(site) and Vector.at(site.middle()).distance_to_line(a, b) < 850.0 {
        return true
      }
    }
  }

  false
}

fn length_of(line: [Point]) -> F64 {
  List.filled_by(line.size - 1, i => (Vector.at(line[i + 1]) - Vector.at(line[i])).length()).sum()
}

test "through six centuries of scribbles and rock, the river keeps its rules" {
  set_time_limit(120s)
  seed = each(0..10)
  var rng = random.new(seed)
  scribble = List.filled_by(2 + seed % 9, _ => anywhere(edit rng))
  var survey = Survey(scribble, u64(seed)) catch _ { return }
  while not survey.is_finished() {
    if rng.below(40) == 0 {
      survey.lay_rock(sites_around(anywhere(edit rng), u16(1000 + rng.below(5000))))
    }

    before = survey.river()
    survey.pass_spring()
    after = survey.river()

    // A year's wear changes the river's length by a few km at most. Any more has gone into lakes.
    new_lakes = after.lakes[before.lakes.size..]
    lost = length_of(before.points) - length_of(after.points)
    expect (lost - new_lakes.sum(lake => length_of(lake.points))).abs() < 4000.0
    expect not crosses_itself(after.points)
    if survey.year % 10 == 0 { expect not touches_rock(after) }
  }
}

test "a border that's drawn through rock misses it, and takes only the stones in its way" (
  seed: u64,
) {
  set_time_limit(120s)
  var rng = random.new(seed)
  var earlier = played(straight(), 1402)
  for _ in 0..rng.below(4) {
    earlier.lay_rock(sites_around(anywhere(edit rng), u16(1500 + rng.below(60_000))))
  }

  drawn = shaky_stroke(edit rng)
  bare = Survey(drawn, seed) catch _ {
    expect earlier.with_new_border(drawn, seed) fails Refusal
    return
  }

  (before, after) = (earlier.river(), earlier.with_new_border(drawn, seed).river())
  expect after.points == bare.border() and not touches_rock(after)
  expect after.rock.sites().all(site => before.rock.has(site))
  for lost in before.rock.sites().filter(site => not after.rock.has(site)) {
    expect after.points.any(point => (Vector.at(point) - Vector.at(lost.middle())).length() < 965.0)
  }
}

fn expect_no_crossing(stroke: [Point], soil: u64) {
  var survey = Survey(stroke, soil) catch _ { return }
  while survey.year < 1420 {
    expect not crosses_itself(survey.river().points)
    survey.pass_spring()
  }
}

test "a shaky or a coiled stroke never leaves the river crossing itself" (
  seed: u64,
  is_coiled: Bool,
) {
  set_time_limit(120s)
  var rng = random.new(seed)
  stroke = if is_coiled { coiled_stroke(edit rng) } else { shaky_stroke(edit rng) }
  expect_no_crossing(stroke, seed)
}

test "a small loop that's drawn shut, or a hairpin that closes later, doesn't stay in the river" {
  seed = u64(each(4, 8, 180, 236, 414, 458, 472, 533, 580))
  var rng = random.new(seed)
  expect_no_crossing(shaky_stroke(edit rng), seed)
}
