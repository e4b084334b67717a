import random

import ../geometry/vector { Vector }
import ../river/river { River }
import ../river/sample
import ../river/survey { Survey }
import ../testing/maps { opening_map_in, played }
import ../testing/shapes { coiled_stroke, lake_at, line_through, shaky_stroke, sites_around }
import ../testing/sight { gap_to_bank, hidden_of, is_hidden }

test "on the opening map, no label touches the channel in any year" {
  var survey = sample.survey(2)
  while not survey.is_finished() {
    survey.pass_spring()
    river = survey.river()
    expect river.labels.filter(label => gap_to_bank(label.middle, river.points) < 0.0) == []
  }
}

fn middles_in(river: River) -> List<Point> { river.labels.map(label => label.middle) }

test "a small lake that forms under an older lake's label can be seen" {
  survey = played(sample.survey(198), 2000)
  lake = survey.river().lakes.first_where(lake => lake.year == 1900) else panic("it's on this map")
  expect lake.points.has(Point { x: 8053, y: 27_058 }) and sight.lasting(lake).size == 17
  river = survey.river()
  expect hidden_of(lake, middles_in(river)) <= 8
  expect_well_placed(river.labels, river.labels, river.points, river.lakes)
}

test "a coil's 32 labels leave its river and all its lakes in view" {
  coil = List.filled_by(1001, i => {
    t = F64(i) * 0.2
    Vector { x: 10_000.0 + 400.0 * t + 1200.0 * t.cos(), y: 30_000.0 + 1200.0 * t.sin() }.point()
  })

  river = Survey(coil, 1).river()
  expect river.lakes.size == 32 and river.labels.size == 32
  expect river.lakes.count(lake => is_hidden(lake, middles_in(river))) == 0
  expect river.labels.count(label => gap_to_bank(label.middle, river.points) < 0.0) == 0
}

// To the nearest 100 meters.
fn places_in(survey: Survey, year: Int) -> List<(Int, Int)> {
  middles_in(survey.river_in(year)).map(middle => ((middle.x + 50) / 100, (middle.y + 50) / 100))
}

test "on the opening map, labels start where they always have, and those far from the river stay" {
  survey = opening_map_in(2000)
  expect places_in(survey, 1660) == [(874, 458), (276, 502), (884, 213), (415, 94)]
  for year in 1660..=2000 {
    expect survey.river_in(year).labels[..2] == survey.river_in(1660).labels[..2]
  }

  expect places_in(survey, 1767)[8] == (663, 193) and places_in(survey, 1900)[8] != (663, 193)
  expect places_in(survey, 2000)[2] != (884, 213)
}

test "sliding back, and painting rock there, move no label" {
  year = each(1900, 1950)
  var survey = opening_map_in(year)
  first_played = survey.river().labels
  survey = played(survey, 2000)

  // The last move on this map is between those two years.
  expect (survey.river().labels[..first_played.size] == first_played) == (year == 1950)
  survey.wind_to(year)
  expect survey.river().labels == first_played
  survey.lay_rock(sites_around(Point { x: 5000, y: 55_000 }, 3000))
  expect survey.latest_year() == year and survey.river().labels == first_played
}

fn eastward_at(y: Int) -> List<Point> { line_through([(0, y), (100_000, y)]) }

test "a label stays until the bank touches it, and then moves along its lake to a kilometer off" {
  lakes = [lake_at(10_000, 10_000, side: 6000)]
  first = for_year([], eastward_at(18_200), lakes)
  expect first[0].middle == Point { x: 16_000, y: 16_000 }
  expect for_year([], eastward_at(18_199), lakes)[0].middle == Point { x: 16_000, y: 15_500 }
  expect for_year(first, eastward_at(17_200), lakes) == first
  moved = for_year(first, eastward_at(17_199), lakes)
  expect moved[0].middle == Point { x: 16_000, y: 14_500 } and moved[0].anchor == moved[0].middle
  expect for_year(moved, eastward_at(40_000), lakes) == moved
}

// A river that goes to and fro over the map's top left corner, and leaves no room for a label. One
// of its rows stops short of the left edge, by `opening` meters.
fn comb(row: Int, opening: Int) -> List<Point> {
  line_through(List.filled_by(9, i => i).flat_map(i => {
    y = 500 + i * 2000
    [(30_000, y), (if i == row { opening } else { 0 }, y), (30_000, y)]
  }))
}

test "a label with no place within six labels is written on its lake, until there is one" {
  // The lake's tip is 3,000 m down, so its label may go as far as 12,000.
  lakes = [lake_at(1000, 1000)]
  stuck = for_year([], comb(0, 0), lakes)
  expect stuck[0].is_on_lake() and for_year(stuck, comb(7, 9000), lakes) == stuck
  freed = for_year(stuck, comb(6, 9000), lakes)
  expect 11_700 <= freed[0].middle.y <= 12_000
  expect for_year(freed, comb(0, 0), lakes) == stuck
}

// Whether there's any place within six labels of a lake's tip. room.tests holds this search against
// the rules.
fn has_place(
  lake: Lake,
  line: [Point],
  lakes: [Frozen<Lake>],
  others: [Label],
  spare: Int,
) -> Bool {
  tip = lake.points[lake.points.size / 2]
  reach = Rectangle {
    left: max(tip.x - 19_200, 1600),
    top: max(tip.y - 9000, 750),
    right: min(tip.x + 19_200, 98_400),
    bottom: min(tip.y + 9000, 59_250),
  }

  nearest(reach, [tip], line, lakes, others, wish: Wish { from_bank: spare }) is not none
}

fn is_dry(point: Point, line: [Point]) -> Bool {
  List
    .filled_by(line.size - 1, i => {
      Vector.at(point).distance_to_line(Vector.at(line[i]), Vector.at(line[i + 1]))
    })
    .all(gap => gap >= 450.0)
}

// Holds one year's labels against the README.
fn expect_well_placed(
  last: [Label],
  placed: [Label],
  line: [Point],
  lakes: [Frozen<Lake>],
  is_crowded: Bool = false,
) {
  expect placed.map(label => label.year) == lakes.map(lake => lake.year)
  (were, middles) = (last.map(label => label.middle), placed.map(label => label.middle))
  is_kept = List.filled_by(placed.size, i => {
    sight.keeps_rules(middles[i], line, lakes, middles[..i] + middles[i + 1..])
  })

  changes = List.filled_by(placed.size, i => last.get(i) != placed[i]).count(is_new => is_new)
  for i, label in placed {
    (lake, others) = (lakes[i], placed[..i] + placed[i + 1..])
    expect lake.points.has(label.anchor)
    if not is_kept[i] {
      expect sight.is_under(label.middle, label.anchor)
        and not has_place(lake, line, lakes, others, 0)
    }

    if last.get(i) == label { continue }
    expect is_dry(label.anchor, line) or not sight.lasting(lake).any(point => is_dry(point, line))

    // Only a label that has no room may push out one that was in the right.
    if i < last.size {
      expect not sight.keeps_rules(were[i], line, lakes, middles[..i] + middles[i + 1..])
      expect is_crowded or not sight.keeps_rules(were[i], line, lakes, were[..i] + were[i + 1..])
    }

    // When several move, one may take a place that another is about to leave.
    if changes > 1 or not is_kept[i] { continue }
    is_roomy = gap_to_bank(label.middle, line) > 999.999
    expect is_roomy or not has_place(lake, line, lakes, others, 1000)
    choice = labels.first_choices(lakes)[i].middle
    if i >= last.size and sight.keeps_rules(choice, line, lakes, were, spare: 1000.0) {
      expect label.middle == choice
    } else if not label.is_on_lake() {
      expect not sight.lasting(lake).any(point => {
        sight.keeps_rules(point, line, lakes, middles[..i] + middles[i + 1..], spare: 1000.0)
          and not others.any(other => sight.is_under(point, other.anchor))
      })
    }
  }
}

// In each year, how the comb is opened, and whether there's a new lake.
type Years = List<(u8, u8, Bool)> where it.size <= 6

fn expect_crowd_well_placed(years: [(u8, u8, Bool)], seed: u64) {
  var rng = random.new(seed), lakes = List<Frozen<Lake>>(), last = List<Label>()
  for (row, opening, has_cutoff) in years {
    if has_cutoff or lakes.is_empty() {
      lakes.push(lake_at(100 + rng.below(5000), 100 + rng.below(3000), side: 600 + rng.below(2000)))
    }

    line = comb(Int(row) % 8, 3000 + Int(opening) * 30)
    placed = for_year(last, line, lakes)
    expect_well_placed(last, placed, line, lakes, is_crowded: true)
    last = placed
  }
}

test "where there's too little room, a label breaks a rule only if it has to" (
  years: Years,
  seed: u64,
) {
  set_time_limit(180s)
  expect_crowd_well_placed(years, seed)
}

test "a label that's pushed out for a moment, while a crowd sorts itself out, goes back" {
  expect_crowd_well_placed([(0, 0, false), (0, 0, true), (0, 35, true), (0, 195, true)], 0)
}

type Border = surprise | shaky | coiled

// It's none if the page would refuse the stroke.
fn survey_of(border: Border, seed: u64) -> Survey? {
  if border == :surprise { return sample.survey(seed) }
  var rng = random.new(seed)
  stroke = if border == :coiled { coiled_stroke(edit rng) } else { shaky_stroke(edit rng) }
  Survey(stroke, seed) catch _ { return none }
}

test "on any map and in every year, labels leave the river and half of each lake in view" {
  set_time_limit(180s)
  var survey = survey_of(each(Border.all), u64(each(0..5))) else return
  loop {
    river = survey.river()
    middles = middles_in(river)
    expect middles.all(middle => gap_to_bank(middle, river.points) >= 0.0)
    expect not river.lakes.any(lake => is_hidden(lake, middles))
    last = if survey.year == 1400 { [] } else { survey.river_in(survey.year - 1).labels }
    expect_well_placed(last, river.labels, river.points, river.lakes)
    if survey.is_finished() { break }
    survey.pass_spring()
  }
}
