import random

import ../geometry/vector { Vector }
import ../labels/labels { Label }
import ../river/rock
import ../river/sample
import ../testing/maps { opening_map_in }
import ../testing/shapes { anywhere, coiled_stroke, is_on_bank, line_through, sites_around }
import ./land { Cover }
import ./plot { Plot }
import ./typesetting

// These stand in for a typeface, with letters that are 0.7 of the size each way.
fn shapes_of(name: Str) -> List<Shape> {
  typesetting.all_for(name).map(way => {
    longest = way.lines.map(line => line.char_count()).max() else 0
    along = squares_for(F64(longest * way.size * (70 + way.spacing)) / 100.0)
    across = squares_for(F64(way.lines.size * way.size) * 1.1)
    (width, height) = if way.is_turned { (across, along) } else { (along, across) }
    Shape { setting: way, width, height }
  })
}

fn squares_for(pixels: F64) -> Int { (pixels / 2.5).ceil().to_int_clamped() }

fn gazetteer_of(left_bank: Str, right_bank: Str) -> Gazetteer {
  Gazetteer(shapes_of(left_bank), shapes_of(right_bank))
}

fn Gazetteer.places_on(edit self, survey: Survey) -> List<Place> {
  if not @catch_up(survey, Turn.endless()) { panic("the turn is endless") }
  @places(survey)
}

fn rock_over(edit survey: Survey, bank: Bank) {
  everywhere =
    rock.sites_along(Vector { x: 0.0, y: 30_000.0 }, Vector { x: 100_000.0, y: 30_000.0 }, 30_000)
  survey.lay_rock(everywhere.filter(site => is_on_bank(site.middle(), survey.border(), bank)))
}

// The checks below are written from the poster's drawing, and share no geometry with the land's.

fn gap_between(plot: Plot, place: Point) -> F64 {
  across = max(max(plot.left * 250 - place.x, place.x - plot.right * 250), 0)
  down = max(max(plot.top * 250 - place.y, place.y - plot.bottom * 250), 0)
  F64(across * across + down * down).sqrt()
}

fn gap_to_line(plot: Plot, line: [Point]) -> F64 {
  var gap = gap_between(plot, line[0])
  for i in 1..line.size {
    middle = line[i - 1].halfway_to(line[i])
    gap = min(gap, min(gap_between(plot, line[i]), gap_between(plot, middle)))
  }

  gap
}

fn middle_of(plot: Plot) -> Point {
  Point { x: (plot.left + plot.right) * 125, y: (plot.top + plot.bottom) * 125 }
}

// The meters from a plot to the nearest of the river, the lakes and their labels.
fn gap_to_water(plot: Plot, river: River) -> F64 {
  var gap = gap_to_line(plot, river.points) - 450.0
  for lake in river.lakes { gap = min(gap, gap_to_line(plot, lake.points) - 545.0) }
  min(gap, gap_to_labels(plot, river.labels))
}

fn gap_to_labels(plot: Plot, placed: [Label]) -> F64 {
  var gap = 1e9
  for label in placed {
    gap = min(gap, gap_to_line(plot, line_between(label.anchor, label.middle)) - 40.0)
    gap = min(gap, gap_to_box(plot, label.middle))
  }

  gap
}

// A label is a box of 3,200 by 1,500 meters. The gap is negative if the two overlap.
fn gap_to_box(plot: Plot, middle: Point) -> F64 {
  across = max(plot.left * 250 - middle.x, middle.x - plot.right * 250) - 1600
  down = max(plot.top * 250 - middle.y, middle.y - plot.bottom * 250) - 750
  if across < 0 or down < 0 { return F64(max(across, down)) }
  F64(across * across + down * down).sqrt()
}

test "the gap to a label's box is measured from its sides and its corners" {
  plot = Plot { left: 0, top: 0, right: 4, bottom: 4 }
  middles = [(2600, 500), (2599, 500), (500, 1760), (2590, 1740), (2900, 2150)]
  expect middles.map(((x, y)) => gap_to_box(plot, Point { x, y }))
    == [0.0, -1.0, 10.0, -10.0, 500.0]
}

fn line_between(a: Point, b: Point) -> List<Point> { line_through([(a.x, a.y), (b.x, b.y)]) }

// The meters from a plot to the nearest thing that isn't open land.
fn gap_to_anything(plot: Plot, survey: Survey, bank: Bank) -> F64 {
  (river, middle) = (survey.river(), middle_of(plot))
  if not is_on_bank(middle, survey.border(), bank) or not is_on_bank(middle, river.points, bank) {
    return -1.0
  }

  var gap = gap_to_water(plot, river)
  for past in survey.past_rivers(5) { gap = min(gap, gap_to_line(plot, past.points) - 450.0) }
  for site in sites_around(middle, 32_000) {
    if river.rock.has(site) { gap = min(gap, gap_between(plot, site.middle()) - 440.0) }
  }

  gap
}

// Charts the land from nothing, and looks for any open room.
fn has_open_room(survey: Survey, bank: Bank, shapes: [Shape]) -> Bool {
  var chart = Land(survey.border(), bank)
  for past in survey.past_rivers(5) { chart.add_old_channel(past.points) }
  chart.add_present(survey.river())
  shapes.any(shape => {
    clearing.nearest(chart, shape.width, shape.height, :brink, survey.border()[0]) is not none
  })
}

const borders: List<List<(Int, Int)>> = [
  [(2000, 30_000), (98_000, 30_000)],
  [(2000, 7000), (98_000, 7000)],
  [(9000, 2000), (9000, 58_000)],
  [(2000, 24_000), (24_000, 2000)],
  [(40_000, 58_000), (40_000, 10_000), (56_000, 10_000), (56_000, 58_000)],
  [(2000, 14_000), (90_000, 14_000), (90_000, 24_000), (2000, 24_000)],
  [(2000, 30_000), (60_000, 30_000), (60_000, 10_000), (40_000, 10_000), (40_000, 58_000)],
]

test "year by year, a name is clear of everything if it can be, and moves only when it has to" {
  set_time_limit(180s)
  seed = each(0..borders.size)
  var rng = random.new(u64(seed))
  var survey = Survey(line_through(borders[seed]), u64(seed))
  names = ["GRAND DUCHY OF VALDORIA", "OSTMERE"]
  var gazetteer = gazetteer_of(names[0], names[1])
  var before = gazetteer.places_on(survey)
  while not survey.is_finished() {
    survey.pass_spring()
    if rng.below(40) == 0 {
      survey.lay_rock(sites_around(middle_of(before[rng.below(2)].plot), 3000))
    }

    if rng.below(40) == 0 { survey.clear_rock(sites_around(anywhere(edit rng), 20_000)) }
    places = gazetteer.places_on(survey)
    expect not places[0].plot.overlaps(places[1].plot)
    for i, place in places {
      bank = Bank.all[i]
      if place == before[i] and survey.year % 7 != 0 { continue }
      expect not place.shape.setting.breaks_words
      expect is_on_bank(middle_of(place.plot), survey.border(), bank)
      expect gap_to_line(place.plot, survey.border()) >= 220.0
      if place.cover == :marked { expect gap_to_water(place.plot, survey.river()) >= 0.0 }
      if place.is_open() {
        expect gap_to_anything(place.plot, survey, bank) >= 0.0
      } else {
        whole = shapes_of(names[i]).filter(shape => not shape.setting.breaks_words)
        expect not has_open_room(survey, bank, whole[7..])
      }

      if place.plot != before[i].plot {
        expect gap_to_anything(before[i].plot, survey, bank) < 1000.0
      }
    }

    before = places
  }
}

// The kind of ground that a search would find for a name, on a chart that has the old channels.
fn best_ground(take chart: Land, survey: Survey, shapes: [Shape], last: Place) -> Cover {
  chart.add_present(survey.river())
  place = one_year.choose(chart, shapes, survey.border()[0], last) else panic("it fits the frame")
  if place.is_open() { :open } else { place.cover }
}

test "in a narrow country, a name is on the ground that a search in every year would find" {
  set_time_limit(180s)
  (corners, soil) = each(
    ([(45_000, 58_000), (45_000, 12_000), (51_000, 12_000), (51_000, 58_000)], 0),
    ([(40_000, 58_000), (40_000, 42_000), (56_000, 42_000), (56_000, 58_000)], 2),
  )
  var survey = Survey(line_through(corners), u64(soil))
  var gazetteer = gazetteer_of("VALDORIA", "DONAUDAMPFSCHIFFSUFER")
  var chart = Land(survey.border(), :right), last = gazetteer.places_on(survey)[1]
  var grounds = Set<Cover>(), years_late = 0
  while not survey.is_finished() {
    if survey.year % 5 == 0 { chart.add_old_channel(survey.river().points) }
    survey.pass_spring()
    place = gazetteer.places_on(survey)[1]
    ground: Cover = if place.is_open() { :open } else { place.cover }
    is_best =
      ground == :open or ground == best_ground(chart, survey, gazetteer.countries[1].shapes, last)

    // Only a name that's on water may be late to move.
    years_late = if is_best { 0 } else { years_late + 1 }
    expect is_best or (ground == :water and years_late < 25)
    grounds.add(ground)
    last = place
  }

  expect grounds.has(:marked) and grounds.has(:water)
}

test "a name that the river hems in doesn't creep along in front of it" {
  var survey = Survey(line_through(borders[5]), 2)
  var gazetteer = gazetteer_of("VALDORIA", "OSTMERE")
  var plots = Set<Plot>()
  while survey.year < 1720 {
    survey.pass_spring()
    if survey.year > 1620 { plots.add(gazetteer.places_on(survey)[1].plot) }
  }

  expect plots.size <= 3
}

test "on the opening map, no name touches a label in any year" {
  set_time_limit(120s)
  var survey = sample.survey(2)
  var gazetteer = gazetteer_of("VALDORIA", "OSTMERE")
  while not survey.is_finished() {
    survey.pass_spring()
    for place in gazetteer.places_on(survey) {
      expect gap_to_labels(place.plot, survey.river().labels) >= 0.0
    }
  }
}

fn bulky(width: Int, height: Int) -> Shape {
  Shape { setting: typesetting.Setting { lines: ["W"] }, width, height }
}

test "a name gives way to a label that moves onto it, and not to one that moves elsewhere" {
  set_time_limit(120s)
  (seed, shape) = each((1, bulky(300, 100)), (7, bulky(300, 100)), (12, bulky(380, 70)))
  var rng = random.new(u64(seed))
  var survey = Survey(coiled_stroke(edit rng), u64(seed))
  var gazetteer = Gazetteer([shape], [shape])
  var before = gazetteer.places_on(survey)[1], has_given_way = false
  while not has_given_way {
    expect not survey.is_finished()
    survey.pass_spring()
    (place, river) = (gazetteer.places_on(survey)[1], survey.river())
    expect place.is_open() and gap_to_labels(place.plot, river.labels) >= 0.0
    if place.plot != before.plot {
      expect gap_to_anything(before.plot, survey, :right) < 1000.0
      has_given_way = gap_to_labels(before.plot, river.labels) < 0.0
        and river.lakes.all(lake => lake.year < river.year)
    }

    before = place
  }
}

test "a name on a patch looks for another place if a label moves onto it, and only then" {
  // In this year the label of 1767 moves, and there's no cutoff.
  var survey = opening_map_in(1767)
  first = survey.river().labels[8]
  while survey.river().labels[8] == first { survey.pass_spring() }
  (before, after) = (survey.river_in(survey.year - 1), survey.river())
  cover = each(Cover.marked, Cover.water, Cover.abroad)
  for (middle, stays) in [(after.labels[8].middle, false), (Point { x: 5000, y: 5000 }, true)] {
    (left, top) = (middle.x / 250, middle.y / 250)
    plot = Plot { left, top, right: left + 1, bottom: top + 1 }
    expect is_undisturbed(Place { shape: bulky(1, 1), plot, cover }, before, after) == stays
  }
}

type Step =
  | play(u8)
  | slide_back(u8)
  | paint_on(Bank)
  | paint_at(Point)
  | erase
  | undo
  | new_border(Bool)

type Steps = List<Step> where it.size <= 6

test "a year's places don't depend on how it was reached" (steps: Steps) {
  set_time_limit(180s)
  var survey = Survey(line_through(borders[1]), 1), undone = survey
  var gazetteer = gazetteer_of("VALDORIA", "OSTMERE")
  var places = gazetteer.places_on(survey)
  for step in steps {
    if step is :paint_on(_) | :paint_at(_) | :erase | :new_border(_) { undone = survey }
    match step {
      :play(years) => for _ in 0..years % 100 { survey.pass_spring() }
      :slide_back(years) => survey.wind_to(survey.year - years % 50)
      :paint_on(bank) => survey.lay_rock(sites_around(middle_of(places[Int(bank)].plot), 3000))
      :paint_at(middle) => survey.lay_rock(sites_around(middle, 20_000))
      :erase => survey.clear_rock(sites_around(Point { x: 50_000, y: 30_000 }, 60_000))
      :undo => survey = undone
      :new_border(is_same_line) =>
        survey = Survey(line_through(borders[if is_same_line { 1 } else { 2 }]), 2)
    }

    places = gazetteer.places_on(survey)
    var fresh = gazetteer_of("VALDORIA", "OSTMERE")
    expect places == fresh.places_on(survey)
  }
}

test "the names keep off rock that stays for a new border, even one along the same line" {
  var survey = Survey(line_through(borders[1]), 1)
  for _ in 0..each(0, 20) { survey.pass_spring() }
  var gazetteer = gazetteer_of("VALDORIA", "OSTMERE")
  for place in gazetteer.places_on(survey) {
    survey.lay_rock(sites_around(middle_of(place.plot), 3000))
  }

  _ = gazetteer.places_on(survey)
  survey = survey.with_new_border(line_through(borders[each(1, 2)]), 2)
  places = gazetteer.places_on(survey)
  var fresh = gazetteer_of("VALDORIA", "OSTMERE")
  expect places == fresh.places_on(survey)
  for i, bank in Bank.all {
    expect places[i].is_open() and gap_to_anything(places[i].plot, survey, bank) >= 0.0
  }
}

test "a name that has stepped aside for rock isn't moved again by rock that misses it" {
  var survey = sample.survey(2)
  for _ in 0..each(0, 20) { survey.pass_spring() }
  var gazetteer = gazetteer_of("VALDORIA", "OSTMERE")
  first = gazetteer.places_on(survey)
  survey.lay_rock(sites_around(middle_of(first[1].plot), 3000))
  moved = gazetteer.places_on(survey)
  expect moved[0] == first[0] and moved[1].plot != first[1].plot
  survey.lay_rock(sites_around(Point { x: 80_000, y: 55_000 }, 3000))
  expect gazetteer.places_on(survey) == moved
}

test "as a country is painted over bit by bit, its name is where a fresh start would put it" {
  var survey = sample.survey(2)
  survey.pass_spring()
  var gazetteer = gazetteer_of("VALDORIA", "OSTMERE")
  for i in 0..33 {
    survey.lay_rock(sites_around(Point { x: i % 11 * 10_000, y: 55_000 - i / 11 * 15_000 }, 10_000))
    var fresh = gazetteer_of("VALDORIA", "OSTMERE")
    expect gazetteer.places_on(survey) == fresh.places_on(survey)
  }

  expect not gazetteer.places_on(survey)[1].is_open()
}

test "rock that's painted far from a name with no room leaves it where a fresh start would" {
  set_time_limit(120s)
  var survey = Survey(line_through(borders[5]), each(2, 3, 4))
  var gazetteer = Gazetteer(shapes_of("VALDORIA"), [bulky(40, 24)])
  var years_on_top = 0
  for i in 0..30 {
    for _ in 0..15 { survey.pass_spring() }
    if not gazetteer.places_on(survey)[1].is_open() { years_on_top += 1 }
    for x in [20_000, 80_000] {
      survey.lay_rock(sites_around(Point { x: x + i * 500, y: 55_000 }, 1500))
      var fresh = Gazetteer(shapes_of("VALDORIA"), [bulky(40, 24)])
      expect gazetteer.places_on(survey) == fresh.places_on(survey)
    }
  }

  expect years_on_top > 10
}

test "a name that's on top of rock goes back to open land as soon as some is cleared" {
  var survey = sample.survey(2)
  var gazetteer = gazetteer_of("VALDORIA", "OSTMERE")
  first = gazetteer.places_on(survey)[1]
  survey.pass_spring()
  rock_over(edit survey, :right)
  expect gazetteer.places_on(survey)[1] == Place { ..first, cover: :marked }
  survey.pass_spring()
  clearing = Point { x: 10_000, y: 55_000 }
  survey.clear_rock(sites_around(clearing, 3500))
  place = gazetteer.places_on(survey)[1]
  expect place.is_open() and gap_to_anything(place.plot, survey, :right) >= 0.0
  expect gap_between(place.plot, clearing) < 3500.0
}

test "a name turns to fit a narrow country, and breaks a word only if nothing else will do" {
  var gazetteer = gazetteer_of("W".repeat(24), "W".repeat(24))
  turned = gazetteer.places_on(Survey(line_through([(3500, 2000), (3500, 58_000)]), 1))[1]
  expect turned.is_open() and turned.shape.setting.is_turned
  broken = gazetteer.places_on(
    Survey(line_through([(2000, 14_000), (14_000, 14_000), (14_000, 2000)]), 1)
  )[0]
  expect broken.is_open() and broken.shape.setting.breaks_words
}

test "a name that's too large for its country crosses the border, and keeps off the other name" {
  huge = bulky(380, 100)
  var survey = Survey(line_through([(50_000, 2000), (50_000, 58_000)]), 1)
  usual = shapes_of("OSTMERE")
  (left_bank, right_bank) =
    each(([huge][..], usual[..]), (usual[..], [huge][..]), ([huge][..], [huge][..]))
  var gazetteer = Gazetteer(left_bank, right_bank)
  places = gazetteer.places_on(survey)
  expect places.any(place => place.cover == :abroad) and not places[0].plot.overlaps(places[1].plot)
}
