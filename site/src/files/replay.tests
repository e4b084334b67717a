import crc
import random

import ../geometry/banks { Bank }
import ../geometry/point { Point }
import ../names/one_year { Shape }
import ../names/typesetting { Setting }
import ../names/year_by_year { Gazetteer }
import ../poster/look { Look }
import ../river/sample
import ../river/stranded
import ../testing/maps { file_of, first_page, opening_map_in, played, record_of }
import ../testing/shapes { anywhere, coils, line_through, shaky_stroke, sites_around }
import ../turn { Turn }
import ./map_file

with worker.Workers = worker.OnThisThread {}

fn opened(map: Record) -> Survey {
  await bring_back(map, _ => {})
}

fn saved_and_opened(survey: Survey) -> Survey { await opened(map_file.read(file_of(survey))) }

test "a map comes back with its later years, and is shown in its own" {
  var survey = opening_map_in(2000)
  survey.wind_to(1900)
  expect await saved_and_opened(survey) == survey
  expect file_of(survey).size < 10_000
}

test "rock that was painted and erased comes back in its years, and has the same future" {
  var survey = opening_map_in(1660)
  survey.lay_rock(sites_around(Point { x: 64_000, y: 37_000 }, 3000))
  dab = survey.river().rock.sites()
  survey = played(survey, 1800)
  survey.clear_rock(dab)
  survey = played(survey, 1850)
  back = await saved_and_opened(survey)
  expect [1659, 1660, 1799, 1800].map(year => back.river_in(year).rock.sites())
    == [[], dab, dab, []]
  expect back.latest_year() == 1850 and not dab.is_empty()
  finished = played(back, 2000)
  years = finished.river().lakes.map(lake => lake.year)
  expect years.size == 14 and years.has(1768) and years.has(1989)
  scraps = stranded.scraps(finished.border(), finished.river().points)
  expect stranded.tally(scraps, Bank.left).summary() == "274 km² in 4 scraps"
  expect finished == played(survey, 2000)
}

test "a map whose rock changed in every year comes back, from a file of under 200 KB" {
  set_time_limit(120s)
  var survey = sample.survey(5)
  while not survey.is_finished() {
    step = survey.year - 1400
    middle = Point { x: step * 160, y: 30_000 + (step % 200 - 100).abs() * 500 - 25_000 }
    survey.lay_rock(sites_around(middle, 6000))
    survey.pass_spring()
  }

  expect await saved_and_opened(survey) == survey
  expect file_of(survey).size < 200_000
}

test "a coil comes back with the lakes that were drawn shut, and all their labels" {
  set_time_limit(120s)
  (rows, until, lakes) = each((1, 2000, 32), (9, 1406, 284))
  survey = played(Survey(coils(rows), 1), until)
  expect survey.river_in(1400).lakes.size == lakes
  expect await saved_and_opened(survey) == survey
  expect file_of(survey).size < 200_000
}

test "any map that a hand makes comes back exactly" (seed: u64) {
  set_time_limit(120s)
  var rng = random.new(seed)
  var survey = Survey(shaky_stroke(edit rng), seed) catch _ { return }
  for _ in 0..rng.below(12) {
    brush = sites_around(anywhere(edit rng), u16(1500 + rng.below(30_000)))
    match rng.below(6) {
      0 => survey.lay_rock(brush)
      1 => survey.clear_rock(brush)
      2 => survey.wind_to(survey.year - rng.below(5))
      else => survey = played(survey, survey.year + rng.below(5))
    }
  }

  expect await saved_and_opened(survey) == survey
}

test "a map whose border was drawn through solid rock comes back, with its gorge" {
  set_time_limit(120s)
  var earlier = opening_map_in(1410)
  earlier.lay_rock(sites_around(Point { x: 50_000, y: 30_000 }, 60_000))
  drawn = each(line_through([(3000, 30_000), (97_000, 30_000)]), coils(1))
  survey = played(earlier.with_new_border(drawn, 1), 1420)
  expect 20_000 < survey.river_in(1400).rock.sites().size < earlier.river().rock.sites().size
  expect await saved_and_opened(survey) == survey
}

test "a record that wouldn't come back as it was saved is refused" {
  var map = record_of(opening_map_in(1412))
  at = each(0, 1, 5, 6, 12)
  match each("soil", "line", "fingerprint", "stone in the river", "runs out of order") {
    "soil" => map.soil += 1
    "line" => map.line[at + 1].y += 1
    "fingerprint" => map.entries[at].fingerprint ^= 1
    "stone in the river" => map.entries[at].rock_changes = [0]
    else => map.entries[at].rock_changes = [9, 7]
  }

  expect opened(map) fails Failure.would_differ
}

test "a line that's no border is refused, even with the right fingerprint" {
  line = each(
    line_through([(0, 30_000), (99_999, 30_000)]),
    line_through([(1, 30_000), (100_000, 30_000)]),
  )
  expect opened(record_of(Survey.along(line, 1))) fails Failure.would_differ
}

test "so is one that's missing or broken, or that leaves a country no land" {
  var map = record_of(sample.survey(2))
  map.line = each(List<Point>(), map.line[..1], map.line[..50] + map.line[60..], line_through([
    (0, 100), (100_000, 100),
  ]))
  expect opened(map) fails Failure.would_differ
}

test "with any one byte changed and the checksum mended, a file is refused or opens as it says" {
  set_time_limit(120s)
  var survey = played(Survey(line_through([(20_000, 2000), (20_000, 58_000)]), 7), 1403)
  survey.lay_rock(sites_around(Point { x: 21_000, y: 30_000 }, 1500))
  file = file_of(played(survey, 1407))
  var count = 0
  for at in 0..file.size - 4 {
    for flip in [u8(1), 32, 128] {
      var forged = copy file[..file.size - 4]
      forged[at] ^= flip
      forged.put_le32(crc.crc32(0, forged))
      map = map_file.read(forged) catch _ { continue }
      back = await opened(map) catch _ { continue }
      expect Record { ..record_of(back), look: map.look } == map
      count += 1
    }
  }

  // Those are mostly changes to a name, a checkbox or the year that's shown.
  expect 20 < count < 100
}

// No hand draws this, since it may stand still, turn on the spot or run along the frame.
fn forged_line(edit rng: random.Rng) -> List<Point> {
  var line: List<Point> = [Point { x: 0, y: rng.below(3) * 30_000 }]
  while line[line.size - 1].x < 100_000 {
    (across, down) = (rng.below(5) * 300 - 300, rng.below(5) * 300 - 600)
    for _ in 0..[1, 1, 3, 40][rng.below(4)] {
      Point { x, y } = line[line.size - 1]
      line.push(Point {
        x: (x + min(across, 600)).clamp(0, 100_000),
        y: (y + down).clamp(0, 60_000),
      })
    }
  }

  line
}

test "a forged border that opens can be played, measured and named" {
  set_time_limit(120s)
  var count = 0
  for seed in 0..40 {
    var rng = random.new(seed)
    forged = Survey.along(forged_line(edit rng), u64(seed)) catch _ { continue }
    survey = played(await saved_and_opened(forged), 1410)
    expect stranded.scraps(survey.border(), survey.river().points).all(scrap => scrap.area < 6000.0)
    shapes = [Shape { setting: Setting { lines: ["A"] }, width: 8, height: 4 }]
    var names = Gazetteer(shapes, shapes)
    expect names.catch_up(survey, Turn.endless()) and names.places(survey).size == 2
    count += 1
  }

  expect count > 20
}

// If this fails, a change to the river or the labels has made everyone's saved maps unreadable.
test "a file from an earlier page still opens" {
  map = map_file.read(first_page)
  back = await opened(map)
  expect (back.year, back.latest_year(), back.river().lakes.size) == (1450, 1460, 2)
  expect [1419, 1420].map(year => back.river_in(year).rock.sites().size) == [0, 20]
  expect map.look == Look { river: "Влтава", shows_stranded: false }
}
