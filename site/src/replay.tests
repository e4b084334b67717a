import random

import ./banks { Bank }
import ./look { Look }
import ./map_file
import ./point { Point }
import ./record { Recorder }
import ./sample
import ./shapes { anywhere, coils, line_through, shaky_stroke, sites_around }
import ./stranded

with worker.Workers = worker.OnThisThread {}

fn record_of(survey: Survey) -> Record {
  var recorder = Recorder()
  recorder.record(survey, Look {})
}

fn opened(map: Record) -> Survey {
  await bring_back(map, _ => {})
}

fn saved_and_opened(survey: Survey) -> Survey {
  await opened(map_file.read(map_file.write(record_of(survey))))
}

fn played(take survey: Survey, until: Int) -> Survey {
  while survey.year < until { survey.pass_spring() }
  survey
}

test "a map comes back with its later years, and is shown in its own" {
  var survey = played(sample.survey(2), 2000)
  survey.wind_to(1900)
  expect await saved_and_opened(survey) == survey
  expect map_file.write(record_of(survey)).size < 10_000
}

test "rock that was painted and erased comes back in its years, and has the same future" {
  var survey = played(sample.survey(2), 1660)
  survey.lay_rock(sites_around(Point { x: 64_000, y: 37_000 }, 3000))
  dab = survey.river().rock.sites()
  survey = played(survey, 1800)
  survey.clear_rock(dab)
  survey = played(survey, 1850)
  back = await saved_and_opened(survey)
  expect [1659, 1660, 1799, 1800].map(year => back.river_in(year).rock.sites())
    == [[], dab, dab, []]
  expect back.latest_year() == 1850 and not dab.is_empty()
  finished = played(back, 2000)
  years = finished.river().lakes.map(lake => lake.year)
  expect years.size == 14 and years.has(1768) and years.has(1989)
  scraps = stranded.scraps(finished.border(), finished.river().points)
  expect stranded.tally(scraps, Bank.left).summary() == "274 km² in 4 scraps"
  expect finished == played(survey, 2000)
}

test "a map whose rock changed in every year comes back, from a file of under 200 KB" {
  set_time_limit(120s)
  var survey = sample.survey(5)
  while not survey.is_finished() {
    step = survey.year - 1400
    middle = Point { x: step * 160, y: 30_000 + (step % 200 - 100).abs() * 500 - 25_000 }
    survey.lay_rock(sites_around(middle, 6000))
    survey.pass_spring()
  }

  expect await saved_and_opened(survey) == survey
  expect map_file.write(record_of(survey)).size < 200_000
}

test "a coil comes back with the lakes that were drawn shut, and all their labels" {
  set_time_limit(120s)
  (rows, until, lakes) = each((1, 2000, 32), (9, 1406, 284))
  survey = played(Survey(coils(rows), 1), until)
  expect survey.river_in(1400).lakes.size == lakes
  expect await saved_and_opened(survey) == survey
  expect map_file.write(record_of(survey)).size < 200_000
}

test "any map that a hand makes comes back exactly" (seed: u64) {
  set_time_limit(120s)
  var rng = random.new(seed)
  var survey = Survey(shaky_stroke(edit rng), seed) catch _ { return }
  for _ in 0..rng.below(12) {
    brush = sites_around(anywhere(edit rng), u16(1500 + rng.below(30_000)))
    match rng.below(6) {
      0 => survey.lay_rock(brush)
      1 => survey.clear_rock(brush)
      2 => survey.wind_to(survey.year - rng.below(5))
      else => survey = played(survey, survey.year + rng.below(5))
    }
  }

  expect await saved_and_opened(survey) == survey
}

test "a record that wouldn't come back as it was saved is refused" {
  var map = record_of(played(sample.survey(2), 1412))
  at = each(0, 1, 5, 6, 12)
  match each("soil", "line", "fingerprint", "stone in the river", "runs out of order") {
    "soil" => map.soil += 1
    "line" => map.line[at + 1].y += 1
    "fingerprint" => map.entries[at].fingerprint ^= 1
    "stone in the river" => map.entries[at].rock_changes = [0]
    else => map.entries[at].rock_changes = [9, 7]
  }

  expect opened(map) fails Failure.would_differ
}

test "a line that's no border is refused, even with the right fingerprint" {
  line = each(
    line_through([(0, 30_000), (99_999, 30_000)]),
    line_through([(1, 30_000), (100_000, 30_000)]),
  )
  expect opened(record_of(Survey.along(line, 1))) fails Failure.would_differ
}

test "so is one that's missing or broken, or that leaves a country no land" {
  var map = record_of(sample.survey(2))
  map.line = each(List<Point>(), map.line[..1], map.line[..50] + map.line[60..], line_through([
    (0, 100), (100_000, 100),
  ]))
  expect opened(map) fails Failure.would_differ
}
