import ./shapes { line_through, sites_around }

fn survey_of(corners: [(Int, Int)]) -> Survey { Survey(line_through(corners), 7) }

fn straight_until(year: Int) -> Survey {
  var survey = survey_of([(2000, 30_000), (98_000, 30_000)])
  while survey.year < year { survey.pass_spring() }
  survey
}

test "a stroke that's too short, or that leaves a country no land, is refused" {
  expect survey_of([(9000, 9000), (11_000, 9000)]) fails Refusal.too_short
  expect survey_of([(2000, 8000), (8000, 2000)]) fails Refusal.no_land
}

test "a loop that's drawn shut is a lake from the start, and no part of the border" {
  survey = survey_of([
    (2000, 30_000), (60_000, 30_000), (60_000, 10_000), (40_000, 10_000), (40_000, 58_000),
  ])
  expect survey.river().lakes.map(lake => lake.year) == [1400]
  expect survey.border().all(point => point.y >= 29_000)
}

test "the survey stops at its last year, with the border where it was" {
  var survey = straight_until(2000)
  survey.pass_spring()
  expect survey.year == 2000 and survey.is_finished()
  expect survey.border().all(point => point.y == 30_000)
}

test "winding back and playing on gives the same river" {
  var survey = straight_until(1430)
  latest = survey.river()
  survey.wind_to(1410)
  expect survey.river().year == 1410 and survey.latest_year() == 1430
  for _ in 0..20 { survey.pass_spring() }
  expect survey.river() == latest
  survey.wind_to(1900)
  expect survey.year == 1430
}

test "rock that's laid in the past replaces the future, but a brush that changes nothing doesn't" {
  var survey = straight_until(1430)
  survey.wind_to(1410)
  brush = sites_around(Point { x: 50_000, y: 10_000 }, 2000)
  survey.clear_rock(brush)
  expect survey.latest_year() == 1430
  survey.lay_rock(brush)
  expect survey.latest_year() == 1410
  expect survey.river().rock.has(brush[0]) and not survey.river_in(1409).rock.has(brush[0])
}
