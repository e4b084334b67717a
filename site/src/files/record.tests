import ../river/sample
import ../testing/maps { record_of }
import ../testing/shapes { sites_around }

test "a record has every recorded year, and the rock in just those in which it changed" {
  var survey = sample.survey(2)
  dab = sites_around(Point { x: 5000, y: 55_000 }, 500)
  while survey.year < 1420 {
    if survey.year == 1405 { survey.lay_rock(dab) }
    if survey.year == 1415 { survey.clear_rock(dab[..1]) }
    survey.pass_spring()
  }

  survey.wind_to(1410)
  record = record_of(survey)
  expect record.year == 1410 and record.entries.size == 21
  for i, entry in record.entries {
    expect rock.changed_sites(entry.rock_changes)
      == if i == 5 { dab } else if i == 15 { dab[..1] } else { [] }
  }

  expect Set.of(record.entries.map(entry => entry.fingerprint)).size == 21
}

type Step = play | wind_back | paint(Point) | erase_all | surprise(u8)

test "a recorder that has seen other maps and years writes what a new one would" (
  steps: List<Step>,
) {
  var survey = sample.survey(2), recorder = Recorder()
  for step in steps {
    match step {
      :play => survey.pass_spring()
      :wind_back => survey.wind_to(survey.year - 1)
      :paint(middle) => survey.lay_rock(sites_around(middle, 3000))
      :erase_all => survey.clear_rock(survey.river().rock.sites())
      :surprise(seed) => survey = sample.survey(seed)
    }

    expect recorder.record(survey, Look {}) == record_of(survey)
  }
}
