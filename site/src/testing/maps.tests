// Whole maps for the other tests to use.
import ../files/map_file
import ../files/record { Record, Recorder }
import ../poster/look { Look }
import ../river/era { Year }
import ../river/sample
import ../river/survey { Survey }

pub fn played(take survey: Survey, until: Year) -> Survey {
  while survey.year < until { survey.pass_spring() }
  survey
}

// The map that the page opens with, worked out apart from the page.
pub fn opening_map_in(year: Year) -> Survey { played(sample.survey(2), year) }

// It's written down by a recorder that has seen nothing before.
pub fn record_of(survey: Survey, look: Look = Look {}) -> Record {
  var recorder = Recorder()
  recorder.record(survey, look)
}

pub fn file_of(survey: Survey, look: Look = Look {}) -> List<u8> {
  map_file.write(record_of(survey, look: look))
}

// The first page that could save a map saved this one. It has two lakes and some rock.
pub const first_page = embed "../../../test/maps/first_page.map"

// This was saved when a border still wiped the rock. It's the opening map, dabbed at (64, 37) in
// 1660, erased in 1800 and played to 2000.
pub const erased_dab = embed "../../../test/maps/erased_dab.map"

// Its rock changed in most years, so its names' places are slow to work out.
pub const carved = embed "../../../test/maps/carved.map"

// Its right bank is so narrow that the country's name lies across the river.
pub const narrow = embed "../../../test/maps/narrow.map"
