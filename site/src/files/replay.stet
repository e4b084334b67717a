// Brings a map back from its record, by playing its years again.
//
// No river is read from a record, so whatever that holds, the map is made by the same steps as any
// other, and keeps the same rules.
import worker

import ../river/era { first_year }
import ../river/river { River }
import ../river/rock
import ../river/survey { Excerpt, Survey }
import ./record { Entry, Record, entry_for }

// The page is held up while it takes in this many years.
const years_at_once = 5

pub type Failure = would_differ | no_worker

// One year of a crowded map can take seconds, so a worker plays them. `follow` is given the survey
// each time that it has grown.
pub fn bring_back(map: Record, follow: fn(Survey)) -> Survey {
  claim if succeeds { map.is_of(result) }

  answer = await worker.run(() => treaty_of(map)) else fail Failure.no_worker
  treaty = answer else fail Failure.would_differ
  var player = await worker.keep(() => treaty) else fail Failure.no_worker
  var survey = treaty
  for i, entry in map.entries {
    invariant record.tell_of(map.entries[..i], survey.recorded())

    if first_year + i > survey.latest_year() {
      entries = copy map.entries[i..min(i + years_at_once, map.entries.size)]
      survey.extend(await player.run((edit played) => play_on(edit played, entries)))
      follow(survey)
    }

    if entry_for(survey, first_year + i) != entry { fail Failure.would_differ }
  }

  // A proof can't see into a worker, so the rest of what it sent is checked too.
  years = survey.latest_year() - first_year + 1
  if survey.soil != map.soil or survey.line.value != map.line or years != map.entries.size {
    fail Failure.would_differ
  }

  survey.wind_to(map.year)
  survey
}

// The map in its first year. It's none if the line is no border.
fn treaty_of(map: Record) -> Survey? {
  river = try River.along(map.line, first_year)
  if not river.source.is_on_edge() or not river.mouth.is_on_edge() { return none }
  var survey = Survey.along(map.line, map.soil) catch _ { return none }
  repaint(edit survey, map.entries[0])
  survey
}

// Plays a year for each entry.
fn play_on(edit survey: Survey, entries: [Entry]) -> Excerpt {
  from = survey.year
  for entry in entries {
    survey.pass_spring()
    repaint(edit survey, entry)
  }

  survey.excerpt_from(from)
}

fn repaint(edit survey: Survey, entry: Entry) {
  sites = rock.changed_sites(entry.rock_changes)
  if sites.is_empty() { return }
  before = survey.river().rock
  survey.clear_rock(sites.filter(site => before.has(site)))
  survey.lay_rock(sites.filter(site => not before.has(site)))
}
