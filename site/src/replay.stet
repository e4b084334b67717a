// Brings a map back from its record, by playing its years again.
//
// No river is read from a record, so whatever that holds, the map is made by the same steps as any
// other, and keeps the same rules.
import worker

import ./era { first_year }
import ./record { Entry, Record, entry_for }
import ./river { River }
import ./rock
import ./survey { Excerpt, Survey }

// The page is held up while it takes in this many years.
const years_at_once = 5

pub type Failure = would_differ | no_worker

// One year of a crowded map can take seconds, so a worker plays them. `follow` is given the survey
// each time that it has grown.
pub fn bring_back(map: Record, follow: fn(Survey)) -> Survey {
  answer = await worker.run(() => treaty_of(map)) else fail Failure.no_worker
  treaty = answer else fail Failure.would_differ
  var player = await worker.keep(() => treaty) else fail Failure.no_worker
  var survey = treaty
  for from in 1..map.entries.size by years_at_once {
    entries = copy map.entries[from..min(from + years_at_once, map.entries.size)]
    excerpt = await player.run((edit played) => play_on(edit played, entries))
    survey.extend(excerpt else fail Failure.would_differ)
    follow(survey)
  }

  survey.wind_to(map.year)
  survey
}

// The map in its first year. It's none if the line is no border, or the year isn't as it was.
fn treaty_of(map: Record) -> Survey? {
  river = try River.along(map.line, first_year)
  if not river.source.is_on_edge() or not river.mouth.is_on_edge() { return none }
  var survey = Survey.along(map.line, map.soil) catch _ { return none }
  if repaint(edit survey, map.entries[0]) { survey } else { none }
}

// Plays a year for each entry. It's none if any isn't as it was.
fn play_on(edit survey: Survey, entries: [Entry]) -> Excerpt? {
  from = survey.year
  for entry in entries {
    survey.pass_spring()
    if not repaint(edit survey, entry) { return none }
  }

  survey.excerpt_from(from)
}

// Changes this year's rock as its entry says, and returns whether the year then matches that.
fn repaint(edit survey: Survey, entry: Entry) -> Bool {
  sites = rock.changed_sites(entry.rock_changes)
  if not sites.is_empty() {
    before = survey.river().rock
    survey.clear_rock(sites.filter(site => before.has(site)))
    survey.lay_rock(sites.filter(site => not before.has(site)))
  }

  entry_for(survey, survey.year) == entry
}
