// Keeps the places of the countries' names up to date with the map that's on the page. It works in
// turns, since on a map whose rock changed in every year that takes seconds.
import ../geometry/point { Point }
import ../names/one_year { Place }
import ../poster/lettering { Lettering }
import ../turn { Turn, give_way }
import ./session { Version }

// The work so far on the page's map.
var shared = Lettering()

// An opened map may have just the same years as the last one, which would be slow to tell in every
// frame. So it starts afresh.
var openings = 0

data Answer { line: Frozen<List<Point>>, places: List<Place> }

var latest: Answer? = none

// The names to show. While they're catching up, the last ones along this border stand in.
pub live on_page: List<Place> = if @latest is some(last) and last.line == session.survey.line {
  last.places
} else {
  []
}

// Takes the work that was done on a map as it was opened.
pub fn take_over(take lettering: Lettering) {
  @shared = lettering
  @openings = session.openings
}

task follow_changes {
  restart on session.version

  catch_up()
}

action catch_up() {
  skip if running

  while take_turn() is none { await give_way() }
}

fn take_turn() -> List<Place>? {
  if @openings != session.openings { take_over(Lettering()) }
  places = try work_on(edit @shared, session.version)
  @latest = Answer { line: session.survey.line, places }
  places
}

// Waits for a map's places. The work is shared with the page for as long as that shows the same
// map.
pub fn places_for(version: Version) -> List<Place> {
  var own = Lettering()
  loop {
    is_shown = version == session.version
    found = if is_shown { take_turn() } else { work_on(edit own, version) }
    if found is some(places) { return places }
    if is_shown { own = copy @shared }
    await give_way()
  }
}

fn work_on(edit lettering: Lettering, version: Version) -> List<Place>? {
  now = Turn()
  lettering.places(version.survey, version.look, () => now.has_time())
}
