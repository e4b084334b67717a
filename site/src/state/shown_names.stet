// Keeps the places of the countries' names up to date with the map that's on the page. It works in
// turns, since on a map whose rock changed in every year that takes seconds.
import ../geometry/banks { Bank }
import ../geometry/point { Point }
import ../names/one_year { Place }
import ../names/year_by_year { Gazetteer }
import ../poster/lettering
import ../poster/look { Look }
import ../poster/sheet
import ../river/survey { Survey }
import ../turn { Turn, take_turns }
import ./cache { Cache }
import ./session { Version }

// The work so far on some names. `places` is its answer, as of the last time that it caught up.
pub type Placer { names: List<Text> = [], gazetteer: Gazetteer, places: List<Place> = [] }

pub fn Placer.new() -> Placer { Placer { gazetteer: Gazetteer([], []) } }

pub fn Placer.catch_up(edit self, survey: Survey, look: Look, turn: Turn) -> Bool {
  names = Bank.all.map(bank => sheet.capitals(look.country(bank)))
  if names != @names {
    shapes = lettering.shapes_for(names)
    @gazetteer = Gazetteer(shapes[0], shapes[1])
    @names = names
  }

  if not @gazetteer.catch_up(survey, turn) { return false }
  @places = @gazetteer.places(survey)
  true
}

// The work so far on the page's map.
var shared = Cache<Placer>.new()

data Answer { line: Frozen<List<Point>>, places: List<Place> }

var latest: Answer? = none

// The names to show. While they're catching up, the last ones along this border stand in.
pub live on_page: List<Place> = if @latest is some(last) and last.line == session.survey.line {
  last.places
} else {
  []
}

// Takes the work that was done on a map as it was opened.
pub fn take_over(take placer: Placer) { @shared.set(placer) }

task follow_changes {
  restart on session.version

  keep_up()
}

action keep_up() {
  skip if running

  await take_turns(turn => catch_up(turn))
}

fn catch_up(turn: Turn) -> Bool {
  if @shared.get() is none { @shared.set(Placer()) }
  edit placer = @shared.get() else panic("it has just been made")
  if not placer.catch_up(session.survey, session.version.look, turn) { return false }
  @latest = Answer { line: session.survey.line, places: placer.places }
  true
}

// Waits for a map's places. The work is shared with the page for as long as that shows the same
// map.
pub fn places_for(version: Version) -> List<Place> {
  var own = Placer()
  await take_turns(turn => {
    if version != session.version { return own.catch_up(version.survey, version.look, turn) }
    is_done = catch_up(turn)

    // The page may show another map by the next turn, so unfinished work is copied.
    shared_work = @shared.get() else panic("it has just had a turn")
    if is_done { own.places = shared_work.places } else { own = copy shared_work }
    is_done
  })

  own.places
}
