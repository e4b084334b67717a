// The survey that's on the page, and the clock that moves it on.
import extra/undo { History }

import ../geometry/point { Point }
import ../poster/look { Look }
import ../river/era { first_year }
import ../river/rock { Site }
import ../river/sample
import ../river/stranded
import ../river/survey { Survey }
import ../views/dressing

pub table Pace | label: Str | years_a_second: F64 {
  slow         | "Slow"     | 5.0
  steady       | "Steady"   | 20.0
  fast         | "Fast"     | 60.0
}

// The page opens on a river that has had time to make something of itself.
const opening_year = 1660
const opening_seed: u64 = 2

// Where hundreds of labels are short of room, the years go by more slowly so that frames don't.
const longest_frame = 100ms

// A map, and how many had been opened before it. The count makes an opened map quick to tell from
// the last one, as cache.stet explains.
pub data Version { openings: Int, survey: Survey, look: Look }

pub var survey = opening_survey()
pub var openings = 0
pub live version = Version { openings: @openings, survey: @survey, look: dressing.look }

// What Undo and Redo go to, and whether that step began with the opening of a map.
data Step { version: Version, is_opening: Bool }

var is_opening = false

// A finished survey takes some megabytes, so only so many are kept.
pub var history = History<Step>.new(max_steps: 20)
pub var is_playing = not Window.matches_media("(prefers-reduced-motion: reduce)")
pub var pace = Pace.steady

// Whether anything has been drawn, painted, named, unticked or opened in this tab, even if it was
// then taken back.
pub var has_work = false

pub live scraps = stranded.scraps(@survey.border(), @survey.river().points)

fn opening_survey() -> Survey {
  var opening = sample.survey(opening_seed)
  while opening.year < opening_year { opening.pass_spring() }
  opening
}

task notice_work {
  await until @history.can_undo() or dressing.look != Look {}
  @has_work = true
}

task pass_springs {
  run while @is_playing

  var last_frame = await Window.next_frame()
  var years_due = 0.0
  while not @survey.is_finished() {
    now = await Window.next_frame()

    // A hidden tab gets no frames, so a long gap counts as a short one.
    years_due += @pace.years_a_second * min(now - last_frame, 250.0) / 1000.0
    last_frame = now
    began = Clock.monotonic()
    while years_due >= 1.0 {
      @survey.pass_spring()
      years_due = if Clock.monotonic() - began < longest_frame { years_due - 1.0 } else { 0.0 }
    }
  }

  @is_playing = false
}

// Fails with a `survey.Refusal` if the stroke won't do, and then leaves the map as it was.
pub fn draw_border(stroke: [Point]) { start(@survey.with_new_border(stroke, new_seed())) }

pub fn surprise() { start(sample.survey(new_seed())) }

fn new_seed() -> u64 { Random.bytes(8).load_le64(0) }

fn start(take fresh: Survey) {
  begin_step()
  @survey = fresh
  @is_playing = true
}

// Puts a map that was saved in this one's place.
pub fn open(take saved: Survey, look: Look, is_new_step: Bool) {
  if is_new_step { begin_step() }
  opened = Version { openings: @openings + 1, survey: saved, look }
  go_to(Step { version: opened, is_opening: true }, with_look: true)
  @has_work = true
}

// Lays or clears rock, and returns whether that changed anything.
pub fn paint(sites: [Site], is_stone: Bool, is_new_step: Bool) -> Bool {
  var painted = @survey
  if is_stone { painted.lay_rock(sites) } else { painted.clear_rock(sites) }
  if painted.river().rock == @survey.river().rock { return false }
  if is_new_step { begin_step() }
  @survey = painted
  true
}

fn this_step() -> Step { Step { version: @version, is_opening: @is_opening } }

fn begin_step() {
  @history.record(this_step())
  @is_opening = false
}

// Only an opening changes the look, and so only undoing or redoing one does.
pub fn undo() {
  var earlier = this_step()
  if @history.undo(edit earlier) { go_to(earlier, with_look: @is_opening) }
}

pub fn redo() {
  var later = this_step()
  if @history.redo(edit later) { go_to(later, with_look: later.is_opening) }
}

// The clock stops, so that it's plain what has come back.
fn go_to(take step: Step, with_look: Bool) {
  if with_look { dressing.set_look(step.version.look) }
  @is_opening = step.is_opening
  @openings = step.version.openings
  @survey = step.version.survey
  @is_playing = false
}

// A survey that has reached its end plays again from the treaty.
pub fn play_or_pause() {
  if @survey.is_finished() { @survey.wind_to(first_year) }
  @is_playing = not @is_playing
}

pub fn set_pace(chosen: Pace) { @pace = chosen }

pub fn wind_to(year: Int) {
  @is_playing = false
  @survey.wind_to(year)
}
