// Puts the poster together, from the bottom layer to the top.
import browser

import ../geometry/banks { Bank }
import ../names/one_year { Place }
import ../river/era { era_length, years_a_trace }
import ../river/river { River }
import ../river/rock { Rock }
import ../river/stranded { Scrap }
import ../river/survey { Survey }
import ../turn { Turn }
import ./ground
import ./layer { Layer }
import ./lettering
import ./look { Look }
import ./margin
import ./outcrop
import ./sheet { Pen }
import ./treaty
import ./water

pub type Poster {
  pub readonly scale: F64,
  canvas: HTMLCanvasElement,
  // Making the pen wipes the canvas, so that waits until there's a picture to put there.
  pen: Pen? = none,
  countries: Layer<ground.Countries>,
  traces: Layer<Frozen<River>>,
  channels: Layer<Frozen<River>>,
  rock: Layer<Frozen<Rock>>,
}

pub fn Poster.new(canvas: HTMLCanvasElement, scale: F64) -> Poster {
  Poster {
    scale,
    canvas,
    countries: Layer.new(scale),
    traces: Layer.new(scale),
    channels: Layer.new(scale),
    rock: Layer.new(scale),
  }
}

// Whether the browser has said that its graphics restarted. Such a poster can't be drawn on again.
pub fn Poster.is_wiped(self) -> Bool {
  (@pen is some(pen) and sheet.is_wiped(pen))
    or @countries.is_wiped()
    or @traces.is_wiped()
    or @channels.is_wiped()
    or @rock.is_wiped()
}

// A browser takes a while to say so. The countries fill the map and are drawn first, so any restart
// since then has emptied their layer.
pub fn Poster.has_lasted(self) -> Bool { not @is_wiped() and not @countries.has_empty_middle() }

// Draws the poster. The canvas stays as it was until the turn in which that's done.
//
// A draft leaves out the pale traces if they would all have to be drawn again, which is slow.
pub fn Poster.catch_up(
  edit self,
  survey: Survey,
  scraps: [Scrap],
  look: Look,
  names: [Place],
  turn: Turn,
  is_draft: Bool = false,
) -> Bool {
  countries = ground.Countries { border: survey.border(), soil: survey.soil }
  (traces, channels) = (survey.past_rivers(years_a_trace), survey.past_rivers(era_length))
  shows_traces = look.shows_channels and (not is_draft or @traces.can_go_on_to(traces))
  is_ready = @countries.catch_up([countries], turn, (on, these) => ground.draw_countries(on, these))
    and (not shows_traces
      or @traces.catch_up(traces, turn, (on, past) => ground.draw_trace(on, past)))
    and (not look.shows_channels
      or @channels.catch_up(channels, turn, (on, past) => ground.draw_channel(on, past)))
    and @rock.catch_up([survey.river().rock], turn, (on, rock) => outcrop.draw(on, rock))
  if not is_ready { return false }

  pen = @pen else sheet.pen_for(@canvas, @scale)
  @pen = pen
  pen.fill_style = sheet.paper
  pen.fill_rect(0, 0, sheet.width, sheet.height)
  @countries.show(pen)
  if shows_traces { @traces.show(pen) }
  if look.shows_channels { @channels.show(pen) }
  if look.shows_stranded { sheet.on_map(pen, () => draw_stranded(pen, survey)) }
  @rock.show(pen)
  sheet.on_map(pen, () => draw_present(pen, survey))
  sheet.on_map(pen, () => lettering.draw(pen, names, survey.river().points))
  margin.draw(pen, survey.river(), scraps, look)
  true
}

fn draw_stranded(pen: Pen, survey: Survey) {
  for owner in Bank.all {
    treaty.draw_stranded(pen, survey.border(), survey.river().points, owner)
  }
}

fn draw_present(pen: Pen, survey: Survey) {
  river = survey.river()
  for lake in river.lakes { water.draw_lake(pen, lake, river.year) }
  treaty.draw_border(pen, survey.border())
  water.draw_river(pen, river.points)
  water.draw_labels(pen, river.labels)
}
