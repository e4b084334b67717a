// Puts the poster together, from the bottom layer to the top.
import browser

import ../banks { Bank }
import ../era { era_length, years_a_trace }
import ../look { Look }
import ../placing { Place }
import ../river { River }
import ../rock { Rock }
import ../stranded { Scrap }
import ../survey { Survey }
import ./ground
import ./layer { Layer }
import ./lettering
import ./margin
import ./outcrop
import ./sheet { Pen }
import ./treaty
import ./water

pub type Poster {
  pub readonly scale: F64,
  pen: Pen,
  countries: Layer<ground.Countries>,
  traces: Layer<Frozen<River>>,
  channels: Layer<Frozen<River>>,
  rock: Layer<Frozen<Rock>>,
}

pub fn Poster.new(canvas: HTMLCanvasElement, scale: F64) -> Poster {
  Poster {
    scale,
    pen: sheet.pen_for(canvas, scale),
    countries: Layer.new(scale),
    traces: Layer.new(scale),
    channels: Layer.new(scale),
    rock: Layer.new(scale),
  }
}

// A draft leaves out the pale traces if they would all have to be drawn again, which is slow.
pub fn Poster.draw(
  edit self,
  survey: Survey,
  scraps: [Scrap],
  look: Look,
  names: [Place],
  is_draft: Bool = false,
) {
  pen = @pen
  pen.fill_style = sheet.paper
  pen.fill_rect(0, 0, sheet.width, sheet.height)
  countries = ground.Countries { border: survey.border(), soil: survey.soil }
  @countries.show(pen, [countries], (on, these) => ground.draw_countries(on, these))
  if look.shows_channels { @draw_past(survey, is_draft) }
  if look.shows_stranded { sheet.on_map(pen, () => draw_stranded(pen, survey)) }
  @rock.show(pen, [survey.river().rock], (on, rock) => outcrop.draw(on, rock))
  sheet.on_map(pen, () => draw_present(pen, survey))
  sheet.on_map(pen, () => lettering.draw(pen, names, survey.river().points))
  margin.draw(pen, survey.river(), scraps, look)
}

fn Poster.draw_past(edit self, survey: Survey, is_draft: Bool) {
  traces = survey.past_rivers(years_a_trace)
  if not is_draft or @traces.can_go_on_to(traces) {
    @traces.show(@pen, traces, (on, past) => ground.draw_trace(on, past))
  }

  @channels.show(@pen, survey.past_rivers(era_length), (on, past) => ground.draw_channel(on, past))
}

fn draw_stranded(pen: Pen, survey: Survey) {
  for owner in Bank.all {
    treaty.draw_stranded(pen, survey.border(), survey.river().points, owner)
  }
}

fn draw_present(pen: Pen, survey: Survey) {
  river = survey.river()
  for lake in river.lakes { water.draw_lake(pen, lake, river.year) }
  treaty.draw_border(pen, survey.border())
  water.draw_river(pen, river.points)
  water.draw_labels(pen, river.labels)
}
