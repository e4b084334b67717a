// Puts the poster together, from the bottom layer to the top.
import browser

import ../era { eras, first_year }
import ../survey { Survey }
import ./ground
import ./sheet { Pen }
import ./water

pub fn draw(pen: Pen, survey: Survey) {
  pen.fill_style = sheet.paper
  pen.fill_rect(0, 0, sheet.width, sheet.height)
  sheet.on_map(pen, () => {
    ground.draw_countries(pen, survey.border())
    for year in first_year..=survey.year by ground.years_a_trace {
      ground.draw_trace(pen, survey.river_in(year).points, year)
    }

    for era in eras {
      if era.start < survey.year {
        ground.draw_channel(pen, survey.river_in(era.start).points, era)
      }
    }

    river = survey.river()
    for lake in river.lakes { water.draw_lake(pen, lake, river.year) }
    water.draw_river(pen, river.points)
  })
}
