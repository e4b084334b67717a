// The river and its lakes.
import browser
import math { pi }

import ../point { Point }
import ../river { Lake }
import ../vector { Vector }
import ./sheet { Pen }

pub const lake_water = "#8fd0ea"

pub fn draw_river(pen: Pen, points: [Point]) {
  sheet.follow(pen, points)
  sheet.stroke(pen, sheet.deep_water, sheet.channel_width)
  sheet.stroke(pen, sheet.river_water, sheet.channel_width - 2.0)
}

// Silt plugs a lake's two ends, so over its first years it draws back from its neck to a crescent.
pub fn draw_lake(pen: Pen, lake: Lake, year: Int) {
  plug = lake.points.size * min(year - lake.year + 5, 50) / 220
  middle = lake.points[plug..lake.points.size - plug].map(sheet.place_of)
  pen.begin_path()
  follow_shore(pen, middle)
  follow_shore(pen, middle.reversed())
  pen.close_path()
  sheet.fill(pen, lake_water)
  sheet.stroke(pen, sheet.deep_water, 1.0)
}

fn follow_shore(pen: Pen, middle: [Vector]) {
  last = middle.size - 1
  for i in 0..last {
    outward = (middle[i + 1] - middle[max(i - 1, 0)]).unit().left()
    fullness = (pi * F64(i) / F64(last)).sin().sqrt()
    shore = middle[i] + outward * (0.55 * sheet.channel_width * fullness)
    pen.line_to(shore.x, shore.y)
  }
}
