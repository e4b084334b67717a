// The river and its lakes.
import browser
import math { pi, tau }

import ../geometry/point { Point }
import ../geometry/vector { Vector }
import ../labels/labels { Label }
import ../river/river { Lake }
import ./ink
import ./sheet { Pen }

pub const lake_water = "#8fd0ea"
const label_paper = "#f4fbfd"

// For the river's arrows, and the letters of a name that crosses it.
pub const ink_on_river = "#f4fbfd"

// The rest of the channel is its two dark banks.
const water_width = sheet.channel_width - 2.0

// The arrows are this many points in from the river's ends.
const arrow_inset = 6

const year_style = sheet.Style { font: "italic bold 11px", color: sheet.deep_water }

pub fn draw_river(pen: Pen, points: [Point]) {
  sheet.follow(pen, points)
  sheet.stroke(pen, sheet.deep_water, sheet.channel_width)
  sheet.stroke(pen, sheet.river_water, water_width)
  draw_arrow(pen, points[..min(points.size, arrow_inset)])
  draw_arrow(pen, points[..max(points.size - arrow_inset, 0)])
}

// A stroke can't be a clip, so this one is made of a disc for each point and a box for each reach.
// They all go clockwise, so that they add up where they overlap.
pub fn clip_between_banks(pen: Pen, points: [Point]) {
  pen.begin_path()
  for i in 1..points.size {
    (from, to) = (sheet.place_of(points[i - 1]), sheet.place_of(points[i]))
    side = (to - from).unit().left() * (water_width / 2.0)
    pen.move_to(from.x - side.x, from.y - side.y)
    for corner in [from + side, to + side, to - side] { pen.line_to(corner.x, corner.y) }
    pen.move_to(to.x, to.y)
    pen.arc(to.x, to.y, water_width / 2.0, 0, tau)
  }

  pen.clip()
}

// An arrowhead at the end of a stretch, to show which way it flows.
fn draw_arrow(pen: Pen, stretch: [Point]) {
  [.., before, _, last] = stretch else return
  tip = sheet.place_of(last)
  heading = (tip - sheet.place_of(before)).unit()
  back = tip - heading * 3.5
  pen.begin_path()
  for corner in [back + heading.left() * 2.3, tip, back - heading.left() * 2.3] {
    pen.line_to(corner.x, corner.y)
  }

  sheet.stroke(pen, ink_on_river, 1.2)
}

// Silt plugs a lake's two ends, so over its first years it draws back from its neck to a crescent.
pub fn draw_lake(pen: Pen, lake: Lake, year: Int) {
  plug = ink.silted(lake.points.size, year - lake.year)
  middle = lake.points[plug..lake.points.size - plug].map(sheet.place_of)
  pen.begin_path()
  follow_shore(pen, middle)
  follow_shore(pen, middle.reversed())
  pen.close_path()
  sheet.fill(pen, lake_water)
  sheet.stroke(pen, sheet.deep_water, sheet.pixels(ink.shore_width))
}

fn follow_shore(pen: Pen, middle: [Vector]) {
  last = middle.size - 1
  for i in 0..last {
    outward = (middle[i + 1] - middle[max(i - 1, 0)]).unit().left()
    fullness = (pi * F64(i) / F64(last)).sin().sqrt()
    shore = middle[i] + outward * (sheet.pixels(ink.lake_width) / 2.0 * fullness)
    pen.line_to(shore.x, shore.y)
  }
}

// The leaders go underneath, so that none runs through another label's year.
pub fn draw_labels(pen: Pen, placed: [Label]) {
  for label in placed {
    sheet.follow(pen, [label.anchor, label.middle])
    sheet.stroke(pen, sheet.deep_water, sheet.pixels(ink.label_line_width))
  }

  for label in placed { draw_label(pen, label) }
}

fn draw_label(pen: Pen, label: Label) {
  middle = sheet.place_of(label.middle)
  line_width = sheet.pixels(ink.label_line_width)

  // Half of the rim is outside the box, and two labels that are side by side don't quite touch.
  size =
    Vector { x: sheet.pixels(labels.width), y: sheet.pixels(labels.height) } - (line_width + 0.2)
  pen.begin_path()
  pen.round_rect(middle.x - size.x / 2.0, middle.y - size.y / 2.0, size.x, size.y, 4)
  sheet.fill(pen, label_paper)
  sheet.stroke(pen, sheet.deep_water, line_width)
  sheet.write(pen, "{label.year}", middle.x, middle.y + 3.8, year_style)
}
