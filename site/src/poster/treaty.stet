// The original border, and the land that's stranded on the wrong side of it.
import browser

import ../geometry/banks { Bank }
import ../geometry/point { Point }
import ./ink
import ./sheet { Pen }

const hatch_spacing = 6

pub fn draw_border(pen: Pen, border: [Point]) {
  sheet.follow(pen, border)
  draw_as_border(pen)
}

// Strokes the pen's path with a border's dashes and dots.
pub fn draw_as_border(pen: Pen) {
  sheet.stroke(pen, sheet.paper, sheet.pixels(ink.border_width))
  pen.set_line_dash([8.0, 4.0, 0.1, 4.0])
  sheet.stroke(pen, sheet.ink, 2.0)
  pen.set_line_dash(List<F64>())
}

// Hatches whatever is on one side of the border, and on the other side of the river.
pub fn draw_stranded(pen: Pen, border: [Point], river: [Point], owner: Bank) {
  pen.save()
  sheet.follow(pen, banks.outline(border, owner))
  pen.clip()
  sheet.follow(pen, banks.outline(river, owner.opposite()))
  hatch(pen, owner)
  pen.restore()
}

// Fills the pen's path with a country's hatching. The two countries' lines slope opposite ways.
pub fn hatch(pen: Pen, owner: Bank) {
  pen.save()
  sheet.fill(pen, "{sheet.land_color(owner)}48")
  pen.clip()
  pen.begin_path()
  (top, bottom) = if owner == :left { (0.0, sheet.height) } else { (sheet.height, 0.0) }
  for x in 0..(sheet.width + sheet.height).to_int_clamped() by hatch_spacing {
    pen.move_to(x, top)
    pen.line_to(F64(x) - sheet.height, bottom)
  }

  sheet.stroke(pen, sheet.country_ink(owner), 1.15)
  pen.restore()
}
