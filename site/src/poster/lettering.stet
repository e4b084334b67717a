// Measures and draws the countries' names, which go over all else on the map but the river's banks.
import browser
import math { pi }

import ../geometry/banks { Bank }
import ../geometry/point { Point }
import ../geometry/vector { Vector }
import ../names/one_year { Place, Shape }
import ../names/plot
import ../names/typesetting { Setting }
import ./ink { channel_reach }
import ./sheet { Pen, Style }
import ./water

const square = F64(plot.square) / sheet.meters_a_pixel

// The gaps round a name and between its lines, as shares of its size.
const border_gap = 0.18
const line_gap = 0.4

pub fn draw(pen: Pen, places: [Place], river: [Point]) {
  for i, place in places { draw_name(pen, place, Bank.all[i], river) }
}

// The room that each name would take, in each way that it may be set.
pub fn shapes_for(names: [Text]) -> List<List<Shape>> {
  pen = sheet.pen_for(document.create_element("canvas"), 1.0)
  names.map(name => shapes_of(pen, name))
}

fn shapes_of(pen: Pen, name: Str) -> List<Shape> {
  typesetting.all_for(name).map(way => {
    inks = inks_of(pen, way)
    gaps = 2.0 * border_gap * F64(way.size)
    along = squares_for((inks.map(ink => ink.left + ink.right).max() else 0.0) + gaps)
    across = squares_for(height_of(inks, way) + gaps)
    (width, height) = if way.is_turned { (across, along) } else { (along, across) }
    Shape { setting: way, width, height }
  })
}

fn squares_for(pixels: F64) -> Int { (pixels / square).ceil().to_int_clamped() }

fn inks_of(pen: Pen, way: Setting) -> List<sheet.Ink> {
  way.lines.map(line => sheet.measure(pen, line, style_of(way)))
}

fn height_of(inks: [sheet.Ink], way: Setting) -> F64 {
  inks.sum(ink => ink.above + ink.below) + F64(inks.size - 1) * line_gap * F64(way.size)
}

fn style_of(way: Setting) -> Style {
  Style { font: "{way.size}px", spacing: F64(way.spacing * way.size) / 100.0 }
}

fn draw_name(pen: Pen, place: Place, bank: Bank, river: [Point]) {
  // A name that has no open land brings a patch of its own.
  if not place.is_open() {
    outline(pen, place, 0.0)
    sheet.fill(pen, sheet.land_color(bank))
  }

  write(pen, place, "{sheet.country_ink(bank)}c0")
  if not place.plot.is_near_line(river, channel_reach) { return }

  // The river runs on over the patch, and the letters that are on its water are pale. The clip is a
  // little larger than the patch, or that would leave a seam.
  pen.save()
  outline(pen, place, 1.5)
  pen.clip()
  water.draw_river(pen, river)
  water.clip_between_banks(pen, river)
  write(pen, place, water.ink_on_river)
  pen.restore()
}

// Starts a new path round a name, so many pixels outside its plot.
fn outline(pen: Pen, place: Place, gap: F64) {
  corner = Vector { x: F64(place.plot.left), y: F64(place.plot.top) } * square - gap
  size = Vector { x: F64(place.shape.width), y: F64(place.shape.height) } * square + 2.0 * gap
  pen.begin_path()
  pen.round_rect(corner.x, corner.y, size.x, size.y, border_gap * F64(place.shape.setting.size))
}

fn write(pen: Pen, place: Place, color: Str) {
  (way, plot) = (place.shape.setting, place.plot)
  pen.save()
  pen.translate(
    F64(plot.left + plot.right) * square / 2.0,
    F64(plot.top + plot.bottom) * square / 2.0,
  )
  if way.is_turned { pen.rotate(-pi / 2.0) }
  style = Style { ..style_of(way), color }
  inks = inks_of(pen, way)
  var top = -height_of(inks, way) / 2.0
  for i, ink in inks {
    sheet.write(pen, way.lines[i], (ink.left - ink.right) / 2.0, top + ink.above, style)
    top += ink.above + ink.below + line_gap * F64(way.size)
  }

  pen.restore()
}
