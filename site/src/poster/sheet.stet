// The poster's layout and inks, and the strokes that all its parts share. Lengths are in pixels of
// the poster at its plain size.
import browser

import ../geometry/banks { Bank }
import ../geometry/point { Point }
import ../geometry/vector { Vector }

pub type Pen = CanvasRenderingContext2D

pub const width = 1080.0
pub const height = 820.0

pub const meters_a_pixel = 100.0
pub const map_left = 40.0
pub const map_top = 96.0
pub const map_width = F64(point.map_width) / meters_a_pixel
pub const map_height = F64(point.map_height) / meters_a_pixel
pub const channel_width = F64(point.channel_width) / meters_a_pixel

const typeface = `"Iowan Old Style", "Palatino Linotype", Palatino, "Times New Roman", serif`

pub const paper = "#f6eeda"
pub const ink = "#33291f"
pub const faint_ink = "#74654f"
pub const river_water = "#1f6aa8"
pub const deep_water = "#123c63"

pub table land_color(bank: Bank) -> Str {
  :left  => "#f5e0d0"
  :right => "#e4e9cd"
}

pub table country_ink(bank: Bank) -> Str {
  :left  => "#7d1d2c"
  :right => "#1b4d33"
}

// Sizes a canvas to hold the poster at `scale` times its plain size.
pub fn pen_for(canvas: HTMLCanvasElement, scale: F64) -> Pen {
  canvas.width = (width * scale).round()
  canvas.height = (height * scale).round()
  pen = canvas.get_context("2d") else panic("a canvas has a 2D context")
  pen.line_cap = :round
  pen.line_join = :round
  pen.scale(F64(canvas.width) / width, F64(canvas.height) / height)
  pen
}

// When a browser's graphics restart it takes each canvas away, and gives it back empty, with a pen
// that has none of the settings above.
pub fn is_wiped(pen: Pen) -> Bool {
  pen.line_cap != :round or (pen.is_context_lost() catch _ { false })
}

pub fn pixels(meters: Int) -> F64 { F64(meters) / meters_a_pixel }

// Where a point is drawn, from the map's corner.
pub fn place_of(point: Point) -> Vector { Vector.at(point) / meters_a_pixel }

// Draws with the origin at the map's corner, and nothing outside its frame.
pub fn on_map(pen: Pen, draw: fn()) {
  pen.save()
  pen.translate(map_left, map_top)
  pen.begin_path()
  pen.rect(0, 0, map_width, map_height)
  pen.clip()
  draw()
  pen.restore()
}

// Starts a new path through the points.
pub fn follow(pen: Pen, points: [Point]) {
  pen.begin_path()
  for point in points {
    place = place_of(point)
    pen.line_to(place.x, place.y)
  }
}

pub fn stroke(pen: Pen, color: Str, thickness: F64) {
  pen.stroke_style = color
  pen.line_width = thickness
  pen.stroke()
}

pub fn fill(pen: Pen, color: Str) {
  pen.fill_style = color
  pen.fill()
}

// `font` is a CSS font without its family, such as "italic 12px".
pub data Style {
  font: Text,
  color: Text = ink,
  align: CanvasTextAlign = :center,
  spacing: F64 = 0.0,
}

pub fn capitals(text: Str) -> Text { String.to_upper_case(text) }

// Writes on the baseline y. Text that's wider than `room` is squeezed to fit.
pub fn write(pen: Pen, text: Str, x: F64, y: F64, style: Style, room: F64 = width) {
  set_style(pen, style)
  pen.fill_text(text, x, y, max_width: room)
}

// How far some text's ink goes each way from the place where it's written.
pub data Ink { left: F64, right: F64, above: F64, below: F64 }

pub fn measure(pen: Pen, text: Str, style: Style) -> Ink {
  set_style(pen, style)
  metrics = pen.measure_text(text)
  Ink {
    left: metrics.actual_bounding_box_left,
    right: metrics.actual_bounding_box_right,
    above: metrics.actual_bounding_box_ascent,
    below: metrics.actual_bounding_box_descent,
  }
}

fn set_style(pen: Pen, style: Style) {
  pen.font = "{style.font} {typeface}"
  pen.fill_style = style.color
  pen.text_align = style.align
  pen.letter_spacing = "{style.spacing}px"
}
