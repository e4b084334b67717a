// The two countries, and the marks that the river has left on them.
import browser

import ../geometry/banks { Bank }
import ../geometry/point { Point }
import ../river/era { Era, era_of }
import ../river/river { River }
import ./contours
import ./sheet { Pen }

// The part of the map that no spring changes.
pub data Countries { border: List<Point>, soil: u64 }

pub fn draw_countries(pen: Pen, countries: Countries) {
  for bank in Bank.all {
    sheet.follow(pen, banks.outline(countries.border, bank))
    sheet.fill(pen, sheet.land_color(bank))
  }

  contours.draw(pen, countries.soil)
  draw_grid(pen)
}

// The squares are 10 km across.
fn draw_grid(pen: Pen) {
  pen.begin_path()
  for step in 1..10 {
    at = F64(step) * 100.0
    pen.move_to(at, 0)
    pen.line_to(at, sheet.map_height)
    pen.move_to(0, at)
    pen.line_to(sheet.map_width, at)
  }

  sheet.stroke(pen, "#74654f30", 0.6)
}

// A pale band where the river once ran. The dark edge that each one leaves uncovered looks like the
// ridges on the inside of a real bend.
pub fn draw_trace(pen: Pen, river: River) {
  era = era_of(river.year)
  sheet.follow(pen, river.points)
  sheet.stroke(pen, mixed(era.color, sheet.paper, 0.15), sheet.channel_width)
  sheet.stroke(pen, trace_color(era), sheet.channel_width - 1.2)
}

pub fn trace_color(era: Era) -> Text { mixed(era.color, sheet.paper, 0.58) }

// The channel as it was when an era began.
pub fn draw_channel(pen: Pen, river: River) {
  era = era_of(river.year)
  sheet.follow(pen, river.points)
  sheet.stroke(pen, mixed(era.color, sheet.ink, 0.45), sheet.channel_width - 1.5)
  sheet.stroke(pen, era.color, sheet.channel_width - 2.6)
}

// Blends two colors that are written as #rrggbb.
fn mixed(color: Str, other: Str, share: F64) -> Text {
  parts = [1, 3, 5].map(at => {
    (from, to) = (byte_at(color, at), byte_at(other, at))
    (from + (to - from) * share).round().to_int_clamped(0, 255).hex(2)
  })

  "#{parts.join("")}"
}

fn byte_at(color: Str, at: Int) -> F64 {
  F64(color[at..at + 2].parse_digits(16) else panic("a color is written as #rrggbb"))
}

expect mixed("#ff0010", "#000030", 0.25) == "#bf0018"
