// Rock, drawn as a gray mass. Its outline is found one square of the stones' grid at a time.
import browser

import ../geometry/vector { Vector }
import ../river/rock { Rock, Site, columns, rows, stone_spacing }
import ./ink
import ./sheet { Pen }

pub const stone_gray = "#a7a39b"
const shadow = "#4b4842"

// A corner of a square's rock. It's either a stone, or a place where the outline passes.
data Corner { place: Vector, is_on_outline: Bool }

pub fn draw(pen: Pen, stones: Rock) {
  (body, outline, cracks) = (Path2D(), Path2D(), Path2D())
  for row in 0..rows - 1 {
    for column in 0..columns - 1 {
      sites = square_at(column, row)
      filled = sites.count(site => stones.has(site))
      if filled > 0 { add_piece(body, outline, piece_in(sites, stones)) }
      if filled == 4 { add_crack(cracks, sites[0]) }
    }
  }

  pen.fill_style = stone_gray
  pen.fill(body)
  pen.stroke_style = shadow
  pen.line_width = sheet.pixels(ink.rock_outline_width)
  pen.stroke(outline)
  pen.line_width = 0.6
  pen.stroke(cracks)
}

fn square_at(column: Int, row: Int) -> [Site; 4] {
  [
    Site { column, row },
    Site { column: column + 1, row },
    Site { column: column + 1, row: row + 1 },
    Site { column, row: row + 1 },
  ]
}

// The piece of a square that's rock, going clockwise.
fn piece_in(sites: [Site], stones: Rock) -> List<Corner> {
  var corners = List<Corner>()
  for i, site in sites {
    next = sites[(i + 1) % sites.size]
    if stones.has(site) {
      corners.push(Corner { place: sheet.place_of(site.middle()), is_on_outline: false })
    }

    if stones.has(site) == stones.has(next) { continue }
    (stone, soil) = if stones.has(site) { (site, next) } else { (next, site) }
    corners.push(Corner { place: edge_between(stone, soil, stones), is_on_outline: true })
  }

  corners
}

// The outline stands further out where there's more rock around, which rounds off the grid's steps.
fn edge_between(stone: Site, soil: Site, stones: Rock) -> Vector {
  share = (F64(stones_around(stone, stones) + stones_around(soil, stones)) - 6.0) / 6.0
  (from, to) = (sheet.place_of(stone.middle()), sheet.place_of(soil.middle()))
  from + (to - from) * share.clamp(0.15, F64(ink.rock_overhang) / F64(stone_spacing))
}

fn stones_around(site: Site, stones: Rock) -> Int {
  middle = Vector.at(site.middle())
  rock.sites_along(middle, middle, 750).count(other => stones.has(other))
}

fn add_piece(body: Path2D, outline: Path2D, corners: [Corner]) {
  var previous = corners[corners.size - 1]
  body.move_to(previous.place.x, previous.place.y)
  for corner in corners {
    body.line_to(corner.place.x, corner.place.y)
    if previous.is_on_outline and corner.is_on_outline {
      outline.move_to(previous.place.x, previous.place.y)
      outline.line_to(corner.place.x, corner.place.y)
    }

    previous = corner
  }
}

// Each square always gets the same mark, so that the rock doesn't shimmer as more is painted.
fn add_crack(cracks: Path2D, site: Site) {
  scatter = (F64(site.column * 129 + site.row * 782).sin() * 43_758.5).floor_mod(1.0)
  if scatter > 0.4 { return }
  middle = sheet.place_of(site.middle()) + 2.5
  half = Vector { x: (scatter * 50.0).cos(), y: (scatter * 50.0).sin() } * 2.2
  cracks.move_to(middle.x - half.x, middle.y - half.y)
  cracks.line_to(middle.x + half.x, middle.y + half.y)
}
