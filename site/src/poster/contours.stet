// Faint contour lines, which make open country look like country. They're only decoration.
import browser
import extra/perlin

import ../geometry/vector { Vector }
import ./sheet { Pen }

const step = 8
const interval = 0.13

data Sample { place: Vector, height: F64 }

pub fn draw(pen: Pen, soil: u64) {
  hills = perlin.Noise { grid_spacing: 420.0, seed: soil, octaves: 3, gain: 0.4 }
  pen.begin_path()
  var above = row_of(hills, 0)
  for y in step..=sheet.map_height.to_int_clamped() by step {
    below = row_of(hills, y)
    for i in 1..below.size {
      cross_triangle(pen, [above[i - 1], above[i], below[i]])
      cross_triangle(pen, [above[i - 1], below[i - 1], below[i]])
    }

    above = below
  }

  sheet.stroke(pen, "#8a6a3c38", 0.6)
}

fn row_of(hills: perlin.Noise, y: Int) -> List<Sample> {
  List.filled_by(sheet.map_width.to_int_clamped() / step + 1, i => {
    place = Vector { x: F64(i * step), y: F64(y) }
    Sample { place, height: hills.sample(place.x, place.y) / interval }
  })
}

// Adds a piece of each contour that passes between a triangle's lowest corner and its highest.
fn cross_triangle(pen: Pen, corners: [Sample]) {
  [low, middle, high] = corners.sorted_by(corner => corner.height) else panic("it's a triangle")
  var level = low.height.floor() + 1.0
  while level < high.height {
    from = at_level(low, high, level)
    to = if level < middle.height {
      at_level(low, middle, level)
    } else {
      at_level(middle, high, level)
    }

    pen.move_to(from.x, from.y)
    pen.line_to(to.x, to.y)
    level += 1.0
  }
}

fn at_level(low: Sample, high: Sample, level: F64) -> Vector {
  low.place + (high.place - low.place) * ((level - low.height) / (high.height - low.height))
}
