// Upright rectangles on the map, such as the ground that a label covers.
import ./point { Point, map_width }

// A patch may hang over the frame. JavaScript is much quicker with numbers that have a range.
pub type Meters = Int where -map_width <= it <= 2 * map_width

// Its edges are part of it. It's empty if two opposite ones have passed each other.
pub data Patch { left: Meters, top: Meters, right: Meters, bottom: Meters }

pub fn Patch.at(point: Point) -> Patch {
  Patch { left: point.x, top: point.y, right: point.x, bottom: point.y }
}

pub fn Patch.grown(self, across: Meters, down: Meters) -> Patch {
  Patch { left: @left - across, top: @top - down, right: @right + across, bottom: @bottom + down }
}

// They're kept about twice as wide as they're high, as a label is. A single point has none.
pub fn Patch.halves(self) -> (Patch, Patch)? {
  (across, down) = (@right - @left, @bottom - @top)
  if across <= 0 and down <= 0 { return none }
  if across > 0 and across >= 2 * down {
    (Patch { ..self, right: @left + across / 2 }, Patch { ..self, left: @left + across / 2 + 1 })
  } else {
    (Patch { ..self, bottom: @top + down / 2 }, Patch { ..self, top: @top + down / 2 + 1 })
  }
}

// Whether a point is inside the patch, and not just on its edge.
pub fn Patch.surrounds(self, point: Point) -> Bool {
  @left < point.x < @right and @top < point.y < @bottom
}

// Whether any of the patch is less than so many meters from the straight line between a and b. The
// line has to be too short to pass through the patch with both of its ends further away than that.
pub fn Patch.is_near(self, a: Point, b: Point, meters: u16) -> Bool {
  @left <= @right
    and @top <= @bottom
    and @may_be_near(a, b, meters)
    and (is_near(a.x.clamp(@left, @right), a.y.clamp(@top, @bottom), a, b, meters)
      or is_near(b.x.clamp(@left, @right), b.y.clamp(@top, @bottom), a, b, meters)
      or is_near(@left, @top, a, b, meters)
      or is_near(@right, @top, a, b, meters)
      or is_near(@left, @bottom, a, b, meters)
      or is_near(@right, @bottom, a, b, meters))
}

// This is quicker, since it only asks about the box round the line.
pub fn Patch.may_be_near(self, a: Point, b: Point, meters: u16) -> Bool {
  max(a.x, b.x) + meters > @left
    and min(a.x, b.x) - meters < @right
    and max(a.y, b.y) + meters > @top
    and min(a.y, b.y) - meters < @bottom
}

// Whether (x, y) is less than so many meters from the straight line between a and b.
fn is_near(x: Meters, y: Meters, a: Point, b: Point, meters: u16) -> Bool {
  (along, aside) = (
    (x - a.x) * (b.x - a.x) + (y - a.y) * (b.y - a.y),
    (x - a.x) * (b.y - a.y) - (y - a.y) * (b.x - a.x),
  )
  (length, limit) = (a.squared_distance(b), Int(meters) * meters)
  (x - a.x) * (x - a.x) + (y - a.y) * (y - a.y) < limit
    or (x - b.x) * (x - b.x) + (y - b.y) * (y - b.y) < limit
    or (0 < along < length and aside * aside < limit * length)
}
