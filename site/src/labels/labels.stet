// The label that gives a lake's year, and the place that it would take if there were no river.
import ../geometry/point { Point, map_height, map_width }
import ../poster/ink { lake_reach }
import ../river/river { Lake }
import ./rectangle { Rectangle }

// A label's size on the map, in meters.
pub const width = 3200
pub const height = 1500

// How many labels' widths away a label may go, when there's no room for it on its own lake.
pub const furthest_ring = 6

// `anchor` is on the lake, and `middle` is where the year is written.
pub data Label { year: Int, anchor: Point, middle: Point } where is_inside_frame(middle)

pub fn is_inside_frame(middle: Point) -> Bool {
  width / 2 <= middle.x <= map_width - width / 2
    and height / 2 <= middle.y <= map_height - height / 2
}

// Whether a label with this middle is apart from the others, is off the channel by so many meters,
// and doesn't help to hide over half of any lake.
pub spec fn keeps_rules(
  middle: Point,
  line: [Point],
  lakes: [Frozen<Lake>],
  others: [Label],
  spare: Int,
) -> Bool {
  (every other in others { are_apart(middle, other.middle) })
    and (every i in 1..line.size { misses(middle, line[i - 1], line[i], spare) })
    and every lake in lakes { not helps_to_hide(middle, lake, others) }
}

pub spec fn are_apart(a: Point, b: Point) -> Bool {
  (a.x - b.x).abs() >= 3200 or (a.y - b.y).abs() >= 1500
}

pub spec fn ground_of(middle: Point) -> Rectangle {
  Rectangle {
    left: middle.x - 1600,
    top: middle.y - 750,
    right: middle.x + 1600,
    bottom: middle.y + 750,
  }
}

// A bank is 450 m from midstream.
pub spec fn misses(middle: Point, a: Point, b: Point, spare: Int) -> Bool {
  not ground_of(middle).comes_within(450 + spare, a, b)
}

pub spec fn helps_to_hide(middle: Point, lake: Lake, others: [Label]) -> Bool {
  hidden = lasting(lake).count(point => is_under(middle, point, 0) or is_under_any(others, point))
  2 * hidden > lasting(lake).size and any point in lasting(lake) { is_under(middle, point, 0) }
}

pub spec fn is_under(middle: Point, point: Point, margin: Int) -> Bool {
  (point.x - middle.x).abs() < 1600 + margin and (point.y - middle.y).abs() < 750 + margin
}

pub spec fn is_under_any(placed: [Label], point: Point) -> Bool {
  any label in placed { is_under(label.middle, point, 0) }
}

// The top left one and the bottom right.
pub fn Label.corners(self) -> (Point, Point) {
  Point { x, y } = @middle
  (Point { x: x - width / 2, y: y - height / 2 }, Point { x: x + width / 2, y: y + height / 2 })
}

pub fn Label.is_on_lake(self) -> Bool { @middle == inside_frame(@anchor.x, @anchor.y) }

pub fn Label.hides(self, point: Point) -> Bool {
  (point.x - @middle.x).abs() < width / 2 and (point.y - @middle.y).abs() < height / 2
}

// The points that silt will leave, since it takes up to a quarter from each end of a lake.
pub fn lasting(lake: Lake) -> [Point] {
  lake.points[lake.points.size / 4..lake.points.size - lake.points.size / 4]
}

// Where each label tries first, in its lake's own year. Older lakes choose before newer ones.
pub fn first_choices(lakes: [Frozen<Lake>]) -> List<Label> {
  claim result.size == lakes.size
  claim every i in 0..lakes.size {
    result[i].year == lakes[i].year and lakes[i].points.has(result[i].anchor)
  }

  var labels = List<Label>()
  for lake in lakes { labels.push(label_for(lake, labels)) }
  labels
}

fn label_for(lake: Lake, placed: [Label]) -> Label {
  claim result.year == lake.year and lake.points.has(result.anchor)

  tip = lake.points.size / 2

  // A lake's ends silt up, so its label keeps to the middle third.
  for step in 0..lake.points.size / 3 {
    anchor = lake.points[if step % 2 == 0 { tip + step / 2 } else { tip - step / 2 - 1 }]
    middle = inside_frame(anchor.x, anchor.y)
    if suits(middle, lake, placed) { return Label { year: lake.year, anchor, middle } }
  }

  anchor = lake.points[tip]
  Label { year: lake.year, anchor, middle: free_place_near(anchor, lake, placed) }
}

fn free_place_near(anchor: Point, lake: Lake, placed: [Label]) -> Point {
  for ring in 1..=furthest_ring {
    for down in -ring..=ring {
      for across in -ring..=ring {
        middle = inside_frame(anchor.x + across * width, anchor.y + down * height)
        if max(across.abs(), down.abs()) == ring and suits(middle, lake, placed) { return middle }
      }
    }
  }

  inside_frame(anchor.x, anchor.y)
}

// A label keeps off the older ones and what they point to. It covers at most half of the water that
// silt will leave in its own lake, so it stands beside a small one.
fn suits(middle: Point, lake: Lake, placed: [Label]) -> Bool {
  is_free(middle, placed)
    and not placed.any(other => covers(middle, other.anchor))
    and 2 * lasting(lake).count(point => covers(middle, point)) <= lasting(lake).size
}

// Whether a label with this middle reaches the water round one of a lake's points.
fn covers(middle: Point, point: Point) -> Bool {
  (point.x - middle.x).abs() < width / 2 + lake_reach
    and (point.y - middle.y).abs() < height / 2 + lake_reach
}

pub fn is_free(middle: Point, placed: [Label]) -> Bool {
  placed.all(other => {
    (other.middle.x - middle.x).abs() >= width or (other.middle.y - middle.y).abs() >= height
  })
}

pub fn inside_frame(x: Int, y: Int) -> Point {
  Point {
    x: x.clamp(width / 2, map_width - width / 2),
    y: y.clamp(height / 2, map_height - height / 2),
  }
}
