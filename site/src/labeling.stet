// Where the lakes' labels stand in each year, given where they stood the year before.
import ./ink { channel_reach, lake_reach }
import ./labels { Label, furthest_ring, height, inside_frame, width }
import ./patch { Patch }
import ./point { Point }
import ./river { Lake }
import ./room { Room, Wish }

// A label that was put right by the bank would creep along ahead of a bend.
const roomy = Wish { from_bank: 1000 }
const tactful = Wish { ..roomy, shows_anchors: true }
const generous = Wish { ..tactful, from_lakes: lake_reach }

// `last` has last year's labels, and the lakes after those are new.
pub fn for_year(last: [Label], line: [Point], lakes: [Frozen<Lake>]) -> List<Label> {
  require last.size <= lakes.size

  var placed: List<Label> = last
  var is_unsettled = step_aside(edit placed, last, line, lakes)
  if lakes.size > last.size {
    choices = labels.first_choices(lakes)
    for i in last.size..lakes.size {
      found = new_label(choices[i], lakes[i], line, lakes, placed)
      if found is none { is_unsettled = true }
      placed.push(found else at_home(lakes[i], line, placed))
    }
  }

  if is_unsettled {
    send_home(edit placed, line, lakes)
    _ = step_aside(edit placed, last, line, lakes)
  }

  placed
}

// Moves each label that breaks a rule and has somewhere to go. That puts no other in the wrong, but
// it may leave room for one, or let one go back to last year's place. Returns whether any is left
// in the wrong and off its lake.
fn step_aside(
  edit placed: List<Label>,
  last: [Label],
  line: [Point],
  lakes: [Frozen<Lake>],
) -> Bool {
  loop {
    var has_moved = false, is_unsettled = false
    for i in 0..placed.size {
      others = all_but(placed, i)
      if i < last.size and last[i] != placed[i] and suits(last[i].middle, line, lakes, others) {
        placed[i] = last[i]
        has_moved = true
      } else if not suits(placed[i].middle, line, lakes, others) {
        if find_place(lakes[i], line, lakes, others) is some(label) {
          placed[i] = label
          has_moved = true
        } else if not placed[i].is_on_lake() {
          is_unsettled = true
        }
      }
    }

    if not has_moved { return is_unsettled }
  }
}

// A label that has nowhere to go is written on its lake, where it may put another in the wrong.
// This ends, since it never moves a label that's on its lake.
fn send_home(edit placed: List<Label>, line: [Point], lakes: [Frozen<Lake>]) {
  var has_moved = true
  while has_moved {
    has_moved = false
    for i in 0..placed.size {
      others = all_but(placed, i)
      if placed[i].is_on_lake() or suits(placed[i].middle, line, lakes, others) { continue }
      placed[i] = find_place(lakes[i], line, lakes, others) else at_home(lakes[i], line, others)
      has_moved = true
    }
  }
}

fn all_but(placed: [Label], i: Size) -> List<Label> { placed[..i] + placed[i + 1..] }

fn suits(
  middle: Point,
  line: [Point],
  lakes: [Frozen<Lake>],
  others: [Label],
  wish: Wish = Wish {},
) -> Bool {
  not Room(Patch.at(middle), line, lakes, others, wish).bars(Patch.at(middle))
}

fn new_label(
  choice: Label,
  lake: Lake,
  line: [Point],
  lakes: [Frozen<Lake>],
  others: [Label],
) -> Label? {
  if not suits(choice.middle, line, lakes, others, wish: roomy) {
    return find_place(lake, line, lakes, others)
  }

  anchors = anchors_on(lake, line, others)
  if anchors.has(choice.anchor) { choice } else { led_from(choice.middle, lake, anchors) }
}

// It's none if no place within reach keeps the rules.
fn find_place(lake: Lake, line: [Point], lakes: [Frozen<Lake>], others: [Label]) -> Label? {
  anchors = anchors_on(lake, line, others)
  for wish in [generous, tactful] {
    for anchor in anchors {
      label = on_lake(lake, anchor)
      if suits(label.middle, line, lakes, others, wish: wish) { return label }
    }
  }

  // Each wish asks for more than the last, so the first that can't be met ends the search.
  var middle = try Room(reach_of(lake), line, lakes, others, Wish {}).nearest(anchors)
  for wish in [roomy, tactful, generous] {
    if suits(middle, line, lakes, others, wish: wish) { continue }
    middle = Room(reach_of(lake), line, lakes, others, wish).nearest(anchors) else break
  }

  led_from(middle, lake, anchors)
}

// The middles that are inside the frame, and within six labels of a lake's tip.
fn reach_of(lake: Lake) -> Patch {
  Point { x, y } = lake.points[lake.points.size / 2]
  first = inside_frame(x - furthest_ring * width, y - furthest_ring * height)
  last = inside_frame(x + furthest_ring * width, y + furthest_ring * height)
  Patch { left: first.x, top: first.y, right: last.x, bottom: last.y }
}

// Its year can still be read, if some part of the lake is clear of the other labels.
fn at_home(lake: Lake, line: [Point], others: [Label]) -> Label {
  homes = anchors_on(lake, line, others).map(anchor => on_lake(lake, anchor))
  homes.first_where(home => labels.is_free(home.middle, others)) else homes[0]
}

fn on_lake(lake: Lake, anchor: Point) -> Label {
  Label { year: lake.year, anchor, middle: inside_frame(anchor.x, anchor.y) }
}

fn led_from(middle: Point, lake: Lake, anchors: [Point]) -> Label {
  anchor = anchors.min_by(anchor => room.distance(Patch.at(middle), [anchor]))
    else panic("a lake has some water")
  Label { year: lake.year, anchor, middle }
}

// Where a leader may end, with those nearest the lake's tip first. It's on water that silt will
// leave, and if it can be helped, that isn't under the river or another label.
fn anchors_on(lake: Lake, line: [Point], others: [Label]) -> List<Point> {
  tip = lake.points[lake.points.size / 2]
  lasting = labels.lasting(lake).sorted_by(point => point.squared_distance(tip))
  seen = lasting.filter(point => {
    not is_in_channel(point, line) and not others.any(other => other.hides(point))
  })

  if not seen.is_empty() { return seen }

  // A lake is drawn a little past its lasting water, and a tiny one may show only there.
  silted = ink.silted(lake.points.size, ink.silting_years)
  showing =
    lake.points[silted..lake.points.size - silted].filter(point => not is_in_channel(point, line))
  if showing.is_empty() { lasting } else { showing }
}

fn is_in_channel(point: Point, line: [Point]) -> Bool {
  for i in 1..line.size {
    if Patch.at(point).is_near(line[i - 1], line[i], channel_reach) { return true }
  }

  false
}
