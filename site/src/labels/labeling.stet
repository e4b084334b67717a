// Where the lakes' labels stand in each year, given where they stood the year before.
import ../geometry/point { Point }
import ../poster/ink { channel_reach, lake_reach }
import ../river/river { Lake, is_unbroken }
import ./labels {
  Label, furthest_ring, height, helps_to_hide, inside_frame, is_under, is_under_any, keeps_rules,
  width,
}
import ./rectangle { Rectangle }
import ./room { Wish, nearest, suits }

part proofs/labeling

// A label that was put right by the bank would creep along ahead of a bend.
const roomy = Wish { from_bank: 1000 }

// A leader that ends under another label doesn't show which lake it means.
const tactful = Wish { ..roomy, shows_anchors: true }

// The rules count a lake's points, but its water is wider than they are.
const generous = Wish { ..tactful, from_lakes: lake_reach }

// Whether each lake has one label, which keeps the rules. One that has no place within reach is on
// its lake instead.
pub spec fn are_placed(placed: [Label], line: [Point], lakes: [Frozen<Lake>]) -> Bool {
  placed.size == lakes.size and are_for(placed, lakes) and every i in 0..placed.size {
    is_right(placed, i, line, lakes)
      or (placed[i].is_on_lake() and not has_place(lakes[i], line, lakes, rest_of(placed, i), 0))
  }
}

// Whether each of last year's labels is as it was, unless it would break a rule there.
pub spec fn stay_put(last: [Label], placed: [Label], line: [Point], lakes: [Frozen<Lake>]) -> Bool {
  last.size <= placed.size and every i in 0..last.size {
    placed[i] == last[i] or not keeps_rules(last[i].middle, line, lakes, rest_of(placed, i), 0)
  }
}

// Whether these are the labels of the oldest so many lakes.
pub spec fn are_for(placed: [Label], lakes: [Frozen<Lake>]) -> Bool {
  placed.size <= lakes.size and every i in 0..placed.size { is_for(placed[i], lakes[i]) }
}

spec fn is_for(label: Label, lake: Lake) -> Bool {
  label.year == lake.year and lake.points.has(label.anchor)
}

spec fn rest_of(placed: [Label], i: Int) -> [Label] { placed[..i] + placed[i + 1..] }

spec fn is_right(placed: [Label], i: Int, line: [Point], lakes: [Frozen<Lake>]) -> Bool {
  keeps_rules(placed[i].middle, line, lakes, rest_of(placed, i), 0)
}

// Whether any place within six labels of a lake's tip keeps the rules.
spec fn has_place(
  lake: Lake,
  line: [Point],
  lakes: [Frozen<Lake>],
  others: [Label],
  spare: Int,
) -> Bool {
  tip = lake.points[lake.points.size / 2]
  any middle: Point {
    labels.is_inside_frame(middle)
      and (middle.x - tip.x).abs() <= 6 * 3200
      and (middle.y - tip.y).abs() <= 6 * 1500
      and keeps_rules(middle, line, lakes, others, spare)
  }
}

// `last` has last year's labels, and the lakes after those are new.
pub fn for_year(last: [Label], line: [Point], lakes: [Frozen<Lake>]) -> List<Label> {
  proved require is_unbroken(line) and are_for(last, lakes)
  claim are_placed(result, line, lakes) and stay_put(last, result, line, lakes)

  var placed: List<Label> = last
  is_unsettled = step_aside(edit placed, last, line, lakes)
  if lakes.size == last.size and not is_unsettled { return placed }
  if lakes.size > last.size {
    choices = labels.first_choices(lakes)
    for i in last.size..lakes.size {
      found = new_label(choices[i], lakes[i], line, lakes, placed)
      placed.push(found else at_home(lakes[i], line, placed))
    }
  }

  send_home(edit placed, line, lakes)
  _ = step_aside(edit placed, last, line, lakes)
  placed
}

// Moves each label that breaks a rule and has somewhere to go. That puts no other in the wrong, but
// it may leave room for one, or let one go back to last year's place. Returns whether any is left
// in the wrong and off its lake.
fn step_aside(
  edit placed: List<Label>,
  last: [Label],
  line: [Point],
  lakes: [Frozen<Lake>],
) -> Bool {
  proved require is_unbroken(line)
    and are_for(last, lakes)
    and are_for(placed, lakes)
    and last.size <= placed.size
  claim placed.size == old placed.size
    and are_for(placed, lakes)
    and stay_put(last, placed, line, lakes)
  claim every i in 0..placed.size {
    is_right(placed, i, line, lakes) or not has_place(lakes[i], line, lakes, rest_of(placed, i), 0)
  }

  claim if not result or are_right_or_home(old placed, line, lakes) {
    are_right_or_home(placed, line, lakes)
  }

  loop {
    var has_moved = false, is_unsettled = false
    for i in 0..placed.size {
      invariant if not has_moved {
        every k in 0..i {
          (k >= last.size
              or placed[k] == last[k]
              or not keeps_rules(last[k].middle, line, lakes, rest_of(placed, k), 0))
            and (is_right(placed, k, line, lakes)
              or (not has_place(lakes[k], line, lakes, rest_of(placed, k), 0)
                and (is_unsettled or placed[k].is_on_lake())))
        }
      }

      others = all_but(placed, i)
      if i < last.size and last[i] != placed[i] and suits(last[i].middle, line, lakes, others) {
        move(edit placed, i, last[i], line, lakes)
        has_moved = true
      } else if not suits(placed[i].middle, line, lakes, others) {
        if find_place(lakes[i], line, lakes, others) is some(label) {
          move(edit placed, i, label, line, lakes)
          has_moved = true
        } else if not placed[i].is_on_lake() {
          is_unsettled = true
        }
      }
    }

    if not has_moved { return is_unsettled }
  }
}

fn move(edit placed: List<Label>, i: Size, label: Label, _line: [Point], _lakes: [Frozen<Lake>]) {
  proved require i < placed.size and keeps_rules(label.middle, _line, _lakes, rest_of(placed, i), 0)
  claim placed == (old placed).with_item_at(i, label)
  claim if are_right_or_home(old placed, _line, _lakes) { are_right_or_home(placed, _line, _lakes) }

  placed[i] = label
  proof spoils_none(old placed, placed, i, _line, _lakes)
}

// A label that has nowhere to go is written on its lake, where it may put another in the wrong.
// This ends, since it never moves a label that's on its lake.
fn send_home(edit placed: List<Label>, line: [Point], lakes: [Frozen<Lake>]) {
  proved require is_unbroken(line) and are_for(placed, lakes)
  claim placed.size == old placed.size
    and are_for(placed, lakes)
    and are_right_or_home(placed, line, lakes)

  loop {
    var has_moved = false
    for i in 0..placed.size {
      invariant if not has_moved {
        every k in 0..i { is_right(placed, k, line, lakes) or placed[k].is_on_lake() }
      }

      others = all_but(placed, i)
      if placed[i].is_on_lake() or suits(placed[i].middle, line, lakes, others) { continue }
      placed[i] = find_place(lakes[i], line, lakes, others) else at_home(lakes[i], line, others)
      has_moved = true
    }

    if not has_moved { return }
  }
}

fn all_but(placed: [Label], i: Size) -> List<Label> { placed[..i] + placed[i + 1..] }

fn new_label(
  choice: Label,
  lake: Lake,
  line: [Point],
  lakes: [Frozen<Lake>],
  others: [Label],
) -> Label? {
  proved require is_unbroken(line) and is_for(choice, lake)
  claim if result is some(label) { is_for(label, lake) }
  claim if keeps_rules(choice.middle, line, lakes, others, 1000) { result?.middle == choice.middle }

  if not suits(choice.middle, line, lakes, others, wish: roomy) {
    return find_place(lake, line, lakes, others)
  }

  anchors = anchors_on(lake, line, others)
  if anchors.has(choice.anchor) { choice } else { led_from(choice.middle, lake, anchors) }
}

// It's none if no place within reach keeps the rules.
fn find_place(lake: Lake, line: [Point], lakes: [Frozen<Lake>], others: [Label]) -> Label? {
  proved require is_unbroken(line)
  claim if result is some(label) {
    is_for(label, lake) and keeps_rules(label.middle, line, lakes, others, 0)
  }

  claim if result is none { not has_place(lake, line, lakes, others, 0) }
  claim if has_place(lake, line, lakes, others, 1000) {
    result is some(label) and keeps_rules(label.middle, line, lakes, others, 1000)
  }

  // A place with a kilometer to spare keeps the rules without it too.
  prove every middle: Point {
    if keeps_rules(middle, line, lakes, others, 1000) {
      keeps_rules(middle, line, lakes, others, 0)
    }
  }

  anchors = anchors_on(lake, line, others)
  for wish in [generous, tactful] {
    for anchor in anchors {
      label = on_lake(lake, anchor)
      if suits(label.middle, line, lakes, others, wish: wish) { return label }
    }
  }

  // Each wish asks for more than the last, so the first that can't be met ends the search.
  var middle = try nearest(reach_of(lake), anchors, line, lakes, others)
  for wish in [roomy, tactful, generous] {
    if suits(middle, line, lakes, others, wish: wish) { continue }
    middle = nearest(reach_of(lake), anchors, line, lakes, others, wish: wish) else break
  }

  led_from(middle, lake, anchors)
}

// The middles that are inside the frame, and within six labels of a lake's tip.
fn reach_of(lake: Lake) -> Rectangle {
  Point { x, y } = lake.points[lake.points.size / 2]
  first = inside_frame(x - furthest_ring * width, y - furthest_ring * height)
  last = inside_frame(x + furthest_ring * width, y + furthest_ring * height)
  Rectangle { left: first.x, top: first.y, right: last.x, bottom: last.y }
}

// Its year can still be read, if some part of the lake is clear of the other labels.
fn at_home(lake: Lake, line: [Point], others: [Label]) -> Label {
  homes = anchors_on(lake, line, others).map(anchor => on_lake(lake, anchor))
  homes.first_where(home => labels.is_free(home.middle, others)) else homes[0]
}

fn on_lake(lake: Lake, anchor: Point) -> Label {
  Label { year: lake.year, anchor, middle: inside_frame(anchor.x, anchor.y) }
}

fn led_from(middle: Point, lake: Lake, anchors: [Point]) -> Label {
  anchor = anchors.min_by(anchor => room.distance(Rectangle.at(middle), [anchor]))
    else panic("a lake has some water")
  Label { year: lake.year, anchor, middle }
}

// Where a leader may end, with those nearest the lake's tip first. It's on water that silt will
// leave, and if it can be helped, that isn't under the river or another label.
fn anchors_on(lake: Lake, line: [Point], others: [Label]) -> List<Point> {
  claim every anchor in result { lake.points.has(anchor) }

  tip = lake.points[lake.points.size / 2]
  lasting = labels.lasting(lake).sorted_by(point => point.squared_distance(tip))
  seen = lasting.filter(point => {
    not is_in_channel(point, line) and not others.any(other => other.hides(point))
  })

  if not seen.is_empty() { return seen }

  // A lake is drawn a little past its lasting water, and a tiny one may show only there.
  silted = ink.silted(lake.points.size, ink.silting_years)
  showing =
    lake.points[silted..lake.points.size - silted].filter(point => not is_in_channel(point, line))
  if showing.is_empty() { lasting } else { showing }
}

fn is_in_channel(point: Point, line: [Point]) -> Bool {
  for i in 1..line.size {
    if Rectangle.at(point).is_near(line[i - 1], line[i], channel_reach) { return true }
  }

  false
}
