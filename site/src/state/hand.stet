// The tool that's in hand, and what the pointer is doing with it on the map.
import widgets/toasts

import ../geometry/vector { Vector }
import ../poster/sheet
import ../river/rock
import ../river/stroke { filled_in }
import ../river/survey { Refusal }
import ./session

pub table Tool | label: Str | hint: Str {
  border       | "Border"   | "Drag across the map. The river will flow the way that you draw, and the rock stays."
  rock         | "Rock"     | "Paint rock in the river's way, or across it to hold that stretch still."
  eraser       | "Eraser"   | "Rub out rock, and let the river loose again."
  look         | "Look"     | "Drag to move about. Scroll, pinch or double-click to zoom."
}

pub fn Tool.is_brush(self) -> Bool { self is :rock | :eraser }

data Drag { pointer: Int, places: List<Vector>, has_changed_rock: Bool = false }

pub var tool = Tool.border
pub var brush_radius: u16 = 3000

// Where the pointer is, while it's over the poster. That may be off the map.
pub var place: Vector? = none

var drag: Drag? = none

// The border that's being drawn, if there is one.
pub live sketch = if @tool == :border and @drag is some(drag) {
  filled_in(drag.places).map(Vector.point)
} else {
  []
}

pub fn pick(chosen: Tool) {
  abandon()
  @tool = chosen
}

pub fn set_brush_radius(meters: u16) { @brush_radius = meters }

pub fn press(event: PointerEvent) {
  if @tool == :look { return }

  // Otherwise the frame round the poster would take the drag to be a pan.
  event.stop_propagation()

  // A second finger means a pinch or a stray touch, and not a stroke.
  if @drag is not none { return abandon() }
  if event.button != 0 { return }
  @drag = Drag { pointer: event.id, places: [] }
  move(event)
}

pub fn move(event: PointerEvent) {
  to = place_under(event)
  @place = to
  var held = @drag else return
  if held.pointer != event.id { return }
  if @tool.is_brush() {
    sites = rock.sites_along(held.places.last() else to, to, @brush_radius)
    if session.paint(sites, @tool == :rock, is_new_step: not held.has_changed_rock) {
      held.has_changed_rock = true
    }
  }

  held.places.push(to)
  @drag = held
}

pub fn lift(event: PointerEvent) {
  if @drag?.pointer != event.id { return }
  points = @sketch
  @drag = none
  if @tool == :border {
    session.draw_border(points) catch refusal { toasts.show(advice(refusal)) }
  }
}

pub fn leave() { @place = none }

// Ends a drag early. A border that's half drawn is dropped, and rock that's been painted stays.
pub fn abandon() { @drag = none }

table advice(refusal: Refusal) -> Str {
  :too_short => "Drag a longer line across the map to make a border."
  :no_land   => "That line leaves one country almost no land. Try crossing more of the map."
}

fn place_under(event: PointerEvent) -> Vector {
  on_poster = Vector { x: event.x, y: event.y } * (sheet.width / event.width)
  (on_poster - Vector { x: sheet.map_left, y: sheet.map_top }) * sheet.meters_a_pixel
}

// A button that's let go in another window is never reported.
task let_go {
  loop {
    await Window.wait_for(["blur"])
    abandon()
  }
}
