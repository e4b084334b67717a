// What the pointer is doing on the map.
import widgets/toasts

import ./point { Point }
import ./poster/sheet
import ./session
import ./survey { Refusal }
import ./vector { Vector }

data Drag { pointer: Int, points: List<Point> }

var drag: Drag? = none

// The line that's being drawn, if there is one.
pub live stroke = @drag?.points else []

pub fn press(event: PointerEvent) {
  // A second finger means a pinch or a slip, and not a stroke.
  if @drag is not none { return abandon() }
  if event.button != 0 { return }
  @drag = Drag { pointer: event.id, points: [point_under(event)] }
}

pub fn move(event: PointerEvent) {
  if edit @drag is some(drag) and drag.pointer == event.id { drag.points.push(point_under(event)) }
}

pub fn lift(event: PointerEvent) {
  if @drag?.pointer != event.id { return }
  points = @stroke
  @drag = none
  session.draw_border(points) catch refusal { toasts.show(advice(refusal)) }
}

pub fn abandon() { @drag = none }

table advice(refusal: Refusal) -> Str {
  :too_short => "Drag a longer line across the map to make a border."
  :no_land   => "That line leaves one country almost no land. Try crossing more of the map."
}

fn point_under(event: PointerEvent) -> Point {
  on_poster = Vector { x: event.x, y: event.y } * (sheet.width / event.width)
  ((on_poster - Vector { x: sheet.map_left, y: sheet.map_top }) * sheet.meters_a_pixel).point()
}

// A button that's let go in another window is never reported.
task let_go {
  loop {
    await Window.wait_for(["blur"])
    abandon()
  }
}
