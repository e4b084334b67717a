// A see-through sheet that keeps what's been drawn on it, so that a frame needn't draw it again.
import browser

import ../turn { Turn }
import ./sheet { Pen }

const items_at_once = 15

pub type Layer<T> { canvas: HTMLCanvasElement, pen: Pen, drawn: List<T> = [] }

// `scale` is the number of the canvas's pixels to each of the poster's.
pub fn Layer.new<T>(scale: F64) -> Layer<T> {
  canvas = document.create_element("canvas")
  Layer { canvas, pen: sheet.pen_for(canvas, scale) }
}

pub fn Layer.is_wiped<T>(self) -> Bool { sheet.is_wiped(@pen) }

// This is slow, since it waits for the graphics.
pub fn Layer.has_empty_middle<T>(self) -> Bool {
  pixel = @pen.get_image_data(@canvas.width / 2, @canvas.height / 2, 1, 1) catch _ { return false }
  pixel.data.list()[3] == 0
}

pub fn Layer.can_go_on_to<T: Equal>(self, items: [T]) -> Bool {
  @drawn.size <= items.size and @drawn == items[..@drawn.size]
}

// Draws the items. If they go on from last time's, only the new ones are drawn.
pub fn Layer.catch_up<T: Copy + Equal + Owned>(
  edit self,
  items: [T],
  turn: Turn,
  draw: fn(Pen, T),
) -> Bool {
  if not @can_go_on_to(items) {
    @pen.clear_rect(0, 0, sheet.width, sheet.height)
    @drawn.clear()
  }

  for batch in items[@drawn.size..].chunks(items_at_once) {
    if not turn.has_time() { return false }
    for item in batch { sheet.on_map(@pen, () => draw(@pen, item)) }
    @drawn.extend(batch)

    // A browser puts off the work until a canvas is used, so this uses it, out of sight.
    @pen.draw_image(@canvas, -10, -10, 1, 1)
  }

  true
}

pub fn Layer.show<T>(self, poster: Pen) {
  if not @drawn.is_empty() { poster.draw_image(@canvas, 0, 0, sheet.width, sheet.height) }
}
