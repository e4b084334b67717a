// A see-through sheet that keeps what's been drawn on it, so that a frame needn't draw it again.
import browser

import ./sheet { Pen }

pub type Layer<T> { canvas: HTMLCanvasElement, pen: Pen, drawn: List<T> = [] }

// `scale` is the number of the canvas's pixels to each of the poster's.
pub fn Layer.new<T>(scale: F64) -> Layer<T> {
  canvas = document.create_element("canvas")
  Layer { canvas, pen: sheet.pen_for(canvas, scale) }
}

pub fn Layer.can_go_on_to<T: Equal>(self, items: [T]) -> Bool {
  @drawn.size <= items.size and @drawn == items[..@drawn.size]
}

// Lays the items over the poster. If they go on from last time's, only the new ones are drawn.
pub fn Layer.show<T: Copy + Equal + Owned>(edit self, poster: Pen, items: [T], draw: fn(Pen, T)) {
  if not @can_go_on_to(items) {
    @pen.clear_rect(0, 0, sheet.width, sheet.height)
    @drawn.clear()
  }

  fresh = items[@drawn.size..]
  for item in fresh { sheet.on_map(@pen, () => draw(@pen, item)) }
  @drawn.extend(fresh)
  if not items.is_empty() { poster.draw_image(@canvas, 0, 0, sheet.width, sheet.height) }
}
