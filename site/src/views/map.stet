// The canvas that shows the poster.
import browser
import extra/zoomable { Zoom, Zoomable }

import ../poster/poster { Poster }
import ../poster/sheet
import ../state/cache { Cache }
import ../state/hand
import ../state/session
import ../state/shown_names
import ../turn { Turn, take_turns }
import ./dressing
import ./overlay { Overlay }
import ./timeline

// The canvas has as many pixels as the screen gives it, up to this many times the poster's size.
const largest_scale = 3.0

var shown_width = sheet.width
var zoom = Zoom.new()
var poster = Cache<Poster>.new()
var wipes = 0

// A new scale means drawing everything again, so it follows the zoom in steps.
live scale = (@shown_width / sheet.width * @zoom.scale.ceil()).clamp(0.5, largest_scale)

fn watch_width(canvas: HTMLCanvasElement) {
  ResizeObserver(_ => @shown_width = F64(canvas.client_width) * window.device_pixel_ratio)
    .observe(canvas)
}

// Each of the poster's canvases may be lost and given back at its own time, so this just keeps
// looking.
task watch_for_wipes {
  loop {
    await sleep(500ms)
    if is_wiped() { @wipes += 1 }
  }
}

fn is_wiped() -> Bool { @poster.get()?.is_wiped() == true }

task paint {
  restart on session.version, shown_names.on_page, timeline.is_held, @scale, @wipes

  await next_draw()
  if @poster.get()?.scale != @scale or is_wiped() {
    @poster.set(Poster(document.element("canvas#poster"), @scale))
  }

  await take_turns(turn => catch_up(turn))
}

fn catch_up(turn: Turn) -> Bool {
  edit current = @poster.get() else panic("it has just been made")
  current.catch_up(
    session.survey,
    session.scraps,
    dressing.look,
    shown_names.on_page,
    turn,
    is_draft: timeline.is_held,
  )
}

pub view Map() {
  <Zoomable class="easel" label="Poster" zoom={edit @zoom} most={4.0} wheel_zooms>
    <Sheet/>
  </Zoomable>
}

view Sheet() {
  <div
    class="sheet tool-{hand.tool.name}"
    on.pointerdown={hand.press(event)}
    on.pointermove={hand.move(event)}
    on.pointerup={hand.lift(event)}
    on.pointerleave={hand.leave()}
    on.pointercancel={hand.abandon()}
  >
    <canvas
      id="poster"
      role="img"
      aria-label="{dressing.look.title()}, as surveyed in {session.survey.year}. {dressing.look.subtitle()}"
      on.mount={watch_width(element)}
    ></canvas>
    <Overlay/>
  </div>
}
