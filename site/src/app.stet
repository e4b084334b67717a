import browser

import ./poster/poster
import ./sample
import ./survey { Survey }

var survey = Survey(sample.stroke(1), 1) catch _ { panic("a sample makes a border") }

fn animate(canvas: HTMLCanvasElement) {
  pen = canvas.get_context("2d") else return
  loop {
    poster.draw(pen, @survey)
    _ = await Window.next_frame()
    @survey.pass_spring()
  }
}

view Page() {
  <main>
    <canvas
      width="1080"
      height="820"
      role="img"
      aria-label="The river in {@survey.year}"
      on.mount={await animate(element)}
    ></canvas>
  </main>
}
