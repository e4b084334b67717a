// Saves the poster as a picture.
import browser
import widgets/toasts

import ./dressing
import ./poster/poster { Poster }
import ./session

// This is enough for a print about 40 cm wide.
const print_scale = 3.0

pub action save_poster() {
  skip if running

  name = "meander-{session.survey.year}.png"
  canvas = document.create_element("canvas")
  var poster = Poster(canvas, print_scale)
  poster.draw(session.survey, session.scraps, dressing.look)
  await download(canvas, name) catch _ {
    toasts.show("This browser couldn't make the picture.", kind: :error)
  }
}

type NoPicture {}

fn download(canvas: HTMLCanvasElement, name: Str) {
  picture = await canvas.blob("image/png") else fail NoPicture {}
  bytes = (await picture.array_buffer()).list()
  Files.download(Files.from_bytes(name, "image/png", bytes))
}
