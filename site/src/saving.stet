// Saves the poster as a picture, and the map as a file.
import browser
import widgets/toasts

import ./dressing
import ./map_file
import ./poster/poster { Poster }
import ./record { Recorder }
import ./session

// This is enough for a print about 40 cm wide.
const print_scale = 3.0

var recorder = Recorder()

// The file of the map that's on the page.
pub fn map_bytes() -> List<u8> {
  map_file.write(@recorder.record(session.survey, dressing.look))
}

pub fn save_map() {
  Files.download(as_file("meander-{session.survey.year}.map", map_bytes()))
}

pub fn as_file(name: Str, bytes: [u8]) -> File {
  Files.from_bytes(name, "application/octet-stream", bytes)
}

pub action save_poster() {
  skip if running

  name = "meander-{session.survey.year}.png"
  canvas = document.create_element("canvas")
  var poster = Poster(canvas, print_scale)
  poster.draw(session.survey, session.scraps, dressing.look)
  if await encoded(canvas, "image/png") is some(bytes) {
    Files.download(Files.from_bytes(name, "image/png", bytes))
  } else {
    toasts.show("This browser couldn't make the picture.", kind: :error)
  }
}

// It's none if the browser can't make the picture.
pub fn encoded(canvas: HTMLCanvasElement, content_type: Str) -> List<u8>? {
  picture = try await canvas.blob(content_type)
  (await picture.array_buffer() catch _ { return none }).list()
}
