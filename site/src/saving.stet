// Saves the poster as a picture, and the map as a file.
import browser
import widgets/toasts

import ./dressing
import ./map_file
import ./naming
import ./poster/poster { Poster }
import ./record { Recorder }
import ./session { Version }
import ./stranded
import ./turn

// This is enough for a print about 40 cm wide.
const print_scale = 3.0

var recorder = Recorder()

// The file of the map that's on the page.
pub fn map_bytes() -> List<u8> {
  map_file.write(@recorder.record(session.survey, dressing.look))
}

pub fn save_map() {
  Files.download(as_file("meander-{session.survey.year}.map", map_bytes()))
}

pub fn as_file(name: Str, bytes: [u8]) -> File {
  Files.from_bytes(name, "application/octet-stream", bytes)
}

pub action save_poster() {
  skip if running

  name = "meander-{session.survey.year}.png"
  canvas = await picture_of(session.version, print_scale)
  await download(canvas, name) catch _ {
    toasts.show("This browser couldn't make the picture.", kind: :error)
  }
}

// Draws a poster afresh, since the one on the page may still be catching up.
pub fn picture_of(version: Version, scale: F64) -> HTMLCanvasElement {
  (survey, names) = (version.survey, await naming.places_for(version))
  canvas = document.create_element("canvas")
  var poster = Poster(canvas, scale)
  scraps = stranded.scraps(survey.border(), survey.river().points)
  while not poster.draw(survey, scraps, version.look, names) { await turn.give_way() }
  canvas
}

type NoPicture {}

fn download(canvas: HTMLCanvasElement, name: Str) {
  picture = await canvas.blob("image/png") else fail NoPicture {}
  bytes = (await picture.array_buffer()).list()
  Files.download(Files.from_bytes(name, "image/png", bytes))
}
