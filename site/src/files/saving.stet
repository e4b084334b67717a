// Saves the poster as a picture, and the map as a file.
import browser
import widgets/toasts

import ../poster/poster { Poster }
import ../river/stranded
import ../state/session { Version }
import ../state/shown_names
import ../turn { take_turns }
import ../views/dressing
import ./map_file
import ./record { Recorder }

// This is enough for a print about 40 cm wide.
const print_scale = 3.0

var recorder = Recorder()

// The map that was on the page at some moment, and its file.
pub data Snapshot { version: Version, file: List<u8> }

pub fn snapshot() -> Snapshot {
  file = map_file.write(@recorder.record(session.survey, dressing.look))
  Snapshot { version: session.version, file }
}

pub fn save_map() {
  Files.download(as_file("meander-{session.survey.year}.map", snapshot().file))
}

pub fn as_file(name: Str, bytes: [u8]) -> File {
  Files.from_bytes(name, "application/octet-stream", bytes)
}

pub action save_poster() {
  skip if running

  name = "meander-{session.survey.year}.png"
  png = await picture_of(session.version, print_scale, canvas => await as_png(canvas)) catch _ {
    return toasts.show("This browser couldn't make the picture.", kind: :error)
  }

  Files.download(Files.from_bytes(name, "image/png", png))
}

type NoPicture {}

fn as_png(canvas: HTMLCanvasElement) -> List<u8> {
  picture = await canvas.blob("image/png") else fail NoPicture {}
  (await picture.array_buffer()).list()
}

// Draws a poster afresh, since the one on the page may still be catching up, and encodes it. It
// fails if the browser's graphics restart meanwhile.
pub fn picture_of<T: Owned, E>(
  version: Version,
  scale: F64,
  encode: fn(HTMLCanvasElement) -> T fails E,
) -> T {
  (survey, names) = (version.survey, await shown_names.places_for(version))
  canvas = document.create_element("canvas")
  var poster = Poster(canvas, scale)
  scraps = stranded.scraps(survey.border(), survey.river().points)
  await take_turns(turn => poster.catch_up(survey, scraps, version.look, names, turn))
  encoded = await encode(canvas)
  if not poster.has_lasted() { fail NoPicture {} }
  encoded
}
