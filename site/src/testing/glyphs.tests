// Tells one letter or figure from another, by its pixels.
//
// The typeface depends on the machine, so the shapes are learned from the poster itself. A test
// types them into the heading, which has its own code and its own sizes.
import ./print { Print }

// The pixels of one letter or figure.
pub type Glyph = List<(Int, Int)>

// In pixels of the print, with all four edges included.
pub data Bounds { left: Int, top: Int, right: Int, bottom: Int }

pub const title_line = Bounds { left: -30, top: -220, right: 2600, bottom: -105 }
pub const subtitle_line = Bounds { left: -30, top: -104, right: 2600, bottom: -45 }

// A glyph is stretched over a grid with this many cells each way, so that its size doesn't matter.
const cells = 12

// `shades` has a mean of 0 and a length of 1, so that the type's weight matters little either.
data Look { shades: List<F64>, aspect: F64 }

pub data Specimen { text: Text, look: Look }

// Learns the characters that come first in a line, from where it begins to differ in another print.
pub fn specimens(typed: Print, other: Print, line: Bounds, characters: Str) -> List<Specimen> {
  start = pixels_in(line)
      .filter(((x, y)) => typed.at(x, y) != other.at(x, y))
      .map(pixel => pixel.0)
      .min()
    else panic("the line differs")
  glyphs = dark_glyphs(typed, Bounds { ..line, left: start })
  List.filled_by(characters.size, i => Specimen {
    text: characters[i..i + 1],
    look: look_of(glyphs[i]),
  })
}

// What's written in dark ink on pale paper, from left to right.
pub fn dark_glyphs(picture: Print, line: Bounds) -> List<Glyph> {
  dark = pixels_in(line).filter(((x, y)) => picture.at(x, y).r < 190.0)
  pieces_of(dark).sorted_by(glyph => bounds_of(glyph).left)
}

pub fn read_line(glyphs: [Glyph], known: [Specimen]) -> Text {
  glyphs.map(glyph => best_match(glyph, known).0).join("")
}

// Reads some lines without their spaces, whether they run across the map or up it.
pub fn read_block(glyphs: [Glyph], known: [Specimen]) -> Text {
  turned = glyphs.map(glyph => glyph.map(((x, y)) => (-y, x)))
  is_turned = turned.sum(glyph => best_match(glyph, known).1)
    > glyphs.sum(glyph => best_match(glyph, known).1)
  lines_of(if is_turned { turned } else { glyphs }).map(line => read_line(line, known)).join("")
}

fn lines_of(glyphs: [Glyph]) -> List<List<Glyph>> {
  var lines = List<List<Glyph>>()
  for glyph in glyphs.sorted_by(each => bounds_of(each).top) {
    if edit lines.last() is some(line) and bounds_of(glyph).top < bounds_of(line[0]).bottom {
      line.push(glyph)
    } else {
      lines.push([glyph])
    }
  }

  lines.map(line => line.sorted_by(glyph => bounds_of(glyph).left))
}

// The likest character and its likeness, which is at most 1. One that's like nothing is a "?".
fn best_match(glyph: Glyph, known: [Specimen]) -> (Text, F64) {
  seen = look_of(glyph)
  var best: (Text, F64) = ("?", 0.5)
  for specimen in known {
    overlap = List.filled_by(cells * cells, i => seen.shades[i] * specimen.look.shades[i]).sum()
    likeness = overlap - 0.3 * (seen.aspect - specimen.look.aspect).abs()
    if likeness > best.1 { best = (specimen.text, likeness) }
  }

  best
}

fn look_of(glyph: Glyph) -> Look {
  Bounds { left, top, right, bottom } = bounds_of(glyph)
  (width, height) = (F64(right + 1 - left), F64(bottom + 1 - top))
  var shades = List.filled(cells * cells, 0.0)
  for (x, y) in glyph {
    across = (F64(x - left) + 0.5) / width * F64(cells) - 0.5
    down = (F64(y - top) + 0.5) / height * F64(cells) - 0.5

    // Each pixel is shared among the cells round it, which blurs away the differences of detail.
    for i, edit shade in shades {
      shade += max(1.5 - (across - F64(i % cells)).abs(), 0.0)
        * max(1.5 - (down - F64(i / cells)).abs(), 0.0)
    }
  }

  mean = shades.sum() / F64(shades.size)
  length = shades.sum(shade => (shade - mean) * (shade - mean)).sqrt()
  Look { shades: shades.map(shade => (shade - mean) / length), aspect: width / height }
}

pub fn bounds_of(pixels: [(Int, Int)]) -> Bounds {
  (xs, ys) = (pixels.map(pixel => pixel.0), pixels.map(pixel => pixel.1))
  Bounds {
    left: xs.min() else 0,
    top: ys.min() else 0,
    right: xs.max() else 0,
    bottom: ys.max() else 0,
  }
}

fn pixels_in(bounds: Bounds) -> List<(Int, Int)> {
  var pixels = List<(Int, Int)>()
  for y in bounds.top..=bounds.bottom {
    for x in bounds.left..=bounds.right { pixels.push((x, y)) }
  }

  pixels
}

// Groups the pixels that touch, and leaves out specks.
pub fn pieces_of(pixels: [(Int, Int)]) -> List<Glyph> {
  var unseen = Set.of(pixels), pieces = List<Glyph>()
  for first in pixels {
    if not unseen.swap_remove(first) { continue }
    var piece: Glyph = [first], next = 0
    while piece.get(next) is some((x, y)) {
      for i in 0..9 {
        neighbor = (x + i % 3 - 1, y + i / 3 - 1)
        if unseen.swap_remove(neighbor) { piece.push(neighbor) }
      }

      next += 1
    }

    if piece.size > 20 { pieces.push(piece) }
  }

  pieces
}
