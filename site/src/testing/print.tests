// The map on a saved poster, as pixels.
import gzip
import test_tabs { BrowserTab }

import ./visitor

pub const pixels_a_km = 30
pub const width = 100 * pixels_a_km
pub const height = 60 * pixels_a_km

// Where the map is in the picture. Each row of a PNG begins with a byte that names its filter.
const map_left = 120
const map_top = 288
const row_size = 1 + 4 * 3240

pub data Color { r: F64 = 0.0, g: F64 = 0.0, b: F64 = 0.0 }
pub Color is vector

pub fn Color.of(hex: Str) -> Color {
  [r, g, b] = [1, 3, 5].map(at => F64(hex[at..at + 2].parse_digits(16) else panic("it's #rrggbb")))
    else panic("there are three")
  Color { r, g, b }
}

pub fn Color.distance_to(self, other: Color) -> F64 {
  max((@r - other.r).abs(), max((@g - other.g).abs(), (@b - other.b).abs()))
}

pub type Print { rows: List<u8> }

pub fn Print.saved_from(tab: BrowserTab) -> Print {
  png = visitor.saved_poster(tab).body
  var packed = List<u8>(), at = 8
  while png.be32(at) is some(size) {
    if png[at + 4..].starts_with("IDAT") { packed.extend(png[at + 8..at + 8 + size]) }
    at += size + 12
  }

  var rows = gzip.decompress(packed, max_output: 2460 * row_size, format: :zlib)
  for y in 1..map_top + height { unfilter(edit rows, y * row_size) }
  Print { rows }
}

// Chromium writes each byte as its difference from the one above.
fn unfilter(edit rows: List<u8>, start: Int) {
  if rows[start] != 2 { panic("this reads only PNG's Up filter") }
  for at in start + 1..start + row_size { rows[at] = rows[at] +% rows[at - row_size] }
}

fn start_of(x: Int, y: Int) -> Int { (map_top + y) * row_size + 1 + 4 * (map_left + x) }

pub fn Print.at(self, x: Int, y: Int) -> Color {
  at = start_of(x, y)
  Color { r: F64(@rows[at]), g: F64(@rows[at + 1]), b: F64(@rows[at + 2]) }
}

// The pixels of the map that aren't the same in another print.
pub fn Print.differences(self, other: Print) -> List<(Int, Int)> {
  var found = List<(Int, Int)>()
  for y in 0..height {
    (from, to) = (start_of(0, y), start_of(width, y))
    if @rows[from..to] == other.rows[from..to] { continue }
    for x in 0..width {
      if @at(x, y) != other.at(x, y) { found.push((x, y)) }
    }
  }

  found
}
