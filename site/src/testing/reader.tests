// Reads the countries' names off a saved poster, by comparing it with one that has no names. It
// goes by the pixels alone, and knows nothing of how a name is placed or drawn.
import test_tabs { BrowserTab, wait }

import ../geometry/banks { Bank }
import ../poster/sheet
import ./glyphs { Bounds, Specimen, title_line }
import ./print { Color, Print, pixels_a_km }
import ./visitor

// Land is judged in squares of this many pixels, in which a contour line hardly shows.
const square = 10

pub data Reading {
  // The name's capitals, without its spaces. Each is one piece of ink.
  letters: Text,
  bounds: Bounds,
  // Whether there's nothing but plain ground between the letters.
  is_legible: Bool,
  // Whether the place is the country's own bare land, when the name is taken away.
  is_on_open_land: Bool,
  // The widest band of the country's bare land that's 2.5 km high, in kilometers.
  most_room: Int,
  // Whether the page has each letter where the print does.
  is_on_page: Bool,
}

// The left bank's name, and then the right's.
pub fn read_names(tab: BrowserTab) -> List<Reading> {
  fields = ["River", "Left bank", "Right bank"]
  names = fields.map(field => tab.value(field))

  // Each of the two prints has half of the alphabet in its title.
  (first_half, second_half) = ("ABCDEFGHIJKLM", "NOPQRSTUVWXYZ")
  tab.type("River", first_half)
  named = Print.saved_from(tab)
  tab.type("River", second_half)
  visitor.hide_names(tab)
  bare = Print.saved_from(tab)
  for i, field in fields { tab.type(field, names[i]) }
  alphabet = glyphs.specimens(named, bare, title_line, first_half)
    + glyphs.specimens(bare, named, title_line, second_half)
  expect glyphs.read_line(glyphs.dark_glyphs(named, title_line)[..18], alphabet)
    == "THEWANDERINGSOFTHE"

  // On so fine a screen the page has the same pixels as the print.
  tab.resize(1440, 900, pixel_ratio: 4.0)
  wait(1s)
  readings = Bank.all.map(bank => read_name(tab, named, bare, bank, alphabet))
  tab.resize(1280, 800)
  wait(1s)
  readings
}

fn read_name(
  tab: BrowserTab,
  named: Print,
  bare: Print,
  bank: Bank,
  alphabet: [Specimen],
) -> Reading {
  changed = named.differences(bare)
  on_land = changed.filter(((x, y)) => ink_share(named.at(x, y), bank) > 0.25)
  inked = on_land + on_river(named, bare, changed, on_land)
  letters = glyphs.pieces_of(inked)
  bounds = glyphs.bounds_of(letters.flat_map(letter => letter))
  Reading {
    letters: glyphs.read_block(letters, alphabet),
    bounds,
    is_legible: squares_in(bounds).all(((x, y)) => ink_share(mean_of(named, x, y), bank) > -0.1),
    is_on_open_land: squares_in(bounds).all(((x, y)) => is_open(bare, x, y, bank)),
    most_room: most_room(bare, bank),
    is_on_page: page_has_ink(tab, named, letters),
  }
}

// Where a name crosses the river its letters are pale, and an eye carries them on over the banks.
fn on_river(
  named: Print,
  bare: Print,
  changed: [(Int, Int)],
  on_land: [(Int, Int)],
) -> List<(Int, Int)> {
  dark = Set.of(on_land)
  var found = Set<(Int, Int)>()
  for (x, y) in changed {
    if bare.at(x, y).distance_to(Color.of(sheet.river_water)) > 6.0 or named.at(x, y).r < 100.0 {
      continue
    }

    found.add((x, y))
    for i in 0..9 {
      way = List.filled_by(6, step => (x + (i % 3 - 1) * step, y + (i / 3 - 1) * step))
      for pixel in way[..way.find_where(pixel => dark.has(pixel)) else 0] { found.add(pixel) }
    }
  }

  found.keys()
}

// How much of a country's ink has been mixed into its land to make a color, or -1 if that won't do.
fn ink_share(color: Color, bank: Bank) -> F64 {
  (land, ink) = (Color.of(sheet.land_color(bank)), Color.of(sheet.country_ink(bank)))
  share = (land.g - color.g) / (land.g - ink.g)
  if color.distance_to(land + (ink - land) * share) < 12.0 { share } else { -1.0 }
}

fn is_open(bare: Print, x: Int, y: Int, bank: Bank) -> Bool {
  color = mean_of(bare, x, y)
  difference = color.distance_to(Color.of(sheet.land_color(bank)))
  difference < 16.0 and difference < color.distance_to(Color.of(sheet.land_color(bank.opposite())))
}

fn most_room(bare: Print, bank: Bank) -> Int {
  band = 5 * pixels_a_km / 2
  var heights = List.filled(print.width / square, 0), widest = 0
  for y in 0..print.height by square {
    var run = 0
    for column, edit height in heights {
      height = if is_open(bare, column * square, y, bank) { height + square } else { 0 }
      run = if height >= band { run + square } else { 0 }
      widest = max(widest, run)
    }
  }

  widest / pixels_a_km
}

fn mean_of(picture: Print, left: Int, top: Int, side: Int = square) -> Color {
  var sum = Color {}
  for y in top..top + side {
    for x in left..left + side { sum += picture.at(x, y) }
  }

  sum / F64(side * side)
}

// The top left corners of squares that cover the bounds.
fn squares_in(bounds: Bounds) -> List<(Int, Int)> {
  var corners = List<(Int, Int)>()
  for y in bounds.top..=bounds.bottom by square {
    for x in bounds.left..=bounds.right by square {
      corners.push((min(x, bounds.right + 1 - square), min(y, bounds.bottom + 1 - square)))
    }
  }

  corners
}

fn page_has_ink(tab: BrowserTab, named: Print, letters: [List<(Int, Int)>]) -> Bool {
  letters.all(letter => {
    (x, y) = letter[letter.size / 2]
    page_matches(tab, named, x, y)
  })
}

pub fn page_matches(tab: BrowserTab, picture: Print, x: Int, y: Int) -> Bool {
  place = ((F64(x) + 0.5) / F64(pixels_a_km), (F64(y) + 0.5) / F64(pixels_a_km))
  seen = visitor.color_at(tab, place)
  Color { r: F64(seen.r), g: F64(seen.g), b: F64(seen.b) }.distance_to(picture.at(x, y)) <= 6.0
}
