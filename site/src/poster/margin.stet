// All that's printed round the map: the title, the frame and the key.
import browser

import ../geometry/banks { Bank }
import ../river/era { era_length, eras, first_year }
import ../river/river { River }
import ../river/stranded { Scrap }
import ./ground
import ./look { Look }
import ./outcrop
import ./sheet { Pen, Style, map_left, map_top }
import ./treaty
import ./water

const map_right = map_left + sheet.map_width
const map_bottom = map_top + sheet.map_height
const key_top = map_bottom + 38.0

// Where the key's three columns begin.
const eras_left = map_left
const signs_left = 556.0
const stranded_left = 812.0

const heading = Style { font: "bold 10px", align: :left, spacing: 1.4 }
const caption = Style { font: "13px", align: :left }
const figure = Style { font: "11px" }

pub fn draw(pen: Pen, river: River, scraps: [Scrap], look: Look) {
  draw_title(pen, river.year, look)
  draw_frame(pen)
  draw_scale(pen)
  draw_eras(pen, river.year)
  draw_signs(pen, river)
  draw_stranded(pen, scraps, look)
}

fn draw_title(pen: Pen, year: Int, look: Look) {
  title = Style { font: "30px", align: :left, spacing: 3.0 }
  sheet.write(pen, sheet.capitals(look.title()), map_left - 4.0, 52.0, title, room: 860.0)
  subtitle = Style { font: "italic 15px", color: sheet.faint_ink, align: :left }
  sheet.write(pen, look.subtitle(), map_left - 4.0, 75.0, subtitle, room: 860.0)
  sheet.write(pen, "SURVEY OF", map_right + 5.0, 38.0, Style { ..heading, align: :right })
  sheet.write(pen, "{year}", map_right + 5.0, 75.0, Style { font: "40px", align: :right })
}

// The frame's black and white bars are each 5 km long.
fn draw_frame(pen: Pen) {
  pen.begin_path()
  pen.rect(map_left, map_top, sheet.map_width, sheet.map_height)
  pen.rect(map_left - 4.0, map_top - 4.0, sheet.map_width + 8.0, sheet.map_height + 8.0)
  sheet.stroke(pen, sheet.ink, 0.9)

  pen.begin_path()
  for along in 0..sheet.map_width.to_int_clamped() by 100 {
    pen.rect(map_left + F64(along), map_top - 4.0, 50, 4)
    pen.rect(map_left + F64(along), map_bottom, 50, 4)
    if F64(along) < sheet.map_height {
      pen.rect(map_left - 4.0, map_top + F64(along), 4, 50)
      pen.rect(map_right, map_top + F64(along), 4, 50)
    }
  }

  sheet.fill(pen, sheet.ink)
}

fn draw_scale(pen: Pen) {
  style = Style { font: "9px", color: sheet.faint_ink }
  for km in 0..=100 by 10 {
    x = map_left + F64(km) * 1000.0 / sheet.meters_a_pixel
    sheet.write(pen, if km == 100 { "100 km" } else { "{km}" }, x, map_bottom + 14.0, style)
  }
}

// An era's swatch stays empty until the river gets there.
fn draw_eras(pen: Pen, year: Int) {
  sheet.write(pen, "FORMER CHANNELS", eras_left, key_top, heading)
  for i, era in eras {
    x = eras_left + F64(i) * 40.0
    has_begun = era.start < year
    pen.begin_path()
    pen.rect(x, key_top + 10.0, 36, 22)
    if has_begun {
      sheet.fill(pen, ground.trace_color(era))
      pen.fill_style = era.color
      pen.fill_rect(x, key_top + 10.0, 36, 12)
    }

    color = if has_begun { sheet.ink } else { "{sheet.faint_ink}90" }
    sheet.stroke(pen, color, 0.6)
    sheet.write(pen, "{era.start}", x + 18.0, key_top + 45.0, Style { ..figure, color })
  }

  note =
    "Deep: the channel in that year. Pale: the land it crossed in the next {era_length} springs."
  note_style = Style { ..caption, font: "italic 12px", color: sheet.faint_ink }
  sheet.write(pen, note, eras_left, key_top + 64.0, note_style, room: 480.0)
}

fn draw_signs(pen: Pen, river: River) {
  sheet.write(pen, "SIGNS", signs_left, key_top, heading)
  begin_sign(pen, 0, "The river in {river.year}")
  sheet.stroke(pen, sheet.river_water, 8.0)
  begin_sign(pen, 1, "{river.lakes.size.with_noun("lake", "lakes")}, by year of cutoff")
  sheet.stroke(pen, water.lake_water, 8.0)
  begin_sign(pen, 2, "The border of {first_year}")
  treaty.draw_as_border(pen)
  begin_sign(pen, 3, "Rock")
  sheet.stroke(pen, outcrop.stone_gray, 8.0)
}

// Writes a row's words, and leaves a short line beside them for the caller to stroke.
fn begin_sign(pen: Pen, row: Int, words: Str) {
  y = key_top + 14.0 + F64(row) * 15.5
  sheet.write(pen, words, signs_left + 38.0, y + 4.0, caption)
  pen.begin_path()
  pen.move_to(signs_left + 4.0, y)
  pen.line_to(signs_left + 28.0, y)
}

fn draw_stranded(pen: Pen, scraps: [Scrap], look: Look) {
  sheet.write(pen, "STRANDED ACROSS THE RIVER", stranded_left, key_top, heading)
  (words_left, room) = (stranded_left + 38.0, map_right - stranded_left - 38.0)
  for row, owner in Bank.all {
    y = key_top + 9.0 + F64(row) * 31.0
    pen.begin_path()
    pen.rect(stranded_left, y, 28, 25)
    sheet.stroke(pen, sheet.country_ink(owner), 1.0)
    treaty.hatch(pen, owner)
    name_style = Style { ..caption, font: "bold 13px", color: sheet.country_ink(owner) }
    sheet.write(pen, look.country(owner), words_left, y + 10.0, name_style, room: room)
    sheet.write(pen, stranded.tally(scraps, owner).summary(), words_left, y + 24.0, caption)
  }
}
