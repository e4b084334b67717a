// Finds the scraps of land that the river has put on the wrong side of the border.
//
// The map is sliced into thin rows. Land in a row is stranded where the border and the river
// disagree about which bank it's on, and strips that touch from row to row make one scrap.
import ../geometry/banks { Bank }
import ../geometry/point { Point, map_height }

const row_height = 100
const row_count = map_height / row_height

// Anything smaller than this, in square kilometers, is hardly more than the river's own bed.
const smallest_scrap = 1.0

// It belongs to `owner` by the treaty, and it's now on the other bank. Its area is in km².
pub data Scrap { owner: Bank, area: F64 }

pub data Tally { scraps: Int, area: F64 }

data Crossing { x: F64, is_border: Bool }
data Strip { row: Int, from: F64, to: F64, owner: Bank }

pub fn scraps(border: [Point], river: [Point]) -> List<Scrap> {
  var rows = List.filled(row_count, List<Crossing>())
  add_crossings(edit rows, banks.outline(border, :right), true)
  add_crossings(edit rows, banks.outline(river, :right), false)
  var strips = List<Strip>()
  for row, crossings in rows { strips.append(strips_in(row, crossings)) }
  joined(strips).filter(scrap => scrap.area >= smallest_scrap)
}

pub fn tally(all: [Scrap], owner: Bank) -> Tally {
  owned = all.filter(scrap => scrap.owner == owner)
  Tally { scraps: owned.size, area: owned.sum(scrap => scrap.area) }
}

pub fn Tally.summary(self) -> Text {
  if @scraps == 0 { return "none" }
  "{@area.to_fixed(0)} km² in {@scraps.with_noun("scrap", "scraps")}"
}

// Notes where a polygon's sides cross the middle of each row.
fn add_crossings(edit rows: List<List<Crossing>>, polygon: [Point], is_border: Bool) {
  for i, a in polygon {
    b = polygon[(i + 1) % polygon.size]
    for row in first_row_from(min(a.y, b.y))..first_row_from(max(a.y, b.y)) {
      share = F64(row * row_height + row_height / 2 - a.y) / F64(b.y - a.y)
      rows[row].push(Crossing { x: F64(a.x) + F64(b.x - a.x) * share, is_border })
    }
  }
}

fn first_row_from(y: Int) -> Int { (y - row_height / 2).ceil_div(row_height) }

fn strips_in(row: Int, crossings: [Crossing]) -> List<Strip> {
  var strips = List<Strip>()
  var by_treaty = Bank.left, by_river = Bank.left, from = 0.0
  for crossing in crossings.sorted_by(each => each.x) {
    if by_treaty != by_river and from < crossing.x {
      strips.push(Strip { row, from, to: crossing.x, owner: by_treaty })
    }

    if crossing.is_border {
      by_treaty = by_treaty.opposite()
    } else {
      by_river = by_river.opposite()
    }

    from = crossing.x
  }

  strips
}

// Each strip has a leader, and those that touch come to share one.
fn joined(strips: [Strip]) -> List<Scrap> {
  var leaders = List.filled_by(strips.size, i => i)
  for i, strip in strips {
    for j in reverse 0..i {
      if strips[j].row < strip.row - 1 { break }
      if are_touching(strips[j], strip) { leaders[leader_of(leaders, i)] = leader_of(leaders, j) }
    }
  }

  var found = Map<Int, Scrap>()
  for i, strip in strips {
    edit scrap = found.get_or_insert(leader_of(leaders, i), Scrap { owner: strip.owner, area: 0.0 })
    scrap.area += (strip.to - strip.from) * F64(row_height) / 1e6
  }

  found.values()
}

fn are_touching(a: Strip, b: Strip) -> Bool {
  a.owner == b.owner and a.from < b.to and b.from < a.to
}

fn leader_of(leaders: [Int], strip: Int) -> Int {
  var leader = strip
  while leaders[leader] != leader { leader = leaders[leader] }
  leader
}
