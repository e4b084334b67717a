// The record of one river, year by year since the treaty that made it a border.
import ../geometry/banks { Bank }
import ../geometry/point { Point }
import ../labels/labeling
import ./era { Year, first_year, last_year }
import ./flow
import ./river { River, is_cut }
import ./rock { Site }
import ./stroke

part proofs/survey

// Each country has to get at least this much of the map.
const least_share = 0.03

pub type Refusal = too_short | no_land

pub type Survey {
  pub readonly soil: u64,
  // The border as it was drawn, with any loops that were drawn shut.
  pub readonly line: Frozen<List<Point>>,
  // The river in each year so far. Those after `year` are there if the survey has been wound back.
  rivers: List<Frozen<River>>,
  pub readonly year: Year,
}
  claim @year - first_year < @rivers.size <= last_year - first_year + 1
  claim every i in 0..@rivers.size { @rivers[i].year == first_year + i }
  // The river's two ends never move.
  claim every river in @rivers {
    river.source == @rivers[0].source and river.mouth == @rivers[0].mouth
  }
  // Each year's river and lakes go on from the year before's, by one spring and nothing else.
  claim every i in 1..@rivers.size { @rivers[i].follows(@rivers[i - 1]) }
  claim every lake in @rivers[0].lakes { lake.year == first_year }
  claim every river in @rivers { river.is_settled() }
  // Each lake has its label, which keeps the rules if it can, and moves only when it has to.
  claim every river in @rivers { labeling.are_placed(river.labels, river.points, river.lakes) }
  claim every i in 1..@rivers.size {
    labeling.stay_put(@rivers[i - 1].labels, @rivers[i].labels, @rivers[i].points, @rivers[i].lakes)
  }
  // Apart from its rock, every year is decided by the line, the soil and the years before it.
  claim first_river(@line) is some(first) and are_alike(@rivers[0], first)
  claim every i in 1..@rivers.size { are_alike(@rivers[i], next_river(@rivers[i - 1], @soil)) }

// Makes a stroke into a border. Any loop that's been drawn shut is cut off in the treaty's own
// year.
pub fn Survey.new(drawn: [Point], soil: u64) -> Survey {
  claim if succeeds {
    result.year == first_year
      and result.latest_year() == first_year
      and stroke.line_from(drawn) is some(line)
      and is_cut(line, result.border(), result.river().lakes)
      and result.river().rock.is_bare()
  }

  Survey.along(stroke.line_from(drawn) else fail Refusal.too_short, soil)
}

// A fresh survey on this year's rock. The river never enters rock, so a border that's drawn through
// some leaves out the stones in its way.
pub fn Survey.with_new_border(self, drawn: [Point], soil: u64) -> Survey {
  // The rock has no say in whether a stroke will do, or in where the border goes.
  claim succeeds == (stroke.line_from(drawn) is some(line) and first_river(line) is not none)
  claim if succeeds {
    result.year == first_year
      and result.latest_year() == first_year
      and result.soil == soil
      and stroke.line_from(drawn) is some(line)
      and is_cut(line, result.border(), result.river().lakes)
  }

  // It never puts rock where there was none.
  claim if succeeds {
    every site: Site {
      if result.river().rock.has(site) { @river().rock.has(site) }
    }
  }

  // No stone is lost unless it's within 965 m of the new river's midstream.
  claim if succeeds {
    every site: Site {
      if @river().rock.has(site) and not result.river().rock.has(site) {
        any point in result.border() { site.middle().squared_distance(point) < 965 * 965 }
      }
    }
  }

  var fresh = Survey(drawn, soil)
  fresh.lay_rock(@river().rock.sites())
  fresh
}

// The line has to be unbroken, and to run from one edge of the map to another.
pub fn Survey.along(line: List<Point>, soil: u64) -> Survey {
  claim if succeeds {
    result.year == first_year
      and result.latest_year() == first_year
      and result.soil == soil
      and result.line.value == line
      and is_cut(line, result.border(), result.river().lakes)
      and result.river().rock.is_bare()
  }

  river = first_river(line) else fail Refusal.no_land
  Survey { soil, line: Frozen.of(line), rivers: [Frozen.of(river)], year: first_year }
}

// It's none if a country would have too little land.
fn first_river(line: [Point]) -> River? {
  var river = River.along(line, first_year) else panic("the line is unbroken")
  river.cut_necks()
  if Bank.all.any(bank => banks.share_of_map(river.points, bank) < least_share) { return none }
  river.place_labels()
  river
}

fn next_river(last: River, soil: u64) -> River {
  proved require labeling.are_for(last.labels, last.lakes)

  var river = last
  river.pass_spring(flow.next_points(river, soil))
  river.place_labels()
  river
}

pub fn Survey.river(self) -> Frozen<River> {
  claim result.year == @year and @rivers.has(result)

  @river_in(@year)
}

pub fn Survey.river_in(self, year: Year) -> Frozen<River> {
  require year <= @latest_year()
  claim result.year == year and @rivers.has(result)

  @rivers[year - first_year]
}

// The river in each year, from the treaty's to this one.
pub spec fn Survey.history(self) -> [Frozen<River>] { @rivers[..@year - first_year + 1] }

// The river in each recorded year, including any after this one.
pub spec fn Survey.recorded(self) -> [Frozen<River>] { @rivers }

// The river at the treaty and at regular steps since, not counting this year's.
pub fn Survey.past_rivers(self, step: Int) -> List<Frozen<River>> {
  require step > 0
  claim result.size == (@year - first_year).ceil_div(step)
  claim every i, past in result { past == @history()[i * step] }

  List.filled_by((@year - first_year).ceil_div(step), i => @rivers[i * step])
}

// The border stays where the river first ran.
pub fn Survey.border(self) -> read List<Point> {
  claim result == @river_in(first_year).points

  @rivers[0].points
}

pub fn Survey.latest_year(self) -> Year { first_year + @rivers.size - 1 }

pub fn Survey.is_finished(self) -> Bool { @year == last_year }

pub fn Survey.pass_spring(edit self) {
  claim @year == min(old @year + 1, last_year)

  // What's been recorded is never changed by time passing.
  claim @rivers.size >= old @rivers.size and @rivers[..old @rivers.size] == old @rivers
  claim @soil == old @soil and @latest_year() == max(old @latest_year(), @year)
  claim if @year > old @latest_year() { @river().rock == old @river().rock }

  if @is_finished() { return }
  if @year == @latest_year() { @rivers.push(Frozen.of(next_river(@river(), @soil))) }
  @year += 1
}

// Shows another year, or the nearest one that's been recorded.
pub fn Survey.wind_to(edit self, year: Int) {
  claim identical(self, Survey { ..old self, year: @year })
  claim if first_year <= year <= @latest_year() { @year == year }

  @year = year.clamp(first_year, @latest_year())
}

// Whether two surveys agree on all but this year's rock, and what would have come of it.
spec fn Survey.is_repainted(self, before: Survey) -> Bool {
  @year == before.year
    and @soil == before.soil
    and @rivers[..@year - first_year] == before.rivers[..@year - first_year]
    and @river().points == before.river().points
    and @river().lakes == before.river().lakes
    and @river().labels == before.river().labels
    and if @river().rock == before.river().rock { self == before } else { @latest_year() == @year }
}

pub fn Survey.lay_rock(edit self, sites: [Site]) {
  claim @is_repainted(old self)
  claim every site: Site {
    is_dry = every point in @river().points { site.is_clear_of(point) }
    @river().rock.has(site) == ((old @river()).rock.has(site) or (sites.has(site) and is_dry))
  }

  var river = @river().value
  river.lay_rock(sites)
  @change_rock(river)
}

pub fn Survey.clear_rock(edit self, sites: [Site]) {
  claim @is_repainted(old self)
  claim every site: Site {
    @river().rock.has(site) == ((old @river()).rock.has(site) and not sites.has(site))
  }

  var river = @river().value
  river.clear_rock(sites)
  @change_rock(river)
}

// Different rock makes a different future, so any later years are forgotten.
fn Survey.change_rock(edit self, take river: River) {
  proved require river.year == @year
  proved require river.points == @river().points and river.lakes == @river().lakes
  proved require river.labels == @river().labels

  if river.rock == @river().rock { return }
  @rivers.truncate(@year - first_year)
  @rivers.push(Frozen.of(river))
}

// A year of a survey and some that follow it. It lets a survey that's being played in a worker be
// copied to the page a few years at a time.
pub type Excerpt { soil: u64, rivers: List<Frozen<River>> }
  claim @rivers.size >= 1
  claim every river in @rivers { labeling.are_placed(river.labels, river.points, river.lakes) }
  claim every i in 1..@rivers.size {
    is_next(@rivers[i - 1], @rivers[i]) and are_alike(@rivers[i], next_river(@rivers[i - 1], @soil))
  }

spec fn is_next(last: River, river: River) -> Bool {
  river.source == last.source
    and river.mouth == last.mouth
    and river.year <= last_year
    and river.follows(last)
    and river.is_settled()
    and labeling.stay_put(last.labels, river.labels, river.points, river.lakes)
}

pub fn Survey.excerpt_from(self, year: Year) -> Excerpt {
  require year <= @latest_year()

  Excerpt { soil: @soil, rivers: @rivers[year - first_year..] }
}

// Adds the years that follow the latest one, and shows the last of them.
pub fn Survey.extend(edit self, take excerpt: Excerpt) {
  require excerpt.soil == @soil and excerpt.rivers[0] == @rivers[@rivers.size - 1]
  claim @soil == old @soil and @line == old @line
  claim @rivers.size >= old @rivers.size and @rivers[..old @rivers.size] == old @rivers

  for i in 1..excerpt.rivers.size {
    var river = excerpt.rivers[i].value
    river.share_with(@rivers[@rivers.size - 1])
    @rivers.push(Frozen.of(river))
  }

  @year = @latest_year()
}
