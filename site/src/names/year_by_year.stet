// A gazetteer says where the two countries' names stand in each year of a survey.
//
// A name stays where it was the year before for as long as it can, so its place depends on the
// whole history up to then. This works through the years in order, and keeps its answers for as
// long as that history and the names stay the same.
import ../geometry/banks { Bank }
import ../geometry/point { Point }
import ../poster/ink { border_reach, channel_reach }
import ../river/era { Year, first_year, years_a_trace }
import ../river/river { River }
import ../river/survey { Survey }
import ../turn { Turn }
import ./clearing
import ./heartland { Heartland }
import ./land { Cover, Land }
import ./one_year { Place, Shape }
import ./plot { Plot, square }
import ./typesetting { smallest_size }

part proofs/year_by_year

// A name that could be smaller takes no more than this share of the heartland's width.
const widest_share = 0.95

// The river may move off some other part of a country in any year, but a search in every year would
// be too slow. So a name that's on water looks for drier ground this often.
const years_on_water = 25

// The places are the left bank's and then the right's.
data Entry { river: Frozen<River>, places: List<Place> }

// `past` has the old channels of the first `traced` years.
type Country { bank: Bank, shapes: List<Shape>, past: Land, traced: Int = 0 }

pub type Gazetteer {
  shapes: List<List<Shape>>,
  countries: List<Country> = [],
  entries: List<Entry> = [],
}
  claim @shapes.size == 2
  claim every i, entry in @entries {
    are_right(entry.places, rivers_of(@entries)[..i + 1], @shapes)
  }
  claim every i in 1..@entries.size {
    stay_put(@entries[i - 1].places, @entries[i].places, @entries[i - 1].river, @entries[i].river)
  }
  claim @entries.is_empty() or are_ready(@countries, rivers_of(@entries), @shapes)

spec fn rivers_of(entries: [Entry]) -> [Frozen<River>] { entries.map(entry => entry.river) }

// Whether each country's own name is as clear as its cover says, in the last year of a history.
spec fn are_right(places: [Place], history: [Frozen<River>], shapes: [List<Shape>]) -> Bool {
  places.size == 2
    and shapes.size == 2
    and (every i in 0..2 {
      shapes[i].has(places[i].shape) and is_clear(places[i], history)
    })
    and (places[1].cover == :other_name or not places[1].plot.overlaps(places[0].plot))
}

spec fn is_clear(place: Place, history: [Frozen<River>]) -> Bool {
  (plot, cover) = (place.plot, place.cover)
  now = history.last() else return false
  (if cover.is_no_worse_than(:water) { plot.misses_line(history[0].points, border_reach) })
    and (if cover.is_no_worse_than(:marked) { plot.misses_water(now) })
    and if place.is_open() {
      plot.misses_rock(now.rock) and misses_traces(plot, history, history.size - 1)
    }
}

// Whether a plot is clear of the old channels that are drawn for the first so many years.
spec fn misses_traces(plot: Plot, history: [Frozen<River>], years: Int) -> Bool {
  years <= history.size and every i in 0..years {
    if i % years_a_trace == 0 { plot.misses_line(history[i].points, channel_reach) }
  }
}

// Whether the names that were on open land are unchanged, if nothing has come to them.
spec fn stay_put(last: [Place], places: [Place], before: River, after: River) -> Bool {
  last.size == 2 and places.size == 2 and every i in 0..2 {
    if last[i].is_open()
        and last[i].plot.is_left_alone(before, after)
        and (i == 0 or not places[0].plot.overlaps(last[i].plot)) {
      places[i] == last[i]
    }
  }
}

// Each name is given as the shapes that it may take, with the handsomest first.
pub fn Gazetteer.new(left_bank: [Shape], right_bank: [Shape]) -> Gazetteer {
  claim result.shapes.size == 2 and result.shapes[0] == left_bank and result.shapes[1] == right_bank

  Gazetteer { shapes: [left_bank, right_bank] }
}

// Works through the years, up to the one that the survey shows.
pub fn Gazetteer.catch_up(edit self, survey: Survey, turn: Turn) -> Bool {
  claim @shapes == old @shapes
  claim if result { @has_followed(survey, survey.history().size) }
  claim if turn.is_endless() { result }

  for year in first_year..survey.year + 1 {
    if @entries.get(year - first_year)?.river == survey.river_in(year) { continue }
    if not turn.has_time() { return false }
    @enter_year(survey, year)
  }

  true
}

// The left bank's place and then the right's, in the year that it has caught up with.
pub fn Gazetteer.places(self, survey: Survey) -> List<Place> {
  proved require @has_followed(survey, survey.history().size)
  claim are_right(result, survey.history(), @shapes)

  // The answer for each year is its entry, so the type's claims are about this history.
  claim result == @entries[survey.year - first_year].places

  @entries[survey.year - first_year].places
}

// Works out a year's places, and forgets those of any later years.
fn Gazetteer.enter_year(edit self, survey: Survey, year: Year) {
  proved require year <= survey.year and @has_followed(survey, year - first_year)
  claim @shapes == old @shapes and @has_followed(survey, year - first_year + 1)

  river = survey.river_in(year)
  still_right = @places_before_more_rock(river)
  spec history = survey.history()[..year - first_year + 1]
  prove rivers_of(@entries)[..year - first_year] + [river] == history
  @forget_from(survey, year)
  places = still_right else @next_places(survey, river)
  prove if @entries.last() is some(last) { stay_put(last.places, places, last.river, river) }
  spec earlier = @entries
  @entries.push(Entry { river, places })
  prove rivers_of(@entries) == history
  prove every i in 0..earlier.size { rivers_of(@entries)[..i + 1] == rivers_of(earlier)[..i + 1] }
}

// More rock can't make another place better, so a stroke needs no search until it reaches a name.
fn Gazetteer.places_before_more_rock(self, river: Frozen<River>) -> List<Place>? {
  spec at = river.year - first_year
  claim if result is some(places) {
    0 <= at < @entries.size
      and are_right(places, rivers_of(@entries)[..at] + [river], @shapes)
      and if at > 0 {
        stay_put(@entries[at - 1].places, places, @entries[at - 1].river, river)
      }
  }

  entry = try @entries.get(river.year - first_year)

  // A year's first change of rock starts a search that wasn't made without it.
  if @entries.get(river.year - first_year - 1) is some(last)
      and (last.river.rock == entry.river.rock or last.river.rock == river.rock) {
    return none
  }

  is_unaffected = river.points == entry.river.points
    and river.lakes == entry.river.lakes
    and river.labels == entry.river.labels
    and river.rock.has_all_of(entry.river.rock)
    and not entry.places.any(
      place => place.is_open() and place.plot.may_be_reached(entry.river, river)
    )
  if not is_unaffected { return none }

  prove every plot: Plot {
    if plot.misses_rock(river.rock) { plot.misses_rock(entry.river.rock) }
  }

  entry.places
}

fn Gazetteer.forget_from(edit self, survey: Survey, year: Year) {
  proved require year <= survey.year and @has_followed(survey, year - first_year)
  claim @shapes == old @shapes and @entries == (old @entries)[..year - first_year]
  claim @has_reached(survey, year)

  @entries.truncate(year - first_year)
  if @entries.is_empty() or @countries.any(country => country.traced > @entries.size) {
    treaty = survey.river_in(first_year)
    @countries = Bank.all.map(bank => Country(treaty, bank, @shapes[Int(bank)]))
  }
}

fn Gazetteer.next_places(edit self, survey: Survey, river: River) -> List<Place> {
  proved require @has_reached(survey, river.year)
    and river == survey.history()[river.year - first_year].value
  claim @shapes == old @shapes and @entries == old @entries and @has_reached(survey, river.year)
  claim are_right(result, survey.history()[..@entries.size + 1], @shapes)
  claim if @entries.last() is some(last) { stay_put(last.places, result, last.river, river) }

  var places = List<Place>()
  spec history = survey.history()[..@entries.size + 1]
  prove if @entries.last() is some(last) {
    are_right(last.places, history[..history.size - 1], @shapes)
      and last.river == history[history.size - 2]
      and river.follows(last.river)
  }

  for i, edit country in @countries {
    invariant places.size == i
    invariant every k in 0..i {
      @shapes[k].has(places[k].shape) and is_clear(places[k], history)
    }

    invariant if i == 2 {
      places[1].cover == :other_name or not places[1].plot.overlaps(places[0].plot)
    }

    invariant if @entries.last() is some(last) {
      every k in 0..i {
        if last.places[k].is_open()
            and last.places[k].plot.is_left_alone(last.river, river)
            and (k == 0 or not places[0].plot.overlaps(last.places[k].plot)) {
          places[k] == last.places[k]
        }
      }
    }

    last = @entries.last() else {
      places.push(country.place_name(survey, river, none, places))
      continue
    }

    place = last.places[i]
    stays = is_undisturbed(place, last.river, river)
      and not places.any(other => other.plot.overlaps(place.plot))

    // This is why a year may skip the search.
    prove if stays { is_clear(place, history) }
    places.push(if stays { place } else { country.place_name(survey, river, copy place, places) })
  }

  places
}

// Most years change nothing for a name, and this is much quicker than charting the land.
fn is_undisturbed(place: Place, before: River, after: River) -> Bool {
  if place.is_open() { return not place.plot.may_be_reached(before, after) }

  if place.cover == :water and (after.year - first_year) % years_on_water == 0 { return false }

  // The river leaves its mark wherever it goes, so only a cutoff or the eraser opens up much land.
  // A name doesn't move for the little that a label leaves behind.
  after.lakes.size == before.lakes.size
    and after.rock == before.rock
    and not place.plot.gets_a_label(before, after)
    and (place.cover != :marked or not place.plot.may_be_reached(before, after))
}

fn Country.new(treaty: River, bank: Bank, shapes: [Shape]) -> Country {
  claim result.bank == bank and result.traced == 0
  claim every shape in result.shapes { shapes.has(shape) }
  claim every plot: Plot {
    if result.past.is_free_of(plot, :abroad) { plot.misses_line(treaty.points, border_reach) }
  }

  past = Land(treaty.points, bank)
  widest = widest_share * 2.0 * heart_of(treaty.points, bank, treaty).half_width
  modest = shapes.filter(shape => {
    F64(shape.width * square) <= widest or shape.setting.size == smallest_size
  })

  // A word is broken only if the country is too small to hold it.
  whole = modest.filter(shape => not shape.setting.breaks_words)
  fits_whole = whole.any(shape => {
    clearing.nearest(past, shape.width, shape.height, :water, treaty.source) is not none
  })

  Country { bank, shapes: if fits_whole { whole } else { modest }, past }
}

// Rock has no say in this, so rock that misses a name doesn't draw it anywhere else.
fn heart_of(border: [Point], bank: Bank, river: River) -> Heartland {
  water = river.points + river.lakes.flat_map(lake => lake.points)
  heartland.of(border, bank, water: water) else panic("each country has some land")
}

fn Country.place_name(
  edit self,
  survey: Survey,
  river: River,
  previous: Place?,
  others: [Place],
) -> Place {
  proved require first_year + @traced <= river.year <= survey.year
    and @has_charted(survey.history())
  proved require river == survey.history()[river.year - first_year].value
  claim @bank == old @bank and @shapes == old @shapes and @traced == river.year - first_year
  claim @has_charted(survey.history())
  claim @shapes.has(result.shape) or previous?.shape == result.shape
  claim is_clear(result, survey.history()[..@traced + 1])
  claim result.cover == :other_name
    or every other in others { not result.plot.overlaps(other.plot) }

  for year in first_year + @traced..river.year {
    if (year - first_year) % years_a_trace == 0 {
      @past.add_old_channel(survey.river_in(year).points)
    }
  }

  @traced = river.year - first_year
  var present = copy @past
  present.add_present(river)
  for other in others { present.cover(other.plot, :other_name) }
  heart = heart_of(survey.border(), @bank, river)
  place =
    one_year.choose(present, @shapes, heart.middle, previous) else panic("a name fits in the frame")
  prove every cover: Cover {
    if not cover.is_no_worse_than(place.cover) { present.is_free_of(place.plot, cover) }
  }

  place
}
