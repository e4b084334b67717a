// Where the two countries' names stand in each year.
//
// A name stays where it was the year before for as long as it can, so its place depends on the
// whole history up to then. This works through the years in order, and keeps its answers for as
// long as that history and the names stay the same.
import ./banks { Bank }
import ./era { Year, first_year, years_a_trace }
import ./heartland { Heartland }
import ./land { Land }
import ./placing { Place, Shape }
import ./point { Point }
import ./river { River }
import ./setting { smallest_size }
import ./survey { Survey }

// A name that could be smaller takes no more than this share of the heartland's width.
const widest_share = 0.95

// The places are the left bank's and then the right's.
data Entry { river: Frozen<River>, places: List<Place> }

// `past` has the old channels of the first `traced` years.
type Country { bank: Bank, shapes: List<Shape>, past: Land, traced: Int = 0 }

pub type Gazetteer {
  shapes: List<List<Shape>>,
  countries: List<Country> = [],
  entries: List<Entry> = [],
}

// Each name is given as the shapes that it may take, with the handsomest first.
pub fn Gazetteer.new(left_bank: [Shape], right_bank: [Shape]) -> Gazetteer {
  Gazetteer { shapes: [left_bank, right_bank] }
}

// The left bank's place and then the right's, in the year that the survey shows.
pub fn Gazetteer.places(edit self, survey: Survey) -> List<Place> {
  for year in first_year..=survey.year {
    river = survey.river_in(year)
    if @entries.get(year - first_year)?.river == river { continue }
    still_right = @places_before_more_rock(river)
    @forget_from(survey, year)
    places = still_right else @next_places(survey, river)
    @entries.push(Entry { river, places })
  }

  @entries[survey.year - first_year].places
}

// More rock can't make another place better, so a stroke needs no search until it reaches a name.
fn Gazetteer.places_before_more_rock(self, river: River) -> List<Place>? {
  entry = try @entries.get(river.year - first_year)

  // A year's first change of rock starts a search that wasn't made without it.
  if @entries.get(river.year - first_year - 1) is some(last)
      and (last.river.rock == entry.river.rock or last.river.rock == river.rock) {
    return none
  }

  is_unaffected = river.points == entry.river.points
    and river.lakes == entry.river.lakes
    and river.rock.has_all_of(entry.river.rock)
    and not entry.places.any(
      place => place.is_open() and place.plot.may_be_reached(entry.river, river)
    )
  if is_unaffected { entry.places } else { none }
}

fn Gazetteer.forget_from(edit self, survey: Survey, year: Year) {
  @entries.truncate(year - first_year)
  if @entries.is_empty() or @countries.any(country => country.traced > @entries.size) {
    treaty = survey.river_in(first_year)
    @countries = Bank.all.map(bank => Country(treaty, bank, @shapes[Int(bank)]))
  }
}

fn Gazetteer.next_places(edit self, survey: Survey, river: River) -> List<Place> {
  var places = List<Place>()
  for i, edit country in @countries {
    last = @entries.last() else {
      places.push(country.place_name(survey, river, none, places))
      continue
    }

    place = last.places[i]
    stays = is_undisturbed(place, last.river, river)
      and not places.any(other => other.plot.overlaps(place.plot))
    places.push(if stays { place } else { country.place_name(survey, river, copy place, places) })
  }

  places
}

// Most years change nothing for a name, and this is much quicker than charting the land.
fn is_undisturbed(place: Place, before: River, after: River) -> Bool {
  if place.is_open() { return not place.plot.may_be_reached(before, after) }

  // The river leaves its mark wherever it goes, so only a cutoff or the eraser can open up land.
  after.lakes.size == before.lakes.size
    and after.rock == before.rock
    and (place.cover != :marked or not place.plot.may_be_reached(before, after))
}

fn Country.new(treaty: River, bank: Bank, shapes: [Shape]) -> Country {
  past = Land(treaty.points, bank)
  widest = widest_share * 2.0 * heart_of(treaty.points, bank, treaty).half_width
  modest = shapes.filter(shape => {
    F64(shape.width * land.square) <= widest or shape.setting.size == smallest_size
  })

  // A word is broken only if the country is too small to hold it.
  whole = modest.filter(shape => not shape.setting.breaks_words)
  fits_whole = whole.any(shape => {
    past.room_for(shape.width, shape.height, :water, treaty.source) is not none
  })

  Country { bank, shapes: if fits_whole { whole } else { modest }, past }
}

// Rock has no say in this, so rock that misses a name doesn't draw it anywhere else.
fn heart_of(border: [Point], bank: Bank, river: River) -> Heartland {
  water = river.points + river.lakes.flat_map(lake => lake.points)
  heartland.of(border, bank, water: water) else panic("each country has some land")
}

fn Country.place_name(
  edit self,
  survey: Survey,
  river: River,
  previous: Place?,
  others: [Place],
) -> Place {
  for year in first_year + @traced..river.year {
    if (year - first_year) % years_a_trace == 0 {
      @past.add_old_channel(survey.river_in(year).points)
    }
  }

  @traced = river.year - first_year
  var present = copy @past
  present.add_present(river)
  for other in others { present.cover(other.plot, :other_name) }
  heart = heart_of(survey.border(), @bank, river)
  placing.choose(present, @shapes, heart.middle, previous) else panic("a name fits in the frame")
}
