// Why a name's place stays right from year to year, when most years make no search.
part of gazetteer

// Whether each country has its own shapes, and a chart of this history's border and old channels.
spec fn are_ready(countries: [Country], history: [Frozen<River>], shapes: [List<Shape>]) -> Bool {
  countries.size == 2 and shapes.size == 2 and every i, country in countries {
    country.bank == Bank.all[i]
      and (every shape in country.shapes { shapes[i].has(shape) })
      and country.has_charted(history)
  }
}

spec fn Country.has_charted(self, history: [Frozen<River>]) -> Bool {
  history.size > 0 and 0 <= @traced <= history.size and every plot: Plot {
    (if @past.is_free_of(plot, :abroad) { plot.misses_line(history[0].points, border_reach) })
      and if @past.is_free_of(plot, :marked) { misses_traces(plot, history, @traced) }
  }
}

// Whether the entries are those of a survey's first years.
spec fn Gazetteer.has_followed(self, survey: Survey, years: Int) -> Bool {
  0 <= years <= min(@entries.size, survey.history().size)
    and rivers_of(@entries)[..years] == survey.history()[..years]
}

// Whether the next entry that's due is this year's.
spec fn Gazetteer.has_reached(self, survey: Survey, year: Int) -> Bool {
  first_year <= year <= survey.year
    and @entries.size == year - first_year
    and @has_followed(survey, year - first_year)
    and are_ready(@countries, survey.history(), @shapes)
    and every country in @countries { country.traced <= @entries.size }
}

proof fn is_clear_of_more_rock(place: Place, before: [Frozen<River>], after: [Frozen<River>]) {
  spec at = before.size - 1

  require is_clear(place, before), after.size == before.size, after[..at] == before[..at]
  require after[at].points == before[at].points, after[at].lakes == before[at].lakes
  require if place.is_open() { place.plot.misses_rock(after[at].rock) }

  claim is_clear(place, after)
}

// This is why a year may skip the search.
proof fn undisturbed_is_clear(place: Place, history: [Frozen<River>]) {
  spec at = history.size - 1

  require at > 0, is_clear(place, history[..at]), history[at].has_lakes_of(history[at - 1])
  require is_undisturbed(place, history[at - 1], history[at])

  claim is_clear(place, history)
}
