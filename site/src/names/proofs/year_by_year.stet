// What the gazetteer's proofs keep track of from one year to the next.
part of year_by_year

// Whether each country has its own shapes, and a chart of this history's border and old channels.
spec fn are_ready(countries: [Country], history: [Frozen<River>], shapes: [List<Shape>]) -> Bool {
  countries.size == 2 and shapes.size == 2 and every i, country in countries {
    country.bank == Bank.all[i]
      and (every shape in country.shapes { shapes[i].has(shape) })
      and country.has_charted(history)
  }
}

spec fn Country.has_charted(self, history: [Frozen<River>]) -> Bool {
  history.size > 0 and 0 <= @traced <= history.size and every plot: Plot {
    (if @past.is_free_of(plot, :abroad) { plot.misses_line(history[0].points, border_reach) })
      and if @past.is_free_of(plot, :marked) { misses_traces(plot, history, @traced) }
  }
}

// Whether the entries are those of a survey's first years.
spec fn Gazetteer.has_followed(self, survey: Survey, years: Int) -> Bool {
  0 <= years <= min(@entries.size, survey.history().size)
    and rivers_of(@entries)[..years] == survey.history()[..years]
}

// Whether the next entry that's due is this year's.
spec fn Gazetteer.has_reached(self, survey: Survey, year: Int) -> Bool {
  first_year <= year <= survey.year
    and @entries.size == year - first_year
    and @has_followed(survey, year - first_year)
    and are_ready(@countries, survey.history(), @shapes)
    and every country in @countries { country.traced <= @entries.size }
}
