// Holds the saved poster against the rules and the chart that say how far its ink may go.
import test_tabs

import ../geometry/banks { Bank }
import ../geometry/vector { Vector }
import ../names/land { Cover, Land }
import ../names/plot { Plot, square }
import ../river/rock
import ../river/survey { Survey }
import ../testing/maps { opening_map_in }
import ../testing/print { Print, pixels_a_km }
import ../testing/visitor { open_paused }

with test_tabs

fn chart_of(survey: Survey, bank: Bank) -> Land {
  var chart = Land(survey.border(), bank)
  for past in survey.past_rivers(5) { chart.add_old_channel(past.points) }
  chart.add_present(survey.river())
  chart
}

// The squares that a pixel of the print is in. It may straddle two.
fn plot_of(x: Int, y: Int) -> Plot {
  pixels_a_square = pixels_a_km * square
  Plot {
    left: x * 1000 / pixels_a_square,
    top: y * 1000 / pixels_a_square,
    right: ((x + 1) * 1000).ceil_div(pixels_a_square),
    bottom: ((y + 1) * 1000).ceil_div(pixels_a_square),
  }
}

// The first few pixels that differ from the treaty's map, where the charts are within `worst`.
fn uncharted(treaty: Print, later: Print, survey: Survey, worst: Cover) -> List<(Int, Int)> {
  changed = later.differences(treaty)
  expect changed.size > 100_000

  // The river has left its first bed, which the chart only calls marked.
  var at_treaty = survey
  at_treaty.wind_to(1400)
  found = Bank.all.flat_map(bank => {
    charts = [chart_of(survey, bank), chart_of(at_treaty, bank)]
    changed.filter(((x, y)) => {
      charts.all(chart => chart.worst_in(plot_of(x, y)).is_no_worse_than(worst))
    })
  })

  found[..min(found.size, 5)]
}

test "all that's drawn is on the chart, and the river, the lakes and their labels count as water" {
  set_time_limit(180s)
  shows_all = each(false, true)
  tab = open_paused()
  visitor.hide_names(tab)
  if not shows_all {
    tab.click("Old channels")
    tab.click("Stranded land")
  }

  tab.type("Year", "1400")
  treaty = Print.saved_from(tab)
  visitor.play_until(tab, 1900)
  var survey = opening_map_in(1900)
  if shows_all {
    tab.click("Rock")
    visitor.drag(tab, [(10.1, 5.1), (80.1, 55.1)])
    survey.lay_rock(
      rock.sites_along(Vector { x: 10_100.0, y: 5100.0 }, Vector { x: 80_100.0, y: 55_100.0 }, 3000)
    )
  }

  worst: Cover = if shows_all { :brink } else { :marked }
  expect uncharted(treaty, Print.saved_from(tab), survey, worst) == []
}

test "rock that's painted over the river is drawn along it, with a gap beside the water" {
  set_time_limit(180s)
  tab = open_paused()
  visitor.hide_names(tab)
  bare = Print.saved_from(tab)
  tab.click("Rock")
  points = opening_map_in(1660).river().points[100..200]
  visitor.drag(
    tab,
    points.chunks(5).list().map(part => (F64(part[0].x) / 1000.0, F64(part[0].y) / 1000.0)),
  )
  stone = Print.saved_from(tab).differences(bare).map(((x, y)) => {
    Vector { x: F64(x) + 0.5, y: F64(y) + 0.5 } * (1000.0 / F64(pixels_a_km))
  })

  for i in 1..points.size - 5 {
    (a, b) = (Vector.at(points[i - 1]), Vector.at(points[i]))
    near = stone.filter(place => (place.x - a.x).abs() < 2000.0 and (place.y - a.y).abs() < 2000.0)
    expect near.size > 1000 and near.all(place => place.distance_to_line(a, b) > 500.0)
  }
}
