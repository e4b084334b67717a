import random

import ./river { River }
import ./sample
import ./shapes { coiled_stroke, shaky_stroke }
import ./sight { gap_to_bank, hidden_of, is_hidden }
import ./survey { Survey }
import ./vector { Vector }

test "on the opening map, no label touches the channel in any year" {
  var survey = sample.survey(2)
  while not survey.is_finished() {
    survey.pass_spring()
    river = survey.river()
    expect river.labels.filter(label => gap_to_bank(label.middle, river.points) < 0.0) == []
  }
}

fn middles_in(river: River) -> List<Point> { river.labels.map(label => label.middle) }

test "a small lake that forms under an older lake's label can be seen" {
  var survey = sample.survey(198)
  while not survey.is_finished() { survey.pass_spring() }
  lake = survey.river().lakes.first_where(lake => lake.year == 1900) else panic("it's on this map")
  expect lake.points.has(Point { x: 8053, y: 27_058 }) and sight.lasting(lake).size == 17
  expect hidden_of(lake, middles_in(survey.river())) <= 8
}

test "a coil's 32 labels leave its river and all its lakes in view" {
  coil = List.filled_by(1001, i => {
    t = F64(i) * 0.2
    Vector { x: 10_000.0 + 400.0 * t + 1200.0 * t.cos(), y: 30_000.0 + 1200.0 * t.sin() }.point()
  })

  river = Survey(coil, 1).river()
  expect river.lakes.size == 32 and river.labels.size == 32
  expect river.lakes.count(lake => is_hidden(lake, middles_in(river))) == 0
  expect river.labels.count(label => gap_to_bank(label.middle, river.points) < 0.0) == 0
}

type Border = surprise | shaky | coiled

// It's none if the page would refuse the stroke.
fn survey_of(border: Border, seed: u64) -> Survey? {
  if border == :surprise { return sample.survey(seed) }
  var rng = random.new(seed)
  stroke = if border == :coiled { coiled_stroke(edit rng) } else { shaky_stroke(edit rng) }
  Survey(stroke, seed) catch _ { return none }
}

test "on any map and in every year, labels leave the river and half of each lake in view" {
  set_time_limit(180s)
  var survey = survey_of(each(Border.all), u64(each(0..5))) else return
  loop {
    river = survey.river()
    middles = middles_in(river)
    expect middles.all(middle => gap_to_bank(middle, river.points) >= 0.0)
    expect not river.lakes.any(lake => is_hidden(lake, middles))
    if survey.is_finished() { break }
    survey.pass_spring()
  }
}
