// Borders for people who'd rather not draw their own.
import math { tau }
import random

import ../geometry/point { Point }
import ../geometry/vector { Vector }
import ./survey { Survey }

pub fn survey(seed: u64) -> Survey {
  Survey(stroke(seed), seed) catch _ { panic("a sample crosses the middle of the map") }
}

// A line that wanders from west to east, in one long swell and two shorter ones.
fn stroke(seed: u64) -> List<Point> {
  var rng = random.new(seed)
  slope = 0.4 * (rng.float() - 0.5)
  swells = [(75_000.0, 9000.0), (31_000.0, 4200.0), (14_000.0, 1500.0)].map(
    ((length, height)) => (length * (0.85 + 0.3 * rng.float()), height, rng.float())
  )

  List.filled_by(201, i => {
    x = F64(i) * 500.0
    swell = swells.sum(((length, height, phase)) => height * (tau * (x / length + phase)).sin())
    Vector { x, y: 30_000.0 + slope * (x - 50_000.0) + swell }.point()
  })
}
