// Chooses where one name goes on one year's chart. year_by_year.stet says when it has to choose.
import ../geometry/point { Point }
import ./clearing
import ./land { Cover, Land }
import ./plot { Plot }
import ./typesetting { Setting }

part proofs/one_year

// A setting, and how many of the land's squares it takes up.
pub data Shape { setting: Setting, width: Int, height: Int } where width > 0 and height > 0

// `cover` is the worst that's under the name.
pub data Place { shape: Shape, plot: Plot, cover: Cover }
  where plot.has_size(shape.width, shape.height)

pub fn Place.is_open(self) -> Bool { @cover.is_no_worse_than(:brink) }

// Whether any of the shapes fits somewhere that has nothing worse than `worst`.
spec fn has_room(land: Land, shapes: [Shape], worst: Cover) -> Bool {
  any shape in shapes {
    any plot: Plot {
      plot.has_size(shape.width, shape.height) and land.allows(plot, worst)
    }
  }
}

// The small shapes come last. Once one has no room, there's no need to try any that would cover it.
fn fits_on_open_land(land: Land, shapes: [Shape], near: Point) -> Bool {
  claim result == has_room(land, shapes, :brink)

  for i in reverse 0..shapes.size {
    shape = shapes[i]
    if shapes[i + 1..].first_where(
      tried => tried.width <= shape.width and tried.height <= shape.height
    ) is some(smaller) {
      prove every plot: Plot {
        if plot.has_size(shape.width, shape.height) { not land.allows(plot, :brink) }
      } by {
        holds_smaller(land, plot, smaller)
      }
    } else if clearing.nearest(land, shape.width, shape.height, :brink, near) is not none {
      return true
    }
  }

  false
}

// A name goes on the best ground that it fits on. It's none only if no shape fits inside the frame.
pub fn choose(land: Land, shapes: [Shape], near: Point, previous: Place?) -> Place? {
  claim if result is some(place) { place.cover == land.worst_in(place.plot) }
  claim if result is some(place) { shapes.has(place.shape) or previous?.shape == place.shape }

  // It's on open land if there's room, or failing that off the water, or in its own country, or at
  // least off the other name.
  claim every worst: Cover {
    if Cover.brink.is_no_worse_than(worst) and has_room(land, shapes, worst) {
      result is some(place) and land.allows(place.plot, worst)
    }
  }

  // It stays as it was, if that's still open land.
  claim if previous is some(last) and land.allows(last.plot, :brink) {
    result?.plot == last.plot and result?.shape == last.shape
  }

  kept = previous.map(last => Place { ..last, cover: land.worst_in(last.plot) })
  if kept is some(place) and place.is_open() { return place }

  // Asking this first saves searching each grade of open land in vain, as rock is being painted.
  has_open_room = fits_on_open_land(land, shapes, near)

  for rank, worst in Cover.all {
    invariant every better: Cover {
      if Int(better) < rank { not has_room(land, shapes, better) }
    }

    if kept is some(place) and place.cover.is_no_worse_than(worst) { return place }

    if worst.is_no_worse_than(:brink) and not has_open_room { continue }

    // A large name that only just fits beside the river would be nudged along year after year.
    in_order = shapes.sorted_by(shape => if worst == :open { 0 } else { shape.setting.size })
    for i, shape in in_order {
      invariant not has_room(land, in_order[..i], worst)

      plot = clearing.nearest(land, shape.width, shape.height, worst, near) else continue
      return Place { shape, plot, cover: land.worst_in(plot) }
    }
  }

  none
}
