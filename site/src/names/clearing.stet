// Searches a chart for room for a name.
import ../geometry/point { Point }
import ./land { Cover, Land }
import ./plot { Plot, columns, rows, square }

part proofs/clearing

// Of the plots of this size that have nothing worse than `worst`, the one that's nearest a point.
pub fn nearest(land: Land, width: Int, height: Int, worst: Cover, near: Point) -> Plot? {
  require width > 0, height > 0
  claim if result is some(plot) { plot.has_size(width, height) and land.allows(plot, worst) }
  claim if result is none {
    every plot: Plot {
      not (plot.has_size(width, height) and land.allows(plot, worst))
    }
  }

  var best: Plot? = none
  var least_distance = 0

  // In each column, the first row of the unbroken run of good squares that has got this far.
  var tops = List.filled(columns, 0)
  for row in 0..rows {
    invariant every c in 0..columns { is_run(land, c, tops[c], row, worst) }

    // The first of the unbroken run of columns that are tall enough.
    var left = 0
    for column in 0..columns {
      invariant tops.size == columns and 0 <= left <= column
      invariant every c in left..column { row + 1 - tops[c] >= height }
      invariant left == 0 or row + 1 - tops[left - 1] < height
      invariant every plot: Plot {
        if best is none
            and plot.has_size(width, height)
            and (plot.bottom <= row or (plot.bottom == row + 1 and plot.right <= column)) {
          not land.allows(plot, worst)
        }
      }

      if not land.at(column, row).is_no_worse_than(worst) { tops[column] = row + 1 }
      if row + 1 - tops[column] < height { left = column + 1 }
      if column + 1 - left < width {
        // A plot that ended here would take in the bad square at the top of the short column.
        prove every plot: Plot {
          if plot.has_size(width, height) and plot.bottom == row + 1 and plot.right == column + 1 {
            not land.allows(plot, worst)
          }
        } by {
          spoils(land, plot, left - 1, tops[max(left - 1, 0)] - 1, worst)
        }

        continue
      }

      (right, bottom) = (column + 1, row + 1)
      across = (2 * right - width) * square / 2 - near.x
      down = (2 * bottom - height) * square / 2 - near.y
      distance = across * across + down * down
      if best is none or distance < least_distance {
        best = Plot { left: right - width, top: bottom - height, right, bottom }
        least_distance = distance
      }
    }
  }

  best
}
