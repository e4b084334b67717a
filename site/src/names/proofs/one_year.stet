// Why a shape needn't be tried if a smaller one has no room.
part of one_year

proof fn holds_smaller(land: Land, plot: Plot, shape: Shape) {
  require every other: Plot {
    not (other.has_size(shape.width, shape.height) and land.allows(other, :brink))
  }

  claim if plot.right - plot.left >= shape.width and plot.bottom - plot.top >= shape.height {
    not land.allows(plot, :brink)
  }

  if plot.right - plot.left >= shape.width and plot.bottom - plot.top >= shape.height {
    spec corner = Plot { ..plot, right: plot.left + shape.width, bottom: plot.top + shape.height }
    prove not land.allows(corner, :brink)
  }
}
