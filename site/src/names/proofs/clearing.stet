// Why the search for a clearing misses none.
part of clearing

// Whether a column is good from `top` to just above `bottom`, and is no longer so further up.
spec fn is_run(land: Land, column: Int, top: Int, bottom: Int, worst: Cover) -> Bool {
  0 <= top <= bottom
    and (top == 0 or not land.at(column, top - 1).is_no_worse_than(worst))
    and every row in top..bottom { land.at(column, row).is_no_worse_than(worst) }
}

proof fn spoils(land: Land, plot: Plot, column: Int, row: Int, worst: Cover) {
  claim if plot.left <= column < plot.right
      and plot.top <= row < plot.bottom
      and land.allows(plot, worst) {
    land.at(column, row).is_no_worse_than(worst)
  }
}
