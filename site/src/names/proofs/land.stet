// Why a plot that's free of some cover misses all that has been given that cover.
part of land

proof fn stays_apart(land: Land, covered: Plot, free: Plot, cover: Cover, column: Int, row: Int) {
  require land.is_free_of(free, cover)
  require every r in covered.top..covered.bottom {
    every c in covered.left..covered.right { cover.is_no_worse_than(land.at(c, r)) }
  }

  claim not (covered.left <= column < covered.right
    and covered.top <= row < covered.bottom
    and free.left <= column < free.right
    and free.top <= row < free.bottom)
}
