// Why a survey needn't be saved whole.
part of survey

// Whether two rivers differ in nothing but their rock.
spec fn are_alike(one: River, other: River) -> Bool {
  one.year == other.year
    and one.points == other.points
    and one.lakes == other.lakes
    and one.labels == other.labels
}

pub proof fn rock_decides(one: Survey, other: Survey) {
  require one.soil == other.soil, one.line == other.line, one.year == other.year
  require one.recorded().size == other.recorded().size
  require every i, river in one.recorded() { river.rock == other.recorded()[i].rock }
  claim one == other

  rock_decides_until(one, other, one.rivers.size - 1)
}

proof fn rock_decides_until(one: Survey, other: Survey, last: Int) {
  require one.soil == other.soil, one.line == other.line
  require 0 <= last < one.rivers.size, one.rivers.size == other.rivers.size
  require every i in 0..=last { one.rivers[i].rock == other.rivers[i].rock }
  claim every i in 0..=last { one.rivers[i] == other.rivers[i] }

  if last > 0 { rock_decides_until(one, other, last - 1) }
}
