// Why a label that moves to a good place puts no other in the wrong.
part of labeling

// Whether each label keeps the rules, or else is on its lake.
spec fn are_right_or_home(placed: [Label], line: [Point], lakes: [Frozen<Lake>]) -> Bool {
  every i in 0..placed.size { is_right(placed, i, line, lakes) or placed[i].is_on_lake() }
}

proof fn spoils_none(
  before: [Label],
  after: [Label],
  i: Int,
  line: [Point],
  lakes: [Frozen<Lake>],
) {
  require 0 <= i < after.size, before.size == after.size
  require every k in 0..before.size { k == i or after[k] == before[k] }
  require is_right(after, i, line, lakes)
  claim if are_right_or_home(before, line, lakes) { are_right_or_home(after, line, lakes) }

  prove every j in 0..before.size {
    if j != i and is_right(before, j, line, lakes) { is_right(after, j, line, lakes) }
  } by {
    spoils_not(before, after, i, j, line, lakes)
  }
}

proof fn spoils_not(
  before: [Label],
  after: [Label],
  i: Int,
  j: Int,
  line: [Point],
  lakes: [Frozen<Lake>],
) {
  require 0 <= i < after.size, before.size == after.size
  require every k in 0..before.size { k == i or after[k] == before[k] }
  require 0 <= j < before.size,
    j != i,
    is_right(after, i, line, lakes),
    is_right(before, j, line, lakes)
  claim is_right(after, j, line, lakes)

  prove every lake in lakes { not helps_to_hide(after[j].middle, lake, rest_of(after, j)) } by {
    hides_no_more(
      lake,
      after[i],
      rest_of(after, i),
      after[j],
      rest_of(before, j),
      rest_of(after, j),
    )
  }
}

// If the label that moved is on this lake, it has counted all the labels. If not, it hides nothing.
proof fn hides_no_more(
  lake: Lake,
  moved: Label,
  its_others: [Label],
  label: Label,
  before: [Label],
  after: [Label],
) {
  require not helps_to_hide(moved.middle, lake, its_others),
    not helps_to_hide(label.middle, lake, before)
  require its_others.has(label)
  require every other in after {
    other == moved or (before.has(other) and its_others.has(other))
  }

  claim not helps_to_hide(label.middle, lake, after)
}
