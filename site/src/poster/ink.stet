// How large things are drawn, in meters. The poster draws by these sizes, and the chart that keeps
// the names clear takes its own from them, so that one can't grow without the other.
import ../geometry/point { channel_width }

// With the pale band under its dashes.
pub const border_width = 440

// A lake is this wide at its fullest.
pub const lake_width = channel_width * 11 / 10
pub const shore_width = 100

// The rim of a lake's label, and its leader. The label's own size is in labels.stet.
pub const label_line_width = 80

// The outline of rock passes at most this far from a stone, toward the next place for one.
pub const rock_overhang = 375
pub const rock_outline_width = 130

// How far each thing's ink goes from its middle.
pub const border_reach = border_width / 2
pub const channel_reach = channel_width / 2
pub const lake_reach = (lake_width + shore_width) / 2
pub const stone_reach = rock_overhang + rock_outline_width / 2

// The thin line from a label to its lake is given a gap on each side.
pub const leader_reach = label_line_width / 2 + 210

pub const silting_years = 45

// How many of a lake's points aren't drawn at each end, so many years after its cutoff.
pub fn silted(points: Size, age: Int) -> Int { points * (min(age, silting_years) + 5) / 220 }
