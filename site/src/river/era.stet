// The survey's years are divided into eras, and each era has a color.

pub const first_year = 1400
pub const era_length = 50
pub const last_year = first_year + era_length * colors.size

// The river moves less than its own width in this many years, so a trace this often leaves no gaps.
pub const years_a_trace = 5

pub type Year = Int where first_year <= it <= last_year

// Blue is kept for water, and neighbors are far apart in hue or in tone.
const colors: List<Text> = [
  "#8a6fae",
  "#d98fb0",
  "#b5533c",
  "#e9c25a",
  "#6f9a55",
  "#e58a4a",
  "#a8476f",
  "#b9c46a",
  "#3f8f7f",
  "#f0a58f",
  "#a97b3c",
  "#dc5546",
]

pub data Era { start: Int, color: Text }

pub const eras =
  List.filled_by(colors.size, i => { Era { start: first_year + i * era_length, color: colors[i] } })

// The survey's last year counts as part of its last era.
pub fn era_of(year: Year) -> Era { eras[min((year - first_year) / era_length, eras.size - 1)] }

// The chart has only the traces, so each era's channel has to be one of them.
expect era_length % years_a_trace == 0
expect Set.of(colors).size == colors.size
expect [1400, 1449, 1450, 2000].map(year => era_of(year).start) == [1400, 1400, 1450, 1950]
