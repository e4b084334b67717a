// Whole maps for the other tests to use.

// The first page that could save a map saved this one. It has two lakes and some rock.
pub const first_page = embed "../../../test/maps/first_page.map"

// This was saved when a border still wiped the rock. It's the opening map, dabbed at (64, 37) in
// 1660, erased in 1800 and played to 2000.
pub const erased_dab = embed "../../../test/maps/erased_dab.map"

// Its rock changed in most years, so its names' places are slow to work out.
pub const carved = embed "../../../test/maps/carved.map"

// Its right bank is so narrow that the country's name lies across the river.
pub const narrow = embed "../../../test/maps/narrow.map"
