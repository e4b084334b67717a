// How someone has chosen to dress the poster. None of it changes the river.
import ../geometry/banks { Bank }
import ../river/era { first_year }

pub const longest_name = 24

// What a name's field can hold. A file has to keep to this too, or its name might not fit the map.
pub type Name = Text
  where it.utf16_size() <= longest_name and not it.has('\n') and not it.has('\r'),
    "That name is too long."

pub data Look {
  river: Name = "Serrin",
  left_bank: Name = "Valdoria",
  right_bank: Name = "Ostmere",
  shows_channels: Bool = true,
  shows_stranded: Bool = true,
}

pub fn Look.river_name(self) -> Text { name_or(@river, "River") }

pub fn Look.title(self) -> Text { "The Wanderings of the {@river_name()}" }

pub fn Look.subtitle(self) -> Text {
  "Made the border of {@country(:left)} and {@country(:right)} by the treaty of {first_year}"
}

pub fn Look.country(self, bank: Bank) -> Text {
  match bank {
    :left => name_or(@left_bank, "Left Bank")
    :right => name_or(@right_bank, "Right Bank")
  }
}

// A name that's left blank has a plain stand-in.
fn name_or(name: Str, stand_in: Str) -> Text {
  if name.is_blank() { stand_in } else { name.trim() }
}
