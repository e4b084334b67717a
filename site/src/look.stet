// How someone has chosen to dress the poster. None of it changes the river.
import ./banks { Bank }
import ./era { first_year }

pub data Look {
  river: Text = "Serrin",
  left_bank: Text = "Valdoria",
  right_bank: Text = "Ostmere",
  shows_channels: Bool = true,
  shows_stranded: Bool = true,
}

pub fn Look.title(self) -> Text { "The Wanderings of the {name_or(@river, "River")}" }

pub fn Look.subtitle(self) -> Text {
  "Made the border of {@country(:left)} and {@country(:right)} by the treaty of {first_year}"
}

pub fn Look.country(self, bank: Bank) -> Text {
  match bank {
    :left => name_or(@left_bank, "Left Bank")
    :right => name_or(@right_bank, "Right Bank")
  }
}

// A name that's left blank has a plain stand-in.
fn name_or(name: Str, stand_in: Str) -> Text {
  if name.is_blank() { stand_in } else { name.trim() }
}
