// How someone has chosen to dress the poster. None of it changes the river.
import ./banks { Bank }

pub data Look {
  left_bank: Text = "Valdoria",
  right_bank: Text = "Ostmere",
  shows_channels: Bool = true,
  shows_stranded: Bool = true,
}

// A name that's left blank has a plain stand-in.
pub fn Look.country(self, bank: Bank) -> Text {
  match bank {
    :left => name_or(@left_bank, "Left Bank")
    :right => name_or(@right_bank, "Right Bank")
  }
}

fn name_or(name: Str, stand_in: Str) -> Text {
  if name.is_blank() { stand_in } else { name.trim() }
}
