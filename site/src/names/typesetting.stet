// The sizes and wrappings in which a country's name may be set. This knows nothing of the map.
import unicode

// In pixels of the poster at its plain size.
pub const smallest_size = 9
const sizes = [25, 22, 19, 17, 15, 13, 11, smallest_size]

// The gap after each letter, as a percentage of the size.
const wide_spacing = 35
const close_spacing = 10

pub data Setting {
  lines: List<Text>,
  size: Int = smallest_size,
  spacing: Int = close_spacing,
  // Whether it reads up the map.
  is_turned: Bool = false,
  breaks_words: Bool = false,
}

// The handsomest come first. A name shrinks as far as it can before it changes in any other way.
pub fn all_for(name: Str) -> List<Setting> {
  var settings = sizes.map(size => { Setting { lines: [name], size, spacing: wide_spacing } })

  words = name.words().list().map(word => "{word} ")
  for lines in wrappings(words, [1, 2, 3, 4]) { settings.push(Setting { lines }) }
  settings.push(Setting { lines: [name], is_turned: true })
  letters = unicode.graphemes(name).list().map(letter => "{letter}")
  for lines in wrappings(letters, [2, 3, 4, 6, 12]) {
    settings.push(Setting { lines, breaks_words: true })
  }

  settings
}

// For each count that makes a difference, the pieces on that many lines, as evenly as they'll go.
fn wrappings(pieces: [Text], counts: [Int]) -> List<List<Text>> {
  var found = List<List<Text>>()
  for count in counts {
    var limit = 1
    while wrapped(pieces, limit).size > count { limit += 1 }
    lines = wrapped(pieces, limit)
    if not found.has(lines) { found.push(lines) }
  }

  found
}

// A line has at most `limit` characters, unless it's all one piece.
fn wrapped(pieces: [Text], limit: Int) -> List<Text> {
  var lines = List<Text>()
  for piece in pieces {
    if edit lines.last() is some(line) and line.char_count() + piece.char_count() <= limit {
      line.add(piece)
    } else {
      lines.push(piece)
    }
  }

  lines.map(line => Text(line.trim())).filter(line => not line.is_empty())
}
