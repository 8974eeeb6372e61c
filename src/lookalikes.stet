// Words are matched byte for byte, but people match them by eye. This finds the words on which the
// two would disagree, such as "ok" with and without a no-break space after it.
import unicode
import ./characters { is_control_or_zero_width }

pub data Sighting { word: Text, line: Int }

// The first sighting of each word, by how it looks.
pub type Spellings { first: Map<Text, Sighting> }

pub fn Spellings.new() -> Spellings { Spellings { first: Map() } }

// Records a word, and returns an earlier one that looks the same but is spelled differently.
pub fn Spellings.add(edit self, word: Str, line: Int) -> Sighting? {
  first = @first.get_or_insert(appearance(word), Sighting { word, line })
  if first.word == word { none } else { first }
}

pub fn has_nothing_to_see(word: Str) -> Bool {
  word.chars.all(c => c.is_space() or is_control_or_zero_width(c))
}

// What a person sees of a word: all spaces are alike, and none shows at either end.
pub fn appearance(word: Str) -> Text {
  var seen = ""
  for c in word.chars {
    if c.is_space() { seen.push(' ') } else if not is_control_or_zero_width(c) { seen.push_char(c) }
  }

  unicode.nfc(seen.trim())
}
