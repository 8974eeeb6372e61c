// Words are matched byte for byte, but people match them by eye. This finds the words on which the
// two would disagree, such as "ok" with and without a no-break space after it.
import unicode

pub data Sighting { word: Text, line: Int }

// The first sighting of each word, by how it looks.
pub type Spellings { first: Map<Text, Sighting> }

pub fn Spellings.new() -> Spellings { Spellings { first: Map() } }

// Records a word, and returns an earlier one that looks the same but is spelled differently.
pub fn Spellings.add(edit self, word: Str, line: Int) -> Sighting? {
  first = @first.get_or_insert(appearance(word), Sighting { word, line })
  if first.word == word { none } else { first }
}

// The first word that looks like this one, however it's spelled.
pub fn Spellings.find(self, word: Str) -> Sighting? { @first.get(appearance(word)) }

pub fn is_invisible(word: Str) -> Bool { word.chars.all(c => c.is_space() or is_unseen(c)) }

// What a person sees of a word: all spaces are alike, and none shows at either end.
fn appearance(word: Str) -> Text {
  var seen = ""
  for c in word.chars {
    if c.is_space() { seen.push(' ') } else if not is_unseen(c) { seen.push_char(c) }
  }

  unicode.nfc(seen.trim())
}

fn is_unseen(c: Char) -> Bool {
  unicode.category(c) is :control or unicode.is_default_ignorable(c)
}

// Whether a reader could overlook the character, or take it for a plain space.
fn is_hidden(c: Char) -> Bool { c is not ' ' | '\t' and (c.is_space() or is_unseen(c)) }

pub fn has_hidden(text: Str) -> Bool { text.chars.any(c => is_hidden(c)) }

// The text with just its hidden characters given by number.
pub fn number_hidden(text: Str) -> Text {
  claim not has_hidden(result)

  var shown = ""
  for c in text.chars {
    invariant not has_hidden(shown)

    if is_hidden(c) { shown.add(number_of(c)) } else { shown.push_char(c) }
  }

  shown
}

// A word with all but plain ASCII given by number, as in "ok<U+00A0>".
pub fn spell_out(word: Str) -> Text {
  var text = ""
  for c in word.chars {
    if c is ' '..='~' { text.push_char(c) } else { text.add(number_of(c)) }
  }

  text
}

fn number_of(c: Char) -> Text {
  claim not has_hidden(result)

  "<U+{Int(c).hex(4).upper_ascii()}>"
}
