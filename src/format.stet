// What a description's text says. This is the definition that the reader is proved against, and
// none of it runs.
import ./app { Action }

// A line without its comment, split after its first word. A blank one has an empty keyword.
pub spec data Line { keyword: [u8], rest: [u8] }

pub spec fn first_word(text: [u8]) -> [u8] { text.trim().word_list().first() else [] }

pub spec fn after_first_word(text: [u8]) -> [u8] {
  trimmed = text.trim()
  trimmed[min(first_word(text).size, trimmed.size)..].trim()
}

pub spec fn line_of(text: [u8]) -> Line {
  (code, _) = text.cut('#')
  Line { keyword: first_word(code), rest: after_first_word(code) }
}

// A line ends at LF, CR LF or CR, and the first may begin with a byte-order mark.
pub spec fn lines_of(text: [u8]) -> [Line] {
  all = text.replace("\r\n", "\n").replace("\r", "\n").line_list()
  first = all.first() else return []
  ([first.strip_prefix("\u{feff}") else first] + all[1..]).map(line => line_of(line))
}

// The label or the result in "CAUSE -> ACTION".
pub spec fn cause(text: [u8]) -> [u8] {
  arrow = first_split_index(text, "->", 0)
  if arrow < 0 { [] } else { text[..arrow].trim() }
}

// The action's words in "CAUSE -> ACTION".
pub spec fn effect(text: [u8]) -> [[u8]] {
  arrow = first_split_index(text, "->", 0)
  if arrow < 0 { [] } else { text[arrow + 2..].word_list() }
}

pub spec fn is_named(names: [Text], screen: Int, name: [u8]) -> Bool {
  0 <= screen < names.size and names[screen] == name
}

pub spec fn spells(names: [Text], words: [[u8]], action: Action) -> Bool {
  match action {
    :push(screen) => words.size == 2 and words[0] == "push" and is_named(names, screen, words[1])
    :replace(screen) =>
      words.size == 2 and words[0] == "replace" and is_named(names, screen, words[1])
    :back(outcome) => words == if outcome.size == 0 { ["return"] } else { ["return", outcome] }
    :home => words == ["home"]
  }
}
