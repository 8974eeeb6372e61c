// Says which characters a reader could overlook, and writes them by number, as in "ok<U+00A0>".
import unicode

pub fn is_control_or_zero_width(c: Char) -> Bool {
  unicode.category(c) is :control or unicode.is_default_ignorable(c)
}

// Whether a reader could overlook the character, or take it for a plain space.
fn is_hidden(c: Char) -> Bool {
  c is not ' ' | '\t' and (c.is_space() or is_control_or_zero_width(c))
}

pub fn has_hidden(text: Str) -> Bool { text.chars.any(c => is_hidden(c)) }

// Gives just the hidden characters by number, so text in any script can still be read.
pub fn escape_hidden(text: Str) -> Text {
  claim not has_hidden(result)

  var escaped = ""
  for c in text.chars {
    invariant not has_hidden(escaped)

    if is_hidden(c) { escaped.add(escape(c)) } else { escaped.push_char(c) }
  }

  escaped
}

// Gives all but printable ASCII by number, which also shows how an accent was typed.
pub fn escape_all_but_ascii(text: Str) -> Text {
  var escaped = ""
  for c in text.chars {
    if c is ' '..='~' { escaped.push_char(c) } else { escaped.add(escape(c)) }
  }

  escaped
}

fn escape(c: Char) -> Text {
  claim not has_hidden(result)

  "<U+{Int(c).hex(4).upper_ascii()}>"
}
