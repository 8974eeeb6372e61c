// Splits a description into lines, and each line into its keyword, the rest and its comment.
import ./format { Line, after_first_word, first_word }
import ./mistakes { Problem }

// `code` is the line up to its comment, and is split again after its first word. A blank line has
// an empty keyword.
pub data Statement { code: Str, keyword: Str, rest: Str, comment: Str }

pub type Kind = blank | screen | tap | on | start | home

table kind_of(keyword: Str) -> Kind? {
  ""       => :blank
  "screen" => :screen
  "tap"    => :tap
  "on"     => :on
  "start"  => :start
  "home"   => :home
  else     => none
}

pub spec fn as_line(statement: Statement) -> Line {
  Line { keyword: statement.keyword, rest: statement.rest }
}

pub spec fn as_lines(statements: [Statement]) -> [Line] { statements.map(each => as_line(each)) }

// A lone CR has to end a line too, or a comment could swallow the statements after it.
pub fn unify_line_ends(text: Str) -> Text { text.replace("\r\n", "\n").replace("\r", "\n") }

pub fn Statement.new(line: Str) -> Statement {
  claim result.keyword == format.line_of(line).keyword and result.rest == format.line_of(line).rest

  (code, comment) = line.cut('#')
  (keyword, rest) = split_first_word(code)
  Statement { code, keyword, rest, comment: comment else "" }
}

// Fails if the line's keyword is unknown, or its comment may hide another statement.
pub fn Statement.kind(self) -> Kind {
  if @comment.trim_end().chars.any(c => is_soft_break(c)) { fail Problem.break_in_comment }
  kind_of(@keyword) else fail Problem.unknown_statement(@keyword)
}

pub fn Statement.has_unknown_keyword(self) -> Bool { kind_of(@keyword) is none }

// The name on a `screen` line, whatever else is wrong with it. It's empty if the line has none.
pub fn Statement.declared_name(self) -> Str? {
  if @keyword == "screen" { split_first_word(@rest).0 } else { none }
}

pub fn split_first_word(text: Str) -> (Str, Str) {
  claim result.0 == first_word(text) and result.1 == after_first_word(text)

  trimmed = text.trim()
  word = trimmed.words().first() else ""
  (word, trimmed[word.size..].trim())
}

// Some editors show these as line ends and others don't, so the text after one in a comment may or
// may not be meant as a statement.
fn is_soft_break(c: Char) -> Bool { c is '\u{b}' | '\u{c}' | '\u{85}' | '\u{2028}' | '\u{2029}' }
