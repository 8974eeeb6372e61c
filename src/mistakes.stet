// What can be wrong with a description, and how a refusal words it.
import ./characters { escape_all_but_ascii, escape_hidden, has_hidden }
import ./lookalikes { Sighting }

pub data Mistake {
  line: Int,
  problem: Problem,
  code: Text = "",  // the line without its comment, unless the whole description is at fault
}

pub type Problem =
  | not_utf8
  | break_in_comment
  | unknown_statement(Text)
  | bad_name(Text)
  | bad_cost
  | bad_trigger
  | bad_action
  | unknown_screen(Text)
  | outside_screen
  | repeated(Text)
  | nothing_to_see(Text)
  | lookalike(Text, Sighting)
  | no_screens

pub fn Mistake.message(self) -> Text {
  claim not has_hidden(result)

  var text = @problem.describe()
  is_escaped_already = @problem is :nothing_to_see(_) | :lookalike(_, _)
  if has_hidden(@code) and not is_escaped_already {
    text.add("; the line reads \"{@code.trim_chars(plain_blanks)}\"")
  }

  escape_hidden(text)
}

// `trim` would also drop a form feed, which is hidden and has to be shown.
const plain_blanks = ascii_set(" \t")

fn Problem.describe(self) -> Text {
  match self {
    :not_utf8 => "the description isn't UTF-8 text"
    :break_in_comment => "a comment has a soft line break, which doesn't end it"
    :unknown_statement(word) => "expected screen, tap, on, start or home, but found \"{word}\""
    :bad_name(text) => "expected a name of one word, but found \"{text}\""
    :bad_cost => "expected a cost such as 800 KB or 12.5 MB, in whole KB from 1 KB to 1000000 MB"
    :bad_trigger => "expected \"tap LABEL -> ACTION\" or \"on RESULT -> ACTION\""
    :bad_action => "expected push SCREEN, replace SCREEN, return, return RESULT, "
      + "back to SCREEN, back to SCREEN with RESULT or home"
    :unknown_screen(name) => "there is no screen named \"{name}\""
    :outside_screen => "an action has to come after its screen"
    :repeated(what) => "\"{what}\" is given twice"
    :nothing_to_see(word) => "\"{escape_all_but_ascii(word)}\" has no character that can be seen"
    :lookalike(word, first) => {
      other = "\"{escape_all_but_ascii(first.word)}\" on line {first.line}"
      "\"{escape_all_but_ascii(word)}\" looks like {other}, but is spelled differently"
    }
    :no_screens => "there are no screens"
  }
}
