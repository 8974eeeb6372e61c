// Reads the text that describes an app. README.md gives the format.
import ./app { Action, App, Screen, ScreenId }
import ./format {
  Line, after_first_word, cause, effect, first_word, given, given_on, is_named, spells,
}
import ./lookalikes { Sighting, Spellings }
import ./memory
import ./mistakes { Mistake, Problem }

part proofs/description

// A line, split at its comment, with its code split again after the first word. A blank one has an
// empty keyword.
type Statement { code: Str, keyword: Str, rest: Str, comment: Str }

// What has been read so far. `ids` is complete from the start, since an action may name a screen
// that comes later.
type Draft {
  ids: Map<Text, ScreenId>,
  screens: List<Screen> = [],
  start: ScreenId? = none,
  home: ScreenId? = none,
  names: Spellings = Spellings(),
  results: Spellings = Spellings(),
  labels: Spellings = Spellings(),  // only those of the screen last named
}
  claim is_numbered(@ids)

pub fn decode(bytes: [u8]) -> Str {
  claim if succeeds { result.bytes == bytes }

  bytes.utf8() else {
    at = bytes.find_invalid_utf8() else panic("some byte isn't UTF-8")
    line = unify_line_ends(bytes[..at].utf8_lossy()).count("\n") + 1
    fail Mistake { line, problem: :not_utf8 }
  }
}

pub fn parse(text: Str) -> App {
  claim if succeeds { format.describes(format.lines_of(text), result) }

  plain = unify_line_ends(text)
  statements = plain.lines().map(line => split_statement(line))
  prove if statements.size > 0 { as_lines(statements) == format.lines_of(text) }
  assemble(statements)
}

fn assemble(statements: [Statement]) -> App {
  claim if succeeds { format.describes(as_lines(statements), result) }

  spec lines = as_lines(statements)
  var draft = Draft { ids: number_screens(statements) }
  spec ids = draft.ids
  for index, statement in statements {
    // The draft has all that the lines so far say, and nothing else.
    invariant identical(draft.ids, ids) and has_read(draft, lines[..index])

    spec before = draft
    draft.add(statement, index + 1) catch problem { fail diagnose(statements, index, problem) }
    proof one_more_line(before, draft, lines, index)
  }

  if draft.screens.is_empty() { fail Mistake { line: 1, problem: :no_screens } }
  spec finished = draft
  home = draft.home else 0
  app = App { screens: draft.screens, start: draft.start else home, home }
  proof all_lines_read(finished, lines, app)
  app
}

// A screen may only seem to be missing, so look for the mistake that hides it.
fn diagnose(statements: [Statement], index: Int, problem: Problem) -> Mistake {
  :unknown_screen(name) = problem else return blame(statements, index, problem)
  if screen_names(statements).find(name) is some(screen) {
    return blame(statements, index, :lookalike(name, screen))
  }

  for later in index + 1..statements.size {
    statement = statements[later]
    if statement.keyword is "" | "screen" | "tap" | "on" | "start" | "home" { continue }
    if statement.has_break_in_comment() { return blame(statements, later, :break_in_comment) }
    return blame(statements, later, :unknown_statement(statement.keyword))
  }

  blame(statements, index, problem)
}

fn blame(statements: [Statement], index: Int, problem: Problem) -> Mistake {
  Mistake { line: index + 1, problem, code: statements[index].code }
}

fn screen_names(statements: [Statement]) -> Spellings {
  var names = Spellings()
  for index, statement in statements {
    if statement.keyword != "screen" { continue }
    (name, _) = split_first_word(statement.rest)
    if not name.is_empty() { _ = names.add(name, index + 1) }
  }

  names
}

// A lone CR has to end a line too, or a comment could swallow the statements after it.
fn unify_line_ends(text: Str) -> Text { text.replace("\r\n", "\n").replace("\r", "\n") }

// Some editors show these as line ends and others don't, so the text after one in a comment may or
// may not be meant as a statement.
fn is_soft_break(c: Char) -> Bool { c is '\u{b}' | '\u{c}' | '\u{85}' | '\u{2028}' | '\u{2029}' }

fn Statement.has_break_in_comment(self) -> Bool {
  @comment.trim_end().chars.any(c => is_soft_break(c))
}

fn split_statement(line: Str) -> Statement {
  claim result.keyword == format.line_of(line).keyword and result.rest == format.line_of(line).rest

  (code, comment) = line.cut('#')
  (keyword, rest) = split_first_word(code)
  Statement { code, keyword, rest, comment: comment else "" }
}

fn split_first_word(text: Str) -> (Str, Str) {
  claim result.0 == first_word(text) and result.1 == after_first_word(text)

  trimmed = text.trim()
  word = trimmed.words().first() else ""
  (word, trimmed[word.size..].trim())
}

fn number_screens(statements: [Statement]) -> Map<Text, ScreenId> {
  claim is_numbered(result) and has_names(result, given(as_lines(statements), "screen"))

  spec lines = as_lines(statements)
  var ids = Map<Text, ScreenId>()
  for index, statement in statements {
    invariant is_numbered(ids) and has_names(ids, given(lines[..index], "screen"))

    if statement.keyword != "screen" { continue }
    (name, _) = split_first_word(statement.rest)
    if not ids.has(name) { ids[name] = ids.size }
  }

  ids
}

fn Draft.add(edit self, statement: Statement, line: Int) {
  claim if succeeds { takes_in(old self, self, as_line(statement)) }
  claim identical(@ids, old @ids)

  if statement.has_break_in_comment() { fail Problem.break_in_comment }
  match statement.keyword {
    "" => {}
    "screen" => @add_screen(statement.rest, line)
    "tap" => @add_tap(statement.rest, line)
    "on" => @add_handler(statement.rest, line)
    "start" => {
      if @start is not none { fail Problem.repeated("start") }
      @start = @find_screen(statement.rest)
    }
    "home" => {
      if @home is not none { fail Problem.repeated("home") }
      @home = @find_screen(statement.rest)
    }
    else => fail Problem.unknown_statement(statement.keyword)
  }
}

fn Draft.add_screen(edit self, text: Str, line: Int) {
  claim identical(@ids, old @ids) and @start == old @start and @home == old @home
  claim if succeeds { adds_screen(@ids, old @screens, @screens, text) }

  (name, amount) = split_first_word(text)
  if @find_screen(name) < @screens.size { fail Problem.repeated("screen {name}") }
  cost = memory.parse_cost(amount) else fail Problem.bad_cost
  check_spelling(edit @names, name, line)
  @labels = Spellings()
  @screens.push(Screen { name, cost })
}

fn Draft.add_tap(edit self, text: Str, line: Int) {
  claim identical(@ids, old @ids) and @start == old @start and @home == old @home
  claim if succeeds { adds_tap(@ids, old @screens, @screens, text) }

  (label, action) = @parse_trigger(text)
  edit screen = @screens.last() else fail Problem.outside_screen
  if screen.taps.has(label) { fail Problem.repeated("tap {label}") }
  check_spelling(edit @labels, label, line)
  check_returned(edit @results, action, line)
  screen.taps[label] = action
}

fn Draft.add_handler(edit self, text: Str, line: Int) {
  claim identical(@ids, old @ids) and @start == old @start and @home == old @home
  claim if succeeds { adds_handler(@ids, old @screens, @screens, text) }

  (trigger, action) = @parse_trigger(text)
  result = parse_name(trigger)
  edit screen = @screens.last() else fail Problem.outside_screen
  if screen.handlers.has(result) { fail Problem.repeated("on {result}") }
  check_spelling(edit @results, result, line)
  check_returned(edit @results, action, line)
  screen.handlers[result] = action
}

// A result that only looked like its `on` would never arrive, which could hide a loop.
fn check_spelling(edit seen: Spellings, word: Str, line: Int) {
  if lookalikes.has_nothing_to_see(word) { fail Problem.nothing_to_see(word) }
  if seen.add(word, line) is some(earlier) { fail Problem.lookalike(word, earlier) }
}

fn check_returned(edit results: Spellings, action: Action, line: Int) {
  if action is :return_with(result) | :back_to(_, result) and not result.is_empty() {
    check_spelling(edit results, result, line)
  }
}

// Reads "TRIGGER -> ACTION".
fn Draft.parse_trigger(self, text: Str) -> (Text, Action) {
  claim if succeeds {
    result.0 == cause(text) and spells(@ids.keys(), effect(text), result.1)
  }

  (trigger, some(action)) = text.cut_text("->") else fail Problem.bad_trigger
  if trigger.is_blank() { fail Problem.bad_trigger }
  (trigger.trim(), @parse_action(action))
}

fn Draft.parse_action(self, text: Str) -> Action {
  claim if succeeds { spells(@ids.keys(), text.word_list(), result) }

  match text.words().list() {
    ["push", name] => :push(@find_screen(name))
    ["replace", name] => :replace(@find_screen(name))
    ["return"] => :return_with("")
    ["return", result] => :return_with(result)
    ["back", "to", name] => :back_to(@find_screen(name), "")
    ["back", "to", name, "with", result] => :back_to(@find_screen(name), result)
    ["home"] => :home
    else => fail Problem.bad_action
  }
}

fn Draft.find_screen(self, text: Str) -> ScreenId {
  claim if succeeds {
    @ids.get(text) == result and is_named(@ids.keys(), result, text)
  }

  @ids.get(parse_name(text)) else fail Problem.unknown_screen(text)
}

fn parse_name(text: Str) -> Text {
  if text.words().count() != 1 { fail Problem.bad_name(text) }
  text
}
