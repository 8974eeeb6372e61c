// Reads the text that describes an app. README.md gives the format.
import ./app { Action, App, Screen, ScreenId }
import ./blame
import ./format {
  Line, after_first_word, cause, effect, first_word, given, given_on, is_named, spells,
}
import ./lookalikes { Spellings }
import ./memory
import ./mistakes { Mistake, Problem }
import ./statements { Statement, as_line, as_lines, split_first_word, unify_line_ends }

part proofs/description

// What has been read so far. `ids` is complete from the start, since an action may name a screen
// that comes later.
type Draft {
  ids: Map<Text, ScreenId>,
  screens: List<Screen> = [],
  start: ScreenId? = none,
  home: ScreenId? = none,
  names: Spellings = Spellings(),
  results: Spellings = Spellings(),
  labels: Spellings = Spellings(),  // only those of the screen last named
}
  claim is_numbered(@ids)

pub fn decode(bytes: [u8]) -> Str {
  claim if succeeds { result.bytes == bytes }

  bytes.utf8() else {
    at = bytes.find_invalid_utf8() else panic("some byte isn't UTF-8")
    line = unify_line_ends(bytes[..at].utf8_lossy()).count("\n") + 1
    fail Mistake { line, problem: :not_utf8 }
  }
}

pub fn parse(text: Str) -> App {
  claim if succeeds { format.describes(format.lines_of(text), result) }

  plain = unify_line_ends(text)
  statements = plain.lines().map(line => Statement(line))
  prove if statements.size > 0 { as_lines(statements) == format.lines_of(text) }
  assemble(statements)
}

fn assemble(statements: [Statement]) -> App {
  claim if succeeds { format.describes(as_lines(statements), result) }

  spec lines = as_lines(statements)
  var draft = Draft { ids: number_screens(statements) }
  spec ids = draft.ids
  for index, statement in statements {
    // The draft has all that the lines so far say, and nothing else.
    invariant identical(draft.ids, ids) and has_read(draft, lines[..index])

    spec before = draft
    draft.add(statement, index + 1) catch problem { fail blame.find(statements, index, problem) }
    proof one_more_line(before, draft, lines, index)
  }

  if draft.screens.is_empty() { fail Mistake { line: 1, problem: :no_screens } }
  spec finished = draft
  home = draft.home else 0
  app = App { screens: draft.screens, start: draft.start else home, home }
  proof all_lines_read(finished, lines, app)
  app
}

// Gives each name an id, in the order of the names' first `screen` lines.
fn number_screens(statements: [Statement]) -> Map<Text, ScreenId> {
  claim is_numbered(result) and has_names(result, given(as_lines(statements), "screen"))

  spec lines = as_lines(statements)
  var ids = Map<Text, ScreenId>()
  for index, statement in statements {
    invariant is_numbered(ids) and has_names(ids, given(lines[..index], "screen"))

    name = statement.declared_name() else continue
    if not ids.has(name) { ids[name] = ids.size }
  }

  ids
}

fn Draft.add(edit self, statement: Statement, line: Int) {
  claim if succeeds { takes_in(old self, self, as_line(statement)) }
  claim identical(@ids, old @ids)

  match statement.kind() {
    :blank => {}
    :screen => @add_screen(statement.rest, line)
    :tap => @add_tap(statement.rest, line)
    :on => @add_handler(statement.rest, line)
    :start => {
      if @start is not none { fail Problem.repeated("start") }
      @start = @find_screen(statement.rest)
    }
    :home => {
      if @home is not none { fail Problem.repeated("home") }
      @home = @find_screen(statement.rest)
    }
  }
}

fn Draft.add_screen(edit self, text: Str, line: Int) {
  claim identical(@ids, old @ids) and @start == old @start and @home == old @home
  claim if succeeds { adds_screen(@ids, old @screens, @screens, text) }

  (name, amount) = split_first_word(text)
  if @is_declared(@find_screen(name)) { fail Problem.repeated("screen {name}") }
  cost = memory.parse_cost(amount) else fail Problem.bad_cost
  check_spelling(edit @names, name, line)
  @labels = Spellings()
  @screens.push(Screen { name, cost })
}

// Whether a `screen` line for this id has been read. Ids follow the order of those lines, so the
// screens that have been read have the lowest ones.
fn Draft.is_declared(self, screen: ScreenId) -> Bool { screen < @screens.size }

fn Draft.add_tap(edit self, text: Str, line: Int) {
  claim identical(@ids, old @ids) and @start == old @start and @home == old @home
  claim if succeeds { adds_tap(@ids, old @screens, @screens, text) }

  (label, action) = @parse_trigger(text)
  edit screen = @screens.last() else fail Problem.outside_screen
  if screen.taps.has(label) { fail Problem.repeated("tap {label}") }
  check_spelling(edit @labels, label, line)
  check_returned(edit @results, action, line)
  screen.taps[label] = action
}

fn Draft.add_handler(edit self, text: Str, line: Int) {
  claim identical(@ids, old @ids) and @start == old @start and @home == old @home
  claim if succeeds { adds_handler(@ids, old @screens, @screens, text) }

  (trigger, action) = @parse_trigger(text)
  result = parse_name(trigger)
  edit screen = @screens.last() else fail Problem.outside_screen
  if screen.handlers.has(result) { fail Problem.repeated("on {result}") }
  check_spelling(edit @results, result, line)
  check_returned(edit @results, action, line)
  screen.handlers[result] = action
}

// A result that only looked like its `on` would never arrive, which could hide a loop.
fn check_spelling(edit seen: Spellings, word: Str, line: Int) {
  if lookalikes.has_nothing_to_see(word) { fail Problem.nothing_to_see(word) }
  if seen.add(word, line) is some(earlier) { fail Problem.lookalike(word, earlier) }
}

fn check_returned(edit results: Spellings, action: Action, line: Int) {
  if action is :return_with(result) | :back_to(_, result) and not result.is_empty() {
    check_spelling(edit results, result, line)
  }
}

// Reads "TRIGGER -> ACTION".
fn Draft.parse_trigger(self, text: Str) -> (Text, Action) {
  claim if succeeds {
    result.0 == cause(text) and spells(@ids.keys(), effect(text), result.1)
  }

  (trigger, some(action)) = text.cut_text("->") else fail Problem.bad_trigger
  if trigger.is_blank() { fail Problem.bad_trigger }
  (trigger.trim(), @parse_action(action))
}

fn Draft.parse_action(self, text: Str) -> Action {
  claim if succeeds { spells(@ids.keys(), text.word_list(), result) }

  match text.words().list() {
    ["push", name] => :push(@find_screen(name))
    ["replace", name] => :replace(@find_screen(name))
    ["return"] => :return_with("")
    ["return", result] => :return_with(result)
    ["back", "to", name] => :back_to(@find_screen(name), "")
    ["back", "to", name, "with", result] => :back_to(@find_screen(name), result)
    ["home"] => :home
    else => fail Problem.bad_action
  }
}

fn Draft.find_screen(self, text: Str) -> ScreenId {
  claim if succeeds {
    @ids.get(text) == result and is_named(@ids.keys(), result, text)
  }

  @ids.get(parse_name(text)) else fail Problem.unknown_screen(text)
}

fn parse_name(text: Str) -> Text {
  if text.words().count() != 1 { fail Problem.bad_name(text) }
  text
}
