// Each kind of mistake is refused, with its line and its message. blame.tests covers the choice
// between lines, and lookalikes.tests the words that can't be told apart.
import random
import ./description { decode, parse }
import ./writer { line_ends }

// The refusal as "line: message", or none if the description is accepted.
pub fn refusal(text: Str) -> Text? {
  _ = parse(text) catch e { return "{e.line}: {e.message()}" }
  none
}

test "a mistake in a screen is refused with its line" {
  expect refusal("# nothing") == "1: there are no screens"
  expect refusal("\nscren A") == `2: expected screen, tap, on, start or home, but found "scren"`
  expect parse("screen A 1 MB\r\n\r\noops") fails Mistake { line: 3, .. }
  expect refusal("screen") == `1: expected a name of one word, but found ""`
  expect parse(each("screen A", "screen A 0 MB", "screen A B 1 MB")) fails Mistake {
    line: 1,
    problem: :bad_cost,
    ..,
  }

  expect refusal("screen A 1 MB\nscreen A 2 MB") == `2: "screen A" is given twice`
  expect refusal("start B\nscreen A 1 MB") == `1: there is no screen named "B"`
  expect refusal("screen A 1 MB\nhome A\nhome A") == `3: "home" is given twice`
  expect refusal("screen A 1 MB\nstart A\nstart A") == `3: "start" is given twice`
}

test "a mistake in an action is refused with its line" {
  a = "screen A 1 MB\n"
  expect parse(each("tap x -> home\n{a}", "on x -> home\n{a}")) fails Mistake {
    line: 1,
    problem: :outside_screen,
    ..,
  }

  expect parse(a + each("tap x", "tap -> home", "on -> home")) fails Mistake {
    line: 2,
    problem: :bad_trigger,
    ..,
  }

  expect parse(
    a + "tap x -> " + each("", "push", "push A A", "pop", "home A", "return a b")
  ) fails Mistake { line: 2, problem: :bad_action, .. }
  expect refusal("{a}tap x -> replace a") == `2: there is no screen named "a"`
  expect refusal("{a}on a b -> home") == `2: expected a name of one word, but found "a b"`
  expect refusal("{a}tap x -> home\ntap x -> return") == `3: "tap x" is given twice`
  expect refusal("{a}on x -> home\non x -> return") == `3: "on x" is given twice`
}

test "an unknown screen or any other form of `back` is refused with its line" {
  line = "screen A 1 MB\n{each("tap", "on")} x -> back"
  expect refusal("{line} to B{each("", " with ok")}") == `2: there is no screen named "B"`
  rest =
    each("", "A", "to", "To A", "with ok", "to A ok", "to A with", "to A and ok", "to A with o k")
  expect parse("{line} {rest}") fails Mistake { line: 2, problem: :bad_action, .. }
}

test "a byte that isn't UTF-8 is refused with its line, even in a comment" {
  end = each("\n", "\r\n", "\r")
  before = each("", "tap Re", "# Re")
  latin1_c_cedilla: [u8] = [0xe7]
  bytes = concat(["screen Reçu 1 MB{end}{end}{before}", latin1_c_cedilla, "u -> home{end}"])
  expect decode(bytes) fails Mistake { line: 3, problem: :not_utf8, .. }
}

test "a comment can't hide a statement behind a soft line break" {
  soft = each("\u{b}", "\u{c}", "\u{85}", "\u{2028}", "\u{2029}")
  expect refusal("screen A 1 MB\n#{each("", " the loop")}{soft}tap again -> push A")
    == "2: a comment has a soft line break, which doesn't end it"
  expect parse("screen A 1 MB # first{soft}tap again -> push A") fails Mistake { line: 1, .. }
  expect parse("screen A 1 MB\ntap x -> return{soft}tap y -> push A") fails Mistake { line: 2, .. }
  expect refusal("# page one\u{c}\n\u{c}\nscreen A 1 MB") is none
}

test "any statement that's given twice is refused, and doesn't replace the first" {
  for seed in 0..30 {
    var rng = random.new(seed)
    lines = writer.statements(edit rng, writer.awkward_app(edit rng))
    for at, repeated in lines {
      var doubled = copy lines
      doubled.insert(at + 1, repeated)
      expect parse(doubled.join("\n")) fails Mistake { line, problem: :repeated(_), .. }
        and line == at + 2
    }
  }
}

// These are listed by hand, and owe nothing to the reader's idea of what's hidden.
const hidden = "\u{0}\u{b}\u{c}\u{1b}\u{7f}\u{85}\u{9b}\u{a0}\u{ad}\u{61c}\u{1680}\u{2003}\u{200b}"
  + "\u{200d}\u{2028}\u{202e}\u{202f}\u{2060}\u{3000}\u{3164}\u{fe0f}\u{feff}\u{e0067}"

fn by_number(take text: Text) -> Text {
  for c in hidden.chars {
    text = text.replace("{c}", "<U+{Int(c).hex(4).upper_ascii()}>")
  }

  text
}

test "each message that quotes a word gives its hidden characters by number, and no others" {
  (line, message) = each(
    ("% 1 MB", `expected screen, tap, on, start or home, but found "%"`),
    ("start % x", `expected a name of one word, but found "% x"`),
    ("home %", `there is no screen named "%"`),
    ("screen B% 1 MB", `"screen B%" is given twice`),
    ("tap % -> home", `"tap %" is given twice`),
    ("on % -> home", `"on %" is given twice`),
  )
  for c in hidden.chars {
    if c == '\u{c}' { continue }  // This would end the word.
    text = "screen A 1 MB\n{line}\n{line}".replace("%", "भुगतान{c}e\u{301}😀")
    expected = "{message}; the line reads \"{line}\"".replace("%", "भुगतान{c}e\u{301}😀")
    number = if message.ends_with("twice") { 3 } else { 2 }
    expect refusal(text) == "{number}: {by_number(expected)}"
  }
}

// Plants hidden characters anywhere on one line of a valid description. Returns whether that line
// was refused and shown.
fn check_planted(seed: Int) -> Bool {
  var rng = random.new(seed)
  var lines = writer.decorate(edit rng, writer.statements(edit rng, writer.awkward_app(edit rng)))
  at = rng.below(lines.size)
  var chars = lines[at].char_list()
  for c in rng.sample(hidden.char_list(), rng.between(1, 3)) {
    chars.insert(rng.between(0, chars.size), c)
  }

  lines[at] = chars.map(c => "{c}").join("")
  _ = parse("\u{feff}" + lines.join(line_ends[rng.below(line_ends.size)])) catch e {
    message = e.message()
    expect message == by_number(message)
    code = lines[e.line - 1].cut('#').0.trim_chars(ascii_set(" \t"))
    shows_line = code != by_number(code) and e.problem is not :lookalike(_, _) | :nothing_to_see(_)
    (_, ending) = message.cut_text("; the line reads ")
    if shows_line { expect ending == "\"{by_number(code)}\"" } else { expect ending is none }
    return shows_line
  }

  false
}

test "no refusal has a hidden character, and it shows its line just if that has one" {
  var shown_count = 0
  for seed in 0..2000 {
    if check_planted(seed) { shown_count += 1 }
  }

  expect shown_count > 500
}

test "planted characters are given by number for any seed" (seed: u32) { _ = check_planted(seed) }

test "only plain spaces and tabs are left off the ends of the line" {
  expect refusal(" \t\u{c} start A \u{c}\t # note")
    == `1: there is no screen named "A"; the line reads "<U+000C> start A <U+000C>"`
}

test "a tab, a comment, another line or the input's byte-order mark doesn't show the line" {
  text = each("start\tA", "start A # \u{a0}", "start A\nscreen B\u{a0} 1 MB", "\u{feff}start A")
  expect refusal(text) == `1: there is no screen named "A"`
  expect refusal("\u{feff}\u{feff}x") is some(message)
    and message.ends_with(`found "<U+FEFF>x"; the line reads "<U+FEFF>x"`)
}

test "having no screens is no line's fault" {
  expect refusal(each("", "\u{c}")) == "1: there are no screens"
}
