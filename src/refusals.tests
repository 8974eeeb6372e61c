// What a refusal shows of its line. The characters are listed by hand, and owe nothing to the
// reader's idea of what's hidden.
import random
import ./description { parse }
import ./writer

const hidden = "\u{0}\u{b}\u{c}\u{1b}\u{7f}\u{85}\u{9b}\u{a0}\u{ad}\u{61c}\u{1680}\u{2003}\u{200b}"
  + "\u{200d}\u{2028}\u{202e}\u{202f}\u{2060}\u{3000}\u{3164}\u{fe0f}\u{feff}\u{e0067}"

fn by_number(take text: Text) -> Text {
  for c in hidden.chars {
    text = text.replace("{c}", "<U+{Int(c).hex(4).upper_ascii()}>")
  }

  text
}

fn refusal(text: Str) -> Text? {
  _ = parse(text) catch e { return e.message() }
  none
}

test "each message that quotes a word gives its hidden characters by number, and no others" {
  (line, message) = each(
    ("% 1 MB", `expected screen, tap, on, start or home, but found "%"`),
    ("start % x", `expected a name of one word, but found "% x"`),
    ("home %", `there is no screen named "%"`),
    ("screen B% 1 MB", `"screen B%" is given twice`),
    ("tap % -> home", `"tap %" is given twice`),
    ("on % -> home", `"on %" is given twice`),
  )
  for c in hidden.chars {
    if c == '\u{c}' { continue }  // This would end the word.
    text = "screen A 1 MB\n{line}\n{line}".replace("%", "भुगतान{c}e\u{301}😀")
    expected = "{message}; the line reads \"{line}\"".replace("%", "भुगतान{c}e\u{301}😀")
    expect refusal(text) == by_number(expected)
  }
}

// Plants hidden characters anywhere on one line of a valid description. Returns whether that line
// was refused and shown.
fn check_planted(seed: Int) -> Bool {
  var rng = random.new(seed)
  var lines = writer.decorate(edit rng, writer.statements(edit rng, writer.awkward_app(edit rng)))
  at = rng.below(lines.size)
  var chars = lines[at].char_list()
  for c in rng.sample(hidden.char_list(), rng.between(1, 3)) {
    chars.insert(rng.between(0, chars.size), c)
  }

  lines[at] = chars.map(c => "{c}").join("")
  _ = parse("\u{feff}" + lines.join(["\n", "\r\n", "\r"][rng.below(3)])) catch e {
    message = e.message()
    expect message == by_number(message)
    code = lines[e.line - 1].cut('#').0.trim_chars(ascii_set(" \t"))
    shows_line = code != by_number(code) and e.problem is not :lookalike(_, _) | :nothing_to_see(_)
    (_, ending) = message.cut_text("; the line reads ")
    if shows_line { expect ending == "\"{by_number(code)}\"" } else { expect ending is none }
    return shows_line
  }

  false
}

test "no refusal has a hidden character, and it shows its line just if that has one" {
  var shown_count = 0
  for seed in 0..2000 {
    if check_planted(seed) { shown_count += 1 }
  }

  expect shown_count > 500
}

test "the same holds for any seed" (seed: u32) { _ = check_planted(seed) }

test "only plain spaces and tabs are left off the ends of the line" {
  expect refusal(" \t\u{c} start A \u{c}\t # note")
    == `there is no screen named "A"; the line reads "<U+000C> start A <U+000C>"`
}

test "a tab, a comment, another line or the input's byte-order mark doesn't show the line" {
  text = each("start\tA", "start A # \u{a0}", "start A\nscreen B\u{a0} 1 MB", "\u{feff}start A")
  expect refusal(text) == `there is no screen named "A"`
  expect refusal("\u{feff}\u{feff}x") is some(message)
    and message.ends_with(`found "<U+FEFF>x"; the line reads "<U+FEFF>x"`)
}

test "having no screens is no line's fault" {
  expect refusal(each("", "\u{c}")) == "there are no screens"
}
