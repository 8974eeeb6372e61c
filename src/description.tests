import random
import ./writer

const payments = """
  # The app opens on a splash screen.
  start Splash

  screen Home 12 MB
    tap Send money -> push Amount  # A label may have spaces.
    on paid -> home

  screen Amount 800KB
    tap Pay->return paid
    tap Back -> return

  screen Splash 2.5 MB
    tap Continue -> replace Home
  """

test "a description gives screens, taps and handlers" {
  expect parse(payments) == App {
    screens: [
      Screen {
        name: "Home",
        cost: 12_000,
        taps: Map.of_pairs([("Send money", :push(1))]),
        handlers: Map.of_pairs([("paid", :home)]),
      },
      Screen {
        name: "Amount",
        cost: 800,
        taps: Map.of_pairs([("Pay", :return_with("paid")), ("Back", :return_with(""))]),
      },
      Screen { name: "Splash", cost: 2500, taps: Map.of_pairs([("Continue", :replace(0))]) },
    ],
    start: 2,
    home: 0,
  }
}

test "the app starts at home, which is the first screen unless it's named" {
  screens = "screen A 1 MB\nscreen B 1 MB\n"
  expect parse(screens) is App { start: 0, home: 0, .. }
  expect parse("{screens}home B") is App { start: 1, home: 1, .. }
  expect parse("{screens}home B\nstart A") is App { start: 0, home: 1, .. }
}

test "tabs, other line ends and a byte-order mark change nothing" {
  expect parse("\u{feff}" + payments.replace("\n", each("\r\n", "\r"))) == parse(payments)
  expect parse("screen\tA\t1\tMB\n\ttap\tx\t->\tpush\tA") == parse("screen A 1 MB\ntap x -> push A")
}

fn mistake(text: Str) -> Text {
  _ = parse(text) catch e { return "{e.line}: {e.message()}" }
  "accepted"
}

test "a mistake in a screen is refused with its line" {
  expect mistake("# nothing") == "1: there are no screens"
  expect mistake("\nscren A") == `2: expected screen, tap, on, start or home, but found "scren"`
  expect parse("screen A 1 MB\r\n\r\noops") fails Mistake { line: 3, .. }
  expect mistake("screen") == `1: expected a name of one word, but found ""`
  expect parse(each("screen A", "screen A 0 MB", "screen A B 1 MB")) fails Mistake {
    line: 1,
    problem: :bad_cost,
    ..,
  }

  expect mistake("screen A 1 MB\nscreen A 2 MB") == `2: "screen A" is given twice`
  expect mistake("start B\nscreen A 1 MB") == `1: there is no screen named "B"`
  expect mistake("screen A 1 MB\nhome A\nhome A") == `3: "home" is given twice`
  expect mistake("screen A 1 MB\nstart A\nstart A") == `3: "start" is given twice`
}

test "a mistake in an action is refused with its line" {
  a = "screen A 1 MB\n"
  expect parse(each("tap x -> home\n{a}", "on x -> home\n{a}")) fails Mistake {
    line: 1,
    problem: :outside_screen,
    ..,
  }

  expect parse(a + each("tap x", "tap -> home", "on -> home")) fails Mistake {
    line: 2,
    problem: :bad_trigger,
    ..,
  }

  expect parse(
    a + "tap x -> " + each("", "push", "push A A", "pop", "home A", "return a b")
  ) fails Mistake { line: 2, problem: :bad_action, .. }
  expect mistake("{a}tap x -> replace a") == `2: there is no screen named "a"`
  expect mistake("{a}on a b -> home") == `2: expected a name of one word, but found "a b"`
  expect mistake("{a}tap x -> home\ntap x -> return") == `3: "tap x" is given twice`
  expect mistake("{a}on x -> home\non x -> return") == `3: "on x" is given twice`
}

test "`back to` takes a screen, and may take a result" {
  app = parse("screen A 1 MB\ntap x -> back to with\non y -> back to A with z\nscreen with 1 MB")
  expect app.screens[0].taps["x"] == :back_to(1, "")
  expect app.screens[0].handlers["y"] == :back_to(0, "z")
}

test "an unknown screen or any other form of `back` is refused with its line" {
  line = "screen A 1 MB\n{each("tap", "on")} x -> back"
  expect mistake("{line} to B{each("", " with ok")}") == `2: there is no screen named "B"`
  rest =
    each("", "A", "to", "To A", "with ok", "to A ok", "to A with", "to A and ok", "to A with o k")
  expect parse("{line} {rest}") fails Mistake { line: 2, problem: :bad_action, .. }
}

test "a byte that isn't UTF-8 is refused with its line, even in a comment" {
  end = each("\n", "\r\n", "\r")
  before = each("", "tap Re", "# Re")
  latin1_c_cedilla: [u8] = [0xe7]
  bytes = concat(["screen Reçu 1 MB{end}{end}{before}", latin1_c_cedilla, "u -> home{end}"])
  expect decode(bytes) fails Mistake { line: 3, problem: :not_utf8, .. }
}

test "a comment can't hide a statement behind a soft line break" {
  soft = each("\u{b}", "\u{c}", "\u{85}", "\u{2028}", "\u{2029}")
  expect mistake("screen A 1 MB\n#{each("", " the loop")}{soft}tap again -> push A")
    == "2: a comment has a soft line break, which doesn't end it"
  expect parse("screen A 1 MB # first{soft}tap again -> push A") fails Mistake { line: 1, .. }
  expect parse("screen A 1 MB\ntap x -> return{soft}tap y -> push A") fails Mistake { line: 2, .. }
  expect mistake("# page one\u{c}\n\u{c}\nscreen A 1 MB") == "accepted"
}

// This app grows forever if Pin's result is the one that Pay waits for.
fn pay_and_pin(awaited: Str, returned: Str) -> Text {
  """
    screen Pay 1 MB
      tap Send -> push Pin
      on {awaited} -> push Pay
    screen Pin 1 MB
      tap Enter -> return {returned} # the PIN is right
    """
}

test "a result can't miss its `on` by a difference that nobody can see" {
  (plain, odd) = each(("ok", "ok\u{a0}"), ("ok", "\u{200b}ok"), ("re\u{e7}u", "rec\u{327}u"))
  expect parse(pay_and_pin(plain, odd)) fails Mistake { line: 5, .. }
  expect parse(pay_and_pin(odd, plain)) fails Mistake { line: 5, .. }
}

test "a refusal shows the characters that can't be seen" {
  expect mistake(pay_and_pin("ok", "ok\u{a0}"))
    == `5: "ok<U+00A0>" looks like "ok" on line 3, but is spelled differently`
  expect mistake(pay_and_pin("ok", "\u{200b}")) == `5: "<U+200B>" has no character that can be seen`
}

test "words may look alike where one couldn't be taken for the other" {
  expect parse("screen A 1 MB\ntap Go -> home\nscreen B 1 MB\ntap Go\u{a0} -> home") succeeds
  expect parse("screen ok\u{200b} 1 MB\ntap ok\u{a0} -> return ok") succeeds
  expect parse(pay_and_pin("re\u{e7}u", each("Re\u{e7}u", "recu", "re\u{a0}\u{e7}u"))) succeeds
}

test "a damaged description is refused, or names only screens that exist" (at: u16, byte: u8?) {
  var bytes = copy payments.bytes
  index = Int(at) % bytes.size
  if byte is some(new) { bytes[index] = new } else { bytes.truncate(index) }
  app = parse(bytes.utf8_lossy()) catch _ { return }

  expect app.start < app.screens.size and app.home < app.screens.size
  for screen in app.screens {
    for action in screen.taps.values() + screen.handlers.values() {
      if action is :push(target) | :replace(target) | :back_to(target, _) {
        expect target < app.screens.size
      }
    }
  }
}

const line_ends: List<Text> = ["\n", "\r\n", "\r"]

fn check_reads_back(seed: Int) {
  var rng = random.new(seed)
  written = writer.awkward_app(edit rng)
  var text: Text = if rng.chance(0.2) { "\u{feff}" } else { "" }
  for index, line in writer.decorate(edit rng, writer.statements(edit rng, written)) {
    if index > 0 { text.add(line_ends[rng.below(line_ends.size)]) }
    text.add(line)
  }

  if rng.chance(0.5) { text.add("\n") }
  expect parse(text) == written
}

test "an app reads back as it was written, however it's laid out" {
  for seed in 0..1000 { check_reads_back(seed) }
}

test "the same holds for any seed" (seed: u32) { check_reads_back(seed) }

const unknown_statements: List<Text> = [
  "Screen New 1 MB", "tapx -> home", "-> home", "// a comment",
]

// Lines that are wrong wherever they stand.
const wrong_lines: List<Text> = unknown_statements + [
  "screen New",
  "screen New 0 KB",
  "screen New 1 MB extra",
  "screen New 1 MB tap x -> home",
  "tap new",
  "tap new - > home",
  "tap new # -> home",
  "tap new -> home -> home",
  "tap new -> Home",
  "tap new -> push Missing",
  "tap new -> return a b",
  "tap new -> back",
  "tap new -> back to Missing",
  "on new one -> home",
  "on -> home",
  "on new -> replace Missing",
  "start",
  "start Missing",
  "home Missing",
  "home Pay Pay",
]

test "a wrong line is refused wherever it stands, unless a later one may hide its screen" {
  wrong = each(wrong_lines)
  for seed in 0..40 {
    var rng = random.new(seed)
    var lines = writer.decorate(edit rng, writer.statements(edit rng, writer.awkward_app(edit rng)))
    at = [0, rng.between(0, lines.size), lines.size][seed % 3]
    lines.insert(at, wrong)
    var blamed = at + 1
    if rng.chance(0.5) {
      later = wrong_lines[rng.below(wrong_lines.size)]
      lines.push(later)

      // A second `start` or `home` is refused for that, whatever it names.
      keyword = wrong.words().first() else panic("a wrong line isn't blank")
      is_repeat =
        keyword is "start" | "home" and lines[..at].any(line => line.words().first() == keyword)
      if wrong.ends_with("Missing") and not is_repeat and unknown_statements.has(later) {
        blamed = lines.size
      }
    }

    expect parse(lines.join(line_ends[rng.below(line_ends.size)])) fails Mistake { line, .. }
      and line == blamed
  }
}

test "of lines whose keywords are damaged, the first is blamed, and never one that's fine" {
  damage = each("x", "\u{feff}", "\u{a0}", "- ")
  for seed in 0..30 {
    var rng = random.new(seed)
    lines = writer.statements(edit rng, writer.awkward_app(edit rng))
    for at in 0..lines.size {
      var damaged = copy lines
      for index in [at, rng.between(at, lines.size - 1)] { damaged[index] = damage + lines[index] }
      expect parse("# An app.\n" + damaged.join("\n")) fails Mistake {
        line,
        problem: :unknown_statement(_),
        ..,
      } and line == at + 2
    }
  }
}

test "a line that's blamed in place of a missing screen gets the message that it has alone" {
  later = each("Screen B 1 MB", "screen\u{a0}B 1 MB", "\u{feff}# a comment", "x # a\u{2028}b")
  expect mistake("start B\nscreen A 0 MB\n\n# fine\n{later}\ny") == mistake("\n\n\n\n{later}")
}

test "a lookalike is still blamed, whatever a later line begins with" {
  expect mistake("start A\u{200b}\noops\nscreen A 1 MB")
    == `1: "A<U+200B>" looks like "A" on line 3, but is spelled differently`
}

test "any statement that's given twice is refused, and doesn't replace the first" {
  for seed in 0..30 {
    var rng = random.new(seed)
    lines = writer.statements(edit rng, writer.awkward_app(edit rng))
    for at, repeated in lines {
      var doubled = copy lines
      doubled.insert(at + 1, repeated)
      expect parse(doubled.join("\n")) fails Mistake { line, problem: :repeated(_), .. }
        and line == at + 2
    }
  }
}
