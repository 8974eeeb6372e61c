// Which line is refused, when a description has more than one that could be.
import random
import ./description { parse }
import ./mistakes { refusal }
import ./writer { line_ends }

const unknown_statements: List<Text> = [
  "Screen New 1 MB", "tapx -> home", "-> home", "// a comment",
]

// Lines that are wrong wherever they stand.
const wrong_lines: List<Text> = unknown_statements + [
  "screen New",
  "screen New 0 KB",
  "screen New 1 MB extra",
  "screen New 1 MB tap x -> home",
  "tap new",
  "tap new - > home",
  "tap new # -> home",
  "tap new -> home -> home",
  "tap new -> Home",
  "tap new -> push Missing",
  "tap new -> return a b",
  "tap new -> back",
  "tap new -> back to Missing",
  "on new one -> home",
  "on -> home",
  "on new -> replace Missing",
  "start",
  "start Missing",
  "home Missing",
  "home Pay Pay",
]

test "a wrong line is refused wherever it stands, unless a later one may hide its screen" {
  wrong = each(wrong_lines)
  for seed in 0..40 {
    var rng = random.new(seed)
    var lines = writer.decorate(edit rng, writer.statements(edit rng, writer.awkward_app(edit rng)))
    at = [0, rng.between(0, lines.size), lines.size][seed % 3]
    lines.insert(at, wrong)
    var blamed = at + 1
    if rng.chance(0.5) {
      later = wrong_lines[rng.below(wrong_lines.size)]
      lines.push(later)

      // A second `start` or `home` is refused for that, whatever it names.
      keyword = wrong.words().first() else panic("a wrong line isn't blank")
      is_repeat =
        keyword is "start" | "home" and lines[..at].any(line => line.words().first() == keyword)
      if wrong.ends_with("Missing") and not is_repeat and unknown_statements.has(later) {
        blamed = lines.size
      }
    }

    expect parse(lines.join(line_ends[rng.below(line_ends.size)])) fails Mistake { line, .. }
      and line == blamed
  }
}

test "of lines whose keywords are damaged, the first is blamed, and never one that's fine" {
  damage = each("x", "\u{feff}", "\u{a0}", "- ")
  for seed in 0..30 {
    var rng = random.new(seed)
    lines = writer.statements(edit rng, writer.awkward_app(edit rng))
    for at in 0..lines.size {
      var damaged = copy lines
      for index in [at, rng.between(at, lines.size - 1)] { damaged[index] = damage + lines[index] }
      expect parse("# An app.\n" + damaged.join("\n")) fails Mistake {
        line,
        problem: :unknown_statement(_),
        ..,
      } and line == at + 2
    }
  }
}

test "a line that's blamed in place of a missing screen gets the message that it has alone" {
  later = each("Screen B 1 MB", "screen\u{a0}B 1 MB", "\u{feff}# a comment", "x # a\u{2028}b")
  expect refusal("start B\nscreen A 0 MB\n\n# fine\n{later}\ny") == refusal("\n\n\n\n{later}")
}

test "a lookalike is still blamed, whatever a later line begins with" {
  expect refusal("start A\u{200b}\noops\nscreen A 1 MB")
    == `1: "A<U+200B>" looks like "A" on line 3, but is spelled differently`
}
