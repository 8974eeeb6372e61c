// Descriptions that spell one word in two ways which look the same. The disguises are listed by
// hand, and owe nothing to the reader's idea of what can be seen.
import random
import ./description { parse }
import ./mistakes { Mistake, refusal }

// This app grows forever if Pin's result is the one that Pay waits for.
fn pay_and_pin(awaited: Str, returned: Str) -> Text {
  """
    screen Pay 1 MB
      tap Send -> push Pin
      on {awaited} -> push Pay
    screen Pin 1 MB
      tap Enter -> return {returned} # the PIN is right
    """
}

test "a result can't miss its `on` by a difference that nobody can see" {
  (plain, odd) = each(("ok", "ok\u{a0}"), ("ok", "\u{200b}ok"), ("re\u{e7}u", "rec\u{327}u"))
  expect parse(pay_and_pin(plain, odd)) fails Mistake { line: 5, .. }
  expect parse(pay_and_pin(odd, plain)) fails Mistake { line: 5, .. }
}

test "a refusal shows the characters that can't be seen" {
  expect refusal(pay_and_pin("ok", "ok\u{a0}"))
    == `5: "ok<U+00A0>" looks like "ok" on line 3, but is spelled differently`
  expect refusal(pay_and_pin("ok", "\u{200b}")) == `5: "<U+200B>" has no character that can be seen`
}

test "words may look alike where one couldn't be taken for the other" {
  expect parse("screen A 1 MB\ntap Go -> home\nscreen B 1 MB\ntap Go\u{a0} -> home") succeeds
  expect parse("screen ok\u{200b} 1 MB\ntap ok\u{a0} -> return ok") succeeds
  expect parse(pay_and_pin("re\u{e7}u", each("Re\u{e7}u", "recu", "re\u{a0}\u{e7}u"))) succeeds
}

// Each row is one word, with its accents typed in different ways.
const words: List<List<Text>> = [
  ["ok"],
  ["支払い"],
  ["re\u{e7}u", "rec\u{327}u"],
  ["h\u{1ec7}t", "he\u{323}\u{302}t", "he\u{302}\u{323}t", "h\u{ea}\u{323}t"],
  ["\u{d655}\u{c778}", "\u{1112}\u{116a}\u{11a8}\u{110b}\u{1175}\u{11ab}"],
  ["no\u{a0}pin", "no\u{202f}pin"],
]

// Spaces and soft line breaks, which can't be seen at the ends of a word.
const blanks = "\u{b}\u{85}\u{a0}\u{2003}\u{2009}\u{2028}\u{2029}\u{202f}\u{3000}"

// These can't be seen anywhere in it.
const unseen =
  "\u{0}\u{1a}\u{7f}\u{ad}\u{61c}\u{200b}\u{200d}\u{200f}\u{202c}\u{2060}\u{fe0f}\u{feff}"

fn disguise(edit rng: random.Rng, word: Str) -> Text {
  var chars = word.char_list()
  hidden = unseen.char_list()
  spaces = blanks.char_list()
  if rng.chance(0.3) { chars.insert(0, spaces[rng.below(spaces.size)]) }
  if rng.chance(0.3) { chars.push(spaces[rng.below(spaces.size)]) }
  while rng.chance(0.4) {
    chars.insert(rng.between(0, chars.size), hidden[rng.below(hidden.size)])
  }

  chars.map(c => "{c}").join("")
}

// The places where two words have to be told apart, with % for each word and * for a second screen.
const places: List<(Text, Text)> = [
  ("screen % 1 MB", "screen % 2 MB"),
  ("tap % -> home", "tap % -> return"),
  ("on % -> home", "on % -> return"),
  ("on % -> home", "*tap b -> return %"),
  ("on % -> home", "*on b -> return %"),
  ("on % -> home", "*on % -> home"),
  ("tap a -> return %", "*on % -> home"),
  ("on a -> return %", "*on % -> home"),
  ("tap a -> return %", "tap b -> return %"),
  ("on % -> home", "*tap b -> back to First with %"),
  ("on a -> back to First with %", "*on % -> home"),
  ("tap a -> back to First with %", "tap b -> return %"),
]

fn describe(place: (Text, Text), first: Str, second: Str) -> Text {
  later = place.1.replace("*", "screen Second 1 MB\n").replace("%", second)
  "screen First 1 MB\n{place.0.replace("%", first)}\n{later}"
}

fn check_spellings(seed: Int) {
  var rng = random.new(seed)
  row = rng.below(words.size)
  first = disguise(edit rng, words[row][rng.below(words[row].size)])
  second = disguise(edit rng, words[row][rng.below(words[row].size)])
  other = disguise(edit rng, words[(row + 1) % words.size][0])
  for place in places {
    expect parse(describe(place, first, other)) succeeds
    if first == second { continue }
    text = describe(place, first, second)
    expect parse(text) fails Mistake { line, .. } and line == text.lines().size
  }

  // However odd a spelling is, it's fine if it's the only one.
  app = parse(describe(("on % -> home", "*tap b -> return %"), first, first))
  expect app.screens[0].handlers.has(first) and app.screens[1].taps["b"] == :return_with(first)
}

test "two words are refused if they only look the same, and accepted if they look different" {
  for seed in 0..500 { check_spellings(seed) }
}

test "two words are told apart by their looks for any seed" (seed: u32) { check_spellings(seed) }

test "a word that can't be seen at all is refused" {
  word = "{each((blanks + unseen).char_list())}"
  line = each(
    "screen % 1 MB",
    "tap % -> home",
    "on % -> home",
    "tap a -> return %",
    "tap a -> back to First with %",
  )
  expect parse("screen First 1 MB\n{line.replace("%", word)}") fails Mistake { line: 2, .. }
}

// Each way that a line can name a screen.
const references: List<Text> = [
  "start %",
  "home %",
  "tap a -> push %",
  "tap a -> replace %",
  "tap a -> back to %",
  "tap a -> back to % with done",
  "on a -> push %",
  "on a -> replace %",
  "on a -> back to %",
  "on a -> back to % with done",
]

test "a name that's spelled like no screen cites the first that it looks like, if there is one" {
  reference = each(references)
  for seed in 0..200 {
    var rng = random.new(seed)
    row = rng.below(words.size)
    ways = List.filled_by(3, _ => disguise(edit rng, words[row][rng.below(words[row].size)]))
    (named, first, second) = (ways[0], ways[1], ways[2])
    if named == first or named == second { continue }

    other = disguise(edit rng, words[(row + 1) % words.size][0])
    naming = "screen {other} 1 MB\n{reference.replace("%", named)}\n"
    (text, line, cited) = if rng.chance(0.5) {
      ("{naming}screen {first} 1 MB\n", 2, 3)
    } else {
      ("screen {first} 1 MB\n{naming}", 3, 1)
    }

    expect parse("{text}screen {second} 1 MB") fails Mistake { line: refused, problem, .. }
      and refused == line
      and problem == :lookalike(named, Sighting { word: first, line: cited })
    expect parse(naming) fails Mistake { line: 2, problem: :unknown_screen(_), .. }
    expect parse("{naming}screen {named} 1 MB") succeeds
  }
}

test "a name doesn't look like a result, a label or a `screen` line that has no name" {
  text = "screen First 1 MB\ntap ok -> return ok\nstart {each("ok", "")}\u{200b}\nscreen"
  expect parse(text) fails Mistake { line: 3, problem: :unknown_screen(_), .. }
}
