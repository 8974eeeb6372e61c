// What a description's text says. This is the definition that the reader is proved against, and
// none of it runs.
import ./app { Action, App, Screen }
import ./memory

// A line without its comment, split after its first word. A blank one has an empty keyword.
pub spec data Line { keyword: [u8], rest: [u8] }

pub spec fn first_word(text: [u8]) -> [u8] { text.trim().word_list().first() else [] }

pub spec fn after_first_word(text: [u8]) -> [u8] {
  trimmed = text.trim()
  trimmed[min(first_word(text).size, trimmed.size)..].trim()
}

pub spec fn line_of(text: [u8]) -> Line {
  (code, _) = text.cut('#')
  Line { keyword: first_word(code), rest: after_first_word(code) }
}

// A line ends at LF, CR LF or CR, and the first may begin with a byte-order mark.
pub spec fn lines_of(text: [u8]) -> [Line] {
  all = text.replace("\r\n", "\n").replace("\r", "\n").line_list()
  first = all.first() else return []
  ([first.strip_prefix("\u{feff}") else first] + all[1..]).map(line => line_of(line))
}

// The label or the result in "CAUSE -> ACTION".
pub spec fn cause(text: [u8]) -> [u8] {
  arrow = first_split_index(text, "->", 0)
  if arrow < 0 { [] } else { text[..arrow].trim() }
}

// The action's words in "CAUSE -> ACTION".
pub spec fn effect(text: [u8]) -> [[u8]] {
  arrow = first_split_index(text, "->", 0)
  if arrow < 0 { [] } else { text[arrow + 2..].word_list() }
}

pub spec fn is_named(names: [Text], screen: Int, name: [u8]) -> Bool {
  0 <= screen < names.size and names[screen] == name
}

pub spec fn spells(names: [Text], words: [[u8]], action: Action) -> Bool {
  match action {
    :push(screen) => words.size == 2 and words[0] == "push" and is_named(names, screen, words[1])
    :replace(screen) =>
      words.size == 2 and words[0] == "replace" and is_named(names, screen, words[1])
    :return_with(outcome) => words
      == if outcome.size == 0 { ["return"] } else { ["return", outcome] }
    :back_to(screen, outcome) => words.size >= 3
      and words[0] == "back"
      and words[1] == "to"
      and is_named(names, screen, words[2])
      and words[3..] == if outcome.size == 0 { [] } else { ["with", outcome] }
    :home => words == ["home"]
  }
}

// What follows the keyword on each line that has it.
pub spec fn given(lines: [Line], keyword: [u8]) -> [[u8]] {
  claim result.size == lines.count(line => line.keyword == keyword)

  last = lines.last() else return []
  earlier = given(lines[..lines.size - 1], keyword)
  if last.keyword == keyword { earlier + [last.rest] } else { earlier }
}

// The same, for just the lines between one screen's own and the next screen's.
pub spec fn given_on(lines: [Line], screen: Int, keyword: [u8]) -> [[u8]] {
  last = lines.last() else return []
  earlier = given_on(lines[..lines.size - 1], screen, keyword)
  if last.keyword == keyword and given(lines, "screen").size == screen + 1 {
    earlier + [last.rest]
  } else {
    earlier
  }
}

// There's one action for each "CAUSE -> ACTION", in the same order, and no other.
pub spec fn are_actions(names: [Text], written: [[u8]], actions: Map<Text, Action>) -> Bool {
  entries = actions.entry_list()
  entries.size == written.size and every at in 0..entries.size {
    entries[at].key == cause(written[at]) and spells(names, effect(written[at]), entries[at].value)
  }
}

pub spec fn is_screen(names: [Text], lines: [Line], id: Int, screen: Screen) -> Bool {
  declared = given(lines, "screen")
  0 <= id < declared.size
    and screen.name == first_word(declared[id])
    and memory.kilobytes_in(after_first_word(declared[id])) == screen.cost
    and are_actions(names, given_on(lines, id, "tap"), screen.taps)
    and are_actions(names, given_on(lines, id, "on"), screen.handlers)
}

pub spec fn are_screens(names: [Text], lines: [Line], screens: [Screen]) -> Bool {
  screens.size == given(lines, "screen").size
    and every id in 0..screens.size { is_screen(names, lines, id, screens[id]) }
}

// Whether a line is blank or a statement, and has a screen above it if it needs one.
pub spec fn is_understood(lines: [Line], at: Int) -> Bool {
  if not 0 <= at < lines.size { return false }
  keyword = lines[at].keyword
  if keyword == "tap" or keyword == "on" { return given(lines[..at], "screen").size > 0 }
  keyword == "" or keyword == "screen" or keyword == "start" or keyword == "home"
}

// The `start` or the `home` is the screen that its one line names, or the default if there's none.
pub spec fn is_chosen(names: [Text], written: [[u8]], screen: Int, fallback: Int) -> Bool {
  if written.size == 0 { return screen == fallback }
  written.size == 1 and is_named(names, screen, written[0])
}

// The app has all that the lines say, and nothing else.
pub spec fn describes(lines: [Line], app: App) -> Bool {
  names = app.screens.map(screen => screen.name)
  names.size > 0
    and (every a in 0..names.size {
      every b in 0..a { names[a] != names[b] }
    })
    and (every at in 0..lines.size { is_understood(lines, at) })
    and are_screens(names, lines, app.screens)
    and is_chosen(names, given(lines, "home"), app.home, 0)
    and is_chosen(names, given(lines, "start"), app.start, app.home)
}

// A dropped line would make the peak too low. This says that none is, from the line's side: each
// `tap` and each `on` is an action of the nearest screen above it.
pub proof fn no_action_is_dropped(lines: [Line], app: App, at: Int) {
  require describes(lines, app), 0 <= at < lines.size
  require lines[at].keyword == "tap" or lines[at].keyword == "on"

  spec names = app.screens.map(screen => screen.name)
  spec owner = lines[..at].count(line => line.keyword == "screen") - 1
  claim app.screens.get(owner) is some(screen)
    and any key, action in (if lines[at].keyword == "tap" {
      screen.taps
    } else {
      screen.handlers
    }) {
      key == cause(lines[at].rest) and spells(names, effect(lines[at].rest), action)
    }

  line_is_given(lines, at)
  prove is_screen(names, lines, owner, app.screens[owner])
}

proof fn line_is_given(lines: [Line], at: Int) {
  require 0 <= at < lines.size, lines[at].keyword != "screen"

  spec above = given(lines[..at], "screen").size
  claim above <= given(lines, "screen").size
  claim given_on(lines, above - 1, lines[at].keyword).has(lines[at].rest)

  decreases lines.size

  if at < lines.size - 1 { line_is_given(lines[..lines.size - 1], at) }
}
