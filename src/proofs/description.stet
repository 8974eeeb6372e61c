// Why the reader gives the app that was written: after each line, the draft has all that the lines
// so far say and nothing else, and by the last one every numbered name has its screen.
part of description

// Each name's id is its position in the map.
spec fn is_numbered(ids: Map<Text, ScreenId>) -> Bool {
  every name, id in ids { is_named(ids.keys(), id, name) }
}

// Each declared name has an id, which is lower than its position only if some name is repeated.
spec fn has_names(ids: Map<Text, ScreenId>, declared: [[u8]]) -> Bool {
  ids.size <= declared.size and every at in 0..declared.size {
    any id in 0..at + 1 { is_named(ids.keys(), id, first_word(declared[at])) }
  }
}

spec fn adds_screen(
  ids: Map<Text, ScreenId>,
  before: [Screen],
  after: [Screen],
  text: [u8],
) -> Bool {
  screen = after.last() else return false
  identical(after[..after.size - 1], before)
    and screen.name == first_word(text)
    and memory.kilobytes_in(after_first_word(text)) == screen.cost
    and screen.taps.size == 0
    and screen.handlers.size == 0
    and ids.get(screen.name) is some(id)
    and id >= before.size
}

spec fn adds_action(
  names: [Text],
  before: Map<Text, Action>,
  after: Map<Text, Action>,
  text: [u8],
) -> Bool {
  entries = after.entry_list()
  entry = entries.last() else return false
  identical(entries[..entries.size - 1], before.entry_list())
    and entry.key == cause(text)
    and spells(names, effect(text), entry.value)
}

spec fn adds_tap(ids: Map<Text, ScreenId>, before: [Screen], after: [Screen], text: [u8]) -> Bool {
  last = before.size - 1
  after.size == before.size
    and last >= 0
    and identical(after[..last], before[..last])
    and identical(after[last], Screen { ..before[last], taps: after[last].taps })
    and adds_action(ids.keys(), before[last].taps, after[last].taps, text)
}

spec fn adds_handler(
  ids: Map<Text, ScreenId>,
  before: [Screen],
  after: [Screen],
  text: [u8],
) -> Bool {
  last = before.size - 1
  after.size == before.size
    and last >= 0
    and identical(after[..last], before[..last])
    and identical(after[last], Screen { ..before[last], handlers: after[last].handlers })
    and adds_action(ids.keys(), before[last].handlers, after[last].handlers, text)
}

spec fn chooses(names: [Text], before: ScreenId?, after: ScreenId?, name: [u8]) -> Bool {
  before is none and after is some(screen) and is_named(names, screen, name)
}

// What one line does to a draft.
spec fn takes_in(before: Draft, after: Draft, line: Line) -> Bool {
  names = before.ids.keys()
  (if line.keyword == "start" {
    chooses(names, before.start, after.start, line.rest)
  } else {
    after.start == before.start
  })
    and (if line.keyword == "home" {
      chooses(names, before.home, after.home, line.rest)
    } else {
      after.home == before.home
    })
    and if line.keyword == "screen" {
      adds_screen(before.ids, before.screens, after.screens, line.rest)
    } else if line.keyword == "tap" {
      adds_tap(before.ids, before.screens, after.screens, line.rest)
    } else if line.keyword == "on" {
      adds_handler(before.ids, before.screens, after.screens, line.rest)
    } else {
      identical(after.screens, before.screens)
        and (line.keyword == "" or line.keyword == "start" or line.keyword == "home")
    }
}

spec fn has_chosen(names: [Text], written: [[u8]], choice: ScreenId?) -> Bool {
  screen = choice else return written.size == 0
  written.size == 1 and is_named(names, screen, written[0])
}

spec fn has_read(draft: Draft, lines: [Line]) -> Bool {
  names = draft.ids.keys()
  (every at in 0..lines.size { format.is_understood(lines, at) })
    and format.are_screens(names, lines, draft.screens)
    and (every id in 0..draft.screens.size {
      draft.ids.get(draft.screens[id].name) is some(number) and number >= id
    })
    and has_chosen(names, given(lines, "start"), draft.start)
    and has_chosen(names, given(lines, "home"), draft.home)
}

proof fn nothing_is_on_later_screens(lines: [Line], screen: Int, keyword: [u8]) {
  require screen >= given(lines, "screen").size
  claim given_on(lines, screen, keyword).size == 0
}

proof fn one_more_line(before: Draft, after: Draft, lines: [Line], at: Int) {
  require 0 <= at < lines.size, has_read(before, lines[..at])
  require identical(after.ids, before.ids), takes_in(before, after, lines[at])
  claim has_read(after, lines[..at + 1])

  nothing_is_on_later_screens(lines[..at], before.screens.size, "tap")
  nothing_is_on_later_screens(lines[..at], before.screens.size, "on")
}

proof fn all_lines_read(draft: Draft, lines: [Line], app: App) {
  require has_read(draft, lines), has_names(draft.ids, given(lines, "screen"))
  require identical(app.screens, draft.screens), app.screens.size > 0
  require app.home == (draft.home else 0), app.start == (draft.start else app.home)
  claim format.describes(lines, app)

  prove app.screens.map(screen => screen.name) == draft.ids.keys()
}
