// Writes an analysis for a developer to read.
import printf
import unicode
import ./analysis { Analysis, Judgment }
import ./app { App, Result, ScreenId }
import ./doubts { Doubt }
import ./loops { Loop }
import ./memory { Budget }
import ./misses { Miss }
import ./moves { Move, MoveId, split }
import ./parts
import ./peaks { Peak }

data Section { title: Text, lines: List<Text> }

pub fn write(app: App, analysis: Analysis) -> Text {
  moves = analysis.survey.summaries.moves
  numbers = parts.choose(moves, listed_moves(analysis))
  var sections = match analysis.verdict {
    :bounded(peak, judgment) => describe_peak(app, moves, peak, numbers, judgment)
    :unbounded(found) => describe_loop(app, moves, found, numbers)
  }

  if analysis.miss is some(miss) { sections.push(describe_miss(app, moves, miss, numbers)) }
  sections.append(describe_parts(app, moves, numbers))

  flows = flow_lines(app, analysis)
  if not flows.is_empty() {
    sections.push(section("How each nested flow can return:", flows))
  }

  not_counted = not_counted_lines(app, analysis)
  if not not_counted.is_empty() { sections.push(section("Not counted:", not_counted)) }
  sections.map(each => each.text()).join("\n")
}

fn headline(peak: Peak, judgment: Judgment) -> Text {
  held = memory.format(peak.kilobytes)
  limit = "the stack holds at most {held}"
  match judgment {
    :sure => "Bounded: {limit}."
    :within_budget(budget) => "Within budget: {limit}, and {describe_budget(budget)}."
    :over_budget(budget) =>
      "Over budget: the stack can hold {held}, but only {describe_budget(budget)}."
    :unsure(doubt) => "Unsure: {limit} as written, but {describe_doubt(doubt)}."
  }
}

fn describe_budget(budget: Budget) -> Text { "{memory.format(budget.kilobytes)} is allowed" }

table describe_doubt(doubt: Doubt) -> Str {
  :miss            => "going back can miss its screen"
  :unfired_handler => "a result never arrives"
  :unshown_screen  => "a screen is never shown"
}

// All the moves whose taps the report lists, which share one set of parts.
fn listed_moves(analysis: Analysis) -> List<MoveId> {
  var listed = match analysis.verdict {
    :bounded(peak, _) => copy peak.route
    :unbounded(found) => found.lead_in + found.repeated
  }

  if analysis.miss is some(miss) { listed.extend(miss.steps) }
  listed
}

fn describe_peak(
  app: App,
  moves: [Move],
  peak: Peak,
  numbers: Map<MoveId, Int>,
  judgment: Judgment,
) -> List<Section> {
  [
    section(headline(peak, judgment), []),
    section("Heaviest stack, bottom first:", stack_lines(app, peak.stack)),
    section("Taps from launch:", tap_lines(app, moves, peak.route, numbers)),
  ]
}

fn describe_loop(app: App, moves: [Move], found: Loop, numbers: Map<MoveId, Int>) -> List<Section> {
  name = app.screens[found.screen].name
  [
    section("Unbounded: a loop adds {memory.format(found.growth)} each time it's repeated.", []),
    section("Taps from launch:", tap_lines(app, moves, found.lead_in, numbers)),
    section("Then repeat:", tap_lines(app, moves, found.repeated, numbers)),
    section("Left beneath {name} each time:", stack_lines(app, found.left_behind)),
  ]
}

fn describe_miss(app: App, moves: [Move], miss: Miss, numbers: Map<MoveId, Int>) -> Section {
  what = "{app.screens[miss.screen].name} misses {app.screens[miss.destination].name}"
  section("{what} after these taps from launch:", tap_lines(app, moves, miss.steps, numbers))
}

fn describe_parts(app: App, moves: [Move], numbers: Map<MoveId, Int>) -> List<Section> {
  numbers.map((id, number) => {
    (:nested(first, second) | :relayed(first, second)) =
      moves[id].recipe else panic("a part is longer than one tap")
    section("Part {number}:", tap_lines(app, moves, [first, second], numbers))
  })
}

fn tap_lines(app: App, moves: [Move], route: [MoveId], numbers: Map<MoveId, Int>) -> List<Text> {
  if route.is_empty() { return ["(none)"] }
  var lines = List<Text>()
  for index, id in split(moves, route, numbers) {
    step = if moves[id].recipe is :tap(label) { "tap {label}" } else { "do part {numbers[id]}" }
    lines.push("{index + 1}. On {app.screens[moves[id].screen].name}, {step}")
  }

  lines
}

fn stack_lines(app: App, stack: [ScreenId]) -> List<Text> {
  var rows = List<List<Text>>()
  for id in stack {
    // The table would drop a direction mark, so replace it first, as the rest of the report does.
    name = printf.replace_control_chars(app.screens[id].name)
    rows.push([name, memory.format(app.screens[id].cost)])
  }

  // `lines` would take a U+FEFF that begins the first name for a byte-order mark, and drop it.
  unicode.format_table(rows, [:left, :right]).trim_suffix("\n").split('\n').map(line => copy line)
}

// A nested flow starts at each screen that the user can push.
fn flow_lines(app: App, analysis: Analysis) -> List<Text> {
  survey = analysis.survey
  var pushed = Set<ScreenId>()
  for move in survey.summaries.moves {
    if move.action is :push(target) and analysis.is_shown[move.screen] { _ = pushed.add(target) }
  }

  var lines = List<Text>()
  for id in pushed.keys().sorted() {
    flow = app.screens[id].name
    summary = survey.summaries.by_screen[id]
    if not summary.returns.is_empty() {
      lines.push("{flow} {describe_results(summary.returns.keys().sorted())}")
    } else if summary.goes_back.is_empty() {
      lines.push("{flow} never returns")
    }

    for (destination, result) in summary.goes_back.keys().sorted() {
      ending = if result.is_empty() { "" } else { " with {result}" }
      lines.push("{flow} goes back to {app.screens[destination].name}{ending}")
    }
  }

  lines
}

fn describe_results(results: [Result]) -> Text {
  "returns " + results.map(each => if each.is_empty() { "(no result)" } else { each }).join(", ")
}

// A misspelled result, a forgotten tap or a miss hides screens from the peak, so say what was left
// out.
fn not_counted_lines(app: App, analysis: Analysis) -> List<Text> {
  survey = analysis.survey
  missable = analysis.miss.map(_ => misses.destinations_by_screen(app, survey))
  var lines = List<Text>()
  for id, screen in app.screens {
    if not analysis.is_shown[id] {
      lines.push("{screen.name} is never shown")
      continue
    }

    for result in survey.summaries.unreceived_by(app, id) {
      lines.push("{screen.name} never receives {result}")
    }

    if missable is some(destinations) {
      for destination in destinations[id] {
        lines.push("{screen.name} can miss {app.screens[destination].name}")
      }
    }
  }

  lines
}

fn section(take title: Text, take lines: List<Text>) -> Section { Section { title, lines } }

fn Section.text(self) -> Text {
  var text = "{printf.replace_control_chars(@title)}\n"
  for line in @lines { text.add("  {printf.replace_control_chars(line)}\n") }
  text
}
