// Writes an analysis for a developer to read.
import printf
import unicode
import ./analysis { Analysis, Judgment }
import ./app { App, Result, ScreenId }
import ./doubts { Doubt }
import ./loops { Loop }
import ./memory { Budget }
import ./misses { Miss }
import ./moves { Move, MoveId, split }
import ./parts
import ./peaks { Peak }

data Section { title: Text, lines: List<Text> }

// What the sections are written from.
type Report {
  app: read App,
  analysis: read Analysis,
  moves: [Move],
  part_numbers: Map<MoveId, Int>,  // for the moves that are listed once, as parts
}

pub fn write(app: App, analysis: Analysis) -> Text {
  moves = analysis.survey.summaries.moves
  report = Report {
    app,
    analysis,
    moves,
    part_numbers: parts.choose(moves, listed_moves(analysis)),
  }

  report.sections().map(each => each.text()).join("\n")
}

// All the moves whose taps the report lists, which share one set of parts.
fn listed_moves(analysis: Analysis) -> List<MoveId> {
  var listed = match analysis.verdict {
    :bounded(peak, _) => copy peak.route
    :unbounded(found) => found.lead_in + found.repeated
  }

  if analysis.miss is some(miss) { listed.extend(miss.steps) }
  listed
}

fn Report.sections(self) -> List<Section> {
  var sections = match @analysis.verdict {
    :bounded(peak, judgment) => @describe_peak(peak, judgment)
    :unbounded(found) => @describe_loop(found)
  }

  if @analysis.miss is some(miss) { sections.push(@describe_miss(miss)) }
  sections.append(@describe_parts())

  flows = @flow_lines()
  if not flows.is_empty() {
    sections.push(section("How each nested flow can return:", flows))
  }

  not_counted = @not_counted_lines()
  if not not_counted.is_empty() { sections.push(section("Not counted:", not_counted)) }
  sections
}

fn Report.describe_peak(self, peak: Peak, judgment: Judgment) -> List<Section> {
  [
    section(headline(peak, judgment), []),
    section("Heaviest stack, bottom first:", @stack_lines(peak.stack)),
    section("Taps from launch:", @tap_lines(peak.route)),
  ]
}

fn headline(peak: Peak, judgment: Judgment) -> Text {
  held = memory.format(peak.kilobytes)
  limit = "the stack holds at most {held}"
  match judgment {
    :sure => "Bounded: {limit}."
    :within_budget(budget) => "Within budget: {limit}, and {describe_budget(budget)}."
    :over_budget(budget) =>
      "Over budget: the stack can hold {held}, but only {describe_budget(budget)}."
    :unsure(doubt) => "Unsure: {limit} as written, but {describe_doubt(doubt)}."
  }
}

fn describe_budget(budget: Budget) -> Text { "{memory.format(budget.kilobytes)} is allowed" }

table describe_doubt(doubt: Doubt) -> Str {
  :miss            => "going back can miss its screen"
  :unfired_handler => "a result never arrives"
  :unshown_screen  => "a screen is never shown"
}

fn Report.describe_loop(self, found: Loop) -> List<Section> {
  [
    section("Unbounded: a loop adds {memory.format(found.growth)} each time it's repeated.", []),
    section("Taps from launch:", @tap_lines(found.lead_in)),
    section("Then repeat:", @tap_lines(found.repeated)),
    section("Left beneath {@name(found.screen)} each time:", @stack_lines(found.left_behind)),
  ]
}

fn Report.describe_miss(self, miss: Miss) -> Section {
  title = "{@name(miss.screen)} misses {@name(miss.destination)} after these taps from launch:"
  section(title, @tap_lines(miss.steps))
}

fn Report.describe_parts(self) -> List<Section> {
  @part_numbers.map((id, number) => {
    (:nested(first, second) | :relayed(first, second)) =
      @moves[id].recipe else panic("a part is longer than one tap")
    section("Part {number}:", @tap_lines([first, second]))
  })
}

fn Report.tap_lines(self, route: [MoveId]) -> List<Text> {
  if route.is_empty() { return ["(none)"] }
  var lines = List<Text>()
  for index, id in split(@moves, route, @part_numbers) {
    move = @moves[id]
    step = if move.recipe is :tap(label) { "tap {label}" } else { "do part {@part_numbers[id]}" }
    lines.push("{index + 1}. On {@name(move.screen)}, {step}")
  }

  lines
}

fn Report.stack_lines(self, stack: [ScreenId]) -> List<Text> {
  var rows = List<List<Text>>()
  for id in stack {
    // The table would drop a direction mark, so replace it first, as the rest of the report does.
    name = printf.replace_control_chars(@name(id))
    rows.push([name, memory.format(@app.screens[id].cost)])
  }

  // `lines` would take a U+FEFF that begins the first name for a byte-order mark, and drop it.
  unicode.format_table(rows, [:left, :right]).trim_suffix("\n").split('\n').map(line => copy line)
}

// A nested flow starts at each screen that the user can push.
fn Report.flow_lines(self) -> List<Text> {
  var pushed = Set<ScreenId>()
  for move in @moves {
    if move.action is :push(target) and @analysis.is_shown[move.screen] { _ = pushed.add(target) }
  }

  var lines = List<Text>()
  for id in pushed.keys().sorted() {
    flow = @name(id)
    summary = @analysis.survey.summaries.by_screen[id]
    if not summary.returns.is_empty() {
      lines.push("{flow} {describe_results(summary.returns.keys().sorted())}")
    } else if summary.goes_back.is_empty() {
      lines.push("{flow} never returns")
    }

    for (destination, result) in summary.goes_back.keys().sorted() {
      ending = if result.is_empty() { "" } else { " with {result}" }
      lines.push("{flow} goes back to {@name(destination)}{ending}")
    }
  }

  lines
}

fn describe_results(results: [Result]) -> Text {
  "returns " + results.map(each => if each.is_empty() { "(no result)" } else { each }).join(", ")
}

// A misspelled result, a forgotten tap or a miss hides screens from the peak, so say what was left
// out.
fn Report.not_counted_lines(self) -> List<Text> {
  survey = @analysis.survey
  missable = @analysis.miss.map(_ => misses.destinations_by_screen(@app, survey))
  var lines = List<Text>()
  for id, screen in @app.screens {
    if not @analysis.is_shown[id] {
      lines.push("{screen.name} is never shown")
      continue
    }

    for result in survey.summaries.unreceived_by(@app, id) {
      lines.push("{screen.name} never receives {result}")
    }

    if missable is some(destinations) {
      for destination in destinations[id] {
        lines.push("{screen.name} can miss {@name(destination)}")
      }
    }
  }

  lines
}

fn Report.name(self, screen: ScreenId) -> Str { @app.screens[screen].name }

fn section(take title: Text, take lines: List<Text>) -> Section { Section { title, lines } }

fn Section.text(self) -> Text {
  var text = "{printf.replace_control_chars(@title)}\n"
  for line in @lines { text.add("  {printf.replace_control_chars(line)}\n") }
  text
}
