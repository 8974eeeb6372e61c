// These tests read a report as a developer would, and make its taps on the model phone.
import ./app { Screen }
import ./description
import ./phone { Event, Phone, ample_depth, events_from, explore, ways_back }
import ./samples { Shape, going_back, large_app, sample_app, without_doubts }

fn report_on(app: App) -> Text { write(app, analysis.analyze(app)) }

// The lines below a title. There are none if the report leaves that section out.
fn lines_under(report: Str, title: Str) -> List<Text> {
  for paragraph in report.split_text("\n\n") {
    lines = paragraph.lines()
    if lines[0] == title { return lines[1..].map(line => copy line.trim()) }
  }

  []
}

// Returns what happened during the last tap.
fn follow_steps(edit phone: Phone, app: App, report: Str, title: Str) -> List<Event> {
  steps = lines_under(report, title)
  expect not steps.is_empty()
  var events = List<Event>()
  for index, line in steps {
    if line == "(none)" { continue }
    words = line.words().list()
    expect words[..2] == ["{index + 1}.", "On"]
    expect words[2] == "{app.screens[phone.stack[phone.stack.size - 1]].name},"
    events = match words[3..] {
      ["tap", label] => phone.tap(app, label)
      ["do", "part", number] => follow_steps(edit phone, app, report, "Part {number}:")
      else => panic("that isn't a step")
    }
  }

  events
}

// Expects the taps that are listed for a miss to end in it. Returns whether there are any.
fn check_miss(app: App, report: Str) -> Bool {
  title = report.lines().first_where(line => line.contains(" misses ")) else return false
  var phone = Phone { stack: [app.start] }
  expect follow_steps(edit phone, app, report, title).last()
      is some(:missed(screen, destination, _))
    and title
      == "{app.screens[screen].name} misses {app.screens[destination].name} after these taps from launch:"
  true
}

// Expects the table below a title to list just these screens, in order and with their costs.
fn check_table(app: App, report: Str, title: Str, stack: [Int]) {
  expect lines_under(report, title).map(row => row.words().list().join(" "))
    == stack.map(id => "{app.screens[id].name} {memory.format(app.screens[id].cost)}")
}

fn check_report(app: App) {
  report = report_on(app)
  headline = report.lines()[0]
  var phone = Phone { stack: [app.start] }
  _ = follow_steps(edit phone, app, report, "Taps from launch:")
  can_miss = check_miss(app, report)

  if not headline.starts_with("Unbounded") {
    peak = memory.format(phone.weight(app))
    expect headline
      == if can_miss {
        "Unsure: the stack holds at most {peak} as written, but going back can miss its screen."
      } else if report.contains(" never receives ") {
        "Unsure: the stack holds at most {peak} as written, but a result never arrives."
      } else if report.contains(" is never shown") {
        "Unsure: the stack holds at most {peak} as written, but a screen is never shown."
      } else {
        "Bounded: the stack holds at most {peak}."
      }

    check_table(app, report, "Heaviest stack, bottom first:", phone.stack)
    return
  }

  for _ in 0..3 {
    before = copy phone
    _ = follow_steps(edit phone, app, report, "Then repeat:")
    growth = phone.weight(app) - before.weight(app)
    expect growth > 0
    expect headline == "Unbounded: a loop adds {memory.format(growth)} each time it's repeated."

    // The same screen is on top again, and the table has all that's new beneath it.
    depth = before.stack.size - 1
    top = before.stack[depth]
    added = phone.stack[depth..phone.stack.size - 1]
    expect phone.stack == before.stack[..depth] + added + [top]
    check_table(app, report, "Left beneath {app.screens[top].name} each time:", added)
  }
}

test "the printed taps give the printed numbers" {
  shape = each(Shape.all)
  for seed in 0..2000 { check_report(sample_app(shape, seed)) }
}

// No phone could list these apps' stacks, but each run checks its own answer, and panics if it's
// wrong.
test "a larger app gets an answer too, and its printed taps give the printed numbers" {
  goes_back = each(false, true)
  var bounded_count = 0
  for seed in 0..500 {
    app = if goes_back { going_back(large_app(seed), seed) } else { large_app(seed) }
    check_report(app)
    if analysis.analyze(app).verdict is :bounded(peak, _) and peak.stack.size > 5 {
      bounded_count += 1
    }
  }

  expect 50 < bounded_count < 450  // Deep stacks are well tried, and they aren't all that is.
}

// Tries budgets on each side of the heaviest stack that a phone finds.
fn check_budgets(app: App) {
  plain = report_on(app)
  (headline, some(rest)) = plain.cut('\n') else panic("a report has several lines")
  weights = explore(app, app.start, app.screens.size + 1).map((phone, _) => phone.weight(app))
  heaviest = weights.max() else panic("the first screen is shown")
  peak = memory.format(heaviest)
  for kilobytes in max(heaviest - 1, 1)..=heaviest + 1 {
    allowed = memory.format(kilobytes)
    expected = if headline.starts_with("Unbounded") {
      copy headline
    } else if heaviest > kilobytes {
      "Over budget: the stack can hold {peak}, but only {allowed} is allowed."
    } else if headline.starts_with("Unsure") {
      copy headline
    } else {
      "Within budget: the stack holds at most {peak}, and {allowed} is allowed."
    }

    expect write(app, analysis.analyze(app, Budget { kilobytes })) == "{expected}\n{rest}"
  }
}

test "a budget changes just the first line, which agrees with the stacks that a phone finds" {
  shape = each(Shape.all)
  for seed in 0..1000 { check_budgets(sample_app(shape, seed)) }
}

// Hardly any sample app passes as it's generated, so the tests above seldom see these first lines.
test "an app that leaves no doubt is called bounded or within budget, with the right numbers" {
  shape = each(Shape.all)
  var passing_count = 0
  for seed in 0..1000 {
    app = without_doubts(sample_app(shape, seed))
    check_report(app)
    check_budgets(app)
    if report_on(app).starts_with("Bounded") { passing_count += 1 }
  }

  expect passing_count > 500
}

test "a loop lists every screen that it leaves behind, and none that it replaces" {
  app = description.parse("""
    screen Home 1 MB
      tap people -> push Payee
    screen Payee 20 MB
      tap choose -> push Amount
    screen Amount 300 MB
      tap next -> replace Confirm
    screen Confirm 4.5 MB
      tap pay -> push Receipt
    screen Receipt 50 MB
      tap again -> push Payee
    """)
  report = report_on(app)
  expect report.starts_with("Unbounded: a loop adds 74.5 MB each time it's repeated.")
  expect lines_under(report, "Left beneath Payee each time:")
    == ["Payee     20 MB", "Confirm  4.5 MB", "Receipt   50 MB"]
  check_report(app)
}

// Every character that takes no room or isn't safe to print, and a few ordinary ones of each width.
fn awkward_chars() -> List<Char> {
  var chars = "a\u{e9}\u{a0}\u{3000}\u{5d0}支😀\u{fffd}".char_list()
  for code in 0..=0x10ffff {
    c = Char.of(u32(code)) else continue
    if c is '\t' | '\n' | '\r' | '\u{c}' { continue }  // These would end a name.
    if unicode.char_width(c) == 0 or c.is_unsafe_to_print() { chars.push(c) }
  }

  chars
}

// Expects a table's rows to begin with the names that the taps below a title show, and to end in
// one column.
fn check_names(report: Str, table_title: Str, taps_title: Str) {
  rows = lines_under(report, table_title)
  for index, step in lines_under(report, taps_title) {
    name = step.trim_prefix("{index + 1}. On ").trim_suffix(", tap go")
    expect rows[index].starts_with("{name}  ")
  }

  expect rows.size > 1
  expect rows.all(row => unicode.display_width(row) == unicode.display_width(rows[0]))
}

test "a name is printed in a table just as it is in the taps, and the columns stay in line" {
  pattern = each("%Pay", "P%ay", "Pay%")
  for c in awkward_chars() {
    name = pattern.replace("%", "{c}")
    var app = description.parse("""
      screen First 1 MB
        tap go -> push Second
      screen Second 20 MB
        tap go -> push B
      screen B 3 MB
      """)
    app.screens[0].name = name
    app.screens[1].name = "{name}2"
    check_names(report_on(app), "Heaviest stack, bottom first:", "Taps from launch:")

    app.screens[2].taps["go"] = :push(0)
    report = report_on(app)
    title = report.lines().first_where(line => line.starts_with("Left beneath"))
      else panic("a loop leaves screens behind")
    check_names(report, title, "Then repeat:")
  }
}

// Each level has to finish the next one twice before it returns. Home then pushes `prize`, which
// is the heavy screen Big, the endless screen Feed, or Home itself. Every screen can be shown.
fn doubling_app(levels: Int, prize: Str) -> App {
  var text = "screen Home 1 MB\ntap go -> push A0\non done -> push {prize}\n"
  if prize == "Big" { text.add("screen Big 900 MB\n") }
  if prize == "Feed" { text.add("screen Feed 2 MB\ntap more -> push Feed\n") }
  for level in 0..levels {
    text.add("screen A{level} 1 KB\ntap go -> push A{level + 1}\non done -> replace B{level}\n")
    text.add("screen B{level} 1 KB\ntap go -> push A{level + 1}\non done -> return done\n")
  }

  description.parse(text + "screen A{levels} 1 KB\ntap end -> return done")
}

test "taps that are listed in parts still give the printed numbers" {
  levels = each(0..=9)

  // The long stretch leads to the peak, is inside a loop, or leads to a loop.
  app = doubling_app(levels, each("Big", "Home", "Feed"))
  expect report_on(app).contains("Part 1:") == (levels >= 4)
  check_report(app)
}

test "a budget leaves the parts as they are" {
  app = doubling_app(5, "Big")
  expect report_on(app).starts_with("Bounded") and report_on(app).contains("Part 1:")
  check_budgets(app)
}

test "a doubt leaves the parts as they are" {
  var app = doubling_app(5, "Big")
  parts = lines_under(report_on(app), "Part 1:")
  app.screens.push(Screen { name: "Old", cost: 1 })
  expect report_on(app).starts_with("Unsure") and lines_under(report_on(app), "Part 1:") == parts
  check_report(app)
  check_budgets(app)
}

test "a miss shares its parts with the peak or the loop, and comes before them" {
  (prize, last_title) = each(("Big", "Taps from launch:"), ("Feed", "Left beneath Feed"))
  var app = doubling_app(6, prize)
  app.screens[1].taps["leave"] = :back_to(2, "")
  report = report_on(app)
  titles = report.split_text("\n\n").map(paragraph => copy paragraph.lines()[0])
  at = titles.find("{prize} misses A0 after these taps from launch:") else panic("it can miss")
  expect titles[at - 1].starts_with(last_title) and titles[at + 1] == "Part 1:"
  expect lines_under(report, titles[at])
    == lines_under(report, "Taps from launch:") + ["2. On {prize}, tap leave"]
  check_report(app)
}

test "a miss may need parts when the peak doesn't" {
  var app = doubling_app(6, "Big")
  app.screens[0].handlers["done"] = :back_to(1, "")
  report = report_on(app)
  expect report.contains("Home misses Big after") and report.contains("Part 1:")
  check_report(app)
}

test "a stretch that's needed twice is a part only if it's over 20 taps" {
  tap_count = each(20, 21)
  var text = """
    screen Home 1 MB
      tap first -> push Step1
      on done -> replace Again
    screen Again 1 MB
      tap second -> push Step1
      on done -> push Big
    screen Big 900 MB

    """
  for step in 1..tap_count {
    text.add("screen Step{step} 1 KB\ntap next -> replace Step{step + 1}\n")
  }

  app = description.parse(text + "screen Step{tap_count} 1 KB\ntap end -> return done")
  report = report_on(app)
  expect lines_under(report, "Taps from launch:").size == if tap_count == 20 { 42 } else { 4 }
  expect lines_under(report, "Part 1:").size == if tap_count == 20 { 0 } else { 21 }
  check_report(app)
}

test "a route with more taps than an Int can count gets a short report" {
  var app = doubling_app(200, "Big")
  sure = report_on(app)
  expect sure.lines()[0] == "Bounded: the stack holds at most 901 MB."
  expect sure.lines().size < 2000

  app.screens.push(Screen { name: "Old", cost: 1 })
  unsure = report_on(app)
  expect unsure.lines()[0]
    == "Unsure: the stack holds at most 901 MB as written, but a screen is never shown."
  expect lines_under(unsure, "Not counted:") == ["Old is never shown"]
  expect unsure.lines().size < 2000
}

// The ways that a phone finds out of the flow which starts at a screen, in a report's words.
fn flow_on_phone(app: App, screen: Int) -> List<Text> {
  var results = Set<Text>()
  for phone, _ in explore(app, screen, ample_depth) {
    if phone.result is some(result) and not phone.went_home {
      _ = results.add(if result.is_empty() { "(no result)" } else { result })
    }
  }

  var endings = List<Text>()
  if not results.is_empty() { endings.push("returns {results.keys().sorted().join(", ")}") }
  for (destination, result) in ways_back(app, screen).keys().sorted() {
    endings.push("goes back to {app.screens[destination].name} with {result}".trim_suffix(" with "))
  }

  if endings.is_empty() { endings.push("never returns") }
  endings.map(ending => "{app.screens[screen].name} {ending}")
}

fn check_flows_and_not_counted(app: App) {
  explored = explore(app, app.start, ample_depth)
  events = events_from(app, explored)
  var flows = List<Text>(), not_counted = List<Text>()
  for id, screen in app.screens {
    if events.any((event, _) => event is :pushed(_, target) and target == id) {
      flows.append(flow_on_phone(app, id))
    }

    if not explored.any((phone, _) => phone.stack.last() == id) {
      not_counted.push("{screen.name} is never shown")
      continue
    }

    for result, _ in screen.handlers {
      if not events.has(:received(id, result)) {
        not_counted.push("{screen.name} never receives {result}")
      }
    }

    for destination, other in app.screens {
      if events.any((event, _) => event is :missed(by, to, _) and by == id and to == destination) {
        not_counted.push("{screen.name} can miss {other.name}")
      }
    }
  }

  report = report_on(app)
  expect lines_under(report, "How each nested flow can return:") == flows
  expect lines_under(report, "Not counted:") == not_counted
}

test "the printed flows, and what isn't counted, are just what a phone finds" {
  shape = each(Shape.all)
  for seed in 0..2000 { check_flows_and_not_counted(sample_app(shape, seed)) }
}

test "a flow is listed only if a push that can happen opens it" {
  app = description.parse("""
    screen Home 1 MB
      tap pay -> push Amount
      on never -> push Help
      on ok -> push Help  # Only Confirm receives this.
    screen Amount 1 MB
      tap next -> replace Confirm
    screen Confirm 1 MB
      tap pay -> push Pin
      on ok -> return paid
    screen Pin 1 MB
      tap enter -> return ok
    screen Orphan 1 MB
      tap edit -> push Confirm
      on never -> home
    screen Help 1 MB
    """)
  report = report_on(app)
  expect lines_under(report, "How each nested flow can return:")
    == ["Amount returns paid", "Pin returns ok"]
  expect lines_under(report, "Not counted:") == [
    "Home never receives never",
    "Home never receives ok",
    "Orphan is never shown",
    "Help is never shown",
  ]
}

test "each screen that can miss is listed, even if another is a quicker way to that name" {
  app = description.parse("""
    screen Home 1 MB
      tap a -> push A
    screen Z 1 MB
    screen A 1 MB
      tap self -> back to A
      tap b -> push B
      tap c -> push C
      on done -> back to Z
      on lost -> back to B
    screen B 1 MB
      tap z -> back to Z
      tap other -> back to Z with other
      tap home -> back to Home
    screen C 1 MB
      tap next -> replace D
    screen D 1 MB
      tap end -> back to A with done
    """)
  expect lines_under(report_on(app), "Not counted:")
    == ["Z is never shown", "A never receives lost", "A can miss Z", "A can miss A", "B can miss Z"]
}
