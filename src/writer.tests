// Writes an app as a description, in any of the ways that README.md allows, so that a test can read
// it back. It's written from the format, and calls nothing of the reader.
import random
import ./app { Action, App, Screen }

pub const line_ends: List<Text> = ["\n", "\r\n", "\r"]

// Words that a careless reader could take for a keyword, a cost or one another.
const words: List<Text> = [
  "Pay",
  "pay",
  "PAY",
  "Pay2",
  "P",
  "screen",
  "tap",
  "on",
  "start",
  "home",
  "push",
  "replace",
  "return",
  "back",
  "to",
  "with",
  "12",
  "MB",
  "5KB",
  "a-",
  ">",
  "//",
  ";",
  "\"a\"",
  "Reçu",
  "支払い",
  "no\u{a0}break",
]

// An app of up to a dozen screens. Any action is as likely as another, since it's never analyzed.
pub fn awkward_app(edit rng: random.Rng) -> App {
  names = rng.sample(words, rng.between(1, 12))
  var screens = List<Screen>()
  for name in names {
    most = [9, 2000, 1_000_000_000][rng.below(3)]
    var screen = Screen { name, cost: rng.between(1, most) }
    for _ in 0..rng.below(12) {
      label = rng.sample(words, rng.between(1, 3)).join([" ", "  "][rng.below(2)])
      screen.taps[label] = any_action(edit rng, names.size)
    }

    for result in rng.sample(words, rng.below(10)) {
      screen.handlers[result] = any_action(edit rng, names.size)
    }

    screens.push(screen)
  }

  App { screens, start: rng.below(names.size), home: rng.below(names.size) }
}

fn any_action(edit rng: random.Rng, screen_count: Int) -> Action {
  match rng.below(7) {
    0 => :push(rng.below(screen_count))
    1 => :replace(rng.below(screen_count))
    2 => :return_with(words[rng.below(words.size)])
    3 => :return_with("")
    4 => :back_to(rng.below(screen_count), words[rng.below(words.size)])
    5 => :back_to(rng.below(screen_count), "")
    else => :home
  }
}

// One line for each statement, with no comments or indenting.
pub fn statements(edit rng: random.Rng, app: App) -> List<Text> {
  var lines = List<Text>()
  for screen in app.screens {
    lines.push(spaced(edit rng, ["screen", screen.name, amount(edit rng, screen.cost)]))
    var actions = List<Text>()
    for label, action in screen.taps { actions.push(trigger(edit rng, app, "tap", label, action)) }
    for result, action in screen.handlers {
      actions.push(trigger(edit rng, app, "on", result, action))
    }

    rng.shuffle(edit actions)
    lines.append(actions)
  }

  // These may go anywhere, even among a screen's actions, and may be left out if they're the
  // default.
  if app.home != 0 or rng.chance(0.5) {
    line = spaced(edit rng, ["home", app.screens[app.home].name])
    lines.insert(rng.between(0, lines.size), line)
  }

  if app.start != app.home or rng.chance(0.5) {
    line = spaced(edit rng, ["start", app.screens[app.start].name])
    lines.insert(rng.between(0, lines.size), line)
  }

  lines
}

fn amount(edit rng: random.Rng, kilobytes: Int) -> Text {
  if rng.chance(0.5) { return "{kilobytes}{padding(edit rng)}KB" }
  var number = "{kilobytes / 1000}.{(kilobytes % 1000).zero_pad(3)}"
  while number.has('.') and (number.ends_with("0") or number.ends_with(".")) { _ = number.pop() }
  "{number}{padding(edit rng)}MB"
}

fn trigger(edit rng: random.Rng, app: App, keyword: Str, cause: Str, action: Action) -> Text {
  effect = match action {
    :push(target) => spaced(edit rng, ["push", app.screens[target].name])
    :replace(target) => spaced(edit rng, ["replace", app.screens[target].name])
    :return_with(result) => spaced(edit rng, ["return", result])
    :back_to(target, result) => {
      with_word = if result.is_empty() { "" } else { "with" }
      spaced(edit rng, ["back", "to", app.screens[target].name, with_word, result])
    }
    :home => "home"
  }

  "{spaced(edit rng, [keyword, cause])}{padding(edit rng)}->{padding(edit rng)}{effect}"
}

fn spaced(edit rng: random.Rng, pieces: [Str]) -> Text {
  pieces.join([" ", "\t", "   "][rng.below(3)])
}

fn padding(edit rng: random.Rng) -> Text { ["", " ", "  ", "\t"][rng.below(4)] }

// Comments that would change the app if they were read.
const comments: List<Text> = ["#", "# screen Extra 1 MB", "#tap x -> home", "## -> # home Pay"]

// The same statements, with indenting, comments and blank lines.
pub fn decorate(edit rng: random.Rng, lines: [Text]) -> List<Text> {
  var decorated = List<Text>()
  for line in lines {
    while rng.chance(0.2) { decorated.push(ending(edit rng)) }
    decorated.push("{padding(edit rng)}{line}{ending(edit rng)}")
  }

  decorated
}

fn ending(edit rng: random.Rng) -> Text {
  comment = if rng.chance(0.3) { comments[rng.below(comments.size)] } else { "" }
  "{padding(edit rng)}{comment}"
}
