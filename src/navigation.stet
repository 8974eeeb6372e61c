// What taps do to a real stack. This is the definition that every claim about a verdict refers to,
// and none of it runs.
//
// A stack lists its screens from the bottom. It becomes empty if the app closes or a tap isn't on
// the top screen, and then stays so. Taps that leave anything on the stack were thus all possible.
import ./app { Action, App }

// Any number of taps. A claim about every `List` would leave out routes too long to hold in one.
pub spec data Taps { labels: [Text] }

pub spec fn tap_action(app: App, screen: Int, label: Str) -> Action? {
  if 0 <= screen < app.screens.size { app.screens[screen].taps.get(label) } else { none }
}

pub spec fn handler(app: App, screen: Int, outcome: Str) -> Action? {
  if 0 <= screen < app.screens.size { app.screens[screen].handlers.get(outcome) } else { none }
}

pub spec fn cost(app: App, screen: Int) -> Int {
  if 0 <= screen < app.screens.size { app.screens[screen].cost } else { 0 }
}

pub spec fn weight(app: App, stack: [Int]) -> Int { stack.sum(screen => cost(app, screen)) }

// The stack after its top screen performs an action, and any handlers have run.
pub spec fn perform(app: App, stack: [Int], action: Action) -> [Int] {
  decreases stack.size

  if stack.is_empty() { return [] }
  beneath = stack[..stack.size - 1]
  match action {
    :push(screen) => stack + [screen]
    :replace(screen) => beneath + [screen]
    :home => [app.home]
    :back(outcome) => {
      revealed = beneath.last() else return []
      reaction = handler(app, revealed, outcome) else return beneath
      perform(app, beneath, reaction)
    }
  }
}

pub spec fn after_tap(app: App, stack: [Int], label: Str) -> [Int] {
  top = stack.last() else return []
  action = tap_action(app, top, label) else return []
  perform(app, stack, action)
}

pub spec fn after_taps(app: App, stack: [Int], labels: [Text]) -> [Int] {
  last = labels.last() else return stack
  after_tap(app, after_taps(app, stack, labels[..labels.size - 1]), last)
}

// A return removes just the top screen. The one directly beneath is then showing, and it alone is
// offered the result.
pub proof fn return_reveals_the_screen_beneath(
  app: App,
  rest: [Int],
  beneath: Int,
  top: Int,
  outcome: Text,
) {
  claim perform(app, rest + [beneath, top], :back(outcome))
    == match handler(app, beneath, outcome) {
      some(reaction) => perform(app, rest + [beneath], reaction)
      none => rest + [beneath]
    }
}

pub proof fn taps_in_turn(app: App, stack: [Int], first: [Text], second: [Text]) {
  claim after_taps(app, stack, first + second)
    == after_taps(app, after_taps(app, stack, first), second)
}
