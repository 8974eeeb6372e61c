// What taps do to a real stack. This is the definition that every claim about a verdict refers to,
// and none of it runs.
//
// A stack lists its screens from the bottom. It becomes empty if the app closes or a tap isn't on
// the top screen, and then stays so. Taps that leave anything on the stack were thus all possible.
import ./app { Action, App, ScreenId }

// Any number of taps. A claim about every `List` would leave out routes too long to hold in one.
pub spec data Taps { labels: [Text] }

pub spec fn tap_action(app: App, screen: Int, label: Str) -> Action? {
  if 0 <= screen < app.screens.size { app.screens[screen].taps.get(label) } else { none }
}

pub spec fn handler(app: App, screen: Int, outcome: Str) -> Action? {
  if 0 <= screen < app.screens.size { app.screens[screen].handlers.get(outcome) } else { none }
}

pub spec fn cost(app: App, screen: Int) -> Int {
  if 0 <= screen < app.screens.size { app.screens[screen].cost } else { 0 }
}

pub spec fn weight(app: App, stack: [Int]) -> Int { stack.sum(screen => cost(app, screen)) }

// The stack without the screens above its topmost `destination`. It's empty if there's none.
pub spec fn down_to(stack: [Int], destination: Int) -> [Int] {
  claim result.size <= stack.size and result == stack[..result.size]
  claim if stack.has(destination) { result.last() == destination } else { result.is_empty() }

  top = stack.last() else return []
  if top == destination { stack } else { down_to(stack[..stack.size - 1], destination) }
}

// What a return or going back leaves, before any handler runs. It's empty if no screen is revealed.
pub spec fn uncovered(stack: [Int], action: Action) -> [Int] {
  if stack.is_empty() { return [] }
  beneath = stack[..stack.size - 1]
  if action is :back_to(destination, _) { down_to(beneath, destination) } else { beneath }
}

// The stack after its top screen performs an action, and any handlers have run.
pub spec fn perform(app: App, stack: [Int], action: Action) -> [Int] {
  decreases stack.size

  if stack.is_empty() { return [] }
  beneath = stack[..stack.size - 1]
  match action {
    :push(screen) => stack + [screen]
    :replace(screen) => beneath + [screen]
    :home => [app.home]
    :return_with(outcome) | :back_to(_, outcome) => {
      left = uncovered(stack, action)

      // With nothing to reveal, a return closes the app, and going back misses.
      revealed = left.last() else return if action is :return_with(_) { [] } else { stack }
      reaction = handler(app, revealed, outcome) else return left
      perform(app, left, reaction)
    }
  }
}

pub spec fn after_tap(app: App, stack: [Int], label: Str) -> [Int] {
  top = stack.last() else return []
  action = tap_action(app, top, label) else return []
  perform(app, stack, action)
}

pub spec fn after_taps(app: App, stack: [Int], labels: [Text]) -> [Int] {
  last = labels.last() else return stack
  after_tap(app, after_taps(app, stack, labels[..labels.size - 1]), last)
}

// Whether some taps from launch leave the screen on top.
pub spec fn can_be_shown(app: App, screen: Int) -> Bool {
  any taps: Taps { after_taps(app, [app.start], taps.labels).last() == screen }
}

pub spec fn can_show_every_screen(app: App) -> Bool {
  every screen in 0..app.screens.size { can_be_shown(app, screen) }
}

// Whether `screen` is offered `outcome` while the top screen performs an action. That includes a
// result which a handler returns in its turn.
pub spec fn delivers(app: App, stack: [Int], action: Action, screen: Int, outcome: Str) -> Bool {
  decreases stack.size

  (:return_with(returned) | :back_to(_, returned)) = action else return false
  left = uncovered(stack, action)
  revealed = left.last() else return false
  if revealed == screen and returned == outcome { return true }
  reaction = handler(app, revealed, returned) else return false
  delivers(app, left, reaction, screen, outcome)
}

// Whether the last of these taps from launch gives `outcome` to `screen`.
pub spec fn ends_by_delivering(app: App, labels: [Text], screen: Int, outcome: Str) -> Bool {
  last = labels.last() else return false
  stack = after_taps(app, [app.start], labels[..labels.size - 1])
  top = stack.last() else return false
  action = tap_action(app, top, last) else return false
  delivers(app, stack, action, screen, outcome)
}

// The push, the replace or the trip home that an action ends in, once any handlers have run, and
// the screen that makes it.
pub spec fn opening_during(app: App, stack: [Int], action: Action) -> (Int, Action)? {
  decreases stack.size

  top = try stack.last()
  (:return_with(outcome) | :back_to(_, outcome)) = action else return (top, action)
  left = uncovered(stack, action)
  opening_during(app, left, try handler(app, try left.last(), outcome))
}

// The same, for the last of these taps from launch.
pub spec fn last_opening(app: App, labels: [Text]) -> (Int, Action)? {
  last = try labels.last()
  stack = after_taps(app, [app.start], labels[..labels.size - 1])
  opening_during(app, stack, try tap_action(app, try stack.last(), last))
}

// The screen that misses while the top screen performs an action, and the destination that it
// misses. That includes a miss by a handler which the action fires.
pub spec fn miss_during(app: App, stack: [Int], action: Action) -> (Int, Int)? {
  decreases stack.size

  top = try stack.last()
  if action is :back_to(destination, _) and not stack[..stack.size - 1].has(destination) {
    return (top, destination)
  }

  (:return_with(outcome) | :back_to(_, outcome)) = action else return none
  left = uncovered(stack, action)
  miss_during(app, left, try handler(app, try left.last(), outcome))
}

// The miss that the last of these taps causes, if any.
pub spec fn last_miss(app: App, stack: [Int], labels: [Text]) -> (Int, Int)? {
  last = try labels.last()
  before = after_taps(app, stack, labels[..labels.size - 1])
  miss_during(app, before, try tap_action(app, try before.last(), last))
}

// A return removes just the top screen. The one directly beneath is then showing, and it alone is
// offered the result.
pub proof fn return_reveals_the_screen_beneath(
  app: App,
  rest: [Int],
  beneath: Int,
  top: Int,
  outcome: Text,
) {
  claim perform(app, rest + [beneath, top], :return_with(outcome))
    == match handler(app, beneath, outcome) {
      some(reaction) => perform(app, rest + [beneath], reaction)
      none => rest + [beneath]
    }
}

// Going back removes all that's above the nearest such screen beneath, and changes nothing under
// it. That screen alone is offered the result. The top screen doesn't count, whatever its name.
pub proof fn going_back_reveals_the_nearest(
  app: App,
  rest: [Int],
  destination: ScreenId,
  between: [Int],
  top: Int,
  outcome: Text,
) {
  require not between.has(destination)

  spec stack = rest + [destination] + between + [top]
  spec reaction = handler(app, destination, outcome)
  claim perform(app, stack, :back_to(destination, outcome))
    == if reaction is some(action) {
      perform(app, rest + [destination], action)
    } else {
      rest + [destination]
    }

  claim every screen: Int {
    every given: Text {
      delivers(app, stack, :back_to(destination, outcome), screen, given)
        == ((screen == destination and given == outcome)
          or (reaction is some(action)
            and delivers(app, rest + [destination], action, screen, given)))
    }
  }

  skips_other_screens(rest + [destination], between, destination)
}

proof fn skips_other_screens(stack: [Int], others: [Int], destination: Int) {
  require not others.has(destination)
  claim down_to(stack + others, destination) == down_to(stack, destination)
}

// With no such screen beneath, going back misses, and nothing is removed or delivered.
pub proof fn a_miss_changes_nothing(
  app: App,
  rest: [Int],
  top: Int,
  destination: ScreenId,
  outcome: Text,
) {
  require not rest.has(destination)
  claim miss_during(app, rest + [top], :back_to(destination, outcome)) == (top, destination)
  claim perform(app, rest + [top], :back_to(destination, outcome)) == rest + [top]
  claim every screen: Int {
    every given: Text {
      not delivers(app, rest + [top], :back_to(destination, outcome), screen, given)
    }
  }
}

pub proof fn taps_in_turn(app: App, stack: [Int], first: [Text], second: [Text]) {
  claim after_taps(app, stack, first + second)
    == after_taps(app, after_taps(app, stack, first), second)
}

pub proof fn last_miss_in_turn(app: App, stack: [Int], first: [Text], second: [Text]) {
  require not second.is_empty()
  claim last_miss(app, stack, first + second)
    == last_miss(app, after_taps(app, stack, first), second)
}
