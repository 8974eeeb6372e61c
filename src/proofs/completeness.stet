// Why the check is enough: the first stack is covered by the summaries and the marks, every action
// takes a covered stack to a covered one, and all that it does on the way is listed.
part of completeness

spec fn is_marked(is_shown: [Bool], screen: Int) -> Bool {
  0 <= screen < is_shown.size and is_shown[screen]
}

spec fn is_listed(summaries: [Summary], screen: Int, action: Action) -> Bool {
  if not 0 <= screen < summaries.size { return false }
  summary = summaries[screen]
  match action {
    :return_with(outcome) => summary.returns.has(outcome)
    :back_to(destination, outcome) => summary.goes_back.has((destination, outcome))
    else => summary.onward.has(action)
  }
}

// The screen is listed as receiving this result, and so is its reaction.
spec fn is_ready_for(app: App, summaries: [Summary], screen: Int, outcome: Result) -> Bool {
  may_receive(summaries, screen, outcome)
    and if handler(app, screen, outcome) is some(reaction) {
      is_listed(summaries, screen, reaction)
    }
}

// However `above` may leave, `screen` is ready for the result, or is listed as leaving with it.
spec fn expects(app: App, summaries: [Summary], screen: Int, above: Int) -> Bool {
  0 <= above < summaries.size
    and (every outcome, _ in summaries[above].returns {
      is_ready_for(app, summaries, screen, outcome)
    })
    and every exit, _ in summaries[above].goes_back {
      if exit.0 == screen {
        is_ready_for(app, summaries, screen, exit.1)
      } else {
        is_listed(summaries, screen, :back_to(exit.0, exit.1))
      }
    }
}

// However `replacement` may leave, that's listed for `screen` too.
spec fn inherits(summaries: [Summary], screen: Int, replacement: Int) -> Bool {
  0 <= screen < summaries.size
    and 0 <= replacement < summaries.size
    and (every outcome, _ in summaries[replacement].returns {
      summaries[screen].returns.has(outcome)
    })
    and every exit, _ in summaries[replacement].goes_back { summaries[screen].goes_back.has(exit) }
}

spec fn covers_action(
  app: App,
  summaries: [Summary],
  is_shown: [Bool],
  screen: Int,
  action: Action,
) -> Bool {
  match action {
    :push(target) => is_marked(is_shown, target) and expects(app, summaries, screen, target)
    :replace(target) => is_marked(is_shown, target) and inherits(summaries, screen, target)
    :home => is_marked(is_shown, app.home)
    :return_with(_) | :back_to(_, _) => true
  }
}

spec fn covers_screen(app: App, summaries: [Summary], is_shown: [Bool], screen: Int) -> Bool {
  0 <= screen < min(app.screens.size, summaries.size)
    and (every _, action in app.screens[screen].taps { is_listed(summaries, screen, action) })
    and every action, _ in summaries[screen].onward {
      covers_action(app, summaries, is_shown, screen, action)
    }
}

spec fn covers_app(app: App, summaries: [Summary], is_shown: [Bool]) -> Bool {
  is_shown.size == app.screens.size
    and is_marked(is_shown, app.start)
    and every screen in 0..is_shown.size {
      if is_shown[screen] { covers_screen(app, summaries, is_shown, screen) }
    }
}

spec fn covers_stack(app: App, summaries: [Summary], is_shown: [Bool], stack: [Int]) -> Bool {
  top = stack.last() else return true
  rest = stack[..stack.size - 1]
  covers_stack(app, summaries, is_shown, rest)
    and is_marked(is_shown, top)
    and (rest.is_empty() or expects(app, summaries, rest[rest.size - 1], top))
}

// What a return or going back uncovers is covered, and its top screen is ready for the result.
proof fn revealed_screen_is_ready(
  app: App,
  summaries: [Summary],
  is_shown: [Bool],
  stack: [Int],
  action: Action,
) {
  require covers_stack(app, summaries, is_shown, stack)
  require not stack.is_empty(), is_listed(summaries, stack[stack.size - 1], action)
  claim covers_stack(app, summaries, is_shown, uncovered(stack, action))
  claim if action is :return_with(outcome) | :back_to(_, outcome)
      and uncovered(stack, action).last() is some(revealed) {
    is_ready_for(app, summaries, revealed, outcome)
  }

  decreases stack.size

  rest = stack[..stack.size - 1]
  if action is :back_to(destination, _) and rest.last() is some(next) and next != destination {
    revealed_screen_is_ready(app, summaries, is_shown, rest, action)
  }
}

proof fn action_stays_covered(
  app: App,
  summaries: [Summary],
  is_shown: [Bool],
  stack: [Int],
  action: Action,
) {
  require covers_app(app, summaries, is_shown), covers_stack(app, summaries, is_shown, stack)
  require not stack.is_empty(), is_listed(summaries, stack[stack.size - 1], action)
  claim covers_stack(app, summaries, is_shown, perform(app, stack, action))
  claim lists_opening(summaries, opening_during(app, stack, action))
  decreases stack.size

  if action is :return_with(outcome) | :back_to(_, outcome) {
    revealed_screen_is_ready(app, summaries, is_shown, stack, action)
    left = uncovered(stack, action)
    revealed = left.last() else return
    reaction = handler(app, revealed, outcome) else return
    action_stays_covered(app, summaries, is_shown, left, reaction)
  }
}

proof fn taps_stay_covered(app: App, summaries: [Summary], is_shown: [Bool], labels: [Text]) {
  require covers_app(app, summaries, is_shown)
  claim covers_stack(app, summaries, is_shown, after_taps(app, [app.start], labels))
  claim lists_opening(summaries, last_opening(app, labels))
  decreases labels.size

  label = labels.last() else return
  earlier = labels[..labels.size - 1]
  taps_stay_covered(app, summaries, is_shown, earlier)
  before = after_taps(app, [app.start], earlier)
  if before.last() is some(top) and tap_action(app, top, label) is some(action) {
    action_stays_covered(app, summaries, is_shown, before, action)
  }
}

proof fn action_delivers_what_is_listed(
  app: App,
  summaries: [Summary],
  is_shown: [Bool],
  stack: [Int],
  action: Action,
  screen: Int,
  outcome: Text,
) {
  require covers_stack(app, summaries, is_shown, stack)
  require not stack.is_empty(), is_listed(summaries, stack[stack.size - 1], action)
  claim if delivers(app, stack, action, screen, outcome) { may_receive(summaries, screen, outcome) }
  decreases stack.size

  (:return_with(returned) | :back_to(_, returned)) = action else return
  revealed_screen_is_ready(app, summaries, is_shown, stack, action)
  left = uncovered(stack, action)
  revealed = left.last() else return
  reaction = handler(app, revealed, returned) else return
  action_delivers_what_is_listed(app, summaries, is_shown, left, reaction, screen, outcome)
}

proof fn taps_deliver_what_is_listed(
  app: App,
  summaries: [Summary],
  is_shown: [Bool],
  labels: [Text],
  screen: Int,
  outcome: Text,
) {
  require covers_app(app, summaries, is_shown)
  claim if ends_by_delivering(app, labels, screen, outcome) {
    may_receive(summaries, screen, outcome)
  }

  label = labels.last() else return
  earlier = labels[..labels.size - 1]
  taps_stay_covered(app, summaries, is_shown, earlier)
  stack = after_taps(app, [app.start], earlier)
  top = stack.last() else return
  action = tap_action(app, top, label) else return
  action_delivers_what_is_listed(app, summaries, is_shown, stack, action, screen, outcome)
}

proof fn nothing_is_left_out(app: App, summaries: [Summary], is_shown: [Bool]) {
  require covers_app(app, summaries, is_shown)
  claim lists_every_screen(app, is_shown)
  claim lists_every_delivery(app, summaries) and lists_every_opening(app, summaries)

  prove every taps: Taps {
    covers_stack(app, summaries, is_shown, after_taps(app, [app.start], taps.labels))
      and lists_opening(summaries, last_opening(app, taps.labels))
  } by {
    taps_stay_covered(app, summaries, is_shown, taps.labels)
  }

  prove every taps: Taps {
    every screen: ScreenId {
      every outcome: Result {
        if ends_by_delivering(app, taps.labels, screen, outcome) {
          may_receive(summaries, screen, outcome)
        }
      }
    }
  } by {
    taps_deliver_what_is_listed(app, summaries, is_shown, taps.labels, screen, outcome)
  }
}
