// Why the check is enough: what it shows doesn't depend on any result, so evidence that covers an
// app covers any respelling of it. There every action takes a covered stack to a covered one, and
// can't miss.
part of respellings

// Whether the evidence says that `destination` has to be beneath the screen.
spec fn needs(evidence: Evidence, screen: Int, destination: Int) -> Bool {
  0 <= screen < evidence.summaries.size
    and any exit, _ in evidence.summaries[screen].goes_back { exit.0 == destination }
}

spec fn is_allowed_alone(evidence: Evidence, screen: Int) -> Bool {
  is_allowed(evidence, screen, 0)
    and every destination: Int { not needs(evidence, screen, destination) }
}

spec fn covers_action(
  app: App,
  evidence: Evidence,
  screen: Int,
  most: Int,
  action: Action,
) -> Bool {
  match action {
    :push(target) => is_allowed(evidence, target, most + cost(app, screen))
      and every destination: Int {
        if needs(evidence, target, destination) {
          destination == screen or needs(evidence, screen, destination)
        }
      }
    :replace(target) => is_allowed(evidence, target, most) and every destination: Int {
      if needs(evidence, target, destination) { needs(evidence, screen, destination) }
    }
    :home => is_allowed_alone(evidence, app.home)
    :return_with(_) => true
    :back_to(destination, _) => needs(evidence, screen, destination)
  }
}

spec fn covers_screen(app: App, evidence: Evidence, limit: Int, id: Int) -> Bool {
  if not 0 <= id < min(app.screens.size, evidence.beneath.size) { return false }
  most = evidence.beneath[id] else return true
  most + cost(app, id) <= limit
    and (every _, action in app.screens[id].taps { covers_action(app, evidence, id, most, action) })
    and every _, action in app.screens[id].handlers {
      covers_action(app, evidence, id, most, action)
    }
}

spec fn covers_app(app: App, evidence: Evidence, limit: Int) -> Bool {
  limit >= 0
    and is_allowed_alone(evidence, app.start)
    and every id in 0..evidence.beneath.size { covers_screen(app, evidence, limit, id) }
}

spec fn covers_stack(app: App, evidence: Evidence, stack: [Int]) -> Bool {
  top = stack.last() else return true
  rest = stack[..stack.size - 1]
  covers_stack(app, evidence, rest)
    and is_allowed(evidence, top, weight(app, rest))
    and every destination: Int {
      if needs(evidence, top, destination) { rest.has(destination) }
    }
}

proof fn respelling_is_within(app: App, meant: App, evidence: Evidence, limit: Int) {
  require covers_app(app, evidence, limit), is_respelling(app, meant)
  claim is_never_exceeded(meant, limit) and never_misses_as_written(meant)

  // The same evidence serves for the app that was meant.
  prove covers_app(meant, evidence, limit)

  covered_app_is_within(meant, evidence, limit)
}

proof fn covered_app_is_within(app: App, evidence: Evidence, limit: Int) {
  require covers_app(app, evidence, limit)
  claim is_never_exceeded(app, limit) and never_misses_as_written(app)

  prove every taps: Taps {
    weight(app, after_taps(app, [app.start], taps.labels)) <= limit
      and last_miss(app, [app.start], taps.labels) is none
  } by {
    taps_stay_covered(app, evidence, limit, taps.labels)
  }
}

proof fn lower_stack_is_covered(app: App, evidence: Evidence, stack: [Int], destination: Int) {
  require covers_stack(app, evidence, stack)
  claim covers_stack(app, evidence, down_to(stack, destination))
  decreases stack.size

  if not stack.is_empty() {
    lower_stack_is_covered(app, evidence, stack[..stack.size - 1], destination)
  }
}

proof fn action_stays_covered(
  app: App,
  evidence: Evidence,
  limit: Int,
  stack: [Int],
  action: Action,
) {
  require covers_app(app, evidence, limit), covers_stack(app, evidence, stack)
  require stack.last() is some(top)
    and evidence.beneath.get(top) is some(some(most))
    and covers_action(app, evidence, top, most, action)
  claim covers_stack(app, evidence, perform(app, stack, action))
  claim miss_during(app, stack, action) is none
  decreases stack.size

  (:return_with(outcome) | :back_to(_, outcome)) = action else return
  if action is :back_to(destination, _) {
    lower_stack_is_covered(app, evidence, stack[..stack.size - 1], destination)
  }

  left = uncovered(stack, action)
  revealed = left.last() else return
  reaction = handler(app, revealed, outcome) else return
  action_stays_covered(app, evidence, limit, left, reaction)
}

proof fn taps_stay_covered(app: App, evidence: Evidence, limit: Int, labels: [Text]) {
  require covers_app(app, evidence, limit)
  claim covers_stack(app, evidence, after_taps(app, [app.start], labels))
  claim weight(app, after_taps(app, [app.start], labels)) <= limit
  claim last_miss(app, [app.start], labels) is none
  decreases labels.size

  if labels.last() is some(label) {
    earlier = labels[..labels.size - 1]
    taps_stay_covered(app, evidence, limit, earlier)
    before = after_taps(app, [app.start], earlier)
    if before.last() is some(top) and tap_action(app, top, label) is some(action) {
      action_stays_covered(app, evidence, limit, before, action)
    }
  }
}
