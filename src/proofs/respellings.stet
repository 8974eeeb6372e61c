// Why the check is enough: it never looks at a result, so evidence that covers an app covers any
// respelling of it, and there every action takes a covered stack to a covered one.
part of respellings

spec fn is_allowed(evidence: Evidence, screen: Int, kilobytes: Int) -> Bool {
  0 <= screen < evidence.beneath.size
    and evidence.beneath[screen] is some(most)
    and kilobytes <= most
}

spec fn covers_action(
  app: App,
  evidence: Evidence,
  screen: Int,
  most: Int,
  action: Action,
) -> Bool {
  match action {
    :push(target) => is_allowed(evidence, target, most + cost(app, screen))
    :replace(target) => is_allowed(evidence, target, most)
    :home => is_allowed(evidence, app.home, 0)
    :back(_) | :back_to(_, _) => true
  }
}

spec fn covers_screen(app: App, evidence: Evidence, limit: Int, id: Int) -> Bool {
  if not 0 <= id < min(app.screens.size, evidence.beneath.size) { return false }
  most = evidence.beneath[id] else return true
  most + cost(app, id) <= limit
    and (every _, action in app.screens[id].taps { covers_action(app, evidence, id, most, action) })
    and every _, action in app.screens[id].handlers {
      covers_action(app, evidence, id, most, action)
    }
}

spec fn covers_app(app: App, evidence: Evidence, limit: Int) -> Bool {
  limit >= 0
    and is_allowed(evidence, app.start, 0)
    and every id in 0..evidence.beneath.size { covers_screen(app, evidence, limit, id) }
}

spec fn covers_stack(app: App, evidence: Evidence, stack: [Int]) -> Bool {
  top = stack.last() else return true
  rest = stack[..stack.size - 1]
  covers_stack(app, evidence, rest) and is_allowed(evidence, top, weight(app, rest))
}

proof fn respelling_is_within(app: App, meant: App, evidence: Evidence, limit: Int) {
  require covers_app(app, evidence, limit), is_respelling(app, meant)
  claim is_never_exceeded(meant, limit)

  // The same evidence serves for the app that was meant.
  prove covers_app(meant, evidence, limit)

  prove every taps: Taps {
    weight(meant, after_taps(meant, [meant.start], taps.labels)) <= limit
  } by {
    taps_stay_covered(meant, evidence, limit, taps.labels)
  }
}

proof fn action_stays_covered(
  app: App,
  evidence: Evidence,
  limit: Int,
  stack: [Int],
  action: Action,
) {
  require covers_app(app, evidence, limit), covers_stack(app, evidence, stack)
  require stack.last() is some(top)
    and evidence.beneath.get(top) is some(some(most))
    and covers_action(app, evidence, top, most, action)
  claim covers_stack(app, evidence, perform(app, stack, action))
  decreases stack.size

  :back(outcome) = action else return
  rest = stack[..stack.size - 1]
  revealed = rest.last() else return
  reaction = handler(app, revealed, outcome) else return
  action_stays_covered(app, evidence, limit, rest, reaction)
}

proof fn taps_stay_covered(app: App, evidence: Evidence, limit: Int, labels: [Text]) {
  require covers_app(app, evidence, limit)
  claim covers_stack(app, evidence, after_taps(app, [app.start], labels))
  claim weight(app, after_taps(app, [app.start], labels)) <= limit
  decreases labels.size

  if labels.last() is some(label) {
    earlier = labels[..labels.size - 1]
    taps_stay_covered(app, evidence, limit, earlier)
    before = after_taps(app, [app.start], earlier)
    if before.last() is some(top) and tap_action(app, top, label) is some(action) {
      action_stays_covered(app, evidence, limit, before, action)
    }
  }
}
