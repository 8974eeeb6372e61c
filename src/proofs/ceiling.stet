// Why the check is enough: the first stack is covered by the evidence, every action takes a covered
// stack to a covered one, and a covered stack is within the limit.
part of ceiling

spec fn is_within(kilobytes: Int, limit: Int?) -> Bool {
  if limit is some(most) { kilobytes <= most } else { true }
}

spec fn is_allowed(evidence: Evidence, limit: Int?, screen: Int, kilobytes: Int) -> Bool {
  0 <= screen < evidence.beneath.size
    and evidence.beneath[screen] is some(most)
    and (limit is none or kilobytes <= most)
}

spec fn is_listed(evidence: Evidence, screen: Int, action: Action) -> Bool {
  if not 0 <= screen < evidence.summaries.size { return false }
  summary = evidence.summaries[screen]
  match action {
    :return_with(outcome) => summary.returns.has(outcome)
    :back_to(destination, outcome) => summary.goes_back.has((destination, outcome))
    else => summary.onward.has(action)
  }
}

// The screen is listed as receiving this result, and so is its reaction.
spec fn is_ready_for(app: App, evidence: Evidence, screen: Int, outcome: Result) -> Bool {
  may_receive(evidence.summaries, screen, outcome)
    and if handler(app, screen, outcome) is some(reaction) { is_listed(evidence, screen, reaction) }
}

// However `above` may leave, `screen` is ready for the result, or is listed as leaving with it.
spec fn expects(app: App, evidence: Evidence, screen: Int, above: Int) -> Bool {
  0 <= above < evidence.summaries.size
    and (every outcome, _ in evidence.summaries[above].returns {
      is_ready_for(app, evidence, screen, outcome)
    })
    and every exit, _ in evidence.summaries[above].goes_back {
      if exit.0 == screen {
        is_ready_for(app, evidence, screen, exit.1)
      } else {
        is_listed(evidence, screen, :back_to(exit.0, exit.1))
      }
    }
}

// However `replacement` may leave, that's listed for `screen` too.
spec fn inherits(evidence: Evidence, screen: Int, replacement: Int) -> Bool {
  0 <= screen < evidence.summaries.size
    and 0 <= replacement < evidence.summaries.size
    and (every outcome, _ in evidence.summaries[replacement].returns {
      evidence.summaries[screen].returns.has(outcome)
    })
    and every exit, _ in evidence.summaries[replacement].goes_back {
      evidence.summaries[screen].goes_back.has(exit)
    }
}

spec fn covers_action(
  app: App,
  evidence: Evidence,
  limit: Int?,
  screen: Int,
  most: Int,
  action: Action,
) -> Bool {
  match action {
    :push(target) => is_allowed(evidence, limit, target, most + cost(app, screen))
      and expects(app, evidence, screen, target)
    :replace(target) =>
      is_allowed(evidence, limit, target, most) and inherits(evidence, screen, target)
    :home => is_allowed(evidence, limit, app.home, 0)
    :return_with(_) | :back_to(_, _) => true
  }
}

spec fn covers_screen(app: App, evidence: Evidence, limit: Int?, screen: Int) -> Bool {
  if not 0 <= screen < min(app.screens.size, min(evidence.summaries.size, evidence.beneath.size)) {
    return false
  }

  most = evidence.beneath[screen] else return true
  is_within(most + cost(app, screen), limit)
    and (every _, action in app.screens[screen].taps { is_listed(evidence, screen, action) })
    and every action, _ in evidence.summaries[screen].onward {
      covers_action(app, evidence, limit, screen, most, action)
    }
}

spec fn covers_app(app: App, evidence: Evidence, limit: Int?) -> Bool {
  every screen in 0..evidence.beneath.size { covers_screen(app, evidence, limit, screen) }
}

spec fn covers_stack(app: App, evidence: Evidence, limit: Int?, stack: [Int]) -> Bool {
  top = stack.last() else return true
  rest = stack[..stack.size - 1]
  covers_stack(app, evidence, limit, rest)
    and is_allowed(evidence, limit, top, weight(app, rest))
    and (rest.is_empty() or expects(app, evidence, rest[rest.size - 1], top))
}

// What a return or going back uncovers is covered, and its top screen is ready for the result.
proof fn revealed_screen_is_ready(
  app: App,
  evidence: Evidence,
  limit: Int?,
  stack: [Int],
  action: Action,
) {
  require covers_stack(app, evidence, limit, stack)
  require not stack.is_empty(), is_listed(evidence, stack[stack.size - 1], action)
  claim covers_stack(app, evidence, limit, uncovered(stack, action))
  claim if action is :return_with(outcome) | :back_to(_, outcome)
      and uncovered(stack, action).last() is some(revealed) {
    is_ready_for(app, evidence, revealed, outcome)
  }

  decreases stack.size

  rest = stack[..stack.size - 1]
  if action is :back_to(destination, _) and rest.last() is some(next) and next != destination {
    revealed_screen_is_ready(app, evidence, limit, rest, action)
  }
}

proof fn action_stays_covered(
  app: App,
  evidence: Evidence,
  limit: Int?,
  stack: [Int],
  action: Action,
) {
  require covers_app(app, evidence, limit), covers_stack(app, evidence, limit, stack)
  require not stack.is_empty(), is_listed(evidence, stack[stack.size - 1], action)
  claim covers_stack(app, evidence, limit, perform(app, stack, action))
  decreases stack.size

  top = stack[stack.size - 1]
  most = evidence.beneath[top] else return
  prove covers_action(app, evidence, limit, top, most, action)
  if action is :return_with(outcome) | :back_to(_, outcome) {
    revealed_screen_is_ready(app, evidence, limit, stack, action)
    left = uncovered(stack, action)
    revealed = left.last() else return
    reaction = handler(app, revealed, outcome) else return
    action_stays_covered(app, evidence, limit, left, reaction)
  }
}

proof fn taps_stay_covered(app: App, evidence: Evidence, limit: Int?, labels: [Text]) {
  require covers_app(app, evidence, limit),
    is_allowed(evidence, limit, app.start, 0),
    is_within(0, limit)
  claim covers_stack(app, evidence, limit, after_taps(app, [app.start], labels))
  claim is_within(weight(app, after_taps(app, [app.start], labels)), limit)
  decreases labels.size

  if labels.last() is some(label) {
    earlier = labels[..labels.size - 1]
    taps_stay_covered(app, evidence, limit, earlier)
    before = after_taps(app, [app.start], earlier)
    if before.last() is some(top) and tap_action(app, top, label) is some(action) {
      action_stays_covered(app, evidence, limit, before, action)
    }
  }

  // The limit covers the top screen together with the most that can be beneath it.
  if after_taps(app, [app.start], labels).last() is some(top) {
    prove covers_screen(app, evidence, limit, top)
  }
}

proof fn action_delivers_what_is_listed(
  app: App,
  evidence: Evidence,
  limit: Int?,
  stack: [Int],
  action: Action,
  screen: Int,
  outcome: Text,
) {
  require covers_stack(app, evidence, limit, stack)
  require not stack.is_empty(), is_listed(evidence, stack[stack.size - 1], action)
  claim if delivers(app, stack, action, screen, outcome) {
    may_receive(evidence.summaries, screen, outcome)
  }

  decreases stack.size

  (:return_with(returned) | :back_to(_, returned)) = action else return
  revealed_screen_is_ready(app, evidence, limit, stack, action)
  left = uncovered(stack, action)
  revealed = left.last() else return
  reaction = handler(app, revealed, returned) else return
  action_delivers_what_is_listed(app, evidence, limit, left, reaction, screen, outcome)
}

proof fn taps_deliver_what_is_listed(
  app: App,
  evidence: Evidence,
  limit: Int?,
  labels: [Text],
  screen: Int,
  outcome: Text,
) {
  require covers_app(app, evidence, limit),
    is_allowed(evidence, limit, app.start, 0),
    is_within(0, limit)
  claim if ends_by_delivering(app, labels, screen, outcome) {
    may_receive(evidence.summaries, screen, outcome)
  }

  label = labels.last() else return
  earlier = labels[..labels.size - 1]
  taps_stay_covered(app, evidence, limit, earlier)
  stack = after_taps(app, [app.start], earlier)
  top = stack.last() else return
  action = tap_action(app, top, label) else return
  action_delivers_what_is_listed(app, evidence, limit, stack, action, screen, outcome)
}

proof fn every_delivery_is_listed(app: App, evidence: Evidence, limit: Int?) {
  require covers_app(app, evidence, limit),
    is_allowed(evidence, limit, app.start, 0),
    is_within(0, limit)
  claim lists_every_delivery(app, evidence.summaries)

  prove every taps: Taps {
    every screen: ScreenId {
      every outcome: Result {
        if ends_by_delivering(app, taps.labels, screen, outcome) {
          may_receive(evidence.summaries, screen, outcome)
        }
      }
    }
  } by {
    taps_deliver_what_is_listed(app, evidence, limit, taps.labels, screen, outcome)
  }
}
