// Why the check is enough: the first stack is covered by the evidence, every action takes a covered
// stack to a covered one, and a covered stack is within the limit.
part of ceiling

pub spec fn is_allowed(evidence: Evidence, screen: Int, kilobytes: Int) -> Bool {
  0 <= screen < evidence.beneath.size
    and evidence.beneath[screen] is some(most)
    and kilobytes <= most
}

spec fn covers_action(
  app: App,
  evidence: Evidence,
  screen: Int,
  most: Int,
  action: Action,
) -> Bool {
  match action {
    :push(target) => is_allowed(evidence, target, most + cost(app, screen))
    :replace(target) => is_allowed(evidence, target, most)
    :home => is_allowed(evidence, app.home, 0)
    :return_with(_) | :back_to(_, _) => true
  }
}

spec fn covers_screen(app: App, evidence: Evidence, limit: Int, screen: Int) -> Bool {
  if not 0 <= screen < min(evidence.summaries.size, evidence.beneath.size) { return false }
  most = evidence.beneath[screen] else return true
  most + cost(app, screen) <= limit and every action, _ in evidence.summaries[screen].onward {
    covers_action(app, evidence, screen, most, action)
  }
}

spec fn covers_app(app: App, evidence: Evidence, limit: Int) -> Bool {
  limit >= 0
    and is_allowed(evidence, app.start, 0)
    and every screen in 0..evidence.beneath.size { covers_screen(app, evidence, limit, screen) }
}

spec fn covers_stack(app: App, evidence: Evidence, stack: [Int]) -> Bool {
  top = stack.last() else return true
  rest = stack[..stack.size - 1]
  covers_stack(app, evidence, rest) and is_allowed(evidence, top, weight(app, rest))
}

proof fn lower_stack_is_covered(app: App, evidence: Evidence, stack: [Int], destination: Int) {
  require covers_stack(app, evidence, stack)
  claim covers_stack(app, evidence, down_to(stack, destination))
  decreases stack.size

  if not stack.is_empty() {
    lower_stack_is_covered(app, evidence, stack[..stack.size - 1], destination)
  }
}

proof fn action_stays_covered(
  app: App,
  evidence: Evidence,
  limit: Int,
  stack: [Int],
  action: Action,
) {
  require covers_app(app, evidence, limit), covers_stack(app, evidence, stack)
  require lists_opening(evidence.summaries, opening_during(app, stack, action))
  claim covers_stack(app, evidence, perform(app, stack, action))
  decreases stack.size

  top = stack.last() else return
  most = evidence.beneath[top] else return
  prove covers_action(app, evidence, top, most, action)
  (:return_with(outcome) | :back_to(_, outcome)) = action else return
  if action is :back_to(destination, _) {
    lower_stack_is_covered(app, evidence, stack[..stack.size - 1], destination)
  }

  left = uncovered(stack, action)
  revealed = left.last() else return
  reaction = handler(app, revealed, outcome) else return
  action_stays_covered(app, evidence, limit, left, reaction)
}

proof fn taps_stay_covered(app: App, evidence: Evidence, limit: Int, labels: [Text]) {
  require covers_app(app, evidence, limit), lists_every_opening(app, evidence.summaries)
  claim covers_stack(app, evidence, after_taps(app, [app.start], labels))
  claim weight(app, after_taps(app, [app.start], labels)) <= limit
  decreases labels.size

  if labels.last() is some(label) {
    earlier = labels[..labels.size - 1]
    taps_stay_covered(app, evidence, limit, earlier)
    before = after_taps(app, [app.start], earlier)
    if before.last() is some(top) and tap_action(app, top, label) is some(action) {
      prove lists_opening(evidence.summaries, last_opening(app, Taps { labels }.labels))
      action_stays_covered(app, evidence, limit, before, action)
    }
  }

  // The limit covers the top screen together with the most that can be beneath it.
  if after_taps(app, [app.start], labels).last() is some(top) {
    prove covers_screen(app, evidence, limit, top)
  }
}
