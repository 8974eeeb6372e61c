// Checks that no taps can make a stack heavier than a limit. The summaries and the most that can be
// beneath each screen serve as evidence: if no push, replace or trip home puts more beneath a
// screen than that, no taps do.
import ./app { Action, App, ScreenId }
import ./completeness { lists_every_opening, lists_opening }
import ./navigation {
  Taps, after_taps, cost, down_to, handler, last_opening, opening_during, perform, tap_action,
  uncovered, weight,
}
import ./summaries { Summary }

part proofs/ceiling

// `beneath` has the most that can be beneath each screen, or none if it's never shown.
pub data Evidence { summaries: [Summary], beneath: [Int?] }

// Whether the evidence allows for a screen being shown with this much beneath it.
pub fn Evidence.allows(self, screen: ScreenId, kilobytes: Int) -> Bool {
  claim result == is_allowed(self, screen, kilobytes)

  @beneath.get(screen) is some(some(most)) and kilobytes <= most
}

pub spec fn is_never_exceeded(app: App, limit: Int) -> Bool {
  every taps: Taps {
    weight(app, after_taps(app, [app.start], taps.labels)) <= limit
  }
}

pub fn check(app: App, evidence: Evidence, limit: Int) -> Bool {
  proved require lists_every_opening(app, evidence.summaries)
  claim if result { is_never_exceeded(app, limit) }

  count = app.screens.size
  if evidence.summaries.size != count or evidence.beneath.size != count { return false }
  if limit < 0 or not evidence.allows(app.start, 0) { return false }
  for screen in 0..count {
    if not check_screen(app, evidence, limit, screen) { return false }
  }

  prove every taps: Taps {
    weight(app, after_taps(app, [app.start], taps.labels)) <= limit
  } by {
    taps_stay_covered(app, evidence, limit, taps.labels)
  }

  true
}

fn check_screen(app: App, evidence: Evidence, limit: Int, screen: ScreenId) -> Bool {
  require screen < app.screens.size, screen < evidence.summaries.size
  claim if result { covers_screen(app, evidence, limit, screen) }

  most = evidence.beneath[screen] else return true
  total = most + app.screens[screen].cost
  total <= limit and evidence.summaries[screen].onward.all((action, _) => match action {
    :push(target) => evidence.allows(target, total)
    :replace(target) => evidence.allows(target, most)
    :home => evidence.allows(app.home, 0)
    :return_with(_) | :back_to(_, _) => true
  })
}
