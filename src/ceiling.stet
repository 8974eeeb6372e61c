// Checks that no taps can make a stack heavier than a limit. The summaries and the most that can be
// beneath each screen serve as evidence: if no single action leads outside them, no taps do.
// So the same check shows that the summaries leave out no result that a screen can receive,
// and that the evidence leaves out no screen that can be shown.
import ./app { Action, App, Result, ScreenId }
import ./navigation {
  Taps, after_taps, can_be_shown, cost, delivers, ends_by_delivering, handler, perform, tap_action,
  uncovered, weight,
}
import ./summaries { Summary, may_receive }

part proofs/ceiling

pub data Evidence { summaries: [Summary], beneath: [Int?] }

pub spec fn is_never_exceeded(app: App, limit: Int) -> Bool {
  every taps: Taps {
    weight(app, after_taps(app, [app.start], taps.labels)) <= limit
  }
}

// No taps give a screen a result that the summaries leave out.
pub spec fn lists_every_delivery(app: App, summaries: [Summary]) -> Bool {
  every taps: Taps {
    every screen: ScreenId {
      every outcome: Result {
        if ends_by_delivering(app, taps.labels, screen, outcome) {
          may_receive(summaries, screen, outcome)
        }
      }
    }
  }
}

// No taps show a screen whose entry is none.
pub spec fn lists_every_screen(app: App, beneath: [Int?]) -> Bool {
  beneath.size == app.screens.size and every screen in 0..beneath.size {
    if can_be_shown(app, screen) { beneath[screen] is not none }
  }
}

// With no limit, as for a stack that grows forever, the amounts in the evidence are ignored.
pub fn check(app: App, evidence: Evidence, limit: Int?) -> Bool {
  claim if result and limit is some(kilobytes) { is_never_exceeded(app, kilobytes) }
  claim if result { lists_every_delivery(app, evidence.summaries) }
  claim if result { lists_every_screen(app, evidence.beneath) }

  count = app.screens.size
  if evidence.summaries.size != count or evidence.beneath.size != count { return false }
  if limit is some(kilobytes) and kilobytes < 0 { return false }
  if not evidence.allows(limit, app.start, 0) { return false }
  for screen in 0..count {
    if not check_screen(app, evidence, limit, screen) { return false }
  }

  prove every taps: Taps {
    is_within(weight(app, after_taps(app, [app.start], taps.labels)), limit)
      and covers_stack(app, evidence, limit, after_taps(app, [app.start], taps.labels))
  } by {
    taps_stay_covered(app, evidence, limit, taps.labels)
  }

  proof every_delivery_is_listed(app, evidence, limit)

  true
}

fn check_screen(app: App, evidence: Evidence, limit: Int?, screen: ScreenId) -> Bool {
  require screen < app.screens.size, screen < evidence.summaries.size
  claim if result { covers_screen(app, evidence, limit, screen) }

  most = evidence.beneath[screen] else return true
  summary = evidence.summaries[screen]
  if limit is some(kilobytes) and most + app.screens[screen].cost > kilobytes { return false }
  app.screens[screen].taps.all((_, action) => summary.can(action))
    and summary.onward.all((action, _) => check_action(app, evidence, limit, screen, most, action))
}

fn check_action(
  app: App,
  evidence: Evidence,
  limit: Int?,
  screen: ScreenId,
  most: Int,
  action: Action,
) -> Bool {
  claim if result and is_listed(evidence, screen, action) {
    covers_action(app, evidence, limit, screen, most, action)
  }

  summary = evidence.summaries[screen]
  match action {
    :push(target) => evidence.allows(limit, target, most + app.screens[screen].cost)
      and evidence.summaries[target].returns.all((outcome, _) => {
        reaction = app.screens[screen].handlers.get(outcome) else return true
        summary.can(reaction)
      })
      and evidence.summaries[target].goes_back.all(((destination, outcome), _) => {
        if destination != screen { return summary.goes_back.has((destination, outcome)) }
        reaction = app.screens[screen].handlers.get(outcome) else return true
        summary.can(reaction)
      })
    :replace(target) => evidence.allows(limit, target, most)
      and evidence.summaries[target].returns.all((outcome, _) => summary.returns.has(outcome))
      and evidence.summaries[target].goes_back.all((exit, _) => summary.goes_back.has(exit))
    :home => evidence.allows(limit, app.home, 0)
    :return_with(_) | :back_to(_, _) => true
  }
}

// Whether the evidence allows for a screen being shown with this much beneath it.
fn Evidence.allows(self, limit: Int?, screen: ScreenId, kilobytes: Int) -> Bool {
  claim result == is_allowed(self, limit, screen, kilobytes)

  @beneath.get(screen) is some(some(most)) and (limit is none or kilobytes <= most)
}
