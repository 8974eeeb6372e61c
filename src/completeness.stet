// Checks that the summaries leave out nothing that taps can do, and that a list of shown screens
// leaves out none. If no single action leads outside them, no taps do. Costs play no part in this,
// so it serves for any app, bounded or not.
import ./app { Action, App, Result, ScreenId }
import ./navigation {
  Taps, after_taps, can_be_shown, delivers, ends_by_delivering, handler, last_opening,
  opening_during, perform, tap_action, uncovered,
}
import ./summaries { Summary, may_receive }

part proofs/completeness

// No taps show a screen that isn't marked.
pub spec fn lists_every_screen(app: App, is_shown: [Bool]) -> Bool {
  is_shown.size == app.screens.size and every screen in 0..is_shown.size {
    if can_be_shown(app, screen) { is_shown[screen] }
  }
}

// No taps give a screen a result that the summaries leave out.
pub spec fn lists_every_delivery(app: App, summaries: [Summary]) -> Bool {
  every taps: Taps {
    every screen: ScreenId {
      every outcome: Result {
        if ends_by_delivering(app, taps.labels, screen, outcome) {
          may_receive(summaries, screen, outcome)
        }
      }
    }
  }
}

// No taps make a push, a replace or a trip home that the summaries leave out.
pub spec fn lists_every_opening(app: App, summaries: [Summary]) -> Bool {
  every taps: Taps { lists_opening(summaries, last_opening(app, taps.labels)) }
}

pub spec fn lists_opening(summaries: [Summary], opening: (Int, Action)?) -> Bool {
  (screen, action) = opening else return true
  0 <= screen < summaries.size and summaries[screen].onward.has(action)
}

pub fn check(app: App, summaries: [Summary], is_shown: [Bool]) -> Bool {
  claim if result { lists_every_screen(app, is_shown) }
  claim if result {
    lists_every_delivery(app, summaries) and lists_every_opening(app, summaries)
  }

  count = app.screens.size
  if summaries.size != count or is_shown.size != count or not is_shown[app.start] { return false }
  for screen in 0..count {
    if is_shown[screen] and not check_screen(app, summaries, is_shown, screen) { return false }
  }

  proof nothing_is_left_out(app, summaries, is_shown)

  true
}

fn check_screen(app: App, summaries: [Summary], is_shown: [Bool], screen: ScreenId) -> Bool {
  claim if result { covers_screen(app, summaries, is_shown, screen) }

  summary = summaries[screen]
  app.screens[screen].taps.all((_, action) => summary.can(action))
    and summary.onward.all((action, _) => check_action(app, summaries, is_shown, screen, action))
}

fn check_action(
  app: App,
  summaries: [Summary],
  is_shown: [Bool],
  screen: ScreenId,
  action: Action,
) -> Bool {
  claim if result and is_listed(summaries, screen, action) {
    covers_action(app, summaries, is_shown, screen, action)
  }

  summary = summaries[screen]
  match action {
    :push(target) => is_shown[target]
      and summaries[target].returns.all((outcome, _) => {
        reaction = app.screens[screen].handlers.get(outcome) else return true
        summary.can(reaction)
      })
      and summaries[target].goes_back.all(((destination, outcome), _) => {
        if destination != screen { return summary.goes_back.has((destination, outcome)) }
        reaction = app.screens[screen].handlers.get(outcome) else return true
        summary.can(reaction)
      })
    :replace(target) => is_shown[target]
      and summaries[target].returns.all((outcome, _) => summary.returns.has(outcome))
      and summaries[target].goes_back.all((exit, _) => summary.goes_back.has(exit))
    :home => is_shown[app.home]
    :return_with(_) | :back_to(_, _) => true
  }
}
