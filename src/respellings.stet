// A misspelled result can keep an `on` from firing, so the app that was meant may be heavier than
// the one that was written, or may miss. This checks that both keep to a limit and never miss, by
// supposing that every `on` fires.
import ./app { Action, App, Screen, ScreenId }
import ./ceiling { Evidence, is_allowed, is_never_exceeded }
import ./navigation {
  Taps, after_taps, cost, down_to, handler, last_miss, miss_during, perform, tap_action, uncovered,
  weight,
}

part proofs/respellings

// The same action, except that a `return` or a `back to` may have another result.
spec fn is_alike(written: Action, meant: Action) -> Bool {
  written == meant
    or (written is :return_with(_) and meant is :return_with(_))
    or (written is :back_to(destination, _) and meant is :back_to(same, _) and destination == same)
}

// Each tap and each `on` does what one was written to do, whatever result the `on` now waits for.
spec fn is_respelled_screen(written: Screen, meant: Screen) -> Bool {
  meant.cost == written.cost
    and (every label, action in meant.taps {
      written.taps.get(label) is some(original) and is_alike(original, action)
    })
    and every _, action in meant.handlers {
      any _, original in written.handlers { is_alike(original, action) }
    }
}

// True of any app that can be had by changing the results on `return`, `back to` and `on` lines,
// each line on its own.
spec fn is_respelling(written: App, meant: App) -> Bool {
  meant.start == written.start
    and meant.home == written.home
    and meant.screens.size == written.screens.size
    and every id in 0..written.screens.size {
      is_respelled_screen(written.screens[id], meant.screens[id])
    }
}

pub spec fn no_spelling_exceeds(app: App, limit: Int) -> Bool {
  every meant: App {
    if is_respelling(app, meant) { is_never_exceeded(meant, limit) }
  }
}

spec fn never_misses_as_written(app: App) -> Bool {
  every taps: Taps { last_miss(app, [app.start], taps.labels) is none }
}

// No taps cause a miss, in the app as it's written or however it's respelled.
pub spec fn no_spelling_misses(app: App) -> Bool {
  never_misses_as_written(app) and every meant: App {
    if is_respelling(app, meant) { never_misses_as_written(meant) }
  }
}

// Of the summaries, this reads only where each flow goes back to. Those screens have to be beneath
// it.
pub fn check(app: App, evidence: Evidence, limit: Int) -> Bool {
  claim if result { no_spelling_exceeds(app, limit) and no_spelling_misses(app) }

  count = app.screens.size
  if evidence.beneath.size != count or evidence.summaries.size != count { return false }
  if limit < 0 or not allows_alone(evidence, app.start) { return false }
  for screen in 0..count {
    if not check_screen(app, evidence, limit, screen) { return false }
  }

  prove every meant: App {
    if is_respelling(app, meant) {
      is_never_exceeded(meant, limit) and never_misses_as_written(meant)
    }
  } by {
    respelling_is_within(app, meant, evidence, limit)
  }

  true
}

fn check_screen(app: App, evidence: Evidence, limit: Int, id: ScreenId) -> Bool {
  require id < app.screens.size, id < evidence.beneath.size
  claim if result { covers_screen(app, evidence, limit, id) }

  most = evidence.beneath[id] else return true
  screen = app.screens[id]
  most + screen.cost <= limit
    and screen.taps.all((_, action) => check_action(app, evidence, id, most, action))
    and screen.handlers.all((_, action) => check_action(app, evidence, id, most, action))
}

fn check_action(app: App, evidence: Evidence, screen: ScreenId, most: Int, action: Action) -> Bool {
  claim if result { covers_action(app, evidence, screen, most, action) }

  goes_back = evidence.summaries[screen].goes_back
  match action {
    :push(target) => evidence.allows(target, most + app.screens[screen].cost)
      and evidence.summaries[target].goes_back.all(
        (exit, _) => exit.0 == screen or goes_back.has(exit)
      )
    :replace(target) => evidence.allows(target, most)
      and evidence.summaries[target].goes_back.all((exit, _) => goes_back.has(exit))
    :home => allows_alone(evidence, app.home)
    :return_with(_) => true
    :back_to(destination, outcome) => goes_back.has((destination, outcome))
  }
}

// Whether the evidence allows for a screen being at the bottom of the stack.
fn allows_alone(evidence: Evidence, screen: ScreenId) -> Bool {
  claim if result { is_allowed_alone(evidence, screen) }

  evidence.allows(screen, 0) and evidence.summaries[screen].goes_back.is_empty()
}
