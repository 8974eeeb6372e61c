// A misspelled result can keep an `on` from firing, so the app that was meant may be heavier than
// the one that was written. This checks that a limit holds for both, by supposing that every `on`
// fires.
import ./app { Action, App, Screen, ScreenId }
import ./ceiling { is_never_exceeded }
import ./navigation { Taps, after_taps, cost, handler, perform, tap_action, weight }

part proofs/respellings

// The same action, except that a `return` or a `back to` may have another result.
spec fn is_alike(written: Action, meant: Action) -> Bool {
  written == meant
    or (written is :back(_) and meant is :back(_))
    or (written is :back_to(name, _) and meant is :back_to(same, _) and name == same)
}

// Each tap and each `on` does what one was written to do, whatever result the `on` now waits for.
spec fn is_respelled_screen(written: Screen, meant: Screen) -> Bool {
  meant.cost == written.cost
    and (every label, action in meant.taps {
      written.taps.get(label) is some(original) and is_alike(original, action)
    })
    and every _, action in meant.handlers {
      any _, original in written.handlers { is_alike(original, action) }
    }
}

// True of any app that can be had by changing the results on `return`, `back to` and `on` lines,
// each line on its own.
spec fn is_respelling(written: App, meant: App) -> Bool {
  meant.start == written.start
    and meant.home == written.home
    and meant.screens.size == written.screens.size
    and every id in 0..written.screens.size {
      is_respelled_screen(written.screens[id], meant.screens[id])
    }
}

pub spec fn never_exceed(app: App, limit: Int) -> Bool {
  every meant: App {
    if is_respelling(app, meant) { is_never_exceeded(meant, limit) }
  }
}

// `beneath` is the evidence: the most that can be beneath each screen, or none if it's never shown.
pub fn check(app: App, beneath: [Int?], limit: Int) -> Bool {
  claim if result { never_exceed(app, limit) }

  if beneath.size != app.screens.size or limit < 0 { return false }
  if not allows(beneath, app.start, 0) { return false }
  for screen in 0..beneath.size {
    if not check_screen(app, beneath, limit, screen) { return false }
  }

  prove every meant: App {
    if is_respelling(app, meant) { is_never_exceeded(meant, limit) }
  } by {
    respelling_is_within(app, meant, beneath, limit)
  }

  true
}

fn check_screen(app: App, beneath: [Int?], limit: Int, id: ScreenId) -> Bool {
  require id < app.screens.size, id < beneath.size
  claim if result { covers_screen(app, beneath, limit, id) }

  most = beneath[id] else return true
  screen = app.screens[id]
  most + screen.cost <= limit
    and screen.taps.all((_, action) => check_action(app, beneath, id, most, action))
    and screen.handlers.all((_, action) => check_action(app, beneath, id, most, action))
}

fn check_action(app: App, beneath: [Int?], screen: ScreenId, most: Int, action: Action) -> Bool {
  claim if result { covers_action(app, beneath, screen, most, action) }

  match action {
    :push(target) => allows(beneath, target, most + app.screens[screen].cost)
    :replace(target) => allows(beneath, target, most)
    :home => allows(beneath, app.home, 0)
    :back(_) | :back_to(_, _) => true
  }
}

fn allows(beneath: [Int?], screen: ScreenId, kilobytes: Int) -> Bool {
  claim result == is_allowed(beneath, screen, kilobytes)

  beneath.get(screen) is some(some(most)) and kilobytes <= most
}
