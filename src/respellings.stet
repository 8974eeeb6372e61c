// A misspelled result can keep an `on` from firing, so the app that was meant may be heavier than
// the one that was written. This says what it takes for a limit to hold for both.
import ./app { Action, App, Screen }
import ./ceiling { is_never_exceeded }

// The same action, except that a return may have another result.
spec fn is_alike(written: Action, meant: Action) -> Bool {
  written == meant or (written is :back(_) and meant is :back(_))
}

// Each tap and each `on` does what one was written to do, whatever result the `on` now waits for.
spec fn is_respelled_screen(written: Screen, meant: Screen) -> Bool {
  meant.cost == written.cost
    and (every label, action in meant.taps {
      written.taps.get(label) is some(original) and is_alike(original, action)
    })
    and every _, action in meant.handlers {
      any _, original in written.handlers { is_alike(original, action) }
    }
}

// True of any app that can be had by changing the results on `return` and `on` lines, each line on
// its own.
spec fn is_respelling(written: App, meant: App) -> Bool {
  meant.start == written.start
    and meant.home == written.home
    and meant.screens.size == written.screens.size
    and every id in 0..written.screens.size {
      is_respelled_screen(written.screens[id], meant.screens[id])
    }
}

pub spec fn never_exceed(app: App, limit: Int) -> Bool {
  every meant: App {
    if is_respelling(app, meant) { is_never_exceeded(meant, limit) }
  }
}
