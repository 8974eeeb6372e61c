// Finds cause to doubt a peak: a sign that the app which was meant isn't the one that was counted.
import ./app { App, Result, ScreenId }
import ./completeness { lists_every_delivery }
import ./misses { Miss }
import ./navigation { Taps, can_be_shown, can_show_every_screen, ends_by_delivering, handler }
import ./shown
import ./summaries { Summaries }

pub type Doubt =
  | miss             // a `back to` can miss its screen
  | unfired_handler  // a screen that's shown has an `on` that never fires, so it may be misspelled
  | unshown_screen   // no taps show some screen, so the line that leads there may be lost

spec fn waits_in_vain(app: App, screen: Int, outcome: Str) -> Bool {
  handler(app, screen, outcome) is not none
    and every taps: Taps { not ends_by_delivering(app, taps.labels, screen, outcome) }
}

spec fn has_unfired_handler(app: App) -> Bool {
  any screen: ScreenId {
    can_be_shown(app, screen) and any outcome: Result { waits_in_vain(app, screen, outcome) }
  }
}

pub spec fn is_founded(app: App, miss: Miss?, doubt: Doubt) -> Bool {
  match doubt {
    :miss => miss is not none
    :unfired_handler => has_unfired_handler(app)
    :unshown_screen => not can_show_every_screen(app)
  }
}

// Of several doubts, picks the first, since it may be what causes the others.
pub fn find(app: App, summaries: Summaries, is_shown: [Bool], miss: Miss?) -> Doubt? {
  proved require shown.is_exact(app, is_shown), lists_every_delivery(app, summaries.by_screen)
  claim match result {
    some(doubt) => is_founded(app, miss, doubt)
    none => miss is none and can_show_every_screen(app)
  }

  if miss is not none { return :miss }
  for screen in 0..app.screens.size {
    if is_shown[screen] and not summaries.unreceived_by(app, screen).is_empty() {
      return :unfired_handler
    }
  }

  if is_shown.has(false) { :unshown_screen } else { none }
}
