// Finds cause to doubt a peak: an `on` that never fires, on a screen that the user can reach. Its
// result may be misspelled, and then whatever it leads to wasn't counted.
import ./app { App, Result, ScreenId }
import ./ceiling { lists_every_delivery }
import ./navigation { Taps, can_be_shown, ends_by_delivering, handler }
import ./replay { all_justified }
import ./survey { Survey }

spec fn waits_in_vain(app: App, screen: Int, outcome: Str) -> Bool {
  handler(app, screen, outcome) is not none
    and every taps: Taps { not ends_by_delivering(app, taps.labels, screen, outcome) }
}

pub spec fn has_unfired_handler(app: App) -> Bool {
  any screen: ScreenId {
    can_be_shown(app, screen) and any outcome: Result { waits_in_vain(app, screen, outcome) }
  }
}

pub fn has_cause(app: App, survey: Survey) -> Bool {
  proved require all_justified(app, survey.summaries.moves)
  proved require lists_every_delivery(app, survey.summaries.by_screen)
  claim if result { has_unfired_handler(app) }

  moves = survey.summaries.moves
  for screen in 0..app.screens.size {
    if not survey.from_start.reaches(screen) { continue }
    unreceived = survey.summaries.unreceived_by(app, screen)
    if unreceived.is_empty() { continue }

    // The search's word that the screen is reached isn't taken on trust.
    route = survey.from_start.to(moves, screen)
    if replay.follow(app, moves, app.start, route).last() != screen {
      panic("a route ends at its screen")
    }

    proof replay.route_works(app, moves, app.start, route, [])
    return true
  }

  false
}
