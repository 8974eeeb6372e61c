// Settles which screens taps can show, and takes nothing on trust from the searches. It follows
// each move once, since replaying a route to every screen would take quadratic time.
import ./app { App, ScreenId }
import ./completeness { lists_every_delivery, lists_every_opening }
import ./navigation { can_be_shown }
import ./replay { all_justified }
import ./summaries { Summaries }

// A screen is marked if some taps can show it, and not otherwise.
pub spec fn is_exact(app: App, is_shown: [Bool]) -> Bool {
  is_shown.size == app.screens.size
    and every screen in 0..is_shown.size { is_shown[screen] == can_be_shown(app, screen) }
}

// For each screen, whether some taps can show it. The check which rules out the other screens also
// shows that the summaries leave nothing out, so callers may rely on that too.
pub fn find(app: App, summaries: Summaries) -> List<Bool> {
  proved require all_justified(app, summaries.moves)
  claim is_exact(app, result)
  claim lists_every_delivery(app, summaries.by_screen)
  claim lists_every_opening(app, summaries.by_screen)

  is_shown = follow_moves(app, summaries)
  if not completeness.check(app, summaries.by_screen, is_shown) {
    panic("no taps lead outside the summaries")
  }

  is_shown
}

// Marks the screens that moves lead to from launch.
fn follow_moves(app: App, summaries: Summaries) -> List<Bool> {
  proved require all_justified(app, summaries.moves)
  claim result.size == app.screens.size and can_show_marked(app, result)

  var is_shown = List.filled(app.screens.size, false), pending: List<ScreenId> = [app.start]
  is_shown[app.start] = true
  while pending.pop() is some(screen) {
    invariant is_shown.size == app.screens.size and can_show_marked(app, is_shown)

    for _, id in summaries.by_screen[screen].onward {
      move = summaries.moves[id]
      target = app.target(move.action) else panic("an onward move opens a screen")
      if is_shown[target] { continue }
      if not is_shown[move.screen] { panic("a screen's moves are made on it") }
      proof replay.move_shows_its_target(app, summaries.moves, id, target)
      is_shown[target] = true
      pending.push(target)
    }
  }

  is_shown
}

spec fn can_show_marked(app: App, is_shown: [Bool]) -> Bool {
  every screen in 0..is_shown.size {
    if is_shown[screen] { can_be_shown(app, screen) }
  }
}
