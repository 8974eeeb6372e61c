// Finds a loop that grows the stack forever. There's one exactly when a screen that the user can
// reach pushes a screen that leads back to it, without returning or going home.
import ./app { App, ScreenId }
import ./replay
import ./routes { Route }
import ./survey { Survey }

pub data Loop {
  lead_in: Route,    // from launch to `screen`
  screen: ScreenId,  // on top before and after each repetition
  repeated: Route,
  left_behind: List<ScreenId>,  // what each repetition adds beneath `screen`
  growth: Int,                  // their weight, in kilobytes
}

// Picks the loop whose push is the fewest taps from launch.
pub fn find(app: App, survey: Survey) -> Loop? {
  moves = survey.summaries.moves
  groups = survey.groups.labels
  push = try survey.from_start.nearest_move(moves, move => {
    move.action is :push(target) and groups[target] == groups[move.screen]
  })

  screen = moves[push].screen
  pushed = app.target(moves[push].action) else panic("a push has a target")
  onward = routes.shortest(app, survey.summaries, pushed, move => move.action is not :home)
  var repeated: Route = [push]
  repeated.append(onward.to(moves, screen))

  var left_behind = replay.follow(app, moves, screen, repeated)
  _ = left_behind.pop()
  lead_in = survey.from_start.to(moves, screen)
  Loop { lead_in, screen, repeated, left_behind, growth: app.weigh(left_behind) }
}
