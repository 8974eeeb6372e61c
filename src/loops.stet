// Finds a loop that grows the stack forever. There's one exactly when a screen that the user can
// reach pushes a screen that leads back to it, without returning or going home.
import ./app { App, ScreenId }
import ./moves { Move, route_taps }
import ./navigation { after_taps, weight }
import ./replay { all_justified, avoids_home, followed }
import ./routes { Route }
import ./survey { Survey }

pub data Loop {
  lead_in: Route,    // from launch to `screen`
  screen: ScreenId,  // on top before and after each repetition
  repeated: Route,
  left_behind: List<ScreenId>,  // what each repetition adds beneath `screen`
  growth: Int,                  // their weight, in kilobytes
}

// The stack after the lead-in's taps, and then the loop's taps some number of times.
pub spec fn after_repeating(app: App, moves: [Move], found: Loop, times: Int) -> [Int] {
  if times <= 0 {
    return after_taps(app, [app.start], route_taps(moves, found.lead_in))
  }

  after_taps(app, after_repeating(app, moves, found, times - 1), route_taps(moves, found.repeated))
}

// After `times` repetitions, one more keeps all that was there, and adds what the loop says.
pub spec fn grows_again(app: App, moves: [Move], found: Loop, times: Int) -> Bool {
  stack = after_repeating(app, moves, found, times)
  next = after_repeating(app, moves, found, times + 1)
  stack.last() == found.screen
    and next == stack[..stack.size - 1] + found.left_behind + [found.screen]
    and weight(app, next) == weight(app, stack) + found.growth
}

pub spec fn grows_forever(app: App, moves: [Move], found: Loop) -> Bool {
  found.growth > 0 and every times: Size { grows_again(app, moves, found, times) }
}

// Picks the loop whose push is the fewest taps from launch.
pub fn find(app: App, survey: Survey) -> Loop? {
  proved require all_justified(app, survey.summaries.moves)
  claim if result is some(found) { grows_forever(app, survey.summaries.moves, found) }

  moves = survey.summaries.moves
  groups = survey.groups.labels
  push = try survey.from_start.nearest_move(moves, move => {
    move.action is :push(target) and groups[target] == groups[move.screen]
  })

  screen = moves[push].screen
  pushed = app.target(moves[push].action) else panic("a push has a target")
  onward = routes.shortest(app, survey.summaries, pushed, move => move.action is not :home)
  var repeated: Route = [push]
  repeated.append(onward.to(moves, screen))
  confirm(app, moves, survey.from_start.to(moves, screen), repeated)
}

// Replays the lead-in and one repetition, which is enough to know about all the others.
fn confirm(app: App, moves: [Move], take lead_in: Route, take repeated: Route) -> Loop {
  proved require all_justified(app, moves)
  claim grows_forever(app, moves, result)

  reached = replay.follow(app, moves, app.start, lead_in)
  screen = reached[reached.size - 1]
  var left_behind = replay.follow(app, moves, screen, repeated)
  if left_behind.pop() != screen { panic("a loop ends where it began") }
  if not repeated.all(id => id < moves.size and moves[id].action is not :home) {
    panic("a loop doesn't go home")
  }

  growth = app.weigh(left_behind)
  if growth <= 0 { panic("a loop leaves a screen behind") }

  found = Loop { lead_in, screen, repeated, left_behind, growth }
  prove every times: Size { grows_again(app, moves, found, times) } by {
    once_is_enough(app, moves, found, times)
  }

  found
}

proof fn once_is_enough(app: App, moves: [Move], found: Loop, times: Int) {
  require all_justified(app, moves), times >= 0
  require followed(app, moves, app.start, found.lead_in).last() == found.screen
  require followed(app, moves, found.screen, found.repeated) == found.left_behind + [found.screen]
  require avoids_home(moves, found.repeated), found.growth == weight(app, found.left_behind)
  claim grows_again(app, moves, found, times)
  decreases times

  if times == 0 {
    replay.route_works(app, moves, app.start, found.lead_in, [])
  } else {
    once_is_enough(app, moves, found, times - 1)
  }

  stack = after_repeating(app, moves, found, times)
  replay.route_works(app, moves, found.screen, found.repeated, stack[..stack.size - 1])
}
