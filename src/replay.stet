// Replays routes, and is proved to give the stack that their taps give on a real phone. It takes
// nothing on trust from the searches that found them.
import ./app { Action, App, ScreenId }
import ./moves { Move, MoveId, move_taps, route_taps }
import ./navigation {
  Taps, after_taps, can_be_shown, handler, last_miss, last_miss_in_turn, miss_during, perform,
  tap_action, taps_in_turn,
}

// Whether a move follows from the description and the moves before it.
spec fn is_justified(app: App, moves: [Move], id: Int) -> Bool {
  if not 0 <= id < moves.size { return false }
  move = moves[id]
  match move.recipe {
    :tap(label) => tap_action(app, move.screen, label) == move.action
    :nested(first, second) => first < id
      and second < id
      and moves[first].screen == move.screen
      and moves[first].action is :push(opened)
      and opened == moves[second].screen
      and moves[second].action is :return_with(outcome) | :back_to(_, outcome)
      and not goes_past(moves[second].action, move.screen)
      and handler(app, move.screen, outcome) == move.action
    :relayed(first, second) => first < id
      and second < id
      and moves[first].screen == move.screen
      and moves[first].action is :push(opened) | :replace(opened)
      and opened == moves[second].screen
      and moves[second].action is :return_with(_) | :back_to(_, _)
      and (moves[first].action is :replace(_) or goes_past(moves[second].action, move.screen))
      and moves[second].action == move.action
  }
}

spec fn goes_past(action: Action, screen: Int) -> Bool {
  action is :back_to(destination, _) and destination != screen
}

pub spec fn all_justified(app: App, moves: [Move]) -> Bool {
  every id in 0..moves.size { is_justified(app, moves, id) }
}

pub fn check_moves(app: App, moves: [Move]) -> Bool {
  claim if result { all_justified(app, moves) }

  for id in 0..moves.size {
    if not check_move(app, moves, id) { return false }
  }

  true
}

fn check_move(app: App, moves: [Move], id: MoveId) -> Bool {
  claim if result { is_justified(app, moves, id) }

  move = moves[id]
  screen = app.screens[move.screen]
  match move.recipe {
    :tap(label) => screen.taps.get(label) == move.action
    :nested(first, second) | :relayed(first, second) => {
      if first >= id or second >= id or moves[first].screen != move.screen { return false }
      (:push(opened) | :replace(opened)) = moves[first].action else return false
      exit = moves[second].action
      (:return_with(outcome) | :back_to(_, outcome)) = exit else return false
      if opened != moves[second].screen { return false }
      if moves[first].is_revealed_by(exit) {
        move.recipe is :nested(_, _) and screen.handlers.get(outcome) == move.action
      } else {
        move.recipe is :relayed(_, _) and exit == move.action
      }
    }
  }
}

// The stack that a route builds from a single screen, or an empty one if it isn't a route.
pub spec fn followed(app: App, moves: [Move], from: Int, route: [MoveId]) -> [Int] {
  id = route.last() else return [from]
  stack = followed(app, moves, from, route[..route.size - 1])
  if id >= moves.size
      or stack.last() != moves[id].screen
      or moves[id].action is :return_with(_) | :back_to(_, _) {
    return []
  }

  perform(app, stack, moves[id].action)
}

pub fn follow(app: App, moves: [Move], from: ScreenId, route: [MoveId]) -> List<ScreenId> {
  claim result == followed(app, moves, from, route) and not result.is_empty()

  var stack: List<ScreenId> = [from]
  for id in route {
    if moves[id].screen != stack[stack.size - 1] { panic("a move is made on the top screen") }
    match moves[id].action {
      :push(screen) => stack.push(screen)
      :replace(screen) => stack[stack.size - 1] = screen
      :home => stack = [app.home]
      :return_with(_) | :back_to(_, _) => panic("a route only leads onward")
    }
  }

  stack
}

pub spec fn avoids_home(moves: [Move], route: [MoveId]) -> Bool {
  every id in route { id < moves.size and moves[id].action is not :home }
}

// A route's taps build its stack. Unless it goes home, they do so on top of any other screens.
pub proof fn route_works(app: App, moves: [Move], from: Int, route: [MoveId], beneath: [Int]) {
  require all_justified(app, moves), not followed(app, moves, from, route).is_empty()
  require beneath.is_empty() or avoids_home(moves, route)
  claim after_taps(app, beneath + [from], route_taps(moves, route))
    == beneath + followed(app, moves, from, route)
  decreases route.size

  id = route.last() else return
  earlier = route[..route.size - 1]
  stack = followed(app, moves, from, earlier)
  route_works(app, moves, from, earlier, beneath)
  move_works(app, moves, id, beneath + stack[..stack.size - 1])
  taps_in_turn(app, beneath + [from], route_taps(moves, earlier), move_taps(moves, id))
}

// A route's taps and then a move's end in the miss, if the move is the top screen's own and goes
// back to a screen that isn't beneath it.
pub proof fn route_ends_in_miss(
  app: App,
  moves: [Move],
  route: [MoveId],
  last: MoveId,
  destination: Int,
) {
  spec stack = followed(app, moves, app.start, route)

  require all_justified(app, moves), last < moves.size, stack.last() == moves[last].screen
  require moves[last].recipe is not :relayed(_, _)
  require moves[last].action is :back_to(wanted, _) and wanted == destination
  require not stack[..stack.size - 1].has(destination)

  claim last_miss(app, [app.start], route_taps(moves, route + [last]))
    == (moves[last].screen, destination)

  route_works(app, moves, app.start, route, [])
  move_works(app, moves, last, stack[..stack.size - 1])
  last_miss_in_turn(app, [app.start], route_taps(moves, route), move_taps(moves, last))
}

// Any taps that show a move's screen, and then the move's own, show the screen that it opens.
pub proof fn move_shows_its_target(app: App, moves: [Move], id: MoveId, target: ScreenId) {
  require all_justified(app, moves), id < moves.size, app.target(moves[id].action) == target
  require can_be_shown(app, moves[id].screen)
  claim can_be_shown(app, target)

  prove every taps: Taps {
    if after_taps(app, [app.start], taps.labels).last() == moves[id].screen {
      can_be_shown(app, target)
    }
  } by {
    spec stack = after_taps(app, [app.start], taps.labels)
    move_works(app, moves, id, stack[..stack.size - 1])
    taps_in_turn(app, [app.start], taps.labels, move_taps(moves, id))
  }
}

// A move's taps perform its action whatever is beneath its screen, and their last one misses just
// as that action would. Only a relayed `back to` needs its destination to be there.
proof fn move_works(app: App, moves: [Move], id: Int, beneath: [Int]) {
  require all_justified(app, moves), 0 <= id < moves.size
  require if moves[id].recipe is :relayed(_, _) and moves[id].action is :back_to(destination, _) {
    beneath.has(destination)
  }

  spec stack = beneath + [moves[id].screen]
  claim not move_taps(moves, id).is_empty()
  claim after_taps(app, stack, move_taps(moves, id)) == perform(app, stack, moves[id].action)
  claim last_miss(app, stack, move_taps(moves, id)) == miss_during(app, stack, moves[id].action)

  decreases id

  (:nested(first, second) | :relayed(first, second)) = moves[id].recipe else return
  prove is_justified(app, moves, id)
  move_works(app, moves, first, beneath)
  move_works(app, moves, second, if moves[first].action is :push(_) { stack } else { beneath })
  taps_in_turn(app, stack, move_taps(moves, first), move_taps(moves, second))
  last_miss_in_turn(app, stack, move_taps(moves, first), move_taps(moves, second))
}
