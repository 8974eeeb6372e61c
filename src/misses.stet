// Finds where `back to` can miss. Nothing is beneath the bottom screen, so the misses are just the
// ways that its flow can go back.
import graph
import ./app { App, ScreenId }
import ./moves { Move, MoveId, count_taps, route_taps }
import ./navigation { last_miss }
import ./replay { all_justified }
import ./routes { Route }
import ./survey { Survey }

pub data Miss {
  screen: ScreenId,
  destination: ScreenId,  // what it goes back to, which isn't beneath it
  steps: List<MoveId>,    // a route from launch to `screen`, and then its move that goes back
}

// The last of the miss's taps from launch makes its screen miss its destination.
pub spec fn is_produced(app: App, moves: [Move], miss: Miss) -> Bool {
  last_miss(app, [app.start], route_taps(moves, miss.steps)) == (miss.screen, miss.destination)
}

// Picks the miss that's the fewest taps from launch.
pub fn find(app: App, survey: Survey) -> Miss? {
  proved require all_justified(app, survey.summaries.moves)
  claim if result is some(miss) { is_produced(app, survey.summaries.moves, miss) }

  moves = survey.summaries.moves
  var candidates = List<List<MoveId>>()
  for bottom in survey.bottoms {
    exits = survey.summaries.by_screen[bottom.screen].goes_back.values()
    exit = exits.min_by(id => moves[id].tap_count) else continue
    candidates.push(bottom.route + [exit])
  }

  var route = try copy candidates.min_by(steps => count_taps(moves, steps))
  var last = route.pop() else panic("a candidate ends with its way back")

  // Follow the `back to` up to the screen that makes it.
  while moves[last].recipe is :relayed(opener, closer) {
    route.push(opener)
    last = closer
  }

  confirm(app, moves, route, last)
}

// Replays the route, to see that the stack doesn't have what the last move goes back to.
fn confirm(app: App, moves: [Move], route: Route, last: MoveId) -> Miss {
  proved require all_justified(app, moves)
  claim is_produced(app, moves, result)

  var stack = replay.follow(app, moves, app.start, route)
  move = moves[last]
  :back_to(destination, _) = move.action else panic("a miss goes back")
  if move.recipe is :relayed(_, _) or stack.pop() != move.screen {
    panic("a miss is made by the top screen")
  }

  if stack.has(destination) { panic("what's missed isn't beneath") }
  proof replay.route_ends_in_miss(app, moves, route, last, destination)
  Miss { screen: move.screen, destination, steps: route + [last] }
}

// For each screen, the destinations that its own taps and handlers can miss, in the description's
// order.
pub fn destinations_by_screen(app: App, survey: Survey) -> List<List<ScreenId>> {
  can_miss = moves_that_can_miss(survey)
  List.filled_by(app.screens.size, id => {
    var destinations = Set<ScreenId>()
    for action in survey.summaries.own_actions(app, id) {
      :back_to(destination, result) = action else continue
      if can_miss[survey.summaries.by_screen[id].goes_back[(destination, result)]] {
        _ = destinations.add(destination)
      }
    }

    destinations.keys().sorted()
  })
}

// Whether each move goes back to a screen that can be absent beneath its own. A bottom screen's
// do, and so does any that one of those could relay.
fn moves_that_can_miss(survey: Survey) -> List<Bool> {
  by_screen = survey.summaries.by_screen
  var relays = List<(Int, Int)>()
  for opener in survey.summaries.moves {
    (:push(target) | :replace(target)) = opener.action else continue
    for (destination, result), closer in by_screen[target].goes_back {
      if opener.is_revealed_by(:back_to(destination, result)) { continue }
      relays.push((by_screen[opener.screen].goes_back[(destination, result)], closer))
    }
  }

  links = graph.Graph.from_edges(survey.summaries.moves.size, relays)
    else panic("a relay links two moves")
  from_bottom = survey.bottoms.flat_map(bottom => by_screen[bottom.screen].goes_back.values())
  links.reached(from_bottom)  // allow(slow-guard): it's called once
}
