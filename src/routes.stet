// A route is a list of pushes, replaces and trips home, each made on the screen that the one before
// it opened. It never needs to return or go back, since that happens inside its moves.
import ./app { App, ScreenId }
import ./moves { Move, MoveId, add_counts }
import ./summaries { Summaries }

pub type Route = List<MoveId>

// The routes with the fewest taps from one screen to each that it leads to.
pub type Routes { arrivals: List<Arrival?> }

// `last` is none at the screen where the routes begin.
type Arrival { screen: ScreenId, tap_count: Int, last: MoveId? }

pub fn shortest(
  app: App,
  summaries: Summaries,
  from: ScreenId,
  allows: fn(Move) -> Bool,
) -> Routes {
  var arrivals = List<Arrival?>.filled(app.screens.size, none), queue = Heap<Arrival>()
  queue.push(Arrival { screen: from, tap_count: 0, last: none }, comes_first)
  while queue.pop(comes_first) is some(arrival) {
    if arrivals[arrival.screen] is not none { continue }
    arrivals[arrival.screen] = arrival
    for action, id in summaries.by_screen[arrival.screen].onward {
      screen = app.target(action) else panic("an onward move opens a screen")
      if arrivals[screen] is not none or not allows(summaries.moves[id]) { continue }
      tap_count = add_counts(arrival.tap_count, summaries.moves[id].tap_count)
      queue.push(Arrival { screen, tap_count, last: id }, comes_first)
    }
  }

  Routes { arrivals }
}

fn comes_first(a: Arrival, b: Arrival) -> Bool {
  (a.tap_count, a.last else 0) < (b.tap_count, b.last else 0)
}

pub fn Routes.reaches(self, screen: ScreenId) -> Bool { @arrivals[screen] is not none }

pub fn Routes.tap_count(self, screen: ScreenId) -> Int { @arrival(screen).tap_count }

pub fn Routes.to(self, moves: [Move], screen: ScreenId) -> Route {
  var route = Route(), at = screen
  while @arrival(at).last is some(id) {
    route.push(id)
    at = moves[id].screen
  }

  route.reverse()
  route
}

// Of the moves that `is_wanted` picks, the one that can be reached and made in the fewest taps.
pub fn Routes.nearest_move(self, moves: [Move], is_wanted: fn(Move) -> Bool) -> MoveId? {
  var wanted = List<MoveId>()
  for id, move in moves {
    if @reaches(move.screen) and is_wanted(move) { wanted.push(id) }
  }

  wanted.min_by(id => add_counts(@tap_count(moves[id].screen), moves[id].tap_count))
}

fn Routes.arrival(self, screen: ScreenId) -> Arrival {
  @arrivals[screen] else panic("only ask about a screen that's reached")
}
