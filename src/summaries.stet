// Works out all that each screen can do, counting what happens in the flows that it opens.
//
// Taps give the first moves, and a move that opens a screen joins with one that leaves it, to
// give another. Taking the shortest candidate first, as Dijkstra's algorithm does, finds each move
// by its fewest taps.
import ./app { Action, App, Result, ScreenId }
import ./moves { Move, MoveId, add_counts }

pub data Summary {
  returns: Map<Result, MoveId> = Map(),  // the ways that the flow which starts here can return
  // Each `back to` that the flow can make with no screen of that name beneath, inside the flow.
  goes_back: Map<(ScreenId, Result), MoveId> = Map(),
  onward: Map<Action, MoveId> = Map(),  // the screen's pushes and replaces, and going home
}

pub data Summaries { moves: List<Move>, by_screen: List<Summary> }

pub fn Summary.can(self, action: Action) -> Bool {
  match action {
    :return_with(result) => @returns.has(result)
    :back_to(destination, result) => @goes_back.has((destination, result))
    else => @onward.has(action)
  }
}

// The results with which the flow can go back to this screen.
fn Summary.results_for(self, screen: ScreenId) -> List<Result> {
  claim every outcome: Result {
    if @goes_back.has((screen, outcome)) { result.has(outcome) }
  }

  @goes_back.keys()
    .filter_map(((destination, outcome)) => if destination == screen { outcome } else { none })
}

// Whether the summaries have a screen open some flow that comes back to it with this result.
pub spec fn may_receive(by_screen: [Summary], screen: Int, outcome: Result) -> Bool {
  0 <= screen < by_screen.size and any action, _ in by_screen[screen].onward {
    action is :push(target)
      and target < by_screen.size
      and (by_screen[target].returns.has(outcome)
        or by_screen[target].goes_back.has((screen, outcome)))
  }
}

// The results that can come back to a screen from the flows that it opens.
fn Summaries.received_by(self, screen: ScreenId) -> Set<Result> {
  claim every outcome: Result {
    if may_receive(@by_screen, screen, outcome) { result.has(outcome) }
  }

  var results = Set<Result>()
  for action, _ in @by_screen[screen].onward {
    :push(target) = action else continue
    results.extend(@by_screen[target].returns.keys())
    results.extend(@by_screen[target].results_for(screen))
  }

  results
}

// The results that a screen has an `on` for, but that can't come back to it.
pub fn Summaries.unreceived_by(self, app: App, screen: ScreenId) -> List<Result> {
  claim every outcome in result {
    app.screens[screen].handlers.has(outcome) and not may_receive(@by_screen, screen, outcome)
  }

  if app.screens[screen].handlers.is_empty() { return [] }
  received = @received_by(screen)
  app.screens[screen].handlers.keys().filter(outcome => not received.has(outcome))
}

// What a screen's own taps do, and its handlers whose results can come back to it.
pub fn Summaries.own_actions(self, app: App, screen: ScreenId) -> List<Action> {
  var actions = app.screens[screen].taps.values()
  if app.screens[screen].handlers.is_empty() { return actions }
  received = @received_by(screen)
  for outcome, action in app.screens[screen].handlers {
    if received.has(outcome) { actions.push(action) }
  }

  actions
}

pub fn summarize(app: App) -> Summaries {
  var queue = Queue {}
  for id, screen in app.screens {
    for label, action in screen.taps {
      queue.push(Move { screen: id, action, recipe: :tap(label), tap_count: 1 })
    }
  }

  var moves = List<Move>(), by_screen = List.filled(app.screens.size, Summary {})
  var openers = List.filled(app.screens.size, List<MoveId>())  // the moves that lead to each screen
  while queue.pop() is some(move) {
    if by_screen[move.screen].can(move.action) { continue }
    id = moves.size
    edit summary = by_screen[move.screen]
    match move.action {
      :return_with(result) => summary.returns[result] = id
      :back_to(destination, result) => summary.goes_back[(destination, result)] = id
      else => summary.onward[move.action] = id
    }

    pairs: List<(MoveId, MoveId)> = match move.action {
      :return_with(_) | :back_to(_, _) => openers[move.screen].map(opener => (opener, id))
      :push(target) | :replace(target) => {
        openers[target].push(id)
        var exits: List<(MoveId, MoveId)> =
          by_screen[target].returns.map((_, closer) => (id, closer))
        for _, closer in by_screen[target].goes_back { exits.push((id, closer)) }
        exits
      }
      :home => []
    }

    moves.push(move)
    for (opener, closer) in pairs {
      joined = join(app, moves, opener, closer) else continue
      if not by_screen[joined.screen].can(joined.action) { queue.push(joined) }
    }
  }

  Summaries { moves, by_screen }
}

// The move that opens a screen and then leaves it. There's none if the result is dropped, since the
// user is then just back where they began.
fn join(app: App, moves: [Move], opener: MoveId, closer: MoveId) -> Move? {
  screen = moves[opener].screen
  tap_count = add_counts(moves[opener].tap_count, moves[closer].tap_count)
  exit = moves[closer].action
  (:return_with(result) | :back_to(_, result)) = exit else panic("a closer returns or goes back")
  if not moves[opener].is_revealed_by(exit) {
    return Move { screen, action: exit, recipe: :relayed(opener, closer), tap_count }
  }

  action = try app.screens[screen].handlers.get(result)
  Move { screen, action, recipe: :nested(opener, closer), tap_count }
}

// Candidate moves, shortest first. Ties go to the earliest, so reports follow the description.
type Queue { heap: Heap<Candidate> = Heap(), pushed: Int = 0 }
type Candidate { move: Move, turn: Int }

fn Queue.push(edit self, take move: Move) {
  @heap.push(Candidate { move, turn: @pushed }, comes_first)
  @pushed += 1
}

fn Queue.pop(edit self) -> Move? { (try @heap.pop(comes_first)).move }

fn comes_first(a: Candidate, b: Candidate) -> Bool {
  (a.move.tap_count, a.turn) < (b.move.tap_count, b.turn)
}
