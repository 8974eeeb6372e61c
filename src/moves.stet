// A move is a run of taps that, taken together, performs one action on one screen. It stands for
// those taps on any stack, which is why the analysis never has to list stacks. The exception is a
// relayed `back to` that misses, since that leaves the screen that tried it on top.
import ./app { Action, ScreenId }

// A position in the list of moves. A move is built only from moves that come before it.
pub type MoveId = Size

pub type Recipe =
  | tap(Text)
  // The first move pushes a screen, the second comes back from it, and a handler takes the result.
  | nested(MoveId, MoveId)
  // The first move opens a screen, and the second leaves it without revealing this one. Either this
  // one was replaced, or the second goes back past it.
  | relayed(MoveId, MoveId)

pub data Move { screen: ScreenId, action: Action, recipe: Recipe, tap_count: Int }

// Whether the move's own screen is revealed, when the screen that it opens leaves by `exit`.
pub fn Move.is_revealed_by(self, exit: Action) -> Bool {
  @action is :push(_)
    and (exit is :return_with(_) or (exit is :back_to(destination, _) and destination == @screen))
}

// The labels of the taps that a move stands for.
pub spec fn move_taps(moves: [Move], id: Int) -> [Text] {
  decreases id

  if not 0 <= id < moves.size { return [] }
  match moves[id].recipe {
    :tap(label) => [label]
    :nested(first, second) | :relayed(first, second) => {
      if first < id and second < id {
        move_taps(moves, first) + move_taps(moves, second)
      } else {
        []
      }
    }
  }
}

pub spec fn route_taps(moves: [Move], route: [MoveId]) -> [Text] {
  last = route.last() else return []
  route_taps(moves, route[..route.size - 1]) + move_taps(moves, last)
}

// Nesting can double the taps at every level, so a count can outgrow an Int. Counts only rank
// routes by length, and routes that long may as well tie.
pub fn add_counts(first: Int, second: Int) -> Int { first.saturating_add(second) }

pub fn count_taps(moves: [Move], route: [MoveId]) -> Int {
  var count = 0
  for id in route { count = add_counts(count, moves[id].tap_count) }
  count
}

// Splits the moves of a route into the moves that they're built from, down to single taps, except
// that those in `parts` are kept whole.
pub fn split(moves: [Move], route: [MoveId], parts: Map<MoveId, Int>) -> List<MoveId> {
  claim route_taps(moves, result) == route_taps(moves, route)
  claim every id in result {
    id < moves.size and (moves[id].recipe is :tap(_) or parts.has(id))
  }

  var done = List<MoveId>()
  for at, whole in route {
    invariant route_taps(moves, done) == route_taps(moves, route[..at])
    invariant every id in done {
      id < moves.size and (moves[id].recipe is :tap(_) or parts.has(id))
    }

    var pending: List<MoveId> = [whole]  // not recursion, as moves nest as deeply as flows do
    while pending.pop() is some(id) {
      invariant route_taps(moves, done) + pending_taps(moves, pending)
        == route_taps(moves, route[..at]) + move_taps(moves, whole)
      invariant every kept in done {
        kept < moves.size and (moves[kept].recipe is :tap(_) or parts.has(kept))
      }

      match moves[id].recipe {
        :nested(first, second) | :relayed(first, second) if not parts.has(id) => {
          if first >= id or second >= id { panic("a move is built from earlier ones") }
          pending.push(second)
          pending.push(first)
        }
        else => done.push(id)
      }
    }
  }

  done
}

// The taps of moves that are waiting on a stack, so the last comes first.
spec fn pending_taps(moves: [Move], pending: [MoveId]) -> [Text] {
  last = pending.last() else return []
  move_taps(moves, last) + pending_taps(moves, pending[..pending.size - 1])
}
