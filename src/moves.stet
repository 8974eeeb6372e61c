// A move is a run of taps that, taken together, performs one action on one screen. It stands for
// those taps on any stack, which is why the analysis never has to list stacks.
import ./app { Action, ScreenId }

// A position in the list of moves. A move is built only from moves that come before it.
pub type MoveId = Size

pub type Recipe =
  | tap(Text)
  // The first move pushes a screen, the second returns from it, and a handler takes the result.
  | nested(MoveId, MoveId)
  // The first move replaces the screen, and the second returns from the replacement.
  | replaced(MoveId, MoveId)

pub data Move { screen: ScreenId, action: Action, recipe: Recipe, tap_count: Int }

// Nesting can double the taps at every level, so a count can outgrow an Int. Counts only rank
// routes by length, and routes that long may as well tie.
pub fn add_counts(first: Int, second: Int) -> Int { first.saturating_add(second) }

pub fn count_taps(moves: [Move], route: [MoveId]) -> Int {
  var count = 0
  for id in route { count = add_counts(count, moves[id].tap_count) }
  count
}

// Splits the moves of a route into the moves that they're built from, down to single taps, except
// that those in `parts` are kept whole.
pub fn split(moves: [Move], route: [MoveId], parts: Map<MoveId, Int>) -> List<MoveId> {
  var done = List<MoveId>(), pending = route.reversed()
  while pending.pop() is some(id) {
    match moves[id].recipe {
      :nested(first, second) | :replaced(first, second) if not parts.has(id) => {
        pending.push(second)
        pending.push(first)
      }
      else => done.push(id)
    }
  }

  done
}
