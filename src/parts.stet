// Flows that each open the next one twice need twice the taps at every level, so the taps of a
// small app can be too many to print. A long move that's needed more than once is therefore listed
// only once, as a numbered part, which keeps a report in proportion to the summaries.
import ./moves { Move, MoveId }

// Shorter moves are easier to follow when they're written out each time.
const max_repeated_taps = 20

// The number of each part that these moves need, from 1. A part only uses parts with lower numbers.
pub fn choose(moves: [Move], needed: [MoveId]) -> Map<MoveId, Int> {
  var uses = List.filled(moves.size, 0)
  for id in needed { uses[id] += 1 }
  for id in reverse 0..moves.size {
    if uses[id] == 0 { continue }
    if moves[id].recipe is :nested(first, second) | :relayed(first, second) {
      uses[first] += 1
      uses[second] += 1
    }
  }

  var numbers = Map<MoveId, Int>()
  for id, move in moves {
    if uses[id] > 1 and move.tap_count > max_repeated_taps { numbers[id] = numbers.size + 1 }
  }

  numbers
}
