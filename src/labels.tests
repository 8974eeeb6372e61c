import ./moves { Move, MoveId, split }

// The labels of all the taps that a route stands for.
pub fn labels(moves: [Move], route: [MoveId]) -> List<Text> {
  split(moves, route, Map()).map(id => {
    :tap(label) = moves[id].recipe else panic("nothing was kept whole")
    label
  })
}
