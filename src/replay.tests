import ./description
import ./moves { Recipe }
import ./summaries { summarize }

const text = """
  screen A 1 KB
    tap open -> push B
    on done -> home
  screen B 1 KB
    tap next -> replace C
  screen C 1 KB
    tap finish -> return done
  """

test "the check accepts real moves, and rejects one with the wrong action or screen" {
  app = description.parse(text)
  var moves = summarize(app).moves
  expect moves.size == 5 and check_moves(app, moves)

  edit move = moves[each(0..5)]
  if each(true, false) { move.action = :push(0) } else { move.screen = (move.screen + 1) % 3 }
  expect not check_moves(app, moves)
}

test "the check rejects a move that's built from itself" {
  app = description.parse("screen A 1 KB\ntap stay -> replace A")
  moves = [
    Move { screen: 0, action: :replace(0), recipe: :tap("stay"), tap_count: 1 },
    Move { screen: 0, action: :return_with(""), recipe: :relayed(0, 1), tap_count: 2 },
  ]
  expect check_moves(app, moves[..1]) and not check_moves(app, moves)
}

test "the check rejects going back past the named screen, or stopping short of it" {
  app = description.parse("""
    screen A 1 KB
      tap open -> push B
      on done -> home
    screen B 1 KB
      tap near -> back to A with done
      tap far -> back to B with done
    """)
  taps = summarize(app).moves[..3]
  (near, far) = (1, 2)
  for (action, recipe, is_real) in [
    (Action.home, Recipe.nested(0, near), true),
    (Action.home, Recipe.nested(0, far), false),
    (taps[near].action, Recipe.relayed(0, near), false),
    (taps[far].action, Recipe.relayed(0, far), true),
  ] {
    expect check_moves(app, taps + [Move { screen: 0, action, recipe, tap_count: 2 }]) == is_real
  }
}
