// Picks the line that a refusal names. That's the one where reading stopped, unless that line names
// a screen which only seems to be missing.
import ./lookalikes { Sighting, appearance }
import ./mistakes { Mistake, Problem }
import ./statements { Statement }

// The mistake to report, given that reading stopped with this problem at `statements[index]`.
pub fn find(statements: [Statement], index: Int, problem: Problem) -> Mistake {
  :unknown_screen(name) = problem else return mistake_at(statements, index, problem)
  if first_screen_like(statements, name) is some(screen) {
    return mistake_at(statements, index, :lookalike(name, screen))
  }

  // A line with an unknown keyword may be the one that was meant to declare the screen.
  for later in index + 1..statements.size {
    if not statements[later].has_unknown_keyword() { continue }
    _ = statements[later].kind() catch its_problem {
      return mistake_at(statements, later, its_problem)
    }
  }

  mistake_at(statements, index, problem)
}

fn first_screen_like(statements: [Statement], name: Str) -> Sighting? {
  wanted = appearance(name)
  for index, statement in statements {
    declared = statement.declared_name() else continue
    if not declared.is_empty() and appearance(declared) == wanted {
      return Sighting { word: declared, line: index + 1 }
    }
  }

  none
}

fn mistake_at(statements: [Statement], index: Int, problem: Problem) -> Mistake {
  Mistake { line: index + 1, problem, code: statements[index].code }
}
