// Printed digits that have exactly one solution. The solution is private to this module, which only
// ever says whether a given digit is right.
import server/store
import ./board { Board, DeadEnds }
import ./grid { Digit, FullGrid, Grid, Placement, Square }

pub type Puzzle { pub readonly printed: Grid, solution: FullGrid }
  claim grid.solves(@solution, @printed)

pub Puzzle is store.Row

pub spec fn Puzzle.answers(self) -> FullGrid { @solution }

pub fn Puzzle.is_right(self, square: Square, digit: Digit) -> Bool { @solution[square] == digit }

pub type Flaw = repeated(Square, Square) | no_solution | several_solutions

pub fn Flaw.describe(self) -> Text {
  match self {
    :repeated(a, b) => "{grid.name(a)} and {grid.name(b)} have the same digit, which can't be."
    :no_solution => "These digits have no solution. One may be mistyped, or in the wrong square."
    :several_solutions => "These digits have more than one solution. One may have been left out."
  }
}

pub fn check_printed(printed: Grid) -> Puzzle fails Flaw {
  // **One solution.** A puzzle is accepted exactly when it has one solution, which is the one kept.
  claim if succeeds {
    result.printed == printed and grid.solves(result.solution, printed)
  }

  claim if succeeds {
    every other: FullGrid {
      if grid.solves(other, printed) { other == result.solution }
    }
  }

  claim if fails :several_solutions {
    any a: FullGrid {
      any b: FullGrid {
        a != b and grid.solves(a, printed) and grid.solves(b, printed)
      }
    }
  } else if fails {
    every other: FullGrid { not grid.solves(other, printed) }
  }

  for square in 0..81 {
    digit = printed[square] else continue
    if grid.find_repeat(printed, Placement { square, digit }) is some(other) {
      fail Flaw.repeated(square, other)
    }
  }

  var dead_ends = DeadEnds()
  match search(Board(printed), edit dead_ends) {
    :zero => fail Flaw.no_solution
    :one(solution) => Puzzle { printed, solution }
    :several(_, _) => fail Flaw.several_solutions
  }
}

type Solutions = zero | one(FullGrid) | several(FullGrid, FullGrid)

// Solves by trial and error, which hints never do.
fn search(board: Board, edit dead_ends: DeadEnds) -> Solutions {
  claim match result {
    :zero => every other: FullGrid { not board.admits(other) }
    :one(solution) => grid.solves(solution, board.digits) and every other: FullGrid {
      if board.admits(other) { other == solution }
    }
    :several(a, b) => a != b and grid.solves(a, board.digits) and grid.solves(b, board.digits)
  }

  need = board.tightest_need(edit dead_ends) else return :one(board.finished())
  options = board.options(need)
  var found: FullGrid? = none
  for at, option in options {
    invariant if found is some(first) {
      grid.solves(first, board.digits) and any tried in options[..at] { tried.is_in(first) }
    }

    invariant every other: FullGrid {
      if board.admits(other) and options[..at].any(tried => tried.is_in(other)) { found == other }
    }

    var next = copy board
    next.place(option)

    // allow(may-not-terminate): each level fills one of the 81 squares.
    match search(next, edit dead_ends) {
      :zero => {}
      :one(solution) => {
        if found is some(first) { return :several(first, solution) }
        found = solution
      }
      :several(a, b) => return :several(a, b)
    }
  }

  if found is some(solution) { :one(solution) } else { :zero }
}
