// Printed digits that have exactly one solution. The solution is private to this module, which only
// ever says whether a given digit is right.
import arrays
import server/store
import ./board { Board, Need }
import ./grid { Digit, FullGrid, Grid, Placement, Square }

pub type Puzzle { pub readonly printed: Grid, solution: FullGrid }

pub Puzzle is store.Row

pub fn Puzzle.is_right(self, square: Square, digit: Digit) -> Bool { @solution[square] == digit }

pub type Flaw = repeated(Square, Square) | no_solution | several_solutions

pub fn Flaw.describe(self) -> Text {
  match self {
    :repeated(a, b) => "{grid.name(a)} and {grid.name(b)} have the same digit, which can't be."
    :no_solution => "These digits have no solution. One may be mistyped, or in the wrong square."
    :several_solutions => "These digits have more than one solution. One may have been left out."
  }
}

pub fn check_printed(printed: Grid) -> Puzzle fails Flaw {
  for square in 0..81 {
    digit = printed[square] else continue
    if grid.find_repeat(printed, Placement { square, digit }) is some(other) {
      fail Flaw.repeated(square, other)
    }
  }

  var found = List<FullGrid>()
  search(Board(printed), edit found)
  match found {
    [] => fail Flaw.no_solution
    [solution] => Puzzle { printed, solution }
    else => fail Flaw.several_solutions
  }
}

// Adds the board's solutions to `found` by trial and error, and stops once there are two.
fn search(board: Board, edit found: List<FullGrid>) {
  need = tightest_need(board) else {
    found.push(arrays.map(board.digits, digit => digit else panic("every need is met")))
    return
  }

  for option in board.options(need) {
    var next = copy board
    next.place(option)
    search(next, edit found)
    if found.size >= 2 { return }
  }
}

const all_needs: List<Need> = grid.houses(:row).flat_map(row => board.square_needs(row))
  + grid.all_houses.flat_map(house => board.digit_needs(house))

// Returns the unmet need with the fewest options. Looking at houses as well as squares is what
// keeps the search short on a sparse grid with no solution.
fn tightest_need(board: Board) -> Need? {
  var tightest: Need? = none, fewest = 10
  for need in all_needs {
    count = board.count_open_options(need) else continue
    if count <= 1 { return need }
    if count < fewest {
      tightest = need
      fewest = count
    }
  }

  tightest
}
