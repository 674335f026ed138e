// The coach's copy of one paper sudoku. It keeps the moves in order, mistakes included.
import server/store
import ./board { Board }
import ./grid { Digit, Grid, Placement, Square }
import ./puzzle { Puzzle }

// Pencilling in every possibility and crossing each one out takes under 700 moves.
pub const max_moves = 2_000

// What the solver has written in a square. Pencil marks are all the digits that they still think
// possible there. So a square whose marks are all crossed out is wrong, where a blank one isn't.
pub type Writing = blank | pen(Digit) | pencil(List<Digit>)

// Returns the digit that a square shows, in print or in pen, right or wrong.
fn Writing.over(self, printed: Digit?) -> Digit? {
  match self {
    :pen(digit) => some(digit)
    :blank | :pencil(_) => printed
  }
}

// All that a solver can see of a game. Code that's given only this can't consult the solution.
pub data Page { printed: Grid, writings: List<Writing>, ruled_out: List<Placement> }
  where writings.size == 81

pub fn Page.digits(self) -> Grid {
  grid.from_squares(List.filled_by(81, square => @writings[square].over(@printed[square])))
}

// A move replaces whatever was written in its square.
pub data Move { square: Square, writing: Writing }

// A run of moves, from the position `start` to just before `end`.
pub data Span { start: Size, end: Size }

pub fn Span.has(self, at: Int) -> Bool { @start <= at < @end }

// What one `undo` takes back.
pub type Turn = typed(Move) | copied(Span)

pub type Game {
  pub readonly puzzle: Puzzle,
  pub readonly moves: List<Move> = [],
  pub readonly ruled_out: List<Placement> = [],  // by hints that were told in full
  pub readonly copies: List<Span> = [],          // the moves that came from each copy of the paper
}
  // **Printed digits.** They're never replaced, and nothing is ever written over one.
  claim every method { @puzzle == old @puzzle }
  claim every move in @moves { @puzzle.printed[move.square] is none }
  // No hint has ruled out a right digit.
  claim every placement in @ruled_out { not @puzzle.is_right(placement.square, placement.digit) }
  // What a hint has ruled out is never forgotten.
  claim every method { @ruled_out[..old @ruled_out.size] == old @ruled_out }
  // Each copy has moves of its own, and comes after the one before.
  claim every span in @copies { span.start < span.end <= @moves.size }
  claim every at in 1..@copies.size { @copies[at - 1].end <= @copies[at].start }

pub Game is store.Row

pub fn Game.new(puzzle: Puzzle) -> Game { Game { puzzle } }

pub fn Game.latest_move(self, square: Square) -> Size? {
  @moves.find_last_where(move => move.square == square)
}

pub fn Game.writing(self, square: Square) -> Writing {
  latest = @latest_move(square) else return :blank
  @moves[latest].writing
}

// Returns the copy that a move came from.
pub fn Game.copy_of(self, at: Int) -> Span? { @copies.first_where(span => span.has(at)) }

pub fn Game.page(self) -> Page {
  writings = List.filled_by(81, square => @writing(square))
  Page { printed: @puzzle.printed, writings, ruled_out: @ruled_out }
}

// These are the digits of its page. A hint asks for them often, so no page is built.
pub fn Game.digits(self) -> Grid {
  claim every square in 0..81 {
    result[square]
      == if @writing(square) is :pen(digit) { some(digit) } else { @puzzle.printed[square] }
  }

  grid.from_squares(List.filled_by(81, square => @writing(square).over(@puzzle.printed[square])))
}

// This goes by what's on the paper, so that the reply to a move never consults the solution.
pub fn Game.is_solved(self) -> Bool {
  claim if grid.has_only(@puzzle.printed, @puzzle.answers()) {
    result == every square in 0..81 { @digits()[square] == @puzzle.answers()[square] }
  }

  grid.as_solution(@digits()) is not none
}

pub fn Game.has_wrong_digit(self) -> Bool { @digits() != @right_digits() }

fn Game.right_digits(self) -> Grid {
  claim every square in 0..81 {
    answer = @puzzle.answers()[square]
    is_known = @puzzle.printed[square] is not none or @writing(square) == :pen(answer)
    result[square] == if is_known { some(answer) } else { none }
  }

  digits = @digits()
  grid.from_squares(List.filled_by(81, square => match digits[square] {
    some(digit) if @puzzle.is_right(square, digit) => some(digit)
    else => none
  }))
}

// What a hint may build on. Wrong digits are left out. So are all pencil marks, since even those
// that are right may be guesses.
pub fn Game.trusted_board(self) -> Board {
  claim result.digits == @right_digits() and result.admits(@puzzle.answers())

  // **No peeking.** Only a digit on the board, or a hint that was told, shuts a placement out.
  claim every placement: Placement {
    result.allows(placement)
      == not (grid.is_blocked(result.digits, placement) or @ruled_out.has(placement))
  }

  board_from(@right_digits(), @ruled_out)
}

fn board_from(digits: Grid, ruled_out: [Placement]) -> Board {
  var board = Board(digits)
  for placement in ruled_out { board.rule_out(placement) }
  board
}

pub fn Game.remember_ruled_out(edit self, placements: [Placement]) {
  proved require every placement in placements { not placement.is_in(@puzzle.answers()) }

  @ruled_out.extend(placements)
}

pub type Refusal = printed(Square) | too_many_moves

pub fn Game.play(edit self, move: Move) fails Refusal {
  // A wrong digit is accepted like a right one, so trying digits gives nothing away.
  claim succeeds == (@puzzle.printed[move.square] is none and old @moves.size < max_moves)
  claim @moves == if succeeds { old @moves + [move] } else { old @moves }

  if @puzzle.printed[move.square] is not none { fail Refusal.printed(move.square) }
  if @moves.size >= max_moves { fail Refusal.too_many_moves }
  @record(move)
}

// Records the moves as one copy. With no moves, there's no copy either.
pub fn Game.play_copy(edit self, moves: [Move]) fails Refusal {
  // **Whole or not at all.** Wrong digits are accepted here too.
  claim succeeds
    == ((every move in moves { @puzzle.printed[move.square] is none })
      and (moves.is_empty() or old @moves.size + moves.size <= max_moves))
  claim if succeeds and not moves.is_empty() {
    @moves == old @moves + moves
      and @copies == old @copies + [Span { start: old @moves.size, end: @moves.size }]
  } else {
    self == old self
  }

  if moves.is_empty() { return }
  for move in moves {
    if @puzzle.printed[move.square] is not none { fail Refusal.printed(move.square) }
  }

  start = @moves.size
  if start + moves.size > max_moves { fail Refusal.too_many_moves }
  @moves.extend(moves)
  @copies.push(Span { start, end: @moves.size })
}

fn Game.record(edit self, move: Move) {
  proved require @puzzle.printed[move.square] is none
  claim @moves == old @moves + [move]
  claim every square in 0..81 {
    @writing(square)
      == if square == move.square { move.writing } else { (old self).writing(square) }
  }

  @moves.push(move)
}

// Returns what was taken back.
pub fn Game.undo(edit self) -> Turn? {
  // The last move goes. If it came from a copy, so does the rest of that copy, and nothing else.
  claim match result {
    some(:copied(span)) => span.end == old @moves.size
      and @moves == (old @moves)[..span.start]
      and old @copies == @copies + [span]
    some(:typed(move)) => old @moves == @moves + [move] and @copies == old @copies
    none => @moves.is_empty() and self == old self
  }

  claim @ruled_out == old @ruled_out

  if @copies.last() is some(span) and span.end == @moves.size {
    _ = @copies.pop()
    @moves.truncate(span.start)
    return :copied(span)
  }

  :typed(try @moves.pop())
}

// ## Mistakes

pub fn Game.is_mistake(self, move: Move) -> Bool {
  // A mistake is writing that shuts out the square's true digit.
  spec answer = @puzzle.answers()[move.square]
  claim result
    != (move.writing is :blank
      or move.writing == :pen(answer)
      or (move.writing is :pencil(marks) and marks.has(answer)))

  match move.writing {
    :blank => false
    :pen(digit) => not @puzzle.is_right(move.square, digit)
    :pencil(marks) => not marks.any(mark => @puzzle.is_right(move.square, mark))
  }
}

pub fn Game.is_wrong(self, square: Square) -> Bool {
  @is_mistake(Move { square, writing: @writing(square) })
}

// These moves are let past the quota, so that a rescue always works.
pub fn Game.erase_mistakes(edit self) {
  claim @moves[..old @moves.size] == old @moves
  claim every square in 0..81 {
    @writing(square)
      == if (old self).is_wrong(square) { :blank } else { (old self).writing(square) }
  }

  for square in 0..81 {
    invariant every other in 0..81 {
      @writing(other)
        == if other < square and (old self).is_wrong(other) {
          :blank
        } else {
          (old self).writing(other)
        }
    }

    if @is_wrong(square) { @record(Move { square, writing: :blank }) }
  }
}
