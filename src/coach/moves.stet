// Writing in a square, and taking a move back.
part of coach

fn play(edit game: Game, move: Move) -> Text {
  game.play(move)
  "Move {game.moves.size}: {display.move(move)}."
}

// This remarks only on what anyone could see on the paper.
fn write_digit(edit game: Game, square: Square, digit: Digit) -> Text {
  reply = play(edit game, Move { square, writing: :pen(digit) })
  if grid.find_repeat(game.digits(), Placement { square, digit }) is some(other) {
    "{reply} Careful: {grid.name(other)} has the same digit."
  } else {
    remark_if_full(game, reply)
  }
}

fn remark_if_full(game: Game, reply: Str) -> Text {
  if game.is_solved() {
    "{reply} That completes the puzzle. Well done!"
  } else if not game.digits().has(none) {
    "{reply} The grid is full, but a digit is repeated somewhere."
  } else {
    reply
  }
}

fn pencil_in(edit game: Game, square: Square, marks: [Digit]) -> Text {
  if game.writing(square) is :pen(_) {
    return "{grid.name(square)} has a digit in pen. Erase that first."
  }

  play(edit game, Move { square, writing: :pencil(marks) })
}

fn cross_out(edit game: Game, square: Square, crossed: [Digit]) -> Text {
  :pencil(marks) = game.writing(square) else return "{grid.name(square)} has no pencil marks."
  if marks.is_empty() {
    return "Every pencil mark in {grid.name(square)} is already crossed out."
  }

  if not crossed.all(mark => marks.has(mark)) {
    return "The pencil marks in {grid.name(square)} are {display.digit_list(marks, "and")}."
  }

  left = marks.filter(mark => not crossed.has(mark))
  play(edit game, Move { square, writing: :pencil(left) })
}

fn take_back(edit game: Game) -> Text {
  match game.undo() {
    some(:typed(move)) => "Took back move {game.moves.size + 1}: {display.move(move)}."
    some(:copied(span)) => "Took back {display.numbered("move", span)}: copied from your paper."
    none => "There's no move to take back."
  }
}

// ## Rules for `run`

// **The moves.** One that's allowed is recorded. Only `undo` takes any away, and just the last, or
// the whole of the copy that it came from.
spec fn records_moves(command: Command, old_game: Game, game: Game) -> Bool {
  made = old_game.moves
  has_right_moves = match command {
    :pen(square, digit) => game.moves == with_move(old_game, square, :pen(digit))
    :erase(square) => game.moves == with_move(old_game, square, :blank)
    :pencil(square, marks) => game.moves
      == if old_game.writing(square) is :pen(_) {
        made
      } else {
        with_move(old_game, square, :pencil(marks))
      }
    :cross(_, _) | :mend => game.moves[..made.size] == made
    :undo => game.moves == made[..old_game.copy_of(made.size - 1)?.start else max(made.size - 1, 0)]
    else => game.moves == made
  }

  // A move that stays is still part of the same copy, if any, and no command makes a copy.
  has_right_moves and every at in 0..game.moves.size { game.copy_of(at) == old_game.copy_of(at) }
}

spec fn with_move(game: Game, square: Square, writing: Writing) -> [Move] {
  is_allowed = game.puzzle.printed[square] is none and game.moves.size < max_moves
  if is_allowed { game.moves + [Move { square, writing }] } else { game.moves }
}
