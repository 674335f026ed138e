// Finds where the solver first went wrong, and sorts out what they've written since.
import ./display
import ./game { Game }
import ./grid { Square }

// A rescue holds only squares and a position in the game's moves, so it has no digit to let slip.
pub data Rescue {
  first_move: Size,
  first_square: Square,
  wrong_digits: List<Square>,
  wrong_marks: List<Square>,
  keep: List<Square>,  // what was written later, and is right
}

pub fn plan(game: Game) -> Rescue? {
  // **The earliest mistake.** There's a rescue whenever something is wrong, and it names the first
  // mistake that still stands.
  claim (result is not none) == any square in 0..81 { game.is_wrong(square) }
  claim if result is some(rescue) {
    stands(game, rescue.first_move)
      and rescue.first_square == game.moves[rescue.first_move].square
      and every at in 0..rescue.first_move { not stands(game, at) }
  }

  // **What to keep.** An entry is to go exactly if it's wrong, and every other later one is kept.
  claim if result is some(rescue) {
    every square in 0..81 {
      is_later = game.latest_move(square) is some(at) and at > rescue.first_move
      goes = rescue.wrong_digits.has(square) or rescue.wrong_marks.has(square)
      goes == game.is_wrong(square)
        and rescue.keep.has(square)
          == (is_later and game.writing(square) is not :blank and not goes)
    }
  }

  // Pen is struck out and pencil is rubbed out, the first mistake is among them, and everything
  // that was written before it is fine.
  claim if result is some(rescue) {
    game.is_wrong(rescue.first_square) and every square in 0..81 {
      is_earlier = game.latest_move(square) is some(at) and at < rescue.first_move
      rescue.wrong_digits.has(square) == (game.is_wrong(square) and game.writing(square) is :pen(_))
        and rescue.wrong_marks.has(square)
          == (game.is_wrong(square) and game.writing(square) is :pencil(_))
        and not (is_earlier and game.is_wrong(square))
    }
  }

  first_move = try first_mistake(game)
  wrong = grid.all_squares().filter(square => game.is_wrong(square))
  Rescue {
    first_move,
    first_square: game.moves[first_move].square,
    wrong_digits: wrong.filter(square => game.writing(square) is :pen(_)),
    wrong_marks: wrong.filter(square => game.writing(square) is :pencil(_)),
    keep: grid.all_squares().filter(square => {
      game.latest_move(square) is some(at)
        and at > first_move
        and game.writing(square) is not :blank
        and not game.is_wrong(square)
    }),
  }
}

// A mistake stands until its square is put right or emptied. Another mistake there doesn't end it.
spec fn stands(game: Game, at: Int) -> Bool {
  0 <= at < game.moves.size and not is_mended_from(game, game.moves[at].square, at)
}

spec fn is_mended_from(game: Game, square: Square, from: Int) -> Bool {
  any at in 0..game.moves.size {
    at >= from and game.moves[at].square == square and not game.is_mistake(game.moves[at])
  }
}

fn first_mistake(game: Game) -> Size? {
  claim if result is some(first) { stands(game, first) }
  claim every at in 0..(result else game.moves.size) { not stands(game, at) }

  var first: Size? = none, is_mended = [false; 81]
  for at in reverse 0..game.moves.size {
    invariant every square in 0..81 { is_mended[square] == is_mended_from(game, square, at) }

    move = game.moves[at]
    if not game.is_mistake(move) { is_mended[move.square] = true }
    if not is_mended[move.square] { first = at }
  }

  first
}

pub fn Rescue.describe(self) -> Text {
  var text = "You first went wrong at move {@first_move + 1}, in {grid.name(@first_square)}.\n"
  if not @wrong_digits.is_empty() {
    text.add("Strike out what's in pen in {names(@wrong_digits)}.\n")
  }

  if not @wrong_marks.is_empty() {
    text.add("Rub out the pencil marks in {names(@wrong_marks)}.\n")
  }

  if @keep.is_empty() {
    text.add("There's no later entry to keep. Everything earlier is fine.")
  } else {
    text.add("Of your later entries, you can keep {names(@keep)}. Everything earlier is fine.")
  }

  text
}

fn names(squares: [Square]) -> Text {
  display.list(squares.map(square => grid.name(square)), "and")
}
