// Finds where the solver first went wrong, and sorts out what they've written since.
import ./display
import ./game { Game, Span }
import ./grid { Square }

// A rescue holds only squares and positions in the game's moves, so it has no digit to let slip.
pub data Rescue {
  first: Span,  // the move with the earliest mistake, or the whole copy that has it
  is_in_copy: Bool,
  first_squares: List<Square>,  // those whose mistakes began there
  wrong_digits: List<Square>,
  wrong_marks: List<Square>,
  keep: List<Square>,  // what was written then or later, and is right
}

pub fn plan(game: Game) -> Rescue? {
  // **The earliest mistake.** There's a rescue whenever something is wrong, and it names the first
  // mistake that still stands.
  claim (result is not none) == any square in 0..81 { game.is_wrong(square) }
  claim if result is some(rescue) {
    not rescue.first_squares.is_empty()
      and (every at in 0..rescue.first.start { not stands(game, at) })
      and every square in 0..81 {
        rescue.first_squares.has(square) == any at in rescue.first.start..rescue.first.end {
          stands(game, at) and game.moves[at].square == square
        }
      }
  }

  // **No order within a copy.** A rescue points to a whole copy, or to one move that's in none.
  claim if result is some(rescue) {
    if rescue.is_in_copy {
      game.copies.has(rescue.first)
    } else {
      rescue.first.end == rescue.first.start + 1
        and every span in game.copies { not span.has(rescue.first.start) }
    }
  }

  // **What to keep.** An entry is to go exactly if it's wrong. Every other is kept if it's later,
  // or in the same copy.
  claim if result is some(rescue) {
    every square in 0..81 {
      is_later = game.latest_move(square) is some(at) and at >= rescue.first.start
      goes = rescue.wrong_digits.has(square) or rescue.wrong_marks.has(square)
      goes == game.is_wrong(square)
        and rescue.keep.has(square)
          == (is_later and game.writing(square) is not :blank and not goes)
    }
  }

  // Pen is struck out and pencil is rubbed out, the first mistake is among them, and everything
  // that was written before it is fine.
  claim if result is some(rescue) {
    rescue.first_squares.all(square => game.is_wrong(square)) and every square in 0..81 {
      is_earlier = game.latest_move(square) is some(at) and at < rescue.first.start
      rescue.wrong_digits.has(square) == (game.is_wrong(square) and game.writing(square) is :pen(_))
        and rescue.wrong_marks.has(square)
          == (game.is_wrong(square) and game.writing(square) is :pencil(_))
        and not (is_earlier and game.is_wrong(square))
    }
  }

  first_move = try first_mistake(game)
  copied = game.copy_of(first_move)
  first = copied else Span { start: first_move, end: first_move + 1 }
  wrong = grid.all_squares().filter(square => game.is_wrong(square))
  first_squares = wrong.filter(square => is_wrong_since(game, square, first.end))
  spec culprit = game.moves[first_move].square
  prove game.is_wrong(culprit)
  prove grid.all_squares()[culprit] == culprit
  prove wrong.has(culprit)
  prove first_squares.has(culprit)
  Rescue {
    first,
    is_in_copy: copied is not none,
    first_squares,
    wrong_digits: wrong.filter(square => game.writing(square) is :pen(_)),
    wrong_marks: wrong.filter(square => game.writing(square) is :pencil(_)),
    keep: grid.all_squares().filter(square => {
      game.latest_move(square) is some(at)
        and at >= first.start
        and game.writing(square) is not :blank
        and not game.is_wrong(square)
    }),
  }
}

// A mistake stands until its square is put right or emptied. Another mistake there doesn't end it.
spec fn stands(game: Game, at: Int) -> Bool {
  0 <= at < game.moves.size and not is_mended_from(game, game.moves[at].square, at)
}

spec fn is_mended_from(game: Game, square: Square, from: Int) -> Bool {
  any at in 0..game.moves.size {
    at >= from and game.moves[at].square == square and not game.is_mistake(game.moves[at])
  }
}

fn first_mistake(game: Game) -> Size? {
  claim if result is some(first) { stands(game, first) }
  claim every at in 0..(result else game.moves.size) { not stands(game, at) }

  var first: Size? = none, is_mended = [false; 81]
  for at in reverse 0..game.moves.size {
    invariant every square in 0..81 { is_mended[square] == is_mended_from(game, square, at) }

    move = game.moves[at]
    if not game.is_mistake(move) { is_mended[move.square] = true }
    if not is_mended[move.square] { first = at }
  }

  first
}

// Returns whether a square was wrong after the first `count` moves, and has been ever since.
fn is_wrong_since(game: Game, square: Square, count: Size) -> Bool {
  claim result == any at in 0..count { stands(game, at) and game.moves[at].square == square }

  latest = game.moves[..count].find_last_where(move => move.square == square) else return false
  game.moves[latest..].all(move => move.square != square or game.is_mistake(move))
}

pub fn Rescue.describe(self) -> Text {
  place = if @is_in_copy { "in the copy at" } else { "at" }
  moves = display.numbered("move", @first)
  var text = "You first went wrong {place} {moves}, in {display.square_list(@first_squares, "or")}."
  text.add(if @first_squares.size > 1 { " I can't tell which came first.\n" } else { "\n" })
  if not @wrong_digits.is_empty() {
    text.add("Strike out what's in pen in {display.square_list(@wrong_digits)}.\n")
  }

  if not @wrong_marks.is_empty() {
    text.add("Rub out the pencil marks in {display.square_list(@wrong_marks)}.\n")
  }

  "{text}{@what_to_keep()} Everything earlier is fine."
}

// A copy's right entries aren't called later than its mistakes, since nobody knows that.
fn Rescue.what_to_keep(self) -> Text {
  kept = display.square_list(@keep)
  match (@is_in_copy, @keep.is_empty()) {
    (false, false) => "Of your later entries, you can keep {kept}."
    (false, true) => "There's no later entry to keep."
    (true, false) => "Of that copy and anything since, you can keep {kept}."
    (true, true) => "There's nothing to keep from that copy or since."
  }
}
