// The dialogue during play. Nothing here waits or saves, so its tests need no server.
import ./commands { Command }
import ./display
import ./game { Game, Move }
import ./grid { Digit, Placement, Square }

pub fn respond(edit game: Game, words: [Str]) -> Text {
  if words is ["row", ..] {
    return "The printed digits can't change during play. {start_again}"
  }

  command = commands.parse(words) else return "I didn't follow that. Type \"commands\" for a list."
  run(edit game, command) catch refusal {
    match refusal {
      :printed(square) => "{grid.name(square)} is printed, so it can't be changed."
      :too_many_moves => "This game has as many moves as I can keep. {start_again}"
    }
  }
}

const start_again = "To begin again, type \"new\"."

fn run(edit game: Game, command: Command) -> Text {
  match command {
    :pen(square, digit) => write_digit(edit game, square, digit)
    :pencil(square, marks) => {
      if game.writing(square) is :pen(_) {
        return "{grid.name(square)} has a digit in pen. Erase that first."
      }

      play(edit game, Move { square, writing: :pencil(marks) })
    }
    :cross(square, marks) => cross_out(edit game, square, marks)
    :erase(square) => play(edit game, Move { square, writing: :blank })
    :undo => {
      move = game.undo() else return "There's no move to take back."
      "Took back move {game.moves.size + 1}: {display.move(move)}."
    }
    :show => display.game_grid(game)
    :moves => display.moves(game)
    :commands => commands.summary
  }
}

fn play(edit game: Game, move: Move) -> Text {
  game.play(move)
  "Move {game.moves.size}: {display.move(move)}."
}

// This remarks only on what anyone could see on the paper.
fn write_digit(edit game: Game, square: Square, digit: Digit) -> Text {
  reply = play(edit game, Move { square, writing: :pen(digit) })
  digits = game.digits()
  if grid.find_repeat(digits, Placement { square, digit }) is some(other) {
    "{reply} Careful: {grid.name(other)} has the same digit."
  } else if game.is_solved() {
    "{reply} That completes the puzzle. Well done!"
  } else if not digits.has(none) {
    "{reply} The grid is full, but a digit is repeated somewhere."
  } else {
    reply
  }
}

fn cross_out(edit game: Game, square: Square, crossed: [Digit]) -> Text {
  :pencil(marks) = game.writing(square) else return "{grid.name(square)} has no pencil marks."
  if not crossed.all(mark => marks.has(mark)) {
    return "The pencil marks in {grid.name(square)} are {display.digit_list(marks, "and")}."
  }

  left = marks.filter(mark => not crossed.has(mark))
  play(edit game, Move { square, writing: if left.is_empty() { :blank } else { :pencil(left) } })
}
