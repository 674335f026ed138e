// Telling a hint, a level at a time.
part of coach

spec fn gentlest(game: Game) -> Step? { techniques.gentlest_step(game.trusted_board()) }

// The caution is the same wherever the wrong digit is, and pencil marks never bring it on.
spec fn has_slipped(game: Game) -> Bool {
  any square in 0..81 { game.writing(square) is :pen(_) and game.is_wrong(square) }
}

const caution: Text = "A digit that you've written is wrong, and \"rescue\" will find it. "
  + "My hints treat any such square as empty.\n"

fn begin_hint(game: Game, edit mode: Mode) -> Text {
  claim last name_area returned area
    and result == if has_slipped(game) { caution + area } else { area }

  area = name_area(game, edit mode)
  if game.has_wrong_digit() { caution + area } else { area }
}

fn name_area(game: Game, edit mode: Mode) -> Text {
  mode = :play
  board = game.trusted_board()
  if not board.digits.has(none) {
    return "The puzzle is complete, so there's nothing left to hint at."
  }

  step = techniques.gentlest_step(board)
    else return "None of the techniques that I know applies here, and I won't guess."
  mode = :hint(step, :area, game.has_wrong_digit())
  "{hints.area(step.deduction.area)}\n{offer("the technique")}"
}

fn continue_hint(edit game: Game, edit mode: Mode) -> Text {
  // **Never misled.** Whatever the solver has written, a hint's conclusion is true.
  claim before hints.reasoning(_, told) {
    told.deduction.conclusion.is_true_of((old game).puzzle.answers())
  }

  // It's the gentlest step in the game as it is now.
  claim before hints.reasoning(seen, told) {
    seen == (old game).trusted_board() and techniques.gentlest_step(seen) == told
  }

  :hint(step, level, is_cautioned) =
    copy mode else return "There's no hint under way. Type \"hint\" for one."
  board = game.trusted_board()
  if techniques.gentlest_step(board) != step or game.has_wrong_digit() != is_cautioned {
    return "{changed_elsewhere}\n{begin_hint(game, edit mode)}"
  }

  match level {
    :area => {
      mode = :hint(step, :technique, is_cautioned)
      "{hints.technique(step.technique)}\n{offer("the answer and why")}"
    }
    :technique => {
      mode = :play
      if step.deduction.conclusion is :rule_out(placements) { game.remember_ruled_out(placements) }
      hints.reasoning(board, step)
    }
  }
}

fn offer(next: Str) -> Text { "Type \"more\" for {next}, or \"back\" to carry on." }
