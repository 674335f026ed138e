// Telling a rescue, and mending what it found.
part of coach

const no_mistake = "There's no mistake in anything that you have written."

fn begin_rescue(game: Game, edit mode: Mode) -> Text {
  mode = :play
  plan = rescue.plan(game) else return no_mistake
  mode = :rescue(plan)
  "{plan.describe()}\nType \"mend\" to empty the wrong squares, or \"back\" to leave them."
}

fn mend(edit game: Game, edit mode: Mode) -> Text {
  :rescue(plan) = mode else return "There's no rescue under way. Type \"rescue\" for one."
  if rescue.plan(game) != plan {
    return "{changed_elsewhere}\n{begin_rescue(game, edit mode)}"
  }

  game.erase_mistakes()
  "{display.written_grid(game.page())}\nEverything that's left is right."
}

// ## Rules for `run`

// **The rescue.** It tells the plan for the game as it is now.
spec fn tells_plan(game: Game, mode: Mode, reply: Str) -> Bool {
  match rescue.plan(game) {
    some(plan) => mode == :rescue(plan) and reply.starts_with(plan.describe())
    none => mode is :play and reply == no_mistake
  }
}

// Mending empties just the squares that the solver was told of, and only if that's still the plan.
// It leaves nothing wrong, and never touches a right entry.
spec fn mends_as_told(old_game: Game, old_mode: Mode, game: Game) -> Bool {
  if old_mode is :rescue(told) and rescue.plan(old_game) == told {
    every square in 0..81 {
      goes = told.wrong_digits.has(square) or told.wrong_marks.has(square)
      game.writing(square) == (if goes { :blank } else { old_game.writing(square) })
        and goes == old_game.is_wrong(square)
        and not game.is_wrong(square)
    }
  } else {
    game == old_game
  }
}

// A mistake is never hidden from a rescue. It stays until the solver writes its square afresh,
// erases it, undoes a move or mends.
spec fn hides_no_mistake(command: Command, old_game: Game, game: Game) -> Bool {
  every square in 0..81 {
    if old_game.is_wrong(square) and not game.is_wrong(square) {
      match command {
        :pen(changed, _) | :pencil(changed, _) | :erase(changed) => changed == square
        :undo | :mend => true
        else => false
      }
    }
  }
}

// Crossing out a square's true digit is always a mistake, and crossing out another never is.
spec fn judges_crossing_out(command: Command, old_game: Game, game: Game) -> Bool {
  if command is :cross(square, crossed) and game.moves != old_game.moves {
    game.is_wrong(square)
      == (old_game.is_wrong(square) or crossed.has(game.puzzle.answers()[square]))
  }
}
