// Telling a rescue, and mending what it found.
part of coach

const no_mistake = "There's no mistake in anything that you have written."

fn begin_rescue(game: Game, edit mode: Mode) -> Text {
  mode = :play
  plan = rescue.plan(game) else return no_mistake
  mode = :rescue(plan)
  "{plan.describe()}\nType \"mend\" to empty the wrong squares, or \"back\" to leave them."
}

fn mend(edit game: Game, edit mode: Mode) -> Text {
  :rescue(plan) = mode else return "There's no rescue under way. Type \"rescue\" for one."
  if rescue.plan(game) != plan {
    return "{changed_elsewhere}\n{begin_rescue(game, edit mode)}"
  }

  game.erase_mistakes()
  "{display.game_grid(game)}\nEverything that's left is right."
}
