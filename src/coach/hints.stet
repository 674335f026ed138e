// Telling a hint, a level at a time.
part of coach

const caution: Text = "A digit that you've written is wrong, and \"rescue\" will find it. "
  + "My hints treat any such square as empty.\n"

fn begin_hint(game: Game, edit mode: Mode) -> Text {
  claim last name_area returned area
    and result == if has_slipped(game) { caution + area } else { area }

  area = name_area(game, edit mode)
  if game.has_wrong_digit() { caution + area } else { area }
}

fn name_area(game: Game, edit mode: Mode) -> Text {
  mode = :play
  board = game.trusted_board()
  if not board.digits.has(none) {
    return "The puzzle is complete, so there's nothing left to hint at."
  }

  step = techniques.gentlest_step(board)
    else return "None of the techniques that I know applies here, and I won't guess."
  mode = :hint(step, :area, game.has_wrong_digit())
  "{hints.area(step.deduction.area)}\n{offer("the technique")}"
}

fn continue_hint(edit game: Game, edit mode: Mode) -> Text {
  // **Never misled.** Whatever the solver has written, a hint's conclusion is true.
  claim before hints.reasoning(_, told) {
    told.deduction.conclusion.is_true_of((old game).puzzle.answers())
  }

  // It's the gentlest step in the game as it is now.
  claim before hints.reasoning(seen, told) {
    seen == (old game).trusted_board() and techniques.gentlest_step(seen) == told
  }

  :hint(step, level, is_cautioned) =
    copy mode else return "There's no hint under way. Type \"hint\" for one."
  board = game.trusted_board()
  if techniques.gentlest_step(board) != step or game.has_wrong_digit() != is_cautioned {
    return "{changed_elsewhere}\n{begin_hint(game, edit mode)}"
  }

  match level {
    :area => {
      mode = :hint(step, :technique, is_cautioned)
      "{hints.technique(step.technique)}\n{offer("the answer and why")}"
    }
    :technique => {
      mode = :play
      if step.deduction.conclusion is :rule_out(placements) { game.remember_ruled_out(placements) }
      hints.reasoning(board, step)
    }
  }
}

fn offer(next: Str) -> Text { "Type \"more\" for {next}, or \"back\" to carry on." }

// ## Rules for `run`

spec fn gentlest(game: Game) -> Step? { techniques.gentlest_step(game.trusted_board()) }

// The caution is the same wherever the wrong digit is, and pencil marks never bring it on.
spec fn has_slipped(game: Game) -> Bool {
  any square in 0..81 { game.writing(square) is :pen(_) and game.is_wrong(square) }
}

spec fn has_begun_hint(old_mode: Mode, mode: Mode) -> Bool {
  mode is :hint(_, :area, _) and mode != old_mode
}

// **A little at a time.** The reasoning is only told to a solver who has heard the technique and
// asks for more, and the technique only to one who has heard the area.
spec fn goes_by_levels(command: Command, old_mode: Mode, mode: Mode) -> Bool {
  (if hints.reasoning called { command is :more and old_mode is :hint(_, :technique, _) })
    and (if hints.technique called { command is :more and old_mode is :hint(_, :area, _) })
    and if mode is :hint(step, :technique, is_cautioned) {
      mode == old_mode or (command is :more and old_mode == :hint(step, :area, is_cautioned))
    }
}

// Asking for a hint begins one whenever there's a step to tell.
spec fn begins_with_gentlest(command: Command, game: Game, mode: Mode) -> Bool {
  if command is :hint and game.trusted_board().digits.has(none) and gentlest(game) is some(step) {
    mode == :hint(step, :area, has_slipped(game))
  }
}

// **Always cautioned.** A hint only begins or goes on if it gave the caution and a digit in pen is
// wrong now, or if neither is so.
spec fn keeps_caution_true(old_game: Game, old_mode: Mode, mode: Mode) -> Bool {
  is_current = mode.is_cautioned() == has_slipped(old_game)
  was_current = old_mode.is_cautioned() == has_slipped(old_game)
  (if has_begun_hint(old_mode, mode) { is_current })
    and if hints.technique called or hints.reasoning called { was_current }
}

// This is none unless a hint is under way.
spec fn Mode.is_cautioned(self) -> Bool? {
  if self is :hint(_, _, is_cautioned) { some(is_cautioned) } else { none }
}

// What's ruled out changes only when a hint is told in full, and grows by just its conclusion.
spec fn rules_out_what_is_told(
  command: Command,
  old_game: Game,
  old_mode: Mode,
  game: Game,
) -> Bool {
  if command is :more
      and old_mode is :hint(step, :technique, is_cautioned)
      and gentlest(old_game) == step
      and has_slipped(old_game) == is_cautioned
      and step.deduction.conclusion is :rule_out(placements) {
    game.ruled_out == old_game.ruled_out + placements
  } else {
    game.ruled_out == old_game.ruled_out
  }
}

// `run` adds nothing to a hint's words, since the proofs in secrecy.stet wouldn't see it. And every
// hint is begun by `begin_hint`, which is what gives the caution.
spec fn tells_hint_as_worded(command: Command, old_mode: Mode, mode: Mode, reply: Str) -> Bool {
  (if command is :hint { last begin_hint returned told and reply == told })
    and (if command is :more { last continue_hint returned told and reply == told })
    and if has_begun_hint(old_mode, mode) {
      last begin_hint returned told and reply.ends_with(told)
    }
}
