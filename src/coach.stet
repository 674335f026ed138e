// The dialogue during play. Nothing here waits or saves, so its tests need no server.
part coach/moves, coach/copies, coach/hints, coach/rescues, secrecy

import ./commands { Command }
import ./copying { Change, Draft, Page }
import ./display
import ./fits { Fit }
import ./game { Game, Move, Span, Writing, max_moves }
import ./grid { Digit, Placement, Square }
import ./hints
import ./rescue { Rescue }
import ./techniques { Step }

// How much of a hint has been told. Telling the last level ends the hint.
pub type Level = area | technique

pub type Mode =
  | play
  | hint(step: Step, level: Level, is_cautioned: Bool)
  | rescue(Rescue)
  | copying(Draft)

pub fn Mode.prompt(self) -> Text {
  match self {
    :play => "play"
    :hint(_, _, _) => "hint"
    :rescue(_) => "rescue"
    :copying(draft) => draft.prompt()
  }
}

pub fn respond(edit game: Game, edit mode: Mode, words: [Str]) -> Text {
  if mode is :copying(_) { return continue_copy(edit game, edit mode, words) }
  if words is ["row", ..] {
    return "The printed digits can't change during play. {start_again}"
  }

  command = commands.parse(words) else return "I didn't follow that. Type \"commands\" for a list."
  run(edit game, edit mode, command) catch refusal {
    match refusal {
      :printed(square) => "{grid.name(square)} is printed, so it can't be changed."
      :too_many_moves => "This game has as many moves as I can keep. {start_again}"
    }
  }
}

const changed_elsewhere = "The game has been changed from another connection, so I'll look again."
const start_again = "To begin again, type \"new\"."

fn run(edit game: Game, edit mode: Mode, command: Command) -> Text {
  // **A little at a time.** The reasoning is only told to a solver who has heard the technique and
  // asks for more, and the technique only to one who has heard the area.
  claim if hints.reasoning called { command is :more and old mode is :hint(_, :technique, _) }
  claim if hints.technique called { command is :more and old mode is :hint(_, :area, _) }
  claim if mode is :hint(step, :technique, is_cautioned) {
    mode == old mode or (command is :more and old mode == :hint(step, :area, is_cautioned))
  }

  // **Always cautioned.** A hint only goes on if it gave the caution and a digit in pen is wrong
  // now, or if neither is so. Only `begin_hint` says whether it gave it.
  claim if hints.technique called or hints.reasoning called {
    old mode is :hint(_, _, is_cautioned) and is_cautioned == has_slipped(old game)
  }

  claim if mode is :hint(_, :area, is_cautioned) and mode != old mode {
    succeeds
      and is_cautioned == has_slipped(old game)
      and last begin_hint returned told
      and result.ends_with(told)
  }

  // All three levels are about one step, which is the gentlest in the game as it is now.
  claim before hints.area(named) { gentlest(old game)?.deduction.area == named }
  claim before hints.technique(named) { gentlest(old game)?.technique == named }
  claim before hints.reasoning(_, told) { gentlest(old game) == told }
  claim if command is :hint
      and game.trusted_board().digits.has(none)
      and gentlest(game) is some(step) {
    mode == :hint(step, :area, has_slipped(game))
  }

  // Nothing is added to a hint's words here, where the proofs in secrecy.stet wouldn't see it.
  claim if command is :hint {
    succeeds and last begin_hint returned told and result == told
  }

  claim if command is :more {
    succeeds and last continue_hint returned told and result == told
  }

  // **The rescue.** It tells the plan for the game as it is now, and changes nothing.
  claim before Rescue.describe(told) { rescue.plan(old game) == told }
  claim if command is :rescue {
    succeeds and game == old game and match rescue.plan(game) {
      some(plan) => mode == :rescue(plan) and result.starts_with(plan.describe())
      none => mode is :play and result == no_mistake
    }
  }

  // Mending empties just the squares that the solver was told of, and only if that's still the
  // plan. It leaves nothing wrong, and never touches a right entry.
  claim if command is :mend {
    succeeds
      and if old mode is :rescue(told) and rescue.plan(old game) == told {
        every square in 0..81 {
          goes = told.wrong_digits.has(square) or told.wrong_marks.has(square)
          game.writing(square) == (if goes { :blank } else { (old game).writing(square) })
            and goes == (old game).is_wrong(square)
            and not game.is_wrong(square)
        }
      } else {
        game == old game
      }
  }

  // A mistake is never hidden from a rescue. It stays until the solver writes its square afresh,
  // erases it, undoes a move or mends.
  claim every square in 0..81 {
    if (old game).is_wrong(square) and not game.is_wrong(square) {
      match command {
        :pen(changed, _) | :pencil(changed, _) | :erase(changed) => changed == square
        :undo | :mend => true
        else => false
      }
    }
  }

  // Crossing out a square's true digit is always a mistake, and crossing out another never is.
  claim if command is :cross(square, crossed) and game.moves != (old game).moves {
    game.is_wrong(square)
      == ((old game).is_wrong(square) or crossed.has(game.puzzle.answers()[square]))
  }

  // **What fits.** Asking changes nothing, and leaves a hint or a rescue where it was.
  claim if command is :fits(_) | :all_fits { succeeds and game == old game and mode == old mode }

  // What's told is about the square that was asked for, in the game as it is now.
  claim before Fit.describe(told, square) {
    command == :fits(square) and told == fits.survey(old game)[square]
  }

  claim before fits.describe_all(told) { told == fits.survey(old game) }

  // **Printed digits.** No command swaps the game for one with another puzzle.
  claim game.puzzle == (old game).puzzle

  // **The moves.** One that's allowed is recorded. Only `undo` takes any away, and just the last,
  // or the whole of the copy that it came from.
  spec made = (old game).moves
  claim match command {
    :pen(square, digit) => game.moves == with_move(old game, square, :pen(digit))
    :erase(square) => game.moves == with_move(old game, square, :blank)
    :pencil(square, marks) => game.moves
      == if (old game).writing(square) is :pen(_) {
        made
      } else {
        with_move(old game, square, :pencil(marks))
      }
    :cross(_, _) | :mend => game.moves[..made.size] == made
    :undo =>
      game.moves == made[..(old game).copy_of(made.size - 1)?.start else max(made.size - 1, 0)]
    else => game.moves == made
  }

  // A move that stays is still part of the same copy, if any, and no command here makes a copy.
  claim every at in 0..game.moves.size { game.copy_of(at) == (old game).copy_of(at) }

  // What's ruled out changes only when a hint is told in full, and grows by just its conclusion.
  claim if command is :more
      and old mode is :hint(step, :technique, is_cautioned)
      and gentlest(old game) == step
      and has_slipped(old game) == is_cautioned
      and step.deduction.conclusion is :rule_out(placements) {
    game.ruled_out == (old game).ruled_out + placements
  } else {
    game.ruled_out == (old game).ruled_out
  }

  move_count = game.moves.size
  reply = match command {
    :pen(square, digit) => write_digit(edit game, square, digit)
    :pencil(square, marks) => pencil_in(edit game, square, marks)
    :cross(square, marks) => cross_out(edit game, square, marks)
    :erase(square) => play(edit game, Move { square, writing: :blank })
    :copy_paper => {
      mode = :copying(Draft())
      copying.instructions
    }
    :undo => take_back(edit game)
    :show => display.game_grid(game)
    :fits(square) => fits.survey(game)[square].describe(square)
    :all_fits => fits.describe_all(fits.survey(game))
    :moves => display.moves(game)
    :hint => begin_hint(game, edit mode)
    :more => continue_hint(edit game, edit mode)
    :rescue => begin_rescue(game, edit mode)
    :mend => mend(edit game, edit mode)
    :back => {
      mode = :play
      "Over to you."
    }
    :commands => commands.summary
  }

  // A hint or a rescue ends when a move is made or taken back, and that includes `mend`'s moves.
  if game.moves.size != move_count { mode = :play }
  reply
}
