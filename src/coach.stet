// The dialogue during play. `run` hands each command to the part for its subject. Nothing here
// waits or saves, so its tests need no server.
part coach/moves, coach/copies, coach/hints, coach/rescues, secrecy

import ./commands { Command }
import ./copying { Change, Draft }
import ./display
import ./fits { Fit }
import ./game { Game, Move, Span, Writing, max_moves }
import ./grid { Digit, Placement, Square }
import ./hints
import ./rescue { Rescue }
import ./techniques { Step }

// How much of a hint has been told. Telling the last level ends the hint.
pub type Level = area | technique

pub type Mode =
  | play
  | hint(step: Step, level: Level, is_cautioned: Bool)
  | rescue(Rescue)
  | copying(Draft)

pub fn Mode.prompt(self) -> Text {
  match self {
    :play => "play"
    :hint(_, _, _) => "hint"
    :rescue(_) => "rescue"
    :copying(draft) => draft.prompt()
  }
}

pub fn respond(edit game: Game, edit mode: Mode, words: [Str]) -> Text {
  if mode is :copying(_) { return continue_copy(edit game, edit mode, words) }
  if words is ["row", ..] {
    return "The printed digits can't change during play. {start_again}"
  }

  command = commands.parse(words) else return "I didn't follow that. Type \"commands\" for a list."
  run(edit game, edit mode, command) catch refusal {
    match refusal {
      :printed(square) => "{grid.name(square)} is printed, so it can't be changed."
      :too_many_moves => "This game has as many moves as I can keep. {start_again}"
    }
  }
}

const changed_elsewhere = "The game has been changed from another connection, so I'll look again."
const start_again = "To begin again, type \"new\"."

// The rules that are named in these claims are spelled out at the end of their subject's part.
fn run(edit game: Game, edit mode: Mode, command: Command) -> Text {
  claim game.puzzle == (old game).puzzle
  claim records_moves(command, old game, game)

  claim goes_by_levels(command, old mode, mode)
  claim begins_with_gentlest(command, game, mode)
  claim keeps_caution_true(old game, old mode, mode)
  claim rules_out_what_is_told(command, old game, old mode, game)
  claim if command is :hint | :more or has_begun_hint(old mode, mode) {
    succeeds and tells_hint_as_worded(command, old mode, mode, result)
  }

  claim if command is :rescue {
    succeeds and game == old game and tells_plan(game, mode, result)
  }

  claim if command is :mend { succeeds and mends_as_told(old game, old mode, game) }
  claim hides_no_mistake(command, old game, game)
  claim judges_crossing_out(command, old game, game)

  claim if command is :fits(_) | :all_fits { succeeds and game == old game and mode == old mode }

  // All that's told is about the game as it is now, so a hint's three levels are about one step.
  claim before hints.area(named) { gentlest(old game)?.deduction.area == named }
  claim before hints.technique(named) { gentlest(old game)?.technique == named }
  claim before hints.reasoning(_, told) { gentlest(old game) == told }
  claim before Rescue.describe(told) { rescue.plan(old game) == told }
  claim before fits.describe_all(told) { told == fits.survey(old game) }
  claim before Fit.describe(told, square) {
    command == :fits(square) and told == fits.survey(old game)[square]
  }

  move_count = game.moves.size
  reply = match command {
    :pen(square, digit) => write_digit(edit game, square, digit)
    :pencil(square, marks) => pencil_in(edit game, square, marks)
    :cross(square, marks) => cross_out(edit game, square, marks)
    :erase(square) => play(edit game, Move { square, writing: :blank })
    :copy_paper => {
      mode = :copying(Draft())
      copying.instructions
    }
    :undo => take_back(edit game)
    :show => display.written_grid(game.page())
    :fits(square) => fits.survey(game)[square].describe(square)
    :all_fits => fits.describe_all(fits.survey(game))
    :moves => display.moves(game)
    :hint => begin_hint(game, edit mode)
    :more => continue_hint(edit game, edit mode)
    :rescue => begin_rescue(game, edit mode)
    :mend => mend(edit game, edit mode)
    :back => {
      mode = :play
      "Over to you."
    }
    :commands => commands.summary
  }

  // A hint or a rescue ends when a move is made or taken back, and that includes `mend`'s moves.
  if game.moves.size != move_count { mode = :play }
  reply
}
