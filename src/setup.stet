// The first part of the dialogue, in which the solver types in the printed digits. It's the only
// time that they can be corrected.
import ./display
import ./grid { Digit, Grid }
import ./puzzle { Puzzle }
import ./rows { how_to_correct }

pub const instructions = """
  Type the printed digits a row at a time, with a dot for each empty
  square, like this: 53..7....

    row 3 .98....6.   type a row again
    show              see the rows so far
    start             begin, once all nine rows are right
    new               begin the rows again
    resume CODE       go back to an earlier game
    quit              hang up
  """

pub type Setup {
  squares: rows.SoFar<Digit?> = [],
  pub readonly checked: Puzzle? = none,  // the nine rows, if they have exactly one solution
}
  // The puzzle that's ready to start is never left over from rows that have since been corrected.
  claim if @checked is some(ready) {
    @squares.size == 81
      and (every square in 0..81 { ready.printed[square] == @squares[square] })
      and grid.has_only(ready.printed, ready.answers())
  }

pub fn Setup.new() -> Setup { Setup {} }

fn Setup.printed(self) -> Grid { grid.from_squares(@squares) }

pub fn Setup.prompt(self) -> Text {
  if rows.count(@squares) < 9 { "row {rows.count(@squares) + 1}" } else { "check" }
}

pub fn Setup.respond(edit self, words: [Str]) -> Text {
  claim never uses Puzzle.is_right  // The solution stays a secret here too.

  match words {
    ["help" | "commands" | "?"] => instructions
    ["show"] => display.printed_grid(@printed())
    else => @type_rows(words) catch misfit { misfit.describe() }
  }
}

fn Setup.type_rows(edit self, words: [Str]) -> Text {
  typed = rows.parse(words, rows.count(@squares))
    else return "I didn't follow that, and the game hasn't started yet. Type \"help\"."
  @set_squares(rows.overwrite(@squares, typed.start, typed.squares))
}

fn Setup.set_squares(edit self, take squares: List<Digit?>) -> Text {
  self = Setup { squares }
  if rows.count(@squares) < 9 { return "" }

  picture = display.printed_grid(@printed())
  @checked = puzzle.check_printed(@printed()) catch flaw {
    return "{picture}\n{flaw.describe()}\n{how_to_correct}"
  }

  """
    {picture}
    This puzzle has exactly one solution. If it matches your paper, type
    "start". The printed digits can't be changed after that.
    {how_to_correct}
    """
}
