// What the solver can type during play.
import ./grid { Digit, Square }

pub const summary = """
  Squares are named by row and column, so r4c5 is row 4, column 5.

    r4c5 7            write a digit in pen
    pencil r4c5 137   pencil in all of a square's possible digits
    cross r4c5 3      cross out a pencil mark
    erase r4c5        empty a square
    copy              catch up by copying in the rows of your paper
    undo              take back the last move, or a whole copy
    show              see the grid and your pencil marks
    fits r4c5, fits   list what can go in a square, or in every square
    moves             see your moves in order
    help, hint        get a hint, a little at a time
    rescue            find where you first went wrong
    commands          see this list
    new, quit         begin another puzzle, or hang up
  """

pub type Command =
  | pen(Square, Digit)
  | pencil(Square, List<Digit>)
  | cross(Square, List<Digit>)
  | erase(Square)
  | copy_paper
  | undo
  | show
  | fits(Square)
  | all_fits
  | moves
  | hint
  | more
  | rescue
  | mend
  | back
  | commands

pub fn parse(words: [Str]) -> Command? {
  match words {
    ["copy"] => :copy_paper
    ["undo"] => :undo
    ["show"] => :show
    ["fits"] => :all_fits
    ["moves"] => :moves
    ["help" | "hint"] => :hint
    ["more"] => :more
    ["rescue"] => :rescue
    ["mend"] => :mend
    ["back"] => :back
    ["commands" | "?"] => :commands
    ["fits", square] => :fits(try parse_square(square))
    ["erase", square] => :erase(try parse_square(square))
    ["pencil", square, _, ..] => :pencil(try parse_square(square), try parse_marks(words[2..]))
    ["cross", square, _, ..] => :cross(try parse_square(square), try parse_marks(words[2..]))
    [square, digit] => :pen(try parse_square(square), try grid.parse_digit(digit))
    else => none
  }
}

fn parse_square(word: Str) -> Square? {
  (row, column) = (try word.strip_prefix("r")).cut('c')
  (try grid.parse_digit(row) - 1) * 9 + (try grid.parse_digit(try column) - 1)
}

fn parse_marks(words: [Str]) -> List<Digit>? {
  var marks = List<Digit>()
  for mark in try grid.parse_squares(words.join("").replace(",", "")) {
    marks.push_unique(try mark)
  }

  if marks.is_empty() { none } else { marks.sorted() }
}

expect parse(["pencil", "r1c2", "71,", "3", "1"]) == :pencil(1, [1, 3, 7])
expect parse(["cross", "r1c2", each("0", "1x", ",")]) is none

test "every square is found by its name" {
  square = each(0..81)
  expect parse([grid.name(square), "7"]) == :pen(square, 7)
}

expect parse([each("r0c1", "r1c10", "r1", "c1r1", "r+1c1", "é"), "7"]) is none
expect parse(["r1c1", each("0", "10", "x", "-1")]) is none
