// The forms in which a solver types a grid: the next row, `row 3 …`, or all 81 squares at once.
import ./grid { Digit, Square }

// Whole rows, in reading order from the square `start`.
pub data Rows { start: Square, squares: List<Digit?> }

// The whole rows that have been typed so far, with a T for each square.
pub type SoFar<T> = List<T> where it.size % 9 == 0 and it.size <= 81

pub fn count<T>(so_far: [T]) -> Int { so_far.size / 9 }

// Returns the squares so far, with some from `start` on replaced or added.
pub fn overwrite<T: Copy>(so_far: [T], start: Size, squares: [T]) -> List<T> {
  so_far[..start] + squares + so_far[min(start + squares.size, so_far.size)..]
}

pub type Misfit = bad_correction | wrong_length(Size) | too_soon(next_row: Int) | no_row_left

pub const how_to_correct = "You can correct a row like this: row 3 .98....6."

pub fn Misfit.describe(self) -> Text {
  match self {
    :bad_correction => how_to_correct
    :wrong_length(size) => "A row has nine squares, and that had {size}. Please try again."
    :too_soon(next_row) => "Row {next_row} comes first."
    :no_row_left => "I have all nine rows. {how_to_correct}"
  }
}

// `row_count` rows have been typed so far. Returns none if the line isn't an attempt at more.
pub fn parse(words: [Str], row_count: Int) -> Rows? fails Misfit {
  if words is ["row", number, ..] {
    return parse_numbered(number, words[2..].join(""), row_count)
  }

  squares = try grid.parse_squares(words.join(""))
  if squares.size == 81 { return Rows { start: 0, squares } }
  if row_count == 9 { fail Misfit.no_row_left }
  if squares.size != 9 { fail Misfit.wrong_length(squares.size) }
  Rows { start: row_count * 9, squares }
}

fn parse_numbered(number: Str, typed: Str, row_count: Int) -> Rows {
  row = grid.parse_digit(number) else fail Misfit.bad_correction
  squares = grid.parse_squares(typed) else fail Misfit.bad_correction
  if squares.size != 9 { fail Misfit.wrong_length(squares.size) }
  if row > row_count + 1 { fail Misfit.too_soon(row_count + 1) }
  Rows { start: row * 9 - 9, squares }
}

expect parse(["53..7...."], 2)?.start == 18
expect parse(["row", "2", "53.", ".7.", "..."], each(1, 2, 9))?.start == 9
expect parse([".".repeat(81)], each(0, 4, 9))?.start == 0
expect parse(["hint"], 0) is none
expect parse(["row", "3", "53..7...."], 1) fails :too_soon(2)
expect parse(["53..7...."], 9) fails :no_row_left
