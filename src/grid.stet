// The squares of a sudoku, and the digits in them.
import arrays

pub type Digit = Int where 1 <= it <= 9

// Squares are numbered in reading order.
pub type Square = Int where 0 <= it < 81

pub type Grid = [Digit?; 81]

// Reads digits in order, with `.`, `0` or `_` for an empty square. Spaces and bars are ignored.
pub fn parse_squares(text: Str) -> List<Digit?>? {
  var squares = List<Digit?>()
  for character in text.bytes {
    match character {
      '1'..='9' => squares.push(Digit(Int(character - '0')))
      '.' | '0' | '_' => squares.push(none)
      ' ' | '\t' | '|' => {}
      else => return none
    }
  }

  squares
}

pub fn parse(text: Str) -> Grid? {
  squares = try parse_squares(text)
  if squares.size != 81 { return none }
  digits: Grid = arrays.filled_by(square => squares[square])
  digits
}
