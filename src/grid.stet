// The squares of a sudoku, and the digits in them.

pub type Digit = Int where 1 <= it <= 9

// Squares are numbered in reading order.
pub type Square = Int where 0 <= it < 81

pub fn all_squares() -> List<Square> { List.filled_by(81, square => Square(square)) }

pub type Grid = [Digit?; 81]
pub type FullGrid = [Digit; 81]

// Squares past the end of the list are empty.
pub fn from_squares(squares: [Digit?]) -> Grid {
  require squares.size <= 81
  claim every square in 0..squares.size { result[square] == squares[square] }

  var digits: Grid = [none; 81]
  for square, digit in squares { digits[square] = digit }
  digits
}

pub data Placement { square: Square, digit: Digit }

pub spec fn Placement.is_in(self, solution: FullGrid) -> Bool { solution[@square] == @digit }

// ## Houses

// A house is a row, a column or a box. Boxes are numbered in reading order too.
pub type HouseKind = box | row | column
pub type Index = Int where 0 <= it < 9
pub data House { kind: HouseKind, index: Index }

pub fn houses(kind: HouseKind) -> List<House> { List.filled_by(9, index => House { kind, index }) }

pub const all_houses: List<House> = HouseKind.all.flat_map(kind => houses(kind))

pub fn house_of(kind: HouseKind, square: Square) -> House {
  claim result.kind == kind and result.has(square)

  index = match kind {
    :box => square / 27 * 3 + square % 9 / 3
    :row => square / 9
    :column => square % 9
  }

  House { kind, index }
}

pub fn House.square(self, at: Index) -> Square {
  match @kind {
    :box => @index / 3 * 27 + @index % 3 * 3 + at / 3 * 9 + at % 3
    :row => @index * 9 + at
    :column => at * 9 + @index
  }
}

pub spec fn House.has(self, square: Square) -> Bool {
  any at in 0..9 { @square(at) == square }
}

// Two squares see each other if they share a house.
pub fn sees(a: Square, b: Square) -> Bool {
  // Every proof about sudoku rests on this, so it's said again without `house_of`.
  spec shares_box = a / 9 / 3 == b / 9 / 3 and a % 9 / 3 == b % 9 / 3
  claim result == (a != b and (a / 9 == b / 9 or a % 9 == b % 9 or shares_box))

  a != b and (a / 9 == b / 9 or a % 9 == b % 9 or house_of(:box, a) == house_of(:box, b))
}

// Returns whether two placements can't both be in a solution.
pub fn clash(a: Placement, b: Placement) -> Bool {
  if a.digit == b.digit { sees(a.square, b.square) } else { a.square == b.square }
}

// A placement is blocked if its square has another digit, or it sees the same one.
pub spec fn is_blocked(digits: Grid, placement: Placement) -> Bool {
  any square in 0..81 {
    digits[square] is some(digit) and clash(Placement { square, digit }, placement)
  }
}

// The rule of sudoku: no house has the same digit twice.
pub spec fn is_solved(digits: FullGrid) -> Bool {
  every a in 0..81 {
    every b in 0..81 {
      if sees(a, b) { digits[a] != digits[b] }
    }
  }
}

pub proof fn housemates_see_each_other(house: House) {
  claim every i in 0..9 {
    every j in 0..9 { i == j or sees(house.square(i), house.square(j)) }
  }
}

// Nine different digits are all of them.
pub proof fn house_has_every_digit(digits: FullGrid, house: House, digit: Digit) {
  claim if is_solved(digits) {
    any at in 0..9 { digits[house.square(at)] == digit }
  }

  if is_solved(digits) {
    housemates_see_each_other(house)
    in_house = List.filled_by(9, at => digits[house.square(at)])
    pigeonhole_in_range(in_house, each => each, 1, 10)
    prove in_house.has(digit)
  }
}

pub spec fn solves(solution: FullGrid, digits: Grid) -> Bool {
  is_solved(solution)
    and every square in 0..81 { digits[square] is none or digits[square] == solution[square] }
}

pub spec fn has_only(digits: Grid, solution: FullGrid) -> Bool {
  every other: FullGrid {
    if solves(other, digits) { other == solution }
  }
}

// Returns none if a square is empty or a digit is repeated.
pub fn as_solution(digits: Grid) -> FullGrid? {
  claim if result is some(full) {
    is_solved(full) and every square in 0..81 { digits[square] == full[square] }
  }

  claim every full: FullGrid {
    if is_solved(full) and every square in 0..81 { digits[square] == full[square] } {
      result is not none
    }
  }

  var full: FullGrid = [1; 81]
  for square in 0..81 {
    invariant every done in 0..square {
      digits[done] == full[done]
        and every other in 0..81 { not sees(other, done) or digits[other] != full[done] }
    }

    full[square] = try digits[square]
    if find_repeat(digits, Placement { square, digit: full[square] }) is not none { return none }
  }

  full
}

// Returns another square that sees this placement and has the same digit.
pub fn find_repeat(digits: Grid, placement: Placement) -> Square? {
  for square in 0..81 {
    if digits[square] == placement.digit and sees(square, placement.square) { return square }
  }

  none
}

// ## Text

pub fn name(square: Square) -> Text { "r{square / 9 + 1}c{square % 9 + 1}" }

pub fn parse_digit(text: Str) -> Digit? {
  [character] = text.bytes else return none
  Digit.of(try character.to_digit(10))
}

// Reads digits in order, with `.`, `0` or `_` for an empty square. Spaces and bars are ignored.
pub fn parse_squares(text: Str) -> List<Digit?>? {
  var squares = List<Digit?>()
  for character in text.bytes {
    match character {
      '1'..='9' => squares.push(Digit(Int(character - '0')))
      '.' | '0' | '_' => squares.push(none)
      ' ' | '\t' | '|' => {}
      else => return none
    }
  }

  squares
}
