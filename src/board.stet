// What's known about a puzzle partway through: the digits that are placed, and the placements that
// are still possible. A board never holds the solution.
import ./grid { Digit, Grid, House, HouseKind, Index, Placement, Square }

// Something that a solution provides exactly once: a digit for a square, or a place for a digit in
// a house.
pub type Need = digit_for(Square) | place_for(Digit, House)

pub fn square_needs(house: House) -> List<Need> {
  List.filled_by(9, at => Need.digit_for(house.square(at)))
}

pub fn digit_needs(house: House) -> List<Need> {
  List.filled_by(9, at => Need.place_for(at + 1, house))
}

// Each need can be met in nine ways.
pub fn Need.way(self, at: Index) -> Placement {
  match self {
    :digit_for(square) => Placement { square, digit: at + 1 }
    :place_for(digit, house) => Placement { square: house.square(at), digit }
  }
}

pub fn Need.ways(self) -> List<Placement> { List.filled_by(9, at => @way(at)) }

pub type Board {
  pub readonly digits: Grid = [none; 81],
  possible: [[Bool; 9]; 81] = [[true; 9]; 81],
}

pub fn Board.new(digits: Grid) -> Board {
  var board = Board {}
  for square in 0..81 {
    if digits[square] is some(digit) { board.place(Placement { square, digit }) }
  }

  board
}

// A digit that has been placed is still allowed in its own square.
pub fn Board.allows(self, placement: Placement) -> Bool {
  @possible[placement.square][placement.digit - 1]
}

pub fn Board.has(self, placement: Placement) -> Bool {
  @digits[placement.square] == placement.digit
}

pub fn Board.options(self, need: Need) -> List<Placement> {
  need.ways().filter(way => @allows(way))
}

// Returns how many options a need has, or none if it's already met.
pub fn Board.count_open_options(self, need: Need) -> Int? {
  var count = 0
  for at in 0..9 {
    way = need.way(at)
    if not @allows(way) { continue }
    if @has(way) { return none }
    count += 1
  }

  count
}

pub fn Board.rule_out(edit self, placement: Placement) {
  @possible[placement.square][placement.digit - 1] = false
}

pub fn Board.place(edit self, placement: Placement) {
  @digits[placement.square] = placement.digit
  @rule_out_rivals(placement, :digit_for(placement.square))
  for kind in HouseKind.all {
    @rule_out_rivals(placement, :place_for(placement.digit, grid.house_of(kind, placement.square)))
  }
}

fn Board.rule_out_rivals(edit self, placement: Placement, need: Need) {
  for at in 0..9 {
    way = need.way(at)
    if grid.clash(way, placement) { @rule_out(way) }
  }
}
