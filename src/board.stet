// What's known about a puzzle partway through: the digits that are placed, and the placements that
// are still possible. A board never holds the solution.
import ./grid { Digit, FullGrid, Grid, House, HouseKind, Index, Placement, Square }

// Something that a solution provides exactly once: a digit for a square, or a place for a digit in
// a house.
pub type Need = digit_for(Square) | place_for(Digit, House)

pub fn square_needs(house: House) -> List<Need> {
  List.filled_by(9, at => Need.digit_for(house.square(at)))
}

pub fn digit_needs(house: House) -> List<Need> {
  List.filled_by(9, at => Need.place_for(at + 1, house))
}

// Each need can be met in nine ways.
pub fn Need.way(self, at: Index) -> Placement {
  match self {
    :digit_for(square) => Placement { square, digit: at + 1 }
    :place_for(digit, house) => Placement { square: house.square(at), digit }
  }
}

pub fn Need.has_way(self, placement: Placement) -> Bool {
  any at in 0..9 { @way(at) == placement }
}

pub fn Need.ways(self) -> List<Placement> {
  claim every solution: FullGrid {
    if grid.is_solved(solution) {
      any way in result { way.is_in(solution) }
    }
  }

  claim every i in 0..result.size {
    every j in 0..i { grid.clash(result[i], result[j]) }
  }

  prove every solution: FullGrid {
    if grid.is_solved(solution) {
      any at in 0..9 { @way(at).is_in(solution) }
    }
  } by {
    is_met_by_every_solution(self, solution)
  }

  List.filled_by(9, at => @way(at))
}

proof fn is_met_by_every_solution(need: Need, solution: FullGrid) {
  claim if grid.is_solved(solution) {
    any at in 0..9 { need.way(at).is_in(solution) }
  }

  match need {
    :digit_for(square) => {
      // The square's own digit is one of the nine ways.
      prove need.way(solution[square] - 1).is_in(solution)
    }
    :place_for(digit, house) => grid.house_has_every_digit(solution, house, digit)
  }
}

pub type Board { pub readonly digits: Grid = [none; 81], possible: Possible = [[true; 9]; 81] }
  // A placed digit rules out the other digits in its square, and itself in the squares that it
  // sees.
  claim every square in 0..81 {
    every at in 0..9 {
      if @digits[square] is some(digit) and digit != at + 1 { not @possible[square][at] }
    }
  }
  claim every square in 0..81 {
    every other in 0..81 {
      if @digits[square] is some(digit) and grid.sees(square, other) {
        not @possible[other][digit - 1]
      }
    }
  }

type Possible = [[Bool; 9]; 81]

// A board admits a solution if nothing on it says otherwise.
pub spec fn Board.admits(self, solution: FullGrid) -> Bool {
  grid.solves(solution, @digits)
    and every square in 0..81 { @possible[square][solution[square] - 1] }
}

pub fn Board.new(digits: Grid) -> Board {
  claim result.digits == digits
  claim every placement: Placement {
    result.allows(placement) != grid.is_blocked(digits, placement)
  }

  claim every solution: FullGrid {
    if grid.solves(solution, digits) { result.admits(solution) }
  }

  var board = Board {}
  for square in 0..81 {
    if digits[square] is some(digit) { board.place(Placement { square, digit }) }
  }

  board
}

// A digit that has been placed is still allowed in its own square.
pub fn Board.allows(self, placement: Placement) -> Bool {
  @possible[placement.square][placement.digit - 1]
}

pub fn Board.has(self, placement: Placement) -> Bool {
  @digits[placement.square] == placement.digit
}

pub fn Board.options(self, need: Need) -> List<Placement> {
  claim every solution: FullGrid {
    if @admits(solution) {
      any option in result { option.is_in(solution) }
    }
  }

  claim every option in result { @allows(option) and need.has_way(option) }
  claim every i in 0..result.size {
    every j in 0..i { grid.clash(result[i], result[j]) }
  }

  need.ways().filter(way => @allows(way))
}

pub fn Board.rule_out(edit self, placement: Placement) {
  @possible[placement.square][placement.digit - 1] = false
}

pub fn Board.place(edit self, placement: Placement) {
  claim every solution: FullGrid {
    if (old self).allows(placement) and grid.solves(solution, @digits) {
      grid.solves(solution, old @digits) and placement.is_in(solution)
    }
  }

  claim every solution: FullGrid {
    if (old self).admits(solution) and placement.is_in(solution) { @admits(solution) }
  }

  @digits[placement.square] = placement.digit
  rule_out_rivals(edit @possible, placement)
}

fn rule_out_rivals(edit possible: Possible, placed: Placement) {
  claim every square in 0..81 {
    every at in 0..9 {
      possible[square][at]
        == ((old possible)[square][at]
          and not grid.clash(placed, Placement { square, digit: at + 1 }))
    }
  }

  for at in 0..9 {
    if at + 1 != placed.digit { possible[placed.square][at] = false }
  }

  for square in 0..81 {
    if grid.sees(placed.square, square) { possible[square][placed.digit - 1] = false }
  }
}

// ## Unmet needs

// There are 81 needs for the squares, and 81 for each kind of house.
const need_count = 4 * 81

fn nth_need(number: Int) -> Need {
  require 0 <= number < need_count

  if number < 81 { return :digit_for(number) }
  :place_for(number % 9 + 1, House { kind: HouseKind.all[number / 81 - 1], index: number % 81 / 9 })
}

spec fn number_of(need: Need) -> Int {
  match need {
    :digit_for(square) => square
    :place_for(digit, house) => (Int(house.kind) + 1) * 81 + house.index * 9 + digit - 1
  }
}

pub spec fn Board.meets(self, need: Need) -> Bool {
  any at in 0..9 { @allows(need.way(at)) and @has(need.way(at)) }
}

// Returns how many options a need has, or none if it's already met.
pub fn Board.count_open_options(self, need: Need) -> Int? {
  claim (result is none) == @meets(need)
  claim if result is some(open) { open == range_list(0, 9).count(at => @allows(need.way(at))) }

  var count = 0
  for at in 0..9 {
    way = need.way(at)
    if not @allows(way) { continue }
    if @has(way) { return none }
    count += 1
  }

  count
}

// How many times a search has found each need left with no option.
pub type DeadEnds { counts: [Int; need_count] = [0; need_count] }

pub fn DeadEnds.new() -> DeadEnds { DeadEnds {} }

// Returns the unmet need for a search to try next, which has few options and has often been a dead
// end. Going by options alone, a search of a sparse grid can meet one dead end millions of times.
pub fn Board.tightest_need(self, edit dead_ends: DeadEnds) -> Need? {
  claim if result is none {
    every need: Need { @meets(need) }
  }

  var tightest: Need? = none, fewest = 0, heaviest = 0
  for number in 0..need_count {
    invariant if tightest is none {
      every earlier in 0..number { @meets(nth_need(earlier)) }
    }

    need = nth_need(number)
    count = @count_open_options(need) else continue
    if count == 0 { dead_ends.counts[number] += 1 }
    if count <= 1 { return need }

    weight = dead_ends.counts[number] + 1
    if tightest is none or count * heaviest < fewest * weight {
      tightest = need
      fewest = count
      heaviest = weight
    }
  }

  prove every need: Need { nth_need(number_of(need)) == need }
  tightest
}

pub fn Board.finished(self) -> FullGrid {
  proved require every need: Need { @meets(need) }
  claim grid.solves(result, @digits)
  claim every square in 0..81 { @digits[square] == result[square] }

  prove every square in 0..81 { @meets(:digit_for(square)) }
  var solution: FullGrid = [1; 81]
  for square, digit in @digits { solution[square] = digit else panic("every need is met") }

  solution
}
