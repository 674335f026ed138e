// The techniques that the coach knows, and how to spot each one.
import ./board { Board, Need, digit_needs, square_needs }
import ./deduction { Deduction }
import ./grid { Digit, FullGrid, House, HouseKind, Placement, Square }

// Techniques of one family make the same argument.
pub type Family = single | confined | naked_set | hidden_set | fish | wing

// These are in README.md's order, easiest first. Cross-hatching is a hidden single in a box, so
// `hidden_single` is one in a line.
pub table Technique | family: Family {
  last_square       | :single
  cross_hatching    | :single
  hidden_single     | :single
  naked_single      | :single
  pointing          | :confined
  claiming          | :confined
  naked_pair        | :naked_set
  hidden_pair       | :hidden_set
  naked_triple      | :naked_set
  hidden_triple     | :hidden_set
  x_wing            | :fish
  xy_wing           | :wing
  swordfish         | :fish
  naked_quad        | :naked_set
  hidden_quad       | :hidden_set
}

// The others only rule digits out.
pub fn Technique.gives_digit(self) -> Bool { @family is :single }

pub data Step { technique: Technique, deduction: Deduction }

pub fn gentlest_step(board: Board) -> Step? {
  // **No guessing.** What a step says is true however the board is completed.
  claim every solution: FullGrid {
    if result is some(step) and board.admits(solution) {
      step.deduction.is_true_of(board, solution)
    }
  }

  // **The right area.** The solver is never sent to look in the wrong place.
  claim if result is some(step) { step.deduction.is_in_area() }

  // **Easiest first.** No easier technique finds anything, and there's a step if any does.
  claim if result is some(step) { find(board, step.technique) == step.deduction }
  claim every other in Technique.all {
    if find(board, other) is not none { result is some(step) and Int(step.technique) <= Int(other) }
  }

  // The solver is never given anything harder, or nothing, while some digit has just one place left
  // in a house or some square has just one digit.
  claim every need: Need {
    if board.count_open_options(need) == 1 {
      result is some(step) and step.deduction.conclusion is :place(_)
    }
  }

  for technique in Technique.all {
    deduction = find(board, technique) else continue
    if not deduction.is_valid(board) { panic("a technique said something that doesn't follow") }
    return Step { technique, deduction }
  }

  none
}

const boxes: List<House> = grid.houses(:box)
const lines: List<House> = grid.houses(:row) + grid.houses(:column)

fn find(board: Board, technique: Technique) -> Deduction? {
  claim every need: Need {
    if board.count_open_options(need) == 1 and technique == single_for(need) { result is not none }
  } by {
    every_need_is_searched(need)
  }

  claim if result is some(found) and technique.gives_digit() { found.conclusion is :place(_) }

  match technique {
    :last_square => first_in(grid.all_houses, house => last_square(board, house))
    :cross_hatching => first_in(boxes, box => single(board, box, digit_needs(box)))
    :hidden_single => first_in(lines, line => single(board, line, digit_needs(line)))
    :naked_single => first_in(boxes, box => single(board, box, square_needs(box)))
    :pointing => confined(board, boxes, :row) else confined(board, boxes, :column)
    :claiming => confined(board, lines, :box)
    :naked_pair => naked_set(board, 2)
    :hidden_pair => hidden_set(board, 2)
    :naked_triple => naked_set(board, 3)
    :hidden_triple => hidden_set(board, 3)
    :x_wing => fish(board, 2, :row, :column) else fish(board, 2, :column, :row)
    :xy_wing => xy_wing(board)
    :swordfish => fish(board, 3, :row, :column) else fish(board, 3, :column, :row)
    :naked_quad => naked_set(board, 4)
    :hidden_quad => hidden_set(board, 4)
  }
}

fn first_in<T>(places: [T], look: fn(T) -> Deduction?) -> Deduction? {
  for place in places {
    if look(place) is some(deduction) { return deduction }
  }

  none
}

// ## Singles

fn last_square(board: Board, house: House) -> Deduction? {
  empty = square_needs(house).filter(need => board.count_open_options(need) is not none)
  if empty.size == 1 { single(board, house, empty) } else { none }
}

fn single(board: Board, area: House, needs: [Need]) -> Deduction? {
  claim (result is none) == every need in needs { board.count_open_options(need) != 1 }

  need = try needs.first_where(need => board.count_open_options(need) == 1)
  Deduction { area, premises: [need], conclusion: :place(board.options(need)[0]) }
}

// The technique that finds a need when it has just one option left.
spec fn single_for(need: Need) -> Technique {
  match need {
    :digit_for(_) => :naked_single
    :place_for(_, house) => if house.kind is :box { :cross_hatching } else { :hidden_single }
  }
}

proof fn every_need_is_searched(need: Need) {
  claim match single_for(need) {
    :cross_hatching => any box in boxes { digit_needs(box).has(need) }
    :hidden_single => any line in lines { digit_needs(line).has(need) }
    else => any box in boxes { square_needs(box).has(need) }
  }

  match need {
    :digit_for(square) => {
      // A square is searched with the rest of its box.
      prove square_needs(grid.house_of(:box, square)).has(need)
    }
    :place_for(digit, house) => {
      prove digit_needs(house)[digit - 1] == need
      prove boxes[house.index] == house
        or lines[house.index] == house
        or lines[9 + house.index] == house
    }
  }
}

// ## Locked sets
//
// These techniques are all one argument. If the options of n needs lie within n other needs, then
// meeting the first ones uses up the others, whose remaining options can be ruled out.

fn confined(board: Board, houses: [House], within: HouseKind) -> Deduction? {
  first_in(houses, house => {
    locked_set(board, 1, reaches(board, house, digit_needs(house), way => place_in(within, way)))
  })
}

fn naked_set(board: Board, size: Int) -> Deduction? {
  first_in(grid.all_houses, house => {
    locked_set(
      board,
      size,
      reaches(board, house, square_needs(house), way => place_in(house.kind, way)),
    )
  })
}

fn hidden_set(board: Board, size: Int) -> Deduction? {
  first_in(grid.all_houses, house => {
    locked_set(
      board,
      size,
      reaches(board, house, digit_needs(house), way => :digit_for(way.square)),
    )
  })
}

const all_digits: List<Digit> = [1, 2, 3, 4, 5, 6, 7, 8, 9]

fn fish(board: Board, size: Int, along: HouseKind, across: HouseKind) -> Deduction? {
  first_in(all_digits, digit => {
    in_each_line = grid.houses(along).flat_map(line => {
      reaches(board, line, [:place_for(digit, line)], way => place_in(across, way))
    })

    locked_set(board, size, in_each_line)
  })
}

fn place_in(kind: HouseKind, placement: Placement) -> Need {
  :place_for(placement.digit, grid.house_of(kind, placement.square))
}

// An unmet need of a house, and the other need that each of its options would meet.
data Reach { area: House, need: Need, others: List<Need> }

fn reaches(board: Board, area: House, needs: [Need], other: fn(Placement) -> Need) -> List<Reach> {
  unmet = needs.filter(need => board.count_open_options(need) is not none)
  unmet.map(need => Reach { area, need, others: board.options(need).map(other) })
}

// Tries each way of adding needs from `rest` to those chosen, until there are `size` of them.
fn locked_set(board: Board, size: Int, rest: [Reach], chosen: [Reach] = []) -> Deduction? {
  claim terminates

  var used_up = List<Need>()
  for reach in chosen {
    for other in reach.others { used_up.push_unique(other) }
  }

  if used_up.size > size { return none }
  if chosen.size == size { return rule_out_leftovers(board, chosen, used_up) }
  for at, next in rest {
    // allow(deep-input): it goes `size` levels deep.
    if locked_set(board, size, rest[at + 1..], chosen + [next]) is some(found) { return found }
  }

  none
}

fn rule_out_leftovers(board: Board, chosen: [Reach], used_up: [Need]) -> Deduction? {
  premises = chosen.map(reach => reach.need)
  locked = premises.flat_map(need => board.options(need))
  leftovers = used_up.flat_map(need => board.options(need)).filter(option => not locked.has(option))
  if leftovers.is_empty() { return none }
  Deduction { area: chosen[0].area, premises, used_up, conclusion: :rule_out(leftovers) }
}

// ## XY-wings

// A square that has just two possible digits.
data Pair { square: Square, digits: List<Digit> }

fn xy_wing(board: Board) -> Deduction? {
  var pairs = List<Pair>()
  for square in 0..81 {
    digits = board.options(:digit_for(square)).map(option => option.digit)
    if digits.size == 2 { pairs.push(Pair { square, digits }) }
  }

  first_in(pairs, pivot => {
    first_in(forced_by(pivot.square, pivot.digits[0], pairs), left => {
      first_in(forced_by(pivot.square, pivot.digits[1], pairs), right => {
        rule_out_between(board, pivot.square, left, right)
      })
    })
  })
}

// Returns what nearby pairs would have to be if a square had this digit.
fn forced_by(square: Square, digit: Digit, pairs: [Pair]) -> List<Placement> {
  affected = pairs.filter(pair => grid.sees(pair.square, square) and pair.digits.has(digit))
  affected.map(pair => {
    other = if pair.digits[0] == digit { pair.digits[1] } else { pair.digits[0] }
    Placement { square: pair.square, digit: other }
  })
}

// One of `left` and `right` is true, whichever digit the pivot has.
fn rule_out_between(board: Board, pivot: Square, left: Placement, right: Placement) -> Deduction? {
  if left.digit != right.digit { return none }
  anywhere = List.filled_by(81, square => Placement { square, digit: left.digit })
  between = anywhere.filter(
    each => board.allows(each) and grid.clash(each, left) and grid.clash(each, right)
  )
  if between.is_empty() { return none }
  Deduction {
    area: grid.house_of(:box, pivot),
    premises: [:digit_for(pivot), :digit_for(left.square), :digit_for(right.square)],
    conclusion: :rule_out(between),
  }
}
