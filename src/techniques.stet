// The techniques that the coach knows, and how to spot each one.
import ./board { Board, Need, digit_needs, square_needs }
import ./deduction { Deduction }
import ./grid { FullGrid, House }

// These are in order, easiest first.
pub type Technique = last_square | cross_hatching | only_place_in_line | only_digit

pub data Step { technique: Technique, deduction: Deduction }

pub fn gentlest_step(board: Board) -> Step? {
  // **No guessing.** What a step concludes is true however the board is completed.
  claim every solution: FullGrid {
    if result is some(step) and board.admits(solution) {
      step.deduction.conclusion.is_true_of(solution)
    }
  }

  // **Easiest first.** No easier technique finds anything, and there's a step if any does.
  claim if result is some(step) { find(board, step.technique) == step.deduction }
  claim every other in Technique.all {
    if find(board, other) is not none { result is some(step) and Int(step.technique) <= Int(other) }
  }

  for technique in Technique.all {
    deduction = find(board, technique) else continue
    if not deduction.follows_from(board) { panic("a technique concluded more than follows") }
    return Step { technique, deduction }
  }

  none
}

const boxes: List<House> = grid.houses(:box)
const lines: List<House> = grid.houses(:row) + grid.houses(:column)

fn find(board: Board, technique: Technique) -> Deduction? {
  match technique {
    :last_square => first_in(grid.all_houses, house => last_square(board, house))
    :cross_hatching => first_in(boxes, box => single(board, box, digit_needs(box)))
    :only_place_in_line => first_in(lines, line => single(board, line, digit_needs(line)))
    :only_digit => first_in(boxes, box => single(board, box, square_needs(box)))
  }
}

fn first_in<T>(places: [T], look: fn(T) -> Deduction?) -> Deduction? {
  for place in places {
    if look(place) is some(deduction) { return deduction }
  }

  none
}

// ## Singles

fn last_square(board: Board, house: House) -> Deduction? {
  empty = square_needs(house).filter(need => board.count_open_options(need) is not none)
  if empty.size == 1 { single(board, house, empty) } else { none }
}

fn single(board: Board, area: House, needs: [Need]) -> Deduction? {
  need = try needs.first_where(need => board.count_open_options(need) == 1)
  Deduction { area, premises: [need], conclusion: :place(board.options(need)[0]) }
}
