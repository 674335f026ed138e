import random
import ./grid { Placement }
import ./samples
import ./textbook { sheet_of }

// Empties some squares of a solved grid, and rules out some wrong placements. Most such boards have
// many solutions.
fn random_board(edit rng: random.Rng) -> Board {
  solution = samples.grid_of(samples.easy_solution)
  var digits = copy solution
  for _ in 0..20 + rng.below(130) { digits[rng.below(81)] = none }

  var made = Board(digits)
  for _ in 0..rng.below(200) {
    placement = Placement { square: rng.below(81), digit: rng.below(9) + 1 }
    if solution[placement.square] != placement.digit { made.rule_out(placement) }
  }

  made
}

fn is_news(board: Board, deduction: Deduction) -> Bool {
  match deduction.conclusion {
    :place(placement) => board.digits[placement.square] is none
    :rule_out(placements) => placements.size > 0 and placements.all(each => board.allows(each))
  }
}

test "a technique finds something new and sound exactly when the textbook says that it applies" {
  technique = each(Technique.all)
  var rng = random.new(1), outcomes = Set<Bool>()
  for _ in 0..100 {
    made = random_board(edit rng)
    found = find(made, technique)
    expect (found is not none) == sheet_of(made).applies(technique)
    if found is some(deduction) { expect deduction.is_valid(made) and is_news(made, deduction) }

    outcomes.add(found is none)
  }

  expect outcomes.size == 2
}

test "the techniques are tried in the order that README.md gives" {
  expect textbook.easiest_first() == Technique.all
}

test "there's no step where only trial and error would do, or in a full grid" {
  expect gentlest_step(Board(samples.grid_of(each(samples.fiendish, samples.easy_solution))))
    is none
}
