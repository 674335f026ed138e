import random
import ./grid { Placement }
import ./hints
import ./samples
import ./skeptic { Paper }
import ./textbook { sheet_of }

// Empties some squares of a solved grid, and rules out some wrong placements. Most such boards have
// many solutions.
fn random_paper(edit rng: random.Rng) -> Paper {
  solution = samples.grid_of(samples.easy_solution)
  var digits = copy solution
  for _ in 0..20 + rng.below(130) { digits[rng.below(81)] = none }

  var paper = Paper { digits }
  for _ in 0..rng.below(200) {
    placement = Placement { square: rng.below(81), digit: rng.below(9) + 1 }
    if solution[placement.square] != placement.digit { paper.ruled_out.push(placement) }
  }

  paper
}

fn board_of(paper: Paper) -> Board {
  var made = Board(paper.digits)
  for placement in paper.ruled_out { made.rule_out(placement) }
  made
}

fn is_news(board: Board, deduction: Deduction) -> Bool {
  match deduction.conclusion {
    :place(placement) => board.digits[placement.square] is none
    :rule_out(placements) => placements.size > 0 and placements.all(each => board.allows(each))
  }
}

test "a technique finds something new and sound exactly when the textbook says that it applies" {
  technique = each(Technique.all)
  var rng = random.new(1), outcomes = Set<Bool>()
  for _ in 0..100 {
    made = board_of(random_paper(edit rng))
    found = find(made, technique)
    expect (found is not none) == sheet_of(made).applies(technique)
    if found is some(deduction) { expect deduction.is_valid(made) and is_news(made, deduction) }

    outcomes.add(found is none)
  }

  expect outcomes.size == 2
}

test "a skeptic agrees with every line of every technique's hints" {
  technique = each(Technique.all)
  var rng = random.new(2), heard = 0
  for _ in 0..3_000 {
    var paper = random_paper(edit rng)
    made = board_of(paper)
    deduction = find(made, technique) else continue
    reasoning = hints.reasoning(made, Step { technique, deduction })
    known = paper.ruled_out.size
    given =
      paper.hear(technique, [hints.area(deduction.area), hints.technique(technique), reasoning])

    // The words conclude just what was proved.
    match deduction.conclusion {
      :place(placement) => { expect given == placement }
      :rule_out(placements) => {
        expect Set.of(paper.ruled_out[known..]) == Set.of(placements)
      }
    }

    heard += 1
    if heard == 40 { break }
  }

  expect heard == 40
}

test "the techniques are tried in the order that README.md gives" {
  expect textbook.easiest_first() == Technique.all
}

test "there's no step where only trial and error would do, or in a full grid" {
  expect gentlest_step(Board(samples.grid_of(each(samples.fiendish, samples.easy_solution))))
    is none
}
