import random
import ./samples { grid_of }

test "a proper puzzle is accepted with its solution" {
  expect check_printed(grid_of(samples.easy)).solution.map(digit => "{digit}").join("")
    == samples.easy_solution
  expect check_printed(grid_of(samples.fiendish)).solution[..9] == [8, 1, 2, 7, 5, 3, 6, 4, 9]
}

test "a digit that's repeated in a row, a column or a box is named" {
  other = each(8, 72, 20)
  var printed: Grid = [none; 81]
  printed[0] = 4
  printed[other] = 4
  expect check_printed(printed) fails Flaw.repeated(0, other)
}

expect check_printed([none; 81]) fails :several_solutions
expect check_printed(grid_of("531" + samples.easy[3..])) fails :no_solution

test "a sparse grid that sends a simple search astray is found to have no solution" {
  sparse = ".....5.8....6.1.43..........1.5........1.6...3.......553.....61........4........."
  expect check_printed(grid_of(sparse)) fails :no_solution
}

test "a grid that was bred to keep the search busy gets its answer" {
  bred = "...3............1.6........4........7...63......4..1...........3..1.........7...."
  expect check_printed(grid_of(bred)) fails :several_solutions
}

// Counts solutions in the most obvious way, with none of the code under test.
fn count_solutions(digits: Grid) -> Int {
  empty = digits.find(none) else return 1
  var count = 0
  for digit in 1..=9 {
    is_taken = any other in 0..81 {
      digits[other] == digit
        and (other / 9 == empty / 9
          or other % 9 == empty % 9
          or (other / 27 == empty / 27 and other % 9 / 3 == empty % 9 / 3))
    }

    if is_taken { continue }
    var next = copy digits
    next[empty] = digit
    count += count_solutions(next)
    if count >= 2 { break }
  }

  count
}

test "the verdict matches a plain count, when digits are left out or mistyped" {
  var rng = random.new(1), verdicts = Set<Int>()
  for round in 0..150 {
    var printed = grid_of(samples.easy_solution)
    for _ in 0..70 { printed[rng.below(81)] = none }
    typo = Placement { square: rng.below(81), digit: rng.below(9) + 1 }
    if grid.find_repeat(printed, typo) is none { printed[typo.square] = typo.digit }

    count = min(count_solutions(printed), 2)
    verdicts.add(count)
    match count {
      0 => { expect check_printed(printed) fails :no_solution }
      1 => { expect check_printed(printed).printed == printed }
      else => { expect check_printed(printed) fails :several_solutions }
    }
  }

  expect verdicts.size == 3
}
