import ./deduction { Deduction }
import ./samples
import ./wording { has_digit }

expect not has_digit(area(each(grid.all_houses)))
expect not has_digit(technique(each(Technique.all)))

expect area(House { kind: :box, index: 5 }) == "Look at the middle-right box."
expect area(House { kind: :column, index: 8 }) == "Look at the ninth column."

test "cross-hatching accounts for every other empty square of the box" {
  start = Board(samples.grid_of(samples.easy))
  step = techniques.gentlest_step(start) else panic("the puzzle is easy")
  expect reasoning(start, step) == """
    Where can 8 go in the top-middle box?
    - The 8 in r3c3 rules out r3c4, r3c5 and r3c6.
    - The 8 in r5c4 rules out r1c4.
    - That leaves r1c6.
    So r1c6 is 8.
    """
}

test "a naked single accounts for every other digit, including one that a hint ruled out" {
  var later = Board(samples.grid_of(samples.easy))
  for digit in [1, 2] { later.rule_out(Placement { square: 2, digit }) }

  single = Deduction {
    area: House { kind: :box, index: 0 },
    premises: [:digit_for(2)],
    conclusion: :place(Placement { square: 2, digit: 4 }),
  }

  expect reasoning(later, Step { technique: :naked_single, deduction: single }) == """
    What can go in r1c3?
    - Its box already has 3, 5, 6, 8 and 9.
    - Its row already has 7.
    - Earlier hints ruled out 1 in r1c3; 2 in r1c3.
    - That leaves 4.
    So r1c3 is 4.
    """
}
