import ./samples

const area: House = House { kind: :row, index: 0 }

test "the check refuses a right digit that isn't forced" {
  board = Board(samples.grid_of(samples.easy))
  (square, digit, is_forced) = each((40, 5, true), (2, 4, false))
  conclusion = Conclusion.place(Placement { square, digit })
  expect Deduction { area, premises: [:digit_for(square)], conclusion }.follows_from(board)
    == is_forced
}

test "the check refuses to rule out more than the premises do" {
  // r1c1 and r1c2 have to share 1 and 2.
  board = Board(samples.grid_of("..3456789" + ".".repeat(72)))
  pair: List<Need> = [:digit_for(0), :digit_for(1)]
  in_box = Conclusion.rule_out([Placement { square: 11, digit: 1 }])
  outside = Conclusion.rule_out([Placement { square: 12, digit: 1 }])
  expect Deduction { area, premises: pair, conclusion: in_box }.follows_from(board)
  expect not Deduction { area, premises: pair[..1], conclusion: in_box }.follows_from(board)
  expect not Deduction { area, premises: pair, conclusion: outside }.follows_from(board)
}
