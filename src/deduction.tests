import ./samples

const area: House = House { kind: :row, index: 0 }

test "the check refuses a right digit that isn't forced" {
  board = Board(samples.grid_of(samples.easy))
  (square, digit, is_forced) = each((40, 5, true), (2, 4, false))
  conclusion = Conclusion.place(Placement { square, digit })
  expect Deduction { area, premises: [:digit_for(square)], conclusion }.follows_from(board)
    == is_forced
}

test "the check refuses to rule out more than the premises do" {
  // r1c1 and r1c2 have to share 1 and 2.
  board = Board(samples.grid_of("..3456789" + ".".repeat(72)))
  pair: List<Need> = [:digit_for(0), :digit_for(1)]
  in_box = Conclusion.rule_out([Placement { square: 11, digit: 1 }])
  outside = Conclusion.rule_out([Placement { square: 12, digit: 1 }])
  expect Deduction { area, premises: pair, conclusion: in_box }.follows_from(board)
  expect not Deduction { area, premises: pair[..1], conclusion: in_box }.follows_from(board)
  expect not Deduction { area, premises: pair, conclusion: outside }.follows_from(board)
}

test "the check accepts only an area that has the deduction in it" {
  board = Board(samples.grid_of(samples.easy))
  named = each(grid.all_houses)

  // r5c5 is in the fifth box, row and column.
  in_center = Conclusion.place(Placement { square: 40, digit: 5 })
  expect Deduction { area: named, premises: [:digit_for(40)], conclusion: in_center }.is_valid(
    board
  ) == (named.index == 4)

  top_middle = House { kind: :box, index: 1 }
  premises: List<Need> = [:place_for(8, top_middle)]
  conclusion = Conclusion.place(Placement { square: 5, digit: 8 })
  expect Deduction { area: named, premises, conclusion }.is_valid(board) == (named == top_middle)
}

test "the check refuses a digit outside the area, even if a premise is inside it" {
  board = Board(samples.grid_of(samples.easy))
  conclusion = Conclusion.place(Placement { square: 40, digit: 5 })
  padded = Deduction { area, premises: [:digit_for(2), :digit_for(40)], conclusion }
  expect padded.follows_from(board) and not padded.is_valid(board)
}

test "the check refuses to call a place used up if the premises may leave it free" {
  // r1c1 and r1c2 share 1 and 2, so they take their box's 1, but maybe not the first column's.
  board = Board(samples.grid_of("..3456789" + ".".repeat(72)))
  (digit, kind, is_used_up) =
    each<(grid.Digit, grid.HouseKind, Bool)>((1, :box, true), (1, :column, false), (4, :box, false))
  pair = Deduction {
    area,
    premises: [:digit_for(0), :digit_for(1)],
    used_up: [:place_for(2, area), :place_for(digit, House { kind, index: 0 })],
    conclusion: :rule_out([Placement { square: 11, digit: 1 }]),
  }

  expect pair.is_valid(board) == is_used_up
}
