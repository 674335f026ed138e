// One step of reasoning, and a check of each thing that it says. The checks know no techniques and
// never see the solution.
import ./board { Board, Need }
import ./grid { FullGrid, House, Placement }

pub type Conclusion = place(Placement) | rule_out(List<Placement>)

pub data Deduction {
  area: House,               // where to start looking
  premises: List<Need>,      // the needs whose few options force the conclusion
  used_up: List<Need> = [],  // other needs that are met however the premises are
  conclusion: Conclusion,
}

pub spec fn Conclusion.is_true_of(self, solution: FullGrid) -> Bool {
  match self {
    :place(placement) => placement.is_in(solution)
    :rule_out(placements) => every placement in placements { not placement.is_in(solution) }
  }
}

// All that a deduction says of a solution: its conclusion, and that each need which it calls used
// up is met by one of the premises' options.
pub spec fn Deduction.is_true_of(self, board: Board, solution: FullGrid) -> Bool {
  @conclusion.is_true_of(solution)
    and every used in @used_up { is_met_by(board, used, @premises, solution) }
}

spec fn is_met_by(board: Board, used: Need, premises: [Need], solution: FullGrid) -> Bool {
  any at in 0..9 {
    way = used.way(at)
    way.is_in(solution) and board.allows(way) and any premise in premises { premise.has_way(way) }
  }
}

// The first premise is wholly about the area, and a digit that's placed goes in the area.
pub spec fn Deduction.is_in_area(self) -> Bool {
  @premises.size > 0
    and (every at in 0..9 { @area.has(@premises[0].way(at).square) })
    and if @conclusion is :place(placement) { @area.has(placement.square) }
}

pub fn Deduction.is_valid(self, board: Board) -> Bool {
  claim if result { @is_in_area() }
  claim every solution: FullGrid {
    if result and board.admits(solution) { @is_true_of(board, solution) }
  }

  @starts_in_area() and @follows_from(board) and @used_up.all(need => @uses_up(board, need))
}

fn Deduction.starts_in_area(self) -> Bool {
  claim if result { @is_in_area() }

  if @conclusion is :place(placement) and grid.house_of(@area.kind, placement.square) != @area {
    return false
  }

  match @premises.first() {
    some(:digit_for(square)) => grid.house_of(@area.kind, square) == @area
    some(:place_for(_, house)) => house == @area
    none => false
  }
}

fn Deduction.uses_up(self, board: Board, need: Need) -> Bool {
  claim every solution: FullGrid {
    if result and board.admits(solution) { is_met_by(board, need, @premises, solution) }
  }

  board.options(need).all(option => {
    @premises.any(premise => premise.has_way(option)) or not can_meet(board, @premises, [option])
  })
}

fn Deduction.follows_from(self, board: Board) -> Bool {
  claim every solution: FullGrid {
    if result and board.admits(solution) { @conclusion.is_true_of(solution) }
  }

  match @conclusion {
    :place(placement) => @premises.any(need => board.options(need) == [placement])
    :rule_out(placements) => placements.all(supposed => not can_meet(board, @premises, [supposed]))
  }
}

// Returns whether each need can be given an option, with no clash among those or with `chosen`.
fn can_meet(board: Board, needs: [Need], chosen: [Placement]) -> Bool {
  claim terminates
  claim every solution: FullGrid {
    if board.admits(solution) and chosen.all(placement => placement.is_in(solution)) { result }
  }

  if needs.is_empty() { return true }
  options = board.options(needs[0])
  for at, option in options {
    invariant every solution: FullGrid {
      if board.admits(solution) and chosen.all(placement => placement.is_in(solution)) {
        every tried in options[..at] { not tried.is_in(solution) }
      }
    }

    if chosen.any(placement => grid.clash(placement, option)) { continue }

    // allow(deep-input): there's one level for each premise, and no technique has over four.
    if can_meet(board, needs[1..], chosen + [option]) { return true }
  }

  false
}
