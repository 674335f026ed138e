// One step of reasoning, and a check that it's sound. The check knows no techniques and never sees
// the solution.
import ./board { Board, Need }
import ./grid { FullGrid, House, Placement }

pub type Conclusion = place(Placement) | rule_out(List<Placement>)

pub data Deduction {
  area: House,               // where to start looking
  premises: List<Need>,      // the needs whose few options force the conclusion
  used_up: List<Need> = [],  // other needs that are met however the premises are
  conclusion: Conclusion,
}

pub spec fn Conclusion.is_true_of(self, solution: FullGrid) -> Bool {
  match self {
    :place(placement) => placement.is_in(solution)
    :rule_out(placements) => every placement in placements { not placement.is_in(solution) }
  }
}

pub fn Deduction.follows_from(self, board: Board) -> Bool {
  claim every solution: FullGrid {
    if result and board.admits(solution) { @conclusion.is_true_of(solution) }
  }

  match @conclusion {
    :place(placement) => @premises.any(need => board.options(need) == [placement])
    :rule_out(placements) => placements.all(supposed => not can_meet(board, @premises, [supposed]))
  }
}

// Returns whether each need can be given an option, with no clash among those or with `chosen`.
fn can_meet(board: Board, needs: [Need], chosen: [Placement]) -> Bool {
  claim terminates
  claim every solution: FullGrid {
    if board.admits(solution) and chosen.all(placement => placement.is_in(solution)) { result }
  }

  if needs.is_empty() { return true }
  options = board.options(needs[0])
  for at, option in options {
    invariant every solution: FullGrid {
      if board.admits(solution) and chosen.all(placement => placement.is_in(solution)) {
        every tried in options[..at] { not tried.is_in(solution) }
      }
    }

    if chosen.any(placement => grid.clash(placement, option)) { continue }

    // allow(deep-input): there's one level for each premise, and no technique has over four.
    if can_meet(board, needs[1..], chosen + [option]) { return true }
  }

  false
}
