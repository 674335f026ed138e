// The coach's copy of one paper sudoku.
import server/store
import ./puzzle { Puzzle }

pub type Game { pub readonly puzzle: Puzzle }

pub Game is store.Row

pub fn Game.new(puzzle: Puzzle) -> Game { Game { puzzle } }
