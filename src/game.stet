// The coach's copy of one paper sudoku.
import server/store
import ./grid { Grid }

pub type Game { pub readonly printed: Grid }

pub Game is store.Row

pub fn Game.new(printed: Grid) -> Game { Game { printed } }
