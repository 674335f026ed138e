// The saved games, and the rules that every change to them has to follow.
import server/saved_state
import server/store
import ./game { Game }

// Games are kept by their codes.
pub type State { games: store.Table<Text, Game> = store.Table() }

pub State is store.Tables

pub const database = saved_state.Database<State>.new()

pub State is saved_state.Stored {
  fn rules(before: State, after: State, edit tx: saved_state.Tx) {
    is_print_fixed = after.games.all_changes(before.games, (_, was, now) => match (was, now) {
      (some(earlier), some(later)) => earlier.puzzle == later.puzzle
      else => true
    })

    tx.guard_rule("the printed digits never change", is_print_fixed)
  }
}

pub fn State.game(self, code: Str) -> Game? { @games.get(code) }

pub fn State.add_game(edit self, code: Str, game: Game) { @games.insert(code, game) }

pub fn State.save_game(edit self, code: Str, game: Game) { @games.put(code, game) }
