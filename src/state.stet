// The saved games, and the rules that every change to them has to follow.
import server/saved_state
import server/store
import ./game { Game }

data Saved { game: Game }

// Older rows also have the time of their last change, which nothing needs.
Saved is store.Row { removed = ["changed"] }

// Games are kept for good, by their codes.
pub type State { games: store.Table<Text, Saved> = store.Table() }

pub State is store.Tables

pub const database = saved_state.Database<State>.new()

// Each rule is checked on every save, and it's also proved that no change breaks one.
pub State is saved_state.Stored {
  fn rules(before: State, after: State, edit tx: saved_state.Tx) {
    is_print_fixed = after.games.all_changes(before.games, (_, was, now) => match (was, now) {
      (some(earlier), some(later)) => earlier.game.puzzle == later.game.puzzle
      else => true
    })

    kept_print = tx.keeps_rule("the printed digits never change", is_print_fixed)
    proved require kept_print

    is_all_kept = after.games.all_changes(before.games, (_, _, now) => now is not none)
    kept_games = tx.keeps_rule("a game is never removed", is_all_kept)
    proved require kept_games
  }
}

// Returns the code if it's a game's, without copying the game.
pub fn State.find_code(self, code: Str) -> Text? {
  if @games.has(code) { code } else { none }
}

pub fn State.known_game(self, code: Str) -> Game {
  @games.get(code)?.game else panic("a game is never removed")
}

pub fn State.add_game(edit self, code: Str, game: Game) { @games.insert(code, Saved { game }) }

pub fn State.save_game(edit self, code: Str, game: Game) { @games.put(code, Saved { game }) }
