// Makes every change to the store. When one fails, this alone works out what that means, and what
// the solver is told.
//
// After a save that may or may not be on the disk, the store refuses every change until it has
// settled that. So the games are settled whenever a change goes through, even one that edits
// nothing, and a look at a game is a change too.
import error
import server/rules
import server/saved_state
import ./game { Game }
import ./state { State, database }
import ./turns

pub type Trouble =
  | refused    // This change wasn't saved, and no other is in doubt.
  | unsure     // This change may have been saved.
  | unchecked  // The games can't be relied on yet.

const cant_check = """
  I can't check the game yet, because a save is in doubt.
  When I can, look at "moves" before you repeat anything.
  """

// `retry` is a command that the solver should type again if it was held up.
pub fn Trouble.describe(self, retry: Str? = none) -> Text {
  match self {
    :refused => "I couldn't save that, so nothing has changed. Please try again in a little while."
    :unsure => "I can't tell whether that was saved. Please check before you go on."
    :unchecked if retry is some(command) =>
      "{cant_check}\nPlease try \"{command}\" again in a little while."
    :unchecked => cant_check
  }
}

pub fn add_game(code: Str, game: Game) fails Trouble {
  change((state, _) => state.add_game(code, game))
}

// Gives `f` a game as one change to the store, and saves the game if `f` edits it.
pub fn with_game<T: Copy + Owned>(code: Str, f: pure fn(edit Game) -> T) -> T fails Trouble {
  change((state, _) => {
    (answer, edited) = try_out(state.known_game(code), f)
    if edited is some(game) { state.save_game(code, game) }
    answer
  }) catch trouble {
    // A mere look has no save to be refused or in doubt, so it was caught up in another's. A change
    // that fails can't report whether it edited anything, so `f` is tried out to see.
    (_, edited) = try_out(database.state().known_game(code), f)
    fail if edited is none { Trouble.unchecked } else { trouble }
  }
}

// Returns what `f` answers, and the game if `f` edits it.
fn try_out<T: Owned>(saved: Game, f: pure fn(edit Game) -> T) -> (T, Game?) {
  var game = copy saved
  answer = f(edit game)
  (answer, if game == saved { none } else { some(game) })
}

fn change<T: Copy + Owned>(f: saved_state.Edit<State, T>) -> T fails Trouble {
  turns.beside_others(() => database.change(rules.no_caller(), f)) catch failure {
    match failure {
      error.Error(cause) => fail_if_unsure(cause)
      turns.Canceled(_) => fail Trouble.unchecked
    }

    // Changes that are under way together fail together, so the fault may have been another's.
    // Only by trying again alone can this one tell a full disk from a save that's in doubt.
    turns.alone(() => try_again(f)) catch turns.Canceled(_) { fail Trouble.unchecked }
  }
}

fn try_again<T: Copy + Owned>(f: saved_state.Edit<State, T>) -> T fails Trouble {
  database.change(rules.no_caller(), (_, _) => {}) catch _ { fail Trouble.unchecked }
  database.change(rules.no_caller(), f) catch failure {
    fail_if_unsure(failure)
    fail Trouble.refused
  }
}

fn fail_if_unsure(failure: error.Error) {
  Log.line("can't save a game: {failure}")
  if not failure.had_no_effect() { fail Trouble.unsure }
}
