// Makes changes to the store, and works out what a solver can be told when one fails.
//
// After a save that may or may not be on the disk, the store refuses every change until it has
// settled that. So the games are settled whenever a change goes through, even one that edits
// nothing, and a look at a game is a change too.
import error
import server/rules
import server/saved_state
import ./state { State, database }
import ./turns

pub type Trouble =
  | refused    // This change wasn't saved, and no other is in doubt.
  | unsure     // This change may have been saved.
  | unchecked  // The games can't be relied on yet.

pub fn change<T: Copy + Owned>(f: saved_state.Edit<State, T>) -> T fails Trouble {
  {
    turns.beside_others(() => database.change(rules.no_caller(), f)) catch error.Error(failure) {
      fail_if_unsure(failure)

      // Changes that are under way together fail together, so the fault may have been another's.
      // Only by trying again alone can this one tell a full disk from a save that's in doubt.
      turns.alone(() => try_again(f))
    }
  } catch turns.Canceled(_) {
    fail Trouble.unchecked
  }
}

fn try_again<T: Copy + Owned>(f: saved_state.Edit<State, T>) -> T fails Trouble {
  database.change(rules.no_caller(), (_, _) => {}) catch _ { fail Trouble.unchecked }
  database.change(rules.no_caller(), f) catch failure {
    fail_if_unsure(failure)
    fail Trouble.refused
  }
}

fn fail_if_unsure(failure: error.Error) {
  Log.line("can't save a game: {failure}")
  if not failure.had_no_effect() { fail Trouble.unsure }
}
