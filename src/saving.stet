// Makes changes to the store, and works out what a solver can be told when one fails.
//
// After a save that may or may not be on the disk, the store refuses every change until it has
// settled that. So the games are settled whenever a change goes through, even one that edits
// nothing, and a look at a game is a change too.
import error
import semaphore
import tasks
import server/rules
import server/saved_state
import ./state { State, database }

pub type Trouble =
  | refused    // This change wasn't saved, and no other is in doubt.
  | unsure     // This change may have been saved.
  | unchecked  // The games can't be relied on yet.

pub fn change<T: Copy + Owned>(f: saved_state.Edit<State, T>) -> T fails Trouble {
  beside_others(() => database.change(rules.no_caller(), f)) catch error.Error(failure) {
    fail_if_unsure(failure)

    // Changes that are under way together fail together, so the fault may have been another's.
    // Only by trying again alone can this one tell a full disk from a save that's in doubt.
    alone(() => {
      database.change(rules.no_caller(), (_, _) => {}) catch _ { fail Trouble.unchecked }
      database.change(rules.no_caller(), f) catch again {
        fail_if_unsure(again)
        fail Trouble.refused
      }
    })
  }
}

fn fail_if_unsure(failure: error.Error) {
  Log.line("can't save a game: {failure}")
  if not failure.had_no_effect() { fail Trouble.unsure }
}

// ## Taking turns

// Changes normally overlap, so that they can share a sync. Each goes in by the door, and one that
// has to be alone holds the door until the others have left.
pub shared port Door = semaphore.Semaphore
pub shared port Room = Crowd { enter, leave, is_empty }

pub data Crowd { size: Int = 0 }

const emptied = tasks.Notify.new()

fn Crowd.enter(edit self) -> Visit {
  @size += 1
  Visit {}
}

fn Crowd.leave(edit self) {
  @size -= 1
  if @size == 0 { emptied.wake_all() }
}

fn Crowd.is_empty(self) -> Bool { @size == 0 }

unique type Visit {} cleanup Room.leave()

fn beside_others<T: Owned>(work: fn() -> T fails error.Error) -> T {
  _visit = semaphore.with_permit(Door, () => Room.enter()) catch _ { fail Trouble.unchecked }
  work()
}

fn alone<T: Owned>(work: fn() -> T fails Trouble) -> T {
  semaphore.with_permit(Door, () => {
    if not emptied.wait_until(() => Room.is_empty()) { fail Trouble.unchecked }
    work()
  }) catch tasks.CancelReason(_) {
    fail Trouble.unchecked
  }
}
