// Taking turns at the store. Changes normally overlap, so that they can share a sync, but one may
// have to be alone. Each goes in by the door, and one that has to be alone holds the door until the
// others have left.
import semaphore
import tasks

pub shared port Turns = Room { use_door, enter, leave, is_empty }

type Room { door: semaphore.Semaphore, visitors: Int = 0 }

pub fn new() -> Room { Room { door: semaphore.Semaphore.new(1) } }

// The caller was canceled before its turn came.
pub data Canceled {}

pub fn beside_others<T: Owned, E>(work: fn() -> T fails E) -> T fails E | Canceled {
  _visit = holding_door(() => Turns.enter())
  work()
}

pub fn alone<T: Owned, E>(work: fn() -> T fails E) -> T fails E | Canceled {
  holding_door(() => {
    if not emptied.wait_until(() => Turns.is_empty()) { fail Canceled {} }
    work()
  })
}

fn holding_door<T: Owned, E>(work: fn() -> T fails E) -> T fails E | Canceled {
  semaphore.with_permit_from(request => Turns.use_door(request), work) catch tasks.CancelReason(_) {
    fail Canceled {}
  }
}

const emptied = tasks.Notify.new()

// A visitor leaves however its work ends, even by a panic.
unique type Visit {} cleanup Turns.leave()

fn Room.use_door(edit self, request: semaphore.Request) -> semaphore.Response {
  @door.handle(request)
}

fn Room.enter(edit self) -> Visit {
  @visitors += 1
  Visit {}
}

fn Room.leave(edit self) {
  @visitors -= 1
  if @visitors == 0 { emptied.wake_all() }
}

fn Room.is_empty(self) -> Bool { @visitors == 0 }
