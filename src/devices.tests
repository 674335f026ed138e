// Simulated devices, for what a scene's own disk and network can't do.
import net
import system
import server/scenarios { set_disk_fault }

// ## A worn disk

// With `no_truncating`, a save whose sync has failed can't be taken back. With `no_writing`, the
// disk seems to have room, but has none.
pub type Wear = sound | no_truncating | no_writing

pub shared port DiskHealth = Health { wear, set_wear }

pub data Health { now: Wear = :sound }

fn Health.wear(self) -> Wear { @now }

fn Health.set_wear(edit self, wear: Wear) { @now = wear }

pub data WornDisk {}

pub WornDisk is Disk {
  fn truncate_and_reopen(self, file: system.OpenFile, size: Int) -> Disk.truncate_and_reopen {
    if DiskHealth.wear() is :no_truncating { return :failed(:other) }
    Disk.truncate_and_reopen(file, size)
  }

  fn write_at(self, file: system.OpenFile, at: Int, bytes: [u8]) -> Disk.write_at {
    if DiskHealth.wear() is :no_writing { return :failed(:full) }
    Disk.write_at(file, at, bytes)
  }

  forward open, open_like, open_to_change, open_above, save_target, draft, draft_in_turn
  forward draft_like, create_to_replace, publish, copy_range, read_at, read_at_yielding
  forward sync, sync_yielding, resize, reserve, size, stat_file, lock, is_locked, sync_parent
  forward unlink, keep_open, free_space, close, real_path
}

// Makes every sync and every truncation fail, which leaves the next save in doubt.
pub fn set_disk_failing(is_failing: Bool) {
  DiskHealth.set_wear(if is_failing { :no_truncating } else { :sound })
  set_disk_fault(if is_failing { :error } else { :ok })
}

// ## Public callers

// A scene's callers are all local, and those are never slowed. This makes them one public address,
// which a test can change.
pub shared port Whereabouts = Address { network, move_away }

pub data Address { number: u32 = 1 }

fn Address.network(self) -> u32 { @number }

fn Address.move_away(edit self) { @number += 1 }

pub data PublicCallers {}

pub PublicCallers is Net {
  fn peer_key(self, _connection: net.Conn) -> net.PeerKey? {
    network = Whereabouts.network()
    net.PeerKey { network, subnet: u64(network), is_public: true }
  }

  forward listen, listen_as, accept, connect, connect_public, read, read_some, peek
  forward write, write_pieces, write_counted, write_some, bytes_written, unacked_bytes
  forward wait_for_any, wait_for_close, cancel_on_close, shutdown, cancel_holder, close
  forward reset_on_close, is_open, keep_open, attach_to_task
}
