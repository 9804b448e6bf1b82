// A disk on which it takes `lag` to read a file that's named `slow`, and so to poll.
import sim
import system { Disk }

pub data SlowDisk { lag: Duration }

pub SlowDisk is Disk {
  // Each read asks for this once.
  fn real_path(self, path: Path) -> Disk.real_path {
    found = Disk.real_path(path)
    if found is :ok(real) and real.ends_with("/slow") { sim.block_core(@lag) }
    found
  }

  forward open, open_like, open_to_change, open_above, save_target, draft, draft_in_turn, draft_like
  forward create_to_replace, publish, copy_range, read_at, read_at_yielding, write_at, sync
  forward sync_yielding, resize, reserve, truncate_and_reopen, size, stat_file, lock, is_locked
  forward sync_parent, unlink, keep_open, free_space, close
}
