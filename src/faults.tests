// Lasting faults in one drive or both, as in `with Disk = Faults { full: [:b] } { … }`.
import io
import system { OpenFile }
import ./bench { Side, block_size, offset_of }

pub data Faults {
  full: List<Side> = [],               // No write succeeds.
  unwritable: List<(Side, Int)> = [],  // Nor does one of that page.
  unreadable: List<(Side, Int)> = [],
  // After this many writes, syncs and resizes, no more reach the disk.
  killed_after: Int? = none,
  killed_after_writing: List<(Side, Int)> = [],
  pages_read: Set<(Side, Int)> = Set(),
}

fn Faults.is_killed(edit self) -> Bool {
  left = @killed_after else return false
  @killed_after = left - 1
  left <= 0
}

fn is_on(file: OpenFile, side: Side) -> Bool {
  named = io.stat(side.path()) catch _ { return false }
  Disk.stat_file(file) is :ok(stat) and named?.inode == stat.inode
}

fn is_among(places: [(Side, Int)], file: OpenFile, at: Int) -> Bool {
  places.any(((side, number)) => at == offset_of(number) and is_on(file, side))
}

pub Faults is Disk {
  fn sync_yielding(edit self, f: OpenFile, whole: Bool) -> Disk.sync_yielding {
    if @is_killed() { :failed(:other) } else { Disk.sync_yielding(f, whole) }
  }

  fn resize(edit self, f: OpenFile, size: Int) -> Disk.resize {
    if @is_killed() { :failed(:other) } else { Disk.resize(f, size) }
  }

  fn write_at(edit self, f: OpenFile, at: Int, data: [u8]) -> Disk.write_at {
    if @is_killed() { return :failed(:other) }
    if is_among(@killed_after_writing, f, at) { @killed_after = 0 }
    if @full.any(side => is_on(f, side)) { return :failed(:full) }
    if is_among(@unwritable, f, at) { :failed(:other) } else { Disk.write_at(f, at, data) }
  }

  fn read_at_yielding(edit self, f: OpenFile, at: Int, edit into: [u8]) -> Disk.read_at_yielding {
    for side in Side.all {
      if is_on(f, side) { @pages_read.add((side, (at - offset_of(0)) / block_size)) }
    }

    if is_among(@unreadable, f, at) { return :failed(:other) }
    Disk.read_at_yielding(f, at, edit into)
  }

  forward open, open_like, open_to_change, open_above, save_target, draft, draft_in_turn, draft_like
  forward create_to_replace, publish, copy_range, read_at, sync, reserve
  forward truncate_and_reopen, size, stat_file, lock, is_locked, sync_parent, unlink, keep_open
  forward free_space, close, real_path
}
