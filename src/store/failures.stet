// Goes on without a drive that fails, or stops the store if the other can't take over.
part of store

// `at` is the drive's place in `Store.drives`.
type DriveFailure { at: Int, error: io.Error }

// Does the work. If a drive fails, or its file is moved or cut meanwhile, it's dropped and the work
// starts again on the other. If the only up-to-date drive turns read-only, it starts again on that.
fn Store.outlast_a_drive<T>(
  edit self,
  work: fn(edit Store) -> T fails DriveFailure | Problem,
) -> T {
  loop {
    invariant if @is_mirrored() { identical(self, old self) }

    if @drives.is_empty() { fail Problem.no_drive }
    {
      @note_cuts()
      outcome = work(edit self)
      @check_files()
      return outcome
    } catch DriveFailure { at, error } {
      @handle_failure(at, error)
    }
  }
}

// Drops a drive whose file has been moved, removed or replaced, and notices one that has been cut
// short. Every other job does that too, so this is for a store that's idle.
pub fn Store.drop_missing(edit self) {
  @outlast_a_drive((edit _store) => {})
}

fn Store.note_cuts(edit self) {
  claim @has_same_pages(old self) and @has_same_headers(old self)

  for at, edit drive in @drives {
    drive.note_cut() catch error { fail DriveFailure { at, error } }
  }
}

// Reads and writes still succeed in a file that has lost its name, or its end.
fn Store.check_files(self) {
  claim if succeeds {
    every drive in @drives {
      any Drive.check_is_at(checked, _) returned _ { identical(checked, drive) }
    }
  }

  for at, drive in @drives {
    drive.check_is_at(@path_of(drive)) catch error { fail DriveFailure { at, error } }
  }
}

fn Store.handle_failure(edit self, at: Int, error: io.Error) {
  claim not @is_mirrored() and not (fails Problem.conflict)
  claim before Store.go_on_without(store, dropped) {
    old @is_mirrored()
      and (dropped != 0 or not old @is_catching_up())
      and identical(store.pending, old @pending)
  }

  // The drive that's left has saved any damage that was found.
  claim if succeeds and not @logbook().unmended.is_empty() { @has_saved_logbooks() }

  // The next run has to know of a cut, and if this can't be saved, the file's size still tells.
  if error.reason is :changed {
    @drives[at].note_cut() catch _ {}
  }

  if @is_mirrored() {
    // The other drive has to remember the damage that's been found.
    if @drives[at].mending is some(number) { @drives[1 - at].logbook.note_failed_mend(number) }
    if not @drives[1 - at].logbook.unmended.is_empty() { @drives[1 - at].save_damage() }

    // If this fails too, `keep` puts more in doubt than it had to.
    if at == 0 and @is_catching_up() {
      @save_progress() catch _ {}
    }
  }

  if @is_mirrored() and (at != 0 or not @is_catching_up()) {
    @go_on_without(at)
    Monitor.report(:dropped(error))
  } else if drive.is_read_only_error(error) and not @drives[0].is_read_only {
    if @is_mirrored() { @go_on_without(1) }  // The job may have left the two different.
    @drives[0].stop_writing()
  } else {
    @stop(:last_drive_failed(error))
  }
}

// The pending regions are still marked on the drives, and are found again at the next reunion.
fn Store.go_on_without(edit self, at: Int) {
  // The drive that's left has every saved edit.
  proved require @is_mirrored() and (at != 0 or not @is_catching_up())

  _ = @drives.remove(at)
  (@pending, @verdict, @has_marked) = (Set(), :level, false)
}

fn Store.stop(edit self, problem: Problem) {
  @drives.clear()
  fail problem
}
