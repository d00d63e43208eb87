// Opens the store, and takes back a drive that returns while it's open.
part of store

// Fails with `conflict`, and changes nothing, if a person has to say which drive to keep.
pub fn Store.open(paths: [Path]) -> Store {
  claim every pair.find(_, _) returned found {
    (fails Problem.conflict) == needs_decision(found.drives)
  }

  claim before Store.prepare_drives(_) {
    any pair.find(_, _) returned found { not needs_decision(found.drives) }
  }

  claim never uses files except [files.read, pair.find, Store.prepare_drives]
  claim before Store.start(_, drives, verdict) { verdict == verdict_on(drives) }
  claim if succeeds { result.is_same_outside_pending() }

  drives = find_drives(paths)
  verdict = verdict_on(drives)
  Store.new(paths, drives, verdict)
}

fn find_drives(paths: [Path]) -> Drives {
  claim if succeeds {
    any pair.find(_, _) returned found { identical(found.drives, result) }
  }

  pair.Found { drives, absences } = take pair.find(paths, pair.lock_wait)
  for absence in absences { Monitor.report(:absent(absence.name, absence.reason)) }
  if drives.is_empty() { fail Problem.no_drive }
  drives
}

fn Store.new(paths: [Path], take drives: Drives, verdict: Verdict) -> Store {
  proved require is_allowed(verdict, drives)
  proved require every drive in drives { drive.header.geometry == drives[0].header.geometry }

  var store = Store { paths, geometry: drives[0].header.geometry, drives: [] }
  store.start(drives, verdict)
  store
}

// Begins to use the drives, and finishes what the last run was writing.
fn Store.start(edit self, take drives: Drives, verdict: Verdict) {
  proved require is_allowed(verdict, drives)
  proved require every drive in drives { drive.header.geometry == @geometry }

  claim (fails Problem.conflict) == (verdict is :split | :incomplete)
  claim if fails Problem.conflict { @drives.is_empty() }
  claim before Store.prepare_drives(_) { verdict is not :split | :incomplete }
  claim never uses files except [Store.prepare_drives]

  // The leader is the primary, and the other drive catches up unless the two are level.
  spec leader = (old drives)[if verdict is :second_leads { 1 } else { 0 }]
  claim before Store.prepare_drives(store) {
    identical(store.drives[0].header, leader.header)
      and store.is_catching_up() == (store.is_mirrored() and verdict is not :level)
  }

  claim if succeeds {
    last Store.prepare_drives(prepared) returned _ and identical(prepared, self)
  }

  // Every region where the drives may differ is pending.
  claim if @is_mirrored() and old drives is [first, second] {
    every number in 0..@geometry.pages {
      if may_differ(first.header, second.header, number / @geometry.region_pages) {
        @is_pending(number)
      }
    }
  }

  @take_up(drives, verdict)
  @prepare_drives()
}

// Puts the leading drive first, and works out what's pending. It writes nothing.
fn Store.take_up(edit self, take drives: Drives, verdict: Verdict) {
  proved require is_allowed(verdict, drives)
  proved require every drive in drives { drive.header.geometry == @geometry }

  if verdict is :split | :incomplete { @stop(:conflict) }

  @pending = lineup.suspect_regions(drives)
  if drives.size == 2 { share_logbooks(edit drives) }
  if verdict is :second_leads { drives.reverse() }
  @verdict = if drives.size == 2 and verdict is not :level { :first_leads } else { :level }
  (@drives, @has_marked) = (drives, false)
}

fn share_logbooks(edit drives: [Drive]) {
  proved require drives.size == 2

  claim every at in 0..2 {
    identical(drives[at].header, (old drives)[at].header)
      and identical(drives[at].seen, (old drives)[at].seen)
  }

  (first, second) = (copy drives[0].logbook, copy drives[1].logbook)
  are_in_step = drives[0].header.lineage.is_in_step_with(drives[1].header.lineage)
  pairing = lineage.random_tag()
  drives[0].logbook = first.after_meeting(second, are_in_step, pairing)
  drives[1].logbook = second.after_meeting(first, are_in_step, pairing)
}

// Makes all the writes of a store that's starting, so a conflict mustn't get this far.
fn Store.prepare_drives(edit self) {
  // It never makes a file shorter.
  claim never uses files except [files.read, io.File.write_at, io.File.sync, Drive.grow_back]

  claim not (fails Problem.conflict) and @is_same_outside_pending()
  claim if @is_mirrored() { @is_set_up_as(old self) }

  // The leader is never the one that's overwritten, and the store doesn't go on without it.
  claim if succeeds and @is_mirrored() and old @is_catching_up() and not @pending.is_empty() {
    @drives[1].header.standing is :behind or @has_read_only_drive()
  }

  claim before Store.shake_hands(store, marks) {
    identical(store.drives[0].header, (old @drives)[0].header) and store.is_same_outside(marks)
  }

  claim before Store.go_on_without(store, at) {
    old @is_mirrored() and (at != 0 or not old @is_catching_up() or store.pending.is_empty())
  }

  @outlast_a_drive((edit store) => {
    blocking = store.blocking_drive()
    store.recover(_ => blocking is none)
    if blocking is some(name) { return Monitor.report(:read_only(name)) }

    // The drive that has returned learns that it's behind, and so can't be used by itself.
    if store.is_catching_up() { store.shake_hands(store.pending) }
  })
}

fn Store.recover(edit self, may_write: fn(Drive) -> Bool) {
  claim @is_set_up_as(old self) and @has_same_headers(old self)
  claim if succeeds {
    every drive in @drives {
      every number: PageNumber { drive.seen.get(number) is none }
    }
  }

  for at, edit drive in @drives {
    if may_write(drive) {
      drive.recover() catch error { fail DriveFailure { at, error } }
    } else {
      drive.forget()
    }
  }
}

// Takes the absent drive back if it's there, and returns whether one was found. If both have been
// changed, the store stops.
pub fn Store.rejoin(edit self) -> Bool {
  claim before Store.prepare_drives(_) {
    any pair.find(_, _) returned found {
      old @drives is [present]
        and found.drives.last() is some(returned)
        and not is_conflict(present.header, returned.header)
    }
  }

  claim never uses files except [files.read, pair.find, Store.prepare_drives]
  claim before Store.start(_, drives, verdict) { verdict == verdict_on(drives) }
  claim if fails Problem.conflict { @drives.is_empty() }

  [present] = @drives else return false
  absent = @absent_paths(present)
  var found = pair.find(absent, 0s) catch _ { return false }  // Another program has it for now.
  returned = found.drives.pop() else return false
  pair.check_same_store(present, returned) catch problem {
    Monitor.report(:absent(returned.name(), problem.message()))
    return true
  }

  Monitor.report(:returned(returned.name()))
  var drives = replace(edit @drives, [])
  drives.push(returned)
  verdict = verdict_on(drives)
  @start(drives, verdict)
  true
}

// Drops a read-only drive that can be written again, for `rejoin` to open it afresh.
pub fn Store.drop_if_writable(edit self) {
  if not @is_mirrored() or @blocking_drive() is not none { return }

  at = @drives.find_where(drive => drive.is_read_only) else return
  found = pair.peek([@path_of(@drives[at])]) catch _ { return }
  if found.drives is [again] and not again.is_read_only { @go_on_without(at) }
}
