// Marks a region before it's written, clears the marks later, and saves the drives' headers.
part of store

fn Store.mark(edit self, region: Region) {
  // Every drive in use has saved the mark.
  claim if succeeds { @is_marked(region) and not @has_just_caught_up(region) }
  claim if succeeds and @drives is [only] { only.header.standing is :ahead }
  claim @has_same_pages(old self)
  claim @pending.is_empty() or @is_catching_up() == old @is_catching_up()

  // It clears none of the primary's marks.
  claim before Store.shake_hands(store, marks) { marks.has_all(store.drives[0].header.marks) }

  @written.add(region)
  if @has_marked and @is_marked(region) and not @has_just_caught_up(region) { return }

  // After a crash, the mark would make the secondary's copies look stale, so any that a cut has
  // taken from the primary are put back first.
  if @is_mirrored() and @is_catching_up() {
    @check_files()
    _ = @refill(region)
  }

  header = @drives[0].header
  marks = header.marks.union(@pending).union(@written)
  if @is_mirrored() {
    @shake_hands(marks)
  } else {
    @save(0, Header { ..header, standing: :ahead, marks })
  }

  @has_marked = true
}

fn Store.is_marked(self, region: Region) -> Bool {
  @drives.all(drive => drive.header.marks.has(region))
}

// The region has been resynced, but the secondary's header doesn't say so yet.
fn Store.has_just_caught_up(self, region: Region) -> Bool {
  @drives is [_, secondary] and secondary.header.is_behind_on(region) and not @pending.has(region)
}

// Clears the marks of regions that haven't been written since the last sweep. Call it every few
// seconds, so that a busy region is marked once and not at each write.
pub fn Store.sweep(edit self) {
  // The marks that are left cover every page that differs.
  claim before Store.shake_hands(store, marks) {
    if old @is_same_outside_pending() { store.is_same_outside(marks) }
  }

  written = replace(edit @written, Set())
  @outlast_a_drive((edit store) => {
    if store.blocking_drive() is not none { return }

    marks = store.pending.union(written)

    // A drive that's alone keeps its marks for the other's return.
    has_changed = store.drives.any(drive => drive.header.marks != marks)
      or written.any(region => store.has_just_caught_up(region))
    if store.is_mirrored() and has_changed { store.shake_hands(marks) }

    store.save_mended()
    store.save_logbooks()
  })
}

// Clears every mark that it can. A store that's just dropped has more to compare next time.
pub fn Store.close(take self) {
  @written = Set()
  @sweep()
}

fn Store.shake_hands(edit self, marks: Regions) {
  proved require @is_mirrored() and marks.has_all(@pending)

  claim @has_same_pages(old self)
  claim if old @is_catching_up() and not @pending.is_empty() {
    @is_catching_up() and (fails or @drives[1].header.standing is :behind)
  }

  // The saves are the handshake's own, in its order, which is what its claims about a crash assume.
  claim before Store.save(_, at, header) {
    last Handshake.new returned planned and match Store.save.calls.size {
      0 => at == 0 and header == planned.proposal
      1 => at == 1 and header == planned.acceptance
      else => at == 0 and header == planned.confirmation
    }
  }

  claim if succeeds { Store.save.calls.size == 3 }
  claim before Handshake.new(primary, secondary, _, _, _, _) {
    primary == (old @drives)[0].header and secondary == (old @drives)[1].header
  }

  is_behind = @is_catching_up() and not @pending.is_empty()
  (primary, secondary) = (@drives[0].header, @drives[1].header)
  caught_up = reunion.caught_up_regions(primary, secondary, marks, @pending)
  steps = Handshake(primary, secondary, lineage.random_tag(), marks, is_behind, caught_up)
  @save(0, steps.proposal)
  @save(1, steps.acceptance)

  // The secondary can't take over until its own header says so.
  if not is_behind { @verdict = :level }
  @save(0, steps.confirmation)
}

// Has a drive that's behind save how far it has got, without the primary.
fn Store.save_progress(edit self) {
  proved require @is_mirrored()

  claim @has_same_pages(old self) and @is_catching_up() == old @is_catching_up()
  claim identical(@drives[0], (old @drives)[0])

  header = copy @drives[1].header
  if header.standing is not :behind or not header.marks.has_all(@pending) { return }

  if @pending.is_empty() {
    return @save(1, Header { ..header, standing: :level, caught_up: Set() })
  }

  caught_up = reunion.caught_up_regions(@drives[0].header, header, header.marks, @pending)
  if caught_up != header.caught_up { @save(1, Header { ..header, caught_up }) }
}

// Every header of a store that's in use is saved here, so these rules keep them all truthful.
fn Store.save(edit self, at: Int, header: Header) {
  proved require 0 <= at < @drives.size and header.geometry == @geometry

  // A drive says that it's behind just when it has regions to catch up on.
  proved require (header.standing is :behind)
    == (at == 1 and @is_catching_up() and not @pending.is_empty())

  // It says so only of those regions, since `keep` puts them in doubt.
  proved require every region in header.marks {
    if header.is_behind_on(region) { @pending.has(region) }
  }

  // It leaves out a pending one only if it had caught up there, and the primary has no edits since.
  proved require if header.standing is :behind and @drives is [primary, secondary] {
    every region in header.caught_up {
      not @pending.has(region)
        or (secondary.header.caught_up.has(region)
          and primary.header.standing is :level
          and primary.header.lineage.is_in_step_with(secondary.header.lineage))
    }
  }

  // A drive that's alone says that it's ahead, and clears no mark.
  proved require if @drives is [only] {
    header.standing is :ahead and header.marks.has_all(only.header.marks)
  }

  // The primary says that it's ahead until the secondary has joined its new generation.
  proved require if @drives is [primary, secondary] and at == 0 {
    header.standing == primary.header.standing or header.lineage == secondary.header.lineage
  }

  // No drive takes a new generation without the marks of every pending region.
  proved require header.marks.has_all(@pending)
    or (at == 0 and header.marks == @drives[0].header.marks and header.lineage.proposed is not none)

  @drives[at].save(header) catch error { fail DriveFailure { at, error } }
}

fn Store.save_mended(edit self) {
  claim @has_same_pages(old self)

  for at, edit drive in @drives {
    drive.save_mended() catch error { fail DriveFailure { at, error } }
  }
}
