// Saves an edit, unless it would change nothing.
part of store

pub type Outcome = written | unchanged

// When this returns, the page is saved, whether or not it had to be written.
pub fn Store.put(edit self, number: PageNumber, contents: Contents) -> Outcome {
  claim if succeeds and result is :unchanged {
    Store.is_unchanged(_, number, contents) returned true and Store.write_edit never called
  }

  claim if succeeds and result is :written { Store.write_edit(_, number, contents) returned _ }
  claim never uses files except [Store.is_unchanged, Store.write_edit]

  if @is_unchanged(number, contents) { return :unchanged }

  @write_edit(number, contents)
  :written
}

// Opens the store for one edit, and returns it if that had to be written. The edit is looked at
// before the drives are prepared, since that takes a generation if one of them has been away.
pub fn open_and_put(paths: [Path], number: PageNumber, contents: Contents) -> Store? {
  claim if succeeds and result is none {
    Store.is_unchanged(_, number, contents) returned true
      and Store.prepare_drives never called
      and Store.write_edit never called
  }

  claim if succeeds and result is not none { Store.write_edit(_, number, contents) returned _ }

  // A conflict writes nothing, as in `Store.open`.
  claim every pair.find(_, _) returned found {
    if needs_decision(found.drives) {
      fails Problem.conflict
        and Store.is_unchanged never called
        and Store.prepare_drives never called
    }
  }

  claim never uses files except [
    files.read,
    pair.find,
    Store.is_unchanged,
    Store.prepare_drives,
    Store.write_edit,
  ]

  // An edit that's written finds the store as `Store.open` would have left it.
  claim before Store.prepare_drives(store) {
    any pair.find(_, _) returned found {
      if store.is_mirrored() and found.drives is [first, second] {
        store.has_met(first.header, second.header)
      }
    }
  }

  claim before Store.write_edit(store, _, _) {
    Store.prepare_drives returned _ and store.is_same_outside_pending()
  }

  drives = find_drives(paths)
  verdict = verdict_on(drives)
  var store = Store { paths, geometry: drives[0].header.geometry, drives: [] }
  store.take_up(drives, verdict)
  if store.is_unchanged(number, contents) { return none }

  store.prepare_drives()
  store.write_edit(number, contents)
  store
}

// True if the edit is allowed, and is as safely saved already as writing it would make it.
fn Store.is_unchanged(edit self, number: PageNumber, contents: Contents) -> Bool {
  claim if succeeds and result {
    last Store.holds(_, number, contents) returned true
      and last Store.is_sure_of(_, number) returned true
      and last Store.refusal returned none
  }

  // It can finish the last run's write, and record a cut in a header. If a drive fails, the other
  // can save damage and its progress in a resync. It writes nothing else.
  claim never uses files except [
    files.read,
    Drive.recover,
    Drive.note_cut,
    Drive.save_damage,
    Store.save_progress,
  ]
  claim before Drive.save(drive, header) {
    identical(header, drive.header)
      or (drive.header.standing is :behind
        and identical(header.marks, drive.header.marks)
        and header.lineage == drive.header.lineage)
  }

  claim if @is_mirrored() {
    @is_set_up_as(old self)
      and @has_same_headers(old self)
      and @is_catching_up() == old @is_catching_up()
  }

  if number >= @geometry.pages { return false }

  @outlast_a_drive((edit store) => {
    if store.refusal() is not none or not store.holds(number, contents) { return false }
    if store.is_sure_of(number) { return true }
    if not store.drives.all(drive => drive.is_sure_of(number) or drive.recovers_only(number)) {
      return false
    }

    store.recover(drive => not drive.is_sure_of(number))
    store.is_sure_of(number) and store.holds(number, contents)
  })
}

// True if every drive that the edit would go to has the same good page, with those contents.
fn Store.holds(self, number: PageNumber, contents: Contents) -> Bool {
  claim if result { was_read_as(@drives[0], number, contents) }
  claim if result {
    (@drives is [_, secondary] and was_read_as(secondary, number, contents))
      or (@drives[0].header.standing is :ahead and @drives[1..].all(drive => drive.is_read_only))
  }

  :good(page, _) = @drives[0].read(number) else return false
  if page.is_in_doubt or page.contents != contents { return false }

  // A lone drive may have missed an edit. Until it says that it has been changed too, that edit
  // would replace this one unasked.
  is_ahead = @drives[0].header.standing is :ahead
  [_, secondary] = @drives else return is_ahead
  (is_ahead and secondary.is_read_only) or secondary.read(number).page() == page
}

fn Store.is_sure_of(self, number: PageNumber) -> Bool {
  @drives.all(drive => drive.is_sure_of(number))
}

// Returns why no page can be edited.
fn Store.refusal(self) -> Problem? {
  if @blocking_drive() is some(name) { return :read_only(name) }

  // The other drive would look stale in the edit's region, and may have its pages' only copies.
  if @drives is [only] and not only.cut_off.is_empty() { return :cut_short(only.name()) }
  none
}

// When this returns, the page is durable on every drive in use.
fn Store.write_edit(edit self, number: PageNumber, contents: Contents) {
  claim if succeeds {
    @primary_page(number) is some(page) and page.contents == contents and not page.is_in_doubt
  }

  claim if succeeds { @is_same(number) }

  // So it was synced there, and not merely found there, perhaps only in memory.
  claim never uses Drive.inspect

  // Those files still had their names afterward, so they're the ones that the next run will open.
  claim if succeeds {
    after Store.write(_, _, _) returned _ { Store.check_files returned _ }
  }

  claim before Store.write(_, _, page) {
    last Store.next_generation(_, number) returned generation and page.generation == generation
  }

  @check_number(number)
  @outlast_a_drive((edit store) => {
    if store.refusal() is some(problem) { fail problem }

    page = Page { number, generation: store.next_generation(number), contents }
    was_in_doubt = store.is_in_doubt(number)
    store.write(0, page)
    if store.is_mirrored() { store.write(1, page) }
    if was_in_doubt { store.relist(number, number + 1, Ranges()) }
    store.note_good(number, number + 1)
  })
}

fn Store.is_in_doubt(self, number: PageNumber) -> Bool {
  if not @drives[0].logbook.in_doubt.has(number) { return false }

  lineup.is_refused(@drives, @verdict, number, @may_be_stale(@geometry.region_of(number)))
}

fn Store.next_generation(self, number: PageNumber) -> u64 {
  // It's higher than that of each drive's copy.
  claim every drive in @drives {
    any Drive.read(from, asked) returned reading {
      identical(from, drive)
        and asked == number
        and (if reading is :good(page, _) { page.generation < result })
    }
  }

  choice.next_generation(@drives.map(drive => drive.read(number)))
}

fn Store.write(edit self, at: Int, page: Page) {
  // The page isn't written until its region has been marked.
  claim before Drive.write(_, sent) {
    last Store.mark(_, region) returned _ and region == sent.number / old @geometry.region_pages
  }

  // Nor is it put in doubt until every drive has listed it.
  claim before Drive.write(_, sent) {
    not sent.is_in_doubt or last Store.list_in_doubt(_, listed) returned _ and listed == sent.number
  }

  // A drive that's alone first says that it has been changed, so the other can't overwrite it.
  claim before Drive.write(drive, _) { old @is_mirrored() or drive.header.standing is :ahead }

  claim @has_touched_only(old self, page.number, page.number + 1)
  claim if succeeds { @has_written(old self, at, page) }

  @mark(@geometry.region_of(page.number))
  @refill_again()
  if page.is_in_doubt { @list_in_doubt(page.number) }
  @drives[at].write(page) catch error { fail DriveFailure { at, error } }
}

// Both drives list the page before either is written, since either may be the one that survives.
fn Store.list_in_doubt(edit self, number: PageNumber) {
  claim @has_same_pages(old self) and @has_same_headers(old self)
  claim if succeeds {
    every drive in @drives { drive.is_listed(number) }
  }

  for at, edit drive in @drives {
    drive.list_in_doubt(number) catch error { fail DriveFailure { at, error } }
  }
}

fn Store.relist(edit self, first: Int, end: Int, in_doubt: Ranges) {
  claim @has_same_pages(old self) and @has_same_headers(old self)

  @edit_logbooks((edit logbook) => logbook.relist(first, end, in_doubt))
}
