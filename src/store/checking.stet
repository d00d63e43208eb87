// Reads the pages of a check, and records how far it has got. src/check.stet chooses the pages.
part of store

pub fn Store.can_check(self) -> Bool { @is_mirrored() and not @has_read_only_drive() }

// The next sweep saves it, so a drive that takes no writes is read before it's dropped.
pub fn Store.begin_check(edit self) {
  check = Check { began: Clock.now(), left: Ranges.of(0, @geometry.pages) }
  @outlast_a_drive((edit store) => {
    if not store.can_check() { fail Problem.cannot_check }
    store.edit_logbooks((edit logbook) => { logbook.under_way = check })
  })
}

// Reads and mends some pages of one region, for the check that's under way. The next sweep saves
// the progress.
pub fn Store.check(edit self, from: PageNumber, end: PageCount) {
  // Pages are crossed off only once both drives have been seen with them.
  claim before Store.cross_off(store, _, _) {
    store.is_mirrored() and every number in from..end { store.is_settled(number) }
  }

  claim before Logbook.note_checked(_, first, last) { first == from and last == end }

  @outlast_a_drive((edit store) => store.check_pages(from, end))
  @cross_off(from, end)
  if @logbook().under_way is none { @flush_logbooks() }
}

fn Store.check_pages(edit self, from: PageNumber, end: PageCount) {
  require from < end <= @geometry.pages
  require (end - 1) / @geometry.region_pages == from / @geometry.region_pages

  if not @can_check() { fail Problem.cannot_check }
  var findings = Findings {}
  @resync_pages(from, end, edit findings)
}

fn Store.cross_off(edit self, from: PageNumber, end: PageCount) {
  @edit_logbooks((edit logbook) => logbook.note_checked(from, end))
}

// Call this once every region has been resynced since `began`, with the same two drives.
pub fn Store.note_scrub(edit self, began: Moment) {
  if not @can_check() { return }

  now = Clock.now()
  @edit_logbooks((edit logbook) => logbook.note_scrub(began, now))
}
