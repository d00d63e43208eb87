// Makes the drives the same, a region at a time. src/resync.stet chooses the regions.
part of store

const pages_per_batch = 256

// How many pages a resync found different on the two drives, and how many in doubt.
pub data Findings { differed: Int = 0, in_doubt: Int = 0 }

// The regions that a resync has yet to do.
pub fn Store.regions_left(self) -> Regions {
  claim result.has_all(@pending)
  claim every drive in @drives { result.has_all(drive.cut_off) }

  var left = @pending
  for drive in @drives {
    left.add_all(drive.cut_off)
    left.add_all(@geometry.regions_of(drive.logbook.unmended))
  }

  left
}

pub fn Store.is_left(self, region: Region) -> Bool {
  (first, end) = @geometry.span(region)
  @pending.has(region)
    or @drives.any(drive => drive.cut_off.has(region) or drive.logbook.unmended.has_any(first, end))
}

pub fn Store.is_resync_due(self) -> Bool {
  if not @is_mirrored() or @blocking_drive() is not none { return false }

  // Trying to mend a page would drop a read-only drive, which may have its only good copy.
  can_mend = not @has_read_only_drive() and not @logbook().unmended.is_empty()
  can_mend or not @pending.is_empty() or @drives.any(drive => not drive.cut_off.is_empty())
}

// Makes the region's pages the same on both drives, whether or not it's pending. If that fails, a
// pending region stays so. Edits can go on between one region and the next.
pub fn Store.resync(edit self, region: Region) -> Findings {
  claim if succeeds {
    @is_mirrored() and not @pending.has(region) and @is_region_settled(region)
  }

  claim every other in old @pending {
    if @is_mirrored() {
      @pending.has(other) or (other == region and @is_region_settled(region))
    }
  }

  @outlast_a_drive((edit store) => {
    store.check_writable()
    if not store.is_mirrored() {
      store.save_logbooks()  // The command may end here.
      fail Problem.needs_both_drives
    }

    findings = store.resync_region(region)
    store.finish(region)
    findings
  })
}

fn Store.resync_region(edit self, region: Region) -> Findings {
  proved require @is_mirrored()

  claim @is_set_up_as(old self)
  claim if succeeds { @is_region_settled(region) }
  claim if not (fails DriveFailure) and old @is_same_outside_pending() {
    @is_same_outside_pending()
  }

  var findings = Findings { differed: @refill(region) }
  (first, end) = @geometry.span(region)
  for from in first..end by pages_per_batch {
    // The batches so far are settled, and a later one leaves them alone.
    invariant every number in first..min(from, end) { @is_settled(number) }

    @resync_pages(from, min(from + pages_per_batch, end), edit findings)
  }

  @refill_again()
  findings
}

fn Store.resync_pages(edit self, from: PageNumber, end: Int, edit findings: Findings) {
  proved require @is_mirrored() and end <= 1 << 32
  proved require every number in from..end {
    number / @geometry.region_pages == from / @geometry.region_pages
  }

  claim @has_touched_only(old self, from, end)
  claim if succeeds {
    every number in from..end { @is_settled(number) }
  }

  claim if not (fails DriveFailure) and old @is_same_outside_pending() {
    @is_same_outside_pending()
  }

  claim before Drive.catch_up(drive, sent) {
    every page in sent { choice.leaves_something(drive.seen.get(page.number), page) }
  }

  is_stale = @may_be_stale(@geometry.region_of(from))
  var pages = List<Page>(), healed = List<PageNumber>(), in_doubt = Ranges()
  for number in from..end {
    invariant @has_touched_only(old self, from, number) and pages.size == number - from
    invariant every at, page in pages {
      page.number == from + at
        and @primary_page(page.number) == page
        and (is_stale or @is_same(page.number))
    }

    repair = if is_stale { @settle_first(number) } else { @settle(number) }
    if repair.writes(0) or repair.writes(1) { findings.differed += 1 }
    if repair.needs[1] is :healing { healed.push(number) }
    if repair.page.is_in_doubt {
      findings.in_doubt += 1
      in_doubt.add(number, number + 1)
      Monitor.report(:in_doubt(number))
    }

    pages.push(repair.page)
  }

  // Pages that look the same are written too, since after a failed sync they may only be in memory.
  if is_stale {
    healed.retain(number => not @drives[1].has_refilled(number))
    @drives[1].catch_up(pages) catch error { fail DriveFailure { at: 1, error } }
    @drives[1].logbook.count_mended(healed.size)
    prove every number in from..end { @drives[1].seen.get(number) == pages[number - from] }
  }

  @note_good(from, end)
  @relist(from, end, in_doubt)
}

// From here on, the region's mark may be cleared.
fn Store.finish(edit self, region: Region) {
  proved require @is_mirrored() and @is_region_settled(region)

  claim @is_mirrored() and @is_region_settled(region)
  claim every other: Region {
    @pending.has(other) == (other != region and (old @pending).has(other))
  }

  claim if old @is_same_outside_pending() { @is_same_outside_pending() }

  claim before Store.shake_hands(store, marks) {
    if old @is_same_outside_pending() { store.is_same_outside(marks) }
  }

  @pending.swap_remove(region)
  @drives[0].note_mended(region)
  @drives[1].note_mended(region)
  if @is_catching_up() and @pending.is_empty() { @shake_hands(@written) }
}

// Gives a drive that was cut short the region's pages back, unless the other's may be stale.
// Returns how many it copied.
fn Store.refill(edit self, region: Region) -> Int {
  proved require @is_mirrored()

  claim @has_same_pages(old self)
  claim before Drive.refill(_, _, source) {
    not (old self).may_be_stale(region) or source.name() == (old @drives)[0].name()
  }

  @refill_again()
  is_stale = @may_be_stale(region)
  var copied = 0
  for at in 0..2 {
    if not @drives[at].cut_off.has(region) { continue }

    @drives.edit_two(at, 1 - at, (edit short, edit other) => {
      if is_stale and at == 0 { short.grow_back() } else { copied += short.refill(region, other) }
    }) catch error {
      fail DriveFailure { at, error }
    }
  }

  copied
}

fn Store.refill_again(edit self) {
  claim @has_same_pages(old self) and @has_same_headers(old self)

  if not @is_mirrored() { return }

  for at in 0..2 {
    is_leading = at == 0 and @is_catching_up()
    @drives.edit_two(at, 1 - at, (edit short, edit other) => {
      short.refill_again(other, is_leading)
    }) catch error {
      fail DriveFailure { at, error }
    }
  }
}
