// The terms that the engine's claims use. None of this is built into the program. What they say of
// a drive's pages comes from `Drive.seen`, so it's about what this run has synced or read.
part of store

// The verdict is the headers' own, or else a person has chosen the first drive.
spec fn is_allowed(verdict: Verdict, drives: [Drive]) -> Bool {
  drives.size > 0
    and (verdict == verdict_on(drives)
      or (verdict is :first_leads and drives[0].header.standing is not :behind))
}

spec fn may_differ(first: Header, second: Header, region: Region) -> Bool {
  first.marks.has(region)
    or second.marks.has(region)
    or not first.lineage.is_in_step_with(second.lineage)
}

// The drive that the headers say leads is the primary, and what may differ is pending.
spec fn Store.has_met(self, first: Header, second: Header) -> Bool {
  verdict = reunion.judge(first, second)
  identical(@drives[0].header, if verdict is :second_leads { second } else { first })
    and @is_catching_up() == (verdict is not :level)
    and every number in 0..@geometry.pages {
      if may_differ(first, second, number / @geometry.region_pages) { @is_pending(number) }
    }
}

spec fn was_read(drive: Drive, number: PageNumber, reading: Reading) -> Bool {
  any Drive.read(from, asked) returned found {
    identical(from, drive) and asked == number and found == reading
  }
}

spec fn was_read_as(drive: Drive, number: PageNumber, contents: Contents) -> Bool {
  any Drive.read(from, asked) returned :good(page, _) {
    identical(from, drive)
      and asked == number
      and page.contents == contents
      and not page.is_in_doubt
  }
}

spec fn is_in_doubt(drive: Drive, number: PageNumber) -> Bool {
  drive.seen.get(number) is some(page) and page.is_in_doubt
}

spec fn Store.primary_page(self, number: PageNumber) -> Page? {
  if @drives.size > 0 { @drives[0].seen.get(number) } else { none }
}

// Each drive in use was last seen with the same page there, or neither has been seen with one.
spec fn Store.is_same(self, number: PageNumber) -> Bool {
  if @drives is [first, second] { first.seen.get(number) == second.seen.get(number) }
}

// Every drive in use has been seen with the same page there.
spec fn Store.is_settled(self, number: PageNumber) -> Bool {
  @primary_page(number) is not none and @is_same(number)
}

spec fn Store.is_region_settled(self, region: Region) -> Bool {
  every number in 0..@geometry.pages {
    if number / @geometry.region_pages == region { @is_settled(number) }
  }
}

spec fn Store.is_pending(self, number: PageNumber) -> Bool {
  @pending.has(number / @geometry.region_pages)
}

// The secondary may have missed an edit of this page.
spec fn Store.may_have_missed(self, number: PageNumber) -> Bool {
  @is_catching_up() and @is_pending(number)
}

// A good copy is overwritten only with the other drive's, and not with an earlier or a stale one.
// But a page in doubt that has no contents may take the other copy's.
spec fn Store.may_overwrite(self, at: Int, page: Page) -> Bool {
  if @drives[at].seen.get(page.number) is some(was) {
    @is_mirrored()
      and @drives[1 - at].seen.get(page.number) is some(other)
      and (choice.is_filled_from(page, was, other)
        or (choice.stands_for(page, other, was)
          and (if @may_have_missed(page.number) {
            at == 1
          } else {
            other.generation >= was.generation
          })))
  }
}

spec fn Store.is_same_outside_pending(self) -> Bool {
  every number in 0..@geometry.pages { @is_pending(number) or @is_same(number) }
}

spec fn Store.is_same_outside(self, marks: Regions) -> Bool {
  every number in 0..@geometry.pages {
    marks.has(number / @geometry.region_pages) or @is_same(number)
  }
}

// The same drives are in use, with the same regions pending.
spec fn Store.is_set_up_as(self, was: Store) -> Bool {
  @drives.size == was.drives.size and identical(@pending, was.pending) and @geometry == was.geometry
}

// No page outside `from..end` has been written or inspected.
spec fn Store.has_touched_only(self, was: Store, from: Int, end: Int) -> Bool {
  @is_set_up_as(was) and every at in 0..@drives.size {
    every number: PageNumber {
      from <= number < end or @drives[at].seen.get(number) == was.drives[at].seen.get(number)
    }
  }
}

// That drive now has the page, and any other has the copy that it had.
spec fn Store.has_written(self, was: Store, at: Int, page: Page) -> Bool {
  every other in 0..@drives.size {
    @drives[other].seen.get(page.number)
      == if other == at { some(page) } else { was.drives[other].seen.get(page.number) }
  }
}

// Only the headers have changed.
spec fn Store.has_same_pages(self, was: Store) -> Bool {
  @is_set_up_as(was)
    and every at in 0..@drives.size { identical(@drives[at].seen, was.drives[at].seen) }
}

spec fn Store.has_same_headers(self, was: Store) -> Bool {
  @drives.size == was.drives.size
    and every at in 0..@drives.size { identical(@drives[at].header, was.drives[at].header) }
}

// Once the page has been inspected, a drive that hasn't been seen with it has a bad copy.
spec fn Store.has_bad_copy(self, number: PageNumber) -> Bool {
  any drive in @drives {
    drive.seen.get(number) is none and not drive.is_cut_off(number)
  }
}

spec fn Store.lists_bad_copies(self, number: PageNumber) -> Bool {
  if @has_bad_copy(number) {
    every drive in @drives { drive.logbook.unmended.has(number) }
  }
}

spec fn Store.has_saved_logbooks(self) -> Bool {
  every drive in @drives { drive.is_read_only or drive.saved_logbook == drive.logbook }
}
