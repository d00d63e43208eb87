// Reads a page by weighing its two copies, and mends or records the one that's bad.
part of store

// Returns the page's contents, and mends its other copy if that's damaged or stale.
pub fn Store.get(edit self, number: PageNumber) -> Contents {
  claim if succeeds {
    last Store.salvage(_, number) returned page and page.contents == result and not page.is_in_doubt
  }

  claim if succeeds and not @has_read_only_drive() {
    @primary_page(number) is some(page) and page.contents == result and @is_same(number)
  }

  page = @salvage(number)
  if page.is_in_doubt { fail Problem.in_doubt(number) }
  page.contents
}

// This is like `get`, but it also returns a page that's in doubt.
pub fn Store.salvage(edit self, number: PageNumber) -> Page {
  claim if succeeds and not @has_read_only_drive() {
    @primary_page(number) == result and @is_same(number)
  }

  @check_number(number)
  @outlast_a_drive((edit store) => {
    if store.has_read_only_drive() { return store.look_up(number) }

    page = store.settle(number).page
    store.save_logbooks()
    page
  })
}

// Returns the current page, once every drive has it.
fn Store.settle(edit self, number: PageNumber) -> Repair {
  claim before Store.write(store, at, page) {
    page.number == number and choice.leaves_something(store.drives[at].seen.get(number), page)
  }

  repair = @settle_first(number)
  if repair.writes(1) and @is_mirrored() { @mend(1, repair) }
  @note_good(number, number + 1)
  repair
}

// Returns the current page, once the primary drive has it.
fn Store.settle_first(edit self, number: PageNumber) -> Repair {
  claim @has_touched_only(old self, number, number + 1)
  claim if succeeds {
    result.page.number == number
      and @primary_page(number) == result.page
      and (result.writes(1) or @is_same(number))
  }

  claim if fails Problem { @is_same(number) or @may_have_missed(number) }
  claim if succeeds and result.writes(1) and @is_mirrored() { @may_overwrite(1, result.page) }

  // A bad copy is listed before its repair begins. If there can be none, the list has been saved.
  claim before Store.mend(store, _, repair) {
    repair.page.number == number and store.lists_bad_copies(number)
  }

  claim if succeeds and not result.writes(0) { @lists_bad_copies(number) }
  claim if fails Problem and @has_bad_copy(number) {
    @lists_bad_copies(number) and @has_saved_logbooks()
  }

  // The choice is made from what each drive holds, and is told whether the second may be stale.
  claim before choice.plan_repair(_, first, second, may_be_stale) {
    was_read((old @drives)[0], number, first)
      and (if old @is_mirrored() {
        was_read((old @drives)[1], number, second)
      } else {
        second is :unreadable
      })
      and may_be_stale == (old self).may_have_missed(number)
  }

  claim if succeeds {
    last choice.plan_repair returned some(repair) and repair == result
  }

  first = @drives[0].inspect(number)
  second = if @is_mirrored() { @drives[1].inspect(number) } else { Reading.unreadable }
  planned = choice.plan_repair(number, first, second, @may_be_stale(@geometry.region_of(number)))
  @list_bad_copies(number, [first, second], is_refused: planned is none)
  repair = planned else fail Problem.no_good_copy(number)
  if repair.writes(0) { @mend(0, repair) }
  repair
}

fn Store.mend(edit self, at: Int, repair: Repair) {
  proved require 0 <= at < @drives.size and @may_overwrite(at, repair.page)

  claim @has_touched_only(old self, repair.page.number, repair.page.number + 1)
  claim if succeeds { @has_written(old self, at, repair.page) }
  claim before Store.write(store, to, page) {
    to == at
      and page == repair.page
      and store.has_same_pages(old self)
      and store.may_have_missed(page.number) == (old self).may_have_missed(page.number)
  }

  @mark(@geometry.region_of(repair.page.number))
  is_healed = repair.needs[at] is :healing and not @drives[at].has_refilled(repair.page.number)
  @write(at, repair.page)
  if is_healed { @drives[at].logbook.count_mended(1) }
}

// Returns the current page. It only records damage, since mending takes a mark on every drive.
fn Store.look_up(edit self, number: PageNumber) -> Page {
  claim before choice.plan_repair(_, _, _, may_be_stale) {
    may_be_stale == (old self).may_have_missed(number)
  }

  claim if succeeds {
    last choice.plan_repair returned some(repair) and repair.page == result
  }

  readings = @drives.map(drive => drive.read(number))
  may_be_stale = @may_be_stale(@geometry.region_of(number))
  planned = lineup.plan_as_recovered(@drives, @verdict, number, readings, may_be_stale)
  @list_bad_copies(number, readings, is_refused: planned is none)
  planned?.page else fail Problem.no_good_copy(number)
}

// Has every drive list the page if one's copy is bad, other than by a cut, which has its own
// record. That's saved here if no repair follows, and otherwise with the repair's mark or when it
// fails.
fn Store.list_bad_copies(edit self, number: PageNumber, readings: [Reading], is_refused: Bool) {
  claim @has_same_pages(old self) and @has_same_headers(old self)
  claim @has_read_only_drive() or not old @has_read_only_drive()
  claim if every at, drive in old @drives { drive.seen.get(number) == readings[at].page() } {
    @lists_bad_copies(number)
      and (if is_refused and @has_bad_copy(number) { @has_saved_logbooks() })
  }

  has_read_error = any at in 0..@drives.size { readings[at] is :unreadable }
  is_damaged = any at, drive in @drives {
    readings[at] is :damaged(_) and not drive.is_cut_off(number)
  }

  if not has_read_error and not is_damaged { return }

  @edit_logbooks((edit logbook) => {
    logbook.note_bad_copy(number)
    if is_refused and has_read_error { logbook.note_in_doubt(number) }
  })

  if is_refused or @has_read_only_drive() {
    for edit drive in @drives { drive.save_damage() }
  }
}

fn Store.note_good(edit self, first: PageNumber, end: Int) {
  proved require end <= 1 << 32 and every number in first..end { @is_settled(number) }

  claim @has_same_pages(old self) and @has_same_headers(old self)

  if not @is_mirrored() { return }  // The bad copy may be on the drive that's away.

  @edit_logbooks((edit logbook) => logbook.note_good(first, end))
}
