// The storage engine: pages that are mirrored on two drives, and that stay usable on one.
part store_terms

import io
import ./choice { Repair }
import ./drive { Drive }
import ./event { Monitor }
import ./geometry { Geometry, Marks, PageCount, Region }
import ./header { Header }
import ./health
import ./lineage { Lineage }
import ./logbook { Check, Logbook }
import ./page { Contents, Page, PageNumber, Reading }
import ./pair
import ./problem { Problem }
import ./ranges { Ranges }
import ./reunion { Handshake, Verdict }

const pages_per_batch = 256

type Drives = List<Drive> where it.size <= 2

pub type Store {
  paths: List<Path>,
  pub readonly geometry: Geometry,
  // The drives in use. The first is the primary, which has every saved edit and is written first.
  // There are none once the store has stopped.
  drives: Drives,
  // The regions where the two drives may differ, other than by having been cut short.
  pub readonly pending: Marks = Set(),
  // In those regions, the secondary drive may have missed edits.
  is_catching_up: Bool = false,
  // The regions written since the last sweep.
  written: Marks = Set(),
  // The first write to these drives saves their headers, even in a marked region. The old ones may
  // be left from a failed sync, and a copy of a drive from before this run has to fall out of step.
  has_marked: Bool = false,
}
  claim every drive in @drives { drive.header.geometry == @geometry }
  // A drive that's behind is never the primary, and is never taken for up to date.
  claim if @drives.size > 0 { @drives[0].header.standing is not :behind }
  claim if @drives is [_, secondary] and secondary.header.standing is :behind { @is_catching_up }
  // A drive that's edited by itself has said so in its header.
  claim if @drives is [only] {
    not @is_catching_up and (only.header.standing is :ahead or not @has_marked)
  }
  // Between calls, the drives differ only in pending regions, and only a resync finishes one.
  claim every pub method {
    if old @is_same_outside_pending() { @is_same_outside_pending() }
  }
  claim every pub method except [resync] {
    if old @is_mirrored() and @is_mirrored() { @is_set_up_as(old self) }
  }

// How many pages a resync found different on the two drives, and how many in doubt.
pub data Findings { differed: Int = 0, in_doubt: Int = 0 }

pub type Outcome = written | unchanged

// `at` is the drive's place in `Store.drives`.
type DriveFailure { at: Int, error: io.Error }

// Fails with `conflict`, and changes nothing, if a person has to say which drive to keep.
pub fn Store.open(paths: [Path]) -> Store {
  claim every pair.find(_, _) returned found {
    (fails Problem.conflict) == needs_decision(found.drives)
  }

  claim before Store.prepare_drives(_) {
    any pair.find(_, _) returned found { not needs_decision(found.drives) }
  }

  claim never uses files except [files.read, pair.find, Store.prepare_drives]
  claim before Store.start(_, drives, verdict) { verdict == verdict_on(drives) }
  claim if succeeds { result.is_same_outside_pending() }

  drives = find_drives(paths)
  verdict = verdict_on(drives)
  Store.new(paths, drives, verdict)
}

// Opens the store for one edit, and returns it if that had to be written. The edit is looked at
// before the drives are prepared, since that takes a generation if one of them has been away.
pub fn open_and_put(paths: [Path], number: PageNumber, contents: Contents) -> Store? {
  claim if succeeds and result is none {
    Store.is_unchanged(_, number, contents) returned true
      and Store.prepare_drives never called
      and Store.write_edit never called
  }

  claim if succeeds and result is not none { Store.write_edit(_, number, contents) returned _ }

  // A conflict writes nothing, as in `Store.open`.
  claim every pair.find(_, _) returned found {
    if needs_decision(found.drives) {
      fails Problem.conflict
        and Store.is_unchanged never called
        and Store.prepare_drives never called
    }
  }

  claim never uses files except [
    files.read,
    pair.find,
    Store.is_unchanged,
    Store.prepare_drives,
    Store.write_edit,
  ]

  // An edit that's written finds the store as `Store.open` would have left it.
  claim before Store.prepare_drives(store) {
    any pair.find(_, _) returned found {
      if store.is_mirrored() and found.drives is [first, second] {
        store.has_met(first.header, second.header)
      }
    }
  }

  claim before Store.write_edit(store, _, _) {
    Store.prepare_drives returned _ and store.is_same_outside_pending()
  }

  drives = find_drives(paths)
  verdict = verdict_on(drives)
  var store = Store { paths, geometry: drives[0].header.geometry, drives: [] }
  store.take_up(drives, verdict)
  if store.is_unchanged(number, contents) { return none }

  store.prepare_drives()
  store.write_edit(number, contents)
  store
}

// Settles a conflict in favor of the named drive, so that a resync overwrites the other. Returns
// whether there's another. Where there's no conflict, it can't be used to bring back a stale drive.
pub fn keep(paths: [Path], name: Str) -> Bool {
  claim before Store.new(_, chosen, verdict) {
    verdict is :first_leads
      and chosen[0].name() == name
      and (any pair.find(_, _) returned found { needs_decision(found.drives) })
  }

  claim before give_up_catching_up(_) {
    any pair.find(_, _) returned found { needs_decision(found.drives) }
  }

  // An answer never costs every page while there's a complete drive to keep.
  claim before give_up_catching_up(kept) {
    every pair.find(_, _) returned found {
      (any region in 0..kept.header.geometry.regions() { not kept.header.is_behind_on(region) })
        or every drive in found.drives { drive.header.standing is :behind }
    }
  }

  claim never uses files except [pair.find, Store.new, give_up_catching_up]

  var drives = find_drives(paths)
  has_both = drives.size == 2
  at = drives.find_where(drive => drive.name() == name) else fail Problem.not_in_use(name)
  drives.swap(0, at)
  match verdict_on(drives) {
    :level | :first_leads => if not has_both { fail Problem.needs_both_drives }
    :second_leads => fail Problem.out_of_date(name)
    :split | :incomplete => {
      if has_both and not reunion.may_keep(drives[0].header, drives[1].header) {
        fail Problem.nothing_to_keep(name)
      }

      if pair.blocking_drive(drives, :first_leads) is some(blocking) {
        fail Problem.read_only(blocking)
      }

      if drives[0].header.standing is :behind {
        give_up_catching_up(edit drives[0]) catch error { fail Problem.last_drive_failed(error) }
      }

      _ = Store.new(paths, drives, :first_leads)
    }
  }

  has_both
}

// Makes a drive that's behind usable, by putting every page that may be stale in doubt. It forgets
// its history too, so that it can't overwrite the drive that it was following without being asked.
fn give_up_catching_up(edit drive: Drive) {
  proved require drive.header.standing is :behind

  claim if succeeds { drive.header.standing is :ahead }
  claim drive.header.geometry == (old drive).header.geometry

  // It says that it's behind until all those pages are in doubt.
  claim before Drive.save(saving, header) {
    was = (old drive).header
    header.standing == was.standing or every number in 0..was.geometry.pages {
      if was.is_behind_on(number / was.geometry.region_pages) { is_in_doubt(saving, number) }
    }
  }

  // It puts no other page in doubt.
  claim before Drive.write(_, page) {
    was = (old drive).header
    was.is_behind_on(page.number / was.geometry.region_pages)
  }

  drive.recover()
  header = copy drive.header
  missed = header.missed()
  in_doubt = drive.logbook.in_doubt.union(header.geometry.pages_of(missed))
  drive.set_logbook(Logbook { ..drive.logbook, in_doubt })
  drive.save_logbook()
  Monitor.report(:giving_up(missed.size, header.geometry.regions(), drive.name()))
  var done = 0
  for region in missed {
    invariant identical(drive.header, header)
    invariant every number in 0..header.geometry.pages {
      its_region = number / header.geometry.region_pages
      if missed.has(its_region) and not _rest.has(its_region) { is_in_doubt(drive, number) }
    }

    put_in_doubt(edit drive, region)
    done += 1
    event.report_progress(done, missed.size)
  }

  fresh = Lineage.first(lineage.random_tag())
  drive.save(Header { ..header, lineage: fresh, standing: :ahead, caught_up: Set() })
}

fn put_in_doubt(edit drive: Drive, region: Region) {
  spec geometry = (old drive).header.geometry
  claim identical(drive.header, (old drive).header)
  claim every number in 0..geometry.pages {
    if succeeds and (number / geometry.region_pages == region or is_in_doubt(old drive, number)) {
      is_in_doubt(drive, number)
    }
  }

  (first, end) = drive.header.geometry.span(region)
  for number in first..end {
    reading = drive.inspect(number)
    if reading.page()?.is_in_doubt != true { drive.write(choice.salvage(number, reading)) }
  }
}

fn find_drives(paths: [Path]) -> Drives {
  claim if succeeds {
    any pair.find(_, _) returned found { identical(found.drives, result) }
  }

  pair.Found { drives, absences } = take pair.find(paths, pair.lock_wait)
  for absence in absences { Monitor.report(:absent(absence.name, absence.reason)) }
  if drives.is_empty() { fail Problem.no_drive }
  drives
}

fn verdict_on(drives: [Drive]) -> Verdict {
  // Only the headers say which drive has the later edits.
  claim if drives is [first, second] { result == reunion.judge(first.header, second.header) }
  claim if drives.size <= 2 { (result is :split | :incomplete) == needs_decision(drives) }

  if drives is [first, second] { return reunion.judge(first.header, second.header) }
  if drives is [only] and only.header.standing is :behind { :incomplete } else { :level }
}

fn Store.new(paths: [Path], take drives: Drives, verdict: Verdict) -> Store {
  proved require is_allowed(verdict, drives)
  proved require every drive in drives { drive.header.geometry == drives[0].header.geometry }

  var store = Store { paths, geometry: drives[0].header.geometry, drives: [] }
  store.start(drives, verdict)
  store
}

// Begins to use the drives, and finishes what the last run was writing.
fn Store.start(edit self, take drives: Drives, verdict: Verdict) {
  proved require is_allowed(verdict, drives)
  proved require every drive in drives { drive.header.geometry == @geometry }

  claim (fails Problem.conflict) == (verdict is :split | :incomplete)
  claim if fails Problem.conflict { @drives.is_empty() }
  claim before Store.prepare_drives(_) { verdict is not :split | :incomplete }
  claim never uses files except [Store.prepare_drives]

  // The leader is never the one that's overwritten, and the store doesn't go on without it.
  spec leader = (old drives)[if verdict is :second_leads { 1 } else { 0 }]
  claim before Store.shake_hands(store, _) { identical(store.drives[0].header, leader.header) }
  claim before Store.go_on_without(store, at) {
    at != 0 or verdict is :level or store.pending.is_empty()
  }

  claim if succeeds and @is_mirrored() and verdict is not :level and not @pending.is_empty() {
    @drives[1].header.standing is :behind or @has_read_only_drive()
  }

  // Every region where the drives may differ is pending.
  claim @is_same_outside_pending()
  claim before Store.shake_hands(store, marks) { store.is_same_outside(marks) }
  claim if @is_mirrored() and old drives is [first, second] {
    every number in 0..@geometry.pages {
      if may_differ(first.header, second.header, number / @geometry.region_pages) {
        @is_pending(number)
      }
    }
  }

  @take_up(drives, verdict)
  @prepare_drives()
}

// Puts the leading drive first, and works out what's pending. It writes nothing.
fn Store.take_up(edit self, take drives: Drives, verdict: Verdict) {
  proved require is_allowed(verdict, drives)
  proved require every drive in drives { drive.header.geometry == @geometry }

  if verdict is :split | :incomplete { @stop(:conflict) }

  @pending = if drives is [first, second] {
    reunion.suspect_regions(first.header, second.header)
  } else {
    Set()
  }

  if drives.size == 2 { share_logbooks(edit drives) }
  if verdict is :second_leads { drives.reverse() }
  @is_catching_up = drives.size == 2 and verdict is not :level
  (@drives, @has_marked) = (drives, false)
}

fn share_logbooks(edit drives: [Drive]) {
  proved require drives.size == 2

  claim every at in 0..2 {
    identical(drives[at].header, (old drives)[at].header)
      and identical(drives[at].seen, (old drives)[at].seen)
  }

  (first, second) = (copy drives[0].logbook, copy drives[1].logbook)
  are_in_step = drives[0].header.lineage.is_in_step_with(drives[1].header.lineage)
  pairing = lineage.random_tag()
  drives[0].set_logbook(first.after_meeting(second, are_in_step, pairing))
  drives[1].set_logbook(second.after_meeting(first, are_in_step, pairing))
}

// Makes all the writes of a store that's starting, so a conflict mustn't get this far.
fn Store.prepare_drives(edit self) {
  // It never makes a file shorter.
  claim never uses files except [files.read, io.File.write_at, io.File.sync, Drive.grow_back]

  claim not (fails Problem.conflict) and @is_same_outside_pending()
  claim if @is_mirrored() { @is_set_up_as(old self) }
  claim if succeeds and @is_mirrored() and old @is_catching_up and not @pending.is_empty() {
    @drives[1].header.standing is :behind or @has_read_only_drive()
  }

  claim before Store.shake_hands(store, marks) {
    identical(store.drives[0].header, (old @drives)[0].header) and store.is_same_outside(marks)
  }

  claim before Store.go_on_without(store, at) {
    old @is_mirrored() and (at != 0 or not old @is_catching_up or store.pending.is_empty())
  }

  @outlast_a_drive((edit store) => {
    blocking = store.blocking_drive()
    store.recover(_ => blocking is none)
    if blocking is some(name) { return Monitor.report(:read_only(name)) }

    // The drive that has returned learns that it's behind, and so can't be used by itself.
    if store.is_catching_up { store.shake_hands(store.pending) }
  })
}

fn Store.recover(edit self, may_write: fn(Drive) -> Bool) {
  claim @is_set_up_as(old self) and @has_same_headers(old self)
  claim if succeeds {
    every drive in @drives {
      every number: PageNumber { drive.seen.get(number) is none }
    }
  }

  for at, edit drive in @drives {
    if may_write(drive) {
      drive.recover() catch error { fail DriveFailure { at, error } }
    } else {
      drive.forget()
    }
  }
}

pub fn Store.is_mirrored(self) -> Bool { @drives.size == 2 }

// Returns the name of the drive that's catching up.
pub fn Store.lagging_drive(self) -> Text? {
  if @is_catching_up { @drives[1].name() } else { none }
}

pub fn Store.has_read_only_drive(self) -> Bool { @drives.any(drive => drive.is_read_only) }

// While there is one, the store can only be read.
pub fn Store.blocking_drive(self) -> Text? {
  pair.blocking_drive(@drives, if @is_catching_up { :first_leads } else { :level })
}

pub fn Store.check_writable(self) {
  if @blocking_drive() is some(name) { fail Problem.read_only(name) }
}

pub fn Store.can_check(self) -> Bool { @is_mirrored() and not @has_read_only_drive() }

// The drives' logbooks are the same, apart from their counts.
pub fn Store.logbook(self) -> read Logbook { @drives[0].logbook }

// The next sweep saves it, so a drive that takes no writes is read before it's dropped.
pub fn Store.begin_check(edit self) {
  check = Check { began: Clock.now(), left: Ranges.of(0, @geometry.pages) }
  @outlast_a_drive((edit store) => {
    if not store.can_check() { fail Problem.cannot_check }
    store.edit_logbooks((edit logbook) => { logbook.under_way = check })
  })
}

// Reads and mends some pages of one region, for the check that's under way. The next sweep saves
// the progress.
pub fn Store.check(edit self, from: PageNumber, end: PageCount) {
  // Pages are crossed off only once both drives have been seen with them.
  claim before Store.edit_logbooks(store, _) {
    store.is_mirrored() and every number in from..end { store.is_settled(number) }
  }

  claim before Logbook.note_checked(_, first, last) { first == from and last == end }

  @outlast_a_drive((edit store) => store.check_pages(from, end))
  @edit_logbooks((edit logbook) => logbook.note_checked(from, end))
  if @logbook().under_way is none { @flush_logbooks() }
}

fn Store.check_pages(edit self, from: PageNumber, end: PageCount) {
  require from < end <= @geometry.pages
  require (end - 1) / @geometry.region_pages == from / @geometry.region_pages

  if not @can_check() { fail Problem.cannot_check }
  var findings = Findings {}
  @resync_pages(from, end, edit findings)
}

pub fn Store.flush_logbooks(edit self) {
  @outlast_a_drive((edit store) => {
    if store.blocking_drive() is none { store.save_logbooks() }
  })
}

// Call this once every region has been resynced since `began`, with the same two drives.
pub fn Store.note_scrub(edit self, began: Moment) {
  if not @can_check() { return }

  now = Clock.now()
  @edit_logbooks((edit logbook) => logbook.note_scrub(began, now))
}

fn Store.edit_logbooks(edit self, change: fn(edit Logbook)) {
  for edit drive in @drives {
    var logbook = copy drive.logbook
    change(edit logbook)
    drive.set_logbook(logbook)
  }
}

// The regions that a resync has yet to do.
pub fn Store.regions_left(self) -> Marks {
  claim result.has_all(@pending)
  claim every drive in @drives { result.has_all(drive.cut_off) }

  var left = @pending
  for drive in @drives {
    left.add_all(drive.cut_off)
    left.add_all(@geometry.regions_of(drive.logbook.unmended))
  }

  left
}

pub fn Store.is_left(self, region: Region) -> Bool {
  (first, end) = @geometry.span(region)
  @pending.has(region)
    or @drives.any(drive => drive.cut_off.has(region) or drive.logbook.unmended.has_any(first, end))
}

pub fn Store.is_resync_due(self) -> Bool {
  if not @is_mirrored() or @blocking_drive() is not none { return false }

  // Trying to mend a page would drop a read-only drive, which may have its only good copy.
  can_mend = not @has_read_only_drive() and not @logbook().unmended.is_empty()
  can_mend or not @pending.is_empty() or @drives.any(drive => not drive.cut_off.is_empty())
}

// Returns the page's contents, and mends its other copy if that's damaged or stale.
pub fn Store.get(edit self, number: PageNumber) -> Contents {
  claim if succeeds {
    last Store.salvage(_, number) returned page and page.contents == result and not page.is_in_doubt
  }

  claim if succeeds and not @has_read_only_drive() {
    @primary_page(number) is some(page) and page.contents == result and @is_same(number)
  }

  page = @salvage(number)
  if page.is_in_doubt { fail Problem.in_doubt(number) }
  page.contents
}

// This is like `get`, but it also returns a page that's in doubt.
pub fn Store.salvage(edit self, number: PageNumber) -> Page {
  claim if succeeds and not @has_read_only_drive() {
    @primary_page(number) == result and @is_same(number)
  }

  @check_number(number)
  @outlast_a_drive((edit store) => {
    if store.has_read_only_drive() { return store.look_up(number) }

    page = store.settle(number).page
    store.save_logbooks()
    page
  })
}

// Returns the current page. It only records damage, since mending takes a mark on every drive.
fn Store.look_up(edit self, number: PageNumber) -> Page {
  claim before choice.plan_repair(_, _, _, may_be_stale) {
    may_be_stale == (old self).is_behind_on(number)
  }

  claim if succeeds {
    last choice.plan_repair returned some(repair) and repair.page == result
  }

  readings = @drives.map(drive => drive.read(number))
  planned = @plan_as_recovered(number, readings)
  @list_bad_copies(number, readings, is_refused: planned is none)
  planned?.page else fail Problem.no_good_copy(number)
}

fn Store.plan_as_recovered(self, number: PageNumber, readings: [Reading]) -> Repair? {
  second = if @is_mirrored() {
    @drives[1].as_recovered(number, readings[1])
  } else {
    Reading.unreadable
  }

  @plan_repair(number, @drives[0].as_recovered(number, readings[0]), second)
}

fn Store.plan_repair(self, number: PageNumber, first: Reading, second: Reading) -> Repair? {
  choice.plan_repair(number, first, second, @may_be_stale(@geometry.region_of(number)))
}

// Has every drive list the page if one's copy is bad, other than by a cut, which has its own
// record. That's saved here if no repair follows, and otherwise with the repair's mark or when it
// fails.
fn Store.list_bad_copies(edit self, number: PageNumber, readings: [Reading], is_refused: Bool) {
  claim @has_same_pages(old self) and @has_same_headers(old self)
  claim @has_read_only_drive() or not old @has_read_only_drive()
  claim if every at, drive in old @drives { drive.seen.get(number) == readings[at].page() } {
    @lists_bad_copies(number)
      and (if is_refused and @has_bad_copy(number) { @has_saved_logbooks() })
  }

  has_read_error = any at in 0..@drives.size { readings[at] is :unreadable }
  is_damaged = any at, drive in @drives {
    readings[at] is :damaged(_) and not drive.is_cut_off(number)
  }

  if not has_read_error and not is_damaged { return }

  is_left_bad = is_refused or @has_read_only_drive()
  for edit drive in @drives {
    drive.list_unmended(number)
    if is_refused and has_read_error { drive.list_unreadable(number) }
    if is_left_bad { drive.save_damage() }
  }
}

fn Store.note_good(edit self, first: PageNumber, end: Int) {
  proved require end <= 1 << 32 and every number in first..end { @is_settled(number) }

  claim @has_same_pages(old self) and @has_same_headers(old self)

  if not @is_mirrored() { return }  // The bad copy may be on the drive that's away.

  for edit drive in @drives { drive.note_good(first, end) }
}

// When this returns, the page is saved, whether or not it had to be written.
pub fn Store.put(edit self, number: PageNumber, contents: Contents) -> Outcome {
  claim if succeeds and result is :unchanged {
    Store.is_unchanged(_, number, contents) returned true and Store.write_edit never called
  }

  claim if succeeds and result is :written { Store.write_edit(_, number, contents) returned _ }
  claim never uses files except [Store.is_unchanged, Store.write_edit]

  if @is_unchanged(number, contents) { return :unchanged }

  @write_edit(number, contents)
  :written
}

// True if the edit is allowed, and is as safely saved already as writing it would make it.
fn Store.is_unchanged(edit self, number: PageNumber, contents: Contents) -> Bool {
  claim if succeeds and result {
    last Store.holds(_, number, contents) returned true
      and last Store.is_sure_of(_, number) returned true
      and last Store.refusal returned none
  }

  // It can finish the last run's write, and record a cut in a header. If a drive fails, the other
  // can save damage and its progress in a resync. It writes nothing else.
  claim never uses files except [
    files.read,
    Drive.recover,
    Drive.note_cut,
    Drive.save_damage,
    Store.save_progress,
  ]
  claim before Drive.save(drive, header) {
    identical(header, drive.header)
      or (drive.header.standing is :behind
        and identical(header.marks, drive.header.marks)
        and header.lineage == drive.header.lineage)
  }

  claim if @is_mirrored() {
    @is_set_up_as(old self)
      and @has_same_headers(old self)
      and @is_catching_up == old @is_catching_up
  }

  if number >= @geometry.pages { return false }

  @outlast_a_drive((edit store) => {
    if store.refusal() is not none or not store.holds(number, contents) { return false }
    if store.is_sure_of(number) { return true }
    if not store.drives.all(drive => drive.is_sure_of(number) or drive.recovers_only(number)) {
      return false
    }

    store.recover(drive => not drive.is_sure_of(number))
    store.is_sure_of(number) and store.holds(number, contents)
  })
}

// True if every drive that the edit would go to has the same good page, with those contents.
fn Store.holds(self, number: PageNumber, contents: Contents) -> Bool {
  claim if result { was_read_as(@drives[0], number, contents) }
  claim if result {
    (@drives is [_, secondary] and was_read_as(secondary, number, contents))
      or (@drives[0].header.standing is :ahead and @drives[1..].all(drive => drive.is_read_only))
  }

  :good(page, _) = @drives[0].read(number) else return false
  if page.is_in_doubt or page.contents != contents { return false }

  // A lone drive may have missed an edit. Until it says that it has been changed too, that edit
  // would replace this one unasked.
  is_ahead = @drives[0].header.standing is :ahead
  [_, secondary] = @drives else return is_ahead
  (is_ahead and secondary.is_read_only) or secondary.read(number).page() == page
}

fn Store.is_sure_of(self, number: PageNumber) -> Bool {
  @drives.all(drive => drive.is_sure_of(number))
}

// Returns why no page can be edited.
fn Store.refusal(self) -> Problem? {
  if @blocking_drive() is some(name) { return :read_only(name) }

  // The other drive would look stale in the edit's region, and may have its pages' only copies.
  if @drives is [only] and not only.cut_off.is_empty() { return :cut_short(only.name()) }
  none
}

// When this returns, the page is durable on every drive in use.
fn Store.write_edit(edit self, number: PageNumber, contents: Contents) {
  claim if succeeds {
    @primary_page(number) is some(page) and page.contents == contents and not page.is_in_doubt
  }

  claim if succeeds { @is_same(number) }

  // So it was synced there, and not merely found there, perhaps only in memory.
  claim never uses Drive.inspect

  // Those files still had their names afterward, so they're the ones that the next run will open.
  claim if succeeds {
    after Store.write(_, _, _) returned _ { Store.check_files returned _ }
  }

  claim before Store.write(_, _, page) {
    last Store.next_generation(_, number) returned generation and page.generation == generation
  }

  @check_number(number)
  @outlast_a_drive((edit store) => {
    if store.refusal() is some(problem) { fail problem }

    page = Page { number, generation: store.next_generation(number), contents }
    was_in_doubt = store.is_in_doubt(number)
    store.write(0, page)
    if store.is_mirrored() { store.write(1, page) }
    if was_in_doubt { store.relist(number, number + 1, Ranges()) }
    store.note_good(number, number + 1)
  })
}

fn Store.is_in_doubt(self, number: PageNumber) -> Bool {
  if not @drives[0].logbook.in_doubt.has(number) { return false }

  @plan_as_recovered(number, @drives.map(drive => drive.read(number)))?.page.is_in_doubt else true
}

fn Store.relist(edit self, first: Int, end: Int, in_doubt: Ranges) {
  claim @has_same_pages(old self) and @has_same_headers(old self)

  for edit drive in @drives { drive.relist(first, end, in_doubt) }
}

fn Store.next_generation(self, number: PageNumber) -> u64 {
  // It's higher than that of each drive's copy.
  claim every drive in @drives {
    any Drive.read(from, asked) returned reading {
      identical(from, drive)
        and asked == number
        and (if reading is :good(page, _) { page.generation < result })
    }
  }

  choice.next_generation(@drives.map(drive => drive.read(number)))
}

// Makes the region's pages the same on both drives, whether or not it's pending. If that fails, a
// pending region stays so. Edits can go on between one region and the next.
pub fn Store.resync(edit self, region: Region) -> Findings {
  claim if succeeds {
    @is_mirrored() and not @pending.has(region) and @is_region_settled(region)
  }

  claim every other in old @pending {
    if @is_mirrored() {
      @pending.has(other) or (other == region and @is_region_settled(region))
    }
  }

  @outlast_a_drive((edit store) => {
    store.check_writable()
    if not store.is_mirrored() {
      store.save_logbooks()  // The command may end here.
      fail Problem.needs_both_drives
    }

    findings = store.resync_region(region)
    store.finish(region)
    findings
  })
}

fn Store.resync_region(edit self, region: Region) -> Findings {
  proved require @is_mirrored()

  claim @is_set_up_as(old self)
  claim if succeeds { @is_region_settled(region) }
  claim if not (fails DriveFailure) and old @is_same_outside_pending() {
    @is_same_outside_pending()
  }

  var findings = Findings { differed: @refill(region) }
  (first, end) = @geometry.span(region)
  for from in first..end by pages_per_batch {
    // The batches so far are settled, and a later one leaves them alone.
    invariant every number in first..min(from, end) { @is_settled(number) }

    @resync_pages(from, min(from + pages_per_batch, end), edit findings)
  }

  @refill_again()
  findings
}

// Gives a drive that was cut short the region's pages back, unless the other's may be stale.
// Returns how many it copied.
fn Store.refill(edit self, region: Region) -> Int {
  proved require @is_mirrored()

  claim @has_same_pages(old self)
  claim before Drive.refill(_, _, source) {
    not (old self).may_be_stale(region) or source.name() == (old @drives)[0].name()
  }

  @refill_again()
  is_stale = @may_be_stale(region)
  var copied = 0
  for at in 0..2 {
    if not @drives[at].cut_off.has(region) { continue }

    @drives.edit_two(at, 1 - at, (edit short, edit other) => {
      if is_stale and at == 0 { short.grow_back() } else { copied += short.refill(region, other) }
    }) catch error {
      fail DriveFailure { at, error }
    }
  }

  copied
}

fn Store.refill_again(edit self) {
  claim @has_same_pages(old self) and @has_same_headers(old self)

  if not @is_mirrored() { return }

  for at in 0..2 {
    is_leading = at == 0 and @is_catching_up
    @drives.edit_two(at, 1 - at, (edit short, edit other) => {
      short.refill_again(other, is_leading)
    }) catch error {
      fail DriveFailure { at, error }
    }
  }
}

// From here on, the region's mark may be cleared.
fn Store.finish(edit self, region: Region) {
  proved require @is_mirrored() and @is_region_settled(region)

  claim @is_mirrored() and @is_region_settled(region)
  claim every other: Region {
    @pending.has(other) == (other != region and (old @pending).has(other))
  }

  claim if old @is_same_outside_pending() { @is_same_outside_pending() }

  claim before Store.shake_hands(store, marks) {
    if old @is_same_outside_pending() { store.is_same_outside(marks) }
  }

  @pending.swap_remove(region)
  @drives[0].note_mended(region)
  @drives[1].note_mended(region)
  if @is_catching_up and @pending.is_empty() { @shake_hands(@written) }
}

fn Store.resync_pages(edit self, from: PageNumber, end: Int, edit findings: Findings) {
  proved require @is_mirrored() and end <= 1 << 32
  proved require every number in from..end {
    number / @geometry.region_pages == from / @geometry.region_pages
  }

  claim @has_touched_only(old self, from, end)
  claim if succeeds {
    every number in from..end { @is_settled(number) }
  }

  claim if not (fails DriveFailure) and old @is_same_outside_pending() {
    @is_same_outside_pending()
  }

  claim before Drive.catch_up(drive, sent) {
    every page in sent { choice.leaves_something(drive.seen.get(page.number), page) }
  }

  is_stale = @may_be_stale(@geometry.region_of(from))
  var pages = List<Page>(), healed = List<PageNumber>(), in_doubt = Ranges()
  for number in from..end {
    invariant @has_touched_only(old self, from, number) and pages.size == number - from
    invariant every at, page in pages {
      page.number == from + at
        and @primary_page(page.number) == page
        and (is_stale or @is_same(page.number))
    }

    repair = if is_stale { @settle_first(number) } else { @settle(number) }
    if repair.mends_first or repair.mends_second { findings.differed += 1 }
    if repair.heals == 1 { healed.push(number) }
    if repair.page.is_in_doubt {
      findings.in_doubt += 1
      in_doubt.add(number, number + 1)
      Monitor.report(:in_doubt(number))
    }

    pages.push(repair.page)
  }

  // Pages that look the same are written too, since after a failed sync they may only be in memory.
  if is_stale {
    healed.retain(number => not @drives[1].has_refilled(number))
    @drives[1].catch_up(pages) catch error { fail DriveFailure { at: 1, error } }
    @drives[1].count_mended(healed.size)
    prove every number in from..end { @drives[1].seen.get(number) == pages[number - from] }
  }

  @note_good(from, end)
  @relist(from, end, in_doubt)
}

// Clears the marks of regions that haven't been written since the last sweep. Call it every few
// seconds, so that a busy region is marked once and not at each write.
pub fn Store.sweep(edit self) {
  // The marks that are left cover every page that differs.
  claim before Store.shake_hands(store, marks) {
    if old @is_same_outside_pending() { store.is_same_outside(marks) }
  }

  written = replace(edit @written, Set())
  @outlast_a_drive((edit store) => {
    if store.blocking_drive() is not none { return }

    marks = store.pending.union(written)

    // A drive that's alone keeps its marks for the other's return.
    has_changed = store.drives.any(drive => drive.header.marks != marks)
      or written.any(region => store.has_just_caught_up(region))
    if store.is_mirrored() and has_changed { store.shake_hands(marks) }

    store.save_mended()
    store.save_logbooks()
  })
}

fn Store.save_mended(edit self) {
  claim @has_same_pages(old self)

  for at, edit drive in @drives {
    drive.save_mended() catch error { fail DriveFailure { at, error } }
  }
}

fn Store.save_logbooks(edit self) {
  claim @has_same_pages(old self) and @has_same_headers(old self)

  for at, edit drive in @drives {
    drive.save_logbook() catch error { fail DriveFailure { at, error } }
  }
}

// Drops a drive whose file has been moved, removed or replaced, and notices one that has been cut
// short. Every other job does that too, so this is for a store that's idle.
pub fn Store.drop_missing(edit self) {
  @outlast_a_drive((edit _store) => {})
}

fn Store.note_cuts(edit self) {
  claim @has_same_pages(old self) and @has_same_headers(old self)

  for at, edit drive in @drives {
    drive.note_cut() catch error { fail DriveFailure { at, error } }
  }
}

// Reads and writes still succeed in a file that has lost its name, or its end.
fn Store.check_files(self) {
  claim if succeeds {
    every drive in @drives {
      any Drive.check_is_at(checked, _) returned _ { identical(checked, drive) }
    }
  }

  for at, drive in @drives {
    drive.check_is_at(@path_of(drive)) catch error { fail DriveFailure { at, error } }
  }
}

fn Store.path_of(self, drive: Drive) -> read Path {
  @paths.first_where(path => path.display() == drive.name()) else panic("a drive has no path")
}

// A drive that has been dropped counts as away, unless that was for being read-only.
pub fn Store.health(edit self) -> health.Report {
  @drop_missing()
  if @drives is [first, second] { return health.report(@paths, first, second) }

  present = @drives[0]
  found = pair.peek(@absent_paths(present)) catch _ { pair.Found {} }
  if found.drives is [other] and other.is_read_only and pair.is_same_store(present, other) {
    return health.report(@paths, present, other)
  }

  health.report(@paths, present, none)
}

fn Store.absent_paths(self, present: Drive) -> List<Path> {
  @paths.filter(path => path.display() != present.name())
}

// Drops a read-only drive that can be written again, for `rejoin` to open it afresh.
pub fn Store.drop_if_writable(edit self) {
  if not @is_mirrored() or @blocking_drive() is not none { return }

  at = @drives.find_where(drive => drive.is_read_only) else return
  found = pair.peek([@path_of(@drives[at])]) catch _ { return }
  if found.drives is [again] and not again.is_read_only { @go_on_without(at) }
}

// Takes the absent drive back if it's there, and returns whether one was found. If both have been
// changed, the store stops.
pub fn Store.rejoin(edit self) -> Bool {
  claim before Store.prepare_drives(_) {
    any pair.find(_, _) returned found {
      old @drives is [present]
        and found.drives.last() is some(returned)
        and not is_conflict(present.header, returned.header)
    }
  }

  claim never uses files except [files.read, pair.find, Store.prepare_drives]
  claim before Store.start(_, drives, verdict) { verdict == verdict_on(drives) }
  claim if fails Problem.conflict { @drives.is_empty() }

  [present] = @drives else return false
  absent = @absent_paths(present)
  var found = pair.find(absent, 0s) catch _ { return false }  // Another program has it for now.
  returned = found.drives.pop() else return false
  pair.check_same_store(present, returned) catch problem {
    Monitor.report(:absent(returned.name(), problem.message()))
    return true
  }

  Monitor.report(:returned(returned.name()))
  var drives = replace(edit @drives, [])
  drives.push(returned)
  verdict = verdict_on(drives)
  @start(drives, verdict)
  true
}

// Clears every mark that it can. A store that's just dropped has more to compare next time.
pub fn Store.close(take self) {
  @written = Set()
  @sweep()
}

fn Store.check_number(self, number: PageNumber) {
  if number >= @geometry.pages { fail Problem.no_such_page(@geometry.pages) }
}

// Returns the current page, once every drive has it.
fn Store.settle(edit self, number: PageNumber) -> Repair {
  claim @has_touched_only(old self, number, number + 1)
  claim if succeeds { @primary_page(number) == result.page and @is_same(number) }

  claim if fails Problem { @is_same(number) or @is_behind_on(number) }

  claim before Store.write(store, at, page) {
    page.number == number and store.may_overwrite(at, page)
  }

  claim before Store.write(store, at, page) {
    choice.leaves_something(store.drives[at].seen.get(number), page)
  }

  repair = @settle_first(number)
  if repair.mends_second and @is_mirrored() { @mend(1, repair) }
  @note_good(number, number + 1)
  repair
}

// Returns the current page, once the primary drive has it.
fn Store.settle_first(edit self, number: PageNumber) -> Repair {
  claim @has_touched_only(old self, number, number + 1)
  claim if succeeds {
    result.page.number == number
      and @primary_page(number) == result.page
      and (result.mends_second or @is_same(number))
  }

  claim if fails Problem { @is_same(number) or @is_behind_on(number) }

  claim before Store.write(store, at, page) {
    page.number == number and store.may_overwrite(at, page)
  }

  claim if succeeds and result.mends_second and @is_mirrored() { @may_overwrite(1, result.page) }

  // A bad copy is listed before its repair begins. If there can be none, the list has been saved.
  claim before Store.mend(store, _, _) { store.lists_bad_copies(number) }
  claim if succeeds and not result.mends_first { @lists_bad_copies(number) }
  claim if fails Problem and @has_bad_copy(number) {
    @lists_bad_copies(number) and @has_saved_logbooks()
  }

  // The choice is made from what each drive holds, and is told whether the second may be stale.
  claim before choice.plan_repair(_, first, second, may_be_stale) {
    was_read((old @drives)[0], number, first)
      and (if old @is_mirrored() {
        was_read((old @drives)[1], number, second)
      } else {
        second is :unreadable
      })
      and may_be_stale == (old self).is_behind_on(number)
  }

  claim if succeeds {
    last choice.plan_repair returned some(repair) and repair == result
  }

  first = @drives[0].inspect(number)
  second = if @is_mirrored() { @drives[1].inspect(number) } else { Reading.unreadable }
  planned = @plan_repair(number, first, second)
  @list_bad_copies(number, [first, second], is_refused: planned is none)
  repair = planned else fail Problem.no_good_copy(number)
  prove if repair.mends_first { @may_overwrite(0, repair.page) }
  if repair.mends_first { @mend(0, repair) }
  repair
}

fn Store.mend(edit self, at: Int, repair: Repair) {
  claim @has_touched_only(old self, repair.page.number, repair.page.number + 1)
  claim if succeeds { @has_written(old self, at, repair.page) }
  claim before Store.write(store, to, page) {
    to == at
      and page == repair.page
      and store.has_same_pages(old self)
      and store.is_behind_on(page.number) == (old self).is_behind_on(page.number)
  }

  @mark(@geometry.region_of(repair.page.number))
  is_healed = repair.heals == at and not @drives[at].has_refilled(repair.page.number)
  @write(at, repair.page)
  if is_healed { @drives[at].count_mended(1) }
}

fn Store.may_be_stale(self, region: Region) -> Bool { @is_catching_up and @pending.has(region) }

fn Store.write(edit self, at: Int, page: Page) {
  // The page isn't written until its region has been marked.
  claim before Drive.write(_, sent) {
    last Store.mark(_, region) returned _ and region == sent.number / old @geometry.region_pages
  }

  // Nor is it put in doubt until every drive has listed it.
  claim before Drive.write(_, sent) {
    not sent.is_in_doubt or last Store.list_in_doubt(_, listed) returned _ and listed == sent.number
  }

  // A drive that's alone first says that it has been changed, so the other can't overwrite it.
  claim before Drive.write(drive, _) { old @is_mirrored() or drive.header.standing is :ahead }

  claim @has_touched_only(old self, page.number, page.number + 1)
  claim if succeeds { @has_written(old self, at, page) }

  @mark(@geometry.region_of(page.number))
  @refill_again()
  if page.is_in_doubt { @list_in_doubt(page.number) }
  @drives[at].write(page) catch error { fail DriveFailure { at, error } }
}

// Both drives list the page before either is written, since either may be the one that survives.
fn Store.list_in_doubt(edit self, number: PageNumber) {
  claim @has_same_pages(old self) and @has_same_headers(old self)
  claim if succeeds {
    every drive in @drives { drive.is_listed(number) }
  }

  for at, edit drive in @drives {
    drive.list_in_doubt(number) catch error { fail DriveFailure { at, error } }
  }
}

fn Store.is_marked(self, region: Region) -> Bool {
  @drives.all(drive => drive.header.marks.has(region))
}

// The region has been resynced, but the secondary's header doesn't say so yet.
fn Store.has_just_caught_up(self, region: Region) -> Bool {
  @drives is [_, secondary] and secondary.header.is_behind_on(region) and not @pending.has(region)
}

fn Store.mark(edit self, region: Region) {
  // Every drive in use has saved the mark.
  claim if succeeds { @is_marked(region) and not @has_just_caught_up(region) }
  claim if succeeds and @drives is [only] { only.header.standing is :ahead }
  claim @has_same_pages(old self)
  claim @pending.is_empty() or @is_catching_up == old @is_catching_up

  // It clears none of the primary's marks.
  claim before Store.shake_hands(store, marks) { marks.has_all(store.drives[0].header.marks) }

  @written.add(region)
  if @has_marked and @is_marked(region) and not @has_just_caught_up(region) { return }

  // After a crash, the mark would make the secondary's copies look stale, so any that a cut has
  // taken from the primary are put back first.
  if @is_mirrored() and @is_catching_up {
    @check_files()
    _ = @refill(region)
  }

  header = @drives[0].header
  marks = header.marks.union(@pending).union(@written)
  if @is_mirrored() {
    @shake_hands(marks)
  } else {
    @save(0, Header { ..header, standing: :ahead, marks })
  }

  @has_marked = true
}

fn Store.shake_hands(edit self, marks: Marks) {
  proved require @is_mirrored() and marks.has_all(@pending)

  claim @has_same_pages(old self)
  claim if old @is_catching_up and not @pending.is_empty() {
    @is_catching_up and (fails or @drives[1].header.standing is :behind)
  }

  // The saves are the handshake's own, in its order, which is what its claims about a crash assume.
  claim before Store.save(_, at, header) {
    last Handshake.new returned planned and match Store.save.calls.size {
      0 => at == 0 and header == planned.proposal
      1 => at == 1 and header == planned.acceptance
      else => at == 0 and header == planned.confirmation
    }
  }

  claim if succeeds { Store.save.calls.size == 3 }
  claim before Handshake.new(primary, secondary, _, _, _, _) {
    primary == (old @drives)[0].header and secondary == (old @drives)[1].header
  }

  is_behind = @is_catching_up and not @pending.is_empty()
  (primary, secondary) = (@drives[0].header, @drives[1].header)
  caught_up = reunion.caught_up_regions(primary, secondary, marks, @pending)
  steps = Handshake(primary, secondary, lineage.random_tag(), marks, is_behind, caught_up)
  @save(0, steps.proposal)
  @save(1, steps.acceptance)
  @is_catching_up = is_behind  // The secondary can't take over until its own header says so.
  @save(0, steps.confirmation)
}

// Has a drive that's behind save how far it has got, without the primary.
fn Store.save_progress(edit self) {
  proved require @is_mirrored()

  claim @has_same_pages(old self) and @is_catching_up == old @is_catching_up
  claim identical(@drives[0], (old @drives)[0])

  header = copy @drives[1].header
  if header.standing is not :behind or not header.marks.has_all(@pending) { return }

  if @pending.is_empty() {
    return @save(1, Header { ..header, standing: :level, caught_up: Set() })
  }

  caught_up = reunion.caught_up_regions(@drives[0].header, header, header.marks, @pending)
  if caught_up != header.caught_up { @save(1, Header { ..header, caught_up }) }
}

// Every header of a store that's in use is saved here, so these rules keep them all truthful.
fn Store.save(edit self, at: Int, header: Header) {
  proved require 0 <= at < @drives.size and header.geometry == @geometry

  // A drive says that it's behind just when it has regions to catch up on.
  proved require (header.standing is :behind)
    == (at == 1 and @is_catching_up and not @pending.is_empty())

  // It says so only of those regions, since `keep` puts them in doubt.
  proved require every region in header.marks {
    if header.is_behind_on(region) { @pending.has(region) }
  }

  // It leaves out a pending one only if it had caught up there, and the primary has no edits since.
  proved require if header.standing is :behind and @drives is [primary, secondary] {
    every region in header.caught_up {
      not @pending.has(region)
        or (secondary.header.caught_up.has(region)
          and primary.header.standing is :level
          and primary.header.lineage.is_in_step_with(secondary.header.lineage))
    }
  }

  // A drive that's alone says that it's ahead, and clears no mark.
  proved require if @drives is [only] {
    header.standing is :ahead and header.marks.has_all(only.header.marks)
  }

  // The primary says that it's ahead until the secondary has joined its new generation.
  proved require if @drives is [primary, secondary] and at == 0 {
    header.standing == primary.header.standing or header.lineage == secondary.header.lineage
  }

  // No drive takes a new generation without the marks of every pending region.
  proved require header.marks.has_all(@pending)
    or (at == 0 and header.marks == @drives[0].header.marks and header.lineage.proposed is not none)

  @drives[at].save(header) catch error { fail DriveFailure { at, error } }
}

// Does the work. If a drive fails, or its file is moved or cut meanwhile, it's dropped and the work
// starts again on the other. If the only up-to-date drive turns read-only, it starts again on that.
fn Store.outlast_a_drive<T>(
  edit self,
  work: fn(edit Store) -> T fails DriveFailure | Problem,
) -> T {
  loop {
    invariant if @is_mirrored() { identical(self, old self) }

    if @drives.is_empty() { fail Problem.no_drive }
    {
      @note_cuts()
      outcome = work(edit self)
      @check_files()
      return outcome
    } catch DriveFailure { at, error } {
      @handle_failure(at, error)
    }
  }
}

fn Store.handle_failure(edit self, at: Int, error: io.Error) {
  claim not @is_mirrored() and not (fails Problem.conflict)
  claim before Store.go_on_without(store, dropped) {
    old @is_mirrored()
      and (dropped != 0 or not old @is_catching_up)
      and identical(store.pending, old @pending)
  }

  // The drive that's left has saved any damage that was found.
  claim if succeeds and not @logbook().unmended.is_empty() { @has_saved_logbooks() }

  // The next run has to know of a cut, and if this can't be saved, the file's size still tells.
  if error.reason is :changed {
    @drives[at].note_cut() catch _ {}
  }

  if @is_mirrored() {
    failed_mend = @drives[at].mending
    @drives[1 - at].outlive(failed_mend)

    // If this fails too, `keep` puts more in doubt than it had to.
    if at == 0 and @is_catching_up {
      @save_progress() catch _ {}
    }
  }

  if @is_mirrored() and (at != 0 or not @is_catching_up) {
    @go_on_without(at)
    Monitor.report(:dropped(error))
  } else if drive.is_read_only_error(error) and not @drives[0].is_read_only {
    if @is_mirrored() { @go_on_without(1) }  // The job may have left the two different.
    @drives[0].note_read_only()
  } else {
    @stop(:last_drive_failed(error))
  }
}

// The pending regions are still marked on the drives, and are found again at the next reunion.
fn Store.go_on_without(edit self, at: Int) {
  // The drive that's left has every saved edit.
  proved require @is_mirrored() and (at != 0 or not @is_catching_up)

  _ = @drives.remove(at)
  (@pending, @is_catching_up, @has_marked) = (Set(), false, false)
}

fn Store.stop(edit self, problem: Problem) {
  @drives.clear()
  fail problem
}
