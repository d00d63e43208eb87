import file_details
import system { FakeDisk }
import ./bench {
  Recorder, damage, data_pages, header_of, offset_of, open_both, open_only, put_and_close, text_of,
}
import ./setup

with Fs, Disk, FileInfo, FileControl = FakeDisk.new(), Monitor = Recorder {}

test "an edit goes to both drives" {
  bench.create()
  put_and_close(open_both(), 6, "gauze 120")
  expect text_of(open_only(each("a", "b")), 6) == "gauze 120"
  expect text_of(open_both(), 0) == ""
  expect text_of(open_both(), 7) fails Problem.no_such_page(7)
  expect data_pages("a") == data_pages("b")
}

test "a busy region is marked once, and cleared after a sweep with no writes" {
  bench.create()
  var store = open_both()
  expect store.put(2, "one".bytes) is :written
  marked = copy store.drives[0].header
  expect store.put(3, "two".bytes) is :written
  store.sweep()
  expect marked.marks == Set.of([1]) and store.drives.all(drive => drive.header == marked)

  store.sweep()
  expect store.drives.all(drive => drive.header.marks.is_empty())
}

test "a drive that's alone keeps its marks, and leads when the other returns" {
  bench.create()
  put_and_close(open_only("b"), 4, "saline 9")
  expect header_of("b").standing == :ahead and header_of("b").marks == Set.of([2])
  expect text_of(open_both(), 4) == "saline 9"
  expect open_only("a") fails Problem.conflict
}

test "drives that were both changed are left as they are" {
  bench.create()
  put_and_close(open_only("a"), 0, "one")
  put_and_close(open_only("b"), 6, "two")
  was = copy Fs.files
  expect open_both() fails Problem.conflict
  expect Fs.files == was
}

test "reading mends a damaged copy" {
  bench.create()
  put_and_close(open_both(), 1, "gloves 40")
  damage(each("a", "b"), 1, is_wiped: each(false, true))
  expect text_of(open_both(), 1) == "gloves 40"
  expect data_pages("a") == data_pages("b")
}

test "a stale page never stands in for a damaged one" {
  bench.create()
  put_and_close(open_both(), 1, "gloves 40")
  put_and_close(open_only("a"), 1, "gloves 12")
  put_and_close(open_only("a"), 6, "tape 3")
  damage("a", 1, is_wiped: each(false, true))
  expect text_of(open_only("a"), 1) fails Problem.no_good_copy(1)
  expect text_of(open_both(), 1) fails Problem.in_doubt(1)
  expect open_both().salvage(1).contents == "gloves 40".bytes

  put_and_close(open_both(), 1, "gloves 11")
  expect text_of(open_both(), 1) == "gloves 11"
}

test "a damaged page is put in doubt if a failed lone edit makes its other copy look stale" {
  bench.create()
  put_and_close(open_both(), 1, "gloves 40")
  put_and_close(open_both(), 6, "tape 3")
  damage("b", 1, is_wiped: true)
  Disk.failing_changes = [5]  // This is the spare's sync, once the mark is saved.
  expect put_and_close(open_only("b"), 1, "gloves 12") fails Problem.last_drive_failed(_)
  Disk.restart(0)
  expect text_of(open_both(), 1) fails Problem.in_doubt(1)
  expect open_both().salvage(1).contents == "gloves 40".bytes
}

test "if a drive fails during an edit, the other takes it and leads" {
  bench.create()
  var store = open_both()
  Disk.failing_changes = [each(0..20)]
  expect store.put(0, "masks 5".bytes) is :written
  expect Monitor.events is [:dropped(_)] and not store.is_mirrored()
  store.close()
  expect text_of(open_both(), 0) == "masks 5"
}

test "the store stops if the only up-to-date drive fails" {
  bench.create()
  put_and_close(open_only("a"), 0, "one")
  var store = open_both()
  Disk.failing_changes = [0]
  expect store.put(0, "two".bytes) fails Problem.last_drive_failed(_)
  expect store.get(0) fails Problem.no_drive
}

fn is_healthy() -> Bool {
  data_pages("a") == data_pages("b")
    and header_of("a") == header_of("b")
    and header_of("a").standing is :level
    and header_of("a").marks.is_empty()
}

test "a returning drive is sent only the marked regions" {
  bench.create()
  stayed: Path = each("a", "b")
  put_and_close(open_only(stayed), 2, "one")
  put_and_close(open_only(stayed), 6, "two")
  expect open_both().pending == Set.of([1, 3])
  expect bench.resync_and_close(open_both()) == 2
  expect is_healthy() and text_of(open_both(), 6) == "two"
}

test "after a crash between the two writes, the higher generation is copied" {
  bench.create()
  var store = open_both()
  expect store.put(3, "old".bytes) is :written
  store.write(each(0, 1), Page { number: 3, generation: 2, contents: "new".bytes })
  _ = take store
  expect open_both().pending == Set.of([1])
  expect bench.resync_and_close(open_both()) == 1
  expect is_healthy() and text_of(open_both(), 3) == "new"
}

test "a write that a crash cut short doesn't come back with its drive" {
  bench.create()
  var store = open_both()
  expect store.put(3, "old".bytes) is :written
  store.write(0, Page { number: 3, generation: 2, contents: "cut short".bytes })
  _ = take store
  put_and_close(open_only("b"), 0, "later")
  expect bench.resync_and_close(open_both()) == 2
  expect is_healthy() and text_of(open_both(), 3) == "old"
}

test "an old copy of a drive has every region compared" {
  bench.create()
  backup = io.read("a")
  put_and_close(open_both(), 4, "new")
  io.save("a", backup)
  expect open_both().pending.size == 4
  expect bench.resync_and_close(open_both()) == 1
  expect is_healthy() and text_of(open_both(), 4) == "new"
}

test "edits go on during a resync, and its progress outlasts a restart" {
  bench.create()
  for number in [0, 2, 4] { put_and_close(open_only("b"), number, "away") }
  var store = open_both()
  expect store.resync(0).differed == 1
  expect store.put(0, "behind the resync".bytes) is :written
  expect store.put(4, "ahead of it".bytes) is :written
  store.close()

  expect open_both().pending == Set.of([1, 2])
  expect bench.resync_and_close(open_both()) == 1
  expect is_healthy()
  expect [0, 2, 4].map(number => text_of(open_only("a"), number))
    == ["behind the resync", "away", "ahead of it"]
}

test "a returning drive mends a damaged page that didn't change while it was away" {
  bench.create()
  put_and_close(open_both(), 0, "steady")
  put_and_close(open_only("a"), 1, "changed")
  damage("a", 0)
  expect bench.resync_and_close(open_both()) == 2
  expect is_healthy() and text_of(open_both(), 0) == "steady"
}

test "a page that's damaged on both drives is reported, and the resync finishes" {
  bench.create()
  put_and_close(open_only("a"), 1, "changed")
  damage("a", 0)
  damage("b", 0)
  expect bench.resync_and_close(open_both()) == 2
  expect is_healthy() and Monitor.events.last() == :in_doubt(0)
  expect text_of(open_both(), 0) fails Problem.in_doubt(0)
}

test "a read error on the leading drive leaves the region pending, and its page intact" {
  bench.create()
  put_and_close(open_only("a"), 0, "changed")
  var store = open_both()
  Disk.failing_calls = [0]
  expect store.resync(0) fails Problem.no_good_copy(0)
  expect bench.resync_and_close(store) == 1
  expect is_healthy() and text_of(open_both(), 0) == "changed"
}

test "an open store notices a drive leave, and takes it back" {
  bench.create()
  var store = open_both()
  io.rename("a", "unplugged")
  store.drop_missing()
  expect store.put(4, "meanwhile".bytes) is :written
  expect not store.is_mirrored() and not store.rejoin()

  io.rename("unplugged", "a")
  expect store.rejoin() and store.lagging_drive() == "a"
  expect bench.resync_and_close(store) == 1
  expect is_healthy() and text_of(open_both(), 4) == "meanwhile"
}

test "an open store stops if the drive that returns was changed too" {
  bench.create()
  io.rename("b", "elsewhere")
  var store = open_both()
  expect store.put(0, "here".bytes) is :written
  put_and_close(open_only("elsewhere"), 0, "there")
  io.rename("elsewhere", "b")
  expect store.rejoin() fails Problem.conflict
  expect store.put(0, "more".bytes) fails Problem.no_drive
}

test "an open store leaves another store's drive alone" {
  bench.create()
  io.remove("b")
  var store = open_both()
  setup.create("b", "c", Geometry { pages: 7, region_pages: 2 })
  expect store.rejoin() and not store.is_mirrored()
  expect io.read("b") == io.read("c")
}

test "as a resync ends, the store goes on with a drive only if that can be opened by itself" {
  bench.create()
  put_and_close(open_only("a"), 0, "one")
  var store = open_both()
  Disk.failing_changes = [each(0..16)]
  _ = store.resync(0) catch _ {}
  if store.drives is [survivor] {
    path: Path = if survivor.name() == "a" { "a" } else { "b" }
    store.close()
    expect text_of(open_only(path), 0) == "one"
  }
}

fn make_read_only(path: Path) { file_details.chmod(path, 0o444) }

test "if the drive with the latest edits turns read-only, the stale one isn't used in its place" {
  bench.create()
  leader: Path = each("a", "b")
  put_and_close(open_only(leader), 1, "gauze 90")
  make_read_only(leader)
  was = copy Fs.files
  expect text_of(open_both(), 1) == "gauze 90"
  expect put_and_close(open_both(), 1, "gauze 80") fails Problem.read_only(_)
  expect Fs.files == was
}

test "a read-only drive still has its say in a conflict" {
  bench.create()
  put_and_close(open_only("a"), 0, "one")
  put_and_close(open_only("b"), 6, "two")
  make_read_only(each("a", "b"))
  expect open_both() fails Problem.conflict
}

test "a read-only drive isn't kept, since it couldn't save the answer" {
  bench.create()
  put_and_close(open_only("a"), 0, "one")
  put_and_close(open_only("b"), 6, "two")
  make_read_only("a")
  was = copy Fs.files
  expect keep(["a", "b"], "a") fails Problem.read_only(_)
  expect Fs.files == was
}

test "edits go on without a read-only drive that has nothing to add" {
  bench.create()
  stuck: Path = each("a", "b")
  make_read_only(stuck)
  put_and_close(open_both(), 1, "gauze 90")
  expect Monitor.events is [:dropped(_)]

  file_details.chmod(stuck, 0o644)
  expect bench.resync_and_close(open_both()) == 1
  expect is_healthy() and text_of(open_only(stuck), 1) == "gauze 90"
}

test "an edit outranks the good copy that it replaces, whichever drive has that" {
  bench.create()
  for text in ["one", "two", "three"] { put_and_close(open_both(), 1, text) }
  damage(each("a", "b"), 1, is_wiped: each(false, true))
  var store = open_both()
  expect store.put(1, "four".bytes) is :written
  expect store.drives.map(drive => drive.read(1).page()?.generation else 0) == [4, 4]
}

test "a page that a resync replaced doesn't come back when its new copy is damaged" {
  bench.create()
  put_and_close(open_both(), 1, "gloves 40")  // This stays in b's spare block.
  put_and_close(open_only("a"), 1, "gloves 12")
  expect bench.resync_and_close(open_both()) == 1

  // A run marks the region again, and is killed before it writes there.
  var store = open_both()
  store.mark(0)
  _ = take store
  damage("b", 1)
  expect text_of(open_only("b"), 1) fails Problem.no_good_copy(1)
  expect text_of(open_both(), 1) == "gloves 12"
}

test "an open store drops a drive whose file has been swapped for another" {
  bench.create()
  var store = open_both()
  io.save("a", io.read("a"))
  store.drop_missing()
  expect Monitor.events is [:dropped(io.Error { reason: :changed, .. })]
  expect store.put(4, "meanwhile".bytes) is :written
  expect store.rejoin() and store.lagging_drive() == "a"
}

test "an open store goes on if another program has the drive that returns" {
  bench.create()
  io.rename("b", "elsewhere")
  var store = open_both()
  _other = open_only("elsewhere")
  io.rename("elsewhere", "b")
  expect not store.rejoin() and not store.is_mirrored()
  expect store.put(0, "here".bytes) succeeds
}

test "a drive that's left alone says so, even if the edit's region is marked already" {
  bench.create()
  var store = open_both()
  expect store.put(0, "on both".bytes) is :written
  io.rename("b", "unplugged")
  store.drop_missing()
  expect store.put(0, "on a".bytes) is :written
  store.close()

  put_and_close(open_only("unplugged"), 6, "on b")
  io.rename("unplugged", "b")
  expect open_both() fails Problem.conflict
}

test "a region that takes several batches is copied in full" {
  pages = 2 * pages_per_batch + 1
  setup.create("a", "b", Geometry { pages, region_pages: pages })
  var store = open_only("a")
  edited = [0, pages_per_batch - 1, pages_per_batch, pages - 1]
  for number in edited { expect store.put(number, "edited".bytes) is :written }
  store.close()
  expect bench.resync_and_close(open_both()) == edited.size and is_healthy()
}

// The open store still has the file that was moved, and writes to that would succeed.
fn swap_for_a_copy(path: Path) {
  io.rename(path, "{path}.moved")
  io.copy_file("{path}.moved", path)
}

test "an edit isn't called saved if it went only to files that have been moved away" {
  bench.create()
  var store = open_both()
  expect store.put(1, "gauze 120".bytes) is :written
  swap_for_a_copy("a")
  swap_for_a_copy("b")
  expect store.put(1, "gauze 90".bytes) fails Problem.last_drive_failed(_)
}

test "a drive that's replaced beside a busy store is taken in with no question" {
  pages = lineage.max_earlier + 2
  setup.create("a", "b", Geometry { pages, region_pages: 1 })
  var store = open_both()
  io.rename("b", "dead")
  setup.replace_drive(["a", "b"])
  for number in 0..pages { expect store.put(number, "edited".bytes) is :written }

  store.drop_missing()
  expect store.rejoin() and store.lagging_drive() == "b"
}

test "an edit past the end of a drive that was cut short doesn't hide the gap" {
  bench.create()
  put_and_close(open_both(), 2, "tape 3")
  io.open_to_write(each("a", "b")).resize(offset_of(1))
  put_and_close(open_both(), 6, "gauze 120")
  _ = bench.resync_and_close(open_both())
  expect is_healthy() and text_of(open_both(), 2) == "tape 3"
}

test "a drive that was cut short doesn't get to lead while it's being mended" {
  bench.create()
  put_and_close(open_both(), 4, "tape 3")
  short: Path = each("a", "b")
  io.open_to_write(short).resize(offset_of(2))
  put_and_close(open_both(), 0, "one")
  expect put_and_close(open_only(short), 0, "two") fails Problem.cut_short(_)
  expect text_of(open_both(), 4) == "tape 3"
}

test "a drive that was cut short is trusted again once it's mended" {
  bench.create()
  io.open_to_write("a").resize(offset_of(2))
  var store = open_both()
  for region in store.regions_left().keys() { _ = store.resync(region) }
  io.rename("b", "unplugged")
  store.drop_missing()
  io.rename("unplugged", "b")
  expect store.rejoin() and store.lagging_drive() is none and store.regions_left().is_empty()
}

test "a leader that's cut in the middle of a job doesn't mark what it has lost" {
  bench.create()
  put_and_close(open_both(), 4, "tape 3")
  put_and_close(open_only("a"), 0, "one")
  var store = open_both()
  io.open_to_write("a").resize(offset_of(2))
  expect store.settle(4) fails DriveFailure { at: 0, .. }
  _ = take store
  expect text_of(open_both(), 4) == "tape 3"
}

test "a page that lost only its padding on both drives is still good" {
  bench.create()
  put_and_close(open_both(), 6, "tape 3")
  put_and_close(open_both(), 0, "one")
  if each(false, true) { put_and_close(open_only("a"), 6, "tape 3") }
  for side in bench.Side.all { io.open_to_write(side.path()).resize(offset_of(6) + 100) }
  _ = bench.resync_and_close(open_both())
  expect is_healthy() and io.read("a").size == offset_of(7) and text_of(open_both(), 6) == "tape 3"
}

type Job = put | get | mend | resync | sweep

test "whatever the store does next, it lets go of a file that has lost its name" {
  bench.create()
  var store = open_both()
  expect store.put(1, "gauze 120".bytes) is :written
  side = each(bench.Side.all)
  job = each(Job.all)
  if job is :mend { damage(side.path(), 1) }
  if each(false, true) { swap_for_a_copy(side.path()) } else { io.rename(side.path(), "away") }

  match job {
    :put => expect store.put(1, "gauze 90".bytes) is :written
    :get | :mend => expect store.get(1) == "gauze 120".bytes
    :resync => expect store.resync(0) fails Problem.needs_both_drives
    :sweep => store.sweep()
  }

  expect store.drives is [only] and only.name() == side.other().name
}

test "an edit that's started again on the other drive isn't called unchanged" {
  bench.create()
  if each(false, true) { put_and_close(open_only("a"), 6, "away") }
  var store = open_both()
  Disk.failing_changes = [each(0..20)]
  outcome = store.put(0, "masks 5".bytes) catch Problem.last_drive_failed(_) { return }
  expect outcome is :written
}

test "an unchanged edit doesn't keep its region marked" {
  bench.create()
  var store = open_both()
  expect store.put(2, "one".bytes) is :written
  store.sweep()
  expect store.put(2, "one".bytes) is :unchanged
  store.sweep()
  expect store.drives.all(drive => drive.header.marks.is_empty())
}

test "an edit isn't called unchanged by files that have been moved away" {
  bench.create()
  var store = open_both()
  for side in bench.Side.all { io.remove(side.path()) }
  expect store.put(1, []) fails Problem.last_drive_failed(_)
}

test "a page that's only in memory isn't taken for saved, even if the spare can't be read" {
  bench.create()
  put_and_close(open_only("a"), 1, "gauze 120")
  Disk.failing_changes = [9]  // This is the sync of the page's own block.
  expect put_and_close(open_only("a"), 1, "gauze 90") fails Problem.last_drive_failed(_)

  drives = find_drives(["a"])
  expect drives[0].read(1).page()?.contents == "gauze 90".bytes
  Disk.read_at_yielding.answer_next(:failed(:other))
  var store = Store.new(["a"], drives, :level)
  expect not store.is_sure_of(1) and store.put(1, "gauze 90".bytes) is :unchanged
  Disk.restart(0)
  expect text_of(open_only("a"), 1) == "gauze 90"
}
