import system { FakeDisk }
import ./bench {
  Recorder, damage, data_pages, header_of, open_both, open_only, put_and_close, text_of,
}

with Fs, Disk, FileInfo, FileControl = FakeDisk.new(), Monitor = Recorder {}

test "an edit goes to both drives" {
  bench.create()
  put_and_close(open_both(), 6, "gauze 120")
  expect text_of(open_only(each("a", "b")), 6) == "gauze 120"
  expect text_of(open_both(), 0) == ""
  expect text_of(open_both(), 7) fails Problem.no_such_page(7)
  expect data_pages("a") == data_pages("b")
}

test "a busy region is marked once, and cleared after a sweep with no writes" {
  bench.create()
  var store = open_both()
  store.put(2, "one".bytes)
  marked = copy store.drives[0].header
  store.put(3, "two".bytes)
  store.sweep()
  expect marked.marks == Set.of([1]) and store.drives.all(drive => drive.header == marked)

  store.sweep()
  expect store.drives.all(drive => drive.header.marks.is_empty())
}

test "a drive that's alone keeps its marks, and leads when the other returns" {
  bench.create()
  put_and_close(open_only("b"), 4, "saline 9")
  expect header_of("b").standing == :ahead and header_of("b").marks == Set.of([2])
  expect text_of(open_both(), 4) == "saline 9"
  expect open_only("a") fails Problem.conflict
}

test "drives that were both changed are left as they are" {
  bench.create()
  put_and_close(open_only("a"), 0, "one")
  put_and_close(open_only("b"), 6, "two")
  was = copy Fs.files
  expect open_both() fails Problem.conflict
  expect Fs.files == was
}

test "reading mends a damaged copy" {
  bench.create()
  put_and_close(open_both(), 1, "gloves 40")
  damage(each("a", "b"), 1, is_wiped: each(false, true))
  expect text_of(open_both(), 1) == "gloves 40"
  expect data_pages("a") == data_pages("b")
}

test "a stale page never stands in for a damaged one" {
  bench.create()
  put_and_close(open_both(), 1, "gloves 40")
  put_and_close(open_only("a"), 1, "gloves 12")
  put_and_close(open_only("a"), 6, "tape 3")
  damage("a", 1, is_wiped: each(false, true))
  expect text_of(open_only("a"), 1) fails Problem.no_good_copy(1)
  expect text_of(open_both(), 1) fails Problem.in_doubt(1)
  expect open_both().salvage(1).contents == "gloves 40".bytes

  put_and_close(open_both(), 1, "gloves 11")
  expect text_of(open_both(), 1) == "gloves 11"
}

test "if a drive fails during an edit, the other takes it and leads" {
  bench.create()
  var store = open_both()
  Disk.failing_changes = [each(0..20)]
  store.put(0, "masks 5".bytes)
  expect Monitor.events is [:dropped(_)] and not store.is_mirrored()
  store.close()
  expect text_of(open_both(), 0) == "masks 5"
}

test "the store stops if the only up-to-date drive fails" {
  bench.create()
  put_and_close(open_only("a"), 0, "one")
  var store = open_both()
  Disk.failing_changes = [0]
  expect store.put(0, "two".bytes) fails Problem.last_drive_failed(_)
  expect store.get(0) fails Problem.no_drive
}
