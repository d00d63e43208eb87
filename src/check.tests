import io
import system { FakeDisk }
import tasks
import ./bench { Recorder, damage, data_pages, header_of, logbook_of, open_both }
import ./geometry { Geometry }
import ./health
import ./setup

with Fs, Disk, FileInfo, FileControl = FakeDisk.new(), Monitor = Recorder {}

const week = 7 * 24h

fn first_lines() -> List<Text> { health.examine(["a", "b"]).lines[..2] }

fn Checker.run(edit self, edit store: Store) {
  @step(edit store)
  while @has_work(store) { @step(edit store) }
  store.sweep()
}

test is_due {
  Logbook {}, week, Moment.epoch()                                    => true
  Logbook { last_check: Moment.epoch() }, week, Moment.epoch() + week => false
  Logbook { last_check: Moment.epoch() }, 1s, Moment.epoch() + 1001ms => true
  Logbook { last_check: Moment.epoch() }, week, Moment.epoch() - 1s   => true
}

test "a check that finds nothing changes only the logbooks" {
  bench.create()
  was = (header_of("a"), header_of("b"), data_pages("a"))
  var store = open_both(), checker = Checker(week)
  checker.run(edit store)
  store.close()
  expect (header_of("a"), header_of("b"), data_pages("a")) == was
  expect health.examine(["a", "b"]).is_well
}

test "a large region is checked a little at a time, and a later session goes on with it" {
  setup.create("a", "b", Geometry { pages: 150, region_pages: 100 })
  for shown in ["42%", "66%"] {
    var store = open_both(), checker = Checker(week)
    checker.step(edit store)
    store.close()
    expect first_lines() == ["last check: never", "check under way: {shown}"]
    _ = tasks.sleep(24h)
  }

  damage("b", 149)
  var store = open_both(), checker = Checker(week)
  checker.step(edit store)
  expect first_lines() == ["last check: 2 days ago", "a: 0 damaged pages mended"]
  expect data_pages("a") == data_pages("b")
}

fn fail_both_reads() {
  for _ in 0..2 { Disk.read_at_yielding.answer_next(:failed(:other)) }
}

test "what can't be read is retried each minute, and the rest goes on meanwhile" {
  bench.create()
  damage("b", 6)
  var store = open_both(), checker = Checker(week)
  fail_both_reads()
  checker.run(edit store)
  expect Monitor.events == [:unreadable(0)] and data_pages("a") == data_pages("b")

  _ = tasks.sleep(1m)
  fail_both_reads()
  checker.run(edit store)
  _ = tasks.sleep(59s)
  checker.run(edit store)
  expect Monitor.events.size == 2 and first_lines() == ["last check: never", "check under way: 71%"]

  _ = tasks.sleep(1s)
  checker.run(edit store)
  expect first_lines()[0] == "last check: 0 days ago"
}

test "a check that was asked for has one more try at what it couldn't read" {
  bench.create()
  var store = open_both(), checker = Checker(0s)
  checker.ask(edit store)
  fail_both_reads()
  checker.run(edit store)
  expect checker.is_asked

  is_still_bad = each(false, true)
  if is_still_bad { fail_both_reads() }
  checker.wind_up()
  checker.run(edit store)
  store.close()
  expect (logbook_of("a").last_check is none) == is_still_bad
}

test "a check under way starts over with a new drive" {
  bench.create()
  var store = open_both(), checker = Checker(week)
  for _ in 0..3 { checker.step(edit store) }
  store.close()
  io.remove("b")
  setup.replace_drive(["a", "b"])
  _ = bench.resync_and_close(open_both())
  expect logbook_of("a").under_way is none

  store = open_both()
  checker.step(edit store)
  store.close()
  expect first_lines() == ["last check: never", "check under way: 28%"]
}

test "a power cut as a check ends doesn't lose the progress that was saved" {
  bench.create()
  var store = open_both(), checker = Checker(week)
  for _ in 0..3 { checker.step(edit store) }
  store.sweep()
  Disk.power_loss_after = each(0..9)
  checker.step(edit store) catch _ {}
  _ = take store
  Disk.power_loss_after = -1
  Disk.restart(each(0..3))
  expect first_lines() is ["last check: never", "check under way: 85%"]
    | ["last check: 0 days ago", _]
}
