import io
import sim
import system { FakeDisk }
import ./bench { Recorder, damage, data_pages, logbook_of }
import ./event { Event }
import ./setup

with Fs, Disk, FileInfo, FileControl = FakeDisk.new(), Monitor = Recorder {}

test "a scrub that skips a page it can't read doesn't succeed" {
  bench.create()
  damage("a", 3)
  Disk.failing_calls = [each(0..60)]
  run(["a", "b"], :every_region) catch _ { return }
  Disk.failing_calls = []
  expect data_pages("a") == data_pages("b")
}

test "a scrub that skips a page isn't recorded as a check" {
  bench.create()
  damage("a", 3)
  Disk.failing_calls = [each(0..60)]
  run(["a", "b"], :every_region) catch _ {}
  Disk.failing_calls = []
  if logbook_of("a").last_check is not none { expect data_pages("a") == data_pages("b") }
}

// Each region takes a whole turn.
data SlowMonitor {}

SlowMonitor is Monitor {
  fn report(self, event: Event) {
    if event is :progress(_, _) { sim.block_core(turn) }
  }
}

test "a scrub starts over if a drive is replaced or put back from a backup between its turns" {
  bench.create()
  backup = io.read("b")
  bench.put_and_close(bench.open_both(), 1, "gauze 120")
  is_replaced = each(false, true)
  (_, swapped) = tasks.all(
    () => with Monitor = SlowMonitor {} { run(["a", "b"], :every_region) },
    () => {
      _ = tasks.sleep(turn + pause / 2)
      io.remove("b")
      if is_replaced { setup.replace_drive(["a", "b"]) } else { io.save("b", backup) }
      _ = bench.resync_and_close(bench.open_both())
      Clock.now()
    },
  )

  expect logbook_of("b").last_check is some(began) and began >= swapped
}
