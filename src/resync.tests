import system { FakeDisk }
import ./bench { Recorder, damage, data_pages }

with Fs, Disk, FileInfo, FileControl = FakeDisk.new(), Monitor = Recorder {}

test "a scrub that skips a page it can't read doesn't succeed" {
  bench.create()
  damage("a", 3)
  Disk.failing_calls = [each(0..60)]
  run(["a", "b"], :every_region) catch _ { return }
  Disk.failing_calls = []
  expect data_pages("a") == data_pages("b")
}
