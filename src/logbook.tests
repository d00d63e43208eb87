import io
import system { FakeDisk }
import ./bench {
  Recorder, Side, damage, logbook_of, offset_of, open_both, open_only, put_and_close, text_of,
}
import ./event { Monitor }
import ./geometry { Geometry }
import ./problem { Problem }
import ./resync
import ./setup
import ./store

with Fs, Disk, FileInfo, FileControl = FakeDisk.new(), Monitor = Recorder {}

fn counts() -> (u64, u64) { (logbook_of("a").mended, logbook_of("b").mended) }

fn scrub() {
  resync.run(["a", "b"], :every_region) catch Problem.pages_in_doubt(_) {}
}

test "each drive counts its own mended pages, whichever command mends them" {
  bench.create()
  damage("b", 1)
  expect text_of(open_both(), 1) == "" and counts() == (0, 1)

  damage("a", 2)
  damage("b", 5)
  scrub()
  expect counts() == (1, 2)

  io.open_to_write("a").resize(offset_of(4))
  _ = bench.resync_and_close(open_both())
  scrub()
  expect counts() == (4, 2)
}

test "a copy that can't be read counts" {
  bench.create()
  var opened = open_both()
  Disk.read_at_yielding.answer_next(:failed(:other))
  expect text_of(opened, 1) == "" and counts() == (1, 0)
}

test "a returning drive counts its damaged and cut-off copies, but not its stale ones" {
  bench.create()
  for number in [0, 2, 5] { put_and_close(open_only("a"), number, "away") }
  damage("b", 2)
  io.open_to_write("b").resize(offset_of(5))
  _ = bench.resync_and_close(open_both())
  expect counts() == (0, 3)
}

test "a page that's put in doubt isn't mended" {
  bench.create()
  for side in Side.all { damage(side.path(), 3) }
  scrub()
  expect counts() == (0, 0)
}

test "a put over a damaged copy doesn't count" {
  bench.create()
  damage(each(Side.all).path(), 3)
  put_and_close(open_both(), 3, each("", "gauze 90"))
  expect counts() == (0, 0)
}

test "a page that's mended from the spare block counts" {
  bench.create()
  put_and_close(open_only("a"), 1, "gauze 90")
  damage("a", 1)
  expect text_of(open_only("a"), 1) == "gauze 90" and counts() == (1, 0)
}

test "pages that are refilled twice count once" {
  bench.create()
  io.open_to_write("b").resize(offset_of(4))
  Disk.failing_changes = [each(0..10)]  // The last of these is the pages' sync.
  _ = open_both().resync(2) catch _ {}
  Disk.failing_changes = []
  _ = bench.resync_and_close(open_both())
  expect counts() == (0, 3)
}

test "a cut-off page that a get asks for counts once" {
  setup.create("a", "b", Geometry.usual(2))
  put_and_close(open_only("a"), 1, "x")
  io.open_to_write("b").resize(offset_of(0))
  expect text_of(open_both(), 1) == "x" and counts() == (0, 2)
}

type Number = Int where 0 <= it < 7
type Job = get(Number) | check(Number) | resync_region_of(Number)

test "the counts come to the pages that were lost, whatever mends them" (
  leader: Side?,
  short: Side,
  from: Number,
  jobs: List<Job>,
) {
  bench.create()
  if leader is some(side) { put_and_close(open_only(side.path()), 1, "away") }

  // What's cut off the leader in its marked region is put in doubt, and not mended.
  lost = if leader == short { min(7 - from, 5) } else { 7 - from }
  io.open_to_write(short.path()).resize(offset_of(7 - lost))
  var opened = open_both()
  for job in jobs {
    match job {
      :get(number) => _ = opened.get(number)
      :check(number) => opened.check(number, number + 1)
      :resync_region_of(number) => _ = opened.resync(number / 2)
    }
  }

  _ = bench.resync_and_close(opened)
  expect logbook_of(short.path()).mended == u64(lost)
  expect logbook_of(short.other().path()).mended == 0
}

test "a check that puts one page in doubt doesn't count the page before it twice" {
  bench.create()
  put_and_close(open_only("a"), 4, "away")
  damage("a", 5)
  io.open_to_write("b").resize(offset_of(4))
  var opened = open_both()
  opened.check(4, 6)
  _ = bench.resync_and_close(opened)
  expect counts() == (0, 2)
}

test "a new drive starts from nothing, and the other keeps its count" {
  bench.create()
  damage("a", 1)
  damage("b", 2)
  scrub()
  io.remove("b")
  setup.replace_drive(["a", "b"])
  _ = bench.resync_and_close(open_both())
  expect counts() == (1, 0)
}

fn listed() -> List<Text> {
  Side.all.map(side => logbook_of(side.path()).in_doubt.text())
}

test "a page is listed from when it's put in doubt until it's written again" {
  bench.create()
  for number in [2, 5, 6] {
    for side in Side.all { damage(side.path(), number) }
  }

  expect text_of(open_both(), 2) fails Problem.in_doubt(2)
  expect listed() == ["2", "2"]
  scrub()
  expect listed() == ["2, 5-6", "2, 5-6"]

  put_and_close(open_both(), 5, "counted")
  put_and_close(open_only("a"), 2, "counted")
  expect listed() == ["6", "2, 6"]
  _ = bench.resync_and_close(open_both())
  expect listed() == ["6", "6"]
}

test "wherever the power fails, both drives list a page that either has in doubt" {
  bench.create()
  for side in Side.all { damage(side.path(), 2) }
  Disk.power_loss_after = each(0..40)
  _ = text_of(open_both(), 2) catch _ {}
  Disk.power_loss_after = -1
  Disk.restart(each(0..3))
  if Side.all.any(side => open_only(side.path()).salvage(2).is_in_doubt catch _ { false }) {
    expect Side.all.all(side => logbook_of(side.path()).in_doubt.has(2))
  }
}

test "a new drive lists what the other did, or every page that it's kept without" {
  bench.create()
  for side in Side.all { damage(side.path(), 3) }
  scrub()
  io.remove("b")
  setup.replace_drive(["a", "b"])
  var opened = open_both()
  _ = opened.resync(0)
  _ = opened.resync(1)
  opened.close()
  _ = store.keep(["gone", "b"], "b")
  expect listed() == ["3", "3-6"]
}
