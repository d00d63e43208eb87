// Bad copies that the store has found, and couldn't mend.
import system { FakeDisk }
import ./bench { Recorder, Side, damage, data_pages, open_both, open_only, put_and_close, text_of }
import ./check { Checker }
import ./event { Monitor }
import ./faults { Faults }
import ./health
import ./problem { Problem }
import ./resync
import ./store { Store }
import ./survey

with Fs, Disk, FileInfo, FileControl = FakeDisk.new(), Monitor = Recorder {}

type Number = Int where 2 <= it <= 4  // Few pages are used, so that steps often meet.
type Job = get(Number) | scrub | check

// Only a scrub closes the store, so what's found has to be saved at once.
fn Job.run(self, paths: [Path]) {
  match self {
    :get(number) => _ = text_of(Store.open(paths), number)
    :scrub => resync.run(paths, :every_region)
    :check => {
      var opened = Store.open(paths), checker = Checker(0s)
      checker.ask(edit opened)
      while checker.has_work(opened) { checker.step(edit opened) }
    }
  } catch problem {
    expect problem is not :conflict
  }
}

fn create_checked() {
  bench.create()
  put_and_close(open_both(), 3, "gauze 120")
  resync.run(["a", "b"], :every_region)
}

fn report() -> health.Report { health.examine(["a", "b"]) }

fn in_need() -> List<Side> {
  Side.all.filter(side => report().lines.any(line => {
    line.starts_with("{side.name}: ") and line.contains(", needs resync")
  }))
}

fn is_in_step() -> Bool { survey.status(["a", "b"]).text.contains("in step") }

fn expect_resync_to_mend(side: Side) {
  Disk.restart(0)
  expect not report().is_well and in_need() == [side] and not is_in_step()
  resync.run(["a", "b"], :marked_regions)
  expect report().is_well and is_in_step() and data_pages("a") == data_pages("b")
}

test "a drive that fails as its page is mended needs a resync" {
  create_checked()
  side = each(Side.all)
  damage(side.path(), 3)
  with Disk = each(Faults { full: [side] }, Faults { unwritable: [(side, 3)] }) {
    each(Job.get(3), Job.scrub, Job.check).run(["a", "b"])
  }

  expect_resync_to_mend(side)
}

test "so does one whose damage was found while it was alone" {
  create_checked()
  damage("a", 3)
  expect text_of(open_only("a"), 3) fails Problem.no_good_copy(3)
  expect_resync_to_mend(:a)
}

test "a page that can't be read is in doubt until it can be, or is written" {
  create_checked()
  is_damaged = each(false, true)
  if is_damaged { damage("a", 3) }
  with Disk = Faults { unreadable: if is_damaged { [(:b, 3)] } else { [(:a, 3), (:b, 3)] } } {
    each(Job.get(3), Job.scrub, Job.check).run(["a", "b"])
    expect not report().is_well and report().lines.last() == "pages in doubt: 3"
  }

  expect report().lines.last() == "pages in doubt: none" and report().is_well == not is_damaged
  put_and_close(open_both(), 3, "gauze 90")
  expect report().is_well and is_in_step()
}
