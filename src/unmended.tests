// Bad copies that the store has found, and couldn't mend.
import file_details
import system { FakeDisk }
import ./bench { Recorder, Side, damage, data_pages, open_both, open_only, put_and_close, text_of }
import ./check { Checker }
import ./event { Monitor }
import ./faults { Faults }
import ./health
import ./mishaps { Mishap }
import ./pair
import ./problem { Problem }
import ./resync
import ./store { Store }
import ./survey

with Fs, Disk, FileInfo, FileControl = FakeDisk.new(), Monitor = Recorder {}

type Number = Int where 2 <= it <= 4  // Few pages are used, so that steps often meet.
type Job = get(Number) | scrub | check

// Only a scrub closes the store, so what's found has to be saved at once.
fn Job.run(self, paths: [Path]) {
  match self {
    :get(number) => _ = text_of(Store.open(paths), number)
    :scrub => resync.run(paths, :every_region)
    :check => {
      var opened = Store.open(paths), checker = Checker(0s)
      checker.ask(edit opened)
      while checker.has_work(opened) { checker.step(edit opened) }
    }
  } catch problem {
    expect problem is not :conflict
  }
}

fn create_checked() {
  bench.create()
  put_and_close(open_both(), 3, "gauze 120")
  resync.run(["a", "b"], :every_region)
}

fn report() -> health.Report { health.examine(["a", "b"]) }

fn in_need() -> List<Side> {
  Side.all.filter(side => report().lines.any(line => {
    line.starts_with("{side.name}: ") and line.contains(", needs resync")
  }))
}

fn is_in_step() -> Bool { survey.status(["a", "b"]).text.contains("in step") }

fn expect_resync_to_mend(side: Side) {
  Disk.restart(0)
  expect not report().is_well and in_need() == [side] and not is_in_step()
  resync.run(["a", "b"], :regions_left)
  expect report().is_well and is_in_step() and data_pages("a") == data_pages("b")
}

test "a drive that fails as its page is mended needs a resync" {
  create_checked()
  side = each(Side.all)
  damage(side.path(), 3)
  with Disk = each(Faults { full: [side] }, Faults { unwritable: [(side, 3)] }) {
    each(Job.get(3), Job.scrub, Job.check).run(["a", "b"])
  }

  expect_resync_to_mend(side)
}

test "a drive whose damage was found while it was alone needs a resync" {
  create_checked()
  damage("a", 3)
  expect text_of(open_only("a"), 3) fails Problem.no_good_copy(3)
  expect_resync_to_mend(:a)
}

test "a page that can't be read is in doubt until it can be, or is written" {
  create_checked()
  is_damaged = each(false, true)
  if is_damaged { damage("a", 3) }
  with Disk = Faults { unreadable: if is_damaged { [(:b, 3)] } else { [(:a, 3), (:b, 3)] } } {
    each(Job.get(3), Job.scrub, Job.check).run(["a", "b"])
    expect not report().is_well and report().lines.last() == "pages in doubt: 3"
  }

  expect report().lines.last() == "pages in doubt: none" and report().is_well == not is_damaged
  put_and_close(open_both(), 3, "gauze 90")
  expect report().is_well and is_in_step()
}

type RunMishap = Mishap
  where it is :nothing
    | :away(_)
    | :read_only(_)
    | :full(_)
    | :unwritable(_, 2..=4)
    | :unreadable(_, 2..=4)
    | :disk_error(_)

// Only a is edited alone, so nothing but finding damage could cause a question.
type Step = damage(Side, Number) | run(Job, RunMishap) | edit_and_kill(Number) | edit_alone(Number)
type Steps = List<Step> where it.size <= 8

fn is_bad(side: Side, number: Int) -> Bool {
  pair.peek([side.path()]).drives[0].read(number) is not :good(_, _)
}

// Returns the copies that the job has read. One of its drives can always record what it finds.
fn run_with(job: Job, mishap: Mishap) -> Set<(Side, Int)> {
  if mishap is :away(side) and bench.header_of(side.other().path()).standing is :behind {
    return Set()
  }

  var faults = mishap.faults()
  mishap.befall(() => with Disk = edit faults { job.run(["a", "b"]) })
  faults.pages_read
}

fn play(steps: [Step]) {
  create_checked()
  var found = Set<(Side, Int)>()
  for turn, step in steps {
    match step {
      :damage(side, number) => damage(side.path(), number)
      :run(job, mishap) => found.add_all(run_with(job, mishap))
      :edit_and_kill(number) => _ = open_both().put(number, "{turn}".bytes)
      :edit_alone(number) => put_and_close(open_only("a"), number, "{turn}")
    }

    found.retain(((side, number)) => number >= 0 and is_bad(side, number))
    for (side, _) in found {
      expect not report().is_well and in_need().has(side) and not is_in_step()
    }
  }

  resync.run(["a", "b"], :regions_left) catch Problem.pages_in_doubt(_) {}
  expect not found.any(((side, number)) => is_bad(side, number))
  expect in_need().is_empty() and is_in_step()
}

test "a bad copy that has been read is reported until it's mended, as a resync does" (
  side: Side,
  steps: Steps,
) {
  play([Step.damage(side, 3)] + steps)
}

test "a bad copy is reported whichever write fails, even in finishing the last run's" {
  opening: List<Step> = each([], [Step.edit_and_kill(3)], [Step.edit_alone(4)])
  finding = Step.run(each(Job.get(3), Job.scrub), :disk_error(each(0..24)))
  play(opening + [Step.damage(each(Side.all), 3), finding])
}

test "a bad copy is reported whichever page can't be read or written" {
  opening: List<Step> = each([], [Step.edit_and_kill(3)], [Step.edit_alone(2)])
  (side, number) = (each(Side.all), each(2..5))
  mishap = each(Mishap.unwritable(side, number), Mishap.unreadable(side, number))
  finding = Step.run(each(Job.get(3), Job.scrub, Job.check), mishap)
  play(opening + [Step.damage(each(Side.all), 3), finding])
}

test "a mend whose sync fails doesn't pass for done" {
  create_checked()
  damage("b", 3)
  _ = run_with(:get(3), :disk_error(each(0..24)))
  was_well = report().is_well
  Disk.restart(0)
  expect not (was_well and is_bad(:b, 3))
}

test "finding damage on one drive while the other is edited is no cause for a question" {
  create_checked()
  damage("a", 3)
  expect text_of(open_only("a"), 3) fails Problem.no_good_copy(3)
  put_and_close(open_only("b"), 6, "tape")
  expect_resync_to_mend(:a)
}

test "a drive that can't record its damage still shows its other pages" {
  create_checked()
  damage("a", 2)
  var opened = open_only("a")
  with Disk = Faults { full: [:a] } {
    expect opened.get(2) fails Problem.no_good_copy(2)
    opened.sweep()
    expect opened.get(3) == "gauze 120".bytes
  }
}

test "recorded damage isn't a reason to drop a read-only drive that has the good copy" {
  create_checked()
  damage("a", 3)
  file_details.chmod("b", 0o444)
  var opened = open_both()
  for _ in 0..2 {
    expect opened.get(3) == "gauze 120".bytes
    resync.lend_a_hand(edit opened)
    opened.sweep()
  }

  expect in_need() == [:a]
}

test "beside a read-only drive, a bad copy is recorded even if the spare stands in for it" {
  edited = each(Step.edit_alone(2), Step.edit_and_kill(2))
  play([edited, :damage(:a, 2), :run(:get(2), :read_only(:a))])
}
