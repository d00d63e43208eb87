// Runs checks through generated histories, a day to each step. Damage is planted as a tracer: a
// check that's shown as finished can't have missed any that was there when it began.
import io
import system { FakeDisk }
import tasks
import ./bench { Recorder, Side, damage, open_both, open_only }
import ./check { Checker }
import ./event { Monitor }
import ./health
import ./mishaps { Mishap, UsualMishap }
import ./pair
import ./problem { Problem }
import ./resync
import ./setup
import ./store { Store }

with Fs, Disk, FileInfo, FileControl = FakeDisk.new(), Monitor = Recorder {}

type Number = Int where 0 <= it < 7
type Count = Int where 1 <= it <= 4
type Job = check(steps: Count) | put(Number) | sweep | lose_b | take_back
type Jobs = List<Job> where it.size <= 4

// Only b is ever away, replaced or put back, so nothing but a check could cause a question.
type Step =
  | damage(Side, Number)
  | serve(Jobs, UsualMishap)
  | scrub(UsualMishap)
  | edit_alone(Number)
  | replace
  | back_up
  | restore

type Steps = List<Step> where it.size <= 10

data Backup { contents: List<u8>, edits: Int }

type Model {
  today: Int = 0,
  damaged_on: Map<(Side, Int), Int> = Map(),  // The day of each page's latest damage.
  new_since: Int = 0,                         // No check from before this day may be shown.
  backup: Backup? = none,
  edits: Int = 0,  // Those that were saved on both drives, which makes any backup an old copy.
  texts: Int = 0,
}

fn Model.new_text(edit self) -> Text {
  @texts += 1
  "edit {@texts}"
}

fn Model.do_job(edit self, edit opened: Store, job: Job) {
  match job {
    :check(steps) => {
      var checker = Checker(1h)
      for _ in 0..steps { checker.step(edit opened) }
    }
    :put(number) => {
      outcome = opened.put(number, @new_text().bytes)
      expect outcome is :written
      if opened.is_mirrored() { @edits += 1 }
    }
    :sweep => opened.sweep()
    :lose_b => if opened.is_mirrored() and opened.lagging_drive() != "a" {
      Fs.denied = ["b"]
      opened.drop_missing()
    }
    :take_back => {
      Fs.denied = []
      _ = opened.rejoin()
    }
  }
}

fn suffer(mishap: Mishap, work: fn() fails Problem) {
  mishap.befall(() => work() catch problem {
    expect problem is not :conflict
    expect problem is :pages_in_doubt(_) or mishap is :power_cut(_, _) | :disk_error(_)
  })
}

fn resync_fully() { _ = bench.resync_and_close(open_both()) }

// A failure may have left b with the latest edits.
fn let_a_catch_up() {
  if bench.header_of("b").standing is :ahead or bench.header_of("a").standing is :behind {
    resync_fully()
  }
}

fn Model.take_step(edit self, step: Step) {
  match step {
    :damage(side, number) => {
      damage(side.path(), number, is_wiped: true)
      @damaged_on[(side, number)] = @today
    }
    :serve(jobs, mishap) => suffer(mishap, () => {
      var opened = open_both()
      for job in jobs { @do_job(edit opened, job) }
      if mishap is not :left_open { opened.close() }
    })
    :scrub(mishap) => suffer(mishap, () => resync.run(["a", "b"], :every_region))
    :edit_alone(number) => {
      let_a_catch_up()
      bench.put_and_close(open_only("a"), number, @new_text())
    }
    :replace => {
      let_a_catch_up()
      io.remove("b")
      setup.replace_drive(["a", "b"])
      (@new_since, @backup) = (@today, none)
    }
    :back_up => {
      resync_fully()
      @backup = Backup { contents: io.read("b"), edits: @edits }
    }
    :restore => if @backup is some(backup) and backup.edits < @edits {
      let_a_catch_up()
      io.save("b", backup.contents)
      @new_since = @today
    }
  }
}

fn Model.check_report(self) {
  line = copy health.examine(["a", "b"]).lines[0]
  age = line.words().get(2)?.to_int() else return
  began = @today - age
  expect began > @new_since

  found = pair.peek(["a", "b"])
  for (side, number), day in @damaged_on {
    // A power cut may tear a page that was mended, but only in a region that's marked.
    if day < began and found.drives.all(drive => not drive.is_marked(number)) {
      expect found.drives[Int(side)].read(number) is :good(_, _)
    }
  }
}

fn play(steps: [Step]) {
  bench.create()
  var model = Model {}
  for step in steps + [Step.serve([:check(4), :check(4)], :nothing)] {
    _ = tasks.sleep(24h + 1m)
    model.today += 1
    model.take_step(step)
    model.check_report()
  }

  expect not health.examine(["a", "b"]).lines[0].ends_with("never")
}

test "a check that's shown as finished has read every page of today's drives" (steps: Steps) {
  play(steps)
}

test "an interrupted check misses no page, whatever then happens to a drive" {
  opening = [
    Step.back_up,
    :serve([:put(0)], :nothing),
    :damage(:b, 1),
    :damage(:a, 6),
    :serve([:check(2)], :nothing),
  ]
  delay = each(0..30)
  mishap = each(Mishap.power_cut(delay, u8(delay)), Mishap.disk_error(delay))
  play(
    opening
      + [Step.serve([:check(2)], mishap), each(Step.replace, Step.restore, Step.edit_alone(3))]
  )
}
