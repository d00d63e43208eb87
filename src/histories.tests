// Runs the engine through generated histories, beside models that know nothing of marks or
// generations.
import system { FakeDisk }
import ./bench { Recorder, Side, damage, data_pages, open_both, open_only, put_and_close, text_of }
import ./event { Monitor }
import ./mishaps { Mishap, UsualMishap }
import ./problem { Problem }
import ./store { Store }

with Fs, Disk, FileInfo, FileControl = FakeDisk.new(), Monitor = Recorder {}

type Number = Int where 0 <= it < 7

type Move = edit_both(Number) | edit_alone(Side, Number) | reunite(keep: Side)

test "the store asks just when both drives were changed while apart" (moves: List<Move>) {
  bench.create()
  var pages = List.filled(2, List<Text>.filled(7, "")), changed = Set<Side>()
  for turn, move in moves + [Move.reunite(:a)] {
    match move {
      :edit_alone(side, number) => {
        put_and_close(open_only(side.path()), number, "{turn}")
        pages[Int(side)][number] = "{turn}"
        changed.add(side)
      }
      :edit_both(number) => if changed.is_empty() {
        put_and_close(open_both(), number, "{turn}")
        for edit drive in pages { drive[number] = "{turn}" }
      }
      :reunite(kept) => {
        if changed.size == 2 {
          expect open_both() fails Problem.conflict
          _ = store.keep(["a", "b"], kept.name)
        }

        _ = bench.resync_and_close(open_both())
        winner = if changed.has(kept) { kept } else { kept.other() }
        pages = List.filled(2, pages[Int(winner)])
        changed = Set()
        expect data_pages("a") == data_pages("b")
        expect List.filled_by(7, number => text_of(open_both(), number)) == pages[0]
      }
    }
  }
}

type Job = put(Number) | get(Number) | resync_one_region | sweep
type Jobs = List<Job> where it.size <= 4

type Step =
  | run(has_both: Bool, Jobs, UsualMishap)
  | damage(Side, Number, is_wiped: Bool)
  | resync_fully(then_trust: Side)

type Steps = List<Step> where it.size <= 12

type Model {
  // For each page, the last edit that was said to be saved, and any that were cut short since.
  possible: List<Set<Text>> = List.filled(7, Set.of([""])),
  damaged: Set<Int> = Set(),  // These may be refused, but may never be wrong.
  trusted: Side = :a,         // Only the other drive is ever away, so the two never conflict.
  edits: Int = 0,
}

fn Model.do_job(edit self, edit opened: Store, job: Job) {
  match job {
    :put(number) => {
      @edits += 1
      text = "{@edits} ".repeat(1000)
      @possible[number].add(text)
      outcome = opened.put(number, text.bytes)
      expect outcome is :written
      @possible[number] = Set.of([text])
      @damaged.swap_remove(number)
    }
    :get(number) => {
      text = opened.get(number).utf8_lossy()
      expect @possible[number].has(text)
      if opened.is_mirrored() { @possible[number] = Set.of([text]) }
    }
    :resync_one_region => if opened.pending.keys().first() is some(region) {
      _ = opened.resync(region)
    }
    :sweep => opened.sweep()
  }
}

fn Model.run(edit self, has_both: Bool, jobs: [Job], mishap: Mishap) {
  Monitor.events = []
  mishap.befall(() => {
    {
      var opened = if has_both { open_both() } else { open_only(@trusted.path()) }
      for job in jobs { @do_job(edit opened, job) }
      if mishap is not :left_open { opened.close() }
    } catch problem {
      expect problem is not :conflict
      expect mishap is :power_cut(_, _) | :disk_error(_)
        or (problem is :in_doubt(number) | :no_good_copy(number) and @damaged.has(number))
    }
  })

  if mishap is not :power_cut(_, _)
      and Monitor.events.any(event => event is :dropped(error) and error.path == @trusted.name) {
    @trusted = @trusted.other()
  }
}

fn Model.check_each_drive(self) {
  expect data_pages("a") == data_pages("b")
  for number in 0..7 {
    page = open_only(@trusted.other().path()).salvage(number)
    expect if page.is_in_doubt {
      @damaged.has(number)
    } else {
      @possible[number].has(page.contents.utf8_lossy())
    }
  }
}

test "a mishap reaches this test's disk, and ends with its work" {
  bench.create()
  each(Mishap.power_cut(1, 0), Mishap.disk_error(1)).befall(() => {
    expect put_and_close(open_only("a"), 0, "gauze") fails Problem.last_drive_failed(_)
  })

  expect put_and_close(open_only("a"), 0, "gauze") succeeds
}

test "no saved edit is lost and no wrong page is shown, whatever happens" (steps: Steps) {
  bench.create()
  Disk.garbles_torn_writes = true
  var model = Model {}
  for step in steps + [Step.resync_fully(:a)] {
    match step {
      :run(has_both, jobs, mishap) => model.run(has_both, jobs, mishap)
      :damage(side, number, is_wiped) => {
        damage(side.path(), number, is_wiped)
        model.damaged.add(number)
      }
      :resync_fully(then_trust) => {
        // Only damage needs a look outside the marks.
        var opened = open_both()
        regions = if model.damaged.is_empty() {
          opened.pending
        } else {
          opened.geometry.all_regions()
        }

        for region in regions.keys() { _ = opened.resync(region) }
        opened.close()
        Disk.restart(0)
        model.check_each_drive()
        model.trusted = then_trust
      }
    }
  }
}
