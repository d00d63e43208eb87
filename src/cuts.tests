// Runs the engine through generated histories in which files are cut short, even while the store is
// open. Nothing here scrubs, so the store has to keep track of each gap by itself.
import io
import system { FakeDisk }
import ./bench { Recorder, Side, damage, offset_of, open_both, open_only, put_and_close, text_of }
import ./event { Monitor }
import ./faults { Faults }
import ./geometry { Geometry }
import ./mishaps { Mishap }
import ./pair
import ./problem { Problem }
import ./resync
import ./setup
import ./store { Store }
import ./survey

with Fs, Disk, FileInfo, FileControl = FakeDisk.new(), Monitor = Recorder {}

type Number = Int where 0 <= it < 7
type Job = put(Number) | get(Number) | resync_region_of(Number) | cut(Side, from: Number)
type Jobs = List<Job> where it.size <= 3
type RunMishap = Mishap where it is :nothing | :left_open | :power_cut(_, _)

type Step =
  | cut(Side, from: Number)
  | damage(Side, Number)
  | edit_alone(Side, Number)
  | get_alone(Side, Number)
  | run(Jobs, RunMishap)
  | resync

type Steps = List<Step> where it.size <= 8

// What's known of one page.
data Known {
  possible: Set<Text> = Set(),  // The last edit that was saved, and any that were stopped since.
  trusted: Set<Side> = Set.of([:a, :b]),  // The drives whose copy is sure to be good and current.
  cut_off: Set<Side> = Set(),
  is_on_either: Bool = false,  // It's safe, but the model doesn't know on which drive.
}

type Model {
  pages: List<Known> = List.filled(7, Known {}),
  leader: Side? = none,  // Only this drive is edited alone, so the two never conflict.
  unsure: Set<Int> = Set(),  // The regions that were edited alone, or by a run that was stopped.
  cut_drives: Set<Side> = Set(),  // Only these may refuse an edit.
  edits: Int = 0,
}

fn Known.is_safe(self) -> Bool { @is_on_either or not @trusted.is_empty() }

fn Known.lose(edit self, side: Side) {
  @trusted.swap_remove(side)
  @is_on_either = false
}

// In an unsure region, the drive that follows may have missed an edit. But it can't have missed one
// of a page that the leader had already lost to a cut.
fn Model.distrust_follower(edit self) {
  leader = @leader else return
  for number, edit known in @pages {
    if not @unsure.has(number / 2) or not known.trusted.has(leader.other()) { continue }

    known.trusted.swap_remove(leader.other())
    if known.cut_off.has(leader) { known.is_on_either = true }
  }
}

fn Model.note_unsure(edit self, number: Number) {
  @unsure.add(number / 2)
  @distrust_follower()
}

fn Model.cut(edit self, side: Side, from: Number) {
  bench.cut_durably(side.path(), offset_of(from) + (from % 2) * 576)
  @cut_drives.add(side)
  for edit known in @pages[from..] {
    known.lose(side)
    known.cut_off.add(side)
  }
}

fn Model.damage(edit self, side: Side, number: Number) {
  if io.read(side.path()).size < offset_of(number + 1) { return }

  damage(side.path(), number, is_wiped: true)
  @pages[number].lose(side)
  @pages[number].cut_off.swap_remove(side)
}

// The text nearly fills a block, so that a cut takes some of it.
fn Model.new_text(edit self) -> Text {
  @edits += 1
  "{@edits} ".repeat(1000)
}

fn Model.edit_alone(edit self, side: Side, number: Number) {
  if @leader == side.other() { return }

  text = @new_text()
  put_and_close(open_only(side.path()), number, text) catch _ {
    expect @cut_drives.has(side)
    return
  }

  @leader = side
  @note_unsure(number)
  @pages[number].possible = Set.of([text])
  @pages[number].trusted = Set.of([side])
}

fn Model.get_alone(self, side: Side, number: Number) {
  known = @pages[number]
  if @leader != side.other() and known.trusted.has(side) {
    expect known.possible.has(text_of(open_only(side.path()), number))
  }
}

fn Model.put(edit self, edit opened: Store, number: Number) {
  text = @new_text()
  @pages[number].possible.add(text)
  outcome = opened.put(number, text.bytes)
  expect outcome is :written
  @pages[number] = Known { possible: Set.of([text]), cut_off: @pages[number].cut_off }
  @distrust_follower()
}

fn Model.get(self, edit opened: Store, number: Number) {
  contents = opened.get(number) catch Problem.in_doubt(_) {
    expect not @pages[number].is_safe()
    return
  }

  expect @pages[number].possible.has(contents.utf8_lossy())
}

fn Model.do_job(edit self, edit opened: Store, job: Job, mishap: Mishap) {
  if mishap is not :nothing and job is :put(number) | :get(number) | :resync_region_of(number) {
    @note_unsure(number)
  }

  match job {
    :put(number) => @put(edit opened, number)
    :get(number) => @get(edit opened, number)
    :resync_region_of(number) => _ = opened.resync(number / 2)
    :cut(side, from) => if Disk.power_loss_after < 0 { @cut(side, from) }
  }
}

fn Model.run(edit self, jobs: [Job], mishap: Mishap) {
  mishap.befall(() => {
    {
      var opened = open_both()
      for job in jobs { @do_job(edit opened, job, mishap) }
      if mishap is not :left_open { opened.close() }
    } catch _ {
      expect mishap is :power_cut(_, _)
    }
  })
}

fn Model.resync(edit self) {
  resync.run(["a", "b"], :regions_left) catch Problem.pages_in_doubt(_) {}
  Disk.restart(0)
  expect is_in_step()
  (@leader, @unsure, @cut_drives) = (none, Set(), Set())
  for edit known in @pages {
    if known.is_safe() { known.trusted = known.trusted.union(known.cut_off) }
  }
}

fn is_in_step() -> Bool { survey.status(["a", "b"]).condition is :healthy }

fn has_page(side: Side, number: Int) -> Bool {
  pair.find([side.path()], 0s).drives[0].read(number) is :good(_, _)
}

fn play(steps: [Step]) {
  bench.create()
  Disk.garbles_torn_writes = true
  var model = Model {}
  model.run(List.filled_by(7, number => Job.put(number)), :nothing)
  for step in steps + [Step.resync] {
    match step {
      :cut(side, from) => model.cut(side, from)
      :damage(side, number) => model.damage(side, number)
      :edit_alone(side, number) => model.edit_alone(side, number)
      :get_alone(side, number) => model.get_alone(side, number)
      :run(jobs, mishap) => model.run(jobs, mishap)
      :resync => model.resync()
    }

    if is_in_step() {
      for number, known in model.pages {
        for side in known.cut_off { expect has_page(side, number) }
      }
    }
  }

  model.run(List.filled_by(7, number => Job.get(number)), :nothing)
}

test "a cut costs no page that can be trusted, and drives in step lack none" (steps: Steps) {
  play(steps)
}

test "a cut costs no trusted page, wherever the power fails in an edit or in mending the gap" {
  separation: List<Step> = each([], [Step.edit_alone(:a, 0)], [Step.edit_alone(:b, 0)])
  harm = [Step.cut(:b, 3), :damage(:a, 2)]
  job = each(Job.put(6), Job.put(4), Job.get(4), Job.resync_region_of(2), Job.resync_region_of(4))
  delay = each(0..40)
  play(separation + harm + [Step.run([job], :power_cut(delay, u8(delay)))])
}

test "a short drive that's edited alone doesn't make the other's copies look stale" {
  play([:cut(:b, 3), :edit_alone(:b, each(0..7))])
}

// Returns the file as it would be after a power cut.
fn durable_pages(side: Side) -> List<u8> {
  Disk.restart(0)
  bench.data_pages(side.path())
}

test "whichever write or sync fails in mending a gap, a resync succeeds only once it's durable" {
  bench.create()
  var model = Model {}
  model.run(List.filled_by(7, number => Job.put(number)), :nothing)
  if each(false, true) { model.edit_alone(:a, 4) }
  model.cut(:b, each(2, 3))
  Disk.failing_changes = [each(0..50)] + each([], [4], [9])
  for _ in 0..2 {
    resync.run(["a", "b"], :regions_left) catch _ {}
  }

  Disk.failing_changes = []
  resync.run(["a", "b"], :regions_left)
  expect durable_pages(:b) == durable_pages(:a)
}

test "pages that a failed sync lost are made durable before an edit gets in the way" {
  bench.create()
  var model = Model {}
  model.run(List.filled_by(7, number => Job.put(number)), :nothing)
  model.cut(:b, 2)
  Disk.failing_changes = [9]  // This is the sync of the first pages.
  expect open_both().resync(1) fails Problem.needs_both_drives
  expect has_page(:b, 3)

  model.run([each(:put(6), :get(6))], :nothing)
  model.resync()
  expect durable_pages(:b) == durable_pages(:a)
}

test "an edit that repeats a refilled page is written if that page's sync failed" {
  bench.create()
  for number in [3, 0] { put_and_close(open_both(), number, "gauze 120") }
  io.open_to_write("b").resize(offset_of(2))
  io.sync("b")
  Disk.failing_changes = [9]  // This is the sync of the first pages.
  expect open_both().resync(1) fails Problem.needs_both_drives
  expect has_page(:b, 3)

  expect store.open_and_put(["a", "b"], 3, "gauze 120".bytes) is not none
  Disk.restart(0)
  expect text_of(open_only("b"), 3) == "gauze 120"
}

test "writing a refill again never costs an edit that's further on" {
  bench.create()
  var model = Model {}
  model.cut(:b, 1)
  model.run([:put(5)], :nothing)
  Disk.failing_changes = [each(0..6)]
  expect open_both().resync(1) fails Problem.needs_both_drives

  Disk.power_loss_after = each(0..14)
  { _ = open_both() } catch _ {}
  Disk.power_loss_after = -1
  Disk.restart(each(0..3))
  model.get_alone(:b, 5)
}

test "a get that fails after an interrupted mending leaves the only good copies" {
  setup.create("a", "b", Geometry.usual(200))
  put_and_close(open_both(), 150, "saline 4")
  io.open_to_write("b").resize(100_000)
  with Disk = Faults { killed_after: 185 } {  // The next is b's eighth sync.
    resync.run(["a", "b"], :regions_left) catch _ {}
  }

  expect has_page(:b, 191) and not has_page(:b, 192)
  io.remove("a")
  with Disk = each(Faults { full: [:b] }, Faults { killed_after: 1 }) {
    _ = text_of(open_both(), 1) catch _ {}
  }

  expect text_of(open_both(), 150) == "saline 4"
}

// What befalls a while b's mending is unfinished.
type Setback = nothing | damage(Number) | death | replacement

type LaterMishap = Mishap
  where it is :kill(_) | :disk_error(_) | :power_cut(_, _) | :full(_) | :unreadable(_, _)

// Cuts b, and kills the resync once that has given it page 5 back.
fn interrupt_mending(lone_edit: (Side, Number)?, setback: Setback) {
  bench.create()
  Disk.garbles_torn_writes = true
  var model = Model {}
  model.run(List.filled_by(7, number => Job.put(number)), :nothing)
  if lone_edit is some((side, number)) { model.edit_alone(side, number) }
  model.cut(:b, 2)
  with Disk = Faults { killed_after_writing: [(:b, 5)] } {
    resync.run(["a", "b"], :regions_left) catch _ {}
  }

  io.sync("b")
  if setback is :damage(number) { damage("a", number, is_wiped: true) }
  if setback is :death | :replacement { io.remove("a") }
  if setback is :replacement {
    setup.replace_drive(["a", "b"]) catch Problem.conflict {}
  }
}

fn good_copies() -> Set<(Text, Int, List<u8>)> {
  var copies = Set<(Text, Int, List<u8>)>()
  for drive in pair.peek(["a", "b"]).drives {
    for number in 0..7 {
      if bench.read_as_recovered(drive, number) is :good(page, _) {
        copies.add((drive.name(), number, page.contents))
      }
    }
  }

  copies
}

// It reads copies of the files, and so leaves the store as it is.
fn pages_shown() -> Set<Text> {
  for side in Side.all {
    if io.exists(side.path()) { io.copy_file(side.path(), "{side.path()}.copy") }
  }

  var shown = Set<Text>()
  var copies = Store.open(["a.copy", "b.copy"]) catch Problem.conflict { return shown }
  for number in 0..7 {
    shown.add(copies.get(number).utf8_lossy() catch _ { continue })
  }

  shown
}

fn expect_no_loss(mishap: Mishap, goes_on: Bool) {
  (copies, shown) = (good_copies(), pages_shown())
  mishap.interrupt(() => with Disk = mishap.faults() {
    var opened = open_both()
    if goes_on { resync.lend_a_hand(edit opened) }
  })

  expect goes_on or good_copies().has_all(copies)
  expect pages_shown().has_all(shown)
}

test "whatever fails, opening the store costs no good copy, and going on costs no page" (
  lone_edit: (Side, Number)?,
  setback: Setback,
  mishap: LaterMishap,
  goes_on: Bool,
) {
  interrupt_mending(lone_edit, setback)
  expect_no_loss(mishap, goes_on)
}

test "an interrupted mending costs no page, wherever the next run is stopped" {
  interrupt_mending(none, each(:nothing, :damage(4), :damage(5), :death, :replacement))
  delay = each(0..40)
  expect_no_loss(each(:kill(delay), :disk_error(delay), :power_cut(delay, u8(delay))), true)
}

test "an only copy outlasts a failure as it's written again, and a power cut at the next open" {
  interrupt_mending(none, :replacement)
  shown = pages_shown()
  var opened = open_both()
  mishap = each(Mishap.kill(each(0..5)), Mishap.disk_error(each(0..5)))
  mishap.interrupt(() => with Disk = mishap.faults() { _ = opened.resync(0) })
  _ = take opened
  Mishap.power_cut(each(0..4), u8(each(0..8))).interrupt(() => { _ = open_both() })
  expect pages_shown().has_all(shown)
}

test "an only copy that gives a read error outlasts a killed edit, and then a power cut" {
  bench.create()
  Disk.garbles_torn_writes = true
  (was, new) = ("1 ".repeat(2000), "2 ".repeat(2000))
  var opened = open_only("a")
  _ = opened.put(1, was.bytes)
  with Disk = Faults { killed_after: 1 } {
    _ = opened.put(1, new.bytes) catch _ {}
  }

  _ = take opened
  Mishap.power_cut(each(1..3), u8(each(0..60))).interrupt(() => {
    with Disk = Faults { unreadable: [(:a, 1)] } { _ = open_only("a") }
  })

  expect [was, new].has(text_of(open_only("a"), 1))
}
