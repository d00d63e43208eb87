// Runs the engine through generated histories in which files are cut short, even while the store is
// open. Nothing here scrubs, so the store has to keep track of each gap by itself.
import io
import system { FakeDisk }
import ./bench { Recorder, Side, open_both, open_only, put_and_close }
import ./event { Monitor }
import ./pair
import ./problem { Problem }
import ./resync
import ./store { Store }
import ./survey

with Fs, Disk, FileInfo, FileControl = FakeDisk.new(), Monitor = Recorder {}

type Number = Int where 0 <= it < 7
type Job = put(Number) | get(Number) | resync_region_of(Number) | cut(Side, from: Number)
type Jobs = List<Job> where it.size <= 3
type Delay = Int where 0 <= it < 40  // how many writes and syncs succeed first
type Ending = closed | killed | power_cut(Delay, luck: u8)

type Step = cut(Side, from: Number) | edit_alone(Side, Number) | run(Jobs, Ending) | resync

type Steps = List<Step> where it.size <= 8

type Model {
  cut_off: Set<(Side, Int)> = Set(),
  leader: Side? = none,  // Only this drive is edited alone, so the two never conflict.
}

fn Model.cut(edit self, side: Side, from: Number) {
  file = io.open_to_write(side.path())
  file.resize(min(file.size(), (3 + from) * 4096 + from % 2 * 576))
  file.sync()
  for number in from..7 { @cut_off.add((side, number)) }
}

fn Model.edit_alone(edit self, side: Side, number: Number) {
  if @leader == side.other() { return }

  put_and_close(open_only(side.path()), number, "alone") catch Problem.conflict { return }
  @leader = side
}

fn Model.do_job(edit self, edit opened: Store, job: Job) {
  match job {
    :put(number) => opened.put(number, "both".bytes)
    :get(number) => _ = opened.get(number) catch Problem.in_doubt(_) {}
    :resync_region_of(number) => _ = opened.resync(number / 2)
    :cut(side, from) => if Disk.power_loss_after < 0 { @cut(side, from) }
  }
}

fn Model.run(edit self, jobs: [Job], ending: Ending) {
  if ending is :power_cut(delay, _) { Disk.power_loss_after = delay }
  {
    var opened = open_both()
    for job in jobs { @do_job(edit opened, job) }
    if ending is not :killed { opened.close() }
  } catch _ {
    expect ending is :power_cut(_, _)
  }

  Disk.power_loss_after = -1
  if ending is :power_cut(_, luck) { Disk.restart(luck) }
}

fn Model.resync(edit self) {
  resync.run(["a", "b"], :marked_regions) catch Problem.pages_in_doubt(_) {}
  Disk.restart(0)
  expect is_in_step()
  @leader = none
}

fn is_in_step() -> Bool { survey.status(["a", "b"]).health is :healthy }

fn has_page(side: Side, number: Int) -> Bool {
  pair.find([side.path()], 0s).drives[0].read(number) is :good(_, _)
}

fn play(steps: [Step]) {
  bench.create()
  Disk.garbles_torn_writes = true
  var model = Model {}
  for step in steps + [Step.resync] {
    match step {
      :cut(side, from) => model.cut(side, from)
      :edit_alone(side, number) => model.edit_alone(side, number)
      :run(jobs, ending) => model.run(jobs, ending)
      :resync => model.resync()
    }

    if is_in_step() {
      for (side, number) in model.cut_off { expect has_page(side, number) }
    }
  }
}

test "drives that are in step lack no page that was cut off" (steps: Steps) { play(steps) }

test "that's so wherever the power fails in an edit past the end, or in mending the gap" {
  separation: List<Step> = each([], [Step.edit_alone(:a, 0)], [Step.edit_alone(:b, 0)])
  delay = each(0..40)
  job = each(Job.put(6), Job.resync_region_of(4))
  play(separation + [Step.cut(:b, 3), :run([job], :power_cut(delay, u8(delay)))])
}
