// Runs the engine through generated histories in which either drive may be away, so that conflicts
// and their answers meet damage, power cuts and disk errors. The model knows only which edits each
// drive has been given.
import system { FakeDisk }
import ./bench { Recorder, Side, damage, data_pages, open_both, open_only }
import ./event { Monitor }
import ./problem { Problem }
import ./store { Store }
import ./survey

with Fs, Disk, FileInfo, FileControl = FakeDisk.new(), Monitor = Recorder {}

type Number = Int where 0 <= it < 4  // Few pages are used, so that steps often meet.
type Job = put(Number) | get(Number) | resync_one_region | sweep | lose(Side) | take_back
type Jobs = List<Job> where it.size <= 4
type Delay = Int where 0 <= it < 40  // how many writes and syncs succeed first

type Mishap =
  | nothing
  | left_open
  | power_cut(Delay, luck: u8)
  | disk_error(Delay)
  | two_disk_errors(Delay, Delay)

type Step =
  | run(named_first: Side, is_alone: Bool, Jobs, Mishap)
  | keep(Side, is_alone: Bool, Mishap)
  | damage(Side, Number, is_wiped: Bool)

type Steps = List<Step> where it.size <= 10

// What's known of one drive.
data Known {
  saved: Set<Int> = Set(),  // The edits that it was said to have, which mustn't be lost unasked.
  // For each page, the last of those edits, and any that were cut short since.
  possible: List<Set<Text>> = List.filled(7, Set.of([""])),
  damaged: Set<Int> = Set(),
  may_have_strayed: Bool = false,  // Only then may it be one side of a conflict.
  may_be_behind: Bool = false,     // Only then may it refuse to run by itself.
}

type Model {
  drives: List<Known> = List.filled(2, Known {}),
  kept: Side? = none,  // The answer to the question, until the drives have met.
  in_use: List<Side> = [],
  edits: Int = 0,
}

fn Model.known(self, side: Side) -> edit Known { @drives[Int(side)] }

fn Model.has_more(self, side: Side) -> Bool {
  not @known(side.other()).saved.has_all(@known(side).saved)
}

fn Model.may_lead(self, side: Side) -> Bool {
  @has_more(side) or @known(side).may_have_strayed or @known(side.other()).may_be_behind
}

fn Model.new_edit(edit self) -> Int {
  @edits += 1
  @edits
}

// Even a meeting that's cut short may tell a drive that it's behind.
fn Model.begin_meeting(edit self) {
  for side in Side.all {
    if @may_lead(side) { @known(side.other()).may_be_behind = true }
  }
}

// The store has gone on with both drives, and hasn't asked.
fn Model.meet(edit self) {
  expect @kept is not none or not (@has_more(:a) and @has_more(:b))

  winner = @kept else Side.all.filter(side => @has_more(side)).first()
  saved = copy @known(winner else :a).saved
  possible = List.filled_by(7, number => match winner {
    some(side) => copy @known(side).possible[number]
    none => @known(:a).possible[number].union(@known(:b).possible[number])
  })

  for side in Side.all {
    edit known = @known(side)
    (known.saved, known.possible, known.may_have_strayed) = (saved, possible, false)
  }

  // A drive that's behind can't make up for the other's damage.
  for side in Side.all {
    if winner != side and @known(side).may_be_behind {
      @known(side).damaged = @known(side).damaged.union(@known(side.other()).damaged)
    }
  }

  @kept = none
}

// Follows what the store has reported of its drives.
fn Model.listen(edit self) {
  for event in replace(edit Monitor.events, []) {
    match event {
      :absent(name, _) => @in_use.retain(side => side.name != name)
      :dropped(error) => @in_use.retain(side => side.name != error.path)
      :returned(_) => @in_use = Side.all.map(side => side)
      else => {}
    }
  }
}

fn Model.put(edit self, edit opened: Store, number: Number) {
  id = @new_edit()
  text = "{id} ".repeat(1000)
  for side in @in_use { @known(side).possible[number].add(text) }
  failure: Problem? = {
    opened.put(number, text.bytes)
    none
  } catch problem {
    problem
  }

  @listen()
  if @in_use is [side] { @known(side).may_have_strayed = true }
  if failure is some(problem) { fail problem }

  for side in @in_use {
    edit known = @known(side)
    known.saved.add(id)
    known.possible[number] = Set.of([text])
    known.damaged.swap_remove(number)
  }
}

fn Model.get(edit self, edit opened: Store, number: Number) {
  text = opened.get(number).utf8_lossy()
  @listen()
  for side in @in_use {
    edit known = @known(side)
    expect known.possible[number].has(text)
    if @in_use.size == 2 {
      known.possible[number] = Set.of([text])
      known.damaged.swap_remove(number)
    }
  }
}

fn Model.do_job(edit self, edit opened: Store, job: Job) {
  match job {
    :put(number) => @put(edit opened, number)
    :get(number) => @get(edit opened, number)
    :resync_one_region => if opened.pending.keys().first() is some(region) {
      _ = opened.resync(region)
    }
    :sweep => opened.sweep()
    :lose(side) => if @in_use.size == 2 {
      Fs.denied = [side.name]
      opened.drop_missing() catch problem {
        if @known(side.other()).may_be_behind { return @in_use.clear() }
        fail problem
      }
    }
    :take_back => if @in_use.size == 1 {
      Fs.denied = []
      _ = @bring_together(() => opened.rejoin())
    }
  }
}

// Opens the store or takes a drive back, with whichever drives are there.
fn Model.bring_together<T>(edit self, action: fn() -> T fails Problem) -> T {
  was = copy Fs.files
  if Fs.denied.is_empty() { @begin_meeting() }
  outcome = action() catch problem {
    expect problem is not :conflict or Fs.files == was
    fail problem
  }

  @listen()
  if @in_use.size == 2 { @meet() }
  outcome
}

fn Model.run(edit self, paths: [Path], jobs: [Job], is_closed: Bool) {
  var opened = @bring_together(() => Store.open(paths))
  if @in_use is [side] and not Fs.denied.is_empty() and @kept != side { @kept = none }

  for job in jobs {
    @do_job(edit opened, job)
    @listen()
    if @in_use.is_empty() { return }

    expect opened.is_mirrored() == (@in_use.size == 2)
    if opened.is_mirrored() and opened.pending.is_empty() {
      for edit known in @drives { known.may_be_behind = false }
    }
  }

  if is_closed { opened.close() }
}

fn is_asking() -> Bool { survey.status(["a", "b"]).health is :stopped }

fn Model.keep(edit self, side: Side) {
  was = copy Fs.files
  if not is_asking() {
    _ = store.keep(["a", "b"], side.name) catch _ {}
    expect Fs.files == was
    return
  }

  is_alone = not Fs.denied.is_empty()
  if @known(side).may_be_behind {
    @known(side).damaged = Set.of(List.filled_by(7, number => number))
    for edit known in @drives { known.may_have_strayed = true }
  }

  if not is_alone {
    @kept = side
    @known(side.other()).may_be_behind = true
  }

  _ = store.keep(["a", "b"], side.name)

  // It has given up on the other drive, so now neither may overwrite the other unasked.
  if is_alone {
    @kept = none
    for each_side in Side.all {
      id = @new_edit()
      @known(each_side).saved.add(id)
    }
  }
}

fn Model.may_refuse(self, problem: Problem, mishap: Mishap) -> Bool {
  match problem {
    :conflict if @in_use is [side] => @known(side).may_be_behind
    :conflict => @drives.all(known => known.may_have_strayed)
    :in_doubt(number) | :no_good_copy(number) =>
      mishap is :power_cut(_, _) or @in_use.all(side => @known(side).damaged.has(number))
    else => mishap is not :nothing | :left_open
  }
}

// Does the work under a mishap, and perhaps with a drive away.
fn Model.suffer(edit self, away: Side?, mishap: Mishap, work: fn(edit Model) fails Problem) {
  (Monitor.events, @in_use) = ([], [:a, :b])
  if away is some(side) { Fs.denied = [side.name] }
  match mishap {
    :power_cut(delay, _) => Disk.power_loss_after = delay
    :disk_error(delay) => Disk.failing_changes = [delay]
    :two_disk_errors(first, second) => Disk.failing_changes = [first, second]
    :nothing | :left_open => {}
  }

  work(edit self) catch problem {
    @listen()
    expect @may_refuse(problem, mishap)
  }

  (Disk.power_loss_after, Disk.failing_changes, Fs.denied) = (-1, [], [])
  if mishap is :power_cut(_, luck) { Disk.restart(luck) }
}

fn Model.take_step(edit self, step: Step) {
  match step {
    :run(side, is_alone, jobs, mishap) => @suffer(
      if is_alone { side.other() } else { none },
      mishap,
      (edit model) => {
        model.run([side.path(), side.other().path()], jobs, mishap is not :left_open)
      },
    )
    :keep(side, is_alone, mishap) =>
      @suffer(if is_alone { side.other() } else { none }, mishap, (edit model) => model.keep(side))
    :damage(side, number, is_wiped) => {
      damage(side.path(), number, is_wiped)
      @known(side).damaged.add(number)
    }
  }
}

// Whatever has happened, the commands that the store suggests make it whole again.
fn Model.finish(edit self, kept: Side) {
  @take_step(:keep(kept, false, :nothing))
  (Monitor.events, @in_use) = ([], [:a, :b])
  var opened = @bring_together(() => open_both())

  // Only damage needs a look outside the marks.
  is_damaged = @drives.any(known => not known.damaged.is_empty())
  regions = if is_damaged { opened.geometry.all_regions() } else { opened.pending }
  for region in regions.keys() { _ = opened.resync(region) }
  opened.close()
  Disk.restart(0)

  expect data_pages("a") == data_pages("b") and survey.status(["a", "b"]).health is :healthy
  var alone = open_only(kept.other().path())
  for number in 0..7 {
    page = alone.salvage(number)
    expect if page.is_in_doubt {
      @drives.all(known => known.damaged.has(number))
    } else {
      @known(kept).possible[number].has(page.contents.utf8_lossy())
    }
  }
}

fn play(steps: [Step], kept: Side) {
  bench.create()
  Disk.garbles_torn_writes = true
  var model = Model {}
  for step in steps { model.take_step(step) }
  model.finish(kept)
}

fn edit_alone(side: Side, number: Number) -> Step { :run(side, true, [:put(number)], :nothing) }
fn edit_both(number: Number) -> Step { :run(:a, false, [:put(number)], :nothing) }

// Short histories seldom reach these states by chance.
type Opening = in_step | one_ahead | catching_up | split

fn Opening.steps(self) -> List<Step> {
  one_ahead = [edit_both(0), edit_both(3), edit_alone(:a, 0), edit_alone(:a, 2)]
  match self {
    :in_step => [edit_both(0)]
    :one_ahead => one_ahead
    :catching_up => one_ahead + [Step.run(:a, false, [:resync_one_region], :nothing)]
    :split => one_ahead + [edit_alone(:b, 1)]
  }
}

test "no saved edit is lost unasked and no wrong page is shown, whichever drive is away" (
  opening: Opening,
  steps: Steps,
  kept: Side,
) {
  play(opening.steps() + steps, kept)
}

// Each write or sync of a short command is the one that fails in some run.
fn each_mishap() -> Mishap {
  delay = each(0..30)
  each(:disk_error(delay), :power_cut(delay, 0), :power_cut(delay, u8(delay + 1)))
}

fn resync_all(mishap: Mishap) -> Step {
  :run(:a, false, List.filled(4, Job.resync_one_region), mishap)
}

test "an answer to a conflict outlasts damage and any one fault" {
  kept = each(Side.all)
  damaged = Step.damage(each(Side.all), 0, false)
  mishap = each_mishap()
  answer = each(
    [Step.keep(kept, false, mishap), resync_all(:nothing)],
    [Step.keep(kept, false, :nothing), resync_all(mishap)],
  )

  play(Opening.split.steps() + [damaged] + answer, kept.other())
}

test "giving up on the leading drive outlasts damage and any one fault" {
  give_up = [
    Step.damage(:b, 2, true),
    :keep(:b, true, each_mishap()),
    :run(:b, true, [:get(each(0, 2, 3))], :nothing),
  ]

  play(Opening.catching_up.steps() + give_up, each(Side.all))
}
