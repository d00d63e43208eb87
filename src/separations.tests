// Runs the engine through generated histories in which either drive may be away, so that conflicts,
// keep, replace and old copies all meet damage, power cuts and disk errors. The model knows only
// which edits each drive has been given.
import io
import system { FakeDisk }
import ./bench { Recorder, Side, damage, data_pages, header_of, offset_of, open_both, open_only }
import ./check { Checker }
import ./event { Monitor }
import ./health
import ./mishaps { Mishap }
import ./pair
import ./problem { Problem }
import ./setup
import ./store { Store }
import ./survey

with Fs, Disk, FileInfo, FileControl = FakeDisk.new(), Monitor = Recorder {}

type Number = Int where 0 <= it < 4  // Few pages are used, so that steps often meet.

type Job =
  | put(Number)
  | get(Number)
  | resync_one_region
  | check(Number)
  | sweep
  | lose(Side)
  | take_back

type Jobs = List<Job> where it.size <= 4

type RunMishap = Mishap
  where it is :nothing | :left_open | :power_cut(_, _) | :disk_error(_) | :two_disk_errors(_, _)

type Step =
  | run(named_first: Side, is_alone: Bool, Jobs, RunMishap)
  | keep(Side, is_alone: Bool, RunMishap)
  | replace(Side, RunMishap)
  | back_up(Side)
  | restore(Side)
  | damage(Side, Number, is_wiped: Bool)
  | cut_short(Side, from: Number)

type Steps = List<Step> where it.size <= 10

// What's known of one drive.
data Known {
  saved: Set<Int> = Set(),  // The edits that it was said to have, which mustn't be lost unasked.
  // For each page, the last of those edits, and any that were cut short since.
  possible: List<Set<Text>> = List.filled(7, Set.of([""])),
  damaged: Set<Int> = Set(),
  fresh_start: Int = 0,            // This changes when it's kept without having caught up.
  may_have_strayed: Bool = false,  // Only then may it be one side of a conflict.
  may_be_behind: Bool = false,     // Only then may it refuse to run by itself.
  may_be_short: Bool = false,      // Only then may it refuse an edit when it's alone.
  is_rejected: Bool = false,       // A person has said to keep the other drive.
}

data Backup { contents: List<u8>, known: Known }

type Model {
  drives: List<Known> = List.filled(2, Known {}),
  backups: Map<Side, Backup> = Map(),
  in_use: List<Side> = [],
  kept: Side? = none,  // The answer that holds for this command.
  last_id: Int = 0,
}

fn Model.known(self, side: Side) -> edit Known { @drives[Int(side)] }

fn Model.has_more(self, side: Side) -> Bool {
  not @known(side.other()).saved.has_all(@known(side).saved)
}

fn Model.may_lead(self, side: Side) -> Bool {
  @has_more(side) or @known(side).may_have_strayed or @known(side.other()).may_be_behind
}

fn Model.new_id(edit self) -> Int {
  @last_id += 1
  @last_id
}

// Even a meeting that's cut short may tell a drive that it's behind.
fn Model.begin_meeting(edit self) {
  for side in Side.all {
    if @may_lead(side) { @known(side.other()).may_be_behind = true }
  }
}

// The store has gone on with both drives, and hasn't asked.
fn Model.meet(edit self) {
  kept = @kept.take()
  if kept is none {
    expect not (@has_more(:a) and @has_more(:b))
    expect @known(:a).fresh_start == @known(:b).fresh_start
  }

  winner = kept else Side.all.filter(side => @has_more(side)).first()
  Known { saved, fresh_start, .. } = copy @known(winner else :a)
  possible = List.filled_by(7, number => match winner {
    some(side) => copy @known(side).possible[number]
    none => @known(:a).possible[number].union(@known(:b).possible[number])
  })

  for side in Side.all {
    edit known = @known(side)
    known = Known {
      ..known,
      saved,
      fresh_start,
      possible,
      may_have_strayed: false,
      is_rejected: false,
    }
  }

  // A drive that's behind can't make up for the other's damage.
  for side in Side.all {
    if winner != side and @known(side).may_be_behind {
      @known(side).damaged = @known(side).damaged.union(@known(side.other()).damaged)
    }
  }
}

// Follows what the store has reported of its drives.
fn Model.listen(edit self) {
  for event in replace(edit Monitor.events, []) {
    match event {
      :absent(name, _) => @in_use.retain(side => side.name != name)
      :dropped(error) => @in_use.retain(side => side.name != error.path)
      :returned(_) => @in_use = Side.all.map(side => side)
      else => {}
    }
  }
}

fn Model.put(edit self, edit opened: Store, number: Number) {
  id = @new_id()
  text = "{id} ".repeat(1000)
  for side in @in_use { @known(side).possible[number].add(text) }
  failure: Problem? = {
    outcome = opened.put(number, text.bytes)
    expect outcome is :written
    none
  } catch problem {
    problem
  }

  @listen()
  if @in_use is [side] { @known(side).may_have_strayed = true }
  if failure is some(problem) { fail problem }

  for side in @in_use {
    edit known = @known(side)
    known.saved.add(id)
    known.possible[number] = Set.of([text])
    known.damaged.swap_remove(number)
  }
}

fn Model.get(edit self, edit opened: Store, number: Number) {
  text = opened.get(number).utf8_lossy()
  @listen()
  for side in @in_use {
    edit known = @known(side)
    expect known.possible[number].has(text)
    if @in_use.size == 2 {
      known.possible[number] = Set.of([text])
      known.damaged.swap_remove(number)
    }
  }
}

fn Model.do_job(edit self, edit opened: Store, job: Job) {
  match job {
    :put(number) => @put(edit opened, number)
    :get(number) => @get(edit opened, number)
    :resync_one_region => if opened.is_mirrored()
        and opened.regions_left().keys().first() is some(region) {
      _ = opened.resync(region)
    }
    :check(steps) => {
      var checker = Checker(1us)
      for _ in 0..=steps { checker.step(edit opened) }
    }
    :sweep => opened.sweep()
    :lose(side) => if @in_use.size == 2 {
      Fs.denied = [side.name]
      opened.drop_missing() catch problem {
        if @known(side.other()).may_be_behind { return @in_use.clear() }
        fail problem
      }
    }
    :take_back => if @in_use.size == 1 {
      Fs.denied = []
      _ = @bring_together(() => opened.rejoin())
    }
  }
}

fn both_files() -> List<List<u8>?> { Side.all.map(side => copy Fs.files.get(side.name)) }

// Opens the store or takes a drive back, with whichever drives are there.
fn Model.bring_together<T>(edit self, action: fn() -> T fails Problem) -> T {
  was = both_files()
  if Fs.denied.is_empty() { @begin_meeting() }
  outcome = action() catch problem {
    expect problem is not :conflict or both_files() == was
    fail problem
  }

  @listen()
  if @in_use.size == 2 { @meet() }
  outcome
}

fn Model.run(edit self, paths: [Path], jobs: [Job], is_closed: Bool) {
  var opened = @bring_together(() => Store.open(paths))
  for job in jobs {
    @do_job(edit opened, job)
    @listen()
    if @in_use.is_empty() { return }

    expect opened.is_mirrored() == (@in_use.size == 2)
    if opened.is_mirrored() and opened.pending.is_empty() {
      for edit known in @drives { known.may_be_behind = false }
    }
  }

  if is_closed { opened.close() }
}

fn is_asking() -> Bool { survey.status(["a", "b"]).condition is :stopped }

fn is_there(side: Side) -> Bool { not (pair.find([side.path()], 0s).drives.is_empty()) }

fn has_no_page(side: Side) -> Bool {
  header = header_of(side.path())
  header.standing is :behind and header.marks.size == 4 and header.caught_up.is_empty()
}

fn Model.keep(edit self, side: Side) {
  was = both_files()
  if not (is_there(side) and is_asking()) {
    _ = store.keep(["a", "b"], side.name) catch _ {}
    expect both_files() == was
    return
  }

  is_alone = not is_there(side.other())
  is_refused =
    not is_alone and has_no_page(side) and header_of(side.other().path()).standing is not :behind
  is_offered = survey.status(["a", "b"]).text.contains("mirror a b keep {side.name}")
  expect is_offered == not is_refused
  if is_refused {
    expect not (store.keep(["a", "b"], side.name) succeeds)
    expect both_files() == was
    return
  }

  @fork_from_backups()
  if @known(side).may_be_behind {
    @known(side).damaged = Set.of(List.filled_by(7, number => number))
    for edit known in @drives { known.may_have_strayed = true }
  }

  if not is_alone {
    @known(side.other()).is_rejected = true
    @known(side.other()).may_be_behind = true
  }

  _ = store.keep(["a", "b"], side.name)

  // It has given up on the other drive, so now neither may overwrite the other unasked.
  id = @new_id()
  if is_alone { @known(side).fresh_start = id }
}

// The drives' history may now fork from that of any copy that was made before.
fn Model.fork_from_backups(edit self) {
  for side in @backups.keys() { @backups[side].known.may_have_strayed = true }
}

fn Model.replace(edit self, side: Side, mishap: Mishap) {
  if not is_there(side.other()) { return }

  io.remove(side.path())
  @fork_from_backups()
  fresh_start = @known(side.other()).fresh_start
  @known(side) = Known { possible: List.filled(7, Set()), fresh_start, may_be_behind: true }
  @suffer(none, mishap, (edit model) => {
    model.in_use = [side.other()]
    setup.replace_drive(["a", "b"]) catch io.Error(error) { fail Problem.last_drive_failed(error) }
  })
}

fn Model.restore(edit self, side: Side) {
  backup = copy @backups.get(side) else return
  io.save(side.path(), backup.contents)
  @known(side) = backup.known
  if @backups.has(side.other()) { @backups[side.other()].known.may_have_strayed = true }

  // The other drive has moved on, and an old copy can't make up for what that has yet to be sent.
  @known(side.other()).may_have_strayed = true
  if @known(side.other()).may_be_behind { @known(side).may_have_strayed = true }
}

fn Model.may_refuse(self, problem: Problem, mishap: Mishap) -> Bool {
  match problem {
    :conflict if @in_use is [side] => @known(side).may_be_behind
    :conflict => @drives.all(known => known.may_have_strayed)
    :in_doubt(number) | :no_good_copy(number) =>
      mishap is :power_cut(_, _) or @in_use.all(side => @known(side).damaged.has(number))
    :cut_short(_) => @in_use is [side] and @known(side).may_be_short
    :no_drive if not Side.all.all(side => is_there(side)) => true
    else => mishap is not :nothing | :left_open
  }
}

// An answer that was cut short counts only if the rejected drive has heard of it.
fn Model.begin_command(edit self) {
  (Monitor.events, @in_use, @kept) = ([], [:a, :b], none)
  for side in Side.all {
    is_behind = is_there(side) and header_of(side.path()).standing is :behind
    if is_behind and @known(side).is_rejected { @kept = side.other() }
  }
}

// Does the work under a mishap, and perhaps with a drive away.
fn Model.suffer(edit self, away: Side?, mishap: Mishap, work: fn(edit Model) fails Problem) {
  @begin_command()
  if away is some(side) { Fs.denied = [side.name] }
  mishap.befall(() => work(edit self) catch problem {
    @listen()
    expect @may_refuse(problem, mishap)
  })
}

fn Model.take_step(edit self, step: Step) {
  match step {
    :run(side, is_alone, jobs, mishap) => @suffer(
      if is_alone { side.other() } else { none },
      mishap,
      (edit model) => {
        model.run([side.path(), side.other().path()], jobs, mishap is not :left_open)
      },
    )
    :keep(side, is_alone, mishap) =>
      @suffer(if is_alone { side.other() } else { none }, mishap, (edit model) => model.keep(side))
    :replace(side, mishap) => @replace(side, mishap)
    :back_up(side) => if is_there(side) {
      @backups[side] = Backup { contents: io.read(side.path()), known: @known(side) }
    }
    :restore(side) => @restore(side)
    :damage(side, number, is_wiped) => if is_there(side) {
      damage(side.path(), number, is_wiped)
      @known(side).damaged.add(number)
    }
    :cut_short(side, from) => if is_there(side) {
      bench.cut_durably(side.path(), offset_of(from))
      @known(side).may_be_short = true
      for number in from..7 { @known(side).damaged.add(number) }

      // Syncs still fail, but lose nothing. Where a file is growing back, what one loses would stay
      // lost even after a later run had written and synced it, and that run has no way to tell.
      Disk.false_sync_failures = 1000
    }
  }
}

// Whatever has happened, the commands that the store suggests make it whole again.
fn Model.finish(edit self, kept: Side) {
  // Unless the last complete drive was thrown away while the other was still being made.
  if not Side.all.any(side => is_there(side)) {
    expect @drives.all(known => known.may_be_behind)
    return
  }

  for side in Side.all {
    if not is_there(side) {
      @take_step(:keep(side.other(), true, :nothing))
      @replace(side, :nothing)
    }
  }

  for answer in [kept, kept.other()] { @take_step(:keep(answer, false, :nothing)) }
  @begin_command()
  var opened = @bring_together(() => open_both())

  // Only damage needs a look outside the marks.
  is_damaged = @drives.any(known => not known.damaged.is_empty())
  regions = if is_damaged { opened.geometry.all_regions() } else { opened.pending }
  for region in regions.keys() { _ = opened.resync(region) }
  opened.close()
  Disk.restart(0)

  expect data_pages("a") == data_pages("b") and survey.status(["a", "b"]).condition is :healthy
  var alone = open_only(kept.other().path())
  for number in 0..7 {
    page = alone.salvage(number)
    expect if page.is_in_doubt {
      @drives.all(known => known.damaged.has(number))
    } else {
      @known(kept).possible[number].has(page.contents.utf8_lossy())
    }
  }
}

fn play(steps: [Step], kept: Side) {
  bench.create()
  Disk.garbles_torn_writes = true
  var model = Model {}
  for step in steps {
    model.take_step(step)
    check_pages_in_doubt()
  }

  model.finish(kept)
  check_pages_in_doubt()
}

// Returns the pages that health lists, or none if it gives no report.
fn listed_in_doubt(paths: [Path]) -> Set<Int>? {
  report = health.examine(paths) catch _ { return none }
  listed = try report.lines.last()?.strip_prefix("pages in doubt: ")
  var numbers = Set<Int>()
  for part in listed.split_text(", ") {
    (first, last) = part.cut('-')
    if first.to_int() is some(from) {
      for number in from..=(last?.to_int() else from) { numbers.add(number) }
    }
  }

  numbers
}

// Each drive that's alone lists every page that it has in doubt, and none that it can show.
fn check_pages_in_doubt() {
  for side in Side.all {
    listed = listed_in_doubt([side.path(), "gone"]) else continue
    found = pair.peek([side.path()])
    for number in 0..7 {
      if bench.read_as_recovered(found.drives[0], number) is :good(page, _) {
        expect listed.has(number) == page.is_in_doubt
      }
    }
  }
}

fn edit_alone(side: Side, number: Number) -> Step { :run(side, true, [:put(number)], :nothing) }
fn edit_both(number: Number) -> Step { :run(:a, false, [:put(number)], :nothing) }

// Short histories seldom reach these states by chance.
type Opening = in_step | one_ahead | catching_up | split | old_copy | new_drive

fn Opening.steps(self) -> List<Step> {
  one_ahead = [edit_both(0), edit_both(3), edit_alone(:a, 0), edit_alone(:a, 2)]
  match self {
    :in_step => [edit_both(0)]
    :one_ahead => one_ahead
    :catching_up => one_ahead + [Step.run(:a, false, [:resync_one_region], :nothing)]
    :split => one_ahead + [edit_alone(:b, 1)]
    :old_copy => [
      edit_both(0),
      :back_up(:b),
      edit_both(0),
      edit_both(3),
      :back_up(:a),
      :restore(:b),
    ]
    :new_drive => [edit_both(0), :back_up(:b), edit_both(3), :replace(:b, :nothing)]
  }
}

test "no saved edit is lost unasked and no wrong page is shown, whichever drive is away" (
  opening: Opening,
  steps: Steps,
  kept: Side,
) {
  play(opening.steps() + steps, kept)
}

// Each write or sync of a short command is the one that fails in some run.
fn each_mishap(changes: Int = 30) -> Mishap {
  delay = each(0..changes)
  each(:disk_error(delay), :power_cut(delay, 0), :power_cut(delay, u8(delay + 1)))
}

fn resync_all(mishap: Mishap) -> Step {
  :run(:a, false, List.filled(4, Job.resync_one_region), mishap)
}

test "an answer to a conflict outlasts damage and any one fault" {
  kept = each(Side.all)
  damaged = Step.damage(each(Side.all), 0, false)
  mishap = each_mishap()
  answer = each(
    [Step.keep(kept, false, mishap), resync_all(:nothing)],
    [Step.keep(kept, false, :nothing), resync_all(mishap)],
  )

  play(Opening.split.steps() + [damaged] + answer, kept.other())
}

test "giving up on the leading drive outlasts damage and any one fault" {
  give_up = [
    Step.damage(:b, 2, true),
    :keep(:b, true, each_mishap()),
    :run(:b, true, [:get(each(0, 2, 3))], :nothing),
  ]

  play(Opening.catching_up.steps() + give_up, each(Side.all))
}

test "a replacement outlasts damage and any one fault" {
  mishap = each_mishap()
  replacement = each(
    [Step.replace(:b, mishap), resync_all(:nothing)],
    [Step.replace(:b, :nothing), resync_all(mishap)],
  )

  play(Opening.one_ahead.steps() + [Step.damage(:a, each(0, 1), true)] + replacement, :a)
}

test "an old copy never wins, despite damage and any one fault" {
  damaged = Step.damage(each(Side.all), 0, each(false, true))
  afterward = [resync_all(each_mishap()), :run(:b, true, [:get(0), :get(3)], :nothing)]
  play(Opening.old_copy.steps() + [damaged] + afterward, :b)
}

test "a check outlasts damage and any one fault" {
  harm = [Step.damage(:a, 0, true), :damage(:b, each(0, 1), false)]
  checking = Step.run(:a, false, [:check(0), :put(1), :check(3)], each_mishap(changes: 40))
  play(Opening.in_step.steps() + harm + [checking], each(Side.all))
}

test "nothing is left if a drive is thrown away before its replacement's header is synced" {
  play([:replace(:a, :disk_error(8)), :replace(:b, :power_cut(0, 0))], :b)
}

test "an answer still counts in a copy that was made after it" {
  side = each(Side.all)
  play(Opening.split.steps() + [Step.keep(:b, false, :nothing), :back_up(side), :restore(side)], :a)
}

test "an old copy takes the place of a drive that gave up catching up" {
  give_up = [Step.replace(:a, :nothing), :keep(:a, true, :nothing)]
  play(Opening.old_copy.steps() + give_up + [Step.restore(:a)], :a)
}

test "an answer still counts after a power cut undoes giving up on it" {
  wavering = [
    Step.keep(:b, false, :nothing),
    :keep(:a, true, :two_disk_errors(18, 0)),
    :keep(:a, false, :power_cut(0, 0)),
  ]

  play(Opening.split.steps() + wavering, :a)
}

test "a new drive has no edits until it has met the other" {
  steps = [edit_alone(:b, 0), :replace(:a, :nothing), :restore(:b)]
  play(Opening.old_copy.steps() + steps, :a)
}

test "a new drive isn't kept over an old copy of the one that it was made from" {
  steps = [Step.back_up(:a), edit_both(3), :replace(:b, :nothing), :restore(:a)]
  play(Opening.in_step.steps() + steps, each(Side.all))
}

test "a drive that had finished a region when the leader failed can be kept" {
  stopped = Step.run(:a, false, [:resync_one_region], :two_disk_errors(16, 1))
  play(Opening.old_copy.steps() + [stopped, :restore(:a), :keep(:b, false, :nothing)], :a)
}
