// Ends generated histories with an edit that often repeats an earlier one. Whatever it's called, it
// has to be as safe as any saved edit.
import system { FakeDisk }
import ./bench { Recorder, Side, damage, data_pages, offset_of, open_both, open_only, text_of }
import ./event { Monitor }
import ./mishaps { Mishap, UsualMishap }
import ./problem { Problem }
import ./resync
import ./store { Outcome, Store }
import ./survey

with Fs, Disk, FileInfo, FileControl = FakeDisk.new(), Monitor = Recorder {}

// There are few pages and texts, so that edits often meet.
type Number = Int where 1 <= it <= 2

table Wording | text: Str {
  empty       | ""
  zero        | "\0"
  gauze       | "gauze"
}

data Edit { alone: Side?, number: Number, wording: Wording, is_command: Bool }

type Step =
  | edit(Edit, UsualMishap)
  | resync(UsualMishap)
  | damage(Side, Number)
  | cut(Side, from: Number)

type Steps = List<Step> where it.size <= 5

fn Edit.paths(self) -> List<Path> {
  if @alone is some(side) { [side.path(), "gone"] } else { ["a", "b"] }
}

fn Edit.make(self, is_closed: Bool = true) -> Outcome {
  contents = copy @wording.text.bytes
  if @is_command {
    opened = store.open_and_put(@paths(), @number, contents) else return :unchanged
    if is_closed { opened.close() }
    return :written
  }

  var opened = Store.open(@paths())
  outcome = opened.put(@number, contents)
  if is_closed { opened.close() }
  outcome
}

// The other histories say when a step may fail.
fn take_step(step: Step) {
  match step {
    :edit(change, mishap) => mishap.interrupt(() => { _ = change.make(mishap is not :left_open) })
    :resync(mishap) => mishap.interrupt(() => resync.run(["a", "b"], :regions_left))
    :damage(side, number) => damage(side.path(), number, is_wiped: true)
    :cut(side, from) => {
      bench.cut_durably(side.path(), offset_of(from))
      Disk.false_sync_failures = 1000  // As in separations.tests.
    }
  }
}

fn appearance() -> (Text, List<u8>, List<u8>) {
  (survey.status(["a", "b"]).text, data_pages("a"), data_pages("b"))
}

fn expect_saved(change: Edit, has_unseen_damage: Bool) {
  Disk.restart(0)
  for side in Side.all {
    if change.alone == side.other() or bench.header_of(side.path()).standing is :behind { continue }

    expect text_of(open_only(side.path()), change.number) == change.wording.text
  }

  if survey.status(["a", "b"]).condition is :stopped {
    expect change.alone is some(side) and store.keep(["a", "b"], side.name)
  }

  _ = bench.resync_and_close(open_both())
  if has_unseen_damage {
    expect text_of(open_both(), change.number) == change.wording.text
  }

  for side in Side.all {
    expect text_of(open_only(side.path()), change.number) == change.wording.text
  }
}

// Damage past a cut gives the file its size back, and so turns the gap into damage too.
fn is_damaged(steps: [Step], side: Side, number: Number) -> Bool {
  if steps.has(:damage(side, number)) { return true }

  at = steps.find_where(step => step == :cut(side, number)) else return false
  number == 1 and steps[at..].has(:damage(side, 2))
}

fn play(steps: [Step], last: Edit) {
  bench.create()
  Disk.garbles_torn_writes = true
  for step in steps { take_step(step) }

  was = appearance()
  outcome = last.make() catch Problem.conflict | Problem.cut_short(_) { return }
  if outcome is :written {
    expect last.make() is :unchanged
  } else if last.is_command {
    expect appearance() == was
  }

  // With no mark, damage on a drive that was away waits for a read or a check, like any other.
  is_away_damaged = last.alone is some(side) and is_damaged(steps, side.other(), last.number)
  expect_saved(last, has_unseen_damage: outcome is :unchanged and is_away_damaged)
}

test "an edit outlasts a power cut, the loss of a drive and a reunion, whatever it's called" (
  steps: Steps,
  last: Edit,
) {
  play(steps, last)
}

test "an edit is safe if it repeats an interrupted edit, or the one before that" {
  first = Edit { alone: each(none, some(Side.a)), number: 1, wording: :gauze, is_command: true }
  second = Edit { ..first, alone: each(none, some(Side.a)), wording: :zero }
  delay = each(0..24)
  interrupted = Step.edit(second, each(Mishap.disk_error(delay), Mishap.power_cut(delay, 1)))
  last = Edit { ..each(first, second), alone: each(none, some(Side.a), some(Side.b)) }
  play([Step.edit(first, :nothing), interrupted], last)
}

test "an edit that has to be finished on a file that's cut short is written" {
  change = Edit { alone: none, number: 1, wording: :gauze, is_command: false }
  play([Step.edit(change, :left_open), Step.cut(:a, from: 2)], Edit { ..change, is_command: true })
}

test "finishing an edit on one drive leaves the other's torn page for later" {
  first = Edit { alone: none, number: 1, wording: :gauze, is_command: false }
  second = Edit { ..first, number: 2 }
  torn = Step.edit(second, Mishap.power_cut(each(0..12), each(0, 1, 2)))
  play([Step.edit(first, :left_open), torn], Edit { ..first, is_command: true })
}
