// Goes through the regions that need a resync, a step at a time, and reports the progress.
import tasks
import ./event { Monitor }
import ./geometry { Region }
import ./lineage { Tag }
import ./problem { Problem }
import ./store { Store }

// `run` holds the store for this long at a time, and then leaves it for long enough that a program
// which is waiting for the lock gets it.
const turn = 1s
const pause = 100ms

// How long a command that came for something else works on a resync.
const short_turn = 100ms

pub type Scope =
  | regions_left  // Those that are pending, cut off or known to have a bad copy.
  | every_region

pub type Pass {
  scope: Scope,
  regions: List<Region>,
  began: Moment,
  pairing: Tag,
  done: Size = 0,
  differed: Int = 0,
  in_doubt: Int = 0,
  has_skipped: Bool = false,
}

pub fn Pass.start(store: Store, scope: Scope) -> Pass {
  regions = match scope {
    :regions_left => store.regions_left()
    :every_region => store.geometry.all_regions()
  }

  Monitor.report(:started(regions.size, store.geometry.regions(), store.lagging_drive()))
  Pass {
    scope,
    regions: regions.keys().sorted(),
    began: Clock.now(),
    pairing: store.logbook().pairing,
  }
}

pub fn Pass.is_over(self) -> Bool { @done == @regions.size }

// Does the next region. One with a page that can't be read is skipped, and stays pending.
pub fn Pass.step(edit self, edit store: Store) {
  require not @is_over()

  if not store.is_mirrored() { fail Problem.needs_both_drives }

  // Another program may have done this region between two turns.
  region = @regions[@done]
  if @scope is :every_region or store.is_left(region) {
    {
      findings = store.resync(region)
      @differed += findings.differed
      @in_doubt += findings.in_doubt
    } catch Problem.no_good_copy(number) {
      @has_skipped = true
      Monitor.report(:unreadable(number))
    }
  }

  @done += 1
  event.report_progress(@done, @regions.size)
  if @is_over() and not @has_skipped { Monitor.report(:finished(@differed)) }
}

fn Pass.work_for(edit self, edit store: Store, time: Duration) {
  deadline = Clock.monotonic() + time
  while not @is_over() and Clock.monotonic() < deadline { @step(edit store) }
}

// Does a whole pass, in turns, so that other programs can edit the store meanwhile. It succeeds
// only if it leaves the drives the same, and has met no page that's in doubt.
pub fn run(paths: [Path], scope: Scope) {
  claim if succeeds {
    last Store.close(closed) returned _
      and closed.pending.is_empty()
      and closed.regions_left().is_empty()
  }

  var store = open_mirrored(paths)
  var pass = Pass.start(store, scope)
  if pass.is_over() { Monitor.report(:finished(0)) }
  pass.work_for(edit store, turn)
  while not pass.is_over() {
    store.close()
    _ = tasks.sleep(pause)
    store = open_mirrored(paths)

    // What a scrub has read says nothing of a drive that has been replaced or overwritten since.
    if scope is :every_region and store.logbook().pairing != pass.pairing {
      pass = Pass.start(store, scope)
    }

    pass.work_for(edit store, turn)
  }

  if scope is :every_region and not pass.has_skipped { store.note_scrub(pass.began) }
  is_resynced = store.regions_left().is_empty() and not pass.has_skipped
  store.close()
  if not is_resynced { fail Problem.not_resynced }
  if pass.in_doubt > 0 { fail Problem.pages_in_doubt(pass.in_doubt) }
}

pub fn lend_a_hand(edit store: Store) {
  if not store.is_resync_due() { return }

  var pass = Pass.start(store, :regions_left)
  pass.work_for(edit store, short_turn)
  if not pass.is_over() { Monitor.report(:paused(store.regions_left().size)) }
}

fn open_mirrored(paths: [Path]) -> Store {
  store = Store.open(paths)
  store.check_writable()
  if not store.is_mirrored() { fail Problem.needs_both_drives }
  store
}
