// Makes the files of a new store, or of a replacement drive.
import io
import tasks
import ./drive { Drive }
import ./geometry { Geometry }
import ./header { Header }
import ./lineage { Lineage, random_tag }
import ./logbook { Logbook }
import ./problem { Problem }

// `serve` may go a little over a minute without looking for a drive.
const filling_wait = 90s

pub fn create(first: Path, second: Path, geometry: Geometry) {
  // This is checked first so that a refusal doesn't leave half a store.
  check_ordinary([first, second])
  for path in [first, second] {
    file = io.open(path) catch io.Error { reason: :missing, .. } { continue }
    if not drive.is_unfinished(file) { fail file.error(:exists) }
  }

  header = Header { store: random_tag(), geometry, lineage: Lineage.first(random_tag()) }
  drive.create(first, header)
  drive.create(second, header) catch error {
    drive.remove(first)
    fail error
  }
}

// It opens nothing, since even that can disturb a device, and reading a pipe would wait.
fn check_ordinary(paths: [Path]) {
  for path in paths {
    if io.stat(path) is some(stat) and stat.kind is not :file { fail io.error(path, :not_file) }
  }
}

// Makes a new drive in place of the one that's gone, for a resync to fill. It takes no lock on the
// other, so a program that's using the store can carry on.
pub fn replace_drive(paths: [Path; 2]) {
  // Only a complete drive is copied, and the new one isn't trusted for any region.
  claim before drive.create(_, header, is_in_doubt, logbook) {
    is_in_doubt
      and logbook.last_check is none
      and header.standing is :behind
      and identical(header.marks, header.geometry.all_regions())
      and header.caught_up.is_empty()
      and (any header_at(_) returned some(survivor) {
        survivor.standing is not :behind and survivor.store == header.store
      })
  }

  claim never uses files except [files.read, drive.create]

  check_ordinary(paths)
  (survivor, gone) = match (header_at(paths[0]), header_at(paths[1])) {
    (some(header), none) => (header, 1)
    (none, some(header)) => (header, 0)
    (some(one), some(other)) => {
      // An earlier attempt may have got as far as the resync.
      if one.standing is :behind or other.standing is :behind { return }
      fail Problem.nothing_to_replace
    }
    (none, none) => fail Problem.no_drive
  }

  if survivor.standing is :behind { fail Problem.conflict }

  // Its pages are in doubt, so that they can never pass for pages that are really empty.
  marks = survivor.geometry.all_regions()
  header = Header { ..survivor, standing: :behind, marks, caught_up: Set() }
  drive.create(paths[gone], header, is_in_doubt: true, logbook: Logbook { pairing: random_tag() })
}

// Returns once another program is seen to be filling the new drive, or to have filled it. One that
// was started with other names for the drives never will.
pub fn wait_for_filling(paths: [Path; 2]) {
  deadline = Clock.monotonic() + filling_wait
  first_seen = paths.map(path => header_at(path))
  while Clock.monotonic() < deadline {
    headers = paths.map(path => header_at(path))
    is_filling = every at in 0..2 {
      headers[at] is some(header)
        and (header.standing is not :behind or (first_seen[at] is some(was) and header != was))
    }

    if is_filling { return }
    _ = tasks.sleep(1s)
  }

  fail Problem.not_taken
}

fn header_at(path: Path) -> Header? {
  file = io.open(path) catch io.Error { reason: :missing, .. } { return none }
  Drive.load(file)?.header
}
